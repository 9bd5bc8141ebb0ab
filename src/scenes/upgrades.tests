// The server starts on a database that an older build wrote. README.md's "Upgrading" says what
// each of those didn't record.
import keys
import sql
import server/scenarios { move_clock }
import server/test_db
import ../database { Migrations }
import ../main
import ../units { Volume }
import ./lab {
  admin, close, correct, labels, measured, outcome, overdue, recover, set_due, skip_days,
  undo_handover, undo_return, with_token,
}
import ./rows { Bill, Delivery, closing, fill, flask, gas, handover, refusal }

with scenarios, keys.Keys, keys.KeyChecks = lab.fake_keys()

// How many of the migrations each build had run. Build 1 gained some over time, and this is its
// earliest schema.
table Build | migrations: Size {
  build_1   | 17
  build_2   | 28
  build_3   | 31
  build_4   | 37
  build_5   | 46
}

// The build has saved one group, and then each of these statements in a transaction of its own.
fn upgrade_from(build: Build, saved: [Sql], scene: fn()) {
  group: Sql = "insert into research_group (name) values ('Optics')"
  test_db.run(main.main, Migrations.steps[..build.migrations], inserts: [group] + saved, scene)
}

test "the migration finds the delivery that gave each flask its level" {
  // The first flask came back twice, the second is out, and the third has been filled since.
  day = "2027-02-01"
  saved = [
    flask(1, 5, day),
    handover(1, 9, day).back(5, day).insert(),
    Delivery { ..handover(1, 5, day).back(5, day), id: 4 }.insert(),
    flask(2, 9, day),
    handover(2, 9, day).insert(),
    flask(3, 50, day),
    handover(3, 9, day).back(5, day).insert(),
  ]

  upgrade_from(:build_1, saved, () => {
    found = test_db.rows("select measured_by from flask order by id")
    expect found.map(row => row[0] else "none") == ["4", "2", "none"]

    // Nobody knows what the flask held before so old a delivery, so only its capacity is a limit,
    // and the leftover before it isn't held to it.
    expect correct(2, `{"litres_out":100}`).status() == 200
    expect correct(1, `{"litres_back":0}`).status() == 200
  })
}

test "the migration ends a token that was issued to the admin" {
  saved: Sql = """
    update account set token_hash = sha256('old admin');
    insert into account (name, role, token_hash) values ('mia', 'manager', sha256('old mia'))
    """

  upgrade_from(:build_1, [saved], () => {
    expect with_token("old admin", "old admin").get("/accounts").status() == 401
    expect with_token("mia", "old mia").get("/accounts").status() == 200
    expect refusal(["update account set token_hash = 'x' where id = 1"])
      .contains("admin_has_no_stored_token")
  })
}

test "build 1's promise for a far day has lapsed by the first request" {
  promises: Sql = """
    insert into helium_order (group_id, litres, needed_on)
    values (1, 9, '2027-03-08'), (1, 9, '2027-03-09'), (1, 999, '2027-03-02');
    insert into reservation (flask_id, order_id, is_promised) values (1, 1, true), (2, 2, true)
    """

  upgrade_from(:build_1, [flask(1, 99, "2027-03-01"), flask(2, 99, "2027-03-01"), promises], () => {
    expect labels(1) == ["1"] and labels(2).is_empty() and labels(3) == ["2"]
  })
}

fn feb(day: Int) -> Text { "2027-02-{day.zero_pad(2)}" }

// What happened to a flask in February, before it went out at 30 litres on the 20th.
data OldHandover {
  fills: List<Fill> = [],
  lent_on: Int? = none,           // It then went out at 50, and came back at 40 on the 10th.
  litres_before: Volume? = none,  // Only build 2 recorded this and the next.
  was_leftover: Bool = false,
  undone_to: Restored,
}

data Fill { litres: Volume, day: Int }

table Restored | shown: Str {
  fill         | "60.00 on 2027-02-10"
  leftover     | "45.00 on 2027-02-10"
  unknown      | "30.00 on 2027-02-20"
}

// The earlier delivery has the flask's id, and the open one has 100 more.
fn OldHandover.rows(self, id: Int) -> List<Sql> {
  var saved = [flask(id, 30, feb(20))] + @fills.map(each => fill(id, each.litres, feb(each.day)))
  if @lent_on is some(day) {
    saved.push(handover(id, 50, feb(day)).back(40, feb(10)).insert())
  }

  open = Delivery {
    ..handover(id, 30, feb(20)),
    id: 100 + id,
    litres_before: @litres_before,
    leftover_of: if @was_leftover { id } else { none },
  }

  saved.append([open.insert(), "update flask set measured_by = {open.id} where id = {id}"])
  saved
}

test "undoing a handover from build 1 or 2 finds the flask's last measurement, where it can" {
  on_10th = Fill { litres: 60, day: 10 }
  cases = [
    // These are build 2's, which didn't keep the day of a new flask's level.
    OldHandover { litres_before: 70, undone_to: :unknown },
    OldHandover {
      fills: [Fill { litres: 50, day: 1 }, on_10th],
      litres_before: 60,
      undone_to: :fill,
    },
    OldHandover { lent_on: 5, litres_before: 40, was_leftover: true, undone_to: :leftover },
    // It was filled, handed over and returned on one day. For the next, the fill came last.
    OldHandover {
      fills: [on_10th],
      lent_on: 10,
      litres_before: 40,
      was_leftover: true,
      undone_to: :leftover,
    },
    OldHandover { fills: [on_10th], lent_on: 10, litres_before: 60, undone_to: :fill },
    // The rest are build 1's.
    OldHandover { undone_to: :unknown },
    OldHandover { fills: [on_10th], undone_to: :fill },
    OldHandover { lent_on: 5, undone_to: :leftover },
    OldHandover { fills: [Fill { litres: 60, day: 5 }], lent_on: 5, undone_to: :leftover },
    OldHandover { fills: [on_10th], lent_on: 5, undone_to: :fill },
    OldHandover { fills: [on_10th], lent_on: 10, undone_to: :unknown },
  ]

  var saved = List<Sql>(), returned = List<Int>()
  for at, case in cases {
    saved.append(case.rows(at + 1))
    if case.lent_on is not none { returned.push(at + 1) }
  }

  upgrade_from(:build_2, saved, () => {
    for id in returned { expect correct(id, `{"litres_back":45}`).status() == 200 }
    for at, case in cases {
      expect undo_handover(101 + at).status() == 204
      expect (at + 1, measured(at + 1)) == (at + 1, Text(case.undone_to.shown))
    }

    // A correction reaches just the flasks that have gone back to their leftover.
    for id in returned {
      _ = correct(id, `{"litres_back":5}`)
      expect measured(id).starts_with("5.00") == (cases[id - 1].undone_to is :leftover)
    }
  })
}

// A flask went out at 50 litres in February, and came back on the 10th. It now has `level`.
data OldReturn { handed_on: Int, leftover: Volume = 40, fill: Fill? = none, level: Volume = 40 }

fn OldReturn.rows(self, id: Int) -> List<Sql> {
  delivery = handover(id, 50, feb(@handed_on)).back(@leftover, feb(10))
  var saved: List<Sql> = [flask(id, @level, feb(10)), delivery.insert()]
  if @fill is some(filled) { saved.push(fill(id, filled.litres, feb(filled.day))) }
  saved
}

test "build 1's return is undone only if its records show no later fill" {
  (undone, refused) = ("204", "409 flask_used_since")
  cases = [
    (undone, OldReturn { handed_on: 5 }),
    (undone, OldReturn { handed_on: 5, fill: Fill { litres: 50, day: 5 } }),
    // All three were on one day. Once corrected, it looks just like the last.
    (refused, OldReturn { handed_on: 10, fill: Fill { litres: 50, day: 10 } }),
    // These two were filled to their leftover on the day that they came back.
    (refused, OldReturn { handed_on: 5, fill: Fill { litres: 40, day: 10 } }),
    (refused, OldReturn { handed_on: 10, fill: Fill { litres: 40, day: 10 } }),
    // All three were on one day, and these have the fill's level.
    (refused, OldReturn { handed_on: 10, fill: Fill { litres: 60, day: 10 }, level: 60 }),
    (
      refused,
      OldReturn { handed_on: 10, leftover: 50, fill: Fill { litres: 50, day: 10 }, level: 50 },
    ),
  ]

  var saved = List<Sql>()
  for at, (_, case) in cases { saved.append(case.rows(at + 1)) }

  is_corrected_first = each(false, true)
  upgrade_from(:build_1, saved, () => {
    for at, (expected, _) in cases {
      if is_corrected_first { expect correct(at + 1, `{"litres_back":30}`).status() == 200 }
      expect (at + 1, outcome(undo_return(at + 1))) == (at + 1, Text(expected))
    }
  })
}

test "build 3's bill shows the gas that it neither credited nor carried forward" {
  // The group used 10 litres in December, and has had another flask of 30 since then.
  saved = [
    flask(1, 0, "2026-12-02"),
    handover(1, 10, "2026-12-01").back(0, "2026-12-02").insert(),
    flask(2, 30, "2026-12-01"),
    handover(2, 30, "2026-12-01").insert(),
    gas(45, "2026-12-20"),
    closing(Bill {
      month: "2026-12",
      litres_taken: 10,
      gas_recovered: 45,
      litres_credited: 10,
      gas_carried_forward: 30,
      helium_charge: 300,
      recovery_credit: 260,
      total: 40,
    }),
    gas(7, "2027-01-20"),
    closing(Bill {
      month: "2027-01",
      gas_recovered: 7,
      gas_brought_forward: 30,
      gas_carried_forward: 30,
    }),
  ]

  upgrade_from(:build_3, saved, () => {
    expect admin().get("/months/2026-12").json_at("bills.0.gas_uncredited") == "5.00"
    expect admin().get("/bills").json_at("items.1.gas_uncredited") == "7.00"
  })
}

fn used_up_in_january() -> List<Sql> {
  [flask(1, 0, "2027-01-27"), handover(1, 100, "2027-01-01").back(0, "2027-01-27").insert()]
}

test "build 3's spare gas stays uncredited, and new gas can credit its losses" {
  saved = used_up_in_january() + [
    gas(20, "2027-01-28"),
    closing(Bill {
      month: "2027-01",
      litres_taken: 100,
      gas_recovered: 20,
      litres_credited: 20,
      litres_lost: 80,
      helium_charge: 3000,
      recovery_credit: 520,
      total: 2480,
    }),
    gas(75, "2027-02-28"),
    closing(Bill { month: "2027-02", gas_recovered: 75 }),
  ]

  upgrade_from(:build_3, saved, () => {
    before = admin().get("/months/2027-02")
    names = ["total", "late_credits", "late_credit", "gas_uncredited"]
    expect names.map(name => before.json_at("bills.0.{name}")) == ["0.00", "[]", "0.00", "75.00"]
    expect admin().get("/creditable").json_at("items.0.litres") == "80.00"

    _ = recover(1, 10)
    skip_days(31)
    expect close("2027-03").json_at("total") == "-260.00"
    expect admin().get("/months/2027-02").body == before.body
  })
}

test "gas that build 3 carried forward is credited late like any other" {
  // The group lost 100 litres in January. February's gas was carried forward for another flask.
  saved = used_up_in_january() + [
    closing(Bill {
      month: "2027-01",
      litres_taken: 100,
      litres_lost: 100,
      helium_charge: 3000,
      total: 3000,
    }),
    flask(2, 100, "2027-02-01"),
    handover(2, 100, "2027-02-01").insert(),
    gas(75, "2027-02-28"),
    closing(Bill { month: "2027-02", gas_recovered: 75, gas_carried_forward: 75 }),
  ]

  upgrade_from(:build_3, saved, () => {
    skip_days(31)
    march = close("2027-03")
    expect march.json_at("bills.0.gas_carried_forward") == "0.00"
    expect march.json_at("bills.0.late_credits")
      == `[{"month":"2027-01","litres":75.00,"amount":1950.00}]`
  })
}

test "a month that build 4 closed keeps its overdue list" {
  deliveries = [
    handover(1, 10, "2027-01-01").due("2027-01-31"),
    handover(2, 10, "2027-01-01").due("2027-01-15").back(10, "2027-01-31"),
    handover(3, 10, "2027-01-01").due("2027-01-15").back(10, "2027-02-01"),
    handover(4, 10, "2027-01-31").due("2027-02-01"),
    handover(5, 10, "2027-02-01").due("2027-02-15"),
  ]

  saved = deliveries.map(each => flask(each.flask_id, 10, "2027-02-01"))
    + deliveries.map(each => each.insert())
    + [closing(Bill { month: "2027-01", litres_taken: 10, litres_returned: 10 })]

  upgrade_from(:build_4, saved, () => {
    before = admin().get("/months/2027-01")
    expect overdue(before) == ["3 due 2027-01-15", "1 due 2027-01-31"]
    due_days = test_db.rows("select delivery_id from due_at_closing order by delivery_id")
    expect due_days.map(row => row[0] else "none") == ["1", "3", "4"]

    expect set_due(1, "2027-03-09").status() == 200 and set_due(4, "2027-01-31").status() == 200
    expect admin().get("/months/2027-01").body == before.body
  })
}

test "a key that build 5 saved keeps its 24 hours" {
  // That build saved this row for the request below. It's an hour old as the scene begins.
  key: Sql = """
    insert into acted_once (who, status, rank, key, sum, response) values ('1', 201, 2,
      repeat(chr(10), 2) || '5bf081ae5b025cb4b24ee6e3ced23f285120cefdf2cc5bcf0772051b843659fa',
      decode('41b36f32cc2435b6f9777dfbea2feec2d832cf30536226d5823724e95dd350bc', 'hex'),
      decode('
        6b6570743119289ad6973a411c515c997cf95c89fb5bcca24d3d933506cdef918db218a2097c8e01167d
        b1e331d99a5db73e62844579c70e6bf0d378969a8006d6834a16aaa49cd3fdb0d11a89fb8109462c9179
        8bbdb179161f3b5c7ecc87e1c594a3702cae90bd3bc8872cd5a7b7ed9a4fdf1d9d89317dc793260d', 'hex'))
    """

  upgrade_from(:build_5, [gas(40, "2027-01-08"), key], () => {
    meter = admin().with_header("idempotency-key", "meter-1")
    for (delay, id) in [(22h, 1), (2h, 2)] {
      move_clock(delay)
      expect meter.post("/recoveries", `{"group_id":1,"litres":40}`).int_at("id") == id
    }
  })
}
