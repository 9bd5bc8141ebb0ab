// The server starts on a database that an older build wrote. README.md's "Upgrading" says what
// each of those didn't record.
import keys
import sql
import server/scenarios { move_clock }
import server/test_db
import ../database { Migrations }
import ../main
import ./lab {
  admin, close, labels, measured, outcome, overdue, recover, set_due, skip_days, undo_handover,
  undo_return, with_token,
}
import ./rows { refusal }

with scenarios, keys.Keys, keys.KeyChecks = lab.fake_keys()

// How many of the migrations each build had run. Build 1 gained some over time, and this is its
// earliest schema.
table Build | migrations: Size {
  build_1   | 17
  build_2   | 28
  build_3   | 31
  build_4   | 37
  build_5   | 46
}

// Each statement of `saved` is a transaction of that build's.
fn upgrade_from(build: Build, saved: [Sql], scene: fn()) {
  test_db.run(main.main, Migrations.steps[..build.migrations], inserts: saved, scene)
}

test "the migration finds the delivery that gave each flask its level" {
  // The first flask came back twice, the second is out, and the third has been filled since.
  saved: Sql = """
    insert into research_group (name) values ('Optics');
    insert into flask (label, capacity, boil_off_per_day, litres, measured_on)
    values ('A', 99, 1, 5, '2027-02-01'), ('B', 99, 1, 9, '2027-02-01'),
      ('C', 99, 1, 50, '2027-02-01');
    with placed as (
      insert into helium_order (group_id, litres, needed_on, delivered)
      values (1, 9, '2027-02-01', 32))
    insert into delivery
      (flask_id, order_id, group_id, litres_out, handed_on, due_on, litres_back, returned_on)
    values (1, 1, 1, 9, '2027-02-01', '2027-02-15', 5, '2027-02-01'),
      (1, 1, 1, 5, '2027-02-01', '2027-02-15', 5, '2027-02-01'),
      (2, 1, 1, 9, '2027-02-01', '2027-02-15', null, null),
      (3, 1, 1, 9, '2027-02-01', '2027-02-15', 5, '2027-02-01')
    """

  upgrade_from(:build_1, [saved], () => {
    found = test_db.rows("select measured_by from flask order by id")
    expect found.map(row => row[0] else "none") == ["2", "3", "none"]

    // Nobody knows what the flask held before so old a delivery, so only its capacity is a limit.
    expect admin().patch("/deliveries/3", `{"litres_out":99}`).status() == 200
  })
}

test "the migration ends a token that was issued to the admin" {
  saved: Sql = """
    update account set token_hash = sha256('old admin');
    insert into account (name, role, token_hash) values ('mia', 'manager', sha256('old mia'))
    """

  upgrade_from(:build_1, [saved], () => {
    expect with_token("old admin", "old admin").get("/accounts").status() == 401
    expect with_token("mia", "old mia").get("/accounts").status() == 200
    expect refusal(["update account set token_hash = 'x' where id = 1"])
      .contains("admin_has_no_stored_token")
  })
}

test "build 1's promise for a far day has lapsed by the first request" {
  saved: Sql = """
    insert into research_group (name) values ('Optics');
    insert into flask (label, capacity, boil_off_per_day, litres, measured_on)
    values ('A', 99, 0, 99, '2027-03-01'), ('B', 99, 0, 99, '2027-03-01');
    insert into helium_order (group_id, litres, needed_on)
    values (1, 9, '2027-03-08'), (1, 9, '2027-03-09'), (1, 999, '2027-03-02');
    insert into reservation values (1, 1, true), (2, 2, true)
    """

  upgrade_from(:build_1, [saved], () => {
    expect labels(1) == ["A"] and labels(2).is_empty() and labels(3) == ["B"]
  })
}

test "undoing a handover from build 1 or 2 finds the flask's last measurement, where it can" {
  // Each flask went out at 30 on the 20th, as delivery 100 + its id. Flasks 1 to 5 did so under
  // build 2, and the rest under build 1.
  saved: Sql = """
    insert into research_group (name) values ('Optics');
    insert into flask (label, capacity, boil_off_per_day, litres, measured_on)
    select id::text, 99, 0, 30, '2027-02-20' from generate_series(1, 11) id;
    insert into fill (flask_id, litres, filled_on)
    values (2, 50, '2027-02-01'), (2, 60, '2027-02-10'), (4, 60, '2027-02-10'),
      (5, 60, '2027-02-10'), (7, 60, '2027-02-10'), (9, 60, '2027-02-05'), (10, 60, '2027-02-10'),
      (11, 60, '2027-02-10');
    with placed as (
      insert into helium_order (group_id, litres, needed_on, delivered)
      values (1, 9, '2027-02-01', 7 * 50 + 11 * 30)),
    returned as (
      insert into delivery
        (id, flask_id, order_id, group_id, litres_out, handed_on, due_on, litres_back, returned_on)
      select id, id, 1, 1, 50, handed_on::date, '2027-02-28', 40, '2027-02-10'
      from (values (3, '2027-02-05'), (4, '2027-02-10'), (5, '2027-02-10'), (8, '2027-02-05'),
        (9, '2027-02-05'), (10, '2027-02-05'), (11, '2027-02-10')) as earlier (id, handed_on))
    insert into delivery
      (id, flask_id, order_id, group_id, litres_out, handed_on, due_on, litres_before, leftover_of)
    select 100 + id, id, 1, 1, 30, '2027-02-20', '2027-03-06', litres_before, leftover_of
    from generate_series(1, 11) id
    left join (values (1, 70, null), (2, 60, null), (3, 40, 3), (4, 40, 4), (5, 60, null))
      as known (id, litres_before, leftover_of) using (id);
    update flask set measured_by = 100 + id
    """

  (filled, leftover, unknown) =
    ("60.00 on 2027-02-10", "45.00 on 2027-02-10", "30.00 on 2027-02-20")
  expected = [
    unknown,  // The day of a new flask's level wasn't kept.
    filled,   // It was filled twice.
    leftover,
    leftover,  // It was filled, handed over and returned on one day.
    filled,    // It was handed over, returned and filled on one day.
    unknown,   // It was new.
    filled,
    leftover,
    leftover,  // It was filled before it went out.
    filled,    // It was filled on the day that it came back.
    unknown,   // All three were on one day.
  ]

  upgrade_from(:build_2, [saved], () => {
    returned = [3, 4, 5, 8, 9, 10, 11]
    for id in returned {
      expect admin().patch("/deliveries/{id}", `{"litres_back":45}`).status() == 200
    }

    for at, level in expected {
      expect undo_handover(101 + at).status() == 204
      expect (at + 1, measured(at + 1)) == (at + 1, Text(level))
    }

    // A correction reaches just the flasks that have gone back to their leftover.
    for id in returned {
      _ = admin().patch("/deliveries/{id}", `{"litres_back":5}`)
      expect measured(id).starts_with("5.00") == (expected[id - 1] == leftover)
    }
  })
}

test "build 1's return is undone only if its records show no later fill" {
  // Each flask went out at 50, and came back on the 10th.
  saved: Sql = """
    insert into research_group (name) values ('Optics');
    insert into flask (label, capacity, boil_off_per_day, litres, measured_on)
    select id::text, 99, 0, litres, '2027-02-10'
    from unnest(array[40, 40, 40, 40, 40, 60, 50]) with ordinality as level (litres, id);
    insert into fill (flask_id, litres, filled_on)
    values (2, 50, '2027-02-05'), (3, 50, '2027-02-10'), (4, 40, '2027-02-10'),
      (5, 40, '2027-02-10'), (6, 60, '2027-02-10'), (7, 50, '2027-02-10');
    with placed as (
      insert into helium_order (group_id, litres, needed_on, delivered)
      values (1, 9, '2027-02-01', 7 * 50))
    insert into delivery
      (id, flask_id, order_id, group_id, litres_out, handed_on, due_on, litres_back, returned_on)
    select id, id, 1, 1, 50, make_date(2027, 2, handed_on), '2027-02-28', litres_back, '2027-02-10'
    from (values (1, 5, 40), (2, 5, 40), (3, 10, 40), (4, 5, 40), (5, 10, 40), (6, 10, 40),
      (7, 10, 50)) as earlier (id, handed_on, litres_back)
    """

  expected = [
    "204",  // It was never filled.
    "204",  // It was filled on the day that it went out.
    // All three were on one day. Once corrected, it looks just like the last.
    "409 flask_used_since",
    "409 flask_used_since",  // It was filled to its leftover on the day that it came back.
    "409 flask_used_since",  // So was this one, which also went out that day.
    "409 flask_used_since",  // All three were on one day, and it has the fill's level.
    "409 flask_used_since",  // All three were on one day, at one level.
  ]

  is_corrected_first = each(false, true)
  upgrade_from(:build_1, [saved], () => {
    for at, answer in expected {
      if is_corrected_first {
        expect admin().patch("/deliveries/{at + 1}", `{"litres_back":30}`).status() == 200
      }

      expect (at + 1, outcome(undo_return(at + 1))) == (at + 1, Text(answer))
    }
  })
}

test "build 3's bill shows the gas that it neither credited nor carried forward" {
  // The group used 10 litres in December, and has had another flask of 30 since then.
  saved: Sql = """
    insert into research_group (name) values ('Optics');
    insert into flask (label, capacity, boil_off_per_day, litres, measured_on)
    values ('A', 30, 0, 0, '2026-12-02'), ('B', 30, 0, 30, '2026-12-01');
    with placed as (
      insert into helium_order (group_id, litres, needed_on, delivered)
      values (1, 40, '2026-12-01', 40))
    insert into delivery
      (flask_id, order_id, group_id, litres_out, handed_on, due_on, litres_back, returned_on)
    values (1, 1, 1, 10, '2026-12-01', '2026-12-15', 0, '2026-12-02'),
      (2, 1, 1, 30, '2026-12-01', '2026-12-15', null, null);
    insert into recovery (group_id, litres, recovered_on)
    values (1, 45, '2026-12-20'), (1, 7, '2027-01-20');
    with closed as (insert into closed_month values ('2026-12', 4, 30, 0, 0, 40))
    insert into bill values ('2026-12', 1, 10, 0, 45, 0, 10, 0, 30, 300, 260, 0, 40)
    """

  january: Sql = """
    with closed as (insert into closed_month values ('2027-01', 4, 30, 0, 0, 0))
    insert into bill values ('2027-01', 1, 0, 0, 7, 30, 0, 0, 30, 0, 0, 0, 0)
    """

  upgrade_from(:build_3, [saved, january], () => {
    expect admin().get("/months/2026-12").json_at("bills.0.gas_uncredited") == "5.00"
    expect admin().get("/bills").json_at("items.1.gas_uncredited") == "7.00"
  })
}

test "build 3's spare gas stays uncredited, and new gas can credit its losses" {
  january: Sql = """
    insert into research_group (name) values ('Optics');
    insert into flask (label, capacity, boil_off_per_day, litres, measured_on)
    values ('A', 100, 0, 0, '2027-01-27');
    with placed as (
      insert into helium_order (group_id, litres, needed_on, delivered)
      values (1, 100, '2027-01-01', 100))
    insert into delivery
      (flask_id, order_id, group_id, litres_out, handed_on, due_on, litres_back, returned_on)
    values (1, 1, 1, 100, '2027-01-01', '2027-01-15', 0, '2027-01-27');
    insert into recovery (group_id, litres, recovered_on)
    values (1, 20, '2027-01-28'), (1, 75, '2027-02-28');
    with closed as (insert into closed_month values ('2027-01', 4, 30, 0, 0, 2480))
    insert into bill values ('2027-01', 1, 100, 0, 20, 0, 20, 80, 0, 3000, 520, 0, 2480)
    """

  february: Sql = """
    with closed as (insert into closed_month values ('2027-02', 4, 30, 0, 0, 0))
    insert into bill values ('2027-02', 1, 0, 0, 75, 0, 0, 0, 0, 0, 0, 0, 0)
    """

  upgrade_from(:build_3, [january, february], () => {
    before = admin().get("/months/2027-02")
    names = ["total", "late_credits", "late_credit", "gas_uncredited"]
    expect names.map(name => before.json_at("bills.0.{name}")) == ["0.00", "[]", "0.00", "75.00"]
    expect admin().get("/creditable").json_at("items.0.litres") == "80.00"

    _ = recover(1, 10)
    skip_days(31)
    expect close("2027-03").json_at("total") == "-260.00"
    expect admin().get("/months/2027-02").body == before.body
  })
}

test "gas that build 3 carried forward is credited late like any other" {
  // The group lost 100 litres in January. February's gas was carried forward for another flask.
  january: Sql = """
    insert into research_group (name) values ('Optics');
    insert into flask (label, capacity, boil_off_per_day, litres, measured_on)
    values ('A', 100, 0, 0, '2027-01-27'), ('B', 100, 0, 100, '2027-02-01');
    with placed as (
      insert into helium_order (group_id, litres, needed_on, delivered)
      values (1, 200, '2027-01-01', 200))
    insert into delivery
      (flask_id, order_id, group_id, litres_out, handed_on, due_on, litres_back, returned_on)
    values (1, 1, 1, 100, '2027-01-01', '2027-01-15', 0, '2027-01-27'),
      (2, 1, 1, 100, '2027-02-01', '2027-02-15', null, null);
    insert into recovery (group_id, litres, recovered_on) values (1, 75, '2027-02-28');
    with closed as (insert into closed_month values ('2027-01', 4, 30, 0, 0, 3000))
    insert into bill values ('2027-01', 1, 100, 0, 0, 0, 0, 100, 0, 3000, 0, 0, 3000)
    """

  february: Sql = """
    with closed as (insert into closed_month values ('2027-02', 4, 30, 0, 0, 0))
    insert into bill values ('2027-02', 1, 0, 0, 75, 0, 0, 0, 75, 0, 0, 0, 0)
    """

  upgrade_from(:build_3, [january, february], () => {
    skip_days(31)
    march = close("2027-03")
    expect march.json_at("bills.0.gas_carried_forward") == "0.00"
    expect march.json_at("bills.0.late_credits")
      == `[{"month":"2027-01","litres":75.00,"amount":1950.00}]`
  })
}

test "a month that build 4 closed keeps its overdue list" {
  // Flask 1 is still out. 2 came back on January's last day, and 3 on the day after. 4 wasn't due
  // until February, and 5 went out in February.
  saved: Sql = """
    insert into research_group (name) values ('Optics');
    insert into flask (label, capacity, boil_off_per_day, litres, measured_on)
    select id::text, 10, 0, 10, '2027-02-01' from generate_series(1, 5) id;
    with placed as (
      insert into helium_order (group_id, litres, needed_on, delivered)
      values (1, 50, '2027-01-01', 50))
    insert into delivery
      (flask_id, order_id, group_id, litres_out, handed_on, due_on, litres_back, returned_on)
    values (1, 1, 1, 10, '2027-01-01', '2027-01-31', null, null),
      (2, 1, 1, 10, '2027-01-01', '2027-01-15', 10, '2027-01-31'),
      (3, 1, 1, 10, '2027-01-01', '2027-01-15', 10, '2027-02-01'),
      (4, 1, 1, 10, '2027-01-31', '2027-02-01', null, null),
      (5, 1, 1, 10, '2027-02-01', '2027-02-15', null, null)
    """

  january: Sql = """
    with closed as (insert into closed_month values ('2027-01', 4, 30, 0, 0, 0))
    insert into bill values ('2027-01', 1, 10, 10, 0, 0, 0, 0, 0, 0, 0, 0, 0)
    """

  upgrade_from(:build_4, [saved, january], () => {
    before = admin().get("/months/2027-01")
    expect overdue(before) == ["3 due 2027-01-15", "1 due 2027-01-31"]
    due_days = test_db.rows("select delivery_id from due_at_closing order by delivery_id")
    expect due_days.map(row => row[0] else "none") == ["1", "3", "4"]

    expect set_due(1, "2027-03-09").status() == 200 and set_due(4, "2027-01-31").status() == 200
    expect admin().get("/months/2027-01").body == before.body
  })
}

test "a key that build 5 saved keeps its 24 hours" {
  // That build saved this row for the request below. It's an hour old as the scene begins.
  saved: Sql = """
    insert into research_group (name) values ('Optics');
    insert into recovery (group_id, litres, recovered_on) values (1, 40, '2027-01-08');
    insert into acted_once (who, status, rank, key, sum, response) values ('1', 201, 2,
      repeat(chr(10), 2) || '5bf081ae5b025cb4b24ee6e3ced23f285120cefdf2cc5bcf0772051b843659fa',
      decode('41b36f32cc2435b6f9777dfbea2feec2d832cf30536226d5823724e95dd350bc', 'hex'),
      decode('
        6b6570743119289ad6973a411c515c997cf95c89fb5bcca24d3d933506cdef918db218a2097c8e01167d
        b1e331d99a5db73e62844579c70e6bf0d378969a8006d6834a16aaa49cd3fdb0d11a89fb8109462c9179
        8bbdb179161f3b5c7ecc87e1c594a3702cae90bd3bc8872cd5a7b7ed9a4fdf1d9d89317dc793260d', 'hex'))
    """

  upgrade_from(:build_5, [saved], () => {
    meter = admin().with_header("idempotency-key", "meter-1")
    for (delay, id) in [(22h, 1), (2h, 2)] {
      move_clock(delay)
      expect meter.post("/recoveries", `{"group_id":1,"litres":40}`).int_at("id") == id
    }
  })
}
