// Gas that comes back after its flask. These scenes use months that are over as they begin.
import json
import keys
import tasks
import server/scenarios { Reply, TestClient }
import ../units { Money, Volume }
import ./lab { LevelUpTo100, add_group, add_member, add_technician, admin, close, with_server }
import ./past { deliver_in, recover_in, take_back_in, use_up_in }

with scenarios, keys.Keys, keys.KeyChecks = lab.fake_keys()

const a = 1
const b = 2

fn with_groups(scene: fn()) {
  with_server(() => {
    expect (add_group("A"), add_group("B")) == (a, b)
    scene()
  })
}

// Returns each item as "group month litres".
fn creditable(client: TestClient, query: Str = "") -> List<Text> {
  page = client.get("/creditable{query}")
  List.filled_by(page.int_at("items.size"), i => {
    at = "items.{i}"
    "{page.int_at("{at}.group_id")} {page.text_at("{at}.month")} {page.json_at("{at}.litres")}"
  })
}

// Returns each late credit on the statement's first bill, as "month litres amount".
fn late_credits(statement: Reply) -> List<Text> {
  List.filled_by(statement.int_at("bills.0.late_credits.size"), i => {
    at = "bills.0.late_credits.{i}"
    (litres, amount) = (statement.json_at("{at}.litres"), statement.json_at("{at}.amount"))
    "{statement.text_at("{at}.month")} {litres} {amount}"
  })
}

// Returns some figures from the statement's first bill.
fn figures(statement: Reply, names: [Str]) -> List<Text> {
  names.map(name => statement.json_at("bills.0.{name}"))
}

test "lost litres are listed by month and group, until the third month after is closed" {
  with_groups(() => {
    (bo, tess) = (add_member("bo", b), add_technician("tess"))
    use_up_in("2026-01", b, 10)
    expect creditable(tess) == []
    _ = close("2026-01")
    use_up_in("2026-02", b, 30)
    use_up_in("2026-02", a, 20)
    recover_in("2026-02", a, 5)
    _ = close("2026-02")
    use_up_in("2026-03", a, 7)
    recover_in("2026-03", a, 7)
    _ = close("2026-03")

    all: List<Text> = ["2 2026-01 10.00", "1 2026-02 15.00", "2 2026-02 30.00"]
    expect creditable(tess) == all and creditable(tess, "?group_id={a}") == [all[1]]
    expect creditable(bo) == [all[0], all[2]]
    next = tess.get("/creditable?limit=2").text_at("next")
    expect creditable(tess, "?limit=2") + creditable(tess, "?after={next}") == all

    _ = close("2026-04")
    expect creditable(tess) == [all[1], all[2]]
  })
}

test "late gas is credited on the new bill, at the prices of the month that lost it" {
  with_groups(() => {
    use_up_in("2026-01", a, 100)
    recover_in("2026-01", a, 20)
    january = close("2026-01")
    expect january.json_at("total") == "2480.00"
    expect admin().get("/creditable").json_at("items")
      == `[{"group_id":1,"month":"2026-01","litres":80.00,"credit_per_litre":26.00,`
        + `"until":"2026-04-30"}]`

    recover_in("2026-02", a, 75)
    credits = `[{"month":"2026-01","litres":75.00,"amount":1950.00}]`
    preview =
      admin().get("/months/2026-02/preview?recovered_price=5&lost_price=40&plant_loss_litres=0")
    expect preview.json_at("bills.0.late_credits") == credits
    expect preview.json_at("bills.0.total") == "-1950.00" and preview.json_at("total") == "-1950.00"
    expect creditable(admin()) == ["1 2026-01 80.00"]

    expect close("2026-02", prices: (5, 40)).body == preview.body
    expect admin().get("/months/2026-02").body == preview.body
    lines = preview.json_at("bills.0")
    expect add_member("ann", a).get("/bills").json_at("items.1").ends_with(lines.trim_prefix("\{"))
    expect creditable(admin()) == ["1 2026-01 5.00"]
    expect admin().get("/months/2026-01").body == january.body
  })
}

test "gas goes to the month's own use, and then to the oldest loss" {
  with_groups(() => {
    use_up_in("2026-01", a, 50)
    use_up_in("2026-02", a, 50)
    _ = (close("2026-01"), close("2026-02", prices: (5, 40)))
    use_up_in("2026-03", a, 40)
    recover_in("2026-03", a, 110)
    march = close("2026-03")
    expect late_credits(march) == ["2026-01 50.00 1300.00", "2026-02 20.00 700.00"]
    expect figures(march, ["litres_credited", "late_credit", "total"])
      == ["40.00", "2000.00", "-1840.00"]

    recover_in("2026-04", a, 50)
    april = close("2026-04")
    expect late_credits(april) == ["2026-02 30.00 1050.00"]
    expect figures(april, ["gas_uncredited", "total"]) == ["20.00", "-1050.00"]
    expect creditable(admin()) == []
  })
}

test "skipped months count toward the three, even across a year's end" {
  with_groups(() => {
    use_up_in("2026-10", a, 100)
    _ = close("2026-10")
    expect admin().get("/creditable").text_at("items.0.until") == "2027-01-31"
    recover_in("2027-01", a, 10)
    expect close("2027-01").json_at("total") == "-260.00" and creditable(admin()) == []

    recover_in("2027-02", a, 10)
    february = close("2027-02")
    expect late_credits(february) == []
    expect figures(february, ["gas_uncredited", "total"]) == ["10.00", "0.00"]
  })
}

test "a closing that skips all three months credits nothing late" {
  with_groups(() => {
    use_up_in("2026-01", a, 100)
    _ = close("2026-01")
    recover_in("2026-05", a, 10)
    expect creditable(admin()) == ["1 2026-01 100.00"]
    expect figures(close("2026-05"), ["gas_uncredited", "total"]) == ["10.00", "0.00"]
  })
}

test "gas is credited late before any is carried forward" {
  with_groups(() => {
    use_up_in("2026-01", a, 30)
    _ = close("2026-01")
    kept = deliver_in("2026-02", a, 100)
    recover_in("2026-02", a, 150)
    february = close("2026-02")
    expect late_credits(february) == ["2026-01 30.00 780.00"]
    expect figures(february, ["gas_carried_forward", "gas_uncredited"]) == ["100.00", "20.00"]

    take_back_in("2026-03", kept, 40)
    march = close("2026-03")
    expect late_credits(march) == []
    expect figures(march, ["litres_credited", "gas_uncredited", "total"])
      == ["60.00", "40.00", "240.00"]
  })
}

test "rounding doesn't build up over several late credits" {
  with_groups(() => {
    use_up_in("2026-01", a, 0.03)
    expect close("2026-01", prices: (0, 0.5)).json_at("total") == "0.02"
    for (month, amount) in [("2026-02", "0.01"), ("2026-03", "0.00"), ("2026-04", "0.01")] {
      recover_in(month, a, 0.01)
      expect late_credits(close(month)) == ["2026-01 0.01 {amount}"]
    }
  })
}

test "a group's gas credits only its own losses, and leaves the plant loss as it was" {
  with_groups(() => {
    (ann, bo) = (add_member("ann", a), add_member("bo", b))
    use_up_in("2026-01", a, 100)
    _ = close("2026-01")
    use_up_in("2026-02", a, 10)
    recover_in("2026-02", a, 60)
    use_up_in("2026-02", b, 20)
    recover_in("2026-02", b, 30)

    february = close("2026-02", plant_loss: 1)
    expect figures(february, ["late_credit", "plant_loss_share", "total"])
      == ["1300.00", "10.00", "-1250.00"]
    names = ["late_credits", "gas_uncredited", "plant_loss_share", "total"]
    expect names.map(name => february.json_at("bills.1.{name}"))
      == ["[]", "10.00", "20.00", "100.00"]
    expect february.json_at("total") == "-1150.00"
    expect creditable(ann) == ["1 2026-01 50.00"]
    expect creditable(bo) == [] and creditable(bo, "?group_id={a}") == []
  })
}

test "closings that race or are sent again credit a loss once" {
  with_groups(() => {
    use_up_in("2026-01", a, 100)
    _ = close("2026-01")
    recover_in("2026-02", a, 70)
    recover_in("2026-03", a, 70)
    keyed = admin().with_header("idempotency-key", "February")
    terms = `{"recovered_price":4,"lost_price":30,"plant_loss_litres":0}`
    (february, _) = simulate(only: [], () => {
      tasks.all(() => keyed.post("/months/2026-02/close", terms), () => close("2026-03"))
    })

    expect late_credits(february) == ["2026-01 70.00 1820.00"]
    expect keyed.post("/months/2026-02/close", terms).body == february.body
    _ = close("2026-03")  // It was refused if it came first.
    expect late_credits(admin().get("/months/2026-03")) == ["2026-01 30.00 780.00"]
  })
}

// A month's flask comes back empty, in the next month if it `stays_out`.
data Month { lent: LevelUpTo100, stays_out: Bool, gas: LevelUpTo100, credit_per_litre: Saving }

type Saving = Money where 0 < it <= 50
type Months = List<Month> where 2 <= it.size <= 6

// Both groups do the same, apart from B's extra gas in one month.
test "recovering more raises neither that bill nor the sum of the bills" (
  months: Months,
  extra: LevelUpTo100,
  when: u8,
) {
  set_time_limit(5m)
  with_groups(() => {
    var still_out = List<Int>(), paid = Map<Int, Money>()
    for at, each in months {
      month = "2026-0{at + 1}"
      for flask_id in replace(edit still_out, []) { take_back_in(month, flask_id, 0) }
      for group_id in [a, b] {
        if each.lent > 0 {
          flask_id = deliver_in(month, group_id, each.lent)
          if each.stays_out { still_out.push(flask_id) } else { take_back_in(month, flask_id, 0) }
        }

        has_extra = group_id == b and at == Int(when) % months.size
        gas: Volume = if has_extra { each.gas + extra } else { each.gas }
        if gas > 0 { recover_in(month, group_id, gas) }
      }

      closed = close(month, prices: (4, each.credit_per_litre + 4))
      for bill in json.parse(closed.body).at("bills").items() {
        paid.get_or_insert(bill.at("group_id").int(), 0) += bill.at("total").decode<Money>()
      }

      // The sums are equal until the extra gas, so this covers that month's bill too.
      expect (paid.get(b) else 0) <= (paid.get(a) else 0)
    }
  })
}
