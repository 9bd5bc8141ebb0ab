// Gas that comes back after its flask. These scenes happen in 2026, whose months are all over.
import keys
import server/scenarios { TestClient }
import ./lab { add_group, add_member, add_technician, admin, close, with_server }
import ./past { recover, use_up }

with scenarios, keys.Keys, keys.KeyChecks = lab.fake_keys()

const a = 1
const b = 2

fn with_groups(scene: fn()) {
  with_server(() => {
    expect (add_group("A"), add_group("B")) == (a, b)
    scene()
  })
}

// Returns each item as "group month litres".
fn creditable(client: TestClient, query: Str = "") -> List<Text> {
  page = client.get("/creditable{query}")
  List.filled_by(page.int_at("items.size"), i => {
    item = "items.{i}"
    "{page.int_at("{item}.group_id")} {page.text_at("{item}.month")} {page.json_at("{item}.litres")}"
  })
}

test "lost litres are listed by month and group, until the third month after is closed" {
  with_groups(() => {
    (bo, tess) = (add_member("bo", b), add_technician("tess"))
    use_up(b, "2026-01", 10)
    expect creditable(tess) == []
    _ = close("2026-01")
    use_up(b, "2026-02", 30)
    use_up(a, "2026-02", 20)
    recover(a, "2026-02", 5)
    _ = close("2026-02")
    use_up(a, "2026-03", 7)
    recover(a, "2026-03", 7)
    _ = close("2026-03")

    all: List<Text> = ["2 2026-01 10.00", "1 2026-02 15.00", "2 2026-02 30.00"]
    expect creditable(tess) == all and creditable(tess, "?group_id={a}") == [all[1]]
    expect creditable(bo) == [all[0], all[2]]
    next = tess.get("/creditable?limit=2").text_at("next")
    expect creditable(tess, "?limit=2") + creditable(tess, "?after={next}") == all

    _ = close("2026-04")
    expect creditable(tess) == [all[1], all[2]]
  })
}

test "late gas is credited on the new bill, at the prices of the month that lost it" {
  with_groups(() => {
    use_up(a, "2026-01", 100)
    recover(a, "2026-01", 20)
    january = close("2026-01")
    expect january.json_at("total") == "2480.00"
    expect admin().get("/creditable").json_at("items")
      == `[{"group_id":1,"month":"2026-01","litres":80.00,"credit_per_litre":26.00,`
        + `"until":"2026-04-30"}]`

    recover(a, "2026-02", 75)
    credits = `[{"month":"2026-01","litres":75.00,"amount":1950.00}]`
    preview =
      admin().get("/months/2026-02/preview?recovered_price=5&lost_price=40&plant_loss_litres=0")
    expect preview.json_at("bills.0.late_credits") == credits
    expect preview.json_at("bills.0.total") == "-1950.00" and preview.json_at("total") == "-1950.00"
    expect creditable(admin()) == ["1 2026-01 80.00"]

    expect close("2026-02", prices: (5, 40)).body == preview.body
    expect admin().get("/months/2026-02").body == preview.body
    lines = preview.json_at("bills.0")
    expect add_member("ann", a).get("/bills").json_at("items.1").ends_with(lines.trim_prefix("\{"))
    expect creditable(admin()) == ["1 2026-01 5.00"]
    expect admin().get("/months/2026-01").body == january.body
  })
}
