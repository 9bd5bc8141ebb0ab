// Writes that are sent again under their Idempotency-Key.
import keys
import server/scenarios { TestClient, move_clock }
import ./lab {
  add_group, add_member, add_technician, admin, deliver, hand_over, order, preview, skip_days,
  take_back, with_server,
}

with scenarios, keys.Keys, keys.KeyChecks = lab.fake_keys()

fn under(key: Str, client: TestClient) -> TestClient { client.with_header("idempotency-key", key) }

const gas: Str = `{"group_id":1,"litres":40,"recovered_on":"2027-03-01"}`

test "gas that's sent again after a day, or after 29 and a restart, is recorded once" {
  with_server(() => {
    meter = under("meter-1", add_technician("tess"))
    _ = take_back(deliver(add_group("Optics"), "A", 100), 0)
    first = meter.post("/recoveries", gas)
    move_clock(25h)
    expect meter.post("/recoveries", gas).body == first.body
    other = meter.post("/recoveries", gas.replace("40", "41"))
    expect other.status() == 409 and other.text_at("code") == "key_reused"

    skip_days(28)
    last = meter.post("/recoveries", gas)
    expect last.status() == 201 and last.body == first.body
    expect admin().get("/recoveries").int_at("items.size") == 1
    expect preview("2027-03").json_at("total") == "1960.00"
  })
}

test "a return that's sent again days later doesn't end the next group's delivery" {
  with_server(() => {
    (_, bo) = (add_group("Optics"), add_member("bo", add_group("Magnets")))
    a = deliver(1, "A", 100)
    first = under("back-1", admin()).post("/flasks/{a}/return", `{"litres":40}`)
    _ = (order(bo, 40, "2027-03-01"), hand_over(a, 2, 40))
    move_clock(24h * 3)
    expect under("back-1", admin()).post("/flasks/{a}/return", `{"litres":40}`).body == first.body
    expect bo.get("/deliveries?status=out").int_at("items.size") == 1
  })
}
