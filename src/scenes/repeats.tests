// Writes that are sent again under their Idempotency-Key.
import keys
import server/scenarios { Reply, TestClient, move_clock, served_routes }
import ./lab {
  add_group, add_member, add_technician, admin, deliver, hand_over, order, outcome, preview,
  skip_days, take_back, with_server, with_token,
}

with scenarios, keys.Keys, keys.KeyChecks = lab.fake_keys()

fn under(key: Str, client: TestClient) -> TestClient { client.with_header("idempotency-key", key) }

const gas: Str = `{"group_id":1,"litres":40,"recovered_on":"2027-03-01"}`

test "gas that's sent again after a day, or after 29 and a restart, is recorded once" {
  with_server(() => {
    meter = under("meter-1", add_technician("tess"))
    _ = take_back(deliver(add_group("Optics"), "A", 100), 0)
    first = meter.post("/recoveries", gas)
    move_clock(25h)
    expect meter.post("/recoveries", gas).body == first.body
    other = meter.post("/recoveries", gas.replace("40", "41"))
    expect outcome(other) == "409 key_reused"

    skip_days(28)
    last = meter.post("/recoveries", gas)
    expect last.status() == 201 and last.body == first.body
    expect admin().get("/recoveries").int_at("items.size") == 1
    expect preview("2027-03").json_at("total") == "1960.00"
  })
}

test "a return that's sent again days later doesn't end the next group's delivery" {
  with_server(() => {
    (_, bo) = (add_group("Optics"), add_member("bo", add_group("Magnets")))
    a = deliver(1, "A", 100)
    first = under("back-1", admin()).post("/flasks/{a}/return", `{"litres":40}`)
    _ = (order(bo, 40, "2027-03-01"), hand_over(a, 2, 40))
    move_clock(24h * 3)
    expect under("back-1", admin()).post("/flasks/{a}/return", `{"litres":40}`).body == first.body
    expect bo.get("/deliveries?status=out").int_at("items.size") == 1
  })
}

test "a key is new again 30 days after its first use, and then lasts for 30 more" {
  with_server(() => {
    meter = under("meter-1", admin())
    _ = add_group("Optics")
    for (delay, id) in [(0s, 1), (719h, 1), (1h + 1m, 2), (719h, 2)] {
      move_clock(delay)
      expect meter.post("/recoveries", gas).int_at("id") == id
    }
  })
}

test "a key is its account's own, and a late repeat needs a token that still works" {
  with_server(() => {
    (_, tess) = (add_group("Optics"), under("k", add_technician("tess")))
    expect tess.post("/recoveries", gas).int_at("id") == 1
    move_clock(24h * 29)
    expect under("k", admin()).post("/recoveries", gas).int_at("id") == 2
    renewed = with_token("tess", admin().post("/accounts/2/token", "").text_at("token"))
    expect tess.post("/recoveries", gas).status() == 401
    expect under("k", renewed).post("/recoveries", gas).int_at("id") == 1
  })
}

// A request for each route that writes. They succeed in this order.
const writes: List<(Text, Text, Text)> = [
  ("POST", "/groups", `{"name":"Optics"}`),
  ("POST", "/accounts", `{"name":"tess","role":"technician"}`),
  ("DELETE", "/accounts/2/token", ""),
  ("POST", "/flasks", `{"label":"A","capacity":120,"boil_off_per_day":1}`),
  ("PATCH", "/flasks/1", `{"boil_off_per_day":0}`),
  ("POST", "/flasks/1/fills", `{"litres":100}`),
  ("POST", "/orders", `{"group_id":1,"litres":200,"needed_on":"2027-06-01"}`),
  ("POST", "/flasks/1/handover", `{"order_id":1,"litres":100}`),
  ("DELETE", "/deliveries/1", ""),
  ("POST", "/flasks/1/handover", `{"order_id":1,"litres":90}`),
  ("POST", "/flasks/1/return", `{"litres":40}`),
  ("PATCH", "/deliveries/2", `{"litres_back":30}`),
  ("DELETE", "/deliveries/2/return", ""),
  ("POST", "/orders/1/cancel", ""),
  ("POST", "/recoveries", gas),
  ("DELETE", "/recoveries/1", ""),
  ("POST", "/months/2027-02/close", `{"recovered_price":4,"lost_price":30,"plant_loss_litres":0}`),
]

// Any route that's added later has to be in the list too.
test "each route that writes is tried again, apart from issuing a token" {
  with_server(() => {
    tried = writes.map(((method, path, _)) => {
      (method, path.replace("2027-02", ":month").replace("1", ":id").replace("2", ":id"))
    })

    expect served_routes().filter(route => route.0 is not "GET" | "HEAD" and not tried.has(route))
      == [("POST", "/accounts/:id/token")]
  })
}

fn send_each_write() -> List<Reply> {
  List.filled_by(writes.size, at => {
    (method, path, body) = writes[at]
    under("key {at}", admin()).call(method, path, body)
  })
}

fn records() -> List<Text> {
  [
    "groups", "accounts", "flasks", "flasks/1/fills", "orders", "deliveries", "recoveries",
    "months",
  ].map(list => admin().get("/{list}").body)
}

type HoursIn30Days = Int where 0 <= it < 720

test "any write that's sent again within 30 days is done once" (hours: HoursIn30Days) {
  set_time_limit(5m)
  with_server(() => {
    first = send_each_write()
    expect first.all(reply => reply.status() < 300)
    saved = records()

    // The second repeat comes a minute before the 30 days end.
    for delay in [1h * hours, 720h - 1m - 1h * hours] {
      move_clock(delay)
      for at, again in send_each_write() {
        expect (again.status(), again.body) == (first[at].status(), first[at].body)
        expect again.header("x-already-done") == "1"
      }

      expect records() == saved
    }
  })
}
