// The limit on a group's open orders.
import keys
import server/scenarios
import ./lab { add_flask, add_group, add_member, admin, hand_over, order, take_back, with_server }

with scenarios, keys.Keys, keys.KeyChecks = lab.fake_keys()

const today: Str = "2027-03-01"

test "orders that have been handed 98% leave room for 200 more" {
  set_time_limit(5m)
  with_server(() => {
    (ann, a) = (add_member("ann", add_group("Optics")), add_flask("A", 100))
    for id in 1..=200 {
      _ = (order(ann, 100, today), hand_over(a, id, 98), take_back(a, 98))
    }

    for _ in 0..200 { expect order(ann, 100, today).status() == 201 }
    expect order(ann, 100, today).text_at("code") == "too_many_orders"

    correction = `{"litres_out":97.99,"litres_back":0}`
    expect admin().patch("/deliveries/200", correction).status() == 200
    for (id, status) in [(201, 409), (202, 201)] {
      _ = ann.post("/orders/{id}/cancel", "")
      expect order(ann, 100, today).status() == status
    }
  })
}
