// These find each route by themselves, including any that's added later.
import json
import keys
import server/access_test { Customer }
import server/request_search
import server/scenarios
import ./lab {
  add_flask, add_group, add_member, add_technician, admin, close, deliver, fill, hand_over, order,
  recover, take_back, with_server,
}

with scenarios, keys.Keys, keys.KeyChecks = lab.fake_keys()

// Flasks are the lab's, and go to any group, so their labels don't have this one's name.
fn set_up_group(name: Str) -> Customer {
  group_id = add_group(name)
  (member, technician) = (add_member(name, group_id), add_technician("technician for {name}"))
  returned = take_back(deliver(group_id, "returned {group_id}", 20), 1)
  _ = admin().patch("/deliveries/{returned.int_at("id")}", `{"litres_back":0}`)
  _ = admin().post("/accounts", `{"name":"deputy","role":"manager"}`)
  _ = (deliver(group_id, "out {group_id}", 20), recover(group_id, 5), recover(group_id, 6))
  _ = fill(add_flask("reserved {group_id}", 0), 50)
  order_id = order(member, 40, "2027-03-02").int_at("id")

  // This leaves the order open and the flask in the store, so the search can send it again.
  spare = add_flask("spare {group_id}", 1)
  _ = (hand_over(spare, order_id, 1), take_back(spare, 1))

  // Each group has a bill, from a past month of its own.
  month = "{2000 + group_id}-01"
  gas = json.object().put("group_id", group_id).put("litres", 7).put("recovered_on", "{month}-15")
  _ = (admin().post("/recoveries", gas.finish()), close(month))
  _ = admin().get("/months/2027-03/preview?recovered_price=4&lost_price=30&plant_loss_litres=1")

  Customer {
    people: [member],
    staff: [admin(), technician],
    staff_only: [
      "/accounts/*",
      "/flasks/*",
      "/months/*",
      "POST /groups",
      "PATCH /deliveries/:id",
      "POST DELETE /recoveries/*",
    ],
    refused: [
      (technician, "/accounts/*"),
      (technician, "POST /groups"),
      (technician, "/months/:month/close"),
      (technician, "/months/:month/preview"),
    ],
  }
}

test "each route keeps groups apart" {
  set_time_limit(5m)
  access_test.run(with_server, set_up_group, [
    // The groups share one store, so an order's flasks and its shortfall depend on other groups'
    // orders. orders.tests checks that a group sees only its own.
    :shared_reply("GET /orders"),
  ])
}

// Each seed takes most of a minute.
type Seed = request_search.Seed where it < 8

test "no request panics or breaks a rule of the database" (seed: Seed) {
  set_time_limit(5m)

  // The set-up has closed the only months that the search knows of. model.tests closes others.
  request_search.run(
    with_server,
    seed,
    set_up_group,
    except: ["POST /months/:month/close"],
    requests: 150,
  )
}
