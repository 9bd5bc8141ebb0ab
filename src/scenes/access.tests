// These find each route by themselves, including any that's added later.
import keys
import server/access_test { Customer }
import server/request_search
import server/scenarios { Reply, TestClient, anonymous, move_clock }
import server/two_worlds
import ../units { Volume }
import ./lab {
  add_flask, add_group, add_member, add_technician, admin, close, deliver, fill, hand_over, order,
  recover, set_due, take_back, with_server,
}
import ./past { use_up_in }

with scenarios, keys.Keys, keys.KeyChecks = lab.fake_keys()

// Flasks are the lab's, and go to any group, so their labels don't have this one's name.
fn set_up_group(name: Str) -> Customer {
  group_id = add_group(name)
  (member, technician) = (add_member(name, group_id), add_technician("technician for {name}"))
  returned = take_back(deliver(group_id, "returned {group_id}", 20), 1)
  _ = admin().patch("/deliveries/{returned.int_at("id")}", `{"litres_out":20,"litres_back":0}`)
  _ = admin().post("/accounts", `{"name":"deputy","role":"manager"}`)
  out = admin().get("/flasks/{deliver(group_id, "out {group_id}", 20)}").int_at("delivery_id")
  _ = (set_due(out, "2027-03-20"), recover(group_id, 5), recover(group_id, 6))
  _ = fill(add_flask("reserved {group_id}", 0), 50)
  order_id = order(member, 40, "2027-03-02").int_at("id")

  // This leaves the order open and the flask in the store, so the search can send it again.
  spare = add_flask("spare {group_id}", 1)
  _ = (hand_over(spare, order_id, 1), take_back(spare, 1))

  // Each group has a bill, from a past month of its own.
  month = "2001-0{2 * group_id - 1}"
  _ = (recover(group_id, 7, on: "{month}-15"), close(month))
  _ = admin().get("/months/2027-03/preview?recovered_price=4&lost_price=30&plant_loss_litres=1")

  Customer {
    people: [member],
    staff: [admin(), technician],
    staff_only: [
      "/accounts/*",
      "/flasks/*",
      "/months/*",
      "POST /groups",
      "PATCH DELETE /deliveries/:id",
      "DELETE /deliveries/:id/return",
      "POST DELETE /recoveries/*",
    ],
    refused: [
      (technician, "/accounts/*"),
      (technician, "POST /groups"),
      (technician, "/months/:month/close"),
      (technician, "/months/:month/preview"),
    ],
  }
}

// Adds what the access test needs in order to judge the order routes and /creditable.
fn set_up_with_stock(name: Str) -> Customer {
  group = set_up_group(name)

  // An order has no text of its own, so the test knows this one by its flask. Once that's the
  // fullest, it's the last choice for another order if this one is cancelled.
  named = add_flask("promised to {name}", 60)
  order_id = order(group.people[0], 55, "2027-03-02").int_at("id")
  _ = (fill(named, 250), group.people[0].get("/orders/{order_id}"))

  // The groups share one store. With enough in it for all of the test's orders, none is left short
  // by the other group's, and any difference in a reply is a leak.
  for i in 0..8 { _ = add_flask("stock {named}.{i}", 100) }

  // Each group loses helium in the month after its first bill.
  group_id = group.people[0].get("/groups").int_at("items.0.id")
  month = "2001-0{2 * group_id}"
  use_up_in(month, group_id, 9)
  _ = close(month)
  group
}

test "each route keeps groups apart" {
  set_time_limit(5m)
  access_test.run(with_server, set_up_with_stock)
}

// Each seed takes most of a minute.
type Seed = request_search.Seed where it < 8

test "no request panics or breaks a rule of the database" (seed: Seed) {
  set_time_limit(5m)

  // The set-up has closed the only months that the search knows of. model.tests closes others.
  request_search.run(
    with_server,
    seed,
    set_up_group,
    except: ["POST /months/:month/close"],
    requests: 150,
  )
}

// Ann's group is billed for a flask and some gas, and has another flask out and an order open.
fn use_helium(ann: TestClient, litres: Volume, needed_on: Str) -> Reply {
  _ = (take_back(deliver(1, "A", litres), 5), deliver(1, "B", litres), recover(1, litres - 20))
  _ = add_flask("C", litres)
  order(ann, litres - 10, needed_on)
}

// The access test doesn't notice what a refusal, a count or a cursor gives away. Here the groups
// don't compete for flasks and the plant has no loss, since those are shared on purpose.
test "another group can't tell how much we order, take, recover or pay" {
  set_time_limit(5m)
  two_worlds.run(with_server, worlds => {
    (ann, bo) = (add_member("ann", add_group("Optics")), add_member("bo", add_group("Magnets")))
    _ = (take_back(deliver(2, "D", 10), 0), recover(2, 3), add_flask("E", 40), add_flask("F", 40))
    _ = (order(bo, 5, "2027-04-02"), order(bo, 5, "2027-04-03"))
    hidden = worlds.secretly_either(
      owner: ann,
      outsiders: [bo, anonymous()],
      () => use_helium(ann, 100, "2027-03-02"),
      () => {
        placed = use_helium(ann, 80, "2027-03-05")
        _ = ann.post("/orders/{placed.int_at("id")}/cancel", "")
        _ = fill(placed.int_at("flasks.0.id"), 0)  // Otherwise Bo could rightly be offered it.
        placed
      },
    )

    move_clock(24h * 31)
    expect close("2027-03").status() == 201
    for id in 1..=hidden.int_at("id") { _ = bo.get("/orders/{id}") }
    _ = bo.post("/orders/{hidden.int_at("id")}/cancel", "")
    for list in ["/orders", "/deliveries", "/recoveries", "/bills", "/creditable"] {
      worlds.also_get(["{list}?group_id=1", "{list}?limit=1"])
    }

    worlds.also_get([
      "/orders?status=cancelled", "/deliveries?status=overdue", "/bills?month=2027-03",
    ])
  })
}
