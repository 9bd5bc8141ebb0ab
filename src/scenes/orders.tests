import json
import keys
import tasks
import server/scenarios { becomes_true, move_clock }
import ../units { Volume }
import ./lab {
  add_flask, add_group, add_member, admin, fill, hand_over, labels, order, skip_days, standing,
  with_server,
}

with scenarios, keys.Keys, keys.KeyChecks = lab.fake_keys()

test "an order gets a flask that will still hold enough on its day" {
  with_server(() => {
    ann = add_member("ann", add_group("Optics"))
    _ = (add_flask("A", 102), add_flask("B", 110))
    placed = order(ann, 100, "2027-03-08")
    expect placed.status() == 201 and placed.json_at("shortfall") == "0.00"
    expect placed.json_at("flasks") == `[{"id":2,"label":"B","expected_litres":103.00}]`
  })
}

test "a shortfall stays open until a fill covers it" {
  with_server(() => {
    ann = add_member("ann", add_group("Optics"))
    (_, b) = (add_flask("A", 62), add_flask("B", 0))
    expect order(ann, 100, "2027-03-03").json_at("shortfall") == "40.00"
    _ = fill(b, 42)
    expect ann.get("/orders/1").json_at("shortfall") == "0.00" and labels(1) == ["A", "B"]

    // The flask's vacuum has gone soft.
    _ = admin().patch("/flasks/{b}", `{"boil_off_per_day":6}`)
    expect ann.get("/orders/1").json_at("shortfall") == "10.00"
    _ = add_flask("C", 150)
    expect labels(1) == ["C"]
  })
}

test "a covered order keeps its flask until it's cancelled" {
  with_server(() => {
    (ann, bo) = (add_member("ann", add_group("Optics")), add_member("bo", add_group("Magnets")))
    _ = add_flask("A", 100)
    _ = order(ann, 50, "2027-03-08")
    expect order(bo, 50, "2027-03-02").json_at("shortfall") == "50.00"
    expect bo.post("/orders/1/cancel", "").status() == 404
    expect ann.post("/orders/1/cancel", "").text_at("status") == "cancelled"
    expect labels(1).is_empty() and labels(2) == ["A"]
    expect admin().get("/orders?status=open").int_at("items.size") == 1
  })
}

test "an order for a far day gives way to one for tomorrow" {
  with_server(() => {
    (ann, bo) = (add_member("ann", add_group("Optics")), add_member("bo", add_group("Magnets")))
    for label in ["A", "B", "C", "D", "E"] { _ = add_flask(label, 110, boil_off: 1.2) }
    far = order(ann, 100, "2027-05-15")
    expect far.json_at("shortfall") == "0.00" and far.int_at("flasks.size") == 5
    for at in 0..5 { expect far.json_at("flasks.{at}.expected_litres") == "20.00" }

    soon = order(bo, 100, "2027-03-02")
    expect soon.json_at("flasks") == `[{"id":1,"label":"A","expected_litres":108.80}]`
    expect soon.json_at("shortfall") == "0.00"
    expect labels(1) == ["B", "C", "D", "E"]
      and ann.get("/orders/1").json_at("shortfall") == "20.00"
  })
}

test "a flask is promised 7 days ahead, and not 8" {
  (needed_on, expected_litres, shortfalls) =
    each(("2027-03-08", "101.60", "0.00 100.00"), ("2027-03-09", "100.40", "100.00 0.00"))

  with_server(() => {
    (ann, bo) = (add_member("ann", add_group("Optics")), add_member("bo", add_group("Magnets")))
    _ = add_flask("A", 110, boil_off: 1.2)
    expect order(ann, 100, needed_on).json_at("flasks.0.expected_litres") == expected_litres
    _ = order(bo, 100, "2027-03-02")
    expect [1, 2].map(id => admin().get("/orders/{id}").json_at("shortfall")).join(" ")
      == shortfalls
  })
}

test "a covered order's promise binds as soon as its day is a week off, with no plan between" {
  with_server(() => {
    (ann, bo) = (add_member("ann", add_group("Optics")), add_member("bo", add_group("Magnets")))
    _ = (add_flask("A", 110), order(ann, 100, "2027-03-09"))
    move_clock(24h)
    expect order(bo, 100, "2027-03-03").json_at("shortfall") == "100.00" and labels(1) == ["A"]
  })
}

test "a refill goes to the soonest need, and not to a short order that held the dregs" {
  with_server(() => {
    ann = add_member("ann", add_group("Optics"))
    (a, _) = (add_flask("A", 30), add_flask("B", 30))
    _ = (order(ann, 10, "2027-03-02"), order(ann, 100, "2027-03-20"))
    expect labels(1) == ["A"] and labels(2) == ["B"]
    _ = (order(ann, 100, "2027-03-03"), fill(a + 1, 200))
    expect labels(2).is_empty() and labels(3) == ["B"]
  })
}

test "an order that isn't collected is topped up as its flask boils off" {
  with_server(() => {
    ann = add_member("ann", add_group("Optics"))
    _ = (add_flask("A", 101), add_flask("B", 20))
    _ = order(ann, 100, "2027-03-02")
    expect labels(1) == ["A"]
    skip_days(4)
    expect becomes_true(61m, () => labels(1) == ["A", "B"])
  })
}

test "no flask is set aside for an order that has been handed 98% of its litres" {
  // The last two need rounding: 98% of them is 107.8098 and 108.2802.
  (litres, least) = each((Volume(110), Volume(107.80)), (110.01, 107.81), (110.49, 108.29))
  with_server(() => {
    ann = add_member("ann", add_group("Optics"))
    (a, _) = (add_flask("A", 110, boil_off: 0), add_flask("B", 110, boil_off: 0))
    _ = (order(ann, litres, "2027-03-01"), hand_over(a, 1, least))
    shown = ann.get("/orders/1")
    expect shown.text_at("status") == "open" and labels(1).is_empty()
    expect shown.json_at("shortfall") == "{litres - least}"

    _ = admin().patch("/deliveries/1", json.object().put("litres_out", least - 0.01).finish())
    expect labels(1) == ["B"] and ann.get("/orders/1").json_at("shortfall") == "0.00"
  })
}

test "an order that has a handover keeps its other promised flask, down to 98%" {
  with_server(() => {
    (ann, bo) = (add_member("ann", add_group("Optics")), add_member("bo", add_group("Magnets")))
    for label in ["A", "B"] { _ = add_flask(label, 100, boil_off: 0) }
    _ = (order(ann, 200, "2027-03-03"), order(bo, 100, "2027-03-02"), hand_over(1, 1, 99.99))
    expect standing(1) == "B, short by 0.01" and standing(2) == ", short by 100.00"
    _ = admin().patch("/deliveries/1", `{"litres_out":96}`)
    expect standing(1) == "B, short by 4.00"
    _ = admin().patch("/deliveries/1", `{"litres_out":95.99}`)
    expect standing(1) == ", short by 104.01" and standing(2) == "B, short by 0.00"
  })
}

test "it gets no further flask for the gap, even after a restart" {
  with_server(() => {
    ann = add_member("ann", add_group("Optics"))
    for label in ["A", "B", "C"] { _ = add_flask(label, 100, boil_off: 0) }
    _ = (order(ann, 200, "2027-03-03"), hand_over(1, 1, 99.99))
    expect standing(1) == "B, short by 0.01"
    skip_days(5)
    expect standing(1) == "B, short by 0.01"
  })
}

test "the last drop of an order can be cancelled, or handed over" {
  with_server(() => {
    ann = add_member("ann", add_group("Optics"))
    for id in [1, 2] {
      _ = (order(ann, 110, "2027-03-01"), hand_over(add_flask("{id}", 110), id, 109.5))
    }

    expect ann.post("/orders/1/cancel", "").text_at("status") == "cancelled"
    expect hand_over(add_flask("spare", 50), 2, 50).status() == 201
    expect ann.get("/orders/2").text_at("status") == "delivered"
  })
}

test "when groups order at once, each flask goes to one of them" {
  with_server(() => {
    members = ["ann", "bo", "cy"].map(name => add_member(name, add_group(name)))
    _ = (add_flask("A", 100), add_flask("B", 100))
    replies = tasks.map_index(3, i => order(members[i], 90, "2027-03-02"))
    expect replies.map(reply => reply.json_at("shortfall")).sorted() == ["0.00", "0.00", "90.00"]
    expect replies.flat_map(reply => labels(reply.int_at("id"))).sorted() == ["A", "B"]
  })
}

test "an order is for the caller's own group, some helium and a day to come" {
  with_server(() => {
    (ann, _) = (add_member("ann", add_group("Optics")), add_group("Magnets"))
    for_magnets = `{"litres":5,"needed_on":"2027-03-01","group_id":2}`
    expect ann.post("/orders", for_magnets).status() == 404
    expect admin().post("/orders", for_magnets).status() == 201
    expect order(admin(), 5, "2027-03-01").status() == 400
    expect order(ann, 0, "2027-03-01").status() == 400
    expect order(ann, 5, "2027-02-28").text_at("code") == "in_the_past"
    expect ann.get("/orders").int_at("items.size") == 0
  })
}

test "a group sees only its own orders, and only their flasks" {
  with_server(() => {
    (ann, bo) = (add_member("ann", add_group("Optics")), add_member("bo", add_group("Magnets")))
    _ = (add_flask("for Optics", 50), add_flask("for Magnets", 100))
    _ = (order(ann, 40, "2027-03-02"), order(bo, 90, "2027-03-02"))
    for path in ["/orders", "/orders?status=open", "/orders?group_id=1"] {
      listed = ann.get(path)
      expect listed.int_at("items.size") == 1 and listed.int_at("items.0.id") == 1
      expect not listed.contains("Magnets")
    }

    expect ann.get("/orders?group_id=2").int_at("items.size") == 0
    expect ann.get("/orders/2").status() == 404
  })
}
