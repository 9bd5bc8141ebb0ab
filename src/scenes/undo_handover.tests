// Undoing a handover.
import keys
import tasks
import server/scenarios { move_clock }
import ./lab {
  add_flask, add_group, add_member, add_technician, admin, close, deliver, hand_over, labels,
  measured, order, outcome, preview, recover, take_back, undo_handover, with_server,
}

with scenarios, keys.Keys, keys.KeyChecks = lab.fake_keys()

test "a technician undoes a handover, and the flask and the order are as they were" {
  with_server(() => {
    (ann, tess) = (add_member("ann", add_group("Optics")), add_technician("tess"))
    a = add_flask("A", 110)
    move_clock(24h * 10)
    _ = (order(ann, 80, "2027-03-11"), hand_over(a, 1, 100))
    expect ann.delete("/deliveries/1").status() == 403
    expect tess.delete("/deliveries/1").status() == 204
    expect measured(a) == "110.00 on 2027-03-01"

    shown = ann.get("/orders/1")
    expect shown.text_at("status") == "open" and shown.json_at("delivered") == "0.00"
    expect shown.json_at("flasks") == `[{"id":1,"label":"A","expected_litres":100.00}]`
    expect admin().get("/deliveries").int_at("items.size") == 0
    expect tess.delete("/deliveries/1").status() == 404
  })
}

test "an undo goes back to the last leftover as it's been corrected, and it can be again" {
  with_server(() => {
    (ann, bo) = (add_member("ann", add_group("Optics")), add_member("bo", add_group("Magnets")))
    a = add_flask("A", 100, boil_off: 0)
    _ = (order(ann, 100, "2027-03-01"), hand_over(a, 1, 100), take_back(a, 40))
    move_clock(24h)
    _ = (order(bo, 39, "2027-03-02"), hand_over(a, 2, 39))
    expect outcome(undo_handover(1)) == "409 already_returned"
    expect admin().patch("/deliveries/1", `{"litres_back":45}`).status() == 200
    expect undo_handover(2).status() == 204 and measured(a) == "45.00 on 2027-03-01"
    expect admin().patch("/deliveries/1", `{"litres_back":30}`).status() == 200
    expect measured(a) == "30.00 on 2027-03-01"
    expect hand_over(a, 2, 30).status() == 201
  })
}

test "a handover in a closed month can't be undone" {
  with_server(() => {
    (a, b) = (deliver(add_group("Optics"), "A", 100), deliver(1, "B", 100))
    move_clock(24h * 31)
    march = close("2027-03")
    expect march.int_at("overdue.0.flask_id") == a
    expect outcome(undo_handover(1)) == "409 month_closed"
    _ = take_back(b, 0)
    expect undo_handover(2).text_at("code") == "already_returned"
    expect admin().get("/months/2027-03").body == march.body
  })
}

test "an undone delivery isn't overdue or billed, and no gas waits for it" {
  with_server(() => {
    _ = (deliver(add_group("Optics"), "A", 100), recover(1, 60))
    move_clock(24h * 31)
    before = preview("2027-03")
    expect before.int_at("overdue.size") == 1
    expect before.json_at("bills.0.gas_carried_forward") == "60.00"

    expect undo_handover(1).status() == 204
    march = close("2027-03")
    expect march.int_at("overdue.size") == 0 and march.json_at("total") == "0.00"
    expect march.json_at("bills.0.gas_carried_forward") == "0.00"
    expect admin().get("/deliveries?status=overdue").int_at("items.size") == 0
  })
}

test "after an undo an order keeps its age, and a cancelled one stays cancelled" {
  with_server(() => {
    ann = add_member("ann", add_group("Optics"))
    _ = (order(ann, 200, "2027-03-01"), hand_over(add_flask("A", 100), 1, 100))
    _ = (ann.post("/orders/1/cancel", ""), deliver(1, "B", 100), order(ann, 200, "2027-03-01"))
    expect undo_handover(2).status() == 204 and labels(2) == ["B"]
    expect undo_handover(1).status() == 204 and labels(3) == ["A"]
    cancelled = ann.get("/orders/1")
    expect cancelled.text_at("status") == "cancelled" and cancelled.json_at("delivered") == "0.00"
  })
}

test "of an undo and another change to its delivery at once, one comes first" {
  // Each outcome is the two statuses, and then the flask's level and the litres delivered.
  (method, path, body, undo_first, undo_second) = each(
    ("DELETE", "/deliveries/1", "", "204 404 100.00 0.00", "404 204 100.00 0.00"),
    ("PATCH", "/deliveries/1", `{"litres_out":80}`, "204 404 100.00 0.00", "204 200 100.00 0.00"),
    ("POST", "/flasks/1/return", `{"litres":10}`, "204 409 100.00 0.00", "409 200 10.00 90.00"),
  )

  with_server(() => {
    ann = add_member("ann", add_group("Optics"))
    _ = (order(ann, 90, "2027-03-01"), hand_over(add_flask("A", 100), 1, 90))
    (undone, other) = simulate(only: [], () => {
      tasks.all(() => undo_handover(1), () => admin().call(method, path, body))
    })

    level = admin().get("/flasks/1").json_at("litres")
    delivered = ann.get("/orders/1").json_at("delivered")
    found = "{undone.status()} {other.status()} {level} {delivered}"
    expect found == undo_first or found == undo_second
  })
}

test "an undo that races with the closing is either left out of the month or refused" {
  with_server(() => {
    _ = (deliver(add_group("Optics"), "A", 100), recover(1, 60))
    move_clock(24h * 31)
    (closed, undone) =
      simulate(only: [], () => tasks.all(() => close("2027-03"), () => undo_handover(1)))
    carried = closed.json_at("bills.0.gas_carried_forward")
    expect (undone.status(), closed.int_at("overdue.size"), carried) is (204, 0, "0.00")
      | (409, 1, "60.00")
    expect admin().get("/months/2027-03").body == closed.body
  })
}
