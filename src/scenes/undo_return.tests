// Undoing a return.
import keys
import tasks
import server/scenarios
import ./lab {
  add_flask, add_group, add_member, add_technician, admin, close, deliver, fill, hand_over, labels,
  measured, order, outcome, overdue, preview, set_due, take_back, undo_handover, undo_return,
  with_server,
}
import ./past { deliver_in, use_up_in }

with scenarios, keys.Keys, keys.KeyChecks = lab.fake_keys()

test "a technician undoes a return, and the flask is out and overdue again" {
  with_server(() => {
    (ann, bo) = (add_member("ann", add_group("Optics")), add_member("bo", add_group("Magnets")))
    a = deliver_in("2027-02", 1, 100)
    february = close("2027-02")
    expect overdue(february).size == 1
    _ = (take_back(a, 40), order(bo, 40, "2027-03-01"))
    expect labels(2).size == 1

    expect ann.delete("/deliveries/1/return").status() == 403
    expect add_technician("tess").delete("/deliveries/1/return").status() == 204
    expect ann.get("/deliveries?status=overdue").text_at("items.0.due_on") == "2027-02-15"
    expect measured(a) == "100.00 on 2027-02-01"
    expect bo.get("/orders/2").json_at("shortfall") == "40.00"
    expect preview("2027-03").int_at("bills.size") == 0
    expect admin().get("/months/2027-02").body == february.body
    expect outcome(undo_return(1)) == "409 flask_out" and outcome(undo_return(2)) == "404"
  })
}

// Flask 1 went to Optics at 100 on the 1st of February, and has just been returned at 40.
fn with_return(scene: fn()) {
  with_server(() => {
    _ = take_back(deliver_in("2027-02", add_group("Optics"), 100), 40)
    _ = order(add_member("bo", add_group("Magnets")), 40, "2027-03-01")
    scene()
  })
}

test "a return can be entered again for its real day, and is final once it's billed" {
  with_return(() => {
    expect outcome(undo_return(1)) == "204"
    _ = take_back(1, 40, on: "2027-02-10")
    february = close("2027-02")
    expect february.json_at("bills.0.total") == "1800.00" and overdue(february).is_empty()
    expect outcome(undo_return(1)) == "409 month_closed"
    _ = fill(1, 100)
    expect outcome(undo_return(1)) == "409 month_closed"
  })
}

test "a later handover keeps a return from being undone, until it's undone too" {
  with_return(() => {
    _ = hand_over(1, 2, 40)
    expect outcome(undo_return(1)) == "409 flask_used_since"
    _ = take_back(1, 40)
    expect outcome(undo_return(1)) == "409 flask_used_since"
    expect outcome(undo_return(2)) == "204"
      and undo_handover(2).status() == 204
      and outcome(undo_return(1)) == "204"
  })
}

test "a later fill keeps a return from being undone, even at the leftover's level" {
  with_return(() => {
    _ = fill(1, 40)
    expect outcome(undo_return(1)) == "409 flask_used_since"
  })
}

test "a fill before the handover doesn't, even on the same day and at the same level" {
  with_server(() => {
    (ann, a) = (add_member("ann", add_group("Optics")), add_flask("A", 0))
    _ = (fill(a, 100), order(ann, 100, "2027-03-01"), hand_over(a, 1, 100), take_back(a, 100))
    expect outcome(undo_return(1)) == "204"
  })
}

test "an undone return leaves the handover as corrected, and the due day as last set" {
  with_server(() => {
    a = deliver(add_group("Optics"), "A", 100)
    _ = (set_due(1, "2027-05-01"), take_back(a, 40))
    _ = admin().patch("/deliveries/1", `{"litres_out":90}`)
    expect outcome(undo_return(1)) == "204" and measured(a) == "90.00 on 2027-03-01"
    expect admin().get("/deliveries?status=out").text_at("items.0.due_on") == "2027-05-01"

    _ = admin().patch("/deliveries/1", `{"litres_out":30}`)
    expect measured(a) == "30.00 on 2027-03-01"
  })
}

test "of an undone return and another use of its flask at once, one comes first" {
  // Each outcome is the two statuses, and then the flask's level.
  (method, path, body, undo_first, undo_second) = each(
    ("DELETE", "/deliveries/1/return", "", "204 409 100.00", "409 204 100.00"),
    ("PATCH", "/deliveries/1", `{"litres_back":5}`, "204 409 100.00", "204 200 100.00"),
    ("POST", "/flasks/1/fills", `{"litres":70}`, "204 409 100.00", "409 201 70.00"),
    ("POST", "/flasks/1/handover", `{"order_id":2,"litres":39}`, "204 409 100.00", "409 201 39.00"),
  )

  with_return(() => {
    (undone, other) = simulate(only: [], () => {
      tasks.all(() => undo_return(1), () => admin().call(method, path, body))
    })

    found = "{undone.status()} {other.status()} {admin().get("/flasks/1").json_at("litres")}"
    expect found == undo_first or found == undo_second
  })
}

test "an undone return that races with the closing is either left out of the bills or refused" {
  with_server(() => {
    use_up_in("2027-02", add_group("Optics"), 100)
    (closed, undone) =
      simulate(only: [], () => tasks.all(() => close("2027-02"), () => outcome(undo_return(1))))
    expect (undone, closed.json_at("total"), overdue(closed).size) is ("204", "0.00", 1)
      | ("409 month_closed", "3000.00", 0)
    expect admin().get("/months/2027-02").body == closed.body
  })
}
