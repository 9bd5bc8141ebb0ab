// Undoing a return.
import keys
import server/scenarios
import ./lab {
  add_group, add_member, add_technician, admin, close, labels, measured, order, overdue, preview,
  take_back, undo_return, with_server,
}
import ./past

with scenarios, keys.Keys, keys.KeyChecks = lab.fake_keys()

// Returns the status, and a refusal's code.
fn try_undo(delivery_id: Int) -> Text {
  reply = undo_return(delivery_id)
  if reply.status() == 409 { "409 {reply.text_at("code")}" } else { "{reply.status()}" }
}

test "a technician undoes a return, and the flask is out and overdue again" {
  with_server(() => {
    (ann, bo) = (add_member("ann", add_group("Optics")), add_member("bo", add_group("Magnets")))
    a = past.lend(1, "2027-02", 100)
    february = close("2027-02")
    expect overdue(february).size == 1
    _ = (take_back(a, 40), order(bo, 40, "2027-03-01"))
    expect labels(2).size == 1

    expect ann.delete("/deliveries/1/return").status() == 403
    expect add_technician("tess").delete("/deliveries/1/return").status() == 204
    expect ann.get("/deliveries?status=overdue").text_at("items.0.due_on") == "2027-02-15"
    expect measured(a) == "100.00 on 2027-02-01"
    expect bo.get("/orders/2").json_at("shortfall") == "40.00"
    expect preview("2027-03").int_at("bills.size") == 0
    expect admin().get("/months/2027-02").body == february.body
    expect try_undo(1) == "409 flask_out" and try_undo(2) == "404"
  })
}
