import json
import keys
import tasks
import time
import server/scenarios { move_clock }
import ../units { Volume }
import ./lab {
  AmountUpTo100, add_flask, add_group, add_member, admin, close, deliver, fill, hand_over, labels,
  order, outcome, preview, skip_days, take_back, undo_handover, with_server,
}

with scenarios, keys.Keys, keys.KeyChecks = lab.fake_keys()

test "an order stays open until its flasks have delivered enough" {
  with_server(() => {
    ann = add_member("ann", add_group("Optics"))
    (a, b) = (add_flask("A", 102), add_flask("B", 20))
    _ = order(ann, 100, "2027-03-03")
    skip_days(2)

    // The flask has lost more than was expected.
    expect hand_over(a, 1, 95).text_at("due_on") == "2027-03-17"
    expect ann.get("/orders/1").json_at("delivered") == "95.00" and labels(1) == ["B"]
    expect hand_over(b, 1, 18).status() == 201
    expect ann.get("/orders/1").text_at("status") == "delivered"
    expect ann.post("/orders/1/cancel", "").status() == 409
    expect hand_over(add_flask("C", 9), 1, 9).text_at("code") == "order_not_open"
  })
}

test "a return is matched to the flask's open delivery, and its leftover is offered again" {
  with_server(() => {
    (ann, bo) = (add_member("ann", add_group("Optics")), add_member("bo", add_group("Magnets")))
    a = add_flask("A", 100)
    _ = (order(ann, 100, "2027-03-01"), hand_over(a, 1, 100))
    expect order(bo, 30, "2027-03-01").json_at("shortfall") == "30.00"
    expect take_back(a, 100.01).text_at("code") == "level_rose"
    expect take_back(a, 40).int_at("group_id") == 1 and labels(2) == ["A"]
    expect take_back(a, 40).text_at("code") == "flask_not_out"

    expect hand_over(a, 2, 40.01).text_at("code") == "level_rose"
    _ = hand_over(a, 2, 39)
    expect take_back(a, 5).int_at("group_id") == 2
    expect ann.get("/deliveries").int_at("items.size") == 1
    expect ann.get("/deliveries").json_at("items.0.litres_back") == "40.00"
  })
}

test "a flask that's out can't be filled or handed over again" {
  with_server(() => {
    ann = add_member("ann", add_group("Optics"))
    a = add_flask("A", 100)
    _ = (order(ann, 200, "2027-03-01"), hand_over(a, 1, 100))
    expect fill(a, 200).text_at("code") == "flask_out"
    expect hand_over(a, 1, 100).text_at("code") == "flask_out"
    expect admin().get("/flasks/{a}").int_at("delivery_id") == 1
  })
}

test "a flask goes to another order only if the technician says so" {
  with_server(() => {
    ann = add_member("ann", add_group("Optics"))
    a = add_flask("A", 100)
    _ = (order(ann, 50, "2027-03-08"), order(ann, 50, "2027-03-01"))
    expect hand_over(a, 2, 100).text_at("code") == "flask_reserved"
    body = `{"order_id":2,"litres":100,"reassign":true}`
    expect ann.post("/flasks/{a}/handover", body).status() == 403
    expect admin().post("/flasks/{a}/handover", body).status() == 201
    expect ann.get("/orders/1").json_at("shortfall") == "50.00"
  })
}

test "a far order's flask also goes to another order only if the technician says so" {
  with_server(() => {
    ann = add_member("ann", add_group("Optics"))
    (_, b) = (add_flask("A", 60), add_flask("B", 100))
    _ = (order(ann, 50, "2027-03-20"), order(ann, 50, "2027-03-01"))
    expect labels(1) == ["B"] and hand_over(b, 2, 100).text_at("code") == "flask_reserved"
    body = `{"order_id":2,"litres":100,"reassign":true}`
    expect admin().post("/flasks/{b}/handover", body).status() == 201
  })
}

test "a flask is overdue from the day after it's due" {
  with_server(() => {
    ann = add_member("ann", add_group("Optics"))
    path = "/flasks/{add_flask("A", 100)}/handover"
    _ = order(ann, 50, "2027-03-01")
    expect admin().post(path, `{"order_id":1,"litres":99,"due_on":"2027-02-28"}`).status() == 400
    expect admin().post(path, `{"order_id":1,"litres":99,"due_on":"2027-03-02"}`).status() == 201
    skip_days(1)
    expect ann.get("/deliveries?status=overdue").int_at("items.size") == 0
    skip_days(1)
    expect ann.get("/deliveries?status=overdue").int_at("items.size") == 1
  })
}

test "of two handovers or two returns of a flask at once, one counts" {
  with_server(() => {
    ann = add_member("ann", add_group("Optics"))
    a = add_flask("A", 100)
    _ = order(ann, 500, "2027-03-01")
    expect tasks.map_index(2, _ => hand_over(a, 1, 100).status()).sorted() == [201, 409]
    expect tasks.map_index(2, _ => take_back(a, 10).status()).sorted() == [200, 409]
    expect ann.get("/orders/1").json_at("delivered") == "100.00"
  })
}

test "a handover that's retried after a lost reply is recorded once" {
  with_server(() => {
    ann = add_member("ann", add_group("Optics"))
    path = "/flasks/{add_flask("A", 100)}/handover"
    _ = order(ann, 500, "2027-03-01")
    (client, body) = (admin().with_header("idempotency-key", "k"), `{"order_id":1,"litres":99}`)
    _ = simulate(only: [:lost_reply], () => client.post(path, body))
    expect client.post(path, body).status() == 201
    expect ann.get("/orders/1").json_at("delivered") == "99.00"
  })
}

test "a corrected level reaches the order, the flask and the bill" {
  with_server(() => {
    a = deliver(add_group("Optics"), "A", 100)
    expect admin().patch("/deliveries/1", `{"litres_back":5}`).text_at("code") == "flask_out"
    expect admin().patch("/deliveries/1", `{"litres_out":251}`).text_at("code") == "over_capacity"
    expect admin().patch("/deliveries/1", `{"litres_out":90}`).status() == 200
    expect admin().get("/orders/1").json_at("shortfall") == "10.00"

    _ = take_back(a, 3)
    expect admin().patch("/deliveries/1", `{"litres_out":2}`).text_at("code") == "level_rose"
    expect admin().patch("/deliveries/1", `{"litres_back":30}`).status() == 200
    expect admin().get("/orders/1").json_at("flasks.0.expected_litres") == "30.00"

    // A later fill isn't overwritten.
    _ = (fill(a, 200), admin().patch("/deliveries/1", `{"litres_back":40}`))
    expect admin().get("/flasks/{a}").json_at("litres") == "200.00"

    skip_days(31)
    expect close("2027-03").json_at("total") == "1500.00"
    expect admin().patch("/deliveries/1", `{"litres_back":0}`).text_at("code") == "month_closed"
  })
}

test "a correction leaves a later measurement alone, even of the same level on the same day" {
  with_server(() => {
    ann = add_member("ann", add_group("Optics"))
    (a, b) = (deliver(1, "A", 100), deliver(1, "B", 100))
    _ = (take_back(a, 40), take_back(b, 0), order(ann, 500, "2027-03-01"))

    // A goes out again and comes back just as full, and B is taken out of use.
    _ = (fill(a, 200), hand_over(a, 3, 200), take_back(a, 40), fill(b, 0))
    expect admin().patch("/deliveries/1", `{"litres_back":90}`).status() == 200
    expect admin().patch("/deliveries/2", `{"litres_back":30}`).status() == 200
    expect ann.get("/orders/3").json_at("flasks")
      == `[{"id":1,"label":"A","expected_litres":40.00}]`

    expect admin().patch("/deliveries/3", `{"litres_back":45}`).status() == 200
    expect admin().get("/flasks/{a}").json_at("litres") == "45.00"
  })
}

test "a correction can't bill a group for helium that had boiled off before its handover" {
  with_server(() => {
    ann = add_member("ann", add_group("Optics"))
    a = add_flask("A", 110)
    skip_days(20)
    _ = (fill(a, 90), order(ann, 80, "2027-03-21"), hand_over(a, 1, 85))
    expect admin().patch("/deliveries/1", `{"litres_out":110}`).status() == 409
    expect admin().patch("/deliveries/1", `{"litres_out":90}`).status() == 200

    // A later fill doesn't change what the flask held then.
    _ = (take_back(a, 0), fill(a, 200))
    expect admin().patch("/deliveries/1", `{"litres_out":90.01}`).text_at("code") == "level_rose"
  })
}

test "a correction can't bill two groups for the same helium" {
  with_server(() => {
    (_, bo) = (add_group("Optics"), add_member("bo", add_group("Magnets")))
    a = deliver(1, "A", 100)
    _ = (take_back(a, 40), order(bo, 30, "2027-03-01"), hand_over(a, 2, 39))
    expect admin().patch("/deliveries/1", `{"litres_back":0}`).status() == 409
    expect admin().patch("/deliveries/2", `{"litres_out":45}`).text_at("code") == "level_rose"

    // If both levels were wrong, they can be corrected one after the other.
    expect admin().patch("/deliveries/1", `{"litres_back":50}`).status() == 200
    expect admin().patch("/deliveries/2", `{"litres_out":45}`).status() == 200
    expect admin().patch("/deliveries/2", `{"litres_out":20}`).status() == 200
    expect admin().patch("/deliveries/1", `{"litres_back":20}`).status() == 200
    expect admin().patch("/deliveries/2", `{"litres_out":20.01}`).text_at("code") == "level_rose"
  })
}

test "a level that's copied from an old tag doesn't bill a group for evaporation" {
  with_stale_flask(() => {
    state = ["/flasks", "/orders", "/deliveries"]
    before = state.map(path => admin().get(path).body)
    for litres in [Volume(110), 90.01] {
      refusal = hand_over(1, 1, litres)
      expect outcome(refusal) == "409 above_forecast"
      expect refusal.text_at("error").contains("90.00")
    }

    expect state.map(path => admin().get(path).body) == before
    expect hand_over(1, 1, 90).status() == 201 and take_back(1, 90).status() == 200
    expect preview("2027-03").json_at("bills.0.total") == "0.00"
  })
}

// Flask 1 held 110 litres 20 days ago and is forecast at 90, and order 1 is for today.
fn with_stale_flask(scene: fn()) {
  with_server(() => {
    ann = add_member("ann", add_group("Optics"))
    _ = add_flask("A", 110)
    skip_days(20)
    _ = order(ann, 80, "2027-03-21")
    scene()
  })
}

test "a handover is held to its own day's forecast, unless the flask was remeasured" {
  (fields, expected) = each(
    (`"litres":95.01,"handed_on":"2027-03-16"`, "409 above_forecast"),
    (`"litres":95,"handed_on":"2027-03-16"`, "201"),
    (`"litres":93,"remeasured":false`, "409 above_forecast"),
    (`"litres":93,"remeasured":true`, "201"),
    (`"litres":110.01`, "409 level_rose"),
    (`"litres":110.01,"remeasured":true`, "409 level_rose"),
  )

  with_stale_flask(() => {
    reply = admin().post("/flasks/1/handover", `{"order_id":1,` + fields + `}`)
    expect outcome(reply) == expected
  })
}

test "a correction may go above the forecast" {
  with_stale_flask(() => {
    _ = hand_over(1, 1, 90)
    expect admin().patch("/deliveries/1", `{"litres_out":93}`).json_at("litres_out") == "93.00"
  })
}

// A flask is measured, and waits in the store. Its handover is recorded some days late.
data Stay {
  source: Source,
  litres: AmountUpTo100,
  boil_off: UpTo5,
  in_store: FewDays,
  late: FewDays,
}

type Source = new_flask | filled | leftover | corrected_leftover
type UpTo5 = Volume where 0 <= it <= 5
type FewDays = Int where 0 <= it <= 15

test "whatever level is entered, a flask that comes back untouched costs nothing" (
  stay: Stay,
  entered: AmountUpTo100,
) {
  set_time_limit(5m)
  with_server(() => {
    (_, bo) = (add_group("Optics"), add_member("bo", add_group("Magnets")))
    a = if stay.source is :new_flask { add_flask("A", stay.litres) } else { deliver(1, "A", 100) }
    match stay.source {
      :new_flask => {}
      :filled => _ = (take_back(a, 0), fill(a, stay.litres))
      :leftover => _ = take_back(a, stay.litres)
      :corrected_leftover => {
        correction = json.object().put("litres_back", stay.litres).finish()
        _ = (take_back(a, 100), admin().patch("/deliveries/1", correction))
      }
    }

    _ = admin().patch("/flasks/{a}", json.object().put("boil_off_per_day", stay.boil_off).finish())
    order_id = order(bo, 1, "2027-03-01").int_at("id")
    move_clock(24h * stay.in_store)
    day = time.date(Clock.now())
    move_clock(24h * stay.late)

    really_held: Volume = max(stay.litres - stay.boil_off * stay.in_store, 0)
    for litres in [stay.litres, entered, really_held + 0.01, really_held] {
      out = json.object().put("order_id", order_id).put("litres", litres).put("handed_on", day)
      if admin().post("/flasks/{a}/handover", out.finish()).status() != 201 { continue }

      back = json.object().put("litres", min(litres, really_held)).put("returned_on", day)
      expect admin().post("/flasks/{a}/return", back.finish()).status() == 200
      bills = preview("2027-03")
      expect bills.json_at("bills.{bills.int_at("bills.size") - 1}.total") == "0.00"
      return
    }

    expect really_held == 0  // Only an empty flask can't go out.
  })
}

// Flask 1 loses a litre a day. It came back from Optics at 80 litres 20 days ago, and goes to
// Magnets today at 60, as delivery 2.
fn with_leftover_passed_on(is_filled_first: Bool = false, scene: fn()) {
  with_server(() => {
    (_, bo) = (add_group("Optics"), add_member("bo", add_group("Magnets")))
    move_clock(24h * 10)
    a = deliver(1, "A", 100)
    move_clock(24h * 5)
    _ = take_back(a, 80)
    move_clock(24h * 20)
    if is_filled_first { _ = fill(a, 60) }
    expect hand_over(a, order(bo, 60, "2027-04-05").int_at("id"), 60).status() == 201
    scene()
  })
}

test "a lower leftover can't leave the next handover above its forecast" {
  with_leftover_passed_on(() => {
    state = ["/flasks", "/orders", "/deliveries"]
    before = state.map(path => admin().get(path).body)
    for (litres, forecast) in [("60", "40.00"), ("79.99", "59.99")] {
      refusal = admin().patch("/deliveries/1", `{"litres_back":` + litres + `}`)
      expect outcome(refusal) == "409 above_forecast"
      expect refusal.contains("delivery 2") and refusal.contains(forecast)
    }

    expect admin().patch("/deliveries/1", `{"litres_back":59}`).text_at("code") == "level_rose"
    expect state.map(path => admin().get(path).body) == before

    expect admin().patch("/deliveries/2", `{"litres_out":40}`).status() == 200
    expect admin().patch("/deliveries/1", `{"litres_back":60}`).status() == 200
    _ = (take_back(1, 40), close("2027-03"))
    expect preview("2027-04").json_at("bills.0.total") == "0.00"
  })
}

test "remeasured vouches for the next handover, for that correction alone" {
  with_leftover_passed_on(() => {
    for (body, expected) in [
      (`{"litres_back":59,"remeasured":true}`, "409 level_rose"),
      (`{"litres_back":60,"remeasured":false}`, "409 above_forecast"),
      (`{"litres_back":60,"remeasured":true}`, "200"),
      (`{"litres_back":60,"litres_out":99}`, "200"),
      (`{"litres_back":70}`, "200"),
      (`{"litres_back":69}`, "409 above_forecast"),
    ] {
      reply = admin().patch("/deliveries/1", body)
      expect outcome(reply) == expected
    }

    expect admin().get("/deliveries").json_at("items.1.litres_out") == "60.00"
  })
}

test "a leftover isn't held to a handover that followed a fill" {
  with_leftover_passed_on(is_filled_first: true, () => {
    expect admin().patch("/deliveries/1", `{"litres_back":60}`).status() == 200
  })
}

test "the next handover is checked at the present boil-off rate, even if it was remeasured" {
  with_leftover_passed_on(() => {
    _ = undo_handover(2)
    remeasured = `{"order_id":2,"litres":65,"remeasured":true}`
    expect admin().post("/flasks/1/handover", remeasured).status() == 201
    expect admin().patch("/deliveries/1", `{"litres_back":75}`).text_at("code") == "above_forecast"
    _ = admin().patch("/flasks/1", `{"boil_off_per_day":0.5}`)
    expect admin().patch("/deliveries/1", `{"litres_back":75}`).status() == 200
  })
}

test "whatever a leftover is lowered to, the next group pays nothing for an untouched flask" (
  leftover: AmountUpTo100,
  boil_off: UpTo5,
  in_store: FewDays,
  late: FewDays,
) {
  set_time_limit(5m)
  with_server(() => {
    (_, bo) = (add_group("Optics"), add_member("bo", add_group("Magnets")))
    a = deliver(1, "A", 100)
    _ = (take_back(a, 100), order(bo, 1, "2027-03-01"))
    _ = admin().patch("/flasks/{a}", json.object().put("boil_off_per_day", boil_off).finish())
    move_clock(24h * in_store)
    entered: Volume = 100 - boil_off * in_store
    really_held: Volume = max(leftover - boil_off * in_store, 0)
    _ = (hand_over(a, 2, entered), take_back(a, really_held))
    move_clock(24h * late)

    // The technician lowers the handover until the leftover is accepted.
    for litres in [entered, min(entered, really_held + 0.01), really_held] {
      _ = admin().patch("/deliveries/2", json.object().put("litres_out", litres).finish())
      correction = json.object().put("litres_back", leftover).finish()
      if admin().patch("/deliveries/1", correction).status() != 200 { continue }

      expect preview("2027-03").json_at("bills.1.total") == "0.00"
      return
    }

    expect really_held == 0  // No handover can be corrected to nothing.
  })
}
