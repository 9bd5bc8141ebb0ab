import json
import keys
import tasks
import server/scenarios { move_clock }
import ./lab {
  AmountUpTo100, add_flask, add_group, add_member, add_technician, admin, close, deliver, hand_over,
  order, recover, skip_days, take_back, with_server,
}

with scenarios, keys.Keys, keys.KeyChecks = lab.fake_keys()

test "a group pays from the level at handover, less its leftover and its gas" {
  with_server(() => {
    (ann, bo) = (add_member("ann", add_group("Optics")), add_member("bo", add_group("Magnets")))
    a = add_flask("A", 110)
    _ = order(ann, 100, "2027-03-08")
    skip_days(7)
    _ = (hand_over(a, 1, 101), recover(1, 50), recover(1, 20), take_back(a, 21))
    _ = (take_back(deliver(2, "B", 40), 0), recover(2, 55))
    skip_days(24)

    closed = close("2027-03", plant_loss: 0.01)
    expect closed.status() == 201 and closed.json_at("total") == "740.30"
    expect closed.json_at("bills.1.litres_credited") == "40.00"
    expect admin().get("/months/2027-03").body == closed.body
    expect bo.get("/bills").int_at("items.size") == 1 and bo.get("/months/2027-03").status() == 403
    expect ann.get("/bills").json_at("items")
      == `[{"month":"2027-03",`
        + `"terms":{"recovered_price":4.00,"lost_price":30.00,"plant_loss_litres":0.01},`
        + `"group_id":1,"litres_taken":101.00,"litres_returned":21.00,"gas_recovered":70.00,`
        + `"gas_brought_forward":0.00,"litres_credited":70.00,"litres_lost":10.00,`
        + `"gas_carried_forward":0.00,"gas_uncredited":0.00,`
        + `"helium_charge":2400.00,"recovery_credit":1820.00,"late_credits":[],"late_credit":0.00,`
        + `"plant_loss_share":0.20,"total":580.20}]`
  })
}

test "a flask that stays out is listed as overdue, and billed with its gas when it's back" {
  with_server(() => {
    _ = add_group("Optics")
    skip_days(16)
    (a, _) = (deliver(1, "due on the 31st", 100), recover(1, 60))
    skip_days(1)
    _ = deliver(1, "due on the 1st", 10)
    skip_days(44)
    _ = take_back(a, 20)

    // It came back on the 1st of May, which is before March is closed.
    march = close("2027-03")
    expect march.json_at("total") == "0.00" and march.int_at("overdue.size") == 1
    expect march.text_at("overdue.0.label") == "due on the 31st"
    skip_days(31)

    // April had nothing to settle.
    may = close("2027-05")
    expect may.json_at("bills.0.gas_brought_forward") == "60.00"
      and may.json_at("total") == "840.00"
    expect may.int_at("overdue.size") == 1 and may.text_at("overdue.0.label") == "due on the 1st"
    expect admin().get("/months/2027-03").body == march.body
  })
}

test "a manager closes months once each, in order, when they're over" {
  with_server(() => {
    (_, tess) = (add_group("Optics"), add_technician("tess"))
    _ = recover(1, 5)
    skip_days(30)
    expect close("2027-03").text_at("code") == "month_not_over"
    skip_days(31)
    same_prices = `{"recovered_price":4,"lost_price":4,"plant_loss_litres":0}`
    expect tess.post("/months/2027-03/close", same_prices).status() == 403
    expect admin().post("/months/2027-03/close", same_prices).status() == 400
    expect close("2027-04").text_at("code") == "earlier_month_open"
    expect close("2027-03", plant_loss: 1).text_at("code") == "nobody_to_share_loss"
    expect tasks.map_index(2, _ => close("2027-03").status()).sorted() == [201, 409]
    expect close("2027-02").text_at("code") == "month_closed"
    expect close("2027-04").status() == 201 and tess.get("/months").int_at("items.size") == 2
  })
}

test "nothing can be dated in a closed month" {
  with_server(() => {
    ann = add_member("ann", add_group("Optics"))
    (a, b) = (deliver(1, "A", 100), add_flask("B", 100))
    _ = (order(ann, 5, "2027-03-01"), recover(1, 5))
    skip_days(31)
    _ = close("2027-03")
    for refused in [
      admin().post("/flasks/{a}/return", `{"litres":1,"returned_on":"2027-03-31"}`),
      admin().post("/flasks/{b}/handover", `{"order_id":2,"litres":9,"handed_on":"2027-03-31"}`),
      admin().post("/recoveries", `{"group_id":1,"litres":1,"recovered_on":"2027-03-31"}`),
      admin().delete("/recoveries/1"),
    ] {
      expect refused.text_at("code") == "month_closed"
    }

    expect take_back(a, 1).status() == 200
  })
}

test "a late return that races with the closing is either billed or refused" {
  with_server(() => {
    a = deliver(add_group("Optics"), "A", 100)
    skip_days(31)
    late = `{"litres":90,"returned_on":"2027-03-31"}`
    (closed, returned) = simulate(only: [], () => {
      tasks.all(() => close("2027-03"), () => admin().post("/flasks/{a}/return", late))
    })

    expect (returned.status(), closed.json_at("total")) is (200, "300.00") | (409, "0.00")
  })
}

test "a preview shows what the closing will, and closes nothing" {
  with_server(() => {
    _ = (take_back(deliver(add_group("Optics"), "A", 100), 10), recover(1, 70))
    path = "/months/2027-03/preview?plant_loss_litres=2&recovered_price=4"
    expect admin().get("{path}&lost_price=4").status() == 400
    preview = admin().get("{path}&lost_price=30")
    expect preview.json_at("total") == "940.00" and admin().get("/months/2027-03").status() == 404
    skip_days(31)
    expect close("2027-03", plant_loss: 2).body == preview.body
  })
}

test "a month's last day belongs to it, and the next day doesn't" {
  with_server(() => {
    _ = (add_group("Optics"), add_group("Magnets"))
    (a, b) = (deliver(1, "A", 100), deliver(2, "B", 100))
    skip_days(30)
    _ = (take_back(a, 90), deliver(1, "C", 7), recover(1, 50))
    skip_days(1)
    _ = (take_back(b, 80), deliver(1, "D", 100), recover(2, 5))

    // Only C was out with Optics as March ended, and only B was overdue.
    march = close("2027-03")
    expect march.int_at("bills.size") == 1 and march.json_at("total") == "40.00"
    expect march.json_at("bills.0.gas_carried_forward") == "7.00"
    expect march.int_at("overdue.size") == 1 and march.text_at("overdue.0.label") == "B"

    skip_days(30)
    april = close("2027-04")
    expect april.json_at("bills.0.litres_taken") == "0.00" and april.json_at("total") == "470.00"
  })
}

test "a correction or a change of gas that races with the closing is either billed or refused" {
  (method, path, body, accepted) = each(
    ("PATCH", "/deliveries/1", `{"litres_back":80}`, (200, "496.00")),
    (
      "POST",
      "/recoveries",
      `{"group_id":1,"litres":6,"recovered_on":"2027-03-31"}`,
      (201, "40.00"),
    ),
    ("DELETE", "/recoveries/1", "", (204, "300.00")),
  )

  with_server(() => {
    _ = (take_back(deliver(add_group("Optics"), "A", 100), 90), recover(1, 4))
    move_clock(24h * 31)
    (closed, changed) = simulate(only: [], () => {
      tasks.all(() => close("2027-03"), () => admin().call(method, path, body))
    })

    outcome = (changed.status(), closed.json_at("total"))
    expect outcome == accepted or outcome == (409, "196.00")
  })
}

test "gas isn't lost because a handover's level was still wrong when the month closed" {
  with_server(() => {
    ann = add_member("ann", add_group("Optics"))
    a = add_flask("A", 90)
    _ = (order(ann, 9, "2027-03-01"), hand_over(a, 1, 9), recover(1, 80))
    skip_days(31)
    _ = close("2027-03")
    expect admin().patch("/deliveries/1", `{"litres_out":90}`).status() == 200
    _ = take_back(a, 10)
    skip_days(30)

    // All 80 litres were recovered, so they cost 4 each.
    expect close("2027-04").json_at("total") == "320.00"
  })
}

// A flask of 100 litres is handed over at `litres_out`, which is first entered as `mistyped`.
// Meanwhile the group recovers gas, and uses up another flask each month.
data Mistake { litres_out: AmountUpTo100, mistyped: AmountUpTo100, months: FewMonths }
data Month { gas: AmountUpTo100, other_flask: AmountUpTo100 }

type FewMonths = List<Month> where 1 <= it.size <= 3

test "a handover that's corrected in time is billed as if it had been right" (mistake: Mistake) {
  set_time_limit(5m)
  with_server(() => {
    for name, litres in Map.of_pairs([("right", mistake.litres_out), ("wrong", mistake.mistyped)]) {
      placed = order(add_member(name, add_group(name)), 0.01, "2027-03-01")
      expect hand_over(add_flask(name, 100), placed.int_at("id"), litres).status() == 201
    }

    for at, month in mistake.months {
      for group_id in [1, 2] {
        _ = take_back(deliver(group_id, "{group_id}.{at}", month.other_flask), 0)
        _ = recover(group_id, month.gas * 2)
      }

      move_clock(24h * 31)
      expect close("2027-0{3 + at}").status() == 201
    }

    correction = json.object().put("litres_out", mistake.litres_out).finish()
    expect admin().patch("/deliveries/2", correction).status() == 200
    _ = (take_back(1, 0), take_back(2, 0))
    move_clock(24h * 31)
    expect close("2027-0{3 + mistake.months.size}").status() == 201

    (right, wrong) = (admin().get("/bills?group_id=1"), admin().get("/bills?group_id=2"))
    for at in 0..=mistake.months.size {
      expect wrong.json_at("items.{at}.total") == right.json_at("items.{at}.total")
    }
  })
}
