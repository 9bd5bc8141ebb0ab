// Answers that a reshaped handler could easily change, such as the order of its refusals.
import json
import keys
import server/scenarios { Reply, TestClient }
import ../units { Volume }
import ./lab {
  add_flask, add_group, add_member, admin, close, correct, hand_over, measured, order, outcome,
  preview, recover, standing, take_back, with_server,
}

with scenarios, keys.Keys, keys.KeyChecks = lab.fake_keys()

const today: Str = "2027-03-01"

// The scene gets a member of each of two groups.
fn with_members(scene: fn(TestClient, TestClient)) {
  with_server(() => scene(add_member("ann", add_group("A")), add_member("bo", add_group("B"))))
}

// Adds a flask that holds 100 of its 120 litres.
fn stock(label: Str, boil_off: Volume = 0, on: Str? = none) -> Int {
  add_flask(label, 100, boil_off, on, capacity: 120)
}

test "a correction with no figures changes nothing, and is still refused once it's billed" {
  with_members((ann, _) => {
    _ = (stock("A", on: "2027-02-01"), order(ann, 100, today))
    handed = hand_over(1, 1, 100, on: "2027-02-01")
    empty = [`{}`, `{"remeasured":true}`]
    for body in empty {
      expect outcome(correct(1, body)) == "200" and correct(1, body).body == handed.body
    }

    expect correct(1, `{"due_on":"2027-03-01","remeasured":true}`).body
      == handed.body.replace("2027-02-15", today)

    returned = take_back(1, 40, on: "2027-02-10")
    for body in empty {
      expect outcome(correct(1, body)) == "200" and correct(1, body).body == returned.body
    }

    expect measured(1) == "40.00 on 2027-02-10"
    expect close("2027-02").json_at("bills.0.total") == "1800.00"
    for body in empty { expect outcome(correct(1, body)) == "409 month_closed" }
  })
}

test "two levels that are corrected together are held to the flask, and then to each other" {
  with_members((ann, _) => {
    _ = (stock("A"), order(ann, 100, today), hand_over(1, 1, 100), take_back(1, 40))
    expect outcome(correct(1, `{"litres_out":30}`)) == "409 level_rose"
    expect outcome(correct(1, `{"litres_out":121,"litres_back":122}`)) == "400 over_capacity"
    expect outcome(correct(1, `{"litres_out":30,"litres_back":20}`)) == "200"
    expect measured(1) == "20.00 on {today}"
    expect ann.get("/orders/1").text_at("status") == "open" and standing(1) == "A, short by 50.00"
    expect preview("2027-03").json_at("total") == "300.00"
  })
}

test "a handover that's wrong in many ways gets its refusals in a fixed order" {
  with_members((ann, bo) => {
    _ = (stock("A", boil_off: 1, on: "2027-02-19"), order(ann, 50, today), order(bo, 50, today))
    first = `{"order_id":2,"litres":101,"handed_on":"2027-03-02","due_on":"2027-02-09"}`
    expect outcome(admin().post("/flasks/1/handover", first)) == "409 flask_reserved"

    var body = json.parse(first).tree()
    for (field, value, expected) in [
      ("reassign", "true", "409 level_rose"),
      ("litres", "100", "400 in_the_future"),
      ("handed_on", `"2027-02-18"`, "400 due_too_soon"),
      ("due_on", `"2027-03-01"`, "409 out_of_order"),
      ("handed_on", `"2027-03-01"`, "409 above_forecast"),
      ("remeasured", "true", "201"),
    ] {
      expect body.put(field, json.parse(value).tree())
      expect outcome(admin().post("/flasks/1/handover", json.encode_deep(body))) == expected
    }
  })
}

test "a promise that has ended doesn't come back at 98%" {
  with_members((ann, bo) => {
    _ = (stock("A"), stock("B"), order(ann, 200, "2027-03-03"), order(bo, 100, "2027-03-02"))
    _ = hand_over(1, 1, 95.99)
    expect standing(2) == "B, short by 0.00"
    _ = bo.post("/orders/2/cancel", "")
    expect standing(1) == "B, short by 4.01"
    _ = correct(1, `{"litres_out":96}`)
    expect standing(1) == "B, short by 4.00"
    _ = order(bo, 100, "2027-03-02")
    expect standing(3) == "B, short by 0.00" and standing(1) == ", short by 104.00"
  })
}

fn delivery_ids(client: TestClient, query: Str) -> List<Int> {
  page = client.get("/deliveries?{query}")
  List.filled_by(page.int_at("items.size"), i => page.int_at("items.{i}.id"))
}

test "the filters on deliveries combine, and only a flask in the store has a forecast" {
  with_members((ann, bo) => {
    _ = (stock("A"), order(ann, 100, today), hand_over(1, 1, 100), take_back(1, 40))
    _ = (order(bo, 40, today), hand_over(1, 2, 40))
    _ = (stock("B"), order(ann, 100, today), hand_over(2, 3, 100), take_back(2, 0))
    expect delivery_ids(admin(), "flask_id=1") == [1, 2]
    expect delivery_ids(admin(), "status=returned") == [1, 3]
    expect delivery_ids(admin(), "flask_id=1&status=returned") == [1]
    expect delivery_ids(admin(), "flask_id=9") == [] and delivery_ids(bo, "flask_id=1") == [2]
    expect not admin().get("/flasks/1").contains("expected_today")
    expect admin().get("/flasks/2").json_at("expected_today") == "0.00"
  })
}

test "a refused request doesn't use up its key" {
  with_members((_, _) => {
    (meter, gas) = (admin().with_header("idempotency-key", "meter-1"), `{"group_id":3,"litres":40}`)
    expect meter.post("/recoveries", gas).status() == 404
    _ = add_group("C")
    (first, again) = (meter.post("/recoveries", gas), meter.post("/recoveries", gas))
    expect first.status() == 201 and again.status() == 201 and again.body == first.body
    expect admin().get("/recoveries").int_at("items.size") == 1
  })
}

test "a skipped month counts as closed, and a fill can still be dated in a closed month" {
  with_members((_, _) => {
    _ = stock("A", on: "2027-01-01")
    february = close("2027-02")
    expect february.int_at("bills.size") == 0 and admin().get("/months/2027-01").status() == 404
    expect outcome(preview("2027-01")) == "409 month_closed"
    expect outcome(recover(1, 5, on: "2027-01-10")) == "409 month_closed"
    expect admin().post("/flasks/1/fills", `{"litres":110,"filled_on":"2027-02-10"}`).status()
      == 201
    expect admin().get("/months/2027-02").body == february.body
  })
}
