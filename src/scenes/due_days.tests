// Changing a flask's due day.
import keys
import tasks
import server/scenarios { Reply, TestClient, move_clock }
import ./lab {
  add_flask, add_group, add_member, add_technician, admin, close, correct, deliver, labels,
  measured, order, outcome, overdue, preview, set_due, take_back, with_server,
}

with scenarios, keys.Keys, keys.KeyChecks = lab.fake_keys()

// Returns a member of a group that was handed flask A on that day, as delivery 1 of order 1.
fn borrower_since(day: Str) -> TestClient {
  _ = deliver(add_group("Optics"), "A", 100, on: day)
  add_member("ann", 1)
}

fn due_days(client: TestClient, status: Str) -> List<Text> {
  page = client.get("/deliveries?status={status}")
  List.filled_by(page.int_at("items.size"), i => page.text_at("items.{i}.due_on"))
}

test "a technician gives an overdue flask more time, and nothing else changes" {
  with_server(() => {
    (ann, tess) = (borrower_since("2027-02-09"), add_technician("tess"))
    expect due_days(ann, "overdue") == ["2027-02-23"]
    delivery = tess.get("/deliveries").json_at("items.0")
    others = ["/flasks/1", "/orders/1"]
    before = others.map(path => tess.get(path).body)

    changed = tess.patch("/deliveries/1", `{"due_on":"2027-03-08"}`)
    expect changed.status() == 200 and changed.body == delivery.replace("2027-02-23", "2027-03-08")
    for client in [ann, tess] {
      expect due_days(client, "overdue").is_empty() and due_days(client, "out") == ["2027-03-08"]
    }

    expect others.map(path => tess.get(path).body) == before
  })
}

test "a due day leaves the orders alone, even when a new plan would change one" {
  with_server(() => {
    ann = borrower_since("2027-03-01")
    _ = (add_flask("B", 50), add_flask("C", 100), order(ann, 50, "2027-03-01"))

    // B is no longer enough, and the hourly plan hasn't run yet.
    move_clock(24h)
    expect set_due(1, "2027-03-20").status() == 200 and labels(2) == ["B"]
    expect correct(1, `{"litres_out":100}`).status() == 200 and labels(2) == ["C"]
  })
}

test "a due day can be any day from the handover's on" {
  with_server(() => {
    ann = borrower_since("2027-02-24")
    expect set_due(1, "9999-12-31").status() == 200 and due_days(ann, "out") == ["9999-12-31"]
    expect set_due(1, "2027-03-01").status() == 200 and due_days(ann, "overdue").is_empty()
    expect set_due(1, "2027-02-28").status() == 200 and due_days(ann, "overdue") == ["2027-02-28"]
    for _ in 0..2 { expect set_due(1, "2027-02-24").status() == 200 }
    expect outcome(set_due(1, "2027-02-23")) == "400 due_too_soon"
    expect due_days(ann, "overdue") == ["2027-02-24"]
  })
}

test "a due day and a correction are made together, or not at all" {
  with_server(() => {
    ann = borrower_since("2027-03-01")
    both = correct(1, `{"litres_out":95,"due_on":"2027-03-31"}`)
    expect both.json_at("litres_out") == "95.00" and both.text_at("due_on") == "2027-03-31"
    expect outcome(correct(1, `{"litres_out":251,"due_on":"2027-04-10"}`)) == "400 over_capacity"
    expect outcome(correct(1, `{"litres_out":90,"due_on":"2027-02-28"}`)) == "400 due_too_soon"
    expect outcome(correct(1, `{"litres_back":5,"due_on":"2027-04-10"}`)) == "409 flask_out"
    expect ann.get("/deliveries").json_at("items.0") == both.body
    expect measured(1) == "95.00 on 2027-03-01"
    expect ann.get("/orders/1").json_at("delivered") == "95.00"
    expect correct(1, `{"litres_out":96}`).status() == 200
      and due_days(ann, "out") == ["2027-03-31"]
  })
}

test "a due day can't be sent once the flask is back, whether or not it has been billed" {
  with_server(() => {
    ann = borrower_since("2027-02-24")
    returned = take_back(1, 40)
    expect outcome(set_due(1, returned.text_at("due_on"))) == "409 already_returned"
    expect outcome(correct(1, `{"litres_back":30,"due_on":"2027-03-02"}`)) == "409 already_returned"
    expect ann.get("/deliveries").json_at("items.0") == returned.body
    expect correct(1, `{"litres_back":30}`).json_at("litres_back") == "30.00"

    move_clock(24h * 31)
    expect close("2027-03").status() == 201
    expect outcome(set_due(1, "2027-04-02")) == "409 already_returned"
    expect outcome(set_due(1, "2027-02-23")) == "409 already_returned"
  })
}

test "a due day has to be a date, from staff, for a delivery that exists" {
  with_server(() => {
    (ann, tess) = (borrower_since("2027-03-01"), add_technician("tess"))
    expect ann.patch("/deliveries/1", `{"due_on":"2027-03-02"}`).status() == 403
    expect tess.patch("/deliveries/1", `{"due_on":null}`).status() == 400
    expect tess.patch("/deliveries/1", `{"due_on":"2027-02-30"}`).status() == 400
    expect tess.patch("/deliveries/2", `{"due_on":"2027-03-02"}`).status() == 404
    expect due_days(ann, "out") == ["2027-03-15"]
  })
}

test "a preview and a closing go by the new due day" {
  with_server(() => {
    _ = borrower_since("2027-02-01")
    expect overdue(preview("2027-02")) == ["A due 2027-02-15"]
    _ = set_due(1, "2027-02-28")
    expect overdue(preview("2027-02")) == ["A due 2027-02-28"]
    _ = set_due(1, "2027-03-01")
    expect overdue(preview("2027-02")).is_empty() and overdue(close("2027-02")).is_empty()
  })
}

test "a closed month's overdue list stays as it was, whichever way a due day then moves" {
  with_server(() => {
    _ = (deliver(add_group("Optics"), "A", 100), deliver(1, "B", 100), deliver(1, "C", 100))
    _ = set_due(3, "2027-05-01")
    move_clock(24h * 31)
    march = close("2027-03")
    expect overdue(march) == ["A due 2027-03-15", "B due 2027-03-15"]

    for at, day in ["2027-03-20", "2027-05-01", "2027-03-02"] {
      expect set_due(at + 1, day).status() == 200
      expect admin().get("/months/2027-03").body == march.body
    }

    move_clock(24h * 30)
    april = close("2027-04")
    expect overdue(april) == ["C due 2027-03-02", "A due 2027-03-20"]
    expect admin().get("/months/2027-03").body == march.body
    expect admin().get("/months/2027-04").body == april.body
  })
}

test "a due day that races with the closing is either in the month's list or leaves it alone" {
  with_server(() => {
    ann = borrower_since("2027-02-01")
    (closed, changed) = simulate(only: [], () => {
      tasks.all(() => close("2027-02"), () => set_due(1, "2027-02-20"))
    })

    expect changed.status() == 200 and due_days(ann, "out") == ["2027-02-20"]
    expect overdue(closed) is ["A due 2027-02-15"] | ["A due 2027-02-20"]
    expect admin().get("/months/2027-02").body == closed.body
  })
}

test "a due day that races with a return either comes first or is refused" {
  with_server(() => {
    ann = borrower_since("2027-03-01")
    (returned, changed) = simulate(only: [], () => {
      tasks.all(() => take_back(1, 40), () => set_due(1, "2027-03-20"))
    })

    expect (changed.status(), returned.text_at("due_on")) is (200, "2027-03-20")
      | (409, "2027-03-15")
    expect ann.get("/deliveries").json_at("items.0") == returned.body
  })
}

test "a due day and a correction that race are both kept" {
  with_server(() => {
    ann = borrower_since("2027-03-01")
    _ = simulate(only: [], () => {
      tasks.all(() => correct(1, `{"litres_out":95}`), () => set_due(1, "2027-03-20"))
    })

    expect ann.get("/deliveries").json_at("items.0.litres_out") == "95.00"
    expect due_days(ann, "out") == ["2027-03-20"]
  })
}
