import keys
import server/scenarios
import ./lab { add_flask, add_group, add_member, add_technician, fill, skip_days, with_server }

with scenarios, keys.Keys, keys.KeyChecks = lab.fake_keys()

test "a filled flask boils off day by day" {
  with_server(() => {
    tess = add_technician("tess")
    id = add_flask("A", 0)
    expect tess.post("/flasks/{id}/fills", `{"litres":100}`).status() == 201
    skip_days(3)
    flask = tess.get("/flasks/{id}")
    expect flask.json_at("litres") == "100.00" and flask.json_at("expected_today") == "97.00"
    expect tess.patch("/flasks/{id}", `{"boil_off_per_day":2.5}`).json_at("expected_today")
      == "92.50"
    expect tess.get("/flasks/{id}/fills").json_at("items")
      == `[{"id":1,"flask_id":1,"litres":100.00,"filled_on":"2027-03-01"}]`
  })
}

test "a fill has to fit its flask, and follow the last measurement" {
  with_server(() => {
    tess = add_technician("tess")
    id = add_flask("A", 50)
    path = "/flasks/{id}/fills"
    expect fill(id, 250.01).text_at("code") == "over_capacity"
    expect fill(id, -1).status() == 400 and fill(id + 1, 10).status() == 404
    expect tess.post(path, `{"litres":1.005}`).status() == 400
    expect tess.post(path, `{"litres":9,"filled_on":"2027-03-02"}`).text_at("code")
      == "in_the_future"
    expect tess.post(path, `{"litres":9,"filled_on":"2027-02-28"}`).text_at("code")
      == "out_of_order"
    expect tess.get("/flasks").json_at("items.0.litres") == "50.00"
  })
}

test "only staff add flasks, each with a label of its own" {
  with_server(() => {
    (ann, tess) = (add_member("ann", add_group("Optics")), add_technician("tess"))
    body = `{"label":"A","capacity":100,"boil_off_per_day":1}`
    expect ann.post("/flasks", body).status() == 403
    expect tess.post("/flasks", body).status() == 201
    expect tess.post("/flasks", body).text_at("code") == "label_taken"
  })
}
