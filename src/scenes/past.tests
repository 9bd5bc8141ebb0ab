// Records what a group did in a month that's already over as a scene begins.
import json
import ../units { Volume }
import ./lab { admin }

// Hands the group a flask that was just filled. Returns the flask's id.
pub fn lend(group_id: Int, month: Str, litres: Volume) -> Int {
  flask = json.object().put("label", "{group_id} in {month}").put("boil_off_per_day", 1)
  filled = flask.put("capacity", 250).put("litres", litres).put("measured_on", "{month}-01")
  flask_id = admin().post("/flasks", filled.finish()).int_at("id")
  order = json.object().put("group_id", group_id).put("litres", litres)
  placed = admin().post("/orders", order.put("needed_on", "2027-03-01").finish())
  handover = json.object().put("order_id", placed.int_at("id")).put("litres", litres)
  body = handover.put("handed_on", "{month}-01").finish()
  expect admin().post("/flasks/{flask_id}/handover", body).status() == 201
  flask_id
}

pub fn take_back(flask_id: Int, month: Str, litres: Volume) {
  body = json.object().put("litres", litres).put("returned_on", "{month}-27").finish()
  expect admin().post("/flasks/{flask_id}/return", body).status() == 200
}

pub fn use_up(group_id: Int, month: Str, litres: Volume) {
  take_back(lend(group_id, month, litres), month, 0)
}

pub fn recover(group_id: Int, month: Str, litres: Volume) {
  body = json.object().put("group_id", group_id).put("litres", litres)
  expect admin().post("/recoveries", body.put("recovered_on", "{month}-28").finish()).status()
    == 201
}
