// What the scenes share. They run the real server beside an empty database, on a simulated network
// and a clock that starts on 2027-03-01.
import json { Json }
import keys { FakeKeys }
import time
import server/db { Schema }
import server/scenarios { Reply, TestClient, as_user, kill, start, wait }
import server/test_db
import ../database
import ../main
import ../units { Money, Volume }

// Litres for generated inputs. As in units.stet, a level may be 0 and an amount may not.
pub type LevelUpTo100 = Volume where 0 <= it <= 100
pub type AmountUpTo100 = Volume where 0 < it <= 100

const admin_token: Str = "the admin's token for tests"

// The test database accepts any client, so its password is empty.
pub fn fake_keys() -> FakeKeys {
  FakeKeys.with_keys([("DATABASE_URL", "".bytes), ("ADMIN_TOKEN", admin_token.bytes)])
}

pub fn with_server(scene: fn()) { test_db.run(main.main, database.Migrations.steps, scene) }

pub fn with_token(name: Str, token: Str) -> TestClient {
  as_user(name).with_header("authorization", "Bearer {token}")
}

pub fn admin() -> TestClient { with_token("admin", admin_token) }

pub fn add_group(name: Str) -> Int {
  admin().post("/groups", json.object().put("name", name).finish()).int_at("id")
}

fn add_account(name: Str, body: Str) -> TestClient {
  id = admin().post("/accounts", body).int_at("id")
  with_token(name, admin().post("/accounts/{id}/token", "").text_at("token"))
}

pub fn add_member(name: Str, group_id: Int) -> TestClient {
  body = json.object().put("name", name).put("role", "member").put("group_id", group_id)
  add_account(name, body.finish())
}

pub fn add_technician(name: Str) -> TestClient {
  add_account(name, json.object().put("name", name).put("role", "technician").finish())
}

pub fn add_manager(name: Str) -> TestClient {
  add_account(name, json.object().put("name", name).put("role", "manager").finish())
}

// Returns the status, and a refusal's code if it has one, as in "201" or "409 flask_out".
pub fn outcome(reply: Reply) -> Text {
  refusal = json.try_decode<Refusal>(reply.body) else return "{reply.status()}"
  "{reply.status()} {refusal.code}"
}

data Refusal is Json { code: Text }

// Time passes quickest while the server is off.
pub fn skip_days(days: Int) {
  kill()
  wait(24h * days)
  start([])
}

// The helpers that take an `on` date their event that day. Without it they send no day, so the
// server takes today.
fn dated(take body: json.Writer, field: Str, on: Str?) -> Text {
  if on is some(day) { body.put(field, day).finish() } else { body.finish() }
}

pub fn add_flask(
  label: Str,
  litres: Volume,
  boil_off: Volume = 1,
  on: Str? = none,
  capacity: Volume = 250,
) -> Int {
  flask =
    json.object().put("label", label).put("capacity", capacity).put("boil_off_per_day", boil_off)
  admin().post("/flasks", dated(flask.put("litres", litres), "measured_on", on)).int_at("id")
}

pub fn fill(flask_id: Int, litres: Volume) -> Reply {
  admin().post("/flasks/{flask_id}/fills", json.object().put("litres", litres).finish())
}

pub fn order(client: TestClient, litres: Volume, needed_on: Str) -> Reply {
  client.post("/orders", json.object().put("litres", litres).put("needed_on", needed_on).finish())
}

// Returns the labels of the flasks that are set aside for an order.
pub fn labels(order_id: Int) -> List<Text> {
  reply = admin().get("/orders/{order_id}")
  List.filled_by(reply.int_at("flasks.size"), i => reply.text_at("flasks.{i}.label"))
}

// Returns an order's flasks and its shortfall, as in "A B, short by 0.01".
pub fn standing(order_id: Int) -> Text {
  shortfall = admin().get("/orders/{order_id}").json_at("shortfall")
  "{labels(order_id).join(" ")}, short by {shortfall}"
}

pub fn hand_over(flask_id: Int, order_id: Int, litres: Volume, on: Str? = none) -> Reply {
  body = json.object().put("order_id", order_id).put("litres", litres)
  admin().post("/flasks/{flask_id}/handover", dated(body, "handed_on", on))
}

pub fn take_back(flask_id: Int, litres: Volume, on: Str? = none) -> Reply {
  body = json.object().put("litres", litres)
  admin().post("/flasks/{flask_id}/return", dated(body, "returned_on", on))
}

pub fn correct(delivery_id: Int, body: Str) -> Reply {
  admin().patch("/deliveries/{delivery_id}", body)
}

pub fn set_due(delivery_id: Int, day: Str) -> Reply {
  correct(delivery_id, json.object().put("due_on", day).finish())
}

pub fn undo_handover(delivery_id: Int) -> Reply { admin().delete("/deliveries/{delivery_id}") }

pub fn undo_return(delivery_id: Int) -> Reply { admin().delete("/deliveries/{delivery_id}/return") }

// Returns a flask's last measurement, as in "40.00 on 2027-03-01".
pub fn measured(flask_id: Int) -> Text {
  flask = admin().get("/flasks/{flask_id}")
  "{flask.json_at("litres")} on {flask.text_at("measured_on")}"
}

pub fn recover(group_id: Int, litres: Volume, on: Str? = none) -> Reply {
  body = json.object().put("group_id", group_id).put("litres", litres)
  admin().post("/recoveries", dated(body, "recovered_on", on))
}

// Orders a new flask for a group, and hands it over on the day that it's measured. Returns the
// flask's id.
pub fn deliver(group_id: Int, label: Str, litres: Volume, on: Str? = none) -> Int {
  flask_id = add_flask(label, litres, on: on)
  body = json.object().put("group_id", group_id).put("litres", litres)
  placed = admin().post("/orders", body.put("needed_on", time.date(Clock.now())).finish())
  expect hand_over(flask_id, placed.int_at("id"), litres, on).status() == 201
  flask_id
}

// The prices are for a litre of recovered helium, and of lost.
pub fn close(month: Str, plant_loss: Volume = 0, prices: (Money, Money) = (4, 30)) -> Reply {
  terms = json.object().put("recovered_price", prices.0).put("lost_price", prices.1)
  admin().post("/months/{month}/close", terms.put("plant_loss_litres", plant_loss).finish())
}

pub fn preview(month: Str) -> Reply {
  admin().get("/months/{month}/preview?recovered_price=4&lost_price=30&plant_loss_litres=0")
}

// Returns the overdue flasks of a month or a preview, as in "A due 2027-03-15".
pub fn overdue(month: Reply) -> List<Text> {
  List.filled_by(month.int_at("overdue.size"), i => {
    "{month.text_at("overdue.{i}.label")} due {month.text_at("overdue.{i}.due_on")}"
  })
}
