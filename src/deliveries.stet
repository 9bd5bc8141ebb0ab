// A delivery is one flask's stay with a group, from its handover to its return.
part corrections, older_builds

import error
import json { Json }
import sql { Row }
import time { Date }
import server/db { Page, Tx }
import server/http { Created }
import server/row
import server/verbs { Verbs }
import ./access { Bearer, Technician, User }
import ./calendar
import ./evaporation { Reading }
import ./flasks { Flask, Measurement }
import ./inputs { Paging }
import ./orders { Order }
import ./reservations
import ./units { Amount, Level, Volume }

pub fn add_routes(edit router: http.Router<Bearer>) {
  router.query("GET /deliveries", list_deliveries)
  router.change("PATCH /deliveries/:id", correct)
  router.change("DELETE /deliveries/:id", undo_handover)
  router.change("DELETE /deliveries/:id/return", undo_return)
  router.change("POST /flasks/:id/handover", hand_over)
  router.change("POST /flasks/:id/return", take_back)
}

const usual_loan_days = 14

data Delivery is Json, Row {
  id: Int,
  flask_id: Int,
  order_id: Int,
  group_id: Int,
  litres_out: Amount,
  handed_on: Date,
  due_on: Date,
  litres_back: Level?,
  returned_on: Date?,
}

fn Delivery.handover(self) -> Measurement {
  Measurement { litres: @litres_out, day: @handed_on, delivery_id: @id }
}

// It's none while the flask is out.
fn Delivery.leftover(self) -> Measurement? {
  Measurement { litres: try @litres_back, day: try @returned_on, delivery_id: @id }
}

// A delivery's prior measurement is its flask's last one before the handover. This is what the
// delivery recorded of that. Only builds 1 and 2 left out the level or the day.
data Prior is Row {
  litres_before: Level?,
  measured_before_on: Date?,
  leftover_of: Int?,  // The delivery whose leftover it was, unless it was a fill or a new flask.
}

fn find_prior(edit tx: Tx, staff: Technician, delivery: Delivery) -> Prior {
  row.required(tx.one<Prior>("select * from {access.deliveries(staff)} where id = {delivery.id}"))
}

fn Prior.measurement(self) -> Measurement? {
  Measurement {
    litres: try @litres_before,
    day: try @measured_before_on,
    delivery_id: @leftover_of,
  }
}

// An overdue flask is also out.
type Status = out | overdue | returned

data Filter is http.Query { group_id: Int? = none, flask_id: Int? = none, status: Status? = none }

fn list_deliveries(user: User, edit tx: Tx, filter: Filter, paging: Paging) -> Page<Delivery> {
  var rows = access.visible_deliveries(user)
  if filter.group_id is some(group_id) { rows = rows.where("group_id = {group_id}") }
  if filter.flask_id is some(flask_id) { rows = rows.where("flask_id = {flask_id}") }
  if filter.status is some(status) {
    rows = rows.where(match status {
      :out => "returned_on is null"
      :overdue => "returned_on is null and due_on < {calendar.today()}"
      :returned => "returned_on is not null"
    })
  }

  tx.page<Delivery>(rows, "id", paging.page())
}

data Handover is Json {
  order_id: Int,
  // The level as it's measured now. It has no default, since the group pays from this level down,
  // and an earlier reading or a forecast could include helium that has already boiled off.
  litres: Amount,
  handed_on: Date?,
  due_on: Date?,
  // Allows a flask that's set aside for another order.
  reassign: Bool = false,
  // Says that the level was just read, which allows one above the forecast.
  remeasured: Bool = false,
}

fn hand_over(staff: Technician, edit tx: Tx, id: Int, new: Handover) -> Created<Delivery> {
  flask = flasks.find_in_store(edit tx, staff, id)
  order = error.found(tx.find<Order>(access.orders(User.of_staff(staff)), new.order_id))
  if order.status is not :open {
    fail error.conflict("That order is {order.status}.", code: "order_not_open")
  }

  if flask.reserved_for is some(other) and other != order.id and not new.reassign {
    fail error.conflict("The flask is set aside for order {other}.", code: "flask_reserved")
  }

  if new.litres > flask.reading.litres {
    fail error.conflict(
      "That's more than the flask last held. Record its fill first.",
      code: "level_rose",
    )
  }

  day = calendar.day_of_event(new.handed_on)
  calendar.check_open(edit tx, day)
  due_on = new.due_on else day.plus_days(usual_loan_days) else panic("it's before the year 9999")
  check_due_day(day, due_on)

  // This comes first, since a day before the last measurement has no forecast to be above.
  flasks.check_in_order(flask, day)
  forecast = flask.reading.litres_on(day)
  if new.litres > forecast and not new.remeasured {
    fail error.conflict(
      "The flask's forecast for that day is {forecast} litres. If you read more, send remeasured.",
      code: "above_forecast",
    )
  }

  count_toward_order(edit tx, staff, order.id, new.litres)
  delivery = row.required(tx.execute_one<Delivery>("""
    insert into {access.deliveries(staff)}
      (flask_id, order_id, group_id, litres_out, handed_on, due_on,
        litres_before, measured_before_on, leftover_of)
    values ({id}, {order.id}, {order.group_id}, {new.litres}, {day}, {due_on},
      {flask.reading.litres}, {flask.reading.measured_on}, {flask.measured_by})
    returning *
    """))

  // The level fits the flask, since it's no higher than the last.
  flasks.set_level(edit tx, staff, id, delivery.handover())
  reservations.replan(edit tx)
  Created(delivery)
}

data Return is Json { litres: Level, returned_on: Date? }

// The technician only names the flask. It has at most one open delivery, and that gets the
// leftover.
fn take_back(staff: Technician, edit tx: Tx, id: Int, new: Return) -> Delivery {
  flask = flasks.find(edit tx, staff, id)
  delivery_id = flask.delivery_id
    else fail error.conflict("The flask isn't with a group.", code: "flask_not_out")
  delivery = row.required(tx.find<Delivery>(access.deliveries(staff), delivery_id))
  check_leftover(delivery.litres_out, new.litres)

  day = calendar.day_of_event(new.returned_on)
  calendar.check_open(edit tx, day)
  leftover = Measurement { litres: new.litres, day, delivery_id }
  flasks.record_level(edit tx, staff, flask, leftover)
  returned = Delivery { ..delivery, litres_back: new.litres, returned_on: day }
  tx.save(access.deliveries(staff), delivery, returned)
  reservations.replan(edit tx)
  returned
}

// Leaves things as if the handover had never been recorded.
fn undo_handover(staff: Technician, edit tx: Tx, id: Int) {
  delivery = error.found(tx.find<Delivery>(access.deliveries(staff), id))
  check_still_out(delivery)
  calendar.check_open(edit tx, delivery.handed_on)

  prior = find_prior(edit tx, staff, delivery)
  last = prior.measurement()
    else guess_prior(edit tx, staff, delivery, prior)
    else Measurement { ..delivery.handover(), delivery_id: none }
  flasks.set_level(edit tx, staff, delivery.flask_id, last)
  tx.delete(access.deliveries(staff), delivery)
  count_toward_order(edit tx, staff, delivery.order_id, -delivery.litres_out)
  reservations.replan(edit tx)
}

// Leaves the flask with its group, as if the return had never been recorded.
fn undo_return(staff: Technician, edit tx: Tx, id: Int) {
  delivery = error.found(tx.find<Delivery>(access.deliveries(staff), id))
  day = delivery.returned_on else fail not_back_yet()
  calendar.check_open(edit tx, day)

  flask = flasks.find(edit tx, staff, delivery.flask_id)
  if flask.measured_by != id or may_hide_a_fill(edit tx, staff, delivery, day) {
    fail error.conflict(
      "The flask has been filled or handed over since, or may have been.",
      code: "flask_used_since",
    )
  }

  still_out = Delivery { ..delivery, litres_back: none, returned_on: none }
  tx.save(access.deliveries(staff), delivery, still_out)
  flasks.set_level(edit tx, staff, delivery.flask_id, delivery.handover())
  reservations.replan(edit tx)
}

fn count_toward_order(edit tx: Tx, staff: Technician, order_id: Int, litres: Volume) {
  orders = access.orders(User.of_staff(staff))
  tx.must_change("update {orders} set delivered = delivered + {litres} where id = {order_id}")
}

fn check_leftover(litres_out: Amount, litres_back: Level) {
  if litres_back > litres_out {
    fail error.conflict("A flask can't come back fuller than it left.", code: "level_rose")
  }
}

fn check_due_day(handed_on: Date, due_on: Date) {
  error.check(
    due_on >= handed_on,
    "A flask can't be due before its handover.",
    code: "due_too_soon",
  )
}

fn not_back_yet() -> error.Error {
  error.conflict("The flask hasn't come back yet.", code: "flask_out")
}

fn check_still_out(delivery: Delivery) {
  if delivery.returned_on is not none {
    fail error.conflict("The flask has come back.", code: "already_returned")
  }
}
