// The lab's flasks, and their fills.
import error
import json { Json }
import sql { Row }
import time { Date }
import server/db { Page, Tx }
import server/http { Created }
import server/row
import server/row_ids { Id }
import server/verbs { Verbs }
import ./access { Bearer, Flasks, Technician, User }
import ./calendar
import ./evaporation { Reading }
import ./inputs { Name, Paging }
import ./reservations
import ./units { Amount, Level }

pub fn add_routes(edit router: http.Router<Bearer>) {
  router.query("GET /flasks", list_flasks)
  router.change("POST /flasks", add_flask)
  router.query("GET /flasks/:id", show_flask)
  router.change("PATCH /flasks/:id", set_boil_off)
  router.query("GET /flasks/:id/fills", list_fills)
  router.change("POST /flasks/:id/fills", record_fill)
}

pub data Flask {
  id: Id<Flasks>,
  label: Text,
  capacity: Amount,
  reading: Reading,
  measured_by: Int?,   // The delivery that gave that reading. It's none after a fill.
  reserved_for: Int?,  // The order that it's set aside for.
  delivery_id: Int?,   // Its open delivery, if it's with a group.
}

Flask is Row

fn all_flasks(staff: Technician) -> sql.Rows<Flask> {
  """
    select flask.*, reservation.order_id as reserved_for, delivery.id as delivery_id
    from {access.flasks(staff)}
    left join {access.visible_reservations(User.of_staff(staff))} on reservation.flask_id = flask.id
    left join {access.deliveries(staff)}
      on delivery.flask_id = flask.id and delivery.returned_on is null
    """
}

pub fn find(edit tx: Tx, staff: Technician, id: Int) -> Flask {
  error.found(tx.find<Flask>(all_flasks(staff), id))
}

pub fn find_in_store(edit tx: Tx, staff: Technician, id: Int) -> Flask {
  flask = find(edit tx, staff, id)
  if flask.delivery_id is not none {
    fail error.conflict("The flask is with a group. Record its return first.", code: "flask_out")
  }

  flask
}

pub fn check_fits(litres: Level, capacity: Amount) {
  error.check(litres <= capacity, "The flask doesn't hold that much.", code: "over_capacity")
}

// A flask's events have to be recorded in the order of their days.
pub fn check_in_order(flask: Flask, day: Date) {
  if day < flask.reading.measured_on {
    fail error.conflict("The flask has been measured since that day.", code: "out_of_order")
  }
}

// A flask's level on a day, and the delivery whose handover or return that was. A fill has none.
pub data Measurement { litres: Level, day: Date, delivery_id: Int? }

// Saves a measurement, unless it doesn't fit the flask or is older than its last.
pub fn record_level(edit tx: Tx, staff: Technician, flask: Flask, new: Measurement) {
  check_fits(new.litres, flask.capacity)
  check_in_order(flask, new.day)
  set_level(edit tx, staff, flask.id.value, new)
}

// Unlike `record_level`, this checks nothing, so it can go back to an earlier measurement.
pub fn set_level(edit tx: Tx, staff: Technician, id: Int, to: Measurement) {
  tx.must_change("""
    update {access.flasks(staff)}
    set litres = {to.litres}, measured_on = {to.day}, measured_by = {to.delivery_id} where id = {id}
    """)
}

data FlaskView is Json {
  id: Id<Flasks>,
  label: Text,
  capacity: Amount,
  boil_off_per_day: Level,
  litres: Level,
  measured_on: Date,
  expected_today: Level?,  // Nobody knows while a group is drawing from it.
  reserved_for: Int?,
  delivery_id: Int?,
}

fn Flask.view(self, today: Date) -> FlaskView {
  FlaskView {
    id: @id,
    label: @label,
    capacity: @capacity,
    boil_off_per_day: @reading.boil_off_per_day,
    litres: @reading.litres,
    measured_on: @reading.measured_on,
    expected_today: if @delivery_id is none { @reading.litres_on(today) } else { none },
    reserved_for: @reserved_for,
    delivery_id: @delivery_id,
  }
}

fn list_flasks(staff: Technician, edit tx: Tx, paging: Paging) -> Page<FlaskView> {
  page = tx.page<Flask>(all_flasks(staff), "id", paging.page())
  today = calendar.today()
  Page { items: page.items.map(flask => flask.view(today)), next: page.next }
}

fn show_flask(staff: Technician, edit tx: Tx, id: Int) -> FlaskView {
  find(edit tx, staff, id).view(calendar.today())
}

data NewFlask is Json {
  label: Name,
  capacity: Amount,
  boil_off_per_day: Level,
  litres: Level = 0,
  measured_on: Date?,
}

fn add_flask(staff: Technician, edit tx: Tx, new: NewFlask) -> Created<FlaskView> {
  check_fits(new.litres, new.capacity)
  day = calendar.day_of_event(new.measured_on)
  id = tx.execute_one<Int>("""
    insert into {access.flasks(staff)} (label, capacity, boil_off_per_day, litres, measured_on)
    values ({new.label}, {new.capacity}, {new.boil_off_per_day}, {new.litres}, {day})
    on conflict (label) do nothing returning id
    """)
    else fail error.conflict("Another flask has that label.", code: "label_taken")

  reservations.replan(edit tx)
  Created(show_flask(staff, edit tx, id))
}

data BoilOff is Json { boil_off_per_day: Level }

fn set_boil_off(staff: Technician, edit tx: Tx, id: Int, new: BoilOff) -> FlaskView {
  tx.must_change(
    "update {access.flasks(staff)} set boil_off_per_day = {new.boil_off_per_day} where id = {id}"
  )

  reservations.replan(edit tx)
  show_flask(staff, edit tx, id)
}

// `litres` is the level after the fill, and not the amount that was added.
data Fill is Json, Row { id: Int, flask_id: Int, litres: Level, filled_on: Date }
data NewFill is Json { litres: Level, filled_on: Date? }

fn list_fills(staff: Technician, edit tx: Tx, id: Int, paging: Paging) -> Page<Fill> {
  flask = find(edit tx, staff, id)
  tx.page<Fill>(access.fills(staff).where("flask_id = {flask.id}"), "id", paging.page())
}

pub fn last_fill(edit tx: Tx, staff: Technician, id: Int) -> Measurement? {
  fill = try tx.one<Fill>(
    "select * from {access.fills(staff)} where flask_id = {id} order by id desc limit 1"
  )
  Measurement { litres: fill.litres, day: fill.filled_on, delivery_id: none }
}

fn record_fill(staff: Technician, edit tx: Tx, id: Int, new: NewFill) -> Created<Fill> {
  flask = find_in_store(edit tx, staff, id)
  day = calendar.day_of_event(new.filled_on)
  record_level(edit tx, staff, flask, Measurement { litres: new.litres, day, delivery_id: none })
  fill = row.required(tx.execute_one<Fill>("""
    insert into {access.fills(staff)} (flask_id, litres, filled_on)
    values ({id}, {new.litres}, {day}) returning *
    """))

  reservations.replan(edit tx)
  Created(fill)
}
