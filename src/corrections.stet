// A correction mends a level that was entered wrongly, until the delivery has been billed, or
// changes the due day, until the flask is back.
part of deliveries

data Correction {
  litres_out: Amount?,
  litres_back: Level?,
  due_on: Date?,
  // Vouches for the flask's next handover, which a lower leftover may put above its forecast.
  remeasured: Bool = false,
}

Correction is Json { null_is_none = false }

fn correct(staff: Technician, edit tx: Tx, id: Int, new: Correction) -> Delivery {
  claim if succeeds and new.due_on is some(day) {
    result.due_on == day and day >= result.handed_on and result.returned_on is none
  }

  // A due day alone changes no flask's level and no order.
  claim if new.due_on is not none and new.litres_out is none {
    flasks.set_level never called
      and count_toward_order never called
      and reservations.replan never called
  }

  saved = error.found(tx.find<Delivery>(access.deliveries(staff), id))
  check_can_change(edit tx, saved, new)
  corrected = new.applied_to(saved)
  if new.is_due_day_alone() {
    // This makes no new plan, since that could give an order other flasks.
    tx.save(access.deliveries(staff), saved, corrected)
  } else {
    correct_levels(edit tx, staff, saved, new)
  }

  corrected
}

fn Correction.applied_to(self, saved: Delivery) -> Delivery {
  Delivery {
    ..saved,
    litres_out: @litres_out else saved.litres_out,
    litres_back: @litres_back else saved.litres_back,
    due_on: @due_on else saved.due_on,
  }
}

fn Correction.is_due_day_alone(self) -> Bool {
  @due_on is not none and @litres_out is none and @litres_back is none
}

fn Correction.lowers_leftover_of(self, saved: Delivery) -> Bool {
  (@litres_back, saved.litres_back) is (some(litres), some(earlier)) and litres < earlier
}

fn check_can_change(edit tx: Tx, saved: Delivery, new: Correction) {
  if new.due_on is some(due_on) {
    check_still_out(saved)
    check_due_day(saved.handed_on, due_on)
  }

  if saved.returned_on is some(day) {
    calendar.check_open(edit tx, day)
  } else if new.litres_back is not none {
    fail not_back_yet()
  }
}

// Checks the levels in the order in which the flask had them, and then saves them.
fn correct_levels(edit tx: Tx, staff: Technician, saved: Delivery, new: Correction) {
  corrected = new.applied_to(saved)
  flask = flasks.find(edit tx, staff, saved.flask_id)
  flasks.check_fits(corrected.litres_out, flask.capacity)
  check_within_prior(corrected.litres_out, find_prior(edit tx, staff, saved))
  if corrected.leftover() is some(leftover) {
    check_leftover(corrected.litres_out, leftover.litres)
    if find_next_without_fill(edit tx, staff, saved) is some(next) {
      check_within_leftover(next, leftover)
      if new.lowers_leftover_of(saved) and not new.remeasured {
        check_within_forecast(next, leftover, flask.reading.boil_off_per_day)
      }

      set_prior_level(edit tx, staff, next, leftover.litres)
    }
  }

  save_levels(edit tx, staff, flask, saved, corrected)
}

// Saves the delivery, and brings its order, its flask and the plan into line with it.
fn save_levels(edit tx: Tx, staff: Technician, flask: Flask, saved: Delivery, corrected: Delivery) {
  tx.save(access.deliveries(staff), saved, corrected)
  count_toward_order(edit tx, staff, saved.order_id, corrected.litres_out - saved.litres_out)

  // The flask's own level is wrong too, unless it has been measured since.
  if flask.measured_by == saved.id {
    (litres, day) = (corrected.litres_back else corrected.litres_out, flask.reading.measured_on)
    flasks.record_level(edit tx, staff, flask, Measurement { litres, day, delivery_id: saved.id })
  }

  reservations.replan(edit tx)
}

// Returns the delivery that started from this one's leftover.
fn find_next_without_fill(edit tx: Tx, staff: Technician, delivery: Delivery) -> Delivery? {
  tx.one<Delivery>("select * from {access.deliveries(staff)} where leftover_of = {delivery.id}")
}

fn set_prior_level(edit tx: Tx, staff: Technician, delivery: Delivery, litres: Level) {
  deliveries = access.deliveries(staff)
  tx.must_change("update {deliveries} set litres_before = {litres} where id = {delivery.id}")
}

fn check_within_prior(litres_out: Amount, prior: Prior) {
  if prior.litres_before is some(held) and litres_out > held {
    fail error.conflict("That's more than the flask held before its handover.", code: "level_rose")
  }
}

fn check_within_leftover(next: Delivery, leftover: Measurement) {
  if next.litres_out > leftover.litres {
    fail error.conflict(
      "The flask then went out with more than that. Correct delivery {next.id} first.",
      code: "level_rose",
    )
  }
}

fn check_within_forecast(next: Delivery, leftover: Measurement, boil_off_per_day: Level) {
  reading = Reading { litres: leftover.litres, measured_on: leftover.day, boil_off_per_day }
  forecast = reading.litres_on(next.handed_on)
  if next.litres_out > forecast {
    fail error.conflict(
      "That puts delivery {next.id} above its forecast of {forecast} litres. Correct it first, or send remeasured.",
      code: "above_forecast",
    )
  }
}
