// The guesses that the undos make about deliveries from builds 1 and 2. README.md's "Upgrading"
// says what those didn't record.
part of deliveries

fn Prior.is_from_build_1(self) -> Bool { @litres_before is none }

// The delivery's flask has been out ever since its prior measurement, so that's the later of its
// last fill and its last return. Returns none if it has neither, or nothing shows which is later.
fn guess_prior(edit tx: Tx, staff: Technician, delivery: Delivery, prior: Prior) -> Measurement? {
  last_fill = flasks.last_fill(edit tx, staff, delivery.flask_id)
  previous = tx.one<Delivery>("""
    select * from {access.deliveries(staff)}
    where flask_id = {delivery.flask_id} and id < {delivery.id} order by id desc limit 1
    """)
    else return last_fill

  leftover = previous.leftover() else panic("a flask comes back before it goes out again")
  fill = last_fill else return leftover
  if fill.day < leftover.day { return leftover }

  // Build 2 recorded whether the flask went out with a leftover.
  if not prior.is_from_build_1() {
    return if prior.leftover_of is none { fill } else { leftover }
  }

  // A flask can't be filled while it's out, so a fill after the handover followed the return too.
  if fill.day > previous.handed_on { return fill }
  none  // It was filled, handed over and returned on one day, and the fill could be first or last.
}

// A migration guessed which of build 1's deliveries gave each flask its level, from levels and
// days. So `measured_by` can't show whether a fill on the return's day came before it or after.
fn may_hide_a_fill(edit tx: Tx, staff: Technician, delivery: Delivery, returned_on: Date) -> Bool {
  find_prior(edit tx, staff, delivery).is_from_build_1()
    and flasks.last_fill(edit tx, staff, delivery.flask_id) is some(fill)
    and fill.day >= returned_on
}
