// Chooses which flasks go to which orders. It only looks at the values that it's given.
import sql { Row }
import time { Date }
import ./evaporation { Reading }
import ./units { Amount, Level, Litres, Volume }

// A promise only binds when its order's day is at most this far from today.
const promise_days = 7

pub type Share = Decimal(2)

// After a handover, this share of an order's litres is enough. If its handovers and its promised
// flasks reach it, the order keeps them (`Need.settles_for`). If its handovers alone do, it gets no
// flask (`reservations.is_planned_for`).
pub const nearly_all: Share = 0.98

// A flask in the store. The last plan may have promised it to an order.
pub data Stock { flask_id: Int, reading: Reading, promised_to: Int? }
pub Stock is Row

// What an order still lacks, the day on which its flasks have to hold that, and what it's been
// handed.
pub data Need { order_id: Int, lacking: Amount, day: Date, delivered: Litres }
pub Need is Row

// Whether a promise of these litres still stands.
fn Need.settles_for(self, promised: Volume) -> Bool {
  (ordered, will_have) = (@delivered + @lacking, @delivered + promised)

  // The share's units are hundredths, so this rounds nothing.
  promised >= @lacking or (@delivered > 0 and will_have * 100 >= ordered * nearly_all.units)
}

// The next plan is told of the flasks that are promised.
pub data Choice { need: Need, flasks: List<Stock>, is_promised: Bool }

pub fn litres_in(flasks: [Stock], day: Date) -> Volume {
  claim result.units == will_hold(flasks, day)

  flasks.sum(flask => flask.reading.litres_on(day))
}

// ## Terms for the claims

// In hundredths of a litre.
spec fn will_hold(flasks: [Stock], day: Date) -> Int {
  flasks.sum(flask => flask.reading.litres_on(day).units)
}

spec fn holds_enough(flasks: [Stock], need: Need) -> Bool {
  will_hold(flasks, need.day) >= need.lacking.units
}

// The flasks leave no gap, or the order has a handover and the gap is at most 2% of all its litres.
// This doesn't use `nearly_all`, so that a slip there fails the proof.
spec fn will_do(flasks: [Stock], need: Need) -> Bool {
  gap = need.lacking.units - will_hold(flasks, need.day)
  gap <= 0 or (need.delivered > 0 and gap * 50 <= need.delivered.units + need.lacking.units)
}

spec fn times_in(flasks: [Stock], id: Int) -> Int { flasks.count(flask => flask.flask_id == id) }

// Each flask of `whole` is either taken or left.
spec fn are_parts_of(whole: [Stock], taken: [Stock], left: [Stock]) -> Bool {
  (every id: Int {
    times_in(taken, id) + times_in(left, id) == times_in(whole, id)
  }) and every flask: Stock { whole.has(flask) == (taken.has(flask) or left.has(flask)) }
}

spec fn times_chosen(choices: [Choice], id: Int) -> Int {
  choices.sum(choice => times_in(choice.flasks, id))
}

spec fn times_served(choices: [Choice], need: Need) -> Int {
  choices.count(choice => choice.need == need)
}

spec fn times_asked(needs: [Need], need: Need) -> Int { needs.count(each => each == need) }

spec fn has_no_empty_flask(choice: Choice) -> Bool {
  every flask in choice.flasks { flask.reading.litres_on(choice.need.day) > 0 }
}

spec fn is_chosen(choices: [Choice], flask: Stock) -> Bool {
  any choice in choices { choice.flasks.has(flask) }
}

spec fn all_come_from(choices: [Choice], stock: [Stock]) -> Bool {
  every choice in choices {
    every flask in choice.flasks { stock.has(flask) }
  }
}

// The flask will be empty on the day of each order that's short and has no promise.
spec fn helps_no_short_order(flask: Stock, choices: [Choice]) -> Bool {
  every choice in choices {
    choice.is_promised or flask.reading.litres_on(choice.need.day) == 0
  }
}

spec fn promised_to(stock: [Stock], order_id: Int) -> [Stock] {
  stock.filter(flask => flask.promised_to == order_id)
}

spec fn is_promised_enough(stock: [Stock], need: Need) -> Bool {
  will_do(promised_to(stock, need.order_id), need)
}

spec fn is_within_a_week(need: Need, today: Date) -> Bool {
  need.day.day_number() <= today.day_number() + 7
}

// The order has only flasks that it was promised, and they'll do.
spec fn is_kept(choice: Choice) -> Bool {
  will_do(choice.flasks, choice.need)
    and every flask in choice.flasks { flask.promised_to == choice.need.order_id }
}

// The order is covered, or has all the helium that it was promised.
spec fn loses_nothing_it_needs(choice: Choice, stock: [Stock]) -> Bool {
  holds_enough(choice.flasks, choice.need)
    or will_hold(choice.flasks, choice.need.day)
      == will_hold(promised_to(stock, choice.need.order_id), choice.need.day)
}

spec fn names_orders_once(needs: [Need]) -> Bool {
  every later in 0..needs.size {
    every sooner in 0..later { needs[sooner].order_id != needs[later].order_id }
  }
}

spec fn goes_before(first: Need, second: Need) -> Bool {
  first.day < second.day or (first.day == second.day and first.order_id < second.order_id)
}

// The other order has a flask that the short one could have used, though it comes later.
spec fn is_passed_over(short: Choice, other: Choice) -> Bool {
  not short.is_promised
    and goes_before(short.need, other.need)
    and any flask in other.flasks { flask.reading.litres_on(short.need.day) > 0 }
}

// Without any one of the flasks, the order would be short.
spec fn has_none_to_spare(flasks: [Stock], need: Need) -> Bool {
  every flask in flasks {
    will_hold(flasks, need.day) - flask.reading.litres_on(need.day).units < need.lacking.units
  }
}

// ## Planning

// Returns a choice for each need. An order for the coming week keeps the flasks that it was
// promised, for as long as it settles for them. The rest go to the soonest need, and then to the
// oldest order.
pub fn plan(stock: [Stock], needs: [Need], today: Date) -> List<Choice> {
  // A flask that's in the store once is chosen at most once, and no other flask is chosen.
  claim every id: Int { times_chosen(result, id) <= times_in(stock, id) }
  claim every need: Need { times_served(result, need) == times_asked(needs, need) }
  claim every choice in result { has_no_empty_flask(choice) }
  claim all_come_from(result, stock)

  // A covered order is promised its flasks. One with a gap only keeps a promise that it had.
  claim every choice in result {
    if holds_enough(choice.flasks, choice.need) {
      choice.is_promised
    } else {
      not choice.is_promised or (is_kept(choice) and is_within_a_week(choice.need, today))
    }
  }

  // Any other order is short only if no idle flask would help.
  claim every flask in stock {
    is_chosen(result, flask) or helps_no_short_order(flask, result)
  }

  // An order for the coming week keeps its flasks while they'll do, whatever others there are.
  claim if names_orders_once(needs) {
    every choice in result {
      if is_within_a_week(choice.need, today) and is_promised_enough(stock, choice.need) {
        is_kept(choice) and choice.is_promised and loses_nothing_it_needs(choice, stock)
      }
    }
  }

  // Only a promise lets an order go ahead of one that's sooner or older.
  claim every short in result {
    every other in result { not is_passed_over(short, other) or is_kept(other) }
  }

  // An order that's further off never keeps a useful flask from one that's sooner and short.
  claim every short in result {
    every other in result {
      not is_passed_over(short, other) or is_within_a_week(other.need, today)
    }
  }

  claim every choice in result { has_none_to_spare(choice.flasks, choice.need) }

  var free = copy stock
  (kept, waiting) = keep_promises(edit free, needs, today)
  kept + share_out(free, waiting.sorted_by(need => (need.day, need.order_id)))
}

// Returns the choices of the orders whose promises bind and still stand, and the other needs.
fn keep_promises(edit free: List<Stock>, needs: [Need], today: Date) -> (List<Choice>, List<Need>) {
  claim every id: Int {
    times_chosen(result.0, id) + times_in(free, id) == times_in(old free, id)
  }

  claim every need: Need {
    times_served(result.0, need) + times_asked(result.1, need) == times_asked(needs, need)
  }

  claim every choice in result.0 { has_no_empty_flask(choice) }
  claim every choice in result.0 {
    is_kept(choice) and choice.is_promised and has_none_to_spare(choice.flasks, choice.need)
  }

  claim every choice in result.0 { is_within_a_week(choice.need, today) }
  claim if names_orders_once(needs) {
    every need in result.1 {
      not (is_within_a_week(need, today) and is_promised_enough(old free, need))
    }
  }

  claim if names_orders_once(needs) {
    every choice in result.0 { loses_nothing_it_needs(choice, old free) }
  }

  claim all_come_from(result.0, old free), every flask in free { (old free).has(flask) }
  claim every flask in old free { free.has(flask) or is_chosen(result.0, flask) }

  var kept = List<Choice>(), waiting = List<Need>()
  for at, need in needs {
    // Serving one order leaves the other orders' promises as they were.
    invariant if names_orders_once(needs) {
      every one in waiting {
        not (is_within_a_week(one, today) and is_promised_enough(old free, one))
      }
        and every later in at..needs.size {
          promised_to(free, needs[later].order_id) == promised_to(old free, needs[later].order_id)
        }
        and every choice in kept { loses_nothing_it_needs(choice, old free) }
    }

    invariant all_come_from(kept, old free), every flask in free { (old free).has(flask) }

    is_near = need.day.day_number() - today.day_number() <= promise_days
    if is_near and take_promised(edit free, need) is some(flasks) {
      kept.push(Choice { need, flasks, is_promised: true })
    } else {
      waiting.push(need)
    }
  }

  (kept, waiting)
}

// Moves the order's promised flasks out of the pool, if it settles for them.
fn take_promised(edit pool: List<Stock>, need: Need) -> List<Stock>? {
  claim (result is not none) == is_promised_enough(old pool, need)
  claim if result is none { pool == old pool }
  claim if result is some(taken) {
    will_do(taken, need) and every flask in taken {
      flask.promised_to == need.order_id and flask.reading.litres_on(need.day) > 0
    }
  }

  claim if result is some(taken) {
    are_parts_of(old pool, taken, pool) and has_none_to_spare(taken, need)
  }

  claim if result is some(taken) and not holds_enough(taken, need) {
    will_hold(taken, need.day) == will_hold(promised_to(old pool, need.order_id), need.day)
  }

  claim every other: Int {
    other == need.order_id or promised_to(pool, other) == promised_to(old pool, other)
  }

  var promised = pool.filter(flask => flask.promised_to == need.order_id)
  if not need.settles_for(litres_in(promised, need.day)) { return none }

  pool.retain(flask => flask.promised_to != need.order_id)
  taken = take_flasks(edit promised, need)
  prove every other: Int {
    other == need.order_id or promised_to(pool + promised, other) == promised_to(old pool, other)
  } by {
    if other != need.order_id {
      other_promises_stay(old pool, promised, need.order_id, other)
    }
  }

  pool.append(promised)  // The order can do without these.
  taken
}

proof fn other_promises_stay(pool: [Stock], spare: [Stock], order_id: Int, other: Int) {
  require other != order_id, every flask in spare { flask.promised_to == order_id }

  spec rest = pool.filter(flask => flask.promised_to != order_id)
  claim promised_to(rest + spare, other) == promised_to(pool, other)

  filter_join(rest, spare, flask => flask.promised_to == other)
  filter_none(spare, flask => flask.promised_to == other)
  prove promised_to(rest, other) == promised_to(pool, other)
}

// Serves the needs in turn.
fn share_out(take free: List<Stock>, needs: [Need]) -> List<Choice> {
  proved require every later in 0..needs.size {
    every sooner in 0..later { not goes_before(needs[later], needs[sooner]) }
  }

  claim every id: Int { times_chosen(result, id) <= times_in(old free, id) }
  claim every need: Need { times_served(result, need) == times_asked(needs, need) }
  claim every choice in result { has_no_empty_flask(choice) }
  claim all_come_from(result, old free)
  claim every flask in old free {
    is_chosen(result, flask) or helps_no_short_order(flask, result)
  }

  claim every short in result {
    every other in result { not is_passed_over(short, other) }
  }

  claim every choice in result { has_none_to_spare(choice.flasks, choice.need) }
  claim every choice in result {
    choice.is_promised == holds_enough(choice.flasks, choice.need)
  }

  var choices = List<Choice>()
  for at, need in needs {
    invariant choices.size == at, every done in 0..at { choices[done].need == needs[done] }
    invariant every flask in free { helps_no_short_order(flask, choices) }
    invariant every short in choices {
      every other in choices { not is_passed_over(short, other) }
    }

    invariant every id: Int {
      times_chosen(choices, id) + times_in(free, id) <= times_in(old free, id)
    }

    invariant all_come_from(choices, old free), every flask in free { (old free).has(flask) }
    invariant every flask in old free {
      free.has(flask)
        or is_chosen(choices, flask)
        or every later in at..needs.size { flask.reading.litres_on(needs[later].day) == 0 }
    }

    // A flask that's empty by now is of no use to the later needs either.
    free.retain(flask => flask.reading.litres_on(need.day) > 0)
    choices.push(choose_afresh(edit free, need))
  }

  choices
}

// A new choice is only a promise if it covers the order in full.
fn choose_afresh(edit pool: List<Stock>, need: Need) -> Choice {
  claim result.need == need, result.is_promised == holds_enough(result.flasks, need)
  claim result.is_promised or every flask in pool { flask.reading.litres_on(need.day) == 0 }
  claim has_no_empty_flask(result), has_none_to_spare(result.flasks, need)
  claim are_parts_of(old pool, result.flasks, pool)

  flasks = take_flasks(edit pool, need)
  is_promised = litres_in(flasks, need.day) >= need.lacking
  Choice { need, flasks, is_promised }
}

// Moves flasks out of the pool until they cover the need, or no helium is left for its day.
fn take_flasks(edit pool: List<Stock>, need: Need) -> List<Stock> {
  claim holds_enough(result, need) or will_hold(result, need.day) == will_hold(old pool, need.day)
  claim holds_enough(result, need) or every flask in pool { flask.reading.litres_on(need.day) == 0 }
  claim every flask in result { flask.reading.litres_on(need.day) > 0 }
  claim are_parts_of(old pool, result, pool), has_none_to_spare(result, need)

  var taken = List<Stock>(), lacking: Volume = need.lacking
  while lacking > 0 {
    invariant lacking.units == need.lacking.units - will_hold(taken, need.day)
    invariant will_hold(taken, need.day) + will_hold(pool, need.day)
      == will_hold(old pool, need.day)

    // Only the last flask can be the emptiest, and the order was short before that one.
    invariant lacking <= 0 or every one in taken {
      every left in pool {
        left.reading.litres_on(need.day) <= one.reading.litres_on(need.day)
      }
    }

    at = best_fit(pool, lacking, need.day) else break
    flask = pool.remove(at)
    lacking -= flask.reading.litres_on(need.day)
    taken.push(flask)
  }

  taken
}

// Finds the emptiest flask that's enough, so that fuller ones are kept for larger orders. If none
// is enough it finds the fullest, so that an order takes as few as it can.
fn best_fit(pool: [Stock], lacking: Volume, day: Date) -> Size? {
  claim if result is some(found) { found < pool.size and pool[found].reading.litres_on(day) > 0 }
  claim if result is none and lacking > 0 {
    every flask in pool { flask.reading.litres_on(day) == 0 }
  }

  claim if result is some(found) and pool[found].reading.litres_on(day) < lacking {
    every flask in pool {
      flask.reading.litres_on(day) <= pool[found].reading.litres_on(day)
    }
  }

  at = try pool.find_min_by(flask => {
    litres = flask.reading.litres_on(day)
    if litres >= lacking { (0, litres, flask.flask_id) } else { (1, -litres, flask.flask_id) }
  })

  if pool[at].reading.litres_on(day) > 0 { at } else { none }
}
