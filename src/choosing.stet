// Chooses which flasks go to which orders. It only looks at the values that it's given.
import sql { Row }
import time { Date }
import ./evaporation { Reading }
import ./units { Amount, Level, Volume }

// A flask in the store. It's promised to an order if the last plan covered that order with it.
pub data Stock { flask_id: Int, reading: Reading, promised_to: Int? }
pub Stock is Row

// What an order still lacks, and the day on which its flasks have to hold that.
pub data Need { order_id: Int, litres: Amount, day: Date }
pub Need is Row

pub data Choice { need: Need, flasks: List<Stock> }

pub fn litres_in(flasks: [Stock], day: Date) -> Volume {
  flasks.sum(flask => flask.reading.litres_on(day))
}

pub fn Choice.is_covered(self) -> Bool { litres_in(@flasks, @need.day) >= @need.litres }

spec fn times_in(flasks: [Stock], id: Int) -> Int { flasks.count(flask => flask.flask_id == id) }

spec fn times_chosen(choices: [Choice], id: Int) -> Int {
  choices.sum(choice => times_in(choice.flasks, id))
}

spec fn times_served(choices: [Choice], need: Need) -> Int {
  choices.count(choice => choice.need == need)
}

spec fn times_asked(needs: [Need], need: Need) -> Int { needs.count(each => each == need) }

spec fn has_no_empty_flask(choice: Choice) -> Bool {
  every flask in choice.flasks { flask.reading.litres_on(choice.need.day) > 0 }
}

// Returns a choice for each need. An order keeps the flasks that it was promised, for as long as
// they cover it. The rest go to the soonest need, and then to the oldest order.
pub fn plan(stock: [Stock], needs: [Need]) -> List<Choice> {
  // A flask that's in the store once is chosen at most once, and no other flask is chosen.
  claim every id: Int { times_chosen(result, id) <= times_in(stock, id) }
  claim every need: Need { times_served(result, need) == times_asked(needs, need) }
  claim every choice in result { has_no_empty_flask(choice) }

  var free = copy stock
  (kept, waiting) = keep_promises(edit free, needs)
  kept + share_out(free, waiting.sorted_by(need => (need.day, need.order_id)))
}

// Returns the choices of the orders whose promised flasks still cover them, and the other needs.
fn keep_promises(edit free: List<Stock>, needs: [Need]) -> (List<Choice>, List<Need>) {
  claim every id: Int {
    times_chosen(result.0, id) + times_in(free, id) == times_in(old free, id)
  }

  claim every need: Need {
    times_served(result.0, need) + times_asked(result.1, need) == times_asked(needs, need)
  }

  claim every choice in result.0 { has_no_empty_flask(choice) }

  var kept = List<Choice>(), waiting = List<Need>()
  for at, need in needs {
    invariant every id: Int {
      times_chosen(kept, id) + times_in(free, id) == times_in(old free, id)
    }

    invariant every one: Need {
      times_served(kept, one) + times_asked(waiting, one) == times_asked(needs[..at], one)
    }

    var promised = free.filter(flask => flask.promised_to == need.order_id)
    if litres_in(promised, need.day) < need.litres {
      waiting.push(need)
      continue
    }

    free.retain(flask => flask.promised_to != need.order_id)
    kept.push(Choice { need, flasks: take_flasks(edit promised, need) })
    free.append(promised)  // The order can do without these.
  }

  (kept, waiting)
}

// Serves the needs in turn. They have to be in the order of their days.
fn share_out(take free: List<Stock>, needs: [Need]) -> List<Choice> {
  claim every id: Int { times_chosen(result, id) <= times_in(old free, id) }
  claim every need: Need { times_served(result, need) == times_asked(needs, need) }
  claim every choice in result { has_no_empty_flask(choice) }

  var choices = List<Choice>()
  for need in needs {
    invariant every id: Int {
      times_chosen(choices, id) + times_in(free, id) <= times_in(old free, id)
    }

    // A flask that's empty by now is of no use to the later needs either.
    free.retain(flask => flask.reading.litres_on(need.day) > 0)
    choices.push(Choice { need, flasks: take_flasks(edit free, need) })
  }

  choices
}

// Moves flasks out of the pool until they cover the need, or no helium is left for its day.
fn take_flasks(edit pool: List<Stock>, need: Need) -> List<Stock> {
  claim litres_in(result, need.day) >= need.litres
    or every flask in pool { flask.reading.litres_on(need.day) == 0 }
  claim every flask in result { flask.reading.litres_on(need.day) > 0 }
  claim every id: Int {
    times_in(result, id) + times_in(pool, id) == times_in(old pool, id)
  }

  var taken = List<Stock>(), lacking: Volume = need.litres
  while lacking > 0 {
    invariant lacking == need.litres - taken.sum(flask => flask.reading.litres_on(need.day))

    at = best_fit(pool, lacking, need.day) else break
    flask = pool.remove(at)
    lacking -= flask.reading.litres_on(need.day)
    taken.push(flask)
  }

  taken
}

// Finds the emptiest flask that's enough, so that fuller ones are kept for larger orders. If none
// is enough it finds the fullest, so that an order takes as few as it can.
fn best_fit(pool: [Stock], lacking: Volume, day: Date) -> Size? {
  claim if result is some(found) { found < pool.size and pool[found].reading.litres_on(day) > 0 }
  claim if result is none and lacking > 0 {
    every flask in pool { flask.reading.litres_on(day) == 0 }
  }

  at = try pool.find_min_by(flask => {
    litres = flask.reading.litres_on(day)
    if litres >= lacking { (0, litres, flask.flask_id) } else { (1, -litres, flask.flask_id) }
  })

  if pool[at].reading.litres_on(day) > 0 { at } else { none }
}
