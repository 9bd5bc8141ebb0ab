// Chooses which flasks go to which orders. It only looks at the values that it's given.
import sql { Row }
import time { Date }
import ./evaporation { Reading }
import ./units { Amount, Level, Volume }

// A flask in the store. It's promised to an order if the last plan covered that order with it.
pub data Stock { flask_id: Int, reading: Reading, promised_to: Int? }
pub Stock is Row

// What an order still lacks, and the day on which its flasks have to hold that.
pub data Need { order_id: Int, litres: Amount, day: Date }
pub Need is Row

pub data Choice { need: Need, flasks: List<Stock> }

pub fn litres_in(flasks: [Stock], day: Date) -> Volume {
  flasks.sum(flask => flask.reading.litres_on(day))
}

pub fn Choice.is_covered(self) -> Bool { litres_in(@flasks, @need.day) >= @need.litres }

// Returns a choice for each need. An order keeps the flasks that it was promised, for as long as
// they cover it. The rest go to the soonest need, and then to the oldest order.
pub fn plan(take stock: List<Stock>, needs: [Need]) -> List<Choice> {
  var free = stock, choices = List<Choice>(), waiting = List<Need>()
  for need in needs {
    var promised = free.filter(flask => flask.promised_to == need.order_id)
    if litres_in(promised, need.day) < need.litres {
      waiting.push(need)
      continue
    }

    free.retain(flask => flask.promised_to != need.order_id)
    choices.push(Choice { need, flasks: take_flasks(edit promised, need) })
    free.append(promised)  // It no longer needs these.
  }

  waiting.sort_by(need => (need.day, need.order_id))
  for need in waiting {
    // A flask that's empty by now is of no use to the later needs either.
    free.retain(flask => flask.reading.litres_on(need.day) > 0)
    choices.push(Choice { need, flasks: take_flasks(edit free, need) })
  }

  choices
}

// Moves flasks out of the pool until they cover the need, or no helium is left for its day.
fn take_flasks(edit pool: List<Stock>, need: Need) -> List<Stock> {
  var taken = List<Stock>(), lacking: Volume = need.litres
  while lacking > 0 {
    at = best_fit(pool, lacking, need.day) else break
    flask = pool.remove(at)
    lacking -= flask.reading.litres_on(need.day)
    taken.push(flask)
  }

  taken
}

// Finds the emptiest flask that's enough, so that fuller ones are kept for larger orders. If none
// is enough it finds the fullest, so that an order takes as few as it can.
fn best_fit(pool: [Stock], lacking: Volume, day: Date) -> Size? {
  at = try pool.find_min_by(flask => {
    litres = flask.reading.litres_on(day)
    if litres >= lacking { (0, litres, flask.flask_id) } else { (1, -litres, flask.flask_id) }
  })

  if pool[at].reading.litres_on(day) > 0 { at } else { none }
}
