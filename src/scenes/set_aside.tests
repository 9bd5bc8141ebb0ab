// Checks the flasks that the server has set aside against the ledger. It doesn't plan: any choice
// that keeps the rules will do.
import json { Json }
import time { Date }
import ../units { Volume }
import ./ledger { Flask, Ledger }

pub data ShownOrder {
  id: Int,
  status: Text,
  delivered: Volume,
  shortfall: Volume,
  flasks: List<ShownFlask>,
}

pub data ShownFlask { id: Int, expected_litres: Volume }
pub ShownOrder is Json

// An open order and its flasks, with the ledger's figures for both.
pub data Holding {
  order_id: Int,
  ordered: Volume,
  lacking: Volume,
  day: Date,
  flasks: List<Flask>,
  is_promised: Bool = false,
}

fn Holding.total(self) -> Volume { @flasks.sum(flask => flask.holds_on(@day)) }
pub fn Holding.is_covered(self) -> Bool { @total() >= @lacking }
pub fn Holding.has(self, flask_id: Int) -> Bool { @flasks.any(flask => flask.id == flask_id) }

pub fn Holding.goes_before(self, other: Holding) -> Bool {
  (@day, @order_id) < (other.day, other.order_id)
}

pub fn Holding.is_far_off(self, today: Date) -> Bool { time.days_between(today, @day) > 7 }

// Whether the order has a handover, and its flasks leave a gap of at most 2%.
fn Holding.is_nearly_covered(self) -> Bool {
  @lacking < @ordered and (@lacking - @total()) * 50 <= @ordered
}

// Whether the order is near, and was promised flasks before this action that would still do.
fn Holding.has_promise(self, before: [Holding], store: [Flask], today: Date) -> Bool {
  if @is_far_off(today) { return false }
  last = before.first_where(each => each.order_id == @order_id) else return false
  kept = Holding { ..self, flasks: store.filter(flask => last.has(flask.id)) }
  last.is_promised and (kept.is_covered() or kept.is_nearly_covered())
}

// `before` is what this returned for the last action.
pub fn check_orders(
  shown: [ShownOrder],
  books: Ledger,
  today: Date,
  before: [Holding],
) -> List<Holding> {
  expect shown.map(order => order.id).sorted() == books.orders.map(order => order.id)
  chosen = shown.flat_map(order => order.flasks.map(flask => flask.id))
  expect Set.of(chosen).size == chosen.size

  store = books.in_store()
  holdings = shown.filter_map(order => check_order(order, books, store, today))
  for held in holdings {
    if held.has_promise(before, store, today) {
      last = before.first_where(each => each.order_id == held.order_id) else panic("it's promised")
      useful = store.filter(flask => last.has(flask.id) and flask.holds_on(held.day) > 0)
      expect held.flasks.all(flask => last.has(flask.id))
      expect held.is_covered() or held.flasks == useful
      continue
    }

    if held.is_covered() { continue }

    // Each flask that would help is with this order, one that goes first, or one that's promised
    // it.
    for flask in store.filter(each => each.holds_on(held.day) > 0) {
      holder = holdings.first_where(other => other.has(flask.id))
      expect holder is some(other)
        and (not held.goes_before(other) or other.has_promise(before, store, today))
    }
  }

  holdings.map(held => {
    Holding { ..held, is_promised: held.is_covered() or held.has_promise(before, store, today) }
  })
}

// Returns none if the order isn't to be planned for.
fn check_order(shown: ShownOrder, books: Ledger, store: [Flask], today: Date) -> Holding? {
  order = books.order(shown.id)
  expect shown.delivered == books.delivered(order) and shown.status == books.status(order)
  if shown.status != "open" {
    expect shown.flasks.is_empty() and shown.shortfall == 0
    return none
  }

  lacking = order.litres - books.delivered(order)
  if books.is_nearly_delivered(order) {
    expect shown.flasks.is_empty() and shown.shortfall == lacking
    return none
  }

  held = Holding {
    order_id: order.id,
    ordered: order.litres,
    lacking,
    day: max(order.needed_on, today),
    flasks: store.filter(flask => shown.flasks.any(each => each.id == flask.id)),
  }

  expect shown.flasks == held.flasks.map(flask => ShownFlask {
    id: flask.id,
    expected_litres: flask.holds_on(held.day),
  })

  expect shown.shortfall == max(held.lacking - held.total(), 0)

  // It needs each of its flasks.
  for flask in shown.flasks {
    expect flask.expected_litres > 0 and held.total() - flask.expected_litres < held.lacking
  }

  held
}
