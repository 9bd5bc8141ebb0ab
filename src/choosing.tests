fn day(number: Int) -> Date { Date.from_day_number(20_000 + number) }

fn flask(flask_id: Int, litres: Level, boil_off: Level = 1, promised_to: Int? = none) -> Stock {
  reading = Reading { litres, measured_on: day(0), boil_off_per_day: boil_off }
  Stock { flask_id, reading, promised_to }
}

fn need(order_id: Int, lacking: Amount, days_ahead: Int, delivered: Litres = 0) -> Need {
  Need { order_id, lacking, day: day(days_ahead), delivered }
}

// Returns the ids of each need's flasks.
fn flask_ids(choices: [Choice]) -> List<List<Int>> {
  by_order = choices.sorted_by(choice => choice.need.order_id)
  by_order.map(choice => choice.flasks.map(each => each.flask_id))
}

fn chosen(stock: List<Stock>, needs: List<Need>) -> List<List<Int>> {
  flask_ids(plan(stock, needs, day(0)))
}

test "an order gets the emptiest flask that will still hold enough on its day" {
  stock: List<Stock> = [flask(1, 200), flask(2, 105), flask(3, 110, boil_off: 3)]
  expect chosen(stock, [need(1, 100, 0)]) == [[2]]
  expect chosen(stock, [need(1, 100, 3)]) == [[3]]
  expect chosen(stock, [need(1, 100, 5)]) == [[2]]
  expect chosen(stock, [need(1, 100, 6)]) == [[1]]
}

test "a large order takes several flasks, and a far one takes none that will be empty" {
  stock: List<Stock> = [flask(1, 30), flask(2, 100), flask(3, 60)]
  expect chosen(stock, [need(1, 120, 0)]) == [[2, 1]]
  expect chosen(stock, [need(1, 500, 30)]) == [[2, 3]]
  expect chosen(stock, [need(1, 1, 1_000_000)]) == [[]]
  expect chosen([], [need(1, 1, 0)]) == [[]]
}

test "the soonest need goes first, and then the oldest order" {
  expect chosen([flask(1, 100)], [need(1, 50, 9), need(2, 50, 2)]) == [[], [1]]
  expect chosen([flask(1, 100)], [need(2, 50, 2), need(1, 50, 2)]) == [[1], []]
}

test "a promise is kept while it covers its order" {
  stock: List<Stock> = [flask(1, 100, promised_to: 1)]
  expect chosen(stock, [need(1, 93, 7), need(2, 50, 2)]) == [[1], []]
  expect chosen(stock, [need(1, 94, 7), need(2, 50, 2)]) == [[], [1]]
  expect chosen(stock, [need(2, 50, 2)]) == [[1]]
}

test "a promise for more than a week ahead doesn't bind" {
  stock: List<Stock> = [flask(1, 100, promised_to: 1)]
  expect chosen(stock, [need(1, 50, 8), need(2, 50, 2)]) == [[], [1]]
  expect chosen(stock + [flask(2, 60)], [need(1, 50, 8)]) == [[2]]
}

test "after a handover, a promise is kept while it reaches 98% of the order, without rounding" {
  stock: List<Stock> = [flask(1, 100, boil_off: 0, promised_to: 1)]
  sooner = need(2, 50, 1)
  expect chosen(stock, [need(1, 104, 7, delivered: 96), sooner]) == [[1], []]
  expect chosen(stock, [need(1, 104, 7, delivered: 95.99), sooner]) == [[], [1]]
  expect chosen(stock, [need(1, 104, 8, delivered: 96), sooner]) == [[], [1]]
  expect chosen(stock, [need(1, 100.01, 7), sooner]) == [[], [1]]
}

test "such an order gives up only a flask that will be empty, or that it's fully covered without" {
  stock: List<Stock> = [flask(1, 100, boil_off: 0, promised_to: 1), flask(2, 2, promised_to: 1)]
  expect chosen(stock, [need(1, 101, 1, delivered: 99)]) == [[1, 2]]
  expect chosen(stock, [need(1, 101, 2, delivered: 99)]) == [[1]]
  expect chosen(stock, [need(1, 100, 1, delivered: 100)]) == [[1]]
}

// Small numbers make for ties and for contention.
type Few = Int where 0 <= it <= 4
type Dozen = Int where 0 <= it <= 12

test "any plan is sound, thrifty and keeps its promises" (
  flasks: List<(Dozen, Few, Few?)>,
  orders: List<(Dozen, Few, Few)>,
  days_early: Dozen,
) {
  var stock = List<Stock>(), needs = List<Need>()
  for id, (litres, boil_off, promised_to) in flasks {
    stock.push(flask(id, Volume(litres), Volume(boil_off), promised_to.map(order => Int(order))))
  }

  for id, (litres, days_ahead, handed) in orders {
    needs.push(need(id, Volume(litres + 1), days_ahead, Volume(45 * handed)))
  }

  today = day(-days_early)
  choices = plan(stock, needs, today)
  expect choices.map(choice => choice.need).sorted_by(each => each.order_id) == needs
  taken = choices.flat_map(choice => choice.flasks.map(each => each.flask_id))
  expect Set.of(taken).size == taken.size

  for choice in choices {
    (wanted, days_ahead, handed) = orders[choice.need.order_id]
    will_hold = flasks.map(((litres, boil_off, _)) => max(litres - boil_off * days_ahead, 0))
    total = choice.flasks.sum(each => will_hold[each.flask_id])
    promised = stock.filter(each => each.promised_to == choice.need.order_id)
    in_promise = promised.sum(each => will_hold[each.flask_id])
    allowed_gap = if handed > 0 { (45 * handed + wanted + 1) / 50 } else { 0 }
    promise_stands = days_early + days_ahead <= 7 and in_promise + allowed_gap > wanted
    expect choice.is_promised == (total > wanted or promise_stands)

    // It needs each of its flasks, and only lacks a promise if no idle flask would help.
    expect choice.flasks.all(each => will_hold[each.flask_id] > 0)
    expect choice.flasks.all(each => total - will_hold[each.flask_id] <= wanted)
    idle = stock.filter(each => not taken.has(each.flask_id))
    expect choice.is_promised or idle.all(each => will_hold[each.flask_id] == 0)

    if promise_stands {
      expect total > wanted or total == in_promise
      expect choice.flasks.all(each => promised.has(each))
    }
  }

  // The orders that are further off choose as if they had been promised nothing.
  far = needs.filter(each => time.days_between(today, each.day) > 7)
  var lapsed = copy stock
  for edit each in lapsed {
    if far.any(one => each.promised_to == one.order_id) { each.promised_to = none }
  }

  expect flask_ids(plan(lapsed, needs, today)) == flask_ids(choices)
}
