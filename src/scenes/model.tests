// Runs generated histories through the server and through a plain ledger in whole litres, and
// compares the bills.
import keys
import time { YearMonth }
import server/scenarios { Reply }
import ../units { Money, Volume }
import ./lab { add_group, close, deliver, recover, skip_days, take_back, with_server }

with scenarios, keys.Keys, keys.KeyChecks = lab.fake_keys()

type Group = Int where 1 <= it <= 2
type Litres = Int where 1 <= it <= 100
type Percent = Int where 0 <= it <= 100

type Action = deliver(Group, Litres) | return_oldest(Percent) | recover(Group, Litres) | wait

data Loan { flask_id: Int, group: Group, litres: Int, due: Moment }

// A group's open month.
data Tab { used: Int = 0, gas: Int = 0 }

type Ledger { loans: List<Loan> = [], tabs: [Tab; 2] = [Tab {}; 2], flasks: Int = 0 }

fn this_month() -> YearMonth { time.date(Clock.now()).year_month() }

fn Ledger.act(edit self, action: Action) {
  match action {
    :deliver(group, litres) => {
      @flasks += 1
      flask_id = deliver(group, "{@flasks}", Volume(litres))
      @loans.push(Loan { flask_id, group, litres, due: Clock.now() + 24h * 14 })
    }
    :return_oldest(percent) => if not @loans.is_empty() {
      loan = @loans.remove(0)
      left = loan.litres * percent / 100
      expect take_back(loan.flask_id, Volume(left)).status() == 200
      @tabs[loan.group - 1].used += loan.litres - left
    }
    :recover(group, litres) => {
      expect recover(group, Volume(litres)).status() == 201
      @tabs[group - 1].gas += litres
    }
    :wait => {
      month = this_month()
      skip_days(17)
      if this_month() != month { @close_month(month) }
    }
  }
}

fn cents(reply: Reply, path: Str) -> Int {
  (Money.read(reply.json_at(path)) else panic("it's an amount")).units
}

fn Ledger.close_month(edit self, month: YearMonth) {
  all_used = @tabs.sum(tab => tab.used)
  loss_cents = if all_used > 0 { 21_210 } else { 0 }
  closed = close("{month}", plant_loss: if all_used > 0 { 7.07 } else { 0 })
  expect closed.int_at("overdue.size")
    == @loans.count(loan => time.date(loan.due) <= month.last_day())

  var billed = [0, 0]
  for i in 0..closed.int_at("bills.size") {
    billed[closed.int_at("bills.{i}.group_id") - 1] += cents(closed, "bills.{i}.total")
  }

  var shared = 0
  for i, tab in copy @tabs {
    recovered = min(tab.gas, tab.used)
    share = billed[i] - recovered * 400 - (tab.used - recovered) * 3000
    expect (share * all_used - loss_cents * tab.used).abs() < max(all_used, 1) and share >= 0
    shared += share

    still_out = @loans.filter(loan => loan.group == i + 1).sum(loan => loan.litres)
    @tabs[i] = Tab { gas: min(tab.gas - recovered, still_out) }
  }

  expect shared == loss_cents and cents(closed, "total") == billed.sum()
}

fn play(actions: [Action]) {
  with_server(() => {
    _ = (add_group("Optics"), add_group("Magnets"))
    var ledger = Ledger {}
    for action in actions { ledger.act(action) }
    for _ in 0..2 { ledger.act(:wait) }
  })
}

type Actions = List<Action> where it.size <= 20

test "the bills agree with a plain ledger" (actions: Actions) {
  set_time_limit(5m)
  play(actions)
}

test "gas is carried over several months, and credited once" {
  play([
    :deliver(1, 100),
    :deliver(2, 30),
    :deliver(1, 50),
    :recover(1, 90),
    :recover(1, 90),
    :wait,
    :wait,
    :wait,
    :wait,
    :return_oldest(20),
    :return_oldest(0),
    :wait,
    :wait,
    :return_oldest(50),
    :wait,
    :wait,
    :deliver(1, 10),
    :return_oldest(0),
  ])
}
