// Takes each action of a history both on the server and in the ledger, and compares the two.
import format
import json { Json }
import time { Date, YearMonth }
import server/scenarios { move_clock, wait }
import ../units { Money, Volume }
import ./lab { add_group, admin, with_server }
import ./ledger { Bill, Flask, Gas, Ledger, Loan, Order, group_ids }

pub type Group = Int where 1 <= it <= 3
pub type Litres = Volume where 0 < it <= 100
pub type Little = Volume where 0 <= it <= 2
pub type Percent = Int where 0 <= it <= 100
pub type Days = Int where 0 <= it <= 20

// Chooses among the records that suit an action. If there are none, the action is skipped.
pub type Pick = Int where 0 <= it < 60

pub type Action =
  | add_flask(litres: Litres, boil_off: Little)
  | fill(flask: Pick, litres: Litres)
  | order(group: Group, litres: Litres, ahead: Days)
  | hand_over(flask: Pick, order: Pick, below_forecast: Little)
  | take_back(loan: Pick, left: Percent)
  | recover(group: Group, litres: Litres)
  | wait(Days)
  | close_oldest(plant_loss: Little)

// What a history has to reach in order to be a fair test.
pub type Case =
  | evaporated_before_handover
  | flask_used_twice_in_a_month
  | flask_refilled
  | gas_brought_forward
  | gas_beyond_use
  | plant_loss_shared
  | flask_overdue

type Run { ledger: Ledger = Ledger {}, reached: Set<Case> = Set() }

// Ends by bringing each flask back and closing each month, so that all that happened is billed.
pub fn play(actions: [Action]) -> Set<Case> {
  var run = Run {}
  with_server(() => {
    for id in group_ids { expect add_group("group {id}") == id }
    for action in actions { run.act(action) }
    for _ in run.ledger.open_loans() { run.act(:take_back(0, 10)) }
    pass_days(31)
    while run.oldest_open_month() < today().year_month() { run.act(:close_oldest(1.01)) }
    run.check_billed_once()
  })

  run.reached
}

fn Run.act(edit self, action: Action) {
  match action {
    :add_flask(litres, boil_off) => @add_flask(litres, boil_off)
    :fill(flask, litres) => @fill(pick(@ledger.in_store(), flask) else return, litres)
    :order(group, litres, ahead) => @order(group, litres, ahead)
    :hand_over(flask, order, below_forecast) => @hand_over(
      pick(@ledger.in_store().filter(each => each.litres > 0), flask) else return,
      pick(@ledger.open_orders(), order) else return,
      below_forecast,
    )
    :take_back(loan, left) => @take_back(pick(@ledger.open_loans(), loan) else return, left)
    :recover(group, litres) => @recover(group, litres)
    :wait(days) => pass_days(days)
    :close_oldest(plant_loss) => @close(@oldest_open_month(), plant_loss)
  }
}

fn pick<T: Copy>(items: [T], at: Pick) -> T? {
  if items.is_empty() { none } else { items[at % items.size] }
}

fn today() -> Date { time.date(Clock.now()) }
fn plus(day: Date, days: Int) -> Date { day.plus_days(days) else panic("it's near today") }

fn pass_days(days: Int) { move_clock(24h * days) }

// ## Flasks, orders and gas

fn Run.add_flask(edit self, litres: Volume, boil_off_per_day: Volume) {
  body = json.object().put("label", "{@ledger.flasks.size}").put("capacity", 100)
  id = admin()
    .post("/flasks", body.put("litres", litres).put("boil_off_per_day", boil_off_per_day).finish())
    .int_at("id")
  @ledger.flasks.push(Flask { id, litres, measured_on: today(), boil_off_per_day })
}

fn Run.fill(edit self, flask: Flask, litres: Volume) {
  expect lab.fill(flask.id, litres).status() == 201
  @ledger.measure(flask.id, litres, today())
  if @ledger.loans.any(loan => loan.flask_id == flask.id) { @reached.add(:flask_refilled) }
}

fn Run.order(edit self, group_id: Int, litres: Volume, ahead: Days) {
  needed_on = plus(today(), ahead)
  body = json.object().put("group_id", group_id).put("litres", litres).put("needed_on", needed_on)
  id = admin().post("/orders", body.finish()).int_at("id")
  @ledger.orders.push(Order { id, group_id, litres, needed_on })
}

fn Run.hand_over(edit self, flask: Flask, order: Order, below_forecast: Volume) {
  day = today()
  litres = max(flask.holds_on(day) - below_forecast, 0.01)
  body = json.object().put("order_id", order.id).put("litres", litres).put("reassign", true)
  reply = admin().post("/flasks/{flask.id}/handover", body.finish())

  @ledger.measure(flask.id, litres, day)
  @ledger.loans.push(Loan {
    id: reply.int_at("id"),
    flask_id: flask.id,
    order_id: order.id,
    group_id: order.group_id,
    litres_out: litres,
    handed_on: day,
    due_on: plus(day, 14),
  })

  if litres < flask.holds_on(day) < flask.litres { @reached.add(:evaporated_before_handover) }
}

fn Run.take_back(edit self, loan: Loan, left: Percent) {
  (day, litres) = (today(), Volume.units(loan.litres_out.units * left / 100))
  reply = lab.take_back(loan.flask_id, litres)

  returned = Loan { ..loan, litres_back: litres, returned_on: day }
  expect json.decode<Loan>(reply.body) == returned
  @ledger.replace_loan(returned)
  @ledger.measure(loan.flask_id, litres, day)
}

fn Run.recover(edit self, group_id: Int, litres: Volume) {
  id = lab.recover(group_id, litres).int_at("id")
  @ledger.gas.push(Gas { id, group_id, litres, recovered_on: today() })
}

// ## Months

data FullBill is Json { lines: format.Flat<Bill>, plant_loss_share: Money, total: Money }
data Overdue is Json { delivery_id: Int }
data Statement is Json { total: Money, bills: List<FullBill>, overdue: List<Overdue> }
data Page<T> { items: List<T> }

Page<T: Json> is Json

fn Run.oldest_open_month(self) -> YearMonth {
  last = @ledger.last_closed else return YearMonth { year: 2027, month: 3 }
  last.plus_months(1) else panic("it's near today")
}

fn Run.close(edit self, month: YearMonth, plant_loss: Volume) {
  if month.last_day() >= today() { return }
  loans = @ledger.unbilled_loans(month.last_day())
  loss: Volume = if loans.any(loan => loan.litres_back != loan.litres_out) { plant_loss } else { 0 }

  // The prices change each month, and most costs have to be rounded.
  recovered_price = Money.units(417 + month.month)
  lost_price = Money.units(2903 + 7 * month.month)
  terms = json.object().put("recovered_price", recovered_price).put("lost_price", lost_price)
  reply = admin().post("/months/{month}/close", terms.put("plant_loss_litres", loss).finish())
  expect reply.status() == 201

  statement = json.decode<Statement>(reply.body)
  bills = @ledger.close(month, recovered_price, lost_price)
  expect statement.bills.map(bill => bill.lines.value) == bills
  check_totals(statement, ledger.cost(loss, lost_price))
  expect statement.overdue.map(flask => flask.delivery_id).sorted()
    == @ledger.overdue(month).map(loan => loan.id)

  if Set.of(loans.map(loan => loan.flask_id)).size < loans.size {
    @reached.add(:flask_used_twice_in_a_month)
  }

  for bill in bills {
    if bill.litres_credited > bill.gas_recovered { @reached.add(:gas_brought_forward) }
    if bill.gas_recovered > bill.litres_credited + bill.gas_carried_forward {
      @reached.add(:gas_beyond_use)
    }
  }

  if statement.bills.count(bill => bill.plant_loss_share > 0) > 1 {
    @reached.add(:plant_loss_shared)
  }

  if not statement.overdue.is_empty() { @reached.add(:flask_overdue) }
}

fn used(bill: Bill) -> Int { (bill.litres_taken - bill.litres_returned).units }

fn check_totals(statement: Statement, plant_loss_cost: Money) {
  all_used = statement.bills.sum(bill => used(bill.lines.value))
  for bill in statement.bills {
    (lines, share) = (bill.lines.value, bill.plant_loss_share)
    expect (share.units * all_used - plant_loss_cost.units * used(lines)).abs() < max(all_used, 1)
    expect share >= 0 and bill.total == lines.helium_charge - lines.recovery_credit + share
  }

  expect statement.bills.sum(bill => bill.plant_loss_share) == plant_loss_cost
  expect statement.bills.sum(bill => bill.total) == statement.total
}

// Over all the months, each group is billed for just what it was handed and what it brought back.
fn Run.check_billed_once(self) {
  for group_id in group_ids {
    bills = json.decode<Page<Bill>>(admin().get("/bills?group_id={group_id}").body).items
    loans = @ledger.loans.filter(loan => loan.group_id == group_id)
    gas = @ledger.gas.filter(each => each.group_id == group_id).sum(each => each.litres)
    expect bills.sum(bill => bill.litres_taken) == loans.sum(loan => loan.litres_out)
    expect bills.sum(bill => bill.litres_returned) == loans.sum(loan => loan.litres_back else 0)
    expect bills.sum(bill => bill.gas_recovered) == gas
    expect bills.sum(bill => bill.litres_credited) <= gas
  }
}
