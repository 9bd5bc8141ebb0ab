// Takes each action of a history both on the server and in the ledger, and compares the two.
import format
import json { Json }
import time { Date, YearMonth }
import server/scenarios { Reply, move_clock, wait }
import ../units { Money, Volume }
import ./hard_cases { Case }
import ./lab { AmountUpTo100, add_group, admin, with_server }
import ./ledger { Bill, Creditable, Flask, Gas, Ledger, Loan, Order, group_ids }
import ./set_aside { Holding, ShownOrder }

pub type Group = Int where 1 <= it <= 3
pub type Little = Volume where 0 <= it <= 2
pub type Percent = Int where 0 <= it <= 100
pub type Days = Int where 0 <= it <= 20
pub type DaysOff = Int where -40 <= it <= 40

// Chooses among the records that suit an action. If there are none, the action is skipped.
pub type Pick = Int where 0 <= it < 60

// The level that a technician enters at a handover. A flask's tag has its last measurement.
pub type Entered = below_forecast(Little) | above_forecast(Little) | from_tag | above_tag

pub type Action =
  | add_flask(litres: AmountUpTo100, boil_off: Little)
  | fill(flask: Pick, litres: AmountUpTo100, ago: Days)
  | set_boil_off(flask: Pick, litres: Little)
  | order(group: Group, litres: AmountUpTo100, ahead: Days)
  | cancel(Pick)
  // This hands over a flask that's set aside for the order, and the next hands over any.
  | collect(order: Pick, below_forecast: Little)
  | hand_over(flask: Pick, order: Pick, level: Entered, remeasured: Bool, ago: Days)
  | take_back(loan: Pick, left: Percent, ago: Days)
  | correct_out(loan: Pick, litres: AmountUpTo100)
  | correct_back(loan: Pick, left: Percent)
  // This corrects the leftover of an unbilled loan whose flask has been measured again.
  | correct_earlier(loan: Pick, left: Percent, remeasured: Bool)
  // This corrects a handover so that its order has just 98% of its litres, or just under.
  | correct_to_nearly_all(loan: Pick, is_under: Bool)
  // This changes the due day of a flask that's still out, and the next tries any.
  | set_due(loan: Pick, from_today: DaysOff)
  | set_any_due(loan: Pick, from_today: DaysOff)
  // This undoes a handover whose flask is still out, and the next tries any.
  | undo_handover(Pick)
  | undo_any_handover(Pick)
  | undo_return(Pick)
  // This enters a return for a flask that's still with its group, and then undoes it.
  | return_by_mistake(loan: Pick, left: Percent)
  | recover(group: Group, litres: AmountUpTo100, ago: Days)
  | delete_gas(Pick)
  | wait(Days)
  | close_oldest(plant_loss: Little)
  | close_last_month(plant_loss: Little)

type Run {
  ledger: Ledger = Ledger {},
  statements: List<(YearMonth, Text)> = [],  // What each closing replied.
  holdings: List<Holding> = [],              // The open orders, as they were after the last action.
  reached: Set<Case> = Set(),
}

fn Run.note(edit self, cases: [Case]) { @reached.extend(cases) }

// Ends by bringing each flask back and closing each month, so that all that happened is billed.
pub fn play(actions: [Action]) -> Set<Case> {
  var run = Run {}
  with_server(() => {
    for id in group_ids { expect add_group("group {id}") == id }
    for action in actions {
      run.act(action)
      run.check_levels()
      run.check_overdue()
      run.check_creditable()
      run.check_orders(action)
    }

    for _ in run.ledger.open_loans() { run.act(:take_back(0, 10, 0)) }
    pass_days(31)
    while run.oldest_open_month() < today().year_month() { run.act(:close_oldest(1.01)) }
    run.check_billed_once()
    for id in group_ids { check_credited_once(id) }
    run.check_closed_months()
  })

  run.reached
}

fn Run.act(edit self, action: Action) {
  match action {
    :add_flask(litres, boil_off) => @add_flask(litres, boil_off)
    :fill(flask, litres, ago) => {
      @fill(pick(@ledger.in_store(), flask) else return, litres, days_ago(ago))
    }
    :set_boil_off(flask, litres) => @set_boil_off(pick(@ledger.flasks, flask) else return, litres)
    :order(group, litres, ahead) => @order(group, litres, ahead)
    :cancel(order) => @cancel(pick(@ledger.open_orders(), order) else return)
    :collect(order, little) => {
      held = pick(@holdings.filter(each => not each.flasks.is_empty()), order) else return
      @hand_over(
        held.flasks[0],
        @ledger.order(held.order_id),
        :below_forecast(little),
        false,
        today(),
      )
    }
    :hand_over(flask, order, level, remeasured, ago) => @hand_over(
      pick(@ledger.in_store().filter(each => each.litres > 0), flask) else return,
      pick(@ledger.open_orders(), order) else return,
      level,
      remeasured,
      days_ago(ago),
    )
    :take_back(loan, left, ago) => {
      @take_back(pick(@ledger.open_loans(), loan) else return, left, days_ago(ago))
    }
    :correct_out(loan, litres) =>
      @correct(pick_recent(@ledger.loans, loan) else return, litres, none)
    :correct_back(at, left) => {
      loan = pick_recent(@ledger.loans, at) else return
      @correct(loan, none, part_of(loan.litres_out, left))
    }
    :correct_earlier(at, left, remeasured) => {
      unbilled = @ledger.unbilled_loans(today())
      loan = pick(unbilled.filter(each => @ledger.is_measured_since(each)), at) else return
      @correct(loan, none, part_of(loan.litres_out, left), remeasured)
    }
    :correct_to_nearly_all(at, is_under) => {
      loan = pick_recent(@ledger.loans, at) else return
      order = @ledger.order(loan.order_id)
      total = Volume.units((order.litres.units * 98).ceil_div(100) - if is_under { 1 } else { 0 })
      litres = loan.litres_out + total - @ledger.delivered(order)
      if litres > 0 { @correct(loan, litres, none) }
    }
    :set_due(loan, days) => {
      @set_due(pick(@ledger.open_loans(), loan) else return, plus(today(), days))
    }
    :set_any_due(loan, days) => {
      @set_due(pick_recent(@ledger.loans, loan) else return, plus(today(), days))
    }
    :undo_handover(loan) => @undo_handover(pick(@ledger.open_loans(), loan) else return)
    :undo_any_handover(loan) => @undo_handover(pick_recent(@ledger.loans, loan) else return)
    :undo_return(loan) => @undo_return(pick_recent(@ledger.loans, loan) else return)
    :return_by_mistake(loan, left) => {
      @return_by_mistake(pick(@ledger.open_loans(), loan) else return, left)
    }
    :recover(group, litres, ago) => @recover(group, litres, days_ago(ago))
    :delete_gas(gas) => @delete_gas(pick(@ledger.gas, gas) else return)
    :wait(days) => pass_days(days)
    :close_oldest(plant_loss) => @close(@oldest_open_month(), plant_loss)
    :close_last_month(plant_loss) => @close(days_ago(today().day).year_month(), plant_loss)
  }
}

fn pick<T: Copy>(items: [T], at: Pick) -> T? {
  if items.is_empty() { none } else { items[at % items.size] }
}

fn pick_recent<T: Copy>(items: [T], at: Pick) -> T? { pick(items.last_items(6), at) }
fn part_of(litres: Volume, part: Percent) -> Volume { Volume.units(litres.units * part / 100) }

fn today() -> Date { time.date(Clock.now()) }
fn plus(day: Date, days: Int) -> Date { day.plus_days(days) else panic("it's near today") }
fn days_ago(days: Int) -> Date { plus(today(), -days) }

fn pass_days(days: Int) {
  move_clock(24h * days)
  wait(15s)  // The hourly plan is now due, and runs within this time.
}

// A refusal's code, and whether the ledger has that reason to refuse.
type Objection = (Text, Bool)

// The server has to accept a request unless there's an objection, and then has to name one.
fn Run.is_accepted(edit self, reply: Reply, objections: [Objection]) -> Bool {
  codes = objections.filter(((_, applies)) => applies).map(((code, _)) => code)
  if codes.is_empty() {
    expect 200 <= reply.status() < 300
    return true
  }

  named = reply.text_at("code")
  expect codes.has(named) and reply.status() == if named == "due_too_soon" { 400 } else { 409 }
  if codes == ["month_closed"] { @reached.add(:refused_in_closed_month) }
  if codes == ["earlier_month_open"] { @reached.add(:closing_out_of_turn) }
  false
}

fn Run.closed(self, day: Date) -> Objection { ("month_closed", @ledger.is_closed(day)) }

fn measured_since(flask: Flask, day: Date) -> Objection {
  ("out_of_order", day < flask.measured_on)
}

// ## Flasks, orders and gas

fn Run.add_flask(edit self, litres: Volume, boil_off_per_day: Volume) {
  body = json.object().put("label", "{@ledger.flasks.size}").put("capacity", 100)
  id = admin()
    .post("/flasks", body.put("litres", litres).put("boil_off_per_day", boil_off_per_day).finish())
    .int_at("id")
  @ledger.flasks.push(Flask { id, litres, measured_on: today(), boil_off_per_day })
  @ledger.measure(id, litres, today(), loan_id: none)
}

fn Run.fill(edit self, flask: Flask, litres: Volume, day: Date) {
  body = json.object().put("litres", litres).put("filled_on", day)
  reply = admin().post("/flasks/{flask.id}/fills", body.finish())
  if not @is_accepted(reply, [measured_since(flask, day)]) { return }

  @ledger.measure(flask.id, litres, day, loan_id: none)
  if @ledger.loans.any(loan => loan.flask_id == flask.id) { @reached.add(:flask_refilled) }
}

fn Run.set_boil_off(edit self, flask: Flask, litres: Volume) {
  body = json.object().put("boil_off_per_day", litres).finish()
  expect admin().patch("/flasks/{flask.id}", body).status() == 200
  for edit each in @ledger.flasks {
    if each.id == flask.id { each.boil_off_per_day = litres }
  }
}

fn Run.order(edit self, group_id: Int, litres: Volume, ahead: Days) {
  needed_on = plus(today(), ahead)
  body = json.object().put("group_id", group_id).put("litres", litres).put("needed_on", needed_on)
  id = admin().post("/orders", body.finish()).int_at("id")
  @ledger.orders.push(Order { id, group_id, litres, needed_on })
}

fn Run.cancel(edit self, order: Order) {
  expect admin().post("/orders/{order.id}/cancel", "").status() == 200
  for edit each in @ledger.orders {
    if each.id == order.id { each.is_cancelled = true }
  }
}

fn Run.hand_over(
  edit self,
  flask: Flask,
  order: Order,
  level: Entered,
  remeasured: Bool,
  day: Date,
) {
  forecast = flask.holds_on(day)
  litres: Volume = match level {
    :below_forecast(little) => max(forecast - little, 0.01)
    :above_forecast(little) => forecast + max(little, 0.01)
    :from_tag => flask.litres
    :above_tag => flask.litres + 0.01
  }

  reassign = @holdings.any(held => held.has(flask.id) and held.order_id != order.id)
  body = json.object().put("order_id", order.id).put("litres", litres).put("handed_on", day)
  reply = admin().post(
    "/flasks/{flask.id}/handover",
    body.put("reassign", reassign).put("remeasured", remeasured).finish(),
  )

  objections: List<Objection> = [
    @closed(day),
    measured_since(flask, day),
    ("level_rose", litres > flask.litres),
    ("above_forecast", forecast < litres <= flask.litres and not remeasured),
  ]

  if not @is_accepted(reply, objections) {
    if reply.text_at("code") == "above_forecast" { @reached.add(:handover_above_forecast) }
    return
  }

  id = reply.int_at("id")
  @ledger.measure(flask.id, litres, day, id)
  @ledger.loans.push(Loan {
    id,
    flask_id: flask.id,
    order_id: order.id,
    group_id: order.group_id,
    litres_out: litres,
    handed_on: day,
    due_on: plus(day, 14),
  })

  if litres > forecast { @reached.add(:remeasured_above_forecast) }
  if reassign { @reached.add(:flask_reassigned) }
  if litres < forecast < flask.litres { @reached.add(:evaporated_before_handover) }
}

fn Run.take_back(edit self, loan: Loan, left: Percent, day: Date) {
  litres = part_of(loan.litres_out, left)
  body = json.object().put("litres", litres).put("returned_on", day)
  reply = admin().post("/flasks/{loan.flask_id}/return", body.finish())
  flask = @ledger.flask(loan.flask_id)
  if not @is_accepted(reply, [@closed(day), measured_since(flask, day)]) { return }

  returned = Loan { ..loan, litres_back: litres, returned_on: day }
  expect json.decode<Loan>(reply.body) == returned
  @ledger.replace_loan(returned)
  @ledger.measure(loan.flask_id, litres, day, loan.id)
  if day.year_month() < today().year_month() { @reached.add(:dated_into_open_month) }
}

fn Run.correct(
  edit self,
  loan: Loan,
  litres_out: Volume?,
  litres_back: Volume?,
  remeasured: Bool = false,
) {
  body = json.encode(Correction { litres_out, litres_back, remeasured })
  reply = admin().patch("/deliveries/{loan.id}", body)
  corrected = Loan {
    ..loan,
    litres_out: litres_out else loan.litres_out,
    litres_back: litres_back else loan.litres_back,
  }

  var if_accepted = copy @ledger
  if_accepted.replace_loan(corrected)
  level_rose = if_accepted.has_level_that_rose()
  is_lowered = (corrected.litres_back else 0) < (loan.litres_back else 0)
  overcharges_next = is_lowered and if_accepted.is_next_above_forecast(corrected)
  objections: List<Objection> = [
    ("month_closed", @ledger.billed_loans.has(loan.id)),
    ("flask_out", litres_back is not none and loan.returned_on is none),
    ("level_rose", level_rose),
    ("above_forecast", overcharges_next and not level_rose and not remeasured),
  ]

  if not @is_accepted(reply, objections) {
    @note(hard_cases.in_refused_correction(@ledger, loan, corrected, reply.text_at("code")))
    return
  }

  @ledger.replace_loan(corrected)
  if not @ledger.is_measured_since(loan) {
    level = corrected.litres_back else corrected.litres_out
    @ledger.measure(loan.flask_id, level, loan.returned_on else loan.handed_on, loan.id)
  }

  @note(hard_cases.in_correction(@ledger, loan, corrected))
}

data Correction is Json { litres_out: Volume?, litres_back: Volume?, remeasured: Bool }

fn Run.set_due(edit self, loan: Loan, due_on: Date) {
  orders = admin().get("/orders").body
  reply = lab.set_due(loan.id, "{due_on}")
  expect admin().get("/orders").body == orders

  is_back = loan.returned_on is not none
  objections: List<Objection> = [
    ("already_returned", is_back),
    ("due_too_soon", not is_back and due_on < loan.handed_on),
  ]

  if not @is_accepted(reply, objections) {
    @reached.add(
      if is_back { :due_day_refused_once_returned } else { :due_day_refused_before_handover }
    )

    return
  }

  changed = Loan { ..loan, due_on }
  expect json.decode<Loan>(reply.body) == changed
  @ledger.replace_loan(changed)
  @check_closed_months()
  if loan.due_on < today() <= due_on { @reached.add(:overdue_flask_given_longer) }
  match (@ledger.is_closed(loan.due_on), @ledger.is_closed(due_on)) {
    (true, false) => @reached.add(:due_day_moved_out_of_closed_month)
    (false, true) => @reached.add(:due_day_moved_into_closed_month)
    else => {}
  }
}

fn Run.check_overdue(self) {
  expect json.decode<Page<Loan>>(admin().get("/deliveries?status=overdue").body).items
    == @ledger.open_loans().filter(loan => loan.due_on < today())
}

fn Run.undo_handover(edit self, loan: Loan) {
  reply = admin().delete("/deliveries/{loan.id}")
  is_back = loan.returned_on is not none
  objections: List<Objection> = [
    ("already_returned", is_back),
    ("month_closed", not is_back and @ledger.is_closed(loan.handed_on)),
  ]

  if not @is_accepted(reply, objections) {
    @reached.add(
      if is_back { :handover_kept_once_returned } else { :handover_kept_in_closed_month }
    )
    return
  }

  order = @ledger.order(loan.order_id)
  was_delivered = @ledger.status(order) == "delivered"
  @ledger.undo_handover(loan)
  if was_delivered and @ledger.status(order) == "open" {
    @reached.add(:undone_handover_reopened_order)
  }

  is_leftover = @ledger.measurements.last()?.loan_id is not none
  @reached.add(if is_leftover { :handover_undone_to_leftover } else { :handover_undone_to_fill })
}

fn Run.undo_return(edit self, loan: Loan) {
  (is_back, is_billed) = (loan.returned_on is not none, @ledger.billed_loans.has(loan.id))
  objections: List<Objection> = [
    ("flask_out", not is_back),
    ("month_closed", is_billed),
    ("flask_used_since", not is_billed and @ledger.is_measured_since(loan)),
  ]

  if not @is_accepted(lab.undo_return(loan.id), objections) {
    if is_back {
      @reached.add(if is_billed { :return_kept_once_billed } else { :return_kept_once_flask_used })
    }

    return
  }

  @ledger.replace_loan(Loan { ..loan, litres_back: none, returned_on: none })
  @ledger.measure(loan.flask_id, loan.litres_out, loan.handed_on, loan.id)
  @reached.add(:return_undone)
}

// The ledger is told of neither step, so each later list and bill has to be as if they never were.
fn Run.return_by_mistake(edit self, loan: Loan, left: Percent) {
  litres = part_of(loan.litres_out, left)
  expect lab.take_back(loan.flask_id, litres).status() == 200

  // Orders may be promised other flasks while this one seems to be in the store.
  var mistaken = copy @ledger
  mistaken.replace_loan(Loan { ..loan, litres_back: litres, returned_on: today() })
  mistaken.measure(loan.flask_id, litres, today(), loan.id)
  @holdings = set_aside.check_orders(shown_orders(), mistaken, today(), @holdings)

  expect lab.undo_return(loan.id).status() == 204
  @check_closed_months()
  if @ledger.is_closed(loan.handed_on) { @reached.add(:return_undone_after_a_closing) }
}

fn Run.check_levels(self) {
  expect json.decode<Page<Flask>>(admin().get("/flasks").body).items == @ledger.flasks
}

fn shown_orders() -> List<ShownOrder> {
  json.decode<Page<ShownOrder>>(admin().get("/orders").body).items
}

fn Run.check_orders(edit self, action: Action) {
  now = set_aside.check_orders(shown_orders(), @ledger, today(), @holdings)
  @note(hard_cases.in_plan(@ledger, @holdings, now, action, today()))
  @holdings = now
}

fn Run.recover(edit self, group_id: Int, litres: Volume, recovered_on: Date) {
  body = json.object().put("group_id", group_id).put("litres", litres)
  reply = admin().post("/recoveries", body.put("recovered_on", recovered_on).finish())
  if not @is_accepted(reply, [@closed(recovered_on)]) { return }

  @ledger.gas.push(Gas { id: reply.int_at("id"), group_id, litres, recovered_on })
}

fn Run.delete_gas(edit self, gas: Gas) {
  reply = admin().delete("/recoveries/{gas.id}")
  if not @is_accepted(reply, [@closed(gas.recovered_on)]) { return }

  @ledger.gas.retain(each => each.id != gas.id)
  @reached.add(:gas_deleted)
}

// ## Months

pub data FullBill is Json { lines: format.Flat<Bill>, plant_loss_share: Money, total: Money }
pub data Overdue is Json { delivery_id: Int, due_on: Date }
pub data Statement is Json { total: Money, bills: List<FullBill>, overdue: List<Overdue> }
data Page<T> { items: List<T> }

Page<T: Json> is Json

fn Run.oldest_open_month(self) -> YearMonth {
  // A history begins on the 1st of March, and can date an event back from there.
  last = @ledger.last_closed else return YearMonth { year: 2027, month: 2 }
  last.plus_months(1) else panic("it's near today")
}

fn Run.close(edit self, month: YearMonth, plant_loss: Volume) {
  loans = @ledger.unbilled_loans(month.last_day())
  loss: Volume = if loans.any(loan => loan.litres_back != loan.litres_out) { plant_loss } else { 0 }

  // The prices change each month, and most costs have to be rounded.
  recovered_price = Money.units(417 + month.month)
  lost_price = Money.units(2903 + 7 * month.month)
  terms = json.object().put("recovered_price", recovered_price).put("lost_price", lost_price)
  reply = admin().post("/months/{month}/close", terms.put("plant_loss_litres", loss).finish())
  objections = [
    @closed(month.last_day()),
    ("month_not_over", month.last_day() >= today()),
    ("earlier_month_open", @ledger.has_unbilled(plus(month.first_day(), -1))),
  ]

  if not @is_accepted(reply, objections) { return }
  @note(hard_cases.in_unbilled_month(@ledger, month, @oldest_open_month()))

  @statements.push((month, reply.body))
  statement = json.decode<Statement>(reply.body)
  bills = @ledger.close(month, recovered_price, lost_price)
  expect statement.bills.map(bill => bill.lines.value) == bills
  check_totals(statement, ledger.cost(loss, lost_price))
  expect statement.overdue.map(flask => (flask.delivery_id, flask.due_on)).sorted()
    == @ledger.overdue(month).map(loan => (loan.id, loan.due_on))

  @note(hard_cases.in_bills(@ledger, month, statement))
}

fn Run.check_closed_months(self) {
  for (month, body) in @statements { expect admin().get("/months/{month}").body == body }
}

fn used(bill: Bill) -> Int { (bill.litres_taken - bill.litres_returned).units }

fn check_totals(statement: Statement, plant_loss_cost: Money) {
  all_used = statement.bills.sum(bill => used(bill.lines.value))
  for bill in statement.bills {
    (lines, share) = (bill.lines.value, bill.plant_loss_share)
    expect (share.units * all_used - plant_loss_cost.units * used(lines)).abs() < max(all_used, 1)
    credit = lines.recovery_credit + lines.late_credit
    expect share >= 0 and bill.total == lines.helium_charge - credit + share
  }

  expect statement.bills.sum(bill => bill.plant_loss_share) == plant_loss_cost
  expect statement.bills.sum(bill => bill.total) == statement.total
}

// Over all the months, each group is billed for just what it was handed and what it brought back.
fn Run.check_billed_once(self) {
  expect json.decode<Page<Loan>>(admin().get("/deliveries").body).items == @ledger.loans
  for group_id in group_ids {
    bills = json.decode<Page<Bill>>(admin().get("/bills?group_id={group_id}").body).items
    loans = @ledger.loans.filter(loan => loan.group_id == group_id)
    gas = @ledger.gas.filter(each => each.group_id == group_id).sum(each => each.litres)
    expect bills.sum(bill => bill.litres_taken) == loans.sum(loan => loan.litres_out)
    expect bills.sum(bill => bill.litres_returned) == loans.sum(loan => loan.litres_back else 0)
    expect bills.sum(bill => bill.gas_recovered) == gas
    expect bills.sum(bill => bill.litres_credited) <= gas
  }
}

fn Run.check_creditable(self) {
  expect json.decode<Page<Creditable>>(admin().get("/creditable").body).items
    == @ledger.creditable()
}

data Prices { recovered_price: Money, lost_price: Money }
data PricedBill is Json { month: YearMonth, terms: Prices, lines: format.Flat<Bill> }

// Checks a group's credits as it could itself, from its bills alone.
fn check_credited_once(group_id: Int) {
  priced = json.decode<Page<PricedBill>>(admin().get("/bills?group_id={group_id}").body).items
  bills = priced.map(each => each.lines.value)
  late = bills.flat_map(bill => bill.late_credits)
  expect bills.sum(bill => bill.gas_recovered)
    == bills.sum(bill => bill.litres_credited + bill.gas_uncredited)
      + late.sum(credit => credit.litres)
      + (bills.last()?.gas_carried_forward else 0)

  for each in priced {
    (bill, its_late) = (each.lines.value, late.filter(credit => credit.month == each.month))
    litres = bill.litres_credited + its_late.sum(credit => credit.litres)
    money = bill.recovery_credit + its_late.sum(credit => credit.amount)
    expect litres.units <= used(bill) and money <= bill.helium_charge
    expect money == ledger.cost(litres, each.terms.lost_price - each.terms.recovered_price)
  }
}
