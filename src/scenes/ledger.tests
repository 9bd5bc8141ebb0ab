// A plain ledger of the lab, written from SPEC.md, README.md and NOTES.md. It shares no code with
// the service.
import json { Json }
import time { Date, YearMonth }
import ../units { Money, Volume }

pub const group_ids = [1, 2, 3]

pub data Flask { id: Int, litres: Volume, measured_on: Date, boil_off_per_day: Volume }
pub Flask is Json

pub fn Flask.holds_on(self, day: Date) -> Volume {
  max(@litres - @boil_off_per_day * max(time.days_between(@measured_on, day), 0), 0)
}

pub data Order {
  id: Int,
  group_id: Int,
  litres: Volume,
  needed_on: Date,
  is_cancelled: Bool = false,
}

pub data Loan {
  id: Int,
  flask_id: Int,
  order_id: Int,
  group_id: Int,
  litres_out: Volume,
  handed_on: Date,
  due_on: Date,
  litres_back: Volume? = none,
  returned_on: Date? = none,
}

pub Loan is Json

pub fn Loan.is_back_by(self, day: Date) -> Bool { @returned_on is some(back) and back <= day }

// A new flask's level and a fill have no loan. A correction is a measurement too.
pub data Measurement { flask_id: Int, litres: Volume, day: Date, loan_id: Int? }

pub data Gas { id: Int, group_id: Int, litres: Volume, recovered_on: Date }

pub data LateCredit { month: YearMonth, litres: Volume, amount: Money }

// A bill, without its share of the plant loss.
pub data Bill {
  group_id: Int,
  litres_taken: Volume,
  litres_returned: Volume,
  gas_recovered: Volume,
  gas_brought_forward: Volume,
  litres_credited: Volume,
  litres_lost: Volume,
  gas_carried_forward: Volume,
  gas_uncredited: Volume,
  helium_charge: Money,
  recovery_credit: Money,
  late_credits: List<LateCredit>,
  late_credit: Money,
}

pub Bill is Json

// What a group used in a closed month, and all that has been credited for it so far.
pub data Account {
  group_id: Int,
  month: YearMonth,
  used: Volume,
  saving: Money,  // For one litre.
  litres_credited: Volume = 0,
  money_credited: Money = 0,
}

// Returns the litres and the money that this gas earns.
fn Account.credit(edit self, gas: Volume) -> (Volume, Money) {
  litres = min(gas, @used - @litres_credited)
  @litres_credited += litres
  amount = cost(@litres_credited, @saving) - @money_credited
  @money_credited += amount
  (litres, amount)
}

pub data Ledger {
  flasks: List<Flask> = [],
  orders: List<Order> = [],
  loans: List<Loan> = [],
  gas: List<Gas> = [],
  measurements: List<Measurement> = [],
  // Records are ticked off as they're billed, where the service goes by their dates.
  billed_loans: Set<Int> = Set(),
  billed_gas: Set<Int> = Set(),
  spare_gas: Map<Int, Volume> = Map(),
  accounts: List<Account> = [],  // Oldest first.
  last_closed: YearMonth? = none,
}

pub fn Ledger.open_loans(self) -> List<Loan> { @loans.filter(loan => loan.returned_on is none) }

pub fn Ledger.in_store(self) -> List<Flask> {
  @flasks.filter(flask => not @open_loans().any(loan => loan.flask_id == flask.id))
}

pub fn Ledger.delivered(self, order: Order) -> Volume {
  @loans.filter(loan => loan.order_id == order.id).sum(loan => loan.litres_out)
}

pub fn Ledger.status(self, order: Order) -> Text {
  if order.is_cancelled { return "cancelled" }
  if @delivered(order) < order.litres { "open" } else { "delivered" }
}

pub fn Ledger.is_nearly_delivered(self, order: Order) -> Bool {
  @status(order) == "open" and @delivered(order).units * 100 >= order.litres.units * 98
}

pub fn Ledger.open_orders(self) -> List<Order> { @orders.filter(order => @status(order) == "open") }

pub fn Ledger.is_closed(self, day: Date) -> Bool {
  @last_closed is some(month) and day.year_month() <= month
}

pub fn Ledger.flask(self, id: Int) -> Flask {
  @flasks.first_where(flask => flask.id == id) else panic("no flask is ever removed")
}

pub fn Ledger.order(self, id: Int) -> Order {
  @orders.first_where(order => order.id == id) else panic("no order is ever removed")
}

pub fn Ledger.measure(edit self, flask_id: Int, litres: Volume, day: Date, loan_id: Int?) {
  @measurements.push(Measurement { flask_id, litres, day, loan_id })
  for edit flask in @flasks {
    if flask.id == flask_id { flask = Flask { ..flask, litres, measured_on: day } }
  }
}

pub fn Ledger.is_measured_since(self, loan: Loan) -> Bool {
  @measurements.last_where(each => each.flask_id == loan.flask_id)?.loan_id != loan.id
}

// What the flask held when it was last measured before the loan.
pub fn Ledger.level_before(self, loan: Loan) -> Volume {
  at = @measurements.find_where(each => each.loan_id == loan.id) else panic("it was handed over")
  last = @measurements[..at].last_where(each => each.flask_id == loan.flask_id)
    else panic("a flask is measured when it's added")
  earlier = @loans.first_where(each => last.loan_id == each.id) else return last.litres
  earlier.litres_back else panic("it came back before it went out again")
}

// Whether any flask gained helium without a fill. Some group would pay for that helium.
pub fn Ledger.has_level_that_rose(self) -> Bool {
  @loans.any(loan => {
    not (@level_before(loan) >= loan.litres_out >= (loan.litres_back else 0))
  })
}

// Whether the flask next went out, with no fill between, at more than this loan's leftover would
// have boiled down to.
pub fn Ledger.is_next_above_forecast(self, loan: Loan) -> Bool {
  (some(litres), some(measured_on)) = (loan.litres_back, loan.returned_on) else return false
  at = @measurements.find_last_where(each => each.loan_id == loan.id) else panic("it came back")
  after = @measurements[at + 1..].first_where(each => each.flask_id == loan.flask_id)
  next = @loans.first_where(each => after?.loan_id == each.id) else return false
  next.litres_out > Flask { ..@flask(loan.flask_id), litres, measured_on }.holds_on(next.handed_on)
}

pub fn Ledger.replace_loan(edit self, new: Loan) {
  for edit loan in @loans {
    if loan.id == new.id { loan = new }
  }
}

// Strikes out the loan and its measurements, as if they had never been written down.
pub fn Ledger.undo_handover(edit self, loan: Loan) {
  litres = @level_before(loan)
  @loans.retain(each => each.id != loan.id)
  @measurements.retain(each => each.loan_id != loan.id)
  last = @measurements.last_where(each => each.flask_id == loan.flask_id)
    else panic("a flask is measured when it's added")
  @measure(loan.flask_id, litres, last.day, last.loan_id)
}

pub fn Ledger.unbilled_loans(self, until: Date) -> List<Loan> {
  @loans.filter(loan => loan.is_back_by(until) and not @billed_loans.has(loan.id))
}

pub fn Ledger.unbilled_gas(self, until: Date) -> List<Gas> {
  @gas.filter(gas => gas.recovered_on <= until and not @billed_gas.has(gas.id))
}

pub fn Ledger.has_unbilled(self, until: Date) -> Bool {
  not @unbilled_loans(until).is_empty() or not @unbilled_gas(until).is_empty()
}

fn Ledger.out_after(self, day: Date) -> List<Loan> {
  @loans.filter(loan => loan.handed_on <= day and not loan.is_back_by(day))
}

pub fn Ledger.overdue(self, month: YearMonth) -> List<Loan> {
  @out_after(month.last_day()).filter(loan => loan.due_on <= month.last_day())
}

pub data Creditable { group_id: Int, month: YearMonth, litres: Volume, credit_per_litre: Money }
pub Creditable is Json

pub fn Ledger.creditable(self) -> List<Creditable> {
  last = @last_closed else return []
  @accounts
    .filter(each => each.litres_credited < each.used and each.month.months_until(last) < 3)
    .map(each => Creditable {
      group_id: each.group_id,
      month: each.month,
      litres: each.used - each.litres_credited,
      credit_per_litre: each.saving,
    })
}

pub fn cost(litres: Volume, price: Money) -> Money {
  Money.units((litres.units * price.units + 50) / 100)
}

pub fn Ledger.close(
  edit self,
  month: YearMonth,
  recovered_price: Money,
  lost_price: Money,
) -> List<Bill> {
  end = month.last_day()
  var bills = List<Bill>()
  for group_id in group_ids {
    loans = @unbilled_loans(end).filter(loan => loan.group_id == group_id)
    gas = @unbilled_gas(end).filter(each => each.group_id == group_id)
    gas_brought_forward = @spare_gas.get(group_id) else 0
    if loans.is_empty() and gas.is_empty() and gas_brought_forward == 0 { continue }

    litres_taken = loans.sum(loan => loan.litres_out)
    litres_returned = loans.sum(loan => loan.litres_back else panic("it's back"))
    gas_recovered = gas.sum(each => each.litres)
    (used, all_gas) = (litres_taken - litres_returned, gas_recovered + gas_brought_forward)
    var account = Account { group_id, month, used, saving: lost_price - recovered_price }
    (litres_credited, recovery_credit) = account.credit(all_gas)
    var spare = all_gas - litres_credited, late_credits = List<LateCredit>()
    for edit earlier in @accounts {
      if earlier.group_id != group_id or earlier.month.months_until(month) > 3 { continue }
      (litres, amount) = earlier.credit(spare)
      if litres > 0 {
        late_credits.push(LateCredit { month: earlier.month, litres, amount })
      }

      spare -= litres
    }

    still_out = @out_after(end).filter(loan => loan.group_id == group_id)
    most_still_out = still_out.sum(loan => @level_before(loan))
    gas_carried_forward = min(spare, most_still_out)

    @billed_loans.extend(loans.map(loan => loan.id))
    @billed_gas.extend(gas.map(each => each.id))
    @spare_gas[group_id] = gas_carried_forward
    @accounts.push(account)
    bills.push(Bill {
      group_id,
      litres_taken,
      litres_returned,
      gas_recovered,
      gas_brought_forward,
      litres_credited,
      litres_lost: used - litres_credited,
      gas_carried_forward,
      gas_uncredited: spare - gas_carried_forward,
      helium_charge: cost(used, lost_price),
      recovery_credit,
      late_credit: late_credits.sum(credit => credit.amount),
      late_credits,
    })
  }

  @last_closed = month
  bills
}
