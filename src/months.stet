// Closing a month saves its bills and the due days of the flasks that were out, which never change
// afterward.
import error
import format
import json { Json }
import sql { Row }
import time { Date, YearMonth }
import server/db { Page, Tx }
import server/http { Created }
import server/row_ids { Id }
import server/verbs { Verbs }
import ./access { Bearer, Flasks, Manager, Technician, User }
import ./billing { Bill, LateCredit, Loss, Terms, Usage }
import ./calendar
import ./creditable
import ./inputs { Paging }
import ./units { Money }

pub fn add_routes(edit router: http.Router<Bearer>) {
  router.query("GET /months", list_months)
  router.query("GET /months/:month", show_month)
  router.query("GET /months/:month/preview", preview_month)
  router.change("POST /months/:month/close", close_month)
  router.query("GET /bills", list_bills)
}

data ClosedMonth is Json, Row {
  month: YearMonth,
  terms: Terms,
  plant_loss_cost: Money,
  total: Money,
}

data Statement is Json {
  summary: format.Flat<ClosedMonth>,
  bills: List<Bill>,
  overdue: List<Overdue>,
}

// A flask that was due by the month's last day, and wasn't back by the end of it.
data Overdue is Json, Row {
  flask_id: Id<Flasks>,
  label: Text,
  delivery_id: Int,
  group_id: Int,
  handed_on: Date,
  due_on: Date,
}

fn list_months(staff: Technician, edit tx: Tx, paging: Paging) -> Page<ClosedMonth> {
  tx.page<ClosedMonth>(access.closed_months(staff), "month", paging.page())
}

fn show_month(staff: Technician, edit tx: Tx, month: YearMonth) -> Statement {
  summary = error.found(
    tx.one<ClosedMonth>("select * from {access.closed_months(staff)} where month = {month}")
  )

  rows = saved_bills(User.of_staff(staff))
  saved = tx.all<PricedBill>("select * from {rows} where month = {month} order by group_id")
  bills = saved.map(each => each.whole_bill())
  Statement { summary: format.Flat(summary), bills, overdue: overdue(edit tx, staff, month) }
}

// Shows what closing the month now would give, and saves nothing.
fn preview_month(manager: Manager, edit tx: Tx, month: YearMonth, asked: Preview) -> Statement {
  draw_up(edit tx, manager.staff, month, asked.terms.value)
}

data Preview is http.Query { terms: format.Flat<Terms> }
data MonthlyBill is Row { month: YearMonth, bill: Bill }
data BilledCredit is Row { month: YearMonth, group_id: Int, credit: LateCredit }
data DueDay is Row { month: YearMonth, delivery_id: Int, due_on: Date }

fn close_month(
  manager: Manager,
  edit tx: Tx,
  month: YearMonth,
  terms: Terms,
) -> Created<Statement> {
  if month.last_day() >= calendar.today() {
    fail error.conflict("That month isn't over yet.", code: "month_not_over")
  }

  statement = draw_up(edit tx, manager.staff, month, terms)
  (months, bills, late_credits, due_at_closing) = access.for_closing(manager)
  tx.insert(months, statement.summary.value)
  _ = tx.insert_all(bills, statement.bills.map(bill => MonthlyBill { month, bill }))
  credits = statement.bills.flat_map(bill => {
    bill.late_credits.map(credit => BilledCredit { month, group_id: bill.group_id, credit })
  })

  _ = tx.insert_all(late_credits, credits)
  due_days = tx.all<DueDay>("""
    select {month}::text as month, id as delivery_id, due_on
    from {out_at_end_of(manager.staff, month.last_day())}
    """)

  _ = tx.insert_all(due_at_closing, due_days)
  Created(statement)
}

fn draw_up(edit tx: Tx, staff: Technician, month: YearMonth, terms: Terms) -> Statement {
  last_closed = calendar.last_closed_month(edit tx)
  if last_closed is some(last) and month <= last {
    fail error.conflict("That month or a later one has been closed.", code: "month_closed")
  }

  if first_unbilled_month(edit tx, staff, last_closed) is some(first) and first < month {
    fail error.conflict(
      "Close month {first.month} of {first.year} first.",
      code: "earlier_month_open",
    )
  }

  settled = billing.settle(usages(edit tx, staff, month, last_closed), terms)
    else fail error.conflict(
      "No group used any helium, so none can share the plant loss.",
      code: "nobody_to_share_loss",
    )

  summary = ClosedMonth {
    month,
    terms,
    plant_loss_cost: settled.plant_loss_cost,
    total: settled.total,
  }

  Statement {
    summary: format.Flat(summary),
    bills: settled.bills,
    overdue: overdue(edit tx, staff, month),
  }
}

// Returns the first open month that has a return or some gas. Months with neither can be skipped.
fn first_unbilled_month(edit tx: Tx, staff: Technician, last_closed: YearMonth?) -> YearMonth? {
  closed_until = last_closed.map(month => month.last_day())
  day = tx.one<Date>("""
    select day from (
      select returned_on as day from {access.deliveries(staff)}
      union all select recovered_on from {access.recoveries(staff)}) event
    where day > coalesce({closed_until}::date, '-infinity') order by day limit 1
    """)

  day.map(found => found.year_month())
}

// Returns the usage of each group that has anything to settle. No month since `last_closed` has had
// any, so the gas that's brought forward comes from its bills.
fn usages(
  edit tx: Tx,
  staff: Technician,
  month: YearMonth,
  last_closed: YearMonth?,
) -> List<Usage> {
  (first, last) = (month.first_day(), month.last_day())
  totals = tx.all<Usage>("""
    select group_id, sum(taken) as litres_taken, sum(returned) as litres_returned,
      sum(gas) as gas_recovered, sum(brought) as gas_brought_forward,
      sum(still_out) as most_still_out
    from (
      select group_id, litres_out as taken, coalesce(litres_back, 0) as returned,
        0 as gas, 0 as brought, 0 as still_out
      from {access.deliveries(staff)} where returned_on between {first} and {last}
      union all
      select group_id, 0, 0, litres, 0, 0
      from {access.recoveries(staff)} where recovered_on between {first} and {last}
      union all
      select group_id, 0, 0, 0, gas_carried_forward, 0
      from {access.visible_bills(User.of_staff(staff))} where month = {last_closed}
      union all
      select group_id, 0, 0, 0, 0, coalesce(delivery.litres_before, flask.capacity)
      from {out_at_end_of(staff, last)}
      join {access.flasks(staff)} on flask.id = delivery.flask_id) entry
    group by group_id having sum(taken + gas + brought) > 0 order by group_id
    """)

  rows = creditable.losses(User.of_staff(staff), month)
  losses = tx.all<Loss>("select * from {rows} order by month").group_by(loss => loss.group_id)
  totals.map(usage => Usage { ..usage, losses: losses.get(usage.group_id) else [] })
}

fn out_at_end_of(staff: Technician, day: Date) -> sql.Rows<access.Deliveries> {
  access.deliveries(staff)
    .read_only()
    .where("handed_on <= {day} and (returned_on is null or returned_on > {day})")
}

// An open month goes by each delivery's present due day, and a closed one by the day that its
// closing saved. Nothing can be dated in a closed month, so its list stays as it was.
fn overdue(edit tx: Tx, staff: Technician, month: YearMonth) -> List<Overdue> {
  tx.all<Overdue>("""
    select flask.label, delivery.flask_id, delivery.id as delivery_id, delivery.group_id,
      delivery.handed_on, coalesce(due_at_closing.due_on, delivery.due_on) as due_on
    from {out_at_end_of(staff, month.last_day())}
    join {access.flasks(staff)} on flask.id = delivery.flask_id
    left join {access.due_at_closing(staff)}
      on due_at_closing.month = {month} and due_at_closing.delivery_id = delivery.id
    where coalesce(due_at_closing.due_on, delivery.due_on) <= {month.last_day()}
    order by due_on, delivery.id
    """)
}

data Filter is http.Query { group_id: Int? = none, month: YearMonth? = none }
data BillView is Json { month: YearMonth, terms: Terms, bill: format.Flat<Bill> }

data PricedBill is Row {
  month: YearMonth,
  terms: Terms,
  bill: Bill,
  late_credits: json.AsText<List<LateCredit>>,
}

fn PricedBill.whole_bill(self) -> Bill { Bill { ..@bill, late_credits: @late_credits.value } }

// Builds 1 to 3 didn't save gas_uncredited, so that's worked out from their bills' other figures.
fn saved_bills(user: User) -> sql.Rows<PricedBill> {
  """
    select bill.month, recovered_price, lost_price, plant_loss_litres, group_id, litres_taken,
      litres_returned, gas_recovered, gas_brought_forward, litres_credited, litres_lost,
      gas_carried_forward, helium_charge, recovery_credit, bill.late_credit, plant_loss_share,
      bill.total,
      coalesce(
        gas_uncredited,
        gas_recovered + gas_brought_forward - litres_credited - gas_carried_forward) as gas_uncredited,
      coalesce((
        select json_agg(
          json_build_object('month', lost_in, 'litres', litres, 'amount', amount) order by lost_in)
        from {access.visible_late_credits(user)}
        where late_credit.month = bill.month and late_credit.group_id = bill.group_id
      ), '[]') as late_credits
    from {access.visible_bills(user)}
    join {access.month_details()} on closed_month.month = bill.month
    """
}

fn list_bills(user: User, edit tx: Tx, filter: Filter, paging: Paging) -> Page<BillView> {
  var rows = saved_bills(user)
  if filter.group_id is some(group_id) { rows = rows.where("group_id = {group_id}") }
  if filter.month is some(month) { rows = rows.where("month = {month}") }
  page = tx.page<PricedBill>(rows, "month, group_id", paging.page())
  items = page.items.map(each => {
    BillView { month: each.month, terms: each.terms, bill: format.Flat(each.whole_bill()) }
  })

  Page { items, next: page.next }
}
