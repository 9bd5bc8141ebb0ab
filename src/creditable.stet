// The litres that were billed as lost, and that late gas can still earn a credit for.
import json { Json }
import sql
import time { Date, YearMonth }
import server/db { Page, Tx }
import server/http
import server/verbs { Verbs }
import ./access { Bearer, User }
import ./billing { Loss }
import ./calendar
import ./inputs { Paging }
import ./units { Litres, Price }

pub fn add_routes(edit router: http.Router<Bearer>) {
  router.query("GET /creditable", list_creditable)
}

// January's losses can be credited until April's closing.
const months_to_credit = 3

// Returns the losses that closing `month` could credit.
pub fn losses(user: User, month: YearMonth) -> sql.Rows<Loss> {
  oldest = month.plus_months(-months_to_credit)  // None if that's before the calendar begins.
  """
    select group_id, bill.month, litres_lost - late.litres as litres_left,
      litres_credited + late.litres as litres_credited,
      lost_price - recovered_price as credit_per_litre
    from {access.visible_bills(user)}
    join {access.month_details()} on closed_month.month = bill.month
    cross join lateral (
      select coalesce(sum(litres), 0) as litres from {access.visible_late_credits(user)}
      where lost_in = bill.month and late_credit.group_id = bill.group_id) late
    where bill.month >= coalesce({oldest}, '') and litres_lost > late.litres
    """
}

data Filter is http.Query { group_id: Int? = none }

data Creditable is Json {
  group_id: Int,
  month: YearMonth,
  litres: Litres,
  credit_per_litre: Price,
  until: Date,  // The last day that gas for it can be dated.
}

fn list_creditable(user: User, edit tx: Tx, filter: Filter, paging: Paging) -> Page<Creditable> {
  last_closed = calendar.last_closed_month(edit tx) else return Page { items: [], next: none }
  var rows = losses(user, months_after(last_closed, 1))
  if filter.group_id is some(group_id) { rows = rows.where("group_id = {group_id}") }
  page = tx.page<Loss>(rows, "month, group_id", paging.page())
  items = page.items.map(loss => Creditable {
    group_id: loss.group_id,
    month: loss.month,
    litres: loss.litres_left,
    credit_per_litre: loss.credit_per_litre,
    until: months_after(loss.month, months_to_credit).last_day(),
  })

  Page { items, next: page.next }
}

fn months_after(closed: YearMonth, count: Int) -> YearMonth {
  closed.plus_months(count) else panic("a closed month is in the past")
}
