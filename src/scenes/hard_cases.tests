// Recognizes the hard cases that a history reaches. Nothing here checks the server.
import time { Date, YearMonth }
import ./history { Action, Statement }
import ./ledger { Bill, Ledger, Loan }
import ./set_aside { Holding }

// What a history has to reach in order to be a fair test.
pub type Case =
  | evaporated_before_handover
  | handover_above_forecast
  | remeasured_above_forecast
  | flask_used_twice_in_a_month
  | flask_refilled
  | gas_brought_forward
  | gas_beyond_use
  | credited_late
  | credited_in_third_month
  | loss_credited_in_part
  | loss_expired
  | plant_loss_shared
  | flask_overdue
  | dated_into_open_month
  | refused_in_closed_month
  | gas_deleted
  | corrected_while_out
  | corrected_after_return
  | corrected_after_next_measurement
  | corrected_upward
  | correction_above_earlier_level
  | correction_below_next_handover
  | correction_put_next_above_forecast
  | next_handover_vouched_for
  | correction_refused_once_billed
  | closing_out_of_turn
  | gas_carried_over_skipped_month
  | order_of_several_flasks
  | promise_kept_from_sooner_order
  | promise_kept_with_a_gap
  | promise_ended_by_a_wider_gap
  | far_order_gave_way
  | covered_order_fell_short
  | flasks_changed_by_waiting
  | flask_reassigned
  | order_reopened
  | order_nearly_delivered
  | planned_for_just_under_98_percent
  | handover_undone_to_fill
  | handover_undone_to_leftover
  | undone_handover_reopened_order
  | handover_kept_once_returned
  | handover_kept_in_closed_month
  | return_undone
  | return_undone_after_a_closing
  | return_kept_once_billed
  | return_kept_once_flask_used
  | overdue_flask_given_longer
  | due_day_moved_out_of_closed_month
  | due_day_moved_into_closed_month
  | due_day_refused_once_returned
  | due_day_refused_before_handover

fn that_apply(cases: [(Case, Bool)]) -> List<Case> {
  cases.filter(((_, applies)) => applies).map(((case, _)) => case)
}

// ## Corrections

pub fn in_refused_correction(books: Ledger, loan: Loan, asked: Loan, code: Str) -> List<Case> {
  if books.billed_loans.has(loan.id) { return [:correction_refused_once_billed] }
  that_apply([
    (:correction_above_earlier_level, asked.litres_out > books.level_before(loan)),
    (
      :correction_below_next_handover,
      code == "level_rose" and asked.litres_back != loan.litres_back,
    ),
    (:correction_put_next_above_forecast, code == "above_forecast"),
  ])
}

// The ledger already has the correction.
pub fn in_correction(books: Ledger, loan: Loan, corrected: Loan) -> List<Case> {
  is_lowered = (corrected.litres_back else 0) < (loan.litres_back else 0)
  is_latest = not books.is_measured_since(loan)
  that_apply([
    (:next_handover_vouched_for, is_lowered and books.is_next_above_forecast(corrected)),
    (:corrected_upward, corrected.litres_out > loan.litres_out),
    (:corrected_while_out, is_latest and loan.returned_on is none),
    (:corrected_after_return, is_latest and loan.returned_on is not none),
    (:corrected_after_next_measurement, not is_latest),
  ])
}

// ## Plans

// `before` and `now` are the open orders on either side of the action.
pub fn in_plan(
  books: Ledger,
  before: [Holding],
  now: [Holding],
  action: Action,
  today: Date,
) -> List<Case> {
  is_passed_over = now.any(short => {
    not short.is_covered() and now.any(other => short.goes_before(other) and other.is_covered())
  })

  changes = now.flat_map(held => {
    last = before.first_where(each => each.order_id == held.order_id)
      else return in_newly_planned(held, action)
    in_replanned(last, held, action, today)
  })

  changes + that_apply([
    (:order_nearly_delivered, books.orders.any(order => books.is_nearly_delivered(order))),
    (:order_of_several_flasks, now.any(held => held.flasks.size > 1)),
    (:promise_kept_from_sooner_order, is_passed_over),
  ])
}

fn in_newly_planned(held: Holding, action: Action) -> List<Case> {
  is_just_under = action is :correct_to_nearly_all(_, true)
  that_apply([
    (:order_reopened, action is :correct_out(_, _)),
    (:planned_for_just_under_98_percent, is_just_under and not held.flasks.is_empty()),
  ])
}

fn in_replanned(last: Holding, held: Holding, action: Action, today: Date) -> List<Case> {
  still_has_gap = last.is_promised and not last.is_covered() and not held.is_covered()
  fell_short = last.is_covered() and not held.is_covered()
  has_new_flask = held.flasks.any(flask => not last.has(flask.id))
  that_apply([
    (:promise_kept_with_a_gap, still_has_gap and held.is_promised),
    (:promise_ended_by_a_wider_gap, still_has_gap and not held.is_promised),
    (:covered_order_fell_short, fell_short),
    (:far_order_gave_way, fell_short and action is :order(_, _, _) and held.is_far_off(today)),
    (:flasks_changed_by_waiting, action is :wait(_) and has_new_flask),
  ])
}

// ## Closings

// The ledger hasn't closed the month yet.
pub fn in_unbilled_month(books: Ledger, month: YearMonth, oldest_open: YearMonth) -> List<Case> {
  flask_ids = books.unbilled_loans(month.last_day()).map(loan => loan.flask_id)
  has_spare_gas = books.spare_gas.any((_, litres) => litres > 0)
  that_apply([
    (:flask_used_twice_in_a_month, Set.of(flask_ids).size < flask_ids.size),
    (:gas_carried_over_skipped_month, month > oldest_open and has_spare_gas),
  ])
}

// The ledger has just closed the month.
pub fn in_bills(books: Ledger, month: YearMonth, statement: Statement) -> List<Case> {
  losses = books.accounts.filter(each => each.litres_credited < each.used)
  in_each = statement.bills.flat_map(bill => in_bill(books, month, bill.lines.value))
  in_each + that_apply([
    (:loss_expired, losses.any(each => each.month.months_until(month) >= 3)),
    (:plant_loss_shared, statement.bills.count(bill => bill.plant_loss_share > 0) > 1),
    (:flask_overdue, not statement.overdue.is_empty()),
  ])
}

fn in_bill(books: Ledger, month: YearMonth, bill: Bill) -> List<Case> {
  credited = bill.late_credits.map(credit => credit.month)
  still_lost = books.creditable().filter(loss => loss.group_id == bill.group_id)
  that_apply([
    (:gas_brought_forward, bill.litres_credited > bill.gas_recovered),
    (:gas_beyond_use, bill.gas_uncredited > bill.gas_brought_forward),
    (:credited_late, not credited.is_empty()),
    (:credited_in_third_month, credited.any(lost_in => lost_in.months_until(month) == 3)),
    (:loss_credited_in_part, still_lost.any(loss => credited.has(loss.month))),
  ])
}
