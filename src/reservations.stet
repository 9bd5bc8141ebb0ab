// Keeps the flasks that are set aside for orders in line with the stock.
import sql { Row }
import server/db { Tx }
import server/jobs_sql
import ./access
import ./calendar
import ./choosing { Need, Stock }

// Unless a reservation is a promise, a sooner order may take the flask.
// Whether a promise is near enough to bind changes with the date, so each plan decides that.
data Reservation is Row { flask_id: Int, order_id: Int, is_promised: Bool }

pub type OrderCondition {}

// An order that has been handed nearly all of its litres stays open, but isn't worth another flask.
pub fn is_planned_for() -> sql.Fragment<OrderCondition> {
  "(status = 'open' and delivered < litres * {choosing.nearly_all})"
}

// Call this after any change to a flask or an order, in the same transaction.
pub fn replan(edit tx: Tx) {
  (orders, reservations) = access.for_planning()
  today = calendar.today()
  stock = tx.all<Stock>("""
    select flask.id as flask_id, flask.litres, flask.measured_on, flask.boil_off_per_day,
      reservation.order_id as promised_to
    from {access.flasks_in_store()}
    left join {reservations} on reservation.flask_id = flask.id and reservation.is_promised
    where flask.litres > 0
    """)

  needs = tx.all<Need>("""
    select id as order_id, litres - delivered as lacking, delivered,
      greatest(needed_on, {today}::date) as day
    from {orders} where {is_planned_for()} order by id
    """)

  var planned = Set<Reservation>()
  for choice in choosing.plan(stock, needs, today) {
    (order_id, is_promised) = (choice.need.order_id, choice.is_promised)
    for flask in choice.flasks {
      planned.add(Reservation { flask_id: flask.flask_id, order_id, is_promised })
    }
  }

  saved = Set.of(tx.all<Reservation>("select * from {reservations}"))
  ended = saved.difference(planned).map(reservation => reservation.flask_id)
  tx.execute("delete from {reservations} where flask_id = any({ended})")
  _ = tx.insert_all(reservations, planned.difference(saved).keys())
}

// An order that isn't collected can fall short with no change but the date.
pub fn replan_hourly() { jobs_sql.every("replan", 1h, tx => replan(edit tx)) }
