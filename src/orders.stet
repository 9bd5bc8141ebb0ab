// Groups order helium for a day, and see which flasks are set aside for them.
import error
import json { Json }
import sql { Row }
import time { Date }
import server/db { Page, Tx }
import server/http { Created }
import server/row
import server/row_ids { Id }
import server/verbs { Verbs }
import ./access { Bearer, Flasks, User }
import ./calendar
import ./evaporation { Reading }
import ./groups
import ./inputs { Paging }
import ./reservations
import ./units { Amount, Level, Litres }

pub fn add_routes(edit router: http.Router<Bearer>) {
  router.query("GET /orders", list_orders)
  router.change("POST /orders", place_order)
  router.query("GET /orders/:id", show_order)
  router.change("POST /orders/:id/cancel", cancel_order)
}

// Each change makes the whole plan again, so no group may have too many orders in it.
const max_planned_orders = 200

pub type Status = open | delivered | cancelled
pub Status is Json
pub Status is Row

pub data Order {
  id: Int,
  group_id: Int,
  litres: Amount,
  needed_on: Date,
  delivered: Litres,
  status: Status,
}

pub Order is Row

// What an order lacks once the flasks that are set aside for it have been handed over.
fn Order.shortfall(self, reserved: Litres) -> Litres {
  claim if @status is :open { @delivered + reserved + result >= @litres }
  claim result == 0 or @delivered + reserved + result == @litres

  if @status is not :open { return 0 }
  max(@litres - @delivered - reserved, 0)
}

data OrderView is Json {
  id: Int,
  group_id: Int,
  litres: Amount,
  needed_on: Date,
  status: Status,
  delivered: Litres,
  shortfall: Litres,
  flasks: List<ChosenFlask>,
}

data ChosenFlask is Json { id: Id<Flasks>, label: Text, expected_litres: Level }
data Reserved is Row { order_id: Int, id: Id<Flasks>, label: Text, reading: Reading }

fn views(edit tx: Tx, user: User, orders: [Order]) -> List<OrderView> {
  reserved = tx.all<Reserved>("""
    select reservation.order_id, flask.* from {access.visible_reservations(user)}
    join {access.flask_details()} on flask.id = reservation.flask_id
    where reservation.order_id = any({orders.map(order => order.id)}) order by flask.id
    """)

  today = calendar.today()
  orders.map(order => order.view(reserved.filter(flask => flask.order_id == order.id), today))
}

fn Order.view(self, reserved: [Reserved], today: Date) -> OrderView {
  claim if @status is :open {
    result.shortfall
      == max(@litres - @delivered - result.flasks.sum(flask => flask.expected_litres), 0)
  }

  // If an order isn't collected on its day, its flasks go on boiling off.
  day = max(@needed_on, today)
  flasks = reserved.map(flask => {
    ChosenFlask { id: flask.id, label: flask.label, expected_litres: flask.reading.litres_on(day) }
  })

  OrderView {
    id: @id,
    group_id: @group_id,
    litres: @litres,
    needed_on: @needed_on,
    status: @status,
    delivered: @delivered,
    shortfall: @shortfall(flasks.sum(flask => flask.expected_litres)),
    flasks,
  }
}

data Filter is http.Query { group_id: Int? = none, status: Status? = none }

fn list_orders(user: User, edit tx: Tx, filter: Filter, paging: Paging) -> Page<OrderView> {
  var rows = access.orders(user).read_only()
  if filter.group_id is some(group_id) { rows = rows.where("group_id = {group_id}") }
  if filter.status is some(status) { rows = rows.where("status = {status}") }
  page = tx.page<Order>(rows, "needed_on, id", paging.page())
  Page { items: views(edit tx, user, page.items), next: page.next }
}

fn show_order(user: User, edit tx: Tx, id: Int) -> OrderView {
  order = error.found(tx.find<Order>(access.orders(user), id))
  views(edit tx, user, [order])[0]
}

// A member needn't name their group.
data NewOrder is Json { litres: Amount, needed_on: Date, group_id: Int? }

fn place_order(user: User, edit tx: Tx, new: NewOrder) -> Created<OrderView> {
  group_id = new.group_id
    else user.own_group()
    else fail error.bad_request("Say which group the order is for, by its group_id.")
  groups.check_exists(edit tx, user, group_id)
  error.check(new.needed_on >= calendar.today(), "That day has passed.", code: "in_the_past")

  orders = access.orders(user)
  planned = row.required(tx.one<Int>("""
    select count(*) from {orders} where group_id = {group_id} and {reservations.is_planned_for()}
    """))

  if planned >= max_planned_orders {
    fail error.conflict(
      "The group has {planned} open orders that need flasks.",
      code: "too_many_orders",
    )
  }

  id = row.required(tx.execute_one<Int>("""
    insert into {orders} (group_id, litres, needed_on)
    values ({group_id}, {new.litres}, {new.needed_on}) returning id
    """))

  reservations.replan(edit tx)
  Created(show_order(user, edit tx, id))
}

// Gives up whatever hasn't been delivered yet.
fn cancel_order(user: User, edit tx: Tx, id: Int) -> OrderView {
  order = error.found(tx.find<Order>(access.orders(user), id))
  if order.status is :delivered {
    fail error.conflict("That order has been delivered.", code: "order_not_open")
  }

  tx.must_change("update {access.orders(user)} set is_cancelled = true where id = {id}")
  reservations.replan(edit tx)
  show_order(user, edit tx, id)
}
