// For scenes that write to the database behind the server's back. A row is group 1's, unless it
// says otherwise.
import json { Json }
import sql
import server/db
import server/test_db
import ../units { Money, Volume }

// Sends the statements in one transaction. Returns the rule that refused them, or "" if none did.
pub fn refusal(statements: [Sql]) -> Text {
  with db.Pool = db.new_pool(), db.Db = test_db.of_scene() {
    {
      db.transaction(tx => for statement in statements { tx.execute(db.unchecked(statement)) })
      ""
    } catch e {
      if e.cause is :constraint(name) | :duplicate(name) { name } else { "{e}" }
    }
  }
}

// Each field goes in the column of its name. An older build's table ignores those that it lacks.
fn insert_into<T: Json>(name: Sql, row: T) -> Sql {
  "insert into {name} select * from json_populate_record(null::{name}, {json.encode(row)}::json)"
}

// It has room for 100 litres and loses none, and its label is its id.
pub fn flask(id: Int, litres: Volume, on: Str) -> Sql {
  """
    insert into flask (id, label, capacity, boil_off_per_day, litres, measured_on)
    values ({id}, {id}::text, 100, 0, {litres}, {on}::date)
    """
}

pub fn fill(flask_id: Int, litres: Volume, on: Str) -> Sql {
  "insert into fill (flask_id, litres, filled_on) values ({flask_id}, {litres}, {on}::date)"
}

pub fn gas(litres: Volume, on: Str) -> Sql {
  "insert into recovery (group_id, litres, recovered_on) values (1, {litres}, {on}::date)"
}

pub data Delivery {
  id: Int,
  flask_id: Int,
  order_id: Int = 1,
  group_id: Int = 1,
  litres_out: Volume,
  handed_on: Text,
  due_on: Text,
  litres_back: Volume? = none,
  returned_on: Text? = none,
  litres_before: Volume? = none,
  leftover_of: Int? = none,
}

Delivery is Json

// A delivery that has its flask's id, and is due on the day that it goes out.
pub fn handover(flask_id: Int, litres: Volume, on: Str) -> Delivery {
  Delivery { id: flask_id, flask_id, litres_out: litres, handed_on: on, due_on: on }
}

pub fn Delivery.due(self, on: Str) -> Delivery { Delivery { ..self, due_on: on } }

pub fn Delivery.back(self, litres: Volume, on: Str) -> Delivery {
  Delivery { ..self, litres_back: litres, returned_on: on }
}

// This also counts it toward its order, which is added if it's new.
pub fn Delivery.insert(self) -> Sql {
  """
    with counted as (
      insert into helium_order (id, group_id, litres, needed_on, delivered)
      values ({@order_id}, {@group_id}, {@litres_out}, {@handed_on}::date, {@litres_out})
      on conflict (id) do update set delivered = helium_order.delivered + excluded.delivered)
    {insert_into("delivery", self)}
    """
}

pub data ClosedMonth {
  month: Text,
  recovered_price: Money = 4,
  lost_price: Money = 30,
  plant_loss_litres: Volume = 0,
  plant_loss_cost: Money = 0,
  total: Money = 0,
}

ClosedMonth is Json

pub fn ClosedMonth.insert(self) -> Sql { insert_into("closed_month", self) }

pub data Bill {
  month: Text,
  group_id: Int = 1,
  litres_taken: Volume = 0,
  litres_returned: Volume = 0,
  gas_recovered: Volume = 0,
  gas_brought_forward: Volume = 0,
  litres_credited: Volume = 0,
  litres_lost: Volume = 0,
  gas_carried_forward: Volume = 0,
  gas_uncredited: Volume? = none,
  helium_charge: Money = 0,
  recovery_credit: Money = 0,
  late_credit: Money = 0,
  plant_loss_share: Money = 0,
  total: Money = 0,
}

Bill is Json

pub fn Bill.insert(self) -> Sql { insert_into("bill", self) }

pub fn late_credit(month: Str, lost_in: Str, litres: Volume, amount: Money) -> Sql {
  """
    insert into late_credit (month, group_id, lost_in, litres, amount)
    values ({month}, 1, {lost_in}, {litres}, {amount})
    """
}

// Closes a month that has just this bill.
pub fn closing(bill: Bill) -> Sql {
  month = ClosedMonth { month: bill.month, total: bill.total }
  "with closed as ({month.insert()}) {bill.insert()}"
}
