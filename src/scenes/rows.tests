// For scenes that write to the database behind the server's back.
import json { Json }
import sql
import server/db
import server/test_db
import ../units { Money, Volume }

// Sends the statements in one transaction. Returns the rule that refused them, or "" if none did.
pub fn refusal(statements: [Sql]) -> Text {
  with db.Pool = db.new_pool(), db.Db = test_db.of_scene() {
    {
      db.transaction(tx => for statement in statements { tx.execute(db.unchecked(statement)) })
      ""
    } catch e {
      if e.cause is :constraint(name) | :duplicate(name) { name } else { "{e}" }
    }
  }
}

// Each field goes in the column of its name. An older build's table ignores those that it lacks.
fn insert_into<T: Json>(name: Sql, row: T) -> Sql {
  "insert into {name} select * from json_populate_record(null::{name}, {json.encode(row)}::json)"
}

pub data ClosedMonth {
  month: Text,
  recovered_price: Money = 4,
  lost_price: Money = 30,
  plant_loss_litres: Volume = 0,
  plant_loss_cost: Money = 0,
  total: Money = 0,
}

ClosedMonth is Json

pub fn ClosedMonth.insert(self) -> Sql { insert_into("closed_month", self) }

pub data Bill {
  month: Text,
  group_id: Int = 1,
  litres_taken: Volume = 0,
  litres_returned: Volume = 0,
  gas_recovered: Volume = 0,
  gas_brought_forward: Volume = 0,
  litres_credited: Volume = 0,
  litres_lost: Volume = 0,
  gas_carried_forward: Volume = 0,
  gas_uncredited: Volume? = none,
  helium_charge: Money = 0,
  recovery_credit: Money = 0,
  late_credit: Money = 0,
  plant_loss_share: Money = 0,
  total: Money = 0,
}

Bill is Json

pub fn Bill.insert(self) -> Sql { insert_into("bill", self) }
