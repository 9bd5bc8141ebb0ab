// The gas that each group sends back to the plant, in the litres of liquid that it would make.
import error
import json { Json }
import sql { Row }
import time { Date }
import server/db { Page, Tx }
import server/http { Created }
import server/row
import server/verbs { Verbs }
import ./access { Bearer, Technician, User }
import ./calendar
import ./groups
import ./inputs { Paging }
import ./units { Amount }

pub fn add_routes(edit router: http.Router<Bearer>) {
  router.query("GET /recoveries", list_recoveries)
  router.change("POST /recoveries", record_recovery)
  router.change("DELETE /recoveries/:id", delete_recovery)
}

data Recovery is Json, Row { id: Int, group_id: Int, litres: Amount, recovered_on: Date }
data Filter is http.Query { group_id: Int? = none }

fn list_recoveries(user: User, edit tx: Tx, filter: Filter, paging: Paging) -> Page<Recovery> {
  var rows = access.visible_recoveries(user)
  if filter.group_id is some(group_id) { rows = rows.where("group_id = {group_id}") }
  tx.page<Recovery>(rows, "id", paging.page())
}

data NewRecovery is Json { group_id: Int, litres: Amount, recovered_on: Date? }

// It's recorded as the meter shows it, even if that's more than can be credited.
fn record_recovery(staff: Technician, edit tx: Tx, new: NewRecovery) -> Created<Recovery> {
  groups.check_exists(edit tx, User.of_staff(staff), new.group_id)
  day = calendar.day_of_event(new.recovered_on)
  calendar.check_open(edit tx, day)
  Created(row.required(tx.execute_one<Recovery>("""
    insert into {access.recoveries(staff)} (group_id, litres, recovered_on)
    values ({new.group_id}, {new.litres}, {day}) returning *
    """)))
}

fn delete_recovery(staff: Technician, edit tx: Tx, id: Int) {
  recovery = error.found(tx.find<Recovery>(access.recoveries(staff), id))
  calendar.check_open(edit tx, recovery.recovered_on)
  tx.delete(access.recoveries(staff), recovery)
}
