// The physics groups that order helium and are billed for it.
import error
import json { Json }
import sql { Row }
import server/db { Tx }
import server/http { Created, Staff }
import server/row_ids { Id }
import server/verbs { Verbs }
import ./access { Groups }

pub fn add_routes(edit router: http.Router<Text>) { router.change("POST /groups", add_group) }

pub type Name = Text where 1 <= it.char_count() <= 100 and not it.is_blank()

data NewGroup is Json { name: Name }
data Group is Json, Row { id: Id<Groups>, name: Text }

fn add_group(staff: Staff<Text>, edit tx: Tx, new: NewGroup) -> Created<Group> {
  group = tx.execute_one<Group>("""
    insert into {access.groups(staff)} (name) values ({new.name})
    on conflict (name) do nothing returning *
    """)
    else fail error.conflict("Another group has that name.", code: "name_taken")

  Created(group)
}
