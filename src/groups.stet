// The physics groups that order helium and are billed for it.
import error
import json { Json }
import sql { Row }
import server/db { Page, Tx }
import server/http { Created }
import server/row_ids { Id }
import server/verbs { Verbs }
import ./access { Bearer, Groups, Manager, User }
import ./inputs { Name, Paging }

pub fn add_routes(edit router: http.Router<Bearer>) {
  router.query("GET /groups", list_groups)
  router.change("POST /groups", add_group)
}

data Group is Json, Row { id: Id<Groups>, name: Text }

fn list_groups(user: User, edit tx: Tx, paging: Paging) -> Page<Group> {
  tx.page<Group>(access.visible_groups(user), "id", paging.page())
}

data NewGroup is Json { name: Name }

fn add_group(manager: Manager, edit tx: Tx, new: NewGroup) -> Created<Group> {
  group = tx.execute_one<Group>("""
    insert into {access.groups(manager)} (name) values ({new.name})
    on conflict (name) do nothing returning *
    """)
    else fail error.conflict("Another group has that name.", code: "name_taken")

  Created(group)
}

// Fails with 404 if there's no such group, or the caller can't see it.
pub fn check_exists(edit tx: Tx, user: User, id: Int) {
  _ = error.found(tx.find<Group>(access.visible_groups(user), id))
}
