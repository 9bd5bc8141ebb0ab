// Managers add accounts, and hand out their tokens.
import error
import json { Json }
import sql { Row }
import server/auth
import server/db { Page, Tx }
import server/http { Created }
import server/row
import server/row_ids { Id }
import server/verbs { Verbs }
import ./access { Accounts, Bearer, Manager, Role }
import ./inputs { Name, Paging }

pub fn add_routes(edit router: http.Router<Bearer>) {
  router.query("GET /accounts", list_accounts)
  router.change("POST /accounts", add_account)

  // A token is never stored, so a retry can't be sent the same one. It gets a new one.
  router.change("POST /accounts/:id/token", replace_token, key: :ignored)
  router.change("DELETE /accounts/:id/token", revoke_token)
}

data Account is Json, Row { id: Id<Accounts>, name: Text, role: Role, group_id: Int? }

fn list_accounts(manager: Manager, edit tx: Tx, paging: Paging) -> Page<Account> {
  tx.page<Account>(access.accounts(manager), "id", paging.page())
}

data NewAccount is Json { name: Name, role: Role, group_id: Int? }

fn add_account(manager: Manager, edit tx: Tx, new: NewAccount) -> Created<Account> {
  error.check(
    (new.role == :member) == (new.group_id is not none),
    "A member needs a group_id, and staff can't have one.",
  )

  if new.group_id is some(id) {
    _ = error.found(tx.one<Int>("select id from {access.groups(manager)} where id = {id}"))
  }

  Created(row.required(tx.execute_one<Account>("""
    insert into {access.accounts(manager)} (name, role, group_id)
    values ({new.name}, {new.role}, {new.group_id}) returning *
    """)))
}

// The account's last token stops working.
fn replace_token(manager: Manager, edit tx: Tx, id: Int) -> http.Response {
  check_token_is_stored(id)
  token = auth.new_token()
  tx.must_change("update {access.accounts(manager)} set token_hash = {token.hash} where id = {id}")
  http.json_with_token(201, "token", token)
}

fn revoke_token(manager: Manager, edit tx: Tx, id: Int) {
  check_token_is_stored(id)
  tx.must_change("update {access.accounts(manager)} set token_hash = null where id = {id}")
}

fn check_token_is_stored(id: Int) {
  if id == access.admin_id {
    fail error.conflict(
      "The admin's token is the setting ADMIN_TOKEN. Change that, and restart the server.",
      code: "token_is_setting",
    )
  }
}
