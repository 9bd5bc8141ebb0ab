// For scenes that write to the database behind the server's back.
import sql
import server/db
import server/test_db

// Sends the statements in one transaction. Returns the rule that refused them, or "" if none did.
pub fn refusal(statements: [Sql]) -> Text {
  with db.Pool = db.new_pool(), db.Db = test_db.of_scene() {
    {
      db.transaction(tx => for statement in statements { tx.execute(db.unchecked(statement)) })
      ""
    } catch e {
      if e.cause is :constraint(name) | :duplicate(name) { name } else { "{e}" }
    }
  }
}
