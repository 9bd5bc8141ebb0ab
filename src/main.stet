// A cryogenics lab's service for liquid helium orders and their monthly bills. Any number of copies
// can share the database. database.stet has the tables, and access.stet says who may do what.
// NOTES.md lists the rules that must always hold.

import cores
import keys
import settings
import system
import server/config
import server/db { Db, Tx }
import server/http
import ./access { Bearer, Role }
import ./accounts
import ./creditable
import ./database
import ./deliveries
import ./flasks
import ./groups
import ./months
import ./orders
import ./recoveries
import ./reservations

fn add_routes(edit router: http.Router<Bearer>) {
  accounts.add_routes(edit router)
  groups.add_routes(edit router)
  flasks.add_routes(edit router)
  orders.add_routes(edit router)
  router.background(reservations.replan_hourly)
  deliveries.add_routes(edit router)
  recoveries.add_routes(edit router)
  months.add_routes(edit router)
  creditable.add_routes(edit router)
  router.health("/healthz", () => true)
}

// HOSTS lists the names that the server answers to, and DATABASE_URL names the database.
fn main() {
  system.private_file_modes()  // so that this machine's other users can't read what it saves
  host = settings.host("HOST") else "127.0.0.1"
  port = settings.port("PORT") else 8080
  admin_token = Keys.get("ADMIN_TOKEN") else fail config.invalid("ADMIN_TOKEN", "it isn't set")
  if not keys.has_min_size(admin_token, 16) {
    fail config.invalid("ADMIN_TOKEN", "it's under 16 bytes, so it could be guessed")
  }

  http_config = http.Config { max_body: 65_536, staff_role: Int(Role.technician) }

  // Check the settings first, since a migration can't be undone.
  http_config.validate(host)

  // Transactions behave as if they ran one at a time, across all copies of the server. So what a
  // handler has checked is still true when it commits.
  var opened = db.open_from_settings(db.all_serializable())
  opened.migrate<database.Migrations>()

  // The saved plan may be from another day, or from a build with other rules.
  with Db = opened { db.transaction(tx => reservations.replan(edit tx)) }

  // Up to four cores serve requests. They share what's created above, and the database's
  // connections. Each has its own copy of anything that's created inside this call
  // (`stet doc SERVICE.cores`).
  cores.each(config.core_count(port), _ => {
    with Db = opened {
      http.serve(
        host,
        port,
        http_config,
        request => access.sign_in(request, admin_token),
        http.json_errors,
        add_routes,
      )
    }
  })
}
