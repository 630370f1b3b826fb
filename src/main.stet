// Tracks whose water is in a shared reservoir, and times releases to reach the districts' gates.
// Any number of copies can share the database. NOTES.md lists the rules that must always hold.

import cores
import keys
import settings
import system
import server/config
import server/db { Db, Tx }
import server/http
import ./access { Role }
import ./calendar
import ./canals
import ./database
import ./days
import ./deliveries
import ./districts
import ./flows
import ./limits
import ./offers
import ./orders
import ./schedule
import ./statements
import ./stretch_changes
import ./survey

fn add_routes(edit router: http.Router<Text>) {
  districts.add_routes(edit router)
  survey.add_routes(edit router)
  days.add_routes(edit router)
  canals.add_routes(edit router)
  stretch_changes.add_routes(edit router)
  limits.add_routes(edit router)
  flows.add_routes(edit router)
  orders.add_routes(edit router)
  offers.add_routes(edit router)
  schedule.add_routes(edit router)
  statements.add_routes(edit router)
  deliveries.add_routes(edit router)
  router.health("/healthz", () => true)
}

// HOSTS lists the names that the server answers to, and DATABASE_URL names the database.
fn main() {
  system.private_file_modes()  // so that this machine's other users can't read what it saves
  host = settings.host("HOST") else "127.0.0.1"
  port = settings.port("PORT") else 8080
  operator_token =
    Keys.get("OPERATOR_TOKEN") else fail config.invalid("OPERATOR_TOKEN", "it isn't set")
  if not keys.has_min_size(operator_token, 16) {
    fail config.invalid("OPERATOR_TOKEN", "it's under 16 bytes, so it could be guessed")
  }

  utc_offset = settings.parsed("UTC_OFFSET", calendar.parse_offset, "an offset such as -07:00")
    else calendar.UtcOffset { ahead: 0s }

  http_config = http.Config { max_body: 65_536, staff_role: Int(Role.operator) }

  // Check the settings first, since a migration can't be undone.
  http_config.validate(host)

  // Transactions behave as if they ran one at a time, across all copies of the server. So what a
  // handler has checked is still true when it commits.
  var opened = db.open_from_settings(db.all_serializable())

  // A write that keeps conflicting with others runs alone while they wait. That has to last for the
  // longest one, or a stream of orders could keep it from ever being saved.
  opened.max_write_pause = canals.longest_change

  // A transaction sends nothing while its orders are followed down the canals.
  opened.idle_transaction_timeout = flows.longest_check
  opened.migrate<database.Migrations>()

  // Up to four cores serve requests. They share what's created above, and the database's
  // connections. Each has its own copy of anything that's created inside this call.
  cores.each(config.core_count(port), _ => {
    with Db = opened, settings.Given = settings.give(utc_offset) {
      http.serve(
        host,
        port,
        http_config,
        request => access.sign_in(request, operator_token),
        http.json_errors,
        add_routes,
      )
    }
  })
}
