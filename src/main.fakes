// Lets the tests in scenes/ run the real server beside a database of its own, on a simulated
// network and clock. That starts on 2027-03-01, just after 09:00 UTC. Each of their files says
// `with main`.
import keys { FakeKeys }
import sql
import server/db { Schema }
import server/scenarios
import server/test_db
import ./scenes/support/requests { operator_token }

with scenarios

// The test database accepts any client, so its password is empty.
with Keys, KeyChecks =
  FakeKeys.with_keys([("DATABASE_URL", "".bytes), ("OPERATOR_TOKEN", operator_token.bytes)])

pub fn with_server(scene: fn()) { test_db.run(main, database.Migrations.steps, scene) }

// The database starts with `rows`. If an older build saved them, `steps_run` is how many migration
// steps it had, and the server runs the rest.
pub fn with_saved_rows(rows: [Sql], steps_run: Int? = none, scene: fn()) {
  steps = database.Migrations.steps
  test_db.run(main, steps[..(steps_run else steps.size)], inserts: rows, scene)
}
