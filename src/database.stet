// The tables, and the rules that the database keeps whichever route writes to them.
import server/db
import server/idempotency_sql

pub type Migrations {}

// At startup the server runs any of these that it hasn't run before. To change a table, add a step
// at the end, and never edit one that has run.
pub Migrations is db.Schema {
  steps = [
    // Another app has another id, so neither starts on the other's database.
    db.app_id("460cd35264a2fdd2"),
    idempotency_sql.create_table,
    db.step(
      "create_district",
      """
        create table district (
          id bigserial primary key,
          name text not null unique,
          space bigint not null check (space > 0),
          token_hash bytea unique)
        """,
    ),
    db.step(
      "create_survey_point",
      """
        create table survey_point (
          level numeric(8, 3) primary key,
          volume bigint not null check (volume >= 0))
        """,
    ),
  ]
}
