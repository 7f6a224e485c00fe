// The tables, and the rules that the database keeps whichever route writes to them.
import server/db
import server/idempotency_sql

pub type Migrations {}

// At startup the server runs any of these that it hasn't run before. Once a step has been released,
// don't edit it, but add another at the end.
pub Migrations is db.Schema {
  steps = [
    db.app_id("e45f9ee21988851a"),
    idempotency_sql.create_table,
    db.step(
      "create_account",
      """
        create table account (
          name text primary key,
          token_hash bytea not null unique)
        """,
    ),
  ]
}
