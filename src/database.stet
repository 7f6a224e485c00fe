// The tables, and the rules that the database keeps whichever route writes to them.
import server/db
import server/db_rules
import server/idempotency_sql

pub type Migrations {}

// At startup the server runs any of these that it hasn't run before. Once a step has been released,
// don't edit it, but add another at the end.
pub Migrations is db.Schema {
  steps = [
    db.app_id("e45f9ee21988851a"),
    idempotency_sql.create_table,
    db.step(
      "create_account",
      """
        create table account (
          name text primary key,
          token_hash bytea not null unique,
          teams_created bigint not null default 0)
        """,
    ),
    db.step(
      "create_team",
      """
        create table team (
          id bigserial primary key,
          name text not null);
        create table membership (
          team_id bigint not null references team,
          account text not null references account,
          role text not null check (role in ('member', 'admin', 'owner')),
          primary key (team_id, account));
        create index membership_by_account on membership (account, team_id)
        """,
    ),
    db_rules.always(
      "team_has_owner",
      "team",
      "exists (select 1 from membership where team_id = team.id and role = 'owner')",
      message: "a team has to keep an owner",
    ),
  ]
}
