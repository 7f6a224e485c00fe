// How Postgres's plans are kept from depending on its statistics. Read this before you add an
// index, or a statement on entries.
//
// A team can grow or shrink far faster than statistics are gathered. After a purge Postgres may
// expect a few rows, and read the whole table, or its smallest index, to find each one. It also
// keeps a trigger's first plan, however small that statement and the table were. Three things
// prevent that, and test/costs.py checks that they do.
//
// 1. Statements leave it little choice. A walk takes each step by `lateral` with `offset 0`, which
//    can't be turned into a join, and sets are compared by `except` or `intersect`, where a join
//    might become a nested loop. The triggers that look up entries also turn scans off, whoever is
//    writing.
// 2. Each of the server's transactions on entries begins with `settings`, which have it use the
//    index that reads the fewest rows, however many pages that has.
// 3. The indexes are arranged so that the right one wins a tie. If statistics show only one row,
//    all look equally good, and Postgres takes the newest that it can use. It can use any that has
//    team_id, by reading all of it. So any index but the foreign keys' has to be partial, and newer
//    than those. Its name has to sort after entry_with_kind too, since pg_restore makes them in
//    that order. If it begins with team_id, a walk could scan a whole team by it at each step, so
//    it needs a condition that no such step has.
import sql
import server/db

// access.stet sets these for the rest of the transaction, with its triggers and foreign keys. They
// also make planning look free, so the last stops Postgres from planning again for every row.
pub const settings: Sql = """
  values
    ('enable_seqscan', 'off'), ('enable_bitmapscan', 'off'), ('jit', 'off'),
    ('seq_page_cost', '0'), ('random_page_cost', '0'), ('cpu_operator_cost', '0'),
    ('plan_cache_mode', 'force_generic_plan')
  """

// ## Migrations
// These have been released, so don't edit them. database.stet has their order.

// If a few huge folders held most rows, Postgres would expect every folder to be huge, and read a
// whole team to find one's children. This has it expect ten.
pub const expect_small_folders =
  db.step("expect_small_folders", "alter table entry alter parent_id set (n_distinct = -0.1)")

// The same, for the walk back from a target that most shortcuts share. It only takes effect when
// statistics are gathered, so that's done now if there are any shortcuts.
pub const expect_many_targets = db.step(
  "expect_many_targets",
  """
    alter table entry alter target_id set (n_distinct = -0.1);
    do $$ begin
      if exists (select from entry where target_id is not null) then analyze entry (target_id); end if;
    end $$
    """,
)

// Makes three indexes again, so that they win a tie.
pub const renew_indexes = db.step(
  "renew_indexes",
  """
    alter table entry drop constraint one_name_per_folder;
    drop index entry_by_target, entry_in_trash;
    create unique index one_name_per_folder on entry (parent_id, team_id, name_key)
      where parent_id is not null;
    create index shortcuts_by_target on entry (target_id, team_id) where target_id is not null;
    create index trash_by_time on entry (team_id, trashed_at, id) where trashed_at is not null
    """,
)

// For the report of broken shortcuts. It begins with team_id, but no step of a walk asks for this
// kind.
pub const index_shortcuts_in_order = db.step(
  "index_shortcuts_in_order",
  """
    create index concurrently if not exists shortcuts_in_order on entry (team_id, id)
      where kind = 'shortcut'
    """,
)
