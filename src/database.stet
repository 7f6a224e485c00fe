// The tables, and the rules that the database keeps whichever route writes to them.
//
// The steps below are in the order of their release. What's in force today is:
// - The tables, constraints and db_rules that are written out here. A comment says so where a later
//   step drops a part of one.
// - All of triggers.stet, which has the checks on entries that read other rows.
// - All of plans.stet, which has the later indexes, and says why they're as they are.
// - None of the checks in history.stet, which were replaced. Its top says what's left of them.
import server/db
import server/db_rules
import server/idempotency_sql
import ./history
import ./plans
import ./triggers

pub type Migrations {}

// At startup the server runs any of these that it hasn't run before. Once a step has been released,
// don't edit it, but add another at the end.
pub Migrations is db.Schema {
  steps = [
    db.app_id("e45f9ee21988851a"),
    idempotency_sql.create_table,
    db.step(
      "create_account",
      """
        create table account (
          name text primary key,
          token_hash bytea not null unique,
          teams_created bigint not null default 0)
        """,
    ),
    db.step(
      "create_team",
      """
        create table team (
          id bigserial primary key,
          name text not null);
        create table membership (
          team_id bigint not null references team,
          account text not null references account,
          role text not null check (role in ('member', 'admin', 'owner')),
          primary key (team_id, account));
        create index membership_by_account on membership (account, team_id)
        """,
    ),
    db_rules.always(
      "team_has_owner",
      "team",
      "exists (select 1 from membership where team_id = team.id and role = 'owner')",
      message: "a team has to keep an owner",
    ),
    // target_id has no foreign key, since a shortcut outlives a target that's purged.
    //
    // Three things here are no longer as written. parent_is_a_folder replaces the foreign key on
    // parent_id, and `triggers.changed_targets` replaces shortcuts_never_loop.
    // `plans.renew_indexes` makes one_name_per_folder again, and entry_by_target and entry_in_trash
    // under new names.
    db.step(
      "create_entry",
      """
        create table entry (
          id bigserial primary key,
          team_id bigint not null references team,
          parent_id bigint,
          kind text not null check (kind in ('folder', 'file', 'shortcut')),
          name text not null,
          name_key text collate "C" not null,
          bytes bigint not null default 0 check (bytes >= 0),
          quota bigint check (quota is null or kind = 'folder'),
          constraint within_quota check (bytes <= quota),
          target_id bigint check ((target_id is not null) = (kind = 'shortcut')),
          constraint shortcuts_add_nothing check (kind <> 'shortcut' or bytes = 0),
          constraint shortcuts_never_loop check (target_id < id),
          trashed_at timestamptz,
          trashed_by text,
          old_path text,
          old_folder_ids bigint[],
          check (num_nulls(trashed_at, trashed_by, old_path, old_folder_ids) in (0, 4)),
          constraint trash_is_cut_off check (trashed_at is null or parent_id is null),
          unique (id, team_id),
          foreign key (parent_id, team_id) references entry (id, team_id),
          constraint one_name_per_folder unique (parent_id, team_id, name_key));
        create unique index one_root_per_team on entry (team_id)
          where parent_id is null and trashed_at is null;
        create index entry_by_target on entry (target_id, team_id) where target_id is not null;
        create index entry_in_trash on entry (team_id, trashed_at, id) where trashed_at is not null;
        alter table team
          add root_id bigint not null default nextval('entry_id_seq'),
          add entry_count bigint not null default 0,
          add foreign key (root_id, id) references entry (id, team_id) deferrable initially deferred
        """,
    ),
    history.usage_adds_up,
    history.never_inside_itself,
    // A foreign key can only compare columns, so parent_kind is one that's always 'folder'.
    db.step(
      "index_entry_with_kind",
      "create unique index concurrently if not exists entry_with_kind on entry (id, team_id, kind)",
    ),
    db.step(
      "parent_is_a_folder",
      """
        alter table entry
          add parent_kind text not null default 'folder',
          add constraint parent_kind_is_folder check (parent_kind = 'folder') not valid,
          add constraint parent_is_a_folder foreign key (parent_id, team_id, parent_kind)
            references entry (id, team_id, kind) not valid
        """,
    ),
    db.step(
      "validate_parents",
      """
        alter table entry
          validate constraint parent_kind_is_folder,
          validate constraint parent_is_a_folder
        """,
    ),
    // The new key says all that this one did.
    db.step(
      "drop_plain_parent_key",
      "alter table entry drop constraint entry_parent_id_team_id_fkey",
    ),
    history.identity_is_fixed,
    db_rules.on_update(
      "root_stays",
      "entry",
      """
        old.parent_id is not null or old.trashed_at is not null
          or (new.parent_id is null and new.trashed_at is null)
        """,
    ),
    db.step(
      "entry_count_in_range",
      "alter table team add constraint entry_count_in_range check (entry_count between 0 and 200000)",
    ),
    triggers.new_shortcuts,
    plans.expect_small_folders,
    triggers.depth,
    history.trash,
    // Each team numbers its own entries (ids.stet), and the sequence is left with the ids below
    // all of those, for roots. An older build would give a shortcut a lower id than its target's.
    db.step(
      "number_entries_by_team",
      """
        alter table team
          add ids_used bigint not null default 0,
          add constraint ids_used_in_range check (ids_used between 0 and 999999999);
        alter sequence entry_id_seq maxvalue 999999999
        """,
    ).block_rollback(),
    db_rules.on_update("ids_are_never_reused", "team", "new.ids_used >= old.ids_used"),
    triggers.loops,
    db_rules.drop("never_inside_itself"),
    history.usage,
    db_rules.drop("usage_adds_up"),
    triggers.restoring_parts,
    history.purging_parts,
    // A target may change, and be newer than its shortcut. The trigger keeps out loops instead.
    triggers.changed_targets,
    db_rules.on_update(
      "id_team_and_kind_are_fixed",
      "entry",
      "new.id = old.id and new.team_id = old.team_id and new.kind = old.kind",
    ),
    db_rules.drop("identity_is_fixed"),
    db.step("allow_newer_targets", "alter table entry drop constraint shortcuts_never_loop"),
    plans.expect_many_targets,
    plans.renew_indexes,
    triggers.usage_gaps,
    plans.index_shortcuts_in_order,
  ]
}
