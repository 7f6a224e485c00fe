// Checks that later migrations replaced. These steps have been released, so they can't be edited,
// and a new database still runs them. No rule or function here is in force.
//
// All that's left of them is the table usage_to_check, and the triggers check_relinking,
// check_removed and check_usage, which now run the functions of those names in triggers.stet.
import server/db
import server/db_rules

// Replaced by `usage`, since it took locks that all teams share.
pub const usage_adds_up = db_rules.always(
  "usage_adds_up",
  "entry",
  """
    kind <> 'folder' or bytes = (
      select coalesce(sum(child.bytes), 0) from entry child
      where child.team_id = entry.team_id and child.parent_id = entry.id)
    """,
)

// Replaced by `triggers.loops`, for the same reason.
pub const never_inside_itself = db_rules.on_update(
  "never_inside_itself",
  "entry",
  """
    new.parent_id is not distinct from old.parent_id or not exists (
      with recursive above (id) as (
        select new.parent_id
        union
        select (select parent_id from entry where entry.id = above.id) from above)
      select 1 from above where above.id = new.id)
    """,
)

// Replaced by id_team_and_kind_are_fixed in database.stet, so that a shortcut's target can change.
pub const identity_is_fixed = db_rules.on_update(
  "identity_is_fixed",
  "entry",
  """
    new.id = old.id and new.team_id = old.team_id and new.kind = old.kind
      and new.target_id is not distinct from old.target_id
    """,
)

// It let only a whole item leave the trash. `triggers.restoring_parts` and `purging_parts` replaced
// its two functions.
pub const trash = db.step(
  "check_trash",
  """
    -- The setting lasts until the transaction ends, and says what it has done so far.
    create function check_relinking() returns trigger language plpgsql as $$
    declare
      earlier text := coalesce(current_setting('folders.relinked', true), '');
      is_restore boolean := old.trashed_at is not null;
    begin
      perform from team where id = old.team_id for no key update;

      if not is_restore and live_depth(old.id) is null then perform refuse('trash_is_sealed'); end if;
      if earlier = 'restore' or (is_restore and earlier <> '') then
        perform refuse('restore_stands_alone');
      end if;

      perform set_config('folders.relinked', case when is_restore then 'restore' else 'other' end, true);
      return new;
    end $$;

    create trigger check_relinking before update on entry for each row
      when (new.parent_id is distinct from old.parent_id or new.trashed_at is distinct from old.trashed_at)
      execute function check_relinking();

    -- Each deleted entry is the top of a trashed branch, or goes with its parent.
    create function check_removed() returns trigger language plpgsql set jit = off as $$
    begin
      if exists (select parent_id from removed where trashed_at is null except select id from removed)
      then perform refuse('only_trash_is_deleted'); end if;

      return null;
    end $$;

    create trigger check_removed after delete on entry referencing old table as removed
      for each statement execute function check_removed()
    """,
)

// It read all the children of each folder that a change touched. `triggers.usage_gaps` replaced it.
pub const usage = db.step(
  "check_usage",
  """
    create unlogged table usage_to_check (id bigserial primary key, folder_ids bigint[] not null);

    create function note_usage_to_check() returns trigger language plpgsql set jit = off as $$
    declare ids bigint[];
    begin
      if tg_op = 'INSERT' then
        ids := array(select id from written where kind = 'folder' union select parent_id from written);
      else
        ids := array(
          select distinct unnest(array[id, parent_id]) from (
            (select id, parent_id, bytes from written except select id, parent_id, bytes from replaced)
            union all
            (select id, parent_id, bytes from replaced except select id, parent_id, bytes from written)
          ) changed);
      end if;

      if cardinality(ids) > 0 then insert into usage_to_check (folder_ids) values (ids); end if;
      return null;
    end $$;

    -- A delete needs no note, since check_removed lets no folder outlast a child that's deleted.
    create trigger note_added_usage after insert on entry referencing new table as written
      for each statement execute function note_usage_to_check();
    create trigger note_changed_usage after update on entry
      referencing old table as replaced new table as written
      for each statement execute function note_usage_to_check();

    create function check_usage() returns trigger language plpgsql
    set enable_seqscan = off set jit = off as $$
    begin
      if exists (
        select from unnest(new.folder_ids) as noted (id),
          lateral (select id, kind, bytes from entry where entry.id = noted.id offset 0) folder
        where folder.kind = 'folder'
          and folder.bytes <> (select coalesce(sum(bytes), 0) from entry where parent_id = folder.id))
      then perform refuse('usage_adds_up'); end if;

      delete from usage_to_check where id = new.id;
      return null;
    end $$;

    create constraint trigger check_usage after insert on usage_to_check
      deferrable initially deferred for each row execute function check_usage()
    """,
)

// It left a note for `usage`. `triggers.usage_gaps` replaced it with the same check, less the note.
pub const purging_parts = db.step(
  "check_purging_parts",
  """
    create or replace function check_removed() returns trigger language plpgsql
    set enable_seqscan = off set jit = off as $$
    declare
      kept bigint[] := array(
        select parent_id from removed where trashed_at is null except select id from removed);
    begin
      -- A lock alone wouldn't stop a transaction whose snapshot is older than the item's restore.
      update team set name = name where id = any(array(select distinct team_id from removed));

      -- A null is the parent of a root.
      if exists (select from unnest(kept) as parent (id) where id is null or live_depth(id) is not null)
      then perform refuse('only_trash_is_deleted'); end if;

      if cardinality(kept) > 0 then insert into usage_to_check (folder_ids) values (kept); end if;
      return null;
    end $$
    """,
)
