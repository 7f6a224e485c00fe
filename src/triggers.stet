// The checks on entries that read other rows, which the database makes whoever writes. Each of
// these steps is in force, and no function is defined twice here. They've been released, so don't
// edit one. To change a check, add a step that replaces it, and move the old step to history.stet.
//
//   Function                  Defined in       Runs
//   check_new_shortcuts       new_shortcuts    after an insert
//   note_new_shortcuts        changed_targets  after an insert
//   check_changed_target      changed_targets  after a row's target changes
//   check_new_depths          depth            after an insert
//   check_moved_depth         depth            before a row gets a new parent
//   check_not_inside_itself   loops            before a row gets a new parent
//   check_relinking *         restoring_parts  before a row is moved, trashed or restored
//   check_removed *           usage_gaps       after a delete
//   note_usage_gaps           usage_gaps       after an insert, an update or a delete
//   check_usage *             usage_gaps       at the commit, for the notes in usage_to_check
//
// * This took the place of an older function, so it's run by a trigger that history.stet created.
//
// These aren't db_rules, because those are checked a row at a time, and one that reads other rows
// takes locks that all teams share. A large copy would then be slower, and hold up everyone. These
// lock only the team's row. plans.stet says why their queries are written as they are.
import server/db

// ## Shortcuts

// This checks new rows, and `changed_targets` checks a target that changes. Only the copy of a
// broken shortcut may have a target that's gone, and nothing else may come to have that id.
// It also defines `refuse`, which every check uses.
pub const new_shortcuts = db.step(
  "check_new_shortcuts",
  """
    create function refuse(rule text) returns void language plpgsql as $$
    begin
      raise 'the statement would break the rule %', rule
        using errcode = 'check_violation', constraint = rule;
    end $$;

    create function check_new_shortcuts() returns trigger language plpgsql
    set enable_seqscan = off set jit = off as $$
    begin
      perform from team where id = any(array(select distinct team_id from added)) for no key update;

      if exists (
        select from (
          select team_id, target_id, min(id) as id from added where target_id is not null
          group by team_id, target_id) link
        where not coalesce(
          (select team_id = link.team_id and kind <> 'file' from entry where id = link.target_id),
          (select true from entry
            where target_id = link.target_id and team_id = link.team_id and id + 0 < link.id limit 1),
          false))
      then perform refuse('target_is_a_folder_or_shortcut'); end if;

      if exists (
        select link.id from added, lateral (select id from entry where target_id = added.id offset 0) link
        except select id from added)
      then perform refuse('target_is_never_replaced'); end if;

      if exists (
        with recursive chain (id, hops) as (
          select target_id, 1 from added where target_id is not null
          union
          select (select target_id from entry where entry.id = chain.id), hops + 1 from chain
          where id is not null and hops <= 40)
        select from chain where id is not null and hops > 40)
      then perform refuse('at_most_40_hops'); end if;

      return null;
    end $$;

    create trigger check_new_shortcuts after insert on entry referencing new table as added
      for each statement execute function check_new_shortcuts()
    """,
)

// A live shortcut may get another target. Any loop or longer chain that results passes through it,
// so this walks both ways from there. Shortcuts in the trash count, since they may be restored.
pub const changed_targets = db.step(
  "check_changed_targets",
  """
    create function check_changed_target() returns trigger language plpgsql
    set enable_seqscan = off set jit = off as $$
    declare ahead bigint[];
    begin
      -- A lock alone wouldn't stop a transaction whose snapshot is older than another's change.
      update team set name = name where id = new.team_id;

      if live_depth(new.id) is null then perform refuse('trash_is_sealed'); end if;
      if not coalesce(
        (select team_id = new.team_id and kind <> 'file' from entry where id = new.target_id), false)
      then perform refuse('target_is_a_folder_or_shortcut'); end if;

      -- The target of each shortcut on the way, so there's one for each hop.
      ahead := array(
        with recursive chain (id, hops) as (
          select new.target_id, 1
          union all
          select (select target_id from entry where entry.id = chain.id), hops + 1 from chain
          where id is not null and hops <= 40)
        select id from chain where id is not null);
      if new.id = any(ahead) then perform refuse('shortcuts_never_loop'); end if;

      if exists (
        with recursive behind (id, hops) as (
          select new.id, cardinality(ahead)
          union all
          select link.id, hops + 1 from behind,
            lateral (select id from entry where target_id = behind.id offset 0) link
          where hops <= 40)
        select from behind where hops > 40)
      then perform refuse('at_most_40_hops'); end if;

      return null;
    end $$;

    create trigger check_changed_target after update on entry for each row
      when (new.target_id is distinct from old.target_id)
      execute function check_changed_target();

    -- A new shortcut lengthens a chain too, so it has to stop such a transaction in the same way.
    create function note_new_shortcuts() returns trigger language plpgsql
    set enable_seqscan = off set jit = off as $$
    begin
      update team set name = name
      where id = any(array(select distinct team_id from added where target_id is not null));
      return null;
    end $$;

    create trigger note_new_shortcuts after insert on entry referencing new table as added
      for each statement execute function note_new_shortcuts()
    """,
)

// ## Where an entry may go

// Every entry is added or moved to a live place, and no path gets more than 100 names. This also
// defines `live_depth`, which is how every check tells what's live from what's in the trash.
pub const depth = db.step(
  "check_depth",
  """
    -- How many names an entry's path has, or null if it isn't live or they're over 100.
    create function live_depth(entry_id bigint) returns int language plpgsql
    set enable_seqscan = off set jit = off as $$
    begin
      return (
        with recursive above as (
          select parent_id, trashed_at, 0 as depth from entry where id = entry_id
          union all
          select next.parent_id, next.trashed_at, depth + 1 from above,
            lateral (select * from entry where id = above.parent_id offset 0) next
          where depth < 100)
        select depth from above where parent_id is null and trashed_at is null);
    end $$;

    -- It walks down from the new entries whose parents aren't new, and has to reach them all.
    create function check_new_depths() returns trigger language plpgsql
    set enable_seqscan = off set jit = off as $$
    begin
      perform from team where id = any(array(select distinct team_id from added)) for no key update;

      if exists (
        with recursive tops as (
          select id from added
          except
          select child.id from added,
            lateral (select id from entry where parent_id = added.id offset 0) child
          where added.kind = 'folder'),
        placed (id, is_folder, depth) as (
          select id, true, live_depth(id) from tops
          union all
          select child.id, child.kind = 'folder', depth + 1 from placed,
            lateral (select * from entry where parent_id = placed.id offset 0) child
          where is_folder and depth < 100)
        select id from added except select id from placed where depth is not null)
      then perform refuse('live_within_100_levels'); end if;

      return null;
    end $$;

    create trigger check_new_depths after insert on entry referencing new table as added
      for each statement execute function check_new_depths();

    -- It runs before each row, so a statement that moves several is judged as one move after another.
    create function check_moved_depth() returns trigger language plpgsql
    set enable_seqscan = off set jit = off as $$
    declare new_depth int;
    begin
      perform from team where id = old.team_id for no key update;

      new_depth := live_depth(new.parent_id) + 1;
      if new_depth <= live_depth(old.id) then return new; end if;

      if new_depth is null or exists (
        with recursive placed (id, is_folder, depth) as (
          select old.id, true, new_depth
          union all
          select child.id, child.kind = 'folder', depth + 1 from placed,
            lateral (select * from entry where parent_id = placed.id offset 0) child
          where is_folder and depth <= 100)
        select from placed where depth > 100)
      then perform refuse('live_within_100_levels'); end if;

      return new;
    end $$;

    create trigger check_moved_depth before update on entry for each row
      when (new.parent_id is not null and new.parent_id is distinct from old.parent_id)
      execute function check_moved_depth()
    """,
)

// No folder ends up inside itself. check_new_depths sees to that for new ones.
pub const loops = db.step(
  "check_loops",
  """
    create function check_not_inside_itself() returns trigger language plpgsql
    set enable_seqscan = off set jit = off as $$
    begin
      -- A lock alone wouldn't stop a transaction whose snapshot is older than another's move.
      update team set name = name where id = old.team_id;

      if exists (
        with recursive above (id) as (
          select new.parent_id
          union
          select (select parent_id from entry where entry.id = above.id) from above)
        select from above where above.id = old.id)
      then perform refuse('never_inside_itself'); end if;

      return new;
    end $$;

    create trigger check_not_inside_itself before update on entry for each row
      when (new.parent_id is not null and new.parent_id is distinct from old.parent_id)
      execute function check_not_inside_itself()
    """,
)

// ## The trash, and usage

// An item or a part moves only to join a folder, which check_moved_depth finds live. That's a
// restore, and its transaction may move or trash nothing else. The setting `folders.relinked` lasts
// until the transaction ends, and says what it has done so far.
pub const restoring_parts = db.step(
  "check_restoring_parts",
  """
    create or replace function check_relinking() returns trigger language plpgsql as $$
    declare
      earlier text := coalesce(current_setting('folders.relinked', true), '');
      is_restore boolean;
    begin
      perform from team where id = old.team_id for no key update;

      is_restore := live_depth(old.id) is null;
      if is_restore and new.parent_id is null then perform refuse('trash_is_sealed'); end if;
      if earlier = 'restore' or (is_restore and earlier <> '') then
        perform refuse('restore_stands_alone');
      end if;

      perform set_config('folders.relinked', case when is_restore then 'restore' else 'other' end, true);
      return new;
    end $$
    """,
)

// This drops what it replaces, and then defines two checks.
//
// Each folder's usage is the sum of its children's. A folder's gap is its usage less that sum, and
// is 0 between transactions. A change takes several statements, so each notes what it adds to each
// gap, and at the commit only a folder whose notes don't cancel out is added up. That needs no
// lock, since two changes that each keep a sum right also do together.
//
// Only what's in the trash is deleted. Each deleted entry is the top of an item, goes with its
// parent, or leaves a parent that's in the trash. Nothing limits a delete to one item or part.
pub const usage_gaps = db.step(
  "check_usage_gaps",
  """
    drop trigger note_added_usage on entry;
    drop trigger note_changed_usage on entry;
    drop function note_usage_to_check;
    alter table usage_to_check add gaps numeric[];

    -- Its argument is 1 for rows that came, and -1 for rows that went. An update has both.
    create function note_usage_gaps() returns trigger language plpgsql set jit = off as $$
    begin
      insert into usage_to_check (folder_ids, gaps)
      select array_agg(id), array_agg(gap * tg_argv[0]::int) from (
        select id, sum(bytes) as gap from (
          select id, bytes from changed where kind = 'folder'
          union all
          select parent_id, -bytes from changed where parent_id is not null) share
        group by id having sum(bytes) <> 0) folder
      having count(*) > 0;
      return null;
    end $$;

    create trigger note_added_usage after insert on entry referencing new table as changed
      for each statement execute function note_usage_gaps('1');
    create trigger note_written_usage after update on entry referencing new table as changed
      for each statement execute function note_usage_gaps('1');
    create trigger note_replaced_usage after update on entry referencing old table as changed
      for each statement execute function note_usage_gaps('-1');
    create trigger note_removed_usage after delete on entry referencing old table as changed
      for each statement execute function note_usage_gaps('-1');

    -- No note is ever committed, so a transaction sees only its own. The first takes them all.
    create or replace function check_usage() returns trigger language plpgsql
    set enable_seqscan = off set jit = off as $$
    declare doubtful bigint[];
    begin
      with note as (delete from usage_to_check where id >= new.id returning folder_ids, gaps)
      select array(
        select noted.id from note, unnest(folder_ids, gaps) as noted (id, gap)
        group by noted.id having sum(gap) <> 0)
      into doubtful;

      if exists (
        select from unnest(doubtful) as noted (id),
          lateral (select id, kind, bytes from entry where entry.id = noted.id offset 0) folder
        where folder.kind = 'folder'
          and folder.bytes <> (select coalesce(sum(bytes), 0) from entry where parent_id = folder.id))
      then perform refuse('usage_adds_up'); end if;

      return null;
    end $$;

    -- As in `purging_parts`, but without its note.
    create or replace function check_removed() returns trigger language plpgsql
    set enable_seqscan = off set jit = off as $$
    declare
      kept bigint[] := array(
        select parent_id from removed where trashed_at is null except select id from removed);
    begin
      -- A lock alone wouldn't stop a transaction whose snapshot is older than the item's restore.
      update team set name = name where id = any(array(select distinct team_id from removed));

      -- A null is the parent of a root.
      if exists (select from unnest(kept) as parent (id) where id is null or live_depth(id) is not null)
      then perform refuse('only_trash_is_deleted'); end if;

      return null;
    end $$
    """,
)
