// Rules about the shape of a tree, which the database checks whoever writes. These are migrations,
// so don't edit one that has been released.
//
// They aren't db_rules, because those are checked a row at a time, and one that walks a tree makes
// all teams take turns to commit. A large copy would then be slower, and hold up everyone. These
// lock only the team's row. Postgres keeps the plan that it made for the first statement, however
// small that and the table were, so they walk by `lateral`, compare sets by `except` and never
// scan.
import server/db

// A target never changes, so checking new rows is enough. Only the copy of a broken shortcut may
// have a target that's gone, and nothing else may come to have that id.
pub const new_shortcuts = db.step(
  "check_new_shortcuts",
  """
    create function refuse(rule text) returns void language plpgsql as $$
    begin
      raise 'the statement would break the rule %', rule
        using errcode = 'check_violation', constraint = rule;
    end $$;

    create function check_new_shortcuts() returns trigger language plpgsql
    set enable_seqscan = off set jit = off as $$
    begin
      perform from team where id = any(array(select distinct team_id from added)) for no key update;

      if exists (
        select from (
          select team_id, target_id, min(id) as id from added where target_id is not null
          group by team_id, target_id) link
        where not coalesce(
          (select team_id = link.team_id and kind <> 'file' from entry where id = link.target_id),
          (select true from entry
            where target_id = link.target_id and team_id = link.team_id and id + 0 < link.id limit 1),
          false))
      then perform refuse('target_is_a_folder_or_shortcut'); end if;

      if exists (
        select link.id from added, lateral (select id from entry where target_id = added.id offset 0) link
        except select id from added)
      then perform refuse('target_is_never_replaced'); end if;

      if exists (
        with recursive chain (id, hops) as (
          select target_id, 1 from added where target_id is not null
          union
          select (select target_id from entry where entry.id = chain.id), hops + 1 from chain
          where id is not null and hops <= 40)
        select from chain where id is not null and hops > 40)
      then perform refuse('at_most_40_hops'); end if;

      return null;
    end $$;

    create trigger check_new_shortcuts after insert on entry referencing new table as added
      for each statement execute function check_new_shortcuts()
    """,
)
