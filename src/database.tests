import keys
import sql
import server/db { Schema }
import server/scenarios
import server/test_db
import ./helpers {
  Team, all_rows, execute_plainly, is_conflict, new_team, operator, test_keys, texts, with_team,
  with_token,
}
import ./main
import ./statements { insertion, is_refused_by }

with scenarios
with Keys, keys.KeyChecks = test_keys()

// ## Rules

test "the database refuses a write that would break a rule" {
  with_team(team => {
    outer = team.folder(team.root, "outer")
    (empty, file) = (team.folder(outer, "empty"), team.file(outer, "file", 5))
    deeper = team.nest(empty, 2)
    shortcut = team.shortcut(team.root, "link", outer)
    before = all_rows()

    expect is_refused_by("usage_adds_up", "update entry set bytes = 6 where id = {file}")
    expect is_refused_by("usage_adds_up", "update entry set bytes = 1 where id = {deeper}")
    expect is_refused_by("usage_adds_up", "update entry set parent_id = {empty} where id = {file}")
    expect is_refused_by("only_trash_is_deleted", "delete from entry where id = {file}")
    expect is_refused_by(
      "shortcuts_add_nothing",
      "update entry set bytes = 1 where id = {shortcut}",
    )
    expect is_refused_by("within_quota", "update entry set quota = 4 where id = {outer}")
    expect is_refused_by(
      "never_inside_itself",
      "update entry set parent_id = {deeper} where id = {empty}",
    )
    expect is_refused_by(
      "shortcuts_never_loop",
      "update entry set target_id = id where id = {shortcut}",
    )
    expect is_refused_by(
      "one_name_per_folder",
      "update entry set name_key = 'file' where id = {empty}",
    )
    expect is_refused_by(
      "one_root_per_team",
      "update entry set parent_id = null where id = {empty}",
    )
    expect all_rows() == before
  })
}

test "only a folder holds anything, so no bytes can hide from a quota" {
  with_team(team => {
    small = team.folder(team.root, "small")
    (file, shortcut) = (team.file(small, "file", 1), team.shortcut(small, "link", small))
    empty = team.file(team.root, "empty", 0)
    _ = team.set_quota(small, 10)

    for parent in [file, shortcut] {
      expect is_refused_by("parent_is_a_folder", insertion(parent, "file", 999))
      expect is_refused_by(
        "parent_is_a_folder",
        "update entry set parent_id = {parent} where id = {empty}",
      )
    }

    expect is_refused_by(
      "parent_kind_is_folder",
      "update entry set parent_id = {file}, parent_kind = 'file' where id = {empty}",
    )
    expect is_refused_by(
      "parent_is_a_folder",
      "update entry set kind = 'file', quota = null where id = {small}",
    )
    execute_plainly(insertion(small, "file"))
  })
}

test "an entry stays what it is, and the root stays where it is" {
  with_team(team => {
    folder = team.folder(team.root, "folder")
    shortcut = team.shortcut(team.root, "link", folder)
    changes: List<sql.Statement> = [
      "update entry set kind = 'file' where id = {folder}",
      "update entry set id = id + 100 where id = {shortcut}",
    ]
    for change in changes { expect is_refused_by("id_team_and_kind_are_fixed", change) }

    expect is_refused_by(
      "root_stays",
      """
        update entry set trashed_at = now(), trashed_by = 'ann', old_path = '/', old_folder_ids = array[id]
        where id = {team.root}
        """,
    )
  })
}

test "a team's count of entries stays in range" {
  with_team(_ => {
    for count in [-5, -1, 200_001] {
      expect is_refused_by("entry_count_in_range", "update team set entry_count = {count}")
    }
  })
}

test "a team's next id stays in its own range, and never goes back" {
  with_team(team => {
    _ = team.folder(team.root, "a")
    expect is_refused_by("ids_used_in_range", "update team set ids_used = 1000000000")
    expect is_refused_by("ids_are_never_reused", "update team set ids_used = 0")
  })
}

// The server tests each rule itself, so only a bug can get as far as the database's refusal.
test "a change that one of the database's checks refuses gets 500, and isn't blamed on the caller" {
  with_team(team => {
    planted: List<sql.Statement> = [
      "alter table entry add constraint planted check (kind <> 'file') not valid",
      "alter table entry add constraint planted check (refuse('planted') is null) not valid",
    ]
    execute_plainly(planted[each(0..planted.size)])
    expect team.add_file(team.root, "a", 1).status() == 500
    expect team.usages([team.root]) == [0]
  })
}

// ## Rows that the first release wrote

// Its entries were numbered by the sequence, and its shortcut's target has been purged.
const old_team: Sql = """
  insert into account (name, token_hash) values ('ann', '');
  with new_team as (insert into team (name, entry_count) values ('old', 3)),
    new_owner as (insert into membership values (1, 'ann', 'owner'))
  insert into entry (id, team_id, parent_id, kind, name, name_key, bytes, target_id) values
    (1, 1, null, 'folder', '', '', 5, null),
    (2, 1, 1, 'folder', 'art', 'art', 5, null),
    (3, 1, 2, 'file', 'a', 'a', 5, null),
    (5, 1, 2, 'shortcut', 'broken', 'broken', 0, 4);
  select setval('entry_id_seq', 5)
  """

// Starts the server on rows that the first release wrote.
fn with_old_team(inserts: [Sql], scene: fn(Team)) {
  test_db.run(main.main, Migrations.steps[..8], inserts: inserts, () => {
    token = operator().post("/accounts/ann/token", "").text_at("token")
    scene(Team { client: with_token("ann", token), path: "/teams/1", root: 1 })
  })
}

test "a team from the first release keeps its ids, and works beside new entries" {
  with_old_team([old_team], team => {
    twin = team.copy_to(2, team.root).int_at("id")
    _ = (team.shortcut(2, "new", twin), team.shortcut(twin, "old", 2))
    expect team.resolve("/art/new/old/a").int_at("id") == 3
    expect is_conflict(team.resolve("/art/new/broken"), "leads_nowhere")
    expect team.usages([team.root]) == [10]
    expect new_team(team.client).root == 6
  })
}

test "a shortcut from the first release can be mended, with an old target or a new one" {
  with_old_team([old_team], team => {
    expect team.point(5, 2).status() == 200
    expect team.resolve("/art/broken/a").int_at("id") == 3
    expect team.point(5, team.folder(2, "new")).status() == 200
    _ = team.copy_to(2, team.root)
    expect team.resolve("/art (2)/broken").text_at("path") == "/art (2)/new"
  })
}

const old_trash: Sql = """
  with emptied as (update entry set bytes = 0 where id = 1)
  update entry
  set parent_id = null, trashed_at = now(), trashed_by = 'ann', old_path = '/art', old_folder_ids = array[1]
  where id = 2
  """

test "what the first release trashed can be looked in, and restored or purged in part" {
  with_old_team([old_team, old_trash], team => {
    expect texts(team.get("/trash/2/children"), "items", "old_path") == ["/art/a", "/art/broken"]
    expect texts(team.get("/trash/search?name=A"), "items", "old_path") == ["/art", "/art/a"]
    expect team.restore(3).text_at("path") == "/a"
    expect team.purge(5).status() == 204
    expect team.get("/trash").int_at("items.0.bytes") == 0
    expect team.get("/trash/2/children").int_at("items.size") == 0
  })
}
