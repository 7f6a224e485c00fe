// That old rows still work. The rest of the store is tested through each module's routes.
import keys
import sql
import server/db { Schema }
import server/scenarios
import server/test_db
import ./database
import ./helpers { Team, is_conflict, new_team, operator, test_keys, texts, with_token }
import ./main

with scenarios
with Keys, keys.KeyChecks = test_keys()

// Its entries were numbered by the sequence, and its shortcut's target has been purged.
const old_team: Sql = """
  insert into account (name, token_hash) values ('ann', '');
  with new_team as (insert into team (name, entry_count) values ('old', 3)),
    new_owner as (insert into membership values (1, 'ann', 'owner'))
  insert into entry (id, team_id, parent_id, kind, name, name_key, bytes, target_id) values
    (1, 1, null, 'folder', '', '', 5, null),
    (2, 1, 1, 'folder', 'art', 'art', 5, null),
    (3, 1, 2, 'file', 'a', 'a', 5, null),
    (5, 1, 2, 'shortcut', 'broken', 'broken', 0, 4);
  select setval('entry_id_seq', 5)
  """

// Starts the server on rows that the first release wrote.
fn with_old_team(inserts: [Sql], scene: fn(Team)) {
  test_db.run(main.main, database.Migrations.steps[..8], inserts: inserts, () => {
    token = operator().post("/accounts/ann/token", "").text_at("token")
    scene(Team { client: with_token("ann", token), path: "/teams/1", root: 1 })
  })
}

test "a team from the first release keeps its ids, and works beside new entries" {
  with_old_team([old_team], team => {
    twin = team.copy_to(2, team.root).int_at("id")
    _ = (team.shortcut(2, "new", twin), team.shortcut(twin, "old", 2))
    expect team.resolve("/art/new/old/a").int_at("id") == 3
    expect is_conflict(team.resolve("/art/new/broken"), "leads_nowhere")
    expect team.usages([team.root]) == [10]
    expect new_team(team.client).root == 6
  })
}

test "a shortcut from the first release can be mended, with an old target or a new one" {
  with_old_team([old_team], team => {
    expect team.point(5, 2).status() == 200
    expect team.resolve("/art/broken/a").int_at("id") == 3
    expect team.point(5, team.folder(2, "new")).status() == 200
    _ = team.copy_to(2, team.root)
    expect team.resolve("/art (2)/broken").text_at("path") == "/art (2)/new"
  })
}

const old_trash: Sql = """
  with emptied as (update entry set bytes = 0 where id = 1)
  update entry
  set parent_id = null, trashed_at = now(), trashed_by = 'ann', old_path = '/art', old_folder_ids = array[1]
  where id = 2
  """

test "what the first release trashed can be looked in, and restored or purged in part" {
  with_old_team([old_team, old_trash], team => {
    expect texts(team.get("/trash/2/children"), "items", "old_path") == ["/art/a", "/art/broken"]
    expect texts(team.get("/trash/search?name=A"), "items", "old_path") == ["/art", "/art/a"]
    expect team.restore(3).text_at("path") == "/a"
    expect team.purge(5).status() == 204
    expect team.get("/trash").int_at("items.0.bytes") == 0
    expect team.get("/trash/2/children").int_at("items.size") == 0
  })
}
