// No route should be able to break these rules, so they're tried with plain statements.
import keys
import sql
import server/db
import server/scenarios
import server/test_db
import ./helpers { all_rows, test_keys, with_team }

with scenarios
with Keys, keys.KeyChecks = test_keys()

fn is_refused_by(rule: Str, statement: sql.Statement) -> Bool {
  with db.Pool = db.new_pool(), db.Db = test_db.of_scene() {
    _ = db.execute(statement) catch e { return "{e.detail()}".contains(rule) }
  }

  false
}

test "the database refuses a write that would break a rule" {
  with_team(team => {
    outer = team.folder(team.root, "outer")
    (empty, file) = (team.folder(outer, "empty"), team.file(outer, "file", 5))
    deeper = team.nest(empty, 2)
    shortcut = team.shortcut(team.root, "link", outer)
    before = all_rows()

    expect is_refused_by("usage_adds_up", "update entry set bytes = 6 where id = {file}")
    expect is_refused_by("usage_adds_up", "update entry set bytes = 1 where id = {deeper}")
    expect is_refused_by("usage_adds_up", "update entry set parent_id = {empty} where id = {file}")
    expect is_refused_by("usage_adds_up", "delete from entry where id = {file}")
    expect is_refused_by(
      "shortcuts_add_nothing",
      "update entry set bytes = 1 where id = {shortcut}",
    )
    expect is_refused_by("within_quota", "update entry set quota = 4 where id = {outer}")
    expect is_refused_by(
      "never_inside_itself",
      "update entry set parent_id = {deeper} where id = {empty}",
    )
    expect is_refused_by(
      "shortcuts_never_loop",
      "update entry set target_id = id where id = {shortcut}",
    )
    expect is_refused_by(
      "one_name_per_folder",
      "update entry set name_key = 'file' where id = {empty}",
    )
    expect is_refused_by(
      "one_root_per_team",
      "update entry set parent_id = null where id = {empty}",
    )
    expect all_rows() == before
  })
}
