import keys
import tasks
import server/scenarios
import ./helpers { all_rows, is_conflict, named, test_keys, with_team }

with scenarios
with Keys, keys.KeyChecks = test_keys()

test "a branch takes its usage and its quotas with it, even inside a folder that's full" {
  with_team(team => {
    (left, right) = (team.folder(team.root, "left"), team.folder(team.root, "right"))
    branch = team.folder(left, "branch")
    file = team.file(branch, "a", 6)
    for folder in [team.root, right, branch] { _ = team.set_quota(folder, 6) }

    expect team.move(branch, right).int_at("quota") == 6
    expect team.path_of(file) == "/right/branch/a"
    expect team.usages([team.root, left, right, branch]) == [6, 0, 6, 6]
  })
}

test "a move that would overfill any enclosing quota changes nothing" {
  with_team(team => {
    outer = team.folder(team.root, "outer")
    inner = team.nest(outer, 3)
    branch = team.folder(team.root, "branch")
    _ = (team.file(outer, "a", 5), team.file(branch, "b", 6), team.set_quota(outer, 10))

    before = all_rows()
    expect is_conflict(team.move(branch, inner), "over_quota")
    expect all_rows() == before
  })
}

test "a move can rename, but never overwrites" {
  with_team(team => {
    folder = team.folder(team.root, "folder")
    (a, twin) = (team.file(team.root, "a", 1), team.file(folder, "a", 2))
    expect is_conflict(team.move(twin, team.root), "name_taken")
    expect is_conflict(team.post("/entries/{a}/move", named("Folder")), "name_taken")
    expect team.post("/entries/{a}/move", named("A")).text_at("path") == "/A"
    expect team.move(a, team.root).text_at("path") == "/A"
    expect is_conflict(team.post("/entries/{team.root}/move", named("root")), "is_root")
  })
}

test "a folder can't go inside itself, even if two moves cross" {
  with_team(team => {
    (a, b) = (team.folder(team.root, "a"), team.folder(team.root, "b"))
    expect is_conflict(team.move(a, a), "inside_itself")
    expect is_conflict(team.move(a, team.nest(a, 2)), "inside_itself")

    moves = [(team, a, b), (team.joined_by("bo", "member"), b, a)]
    statuses = tasks.map(moves, ((member, id, to)) => member.move(id, to).status())
    expect statuses.sorted() == [200, 409]
  })
}

test "a move can't take the bottom of a branch too deep" {
  with_team(team => {
    tall = team.folder(team.root, "tall")
    file = team.file(team.nest(tall, 97), "a", 1)
    one = team.folder(team.root, "one")
    expect is_conflict(team.move(tall, team.folder(one, "two")), "too_deep")
    expect team.move(tall, one).status() == 200
    expect team.path_of(file).count("/") == 100
  })
}
