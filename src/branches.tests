import keys
import tasks
import server/scenarios
import ./helpers { all_rows, is_conflict, named, test_keys, with_team }

with scenarios
with Keys, keys.KeyChecks = test_keys()

test "a branch takes its usage and its quotas with it, even inside a folder that's full" {
  with_team(team => {
    (left, right) = (team.folder(team.root, "left"), team.folder(team.root, "right"))
    branch = team.folder(left, "branch")
    file = team.file(branch, "a", 6)
    for folder in [team.root, right, branch] { _ = team.set_quota(folder, 6) }

    expect team.move(branch, right).int_at("quota") == 6
    expect team.path_of(file) == "/right/branch/a"
    expect team.usages([team.root, left, right, branch]) == [6, 0, 6, 6]
  })
}

test "a move that would overfill any enclosing quota changes nothing" {
  with_team(team => {
    outer = team.folder(team.root, "outer")
    inner = team.nest(outer, 3)
    branch = team.folder(team.root, "branch")
    _ = (team.file(outer, "a", 5), team.file(branch, "b", 6), team.set_quota(outer, 10))

    before = all_rows()
    expect is_conflict(team.move(branch, inner), "over_quota")
    expect all_rows() == before
  })
}

test "a move can rename, but never overwrites" {
  with_team(team => {
    folder = team.folder(team.root, "folder")
    (a, twin) = (team.file(team.root, "a", 1), team.file(folder, "a", 2))
    expect is_conflict(team.move(twin, team.root), "name_taken")
    expect is_conflict(team.post("/entries/{a}/move", named("Folder")), "name_taken")
    expect team.post("/entries/{a}/move", named("A")).text_at("path") == "/A"
    expect team.move(a, team.root).text_at("path") == "/A"
    expect is_conflict(team.post("/entries/{team.root}/move", named("root")), "is_root")
  })
}

test "a folder can't go inside itself, even if two moves cross" {
  with_team(team => {
    (a, b) = (team.folder(team.root, "a"), team.folder(team.root, "b"))
    expect is_conflict(team.move(a, a), "inside_itself")
    expect is_conflict(team.move(a, team.nest(a, 2)), "inside_itself")

    moves = [(team, a, b), (team.joined_by("bo", "member"), b, a)]
    statuses = tasks.map(moves, ((member, id, to)) => member.move(id, to).status())
    expect statuses.sorted() == [200, 409]
  })
}

test "a move can't take the bottom of a branch too deep" {
  with_team(team => {
    tall = team.folder(team.root, "tall")
    file = team.file(team.nest(tall, 97), "a", 1)
    one = team.folder(team.root, "one")
    expect is_conflict(team.move(tall, team.folder(one, "two")), "too_deep")
    expect team.move(tall, one).status() == 200
    expect team.path_of(file).count("/") == 100
  })
}

test "a copy has all of the branch but its quotas, and counts against those around it" {
  with_team(team => {
    (branch, to) = (team.folder(team.root, "branch"), team.folder(team.root, "to"))
    _ = team.file(team.folder(branch, "inner"), "a", 6)
    _ = (team.set_quota(branch, 6), team.set_quota(to, 11))

    copied = team.copy_to(branch, to)
    expect copied.text_at("path") == "/to/branch" and not copied.contains("quota")
    expect team.resolve("/to/branch/inner/a").int_at("size") == 6
    expect team.usages([team.root, branch, to]) == [12, 6, 6]

    before = all_rows()
    expect is_conflict(team.copy_to(branch, to), "over_quota")
    expect all_rows() == before
  })
}

test "a copy is numbered if its name is taken, unless the name was asked for" {
  with_team(team => {
    file = team.file(team.root, "a.txt", 1)
    for number in 2..=103 {
      expect team.post("/entries/{file}/copy").text_at("path") == "/a ({number}).txt"
    }

    expect is_conflict(team.post("/entries/{file}/copy", named("a.txt")), "name_taken")
    expect is_conflict(team.post("/entries/{team.root}/copy", named("root")), "is_root")
  })
}

test "a copy's number goes before an extension of up to 16 bytes, and after a longer one" {
  with_team(team => {
    (short, long) = ("x".repeat(16), "x".repeat(17))
    files = [short, long].map(extension => team.file(team.root, "a.{extension}", 1))
    expect files.map(file => team.post("/entries/{file}/copy").text_at("name"))
      == ["a (2).{short}", "a.{long} (2)"]
  })
}

test "a branch can be copied into itself, as deep as a path allows" {
  with_team(team => {
    branch = team.folder(team.root, "branch")
    bottom = team.nest(branch, 32)
    _ = team.file(bottom, "a", 3)
    expect team.copy_to(branch, bottom).int_at("usage") == 3
    expect team.usages([team.root, branch, bottom]) == [6, 6, 6]
    expect is_conflict(team.copy_to(branch, team.folder(bottom, "b")), "too_deep")
  })
}

test "a copied shortcut leads into the copy, unless its target is outside the branch" {
  with_team(team => {
    (inner, outside) = (team.folder(team.root, "inner"), team.folder(team.root, "outside"))
    branch = team.folder(team.root, "branch")
    _ = (team.move(inner, branch), team.file(outside, "big", 100))
    _ = team.shortcut(branch, "in", team.shortcut(inner, "self", inner))
    _ = team.shortcut(branch, "out", outside)

    expect team.post("/entries/{branch}/copy", named("twin")).int_at("usage") == 0
    expect team.resolve("/twin/in").text_at("path") == "/twin/inner"
    expect team.resolve("/twin/out").text_at("path") == "/outside"
  })
}
