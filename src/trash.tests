import keys
import server/scenarios { wait }
import ./helpers {
  all_rows, execute_plainly, into, is_conflict, named, test_keys, texts, with_team,
}

with scenarios
with Keys, keys.KeyChecks = test_keys()

test "a trashed branch frees its bytes and is out of reach, until it's restored" {
  with_team(team => {
    outer = team.folder(team.root, "outer")
    branch = team.folder(outer, "branch")
    file = team.file(branch, "a", 6)
    shortcut = team.shortcut(team.root, "link", branch)
    _ = team.set_quota(branch, 9)

    expect team.trash(branch).status() == 204
    expect team.usages([team.root, outer]) == [0, 0]
    item = team.get("/trash")
    expect item.text_at("items.0.old_path") == "/outer/branch" and item.int_at("items.0.bytes") == 6
    expect item.text_at("items.0.trashed_by") == "ann"
    for reply in [
      team.get("/entries/{file}"),
      team.resize(file, 1),
      team.move(file, outer),
      team.copy_to(branch, outer),
      team.add_file(branch, "b", 1),
      team.trash(branch),
      team.restore(outer),
    ] {
      expect reply.status() == 404
    }

    expect is_conflict(team.resolve("/link/a"), "leads_nowhere")
    expect is_conflict(team.add_shortcut(outer, "again", shortcut), "leads_nowhere")

    expect team.restore(branch).int_at("quota") == 9
    expect team.usages([team.root, outer, branch]) == [6, 6, 6]
    expect team.resolve("/link/a").int_at("id") == file
    expect team.get("/trash").int_at("items.size") == 0
    expect is_conflict(team.trash(team.root), "is_root")
  })
}

test "the trash is listed newest first, and says who trashed each item even after they've left" {
  with_team(team => {
    bo = team.joined_by("bo", "member")
    files = ["a", "b", "c"].map(name => team.file(team.root, name, 1))
    for at in [1, 2, 0] {
      _ = bo.trash(files[at])
      wait(1s)
    }

    expect bo.delete("/members/bo").status() == 204
    first = team.get("/trash?limit=2")
    rest = team.get("/trash?limit=2&after={first.text_at("next")}")
    expect texts(first, "items", "name") == ["a", "c"]
    expect texts(rest, "items", "name") == ["b"] and not rest.contains(`"next"`)
    expect texts(first, "items", "trashed_by") + texts(rest, "items", "trashed_by")
      == ["bo", "bo", "bo"]
  })
}

test "restoring a folder doesn't revive what was trashed from it before" {
  with_team(team => {
    branch = team.folder(team.root, "branch")
    inner = team.folder(branch, "inner")
    (early, kept) = (team.file(inner, "early", 5), team.file(inner, "kept", 2))
    _ = team.trash(early)
    wait(1s)
    _ = team.trash(branch)
    expect team.get("/trash").int_at("items.0.id") == branch

    expect team.restore(branch).int_at("usage") == 2
    expect team.path_of(kept) == "/branch/inner/kept"
    expect team.get("/entries/{early}").status() == 404
    expect team.restore(early).text_at("path") == "/branch/inner/early"
  })
}

test "a branch returns to its parent wherever that has gone, or else to the nearest live folder" {
  with_team(team => {
    outer = team.folder(team.root, "outer")
    middle = team.folder(outer, "middle")
    parent = team.folder(middle, "parent")
    files = ["a", "b", "c", "d"].map(name => team.file(parent, name, 1))
    for file in files { _ = team.trash(file) }

    _ = team.post("/entries/{parent}/move", named("renamed"))
    expect team.restore(files[0]).text_at("path") == "/outer/middle/renamed/a"

    // A new folder of the same name isn't the old one.
    _ = (team.trash(middle), team.folder(outer, "middle"))
    expect team.restore(files[1]).text_at("path") == "/outer/b"

    expect team.purge(middle).status() == 204
    expect team.restore(files[2]).text_at("path") == "/outer/c"

    _ = team.trash(outer)
    expect team.restore(files[3]).text_at("path") == "/d"
  })
}

test "a restore overwrites nothing" {
  with_team(team => {
    first = team.file(team.root, "a.txt", 1)
    _ = (team.trash(first), team.file(team.root, "A.txt", 2))
    expect is_conflict(team.post("/trash/{first}/restore", named("a.txt")), "name_taken")
    expect team.restore(first).text_at("path") == "/a (2).txt"
    expect team.usages([team.root]) == [3]
  })
}

test "a branch whose home has filled up, or gone too deep, stays in the trash" {
  with_team(team => {
    home = team.folder(team.root, "home")
    branch = team.folder(home, "branch")
    _ = (team.file(branch, "a", 6), team.trash(branch), team.set_quota(home, 5))
    before = all_rows()
    expect is_conflict(team.restore(branch), "over_quota")
    expect all_rows() == before

    _ = (team.set_quota(home, 6), team.move(home, team.nest(team.root, 98)))
    expect is_conflict(team.restore(branch), "too_deep")
    expect team.post("/trash/{branch}/restore", into(team.root)).text_at("path") == "/branch"
  })
}

test "no quota bounds the trash, but the root's bounds what comes back" {
  with_team(team => {
    _ = team.set_quota(team.root, 100)
    var files = List<Int>()
    for name in ["a", "b", "c"] {
      file = team.file(team.root, name, 100)
      expect team.trash(file).status() == 204
      files.push(file)
    }

    expect texts(team.get("/trash"), "items", "bytes") == ["100", "100", "100"]
    expect team.usages([team.root]) == [0]
    expect team.restore(files[0]).status() == 200
    expect is_conflict(team.restore(files[1]), "over_quota")
    expect team.get("/trash").int_at("items.size") == 2
  })
}

test "only administrators purge, and only what's in the trash" {
  with_team(team => {
    member = team.joined_by("bo", "member")
    branch = team.folder(team.root, "branch")
    _ = (team.file(branch, "a", 1), team.shortcut(team.root, "link", branch))
    expect team.purge(branch).status() == 404

    _ = member.trash(branch)
    expect member.purge(branch).status() == 403
    expect team.purge(branch).status() == 204
    expect team.restore(branch).status() == 404
    expect is_conflict(team.resolve("/link"), "leads_nowhere")
  })
}

test "the trash counts toward a team's 200,000 entries, until a purge gives them back" {
  with_team(team => {
    branch = team.folder(team.root, "branch")
    _ = (team.file(branch, "a", 1), team.trash(team.file(branch, "early", 1)))
    execute_plainly("update team set entry_count = 199999")
    expect is_conflict(team.copy_to(branch, team.root), "too_many_entries")
    expect team.add_file(team.root, "last", 1).status() == 201

    _ = team.trash(branch)
    expect is_conflict(team.add_file(team.root, "b", 1), "too_many_entries")

    // What was trashed from it earlier still counts.
    _ = team.purge(branch)
    for name in ["b", "c"] { expect team.add_file(team.root, name, 1).status() == 201 }
    expect is_conflict(team.add_file(team.root, "d", 1), "too_many_entries")
  })
}
