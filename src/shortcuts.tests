import keys
import server/scenarios
import ./helpers { is_conflict, new_team, test_keys, with_team }

with scenarios
with Keys, keys.KeyChecks = test_keys()

test "a path goes through shortcuts to shortcuts, and they follow a folder that moves" {
  with_team(team => {
    (docs, archive) = (team.folder(team.root, "docs"), team.folder(team.root, "archive"))
    file = team.file(docs, "my café", 5)
    _ = team.shortcut(team.root, "second", team.shortcut(team.root, "first", docs))
    expect team.resolve("/").int_at("id") == team.root
    expect team.resolve("/second/").int_at("id") == docs
    expect team.resolve("/Second/My Café").int_at("id") == file

    _ = team.move(docs, archive)
    expect team.resolve("/second/my café").text_at("path") == "/archive/docs/my café"
  })
}

test "a path that's malformed or leads to nothing is refused" {
  with_team(team => {
    _ = team.file(team.folder(team.root, "docs"), "a", 1)
    for path in ["", "docs", "/docs/..", "/./docs", "/docs".repeat(101)] {
      expect team.resolve(path).status() == 400
    }

    for path in ["/other", "/docs/b", "/docs/a/b"] { expect team.resolve(path).status() == 404 }
  })
}

test "a shortcut adds nothing, and what's put through it counts where it really goes" {
  with_team(team => {
    (small, desk) = (team.folder(team.root, "small"), team.folder(team.root, "desk"))
    _ = (team.set_quota(small, 5), team.set_quota(desk, 0))
    shortcut = team.shortcut(desk, "link", small)
    expect team.add_file(shortcut, "a", 5).text_at("path") == "/small/a"
    expect is_conflict(team.add_file(shortcut, "b", 1), "over_quota")
    expect team.usages([team.root, small, desk]) == [5, 5, 0]

    // It's the shortcut that moves, and not its target.
    expect team.move(shortcut, small).text_at("path") == "/small/link"
    expect team.usages([team.root, small, desk]) == [5, 5, 0]
  })
}

test "a shortcut to an enclosing folder is harmless" {
  with_team(team => {
    outer = team.folder(team.root, "outer")
    inner = team.folder(outer, "inner")
    _ = team.shortcut(inner, "up", outer)
    expect team.resolve("/outer" + "/inner/up".repeat(49)).int_at("id") == outer
    expect is_conflict(team.move(outer, team.shortcut(team.root, "down", inner)), "inside_itself")
  })
}

test "a shortcut leads to a folder of its own team, in at most 40 hops" {
  with_team(team => {
    expect is_conflict(
      team.add_shortcut(team.root, "a", team.file(team.root, "f", 1)),
      "not_a_folder",
    )
    expect team.add_shortcut(team.root, "a", new_team(team.client).root).status() == 404

    last = team.chain(team.root, team.root, 40)
    expect team.resolve(team.path_of(last)).int_at("id") == team.root
    expect is_conflict(team.add_shortcut(team.root, "hop 41", last), "too_many_hops")
  })
}
