import keys
import server/scenarios
import ./helpers { test_keys, texts, with_team }

with scenarios
with Keys, keys.KeyChecks = test_keys()

test "broken shortcuts are listed with why, until a restore mends them" {
  set_time_limit(2m)
  doublings = each(0, 10)
  with_team(team => {
    // With 8,192 shortcuts in the trash, the report is made in another way.
    clutter = team.folder(team.root, "clutter")
    _ = team.chain(clutter, team.root, 8)
    for _ in 0..doublings { _ = team.copy_to(clutter, clutter) }
    _ = team.trash(clutter)

    (outer, doomed) = (team.folder(team.root, "outer"), team.folder(team.root, "doomed"))
    inner = team.folder(outer, "inner")
    direct = team.shortcut(team.root, "direct", inner)
    _ = team.shortcut(team.root, "chained", direct)
    _ = team.shortcut(team.root, "lost", doomed)
    stepping_stone = team.shortcut(outer, "stepping stone", team.root)
    _ = team.shortcut(team.root, "over the stone", stepping_stone)
    _ = (team.shortcut(team.root, "sound", team.root), team.shortcut(outer, "trashed too", inner))
    expect team.get("/broken-shortcuts").int_at("items.size") == 0

    _ = (team.trash(outer), team.trash_and_purge(doomed))
    expect team.broken("shortcut.name") == ["direct", "chained", "lost", "over the stone"]
    expect team.broken("reason") == ["trashed", "trashed", "purged", "trashed"]
    report = team.get("/broken-shortcuts")
    expect List.filled_by(4, i => report.int_at("items.{i}.dead_end_id"))
      == [inner, inner, doomed, stepping_stone]

    next = team.get("/broken-shortcuts?limit=3").text_at("next")
    expect texts(team.get("/broken-shortcuts?after={next}"), "items", "shortcut.name")
      == ["over the stone"]

    _ = team.restore(outer)
    expect team.broken("shortcut.name") == ["lost"]
  })
}

test "the report of broken shortcuts is for owners" {
  with_team(team => expect team.joined_by("bo", "admin").get("/broken-shortcuts").status() == 403)
}
