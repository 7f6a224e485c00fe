import keys
import tasks
import server/scenarios { Reply, wait }
import ./helpers {
  Listed, Office, Team, all_rows, execute_plainly, into, is_conflict, named, new_team, rows,
  sign_up, test_keys, texts, with_office, with_team,
}

with scenarios
with Keys, keys.KeyChecks = test_keys()

// ## Whole items

test "a trashed branch frees its bytes and is out of reach, until it's restored" {
  with_team(team => {
    outer = team.folder(team.root, "outer")
    branch = team.folder(outer, "branch")
    file = team.file(branch, "a", 6)
    shortcut = team.shortcut(team.root, "link", branch)
    _ = team.set_quota(branch, 9)

    expect team.trash(branch).status() == 204
    expect team.usages([team.root, outer]) == [0, 0]
    item = team.get("/trash")
    expect item.text_at("items.0.old_path") == "/outer/branch" and item.int_at("items.0.bytes") == 6
    expect item.text_at("items.0.trashed_by") == "ann"
    for reply in [
      team.get("/entries/{file}"),
      team.resize(file, 1),
      team.move(file, outer),
      team.copy_to(branch, outer),
      team.add_file(branch, "b", 1),
      team.trash(branch),
      team.restore(outer),
    ] {
      expect reply.status() == 404
    }

    expect is_conflict(team.resolve("/link/a"), "leads_nowhere")
    expect is_conflict(team.add_shortcut(outer, "again", shortcut), "leads_nowhere")

    expect team.restore(branch).int_at("quota") == 9
    expect team.usages([team.root, outer, branch]) == [6, 6, 6]
    expect team.resolve("/link/a").int_at("id") == file
    expect team.get("/trash").int_at("items.size") == 0
    expect is_conflict(team.trash(team.root), "is_root")
  })
}

test "the trash is listed newest first, and says who trashed each item even after they've left" {
  with_team(team => {
    bo = team.joined_by("bo", "member")
    files = ["a", "b", "c"].map(name => team.file(team.root, name, 1))
    for at in [1, 2, 0] {
      _ = bo.trash(files[at])
      wait(1s)
    }

    expect bo.delete("/members/bo").status() == 204
    first = team.get("/trash?limit=2")
    rest = team.get("/trash?limit=2&after={first.text_at("next")}")
    expect texts(first, "items", "name") == ["a", "c"]
    expect texts(rest, "items", "name") == ["b"] and not rest.contains(`"next"`)
    expect texts(first, "items", "trashed_by") + texts(rest, "items", "trashed_by")
      == ["bo", "bo", "bo"]
  })
}

test "restoring a folder doesn't revive what was trashed from it before" {
  with_team(team => {
    branch = team.folder(team.root, "branch")
    inner = team.folder(branch, "inner")
    (early, kept) = (team.file(inner, "early", 5), team.file(inner, "kept", 2))
    _ = team.trash(early)
    wait(1s)
    _ = team.trash(branch)
    expect team.get("/trash").int_at("items.0.id") == branch

    expect team.restore(branch).int_at("usage") == 2
    expect team.path_of(kept) == "/branch/inner/kept"
    expect team.get("/entries/{early}").status() == 404
    expect team.restore(early).text_at("path") == "/branch/inner/early"
  })
}

test "a branch returns to its parent wherever that has gone, or else to the nearest live folder" {
  with_team(team => {
    outer = team.folder(team.root, "outer")
    middle = team.folder(outer, "middle")
    parent = team.folder(middle, "parent")
    files = ["a", "b", "c", "d"].map(name => team.file(parent, name, 1))
    for file in files { _ = team.trash(file) }

    _ = team.post("/entries/{parent}/move", named("renamed"))
    expect team.restore(files[0]).text_at("path") == "/outer/middle/renamed/a"

    // A new folder of the same name isn't the old one.
    _ = (team.trash(middle), team.folder(outer, "middle"))
    expect team.restore(files[1]).text_at("path") == "/outer/b"

    expect team.purge(middle).status() == 204
    expect team.restore(files[2]).text_at("path") == "/outer/c"

    _ = team.trash(outer)
    expect team.restore(files[3]).text_at("path") == "/d"
  })
}

test "a restore overwrites nothing" {
  with_team(team => {
    first = team.file(team.root, "a.txt", 1)
    _ = (team.trash(first), team.file(team.root, "A.txt", 2))
    expect is_conflict(team.post("/trash/{first}/restore", named("a.txt")), "name_taken")
    expect team.restore(first).text_at("path") == "/a (2).txt"
    expect team.usages([team.root]) == [3]
  })
}

test "a branch whose home has filled up, or gone too deep, stays in the trash" {
  with_team(team => {
    home = team.folder(team.root, "home")
    branch = team.folder(home, "branch")
    _ = (team.file(branch, "a", 6), team.trash(branch), team.set_quota(home, 5))
    before = all_rows()
    expect is_conflict(team.restore(branch), "over_quota")
    expect all_rows() == before

    _ = (team.set_quota(home, 6), team.move(home, team.nest(team.root, 98)))
    expect is_conflict(team.restore(branch), "too_deep")
    expect team.post("/trash/{branch}/restore", into(team.root)).text_at("path") == "/branch"
  })
}

test "no quota bounds the trash, but the root's bounds what comes back" {
  with_team(team => {
    _ = team.set_quota(team.root, 100)
    var files = List<Int>()
    for name in ["a", "b", "c"] {
      file = team.file(team.root, name, 100)
      expect team.trash(file).status() == 204
      files.push(file)
    }

    expect texts(team.get("/trash"), "items", "bytes") == ["100", "100", "100"]
    expect team.usages([team.root]) == [0]
    expect team.restore(files[0]).status() == 200
    expect is_conflict(team.restore(files[1]), "over_quota")
    expect team.get("/trash").int_at("items.size") == 2
  })
}

test "only administrators purge, and only what's in the trash" {
  with_team(team => {
    member = team.joined_by("bo", "member")
    branch = team.folder(team.root, "branch")
    _ = (team.file(branch, "a", 1), team.shortcut(team.root, "link", branch))
    expect team.purge(branch).status() == 404

    _ = member.trash(branch)
    expect member.purge(branch).status() == 403
    expect team.purge(branch).status() == 204
    expect team.restore(branch).status() == 404
    expect is_conflict(team.resolve("/link"), "leads_nowhere")
  })
}

test "the trash counts toward a team's 200,000 entries, until a purge gives them back" {
  with_team(team => {
    branch = team.folder(team.root, "branch")
    _ = (team.file(branch, "a", 1), team.trash(team.file(branch, "early", 1)))
    execute_plainly("update team set entry_count = 199999")
    expect is_conflict(team.copy_to(branch, team.root), "too_many_entries")
    expect team.add_file(team.root, "last", 1).status() == 201

    _ = team.trash(branch)
    expect is_conflict(team.add_file(team.root, "b", 1), "too_many_entries")

    // What was trashed from it earlier still counts.
    _ = team.purge(branch)
    for name in ["b", "c"] { expect team.add_file(team.root, name, 1).status() == 201 }
    expect is_conflict(team.add_file(team.root, "d", 1), "too_many_entries")
  })
}

// ## Looking inside an item

fn Team.look_in(self, id: Int) -> Reply { @get("/trash/{id}/children") }

test "a member sees what's in a trashed folder, without what was trashed from it before" {
  with_office(office => {
    Office { member, clients, acme, old_txt, .. } = office
    items = member.items()
    expect items.map(item => (item.id, item.item_id)) == [(clients, clients), (old_txt, old_txt)]
    expect items.map(item => item.trashed_by) == ["bo", "ann"]

    expect rows(member.look_in(clients)) == [
      items[0].part(acme, "folder", "/clients/acme", 25),
      items[0].part(office.raw, "folder", "/clients/raw", 900),
    ]
    expect rows(member.look_in(acme)) == [
      items[0].part(office.clips, "shortcut", "/clients/acme/clips", 0),
      items[0].part(office.contract, "file", "/clients/acme/contract.pdf", 5),
      items[0].part(office.notes, "file", "/clients/acme/notes.txt", 20),
    ]
    expect member.get("/entries/{office.contract}").status() == 404
  })
}

test "only a folder in the team's own trash can be looked in" {
  with_office(office => {
    team = office.team
    to_root = team.shortcut(team.root, "up", team.root)
    _ = team.trash(to_root)
    for id in [office.clips, office.contract, office.old_txt, to_root] {
      expect is_conflict(team.look_in(id), "not_a_folder")
    }

    for id in [team.root, team.file(team.root, "live", 0), to_root + 100] {
      expect team.look_in(id).status() == 404
    }

    expect Team { ..team, client: sign_up("cy") }.look_in(office.clients).status() == 404
    expect new_team(team.client).look_in(office.clients).status() == 404
  })
}

test "a trashed folder's children come a page at a time, with the paths that they had" {
  with_team(team => {
    outer = team.folder(team.root, "outer")
    docs = team.folder(outer, "Docs")
    for name in ["c", "B", "a"] { _ = team.folder(docs, name) }
    _ = (team.trash(docs), team.move(outer, team.folder(team.root, "later")))

    first = team.get("/trash/{docs}/children?limit=2")
    expect texts(first, "items", "old_path") == ["/outer/Docs/a", "/outer/Docs/B"]
    rest = team.get("/trash/{docs}/children?after={first.text_at("next")}")
    expect texts(rest, "items", "name") == ["c"]
    expect rows(team.look_in(rest.int_at("items.0.id"))) == []
  })
}

// ## Restoring a part

test "a file comes back alone when its item has no room, and a refusal changes nothing" {
  with_office(office => {
    Office { member, clients, contract, .. } = office
    _ = member.file(member.root, "Contract.pdf", 0)
    (items, before) = (member.items(), all_rows())
    for id in [clients, office.video] { expect is_conflict(member.restore(id), "over_quota") }
    expect is_conflict(
      member.post("/trash/{contract}/restore", named("contract.pdf")),
      "name_taken",
    )
    expect member.post("/trash/{contract}/restore", into(office.raw)).status() == 404
    expect all_rows() == before and items[0].bytes == 925

    reply = member.restore(contract)
    expect reply.text_at("path") == "/contract (2).pdf" and reply.int_at("id") == contract
    expect member.usages([member.root]) == [805]
    expect member.items() == [Listed { ..items[0], bytes: 920 }, items[1]]
    expect rows(member.look_in(clients)).map(part => part.bytes) == [20, 900]
    expect member.restore(contract).status() == 404
  })
}

test "a folder comes back with its quota and shortcuts, and is home to what was trashed from it" {
  with_office(office => {
    team = office.team
    reply = team.restore(office.acme)
    expect reply.text_at("path") == "/acme"
    expect reply.int_at("usage") == 25 and reply.int_at("quota") == 50
    expect team.resolve("/go/contract.pdf").int_at("id") == office.contract
    expect team.broken("shortcut.path") == ["/acme/clips"] and team.broken("reason") == ["trashed"]
    expect team.items().map(item => (item.id, item.bytes))
      == [(office.clients, 900), (office.old_txt, 7)]

    expect team.restore(office.old_txt).text_at("path") == "/acme/old.txt"
    expect team.usages([team.root]) == [832]
  })
}

test "a part goes where its item would, and not to a folder that has been above it" {
  with_team(team => {
    home = team.folder(team.root, "home")
    item = team.folder(home, "item")
    files = ["a", "b", "c"].map(name => team.file(team.folder(item, name), "file {name}", 1))
    _ = (team.trash(item), team.post("/entries/{home}/move", named("renamed")))
    expect team.restore(files[0]).text_at("path") == "/renamed/file a"

    other = team.folder(team.root, "other")
    expect team.post("/trash/{files[1]}/restore", into(other)).text_at("path") == "/other/file b"

    _ = team.trash(home)
    expect team.restore(files[2]).text_at("path") == "/file c"
  })
}

test "every other route treats a part as not there" {
  with_office(office => {
    Office { team, acme, contract, .. } = office
    before = all_rows()
    for reply in [
      team.get("/entries/{acme}"),
      team.get("/entries/{acme}/children"),
      team.get("/entries/{acme}/usage"),
      team.set_quota(acme, 99),
      team.resize(contract, 1),
      team.add_file(acme, "a", 0),
      team.add_shortcut(team.root, "a", acme),
      team.move(contract, team.root),
      team.copy_to(contract, team.root),
      team.trash(contract),
    ] {
      expect reply.status() == 404
    }

    expect all_rows() == before
  })
}

test "when two members restore a file and its folder at once, the file comes back once" {
  with_office(office => {
    Office { team, contract, .. } = office
    statuses = simulate(only: [], () => tasks.map_index(2, i => if i == 0 {
      team.restore(contract).status()
    } else {
      office.member.restore(office.acme).status()
    }))

    outcome = (statuses[0], statuses[1], team.path_of(contract))
    expect outcome == (200, 200, "/contract.pdf") or outcome == (404, 200, "/acme/contract.pdf")
    expect team.usages([team.root]) == [825] and team.items()[0].bytes == 900
  })
}

test "only a part's own depth has to fit" {
  with_team(team => {
    outermost = team.nest(team.root, 1)
    third_last = team.nest(outermost, 97)
    second_last = team.nest(third_last, 1)
    last = team.nest(second_last, 1)
    _ = team.trash(outermost)
    expect team.get("/trash/{second_last}/children").text_at("items.0.old_path") == "/d".repeat(100)

    low = into(team.nest(team.root, 98))
    expect is_conflict(team.post("/trash/{third_last}/restore", low), "too_deep")
    expect team.post("/trash/{second_last}/restore", low).status() == 200
    expect team.path_of(last) == "/d".repeat(100)
  })
}

// ## Purging a part

test "an admin drops one huge part, and the rest can then be restored" {
  with_office(office => {
    Office { team, member, clients, raw, .. } = office
    expect member.purge(raw).status() == 403
    expect team.joined_by("cy", "admin").purge(raw).status() == 204
    expect team.items()[0].bytes == 25 and team.found("video") == []
    for id in [raw, office.video] { expect team.purge(id).status() == 404 }

    expect member.restore(clients).status() == 200
    expect team.usages([team.root]) == [825]
    expect team.items().map(item => item.id) == [office.old_txt]
    expect team.broken("shortcut.path") == ["/clients/acme/clips"]
      and team.broken("reason") == ["purged"]
  })
}

test "an item outlasts all of its parts, and so does what was trashed from them" {
  with_office(office => {
    team = office.team
    items = team.items()
    for id in [office.acme, office.raw] { expect team.purge(id).status() == 204 }
    expect team.broken("shortcut.path") == ["/go"] and team.broken("reason") == ["purged"]
    expect team.items() == [Listed { ..items[0], bytes: 0 }, items[1]]

    expect team.restore(office.clients).int_at("usage") == 0
    expect team.get("/entries/{office.clients}/children").int_at("items.size") == 0
    expect team.restore(office.old_txt).text_at("path") == "/clients/old.txt"
  })
}

test "a purged part gives back just its own entries" {
  with_office(office => {
    team = office.team
    execute_plainly("update team set entry_count = 200000")
    expect team.purge(office.acme).status() == 204
    for name in ["a", "b", "c", "d"] { expect team.add_file(team.root, name, 0).status() == 201 }
    expect is_conflict(team.add_file(team.root, "e", 0), "too_many_entries")
  })
}

test "when a part is purged as its item is restored, nothing live is destroyed" {
  with_office(office => {
    Office { team, notes, .. } = office
    _ = team.set_quota(team.root, 2000)
    statuses = simulate(only: [], () => tasks.map_index(2, i => if i == 0 {
      team.purge(notes).status()
    } else {
      office.member.restore(office.clients).status()
    }))

    outcome =
      (statuses[0], statuses[1], team.get("/entries/{notes}").status(), team.usages([team.root])[0])
    expect outcome == (204, 200, 404, 1705) or outcome == (404, 200, 200, 1725)
  })
}
