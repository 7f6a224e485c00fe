// Looking inside the trash, and restoring or purging part of an item.
import json { Json }
import keys
import server/scenarios { Reply, wait }
import ./helpers { Team, is_conflict, new_team, sign_up, test_keys, texts, with_team }

with scenarios
with Keys, keys.KeyChecks = test_keys()

// A team whose trash has `clients` and `old_txt`, and whose root has room for only 200 more bytes.
data Office {
  team: Team,
  member: Team,
  clients: Int,
  acme: Int,
  contract: Int,
  old_txt: Int,
  notes: Int,
  raw: Int,
  video: Int,
  clips: Int,
}

fn with_office(scene: fn(Office)) {
  with_team(team => {
    member = team.joined_by("bo", "member")
    clients = team.folder(team.root, "clients")
    acme = team.folder(clients, "acme")
    _ = (team.set_quota(team.root, 1000), team.set_quota(acme, 50))
    contract = team.file(acme, "contract.pdf", 5)
    (old_txt, notes) = (team.file(acme, "old.txt", 7), team.file(acme, "notes.txt", 20))
    raw = team.folder(clients, "raw")
    (video, clips) = (team.file(raw, "video.mov", 900), team.shortcut(acme, "clips", raw))
    _ = (team.shortcut(team.root, "go", acme), team.trash(old_txt))
    wait(1s)
    _ = (member.trash(clients), team.file(team.root, "new.bin", 800))
    wait(1s)
    scene(Office { team, member, clients, acme, contract, old_txt, notes, raw, video, clips })
  })
}

data Listed is Json {
  id: Int,
  item_id: Int,
  kind: Text,
  name: Text,
  bytes: Int,
  old_path: Text,
  trashed_at: Moment,
  trashed_by: Text,
}

fn rows(reply: Reply) -> List<Listed> { json.decode_strict<List<Listed>>(reply.json_at("items")) }

fn Team.items(self) -> List<Listed> { rows(@get("/trash")) }
fn Team.look_in(self, id: Int) -> Reply { @get("/trash/{id}/children") }
fn Team.search(self, text: Str) -> Reply { @get("/trash/search?name={text.percent_encode()}") }
fn Team.found(self, text: Str) -> List<Text> { texts(@search(text), "items", "name") }

// What a part of this item should show.
fn Listed.part(self, id: Int, kind: Str, old_path: Str, bytes: Int) -> Listed {
  Listed { ..self, id, kind, name: old_path.cut_last('/').1 else "", bytes, old_path }
}

// ## Looking

test "a member sees what's in a trashed folder, without what was trashed from it before" {
  with_office(office => {
    Office { member, clients, acme, old_txt, .. } = office
    items = member.items()
    expect items.map(item => (item.id, item.item_id)) == [(clients, clients), (old_txt, old_txt)]
    expect items.map(item => item.trashed_by) == ["bo", "ann"]

    expect rows(member.look_in(clients)) == [
      items[0].part(acme, "folder", "/clients/acme", 25),
      items[0].part(office.raw, "folder", "/clients/raw", 900),
    ]
    expect rows(member.look_in(acme)) == [
      items[0].part(office.clips, "shortcut", "/clients/acme/clips", 0),
      items[0].part(office.contract, "file", "/clients/acme/contract.pdf", 5),
      items[0].part(office.notes, "file", "/clients/acme/notes.txt", 20),
    ]
    expect member.get("/entries/{office.contract}").status() == 404
  })
}

test "only a folder in the team's own trash can be looked in" {
  with_office(office => {
    team = office.team
    to_root = team.shortcut(team.root, "up", team.root)
    _ = team.trash(to_root)
    for id in [office.clips, office.contract, office.old_txt, to_root] {
      expect is_conflict(team.look_in(id), "not_a_folder")
    }

    for id in [team.root, team.file(team.root, "live", 0), to_root + 100] {
      expect team.look_in(id).status() == 404
    }

    expect Team { ..team, client: sign_up("cy") }.look_in(office.clients).status() == 404
    expect new_team(team.client).look_in(office.clients).status() == 404
  })
}

test "a trashed folder's children come a page at a time, with the paths that they had" {
  with_team(team => {
    outer = team.folder(team.root, "outer")
    docs = team.folder(outer, "Docs")
    for name in ["c", "B", "a"] { _ = team.folder(docs, name) }
    _ = (team.trash(docs), team.move(outer, team.folder(team.root, "later")))

    first = team.get("/trash/{docs}/children?limit=2")
    expect texts(first, "items", "old_path") == ["/outer/Docs/a", "/outer/Docs/B"]
    rest = team.get("/trash/{docs}/children?after={first.text_at("next")}")
    expect texts(rest, "items", "name") == ["c"]
    expect rows(team.look_in(rest.int_at("items.0.id"))) == []
  })
}

test "a search finds the items and parts whose own names have the text" {
  with_office(office => {
    member = office.member
    items = member.items()
    expect rows(member.search(".TXT"))
      == [items[1], items[0].part(office.notes, "file", "/clients/acme/notes.txt", 20)]
    expect rows(member.search("acme"))
      == [items[0].part(office.acme, "folder", "/clients/acme", 25)]
    for text in ["new", "%", "_"] { expect member.found(text) == [] }

    expect Team { ..member, client: sign_up("cy") }.search("acme").status() == 404
    expect new_team(member.client).found("acme") == []
  })
}

test "the text of a search has to be a valid name" {
  with_team(team => {
    expect team.get("/trash/search").status() == 400
    for text in ["", ".", "a/b", " a", "a\u{0}", "a".repeat(256)] {
      expect team.search(text).status() == 400
    }

    for text in ["a".repeat(255), "ΐİ".repeat(63)] { expect team.found(text) == [] }
  })
}

// Trashes a folder that has files of these names.
fn Team.trash_files(self, names: [Text]) {
  folder = @folder(@root, "0")
  for name in names { _ = @file(folder, name, 0) }
  _ = @trash(folder)
}

test "a search ignores case and how an accent was typed, but not the accent" {
  with_team(team => {
    // Unicode has no one character for a q with an accent.
    names: List<Text> = ["Café 1", "cafe\u{301} 2", "cafe", "q\u{301}", "q\u{301}Q", "ΟΔΟΣΤΡΩΜΑ"]
    team.trash_files(names)
    for text in ["CAFÉ", "cafe\u{301}", "é"] { expect team.found(text) == names[..2] }
    expect team.found("cafe") == ["cafe"]
    expect team.found("Q\u{301}") == names[3..5]
    expect team.found("q") == [names[4]]
    expect team.found("οδος") == [names[5]]
  })
}

test "no character of a search is a wildcard" {
  with_team(team => {
    ending = each("b", "b\u{302}")  // A name with a loose accent is matched in another way.
    names = `%_\*?.+^$|()[]{}'"😀`.char_list().map(char => "a{char}{ending}")
    team.trash_files(names + ["ax{ending}", "a{ending}", "語"])
    for name in names { expect team.found(name) == [name] }
    expect team.found(`\`) == [names[2]]
  })
}

test "a search comes a page at a time, by rising id over all the items" {
  with_team(team => {
    folders = ["x", "y"].map(name => team.folder(team.root, name))
    for n in 0..5 { _ = team.file(folders[n % 2], "file {9 - n}", 1) }
    for folder in folders { _ = team.trash(folder) }

    first = team.get("/trash/search?name=file&limit=3")
    expect texts(first, "items", "old_path") == ["/x/file 9", "/y/file 8", "/x/file 7"]
    rest = team.get("/trash/search?name=file&after={first.text_at("next")}")
    expect texts(rest, "items", "old_path") == ["/y/file 6", "/x/file 5"]
  })
}
