// Looking inside the trash, and restoring or purging part of an item.
import json { Json }
import keys
import server/scenarios { Reply, wait }
import ./helpers { Team, is_conflict, new_team, sign_up, test_keys, texts, with_team }

with scenarios
with Keys, keys.KeyChecks = test_keys()

// A team whose trash has `clients` and `old_txt`, and whose root has room for only 200 more bytes.
data Office {
  team: Team,
  member: Team,
  clients: Int,
  acme: Int,
  contract: Int,
  old_txt: Int,
  notes: Int,
  raw: Int,
  video: Int,
  clips: Int,
}

fn with_office(scene: fn(Office)) {
  with_team(team => {
    member = team.joined_by("bo", "member")
    clients = team.folder(team.root, "clients")
    acme = team.folder(clients, "acme")
    _ = (team.set_quota(team.root, 1000), team.set_quota(acme, 50))
    contract = team.file(acme, "contract.pdf", 5)
    (old_txt, notes) = (team.file(acme, "old.txt", 7), team.file(acme, "notes.txt", 20))
    raw = team.folder(clients, "raw")
    (video, clips) = (team.file(raw, "video.mov", 900), team.shortcut(acme, "clips", raw))
    _ = (team.shortcut(team.root, "go", acme), team.trash(old_txt))
    wait(1s)
    _ = (member.trash(clients), team.file(team.root, "new.bin", 800))
    wait(1s)
    scene(Office { team, member, clients, acme, contract, old_txt, notes, raw, video, clips })
  })
}

data Listed is Json {
  id: Int,
  item_id: Int,
  kind: Text,
  name: Text,
  bytes: Int,
  old_path: Text,
  trashed_at: Moment,
  trashed_by: Text,
}

fn rows(reply: Reply) -> List<Listed> { json.decode_strict<List<Listed>>(reply.json_at("items")) }

fn Team.items(self) -> List<Listed> { rows(@get("/trash")) }
fn Team.look_in(self, id: Int) -> Reply { @get("/trash/{id}/children") }

// What a part of this item should show.
fn Listed.part(self, id: Int, kind: Str, old_path: Str, bytes: Int) -> Listed {
  Listed { ..self, id, kind, name: old_path.cut_last('/').1 else "", bytes, old_path }
}

// ## Looking

test "a member sees what's in a trashed folder, without what was trashed from it before" {
  with_office(office => {
    Office { member, clients, acme, old_txt, .. } = office
    items = member.items()
    expect items.map(item => (item.id, item.item_id)) == [(clients, clients), (old_txt, old_txt)]
    expect items.map(item => item.trashed_by) == ["bo", "ann"]

    expect rows(member.look_in(clients)) == [
      items[0].part(acme, "folder", "/clients/acme", 25),
      items[0].part(office.raw, "folder", "/clients/raw", 900),
    ]
    expect rows(member.look_in(acme)) == [
      items[0].part(office.clips, "shortcut", "/clients/acme/clips", 0),
      items[0].part(office.contract, "file", "/clients/acme/contract.pdf", 5),
      items[0].part(office.notes, "file", "/clients/acme/notes.txt", 20),
    ]
    expect member.get("/entries/{office.contract}").status() == 404
  })
}

test "only a folder in the team's own trash can be looked in" {
  with_office(office => {
    team = office.team
    to_root = team.shortcut(team.root, "up", team.root)
    _ = team.trash(to_root)
    for id in [office.clips, office.contract, office.old_txt, to_root] {
      expect is_conflict(team.look_in(id), "not_a_folder")
    }

    for id in [team.root, team.file(team.root, "live", 0), to_root + 100] {
      expect team.look_in(id).status() == 404
    }

    expect Team { ..team, client: sign_up("cy") }.look_in(office.clients).status() == 404
    expect new_team(team.client).look_in(office.clients).status() == 404
  })
}

test "a trashed folder's children come a page at a time, with the paths that they had" {
  with_team(team => {
    outer = team.folder(team.root, "outer")
    docs = team.folder(outer, "Docs")
    for name in ["c", "B", "a"] { _ = team.folder(docs, name) }
    _ = (team.trash(docs), team.move(outer, team.folder(team.root, "later")))

    first = team.get("/trash/{docs}/children?limit=2")
    expect texts(first, "items", "old_path") == ["/outer/Docs/a", "/outer/Docs/B"]
    rest = team.get("/trash/{docs}/children?after={first.text_at("next")}")
    expect texts(rest, "items", "name") == ["c"]
    expect rows(team.look_in(rest.int_at("items.0.id"))) == []
  })
}
