// Looking inside the trash, and restoring or purging part of an item.
import json { Json }
import keys
import random
import tasks
import unicode
import server/scenarios { Reply, wait }
import ./helpers {
  Team, all_rows, execute_plainly, into, is_conflict, named, new_team, sign_up, test_keys, texts,
  with_team,
}

with scenarios
with Keys, keys.KeyChecks = test_keys()

// A team whose trash has `clients` and `old_txt`, and whose root has room for only 200 more bytes.
data Office {
  team: Team,
  member: Team,
  clients: Int,
  acme: Int,
  contract: Int,
  old_txt: Int,
  notes: Int,
  raw: Int,
  video: Int,
  clips: Int,
}

fn with_office(scene: fn(Office)) {
  with_team(team => {
    member = team.joined_by("bo", "member")
    clients = team.folder(team.root, "clients")
    acme = team.folder(clients, "acme")
    _ = (team.set_quota(team.root, 1000), team.set_quota(acme, 50))
    contract = team.file(acme, "contract.pdf", 5)
    (old_txt, notes) = (team.file(acme, "old.txt", 7), team.file(acme, "notes.txt", 20))
    raw = team.folder(clients, "raw")
    (video, clips) = (team.file(raw, "video.mov", 900), team.shortcut(acme, "clips", raw))
    _ = (team.shortcut(team.root, "go", acme), team.trash(old_txt))
    wait(1s)
    _ = (member.trash(clients), team.file(team.root, "new.bin", 800))
    wait(1s)
    scene(Office { team, member, clients, acme, contract, old_txt, notes, raw, video, clips })
  })
}

data Listed is Json {
  id: Int,
  item_id: Int,
  kind: Text,
  name: Text,
  bytes: Int,
  old_path: Text,
  trashed_at: Moment,
  trashed_by: Text,
}

fn rows(reply: Reply) -> List<Listed> { json.decode_strict<List<Listed>>(reply.json_at("items")) }

fn Team.items(self) -> List<Listed> { rows(@get("/trash")) }
fn Team.look_in(self, id: Int) -> Reply { @get("/trash/{id}/children") }
fn Team.search(self, text: Str) -> Reply { @get("/trash/search?name={text.percent_encode()}") }
fn Team.found(self, text: Str) -> List<Text> { texts(@search(text), "items", "name") }

// What a part of this item should show.
fn Listed.part(self, id: Int, kind: Str, old_path: Str, bytes: Int) -> Listed {
  Listed { ..self, id, kind, name: old_path.cut_last('/').1 else "", bytes, old_path }
}

// ## Looking

test "a member sees what's in a trashed folder, without what was trashed from it before" {
  with_office(office => {
    Office { member, clients, acme, old_txt, .. } = office
    items = member.items()
    expect items.map(item => (item.id, item.item_id)) == [(clients, clients), (old_txt, old_txt)]
    expect items.map(item => item.trashed_by) == ["bo", "ann"]

    expect rows(member.look_in(clients)) == [
      items[0].part(acme, "folder", "/clients/acme", 25),
      items[0].part(office.raw, "folder", "/clients/raw", 900),
    ]
    expect rows(member.look_in(acme)) == [
      items[0].part(office.clips, "shortcut", "/clients/acme/clips", 0),
      items[0].part(office.contract, "file", "/clients/acme/contract.pdf", 5),
      items[0].part(office.notes, "file", "/clients/acme/notes.txt", 20),
    ]
    expect member.get("/entries/{office.contract}").status() == 404
  })
}

test "only a folder in the team's own trash can be looked in" {
  with_office(office => {
    team = office.team
    to_root = team.shortcut(team.root, "up", team.root)
    _ = team.trash(to_root)
    for id in [office.clips, office.contract, office.old_txt, to_root] {
      expect is_conflict(team.look_in(id), "not_a_folder")
    }

    for id in [team.root, team.file(team.root, "live", 0), to_root + 100] {
      expect team.look_in(id).status() == 404
    }

    expect Team { ..team, client: sign_up("cy") }.look_in(office.clients).status() == 404
    expect new_team(team.client).look_in(office.clients).status() == 404
  })
}

test "a trashed folder's children come a page at a time, with the paths that they had" {
  with_team(team => {
    outer = team.folder(team.root, "outer")
    docs = team.folder(outer, "Docs")
    for name in ["c", "B", "a"] { _ = team.folder(docs, name) }
    _ = (team.trash(docs), team.move(outer, team.folder(team.root, "later")))

    first = team.get("/trash/{docs}/children?limit=2")
    expect texts(first, "items", "old_path") == ["/outer/Docs/a", "/outer/Docs/B"]
    rest = team.get("/trash/{docs}/children?after={first.text_at("next")}")
    expect texts(rest, "items", "name") == ["c"]
    expect rows(team.look_in(rest.int_at("items.0.id"))) == []
  })
}

test "a search finds the items and parts whose own names have the text" {
  with_office(office => {
    member = office.member
    items = member.items()
    expect rows(member.search(".TXT"))
      == [items[1], items[0].part(office.notes, "file", "/clients/acme/notes.txt", 20)]
    expect rows(member.search("acme"))
      == [items[0].part(office.acme, "folder", "/clients/acme", 25)]
    for text in ["new", "%", "_"] { expect member.found(text) == [] }

    expect Team { ..member, client: sign_up("cy") }.search("acme").status() == 404
    expect new_team(member.client).found("acme") == []
  })
}

test "the text of a search has to be a valid name" {
  with_team(team => {
    expect team.get("/trash/search").status() == 400
    for text in ["", ".", "a/b", " a", "a\u{0}", "a".repeat(256)] {
      expect team.search(text).status() == 400
    }

    for text in ["a".repeat(255), "ΐİ".repeat(63)] { expect team.found(text) == [] }
  })
}

// Trashes a folder that has files of these names.
fn Team.trash_files(self, names: [Text]) {
  folder = @folder(@root, "0")
  for name in names { _ = @file(folder, name, 0) }
  _ = @trash(folder)
}

test "a search ignores case and how an accent was typed, but not the accent" {
  with_team(team => {
    // Unicode has no one character for a q with an accent.
    names: List<Text> = ["Café 1", "cafe\u{301} 2", "cafe", "q\u{301}", "q\u{301}Q", "ΟΔΟΣΤΡΩΜΑ"]
    team.trash_files(names)
    for text in ["CAFÉ", "cafe\u{301}", "é"] { expect team.found(text) == names[..2] }
    expect team.found("cafe") == ["cafe"]
    expect team.found("Q\u{301}") == names[3..5]
    expect team.found("q") == [names[4]]
    expect team.found("οδος") == [names[5]]
  })
}

test "a rare accent counts too" {
  with_team(team => {
    accented =
      "\u{301}\u{1dc4}\u{1dc7}\u{1ab0}\u{20d7}\u{fe20}".char_list().map(accent => "q{accent}.txt")
    names: List<Text> = ["q.txt"] + accented
    team.trash_files(names)
    expect team.found("q") == ["q.txt"]
    expect team.found("Q\u{1dc4}") == ["q\u{1dc4}.txt"]
    expect team.found(".txt") == names
  })
}

test "a further accent stops a match, but not a later one, and a vowel sign doesn't" {
  with_team(team => {
    names: List<Text> = ["q\u{301}\u{1dc4}", "q\u{1dc4}q", "\u{915}\u{93f}"]
    team.trash_files(names)
    expect team.found("q\u{301}") == []
    expect team.found("q") == [names[1]]
    expect team.found("\u{915}") == [names[2]]
  })
}

// The first and last of each range, from NOTES.md.
const accents: List<(u32, u32)> = [
  (0x300, 0x36f),
  (0x1ab0, 0x1aff),
  (0x1dc0, 0x1dff),
  (0x20d0, 0x20ff),
  (0xfe20, 0xfe2f),
]

fn is_accent(char: Char) -> Bool { accents.any(((first, last)) => first <= Int(char) <= last) }

test "every accent stops a match, and nothing beside them does" {
  set_time_limit(2m)
  with_team(team => {
    var names = List<Text>(), expected = List<Text>()
    for (first, last) in accents {
      for code in first - 4..=last + 4 {
        char = Char.of(code) else panic("these aren't surrogates")
        names.push("{code} q{char}")
        if not is_accent(char) { expected.push("{code} q{char}") }
      }
    }

    team.trash_files(names)
    expect team.found("q") == expected
  })
}

// Unicode has no one character for any two of these, so they can be compared one by one. U+0345 is
// an accent whose capital is the letter iota, and U+093F is a vowel sign.
const few_chars: Str = "qqqQ\u{3b9}\u{345}\u{1dc4}\u{20d7}\u{93f}"

fn random_text(edit rng: random.Rng, size: Int) -> Text {
  List.filled_by(size, _ => "{rng.choice(few_chars.char_list()) else 'q'}").join("")
}

fn plainly_matches(name: Str, text: Str) -> Bool {
  (chars, wanted) = (unicode.nfd(name).char_list(), unicode.nfd(text).char_list())
  for end in wanted.size..=chars.size {
    found = chars[end - wanted.size..end]
    is_same = found.map(c => unicode.fold_char(c)) == wanted.map(c => unicode.fold_char(c))
    if is_same and (end == chars.size or not is_accent(chars[end])) { return true }
  }

  false
}

test "a search lists exactly the names that a plain comparison finds" {
  set_time_limit(2m)
  with_team(team => {
    var rng = random.new(1)
    names = List.filled_by(90, n => "{n} {random_text(edit rng, 1 + n % 24)}")
    team.trash_files(names)
    for n in 0..150 {
      // Half are taken from a name, so that long ones match too.
      chars = names[n % names.size].cut(' ').1?.char_list() else []
      taken = chars.first_items(1 + rng.below(chars.size)).map(char => "{char}").join("")
      text = if n % 2 == 0 { taken } else { random_text(edit rng, 1 + rng.below(4)) }
      expect team.found(text) == names.filter(name => plainly_matches(name, text))
    }
  })
}

test "no character of a search is a wildcard" {
  with_team(team => {
    ending = each("b", "b\u{302}")
    names = `%_\*?.+^$|()[]{}'"😀`.char_list().map(char => "a{char}{ending}")
    team.trash_files(names + ["ax{ending}", "a{ending}", "語"])
    for name in names { expect team.found(name) == [name] }
    expect team.found(`\`) == [names[2]]
  })
}

test "a search comes a page at a time, by rising id over all the items" {
  with_team(team => {
    folders = ["x", "y"].map(name => team.folder(team.root, name))
    for n in 0..5 { _ = team.file(folders[n % 2], "file {9 - n}", 1) }
    for folder in folders { _ = team.trash(folder) }

    first = team.get("/trash/search?name=file&limit=3")
    expect texts(first, "items", "old_path") == ["/x/file 9", "/y/file 8", "/x/file 7"]
    rest = team.get("/trash/search?name=file&after={first.text_at("next")}")
    expect texts(rest, "items", "old_path") == ["/y/file 6", "/x/file 5"]
  })
}

// ## Restoring

test "a file comes back alone when its item has no room, and a refusal changes nothing" {
  with_office(office => {
    Office { member, clients, contract, .. } = office
    _ = member.file(member.root, "Contract.pdf", 0)
    (items, before) = (member.items(), all_rows())
    for id in [clients, office.video] { expect is_conflict(member.restore(id), "over_quota") }
    expect is_conflict(
      member.post("/trash/{contract}/restore", named("contract.pdf")),
      "name_taken",
    )
    expect member.post("/trash/{contract}/restore", into(office.raw)).status() == 404
    expect all_rows() == before and items[0].bytes == 925

    reply = member.restore(contract)
    expect reply.text_at("path") == "/contract (2).pdf" and reply.int_at("id") == contract
    expect member.usages([member.root]) == [805]
    expect member.items() == [Listed { ..items[0], bytes: 920 }, items[1]]
    expect rows(member.look_in(clients)).map(part => part.bytes) == [20, 900]
    expect member.restore(contract).status() == 404
  })
}

test "a folder comes back with its quota and shortcuts, and is home to what was trashed from it" {
  with_office(office => {
    team = office.team
    reply = team.restore(office.acme)
    expect reply.text_at("path") == "/acme"
    expect reply.int_at("usage") == 25 and reply.int_at("quota") == 50
    expect team.resolve("/go/contract.pdf").int_at("id") == office.contract
    expect team.broken("shortcut.path") == ["/acme/clips"] and team.broken("reason") == ["trashed"]
    expect team.items().map(item => (item.id, item.bytes))
      == [(office.clients, 900), (office.old_txt, 7)]

    expect team.restore(office.old_txt).text_at("path") == "/acme/old.txt"
    expect team.usages([team.root]) == [832]
  })
}

test "a part goes where its item would, and not to a folder that has been above it" {
  with_team(team => {
    home = team.folder(team.root, "home")
    item = team.folder(home, "item")
    files = ["a", "b", "c"].map(name => team.file(team.folder(item, name), "file {name}", 1))
    _ = (team.trash(item), team.post("/entries/{home}/move", named("renamed")))
    expect team.restore(files[0]).text_at("path") == "/renamed/file a"

    other = team.folder(team.root, "other")
    expect team.post("/trash/{files[1]}/restore", into(other)).text_at("path") == "/other/file b"

    _ = team.trash(home)
    expect team.restore(files[2]).text_at("path") == "/file c"
  })
}

test "every other route treats a part as not there" {
  with_office(office => {
    Office { team, acme, contract, .. } = office
    before = all_rows()
    for reply in [
      team.get("/entries/{acme}"),
      team.get("/entries/{acme}/children"),
      team.get("/entries/{acme}/usage"),
      team.set_quota(acme, 99),
      team.resize(contract, 1),
      team.add_file(acme, "a", 0),
      team.add_shortcut(team.root, "a", acme),
      team.move(contract, team.root),
      team.copy_to(contract, team.root),
      team.trash(contract),
    ] {
      expect reply.status() == 404
    }

    expect all_rows() == before
  })
}

test "when two members restore a file and its folder at once, the file comes back once" {
  with_office(office => {
    Office { team, contract, .. } = office
    statuses = simulate(only: [], () => tasks.map_index(2, i => if i == 0 {
      team.restore(contract).status()
    } else {
      office.member.restore(office.acme).status()
    }))

    outcome = (statuses[0], statuses[1], team.path_of(contract))
    expect outcome == (200, 200, "/contract.pdf") or outcome == (404, 200, "/acme/contract.pdf")
    expect team.usages([team.root]) == [825] and team.items()[0].bytes == 900
  })
}

test "only a part's own depth has to fit" {
  with_team(team => {
    outermost = team.nest(team.root, 1)
    third_last = team.nest(outermost, 97)
    second_last = team.nest(third_last, 1)
    last = team.nest(second_last, 1)
    _ = team.trash(outermost)
    expect team.get("/trash/{second_last}/children").text_at("items.0.old_path") == "/d".repeat(100)

    low = into(team.nest(team.root, 98))
    expect is_conflict(team.post("/trash/{third_last}/restore", low), "too_deep")
    expect team.post("/trash/{second_last}/restore", low).status() == 200
    expect team.path_of(last) == "/d".repeat(100)
  })
}

// ## Purging

test "an admin drops one huge part, and the rest can then be restored" {
  with_office(office => {
    Office { team, member, clients, raw, .. } = office
    expect member.purge(raw).status() == 403
    expect team.joined_by("cy", "admin").purge(raw).status() == 204
    expect team.items()[0].bytes == 25 and team.found("video") == []
    for id in [raw, office.video] { expect team.purge(id).status() == 404 }

    expect member.restore(clients).status() == 200
    expect team.usages([team.root]) == [825]
    expect team.items().map(item => item.id) == [office.old_txt]
    expect team.broken("shortcut.path") == ["/clients/acme/clips"]
      and team.broken("reason") == ["purged"]
  })
}

test "an item outlasts all of its parts, and so does what was trashed from them" {
  with_office(office => {
    team = office.team
    items = team.items()
    for id in [office.acme, office.raw] { expect team.purge(id).status() == 204 }
    expect team.broken("shortcut.path") == ["/go"] and team.broken("reason") == ["purged"]
    expect team.items() == [Listed { ..items[0], bytes: 0 }, items[1]]

    expect team.restore(office.clients).int_at("usage") == 0
    expect team.get("/entries/{office.clients}/children").int_at("items.size") == 0
    expect team.restore(office.old_txt).text_at("path") == "/clients/old.txt"
  })
}

test "a purged part gives back just its own entries" {
  with_office(office => {
    team = office.team
    execute_plainly("update team set entry_count = 200000")
    expect team.purge(office.acme).status() == 204
    for name in ["a", "b", "c", "d"] { expect team.add_file(team.root, name, 0).status() == 201 }
    expect is_conflict(team.add_file(team.root, "e", 0), "too_many_entries")
  })
}

test "when a part is purged as its item is restored, nothing live is destroyed" {
  with_office(office => {
    Office { team, notes, .. } = office
    _ = team.set_quota(team.root, 2000)
    statuses = simulate(only: [], () => tasks.map_index(2, i => if i == 0 {
      team.purge(notes).status()
    } else {
      office.member.restore(office.clients).status()
    }))

    outcome =
      (statuses[0], statuses[1], team.get("/entries/{notes}").status(), team.usages([team.root])[0])
    expect outcome == (204, 200, 404, 1705) or outcome == (404, 200, 200, 1725)
  })
}
