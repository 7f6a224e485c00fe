import keys
import random
import unicode
import server/scenarios
import ./helpers { Team, new_team, rows, sign_up, test_keys, texts, with_office, with_team }

with scenarios
with Keys, keys.KeyChecks = test_keys()

test "a search finds the items and parts whose own names have the text" {
  with_office(office => {
    member = office.member
    items = member.items()
    expect rows(member.search(".TXT"))
      == [items[1], items[0].part(office.notes, "file", "/clients/acme/notes.txt", 20)]
    expect rows(member.search("acme"))
      == [items[0].part(office.acme, "folder", "/clients/acme", 25)]
    for text in ["new", "%", "_"] { expect member.found(text) == [] }

    expect Team { ..member, client: sign_up("cy") }.search("acme").status() == 404
    expect new_team(member.client).found("acme") == []
  })
}

test "the text of a search has to be a valid name" {
  with_team(team => {
    expect team.get("/trash/search").status() == 400
    for text in ["", ".", "a/b", " a", "a\u{0}", "a".repeat(256)] {
      expect team.search(text).status() == 400
    }

    for text in ["a".repeat(255), "ΐİ".repeat(63)] { expect team.found(text) == [] }
  })
}

test "a search comes a page at a time, by rising id over all the items" {
  with_team(team => {
    folders = ["x", "y"].map(name => team.folder(team.root, name))
    for n in 0..5 { _ = team.file(folders[n % 2], "file {9 - n}", 1) }
    for folder in folders { _ = team.trash(folder) }

    first = team.get("/trash/search?name=file&limit=3")
    expect texts(first, "items", "old_path") == ["/x/file 9", "/y/file 8", "/x/file 7"]
    rest = team.get("/trash/search?name=file&after={first.text_at("next")}")
    expect texts(rest, "items", "old_path") == ["/y/file 6", "/x/file 5"]
  })
}

// ## Which names match

// Trashes a folder that has files of these names.
fn Team.trash_files(self, names: [Text]) {
  folder = @folder(@root, "0")
  for name in names { _ = @file(folder, name, 0) }
  _ = @trash(folder)
}

test "a search ignores case and how an accent was typed, but not the accent" {
  with_team(team => {
    // Unicode has no one character for a q with an accent.
    names: List<Text> = ["Café 1", "cafe\u{301} 2", "cafe", "q\u{301}", "q\u{301}Q", "ΟΔΟΣΤΡΩΜΑ"]
    team.trash_files(names)
    for text in ["CAFÉ", "cafe\u{301}", "é"] { expect team.found(text) == names[..2] }
    expect team.found("cafe") == ["cafe"]
    expect team.found("Q\u{301}") == names[3..5]
    expect team.found("q") == [names[4]]
    expect team.found("οδος") == [names[5]]
  })
}

test "a rare accent counts too" {
  with_team(team => {
    accented =
      "\u{301}\u{1dc4}\u{1dc7}\u{1ab0}\u{20d7}\u{fe20}".char_list().map(accent => "q{accent}.txt")
    names: List<Text> = ["q.txt"] + accented
    team.trash_files(names)
    expect team.found("q") == ["q.txt"]
    expect team.found("Q\u{1dc4}") == ["q\u{1dc4}.txt"]
    expect team.found(".txt") == names
  })
}

test "a further accent stops a match, but not a later one, and a vowel sign doesn't" {
  with_team(team => {
    names: List<Text> = ["q\u{301}\u{1dc4}", "q\u{1dc4}q", "\u{915}\u{93f}"]
    team.trash_files(names)
    expect team.found("q\u{301}") == []
    expect team.found("q") == [names[1]]
    expect team.found("\u{915}") == [names[2]]
  })
}

// The first and last of each range, from README.md.
const accents: List<(u32, u32)> = [
  (0x300, 0x36f),
  (0x1ab0, 0x1aff),
  (0x1dc0, 0x1dff),
  (0x20d0, 0x20ff),
  (0xfe20, 0xfe2f),
]

fn is_accent(char: Char) -> Bool { accents.any(((first, last)) => first <= Int(char) <= last) }

test "every accent stops a match, and nothing beside them does" {
  set_time_limit(2m)
  with_team(team => {
    var names = List<Text>(), expected = List<Text>()
    for (first, last) in accents {
      for code in first - 4..=last + 4 {
        char = Char.of(code) else panic("these aren't surrogates")
        names.push("{code} q{char}")
        if not is_accent(char) { expected.push("{code} q{char}") }
      }
    }

    team.trash_files(names)
    expect team.found("q") == expected
  })
}

// Unicode has no one character for any two of these, so they can be compared one by one. U+0345 is
// an accent whose capital is the letter iota, and U+093F is a vowel sign.
const few_chars: Str = "qqqQ\u{3b9}\u{345}\u{1dc4}\u{20d7}\u{93f}"

fn random_text(edit rng: random.Rng, size: Int) -> Text {
  List.filled_by(size, _ => "{rng.choice(few_chars.char_list()) else 'q'}").join("")
}

fn plainly_matches(name: Str, text: Str) -> Bool {
  (chars, wanted) = (unicode.nfd(name).char_list(), unicode.nfd(text).char_list())
  for end in wanted.size..=chars.size {
    found = chars[end - wanted.size..end]
    is_same = found.map(c => unicode.fold_char(c)) == wanted.map(c => unicode.fold_char(c))
    if is_same and (end == chars.size or not is_accent(chars[end])) { return true }
  }

  false
}

test "a search lists exactly the names that a plain comparison finds" {
  set_time_limit(2m)
  with_team(team => {
    var rng = random.new(1)
    names = List.filled_by(90, n => "{n} {random_text(edit rng, 1 + n % 24)}")
    team.trash_files(names)
    for n in 0..150 {
      // Half are taken from a name, so that long ones match too.
      chars = names[n % names.size].cut(' ').1?.char_list() else []
      taken = chars.first_items(1 + rng.below(chars.size)).map(char => "{char}").join("")
      text = if n % 2 == 0 { taken } else { random_text(edit rng, 1 + rng.below(4)) }
      expect team.found(text) == names.filter(name => plainly_matches(name, text))
    }
  })
}

test "no character of a search is a wildcard" {
  with_team(team => {
    ending = each("b", "b\u{302}")
    names = `%_\*?.+^$|()[]{}'"😀`.char_list().map(char => "a{char}{ending}")
    team.trash_files(names + ["ax{ending}", "a{ending}", "語"])
    for name in names { expect team.found(name) == [name] }
    expect team.found(`\`) == [names[2]]
  })
}
