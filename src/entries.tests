import keys
import server/scenarios
import ./helpers { is_conflict, new_team, placed, test_keys, with_team }

with scenarios
with Keys, keys.KeyChecks = test_keys()

test "folders nest, and are listed by name a page at a time" {
  with_team(team => {
    docs = team.folder(team.root, "Docs")
    for name in ["c", "B", "a"] { _ = team.folder(docs, name) }
    expect team.path_of(team.root) == "/" and team.path_of(docs) == "/Docs"

    first = team.get("/entries/{docs}/children?limit=2")
    expect first.text_at("items.0.path") == "/Docs/a" and first.text_at("items.1.path") == "/Docs/B"
    rest = team.get("/entries/{docs}/children?after={first.text_at("next")}")
    expect rest.int_at("items.size") == 1 and rest.text_at("items.0.name") == "c"
  })
}

test "a page can end at a name whose key is much longer than it is" {
  with_team(team => {
    for last in ["a", "b"] { _ = team.folder(team.root, "ΐİ".repeat(63) + last) }
    next = team.get("/entries/{team.root}/children?limit=1").text_at("next")
    expect team.get("/entries/{team.root}/children?after={next}")
      .text_at("items.0.name")
      .ends_with("b")
  })
}

test "a name has to be valid, and free in its folder" {
  with_team(team => {
    docs = team.folder(team.root, "Docs")
    expect is_conflict(team.post("/folders", placed(team.root, "DOCS").finish()), "name_taken")
    expect team.post("/folders", placed(docs, "Docs").finish()).status() == 201
    expect team.post("/folders", placed(docs, "a/b").finish()).status() == 400
  })
}

test "case follows Unicode's default, so a capital I with a dot isn't an i" {
  with_team(team => {
    for name in ["\u{130}zmir", "izmir"] {
      expect team.post("/folders", placed(team.root, name).finish()).status() == 201
    }

    expect is_conflict(team.post("/folders", placed(team.root, "IZMIR").finish()), "name_taken")
  })
}

test "a path has at most 100 names" {
  with_team(team => {
    deepest = team.nest(team.root, 100)
    expect team.path_of(deepest) == "/d".repeat(100)
    expect is_conflict(team.post("/folders", placed(deepest, "d").finish()), "too_deep")
  })
}

test "an id from one team means nothing in another, even to a member of both" {
  with_team(team => {
    other = new_team(team.client)
    expect other.get("/entries/{team.root}").status() == 404
    expect other.post("/folders", placed(team.root, "a").finish()).status() == 404
  })
}
