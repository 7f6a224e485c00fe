import keys
import tasks
import server/scenarios
import server/test_db
import ./helpers { Team, all_rows, is_conflict, named, new_team, sign_up, test_keys, with_team }

with scenarios
with Keys, keys.KeyChecks = test_keys()

// ## Making and following shortcuts

test "a path goes through shortcuts to shortcuts, and they follow a folder that moves" {
  with_team(team => {
    (docs, archive) = (team.folder(team.root, "docs"), team.folder(team.root, "archive"))
    file = team.file(docs, "my café", 5)
    _ = team.shortcut(team.root, "second", team.shortcut(team.root, "first", docs))
    expect team.resolve("/").int_at("id") == team.root
    expect team.resolve("/second/").int_at("id") == docs
    expect team.resolve("/Second/My Café").int_at("id") == file

    _ = team.move(docs, archive)
    expect team.resolve("/second/my café").text_at("path") == "/archive/docs/my café"
  })
}

test "a path that's malformed or leads to nothing is refused" {
  with_team(team => {
    _ = team.file(team.folder(team.root, "docs"), "a", 1)
    for path in ["", "docs", "/docs/..", "/./docs", "/docs".repeat(101)] {
      expect team.resolve(path).status() == 400
    }

    for path in ["/other", "/docs/b", "/docs/a/b"] { expect team.resolve(path).status() == 404 }
  })
}

test "a shortcut adds nothing, and what's put through it counts where it really goes" {
  with_team(team => {
    (small, desk) = (team.folder(team.root, "small"), team.folder(team.root, "desk"))
    _ = (team.set_quota(small, 5), team.set_quota(desk, 0))
    shortcut = team.shortcut(desk, "link", small)
    expect team.add_file(shortcut, "a", 5).text_at("path") == "/small/a"
    expect is_conflict(team.add_file(shortcut, "b", 1), "over_quota")
    expect team.usages([team.root, small, desk]) == [5, 5, 0]

    // It's the shortcut that moves, and not its target.
    expect team.move(shortcut, small).text_at("path") == "/small/link"
    expect team.usages([team.root, small, desk]) == [5, 5, 0]
  })
}

test "a shortcut to an enclosing folder is harmless" {
  with_team(team => {
    outer = team.folder(team.root, "outer")
    inner = team.folder(outer, "inner")
    _ = team.shortcut(inner, "up", outer)
    expect team.resolve("/outer" + "/inner/up".repeat(49)).int_at("id") == outer
    expect is_conflict(team.move(outer, team.shortcut(team.root, "down", inner)), "inside_itself")
  })
}

test "a shortcut leads to a folder of its own team, in at most 40 hops" {
  with_team(team => {
    expect is_conflict(
      team.add_shortcut(team.root, "a", team.file(team.root, "f", 1)),
      "not_a_folder",
    )
    expect team.add_shortcut(team.root, "a", new_team(team.client).root).status() == 404

    last = team.chain(team.root, team.root, 40)
    expect team.resolve(team.path_of(last)).int_at("id") == team.root
    expect is_conflict(team.add_shortcut(team.root, "hop 41", last), "too_many_hops")
  })
}

// ## Pointing one somewhere else

// A team in which `latest` points at `current`, and that at the old year's folder.
data Years { team: Team, old_year: Int, old_plan: Int, current: Int, latest: Int, new_year: Int }

fn with_years(scene: fn(Years)) {
  with_team(team => {
    old_year = team.folder(team.root, "2026")
    old_plan = team.file(old_year, "plan.txt", 10)
    current = team.shortcut(team.root, "current", old_year)
    latest = team.shortcut(team.root, "latest", current)
    new_year = team.folder(team.root, "2027")
    _ = team.file(new_year, "plan.txt", 30)
    scene(Years { team, old_year, old_plan, current, latest, new_year })
  })
}

fn Team.end_of(self, path: Str) -> Text { @resolve(path).text_at("path") }

test "any member points a shortcut elsewhere, and those that point at it follow" {
  with_years((Years { team, old_year, current, latest, new_year, .. }) => {
    member = team.joined_by("bo", "member")
    reply = member.point(current, new_year)
    expect reply.status() == 200 and reply.body == team.get("/entries/{current}").body
    expect ["id", "parent_id", "target_id"].map(field => reply.int_at(field))
      == [current, team.root, new_year]
    expect reply.text_at("name") == "current" and reply.text_at("path") == "/current"

    expect team.end_of("/current/plan.txt") == "/2027/plan.txt"
    expect team.end_of("/latest/plan.txt") == "/2027/plan.txt"
    expect team.get("/entries/{latest}").int_at("target_id") == current
    expect team.usages([team.root, old_year, new_year]) == [40, 10, 30]

    again = member.point(current, new_year)
    expect again.status() == 200 and again.body == reply.body
  })
}

test "a new target mends a shortcut, and restoring the old one doesn't take it back" {
  with_years((Years { team, old_year, current, new_year, .. }) => {
    _ = team.trash(old_year)
    expect team.broken("shortcut.name") == ["current", "latest"]
    expect team.point(current, old_year).status() == 404
    expect team.point(current, new_year).status() == 200
    expect team.broken("shortcut.name").is_empty()
    expect team.restore(old_year).status() == 200
    expect team.end_of("/latest") == "/2027"
  })
}

test "a new target mends a shortcut whose folder was purged" {
  with_years((Years { team, old_year, current, latest, new_year, .. }) => {
    _ = team.trash_and_purge(old_year)
    expect team.broken("reason") == ["purged", "purged"]
    expect team.point(latest, new_year).status() == 200
    expect team.broken("shortcut.name") == ["current"]
    expect team.end_of("/latest/plan.txt") == "/2027/plan.txt"

    expect team.point(current, latest).status() == 200
    expect team.broken("shortcut.name").is_empty()
  })
}

test "the new target may be a newer shortcut, and the report goes by it" {
  with_years((Years { team, current, new_year, .. }) => {
    next = team.shortcut(team.root, "next", new_year)
    expect team.point(current, next).int_at("target_id") == next
    expect team.end_of("/latest") == "/2027"

    _ = team.trash(next)
    expect team.broken("shortcut.name") == ["current", "latest"]
    expect team.broken("reason") == ["trashed", "trashed"]
    expect team.broken("dead_end_id") == ["{next}", "{next}"]
  })
}

test "a bad target, or anything but a live shortcut of the caller's team, is refused" {
  with_years((Years { team, old_year, old_plan, current, latest, new_year }) => {
    tmp = team.folder(team.root, "tmp")
    gone = team.shortcut(team.root, "gone", tmp)
    new_plan = team.resolve("/2027/plan.txt").int_at("id")
    other = new_team(sign_up("bo"))
    foreign = other.shortcut(other.root, "foreign", other.root)
    _ = (team.trash(tmp), team.trash(latest))
    before = all_rows()

    expect is_conflict(team.point(current, gone), "leads_nowhere")
    expect is_conflict(team.point(current, new_plan), "not_a_folder")
    expect team.point(current, other.root).status() == 404
    expect team.put("/entries/{current}/target", "\{}").status() == 400
    for id in [old_year, old_plan, team.root] {
      for target in [new_year, gone, tmp] {
        expect is_conflict(team.point(id, target), "not_a_shortcut")
      }
    }

    for id in [latest, tmp, foreign] {
      for target in [new_year, gone] { expect team.point(id, target).status() == 404 }
    }

    expect Team { ..team, client: other.client }.point(current, new_year).status() == 404
    expect all_rows() == before
    expect team.end_of("/current") == "/2026"
  })
}

test "an earlier copy keeps its target, and a later one goes by the new target" {
  with_years((Years { team, old_year, .. }) => {
    p = team.folder(team.root, "p")
    go = team.shortcut(p, "go", old_year)
    newer = team.folder(p, "new")
    _ = (team.post("/entries/{p}/copy", named("before")), team.point(go, newer))
    _ = team.post("/entries/{p}/copy", named("after"))
    expect ["/before/go", "/p/go", "/after/go"].map(path => team.end_of(path))
      == ["/2026", "/p/new", "/after/new"]
  })
}

test "what's put through the shortcut counts against the new target's quota" {
  with_years((Years { team, current, latest, new_year, .. }) => {
    _ = (team.set_quota(new_year, 35), team.point(current, new_year))
    expect is_conflict(team.add_file(latest, "a", 6), "over_quota")
    expect team.add_file(latest, "a", 5).text_at("path") == "/2027/a"
    expect team.usages([team.root]) == [45]
  })
}

// All that's stored of the teams and their trees, but for one shortcut's target.
fn all_but_target_of(id: Int) -> Text {
  entries = test_db.rows("""
    select to_jsonb(entry) - case when id = {id} then 'target_id' else '' end from entry order by id
    """)
  "{test_db.rows("select * from team order by id")} {entries}"
}

test "nothing that's stored changes but the one target" {
  with_years((Years { team, current, new_year, .. }) => {
    _ = team.copy_to(current, team.root)
    before = all_but_target_of(current)
    expect team.point(current, new_year).status() == 200
    expect all_but_target_of(current) == before
  })
}

test "a retry under its key gets the first reply, and doesn't undo a later change" {
  with_years((Years { team, current, new_year, .. }) => {
    keyed = Team { ..team, client: team.client.with_header("idempotency-key", "k") }
    first = keyed.point(current, new_year)
    expect first.status() == 200 and team.point(current, team.root).status() == 200
    expect keyed.point(current, new_year).body == first.body
    expect team.end_of("/current") == "/"
  })
}

test "a shortcut can't be made to lead back to itself" {
  with_years((Years { team, old_year, current, latest, .. }) => {
    newest = team.shortcut(team.root, "newest", latest)
    before = all_rows()
    for target in [current, latest, newest] {
      expect is_conflict(team.point(current, target), "too_many_hops")
    }

    expect all_rows() == before

    // A target that leads nowhere is refused for that, as it would be for a new shortcut.
    _ = team.trash(old_year)
    expect is_conflict(team.point(current, latest), "leads_nowhere")
  })
}

test "the longest chain through the shortcut may have 40, and no more" {
  with_team(team => {
    link = team.shortcut(team.root, "link", team.root)
    behind = each(0, 1, 20, 39)
    start = team.chain(team.root, link, behind)
    if behind > 0 { _ = team.shortcut(team.root, "shorter", link) }

    folder = team.folder(team.root, "folder")
    fitting = team.chain(folder, folder, 39 - behind)
    expect is_conflict(team.point(link, team.chain(folder, fitting, 1)), "too_many_hops")
    expect team.point(link, fitting).status() == 200
    expect team.get("/entries/{start}/usage").int_at("folder.id") == folder
    expect is_conflict(team.add_shortcut(team.root, "one more", start), "too_many_hops")
  })
}

test "a chain that's partly in the trash counts until it's purged, so it can always be restored" {
  with_team(team => {
    (link, item) = (team.shortcut(team.root, "link", team.root), team.folder(team.root, "item"))
    _ = team.shortcut(team.root, "start", team.chain(item, link, 38))
    one_hop = team.shortcut(team.root, "one hop", team.root)
    _ = team.trash(item)
    expect is_conflict(team.point(link, one_hop), "too_many_hops")
    expect team.restore(item).status() == 200
    expect team.end_of("/start") == "/"

    _ = team.trash_and_purge(item)
    expect team.point(link, one_hop).status() == 200
  })
}

test "of three members who would close a loop together, the last is refused" {
  with_team(team => {
    members = [team, team.joined_by("bo", "member"), team.joined_by("cy", "member")]
    links = ["a", "b", "c"].map(name => team.shortcut(team.root, name, team.root))
    replies = simulate(
      only: [],
      () => tasks.map_index(3, i => members[i].point(links[i], links[(i + 1) % 3])),
    )
    expect replies.count(reply => reply.status() == 200) == 2
    expect replies.any(reply => is_conflict(reply, "too_many_hops"))
    for path in ["/a", "/b", "/c"] { expect team.end_of(path) == "/" }
  })
}

test "two members can't make a chain too long from both ends at once" {
  with_team(team => {
    (bo, link) = (team.joined_by("bo", "member"), team.shortcut(team.root, "link", team.root))
    longest = team.chain(team.root, team.root, 39)
    replies = simulate(only: [], () => tasks.map_index(2, i => if i == 0 {
      team.point(link, longest)
    } else {
      bo.add_shortcut(team.root, "start", link)
    }))

    expect replies.count(reply => reply.status() is 200 | 201) == 1
    expect replies.any(reply => is_conflict(reply, "too_many_hops"))
  })
}
