import keys
import sql
import tasks
import server/scenarios { Reply, anonymous }
import ./helpers {
  Team, execute_and_linger, named, new_team, operator, sign_up, test_keys, with_server, with_team,
}

with scenarios
with Keys, keys.KeyChecks = test_keys()

// Starts so many callers, each a moment after the last, and waits for them all.
fn in_line(count: Size, caller: concurrent fn(Int)) {
  _ = tasks.map_index(count, i => {
    _ = tasks.sleep(100ms * i)
    caller(i)
  })
}

// Runs `meanwhile` when a statement is taking long to commit, as a large copy or purge does.
fn while_locked(statement: sql.Statement, time: Duration, meanwhile: concurrent fn()) {
  in_line(2, i => if i == 0 { execute_and_linger(statement, time) } else { meanwhile() })
}

fn locking(team: Team) -> sql.Statement {
  "update team set name = name where root_id = {team.root}"
}

// Two of the team's changes are stuck, for longer than a request will queue.
fn while_busy(team: Team, meanwhile: concurrent fn()) {
  while_locked(locking(team), 28s, () => in_line(3, i => match i {
    0 | 1 => expect team.add_file(team.root, "stuck {i}", 1).status() == 201
    else => meanwhile()
  }))
}

// A copy has the team's turn, and nothing else is waiting for it.
fn while_copying(team: Team, time: Duration, meanwhile: concurrent fn()) {
  original = team.folder(team.root, "original")
  while_locked(locking(team), time, () => in_line(2, i => match i {
    0 => expect team.copy_to(original, team.root).status() == 201
    else => meanwhile()
  }))
}

fn without_waiting(request: fn() -> Reply) -> Reply {
  start = Clock.now()
  reply = request()
  expect Clock.now() - start < 1s
  reply
}

test "a member's change that has queued for 25 seconds gets team_busy, and can be sent again" {
  with_team(team => {
    member = team.joined_by("bo", "member")
    while_busy(team, () => {
      start = Clock.now()
      reply = member.add_file(team.root, "a", 5)
      expect 25s <= Clock.now() - start < 26s
      expect reply.status() == 503 and reply.text_at("code") == "team_busy"
      expect reply.header("retry-after") == "5"
    })

    expect team.usages([team.root]) == [2]
    expect member.add_file(team.root, "a", 5).status() == 201
  })
}

test "a busy team's reads don't wait, and nor do its members' other teams" {
  with_team(team => {
    other = new_team(team.client)
    while_busy(team, () => {
      expect without_waiting(() => team.get("/entries/{team.root}")).status() == 200
      expect without_waiting(() => other.add_file(other.root, "a", 1)).status() == 201
    })
  })
}

test "whoever isn't in a team can't tell that it's busy" {
  with_team(team => {
    (stranger, leaver) = (new_team(sign_up("bo")), team.joined_by("cy", "member"))
    _ = team.delete("/members/cy")
    outsiders = [stranger.client, leaver.client, operator(), anonymous()].map(client => Team {
      ..team,
      client,
    })

    when_idle = outsiders.map(outsider => outsider.add_file(team.root, "a", 1))
    expect when_idle.map(reply => reply.status()) == [404, 404, 404, 401]

    while_busy(team, () => {
      for at, outsider in outsiders {
        reply = without_waiting(() => outsider.add_file(team.root, "a", 1))
        expect reply.status() == when_idle[at].status() and reply.body == when_idle[at].body
      }
    })
  })
}

test "when a team's reads are stuck, only a member's read gets team_busy" {
  with_team(team => {
    (outsider, root) = (Team { ..team, client: sign_up("bo") }, "/entries/{team.root}")
    while_locked("lock table entry", 28s, () => in_line(5, i => if i < 4 {
      expect team.get(root).status() == 200
    } else {
      expect without_waiting(() => outsider.get(root)).status() == 404
      expect team.get(root).text_at("code") == "team_busy"
    }))
  })
}

test "a member who is removed while their change waits gets 404, and changes nothing" {
  with_team(team => {
    member = team.joined_by("bo", "member")
    removal: sql.Statement = """
      with locked as (update team set name = name returning id)
      delete from membership where account = 'bo' and team_id in (select id from locked)
      """
    while_locked(removal, 5s, () => {
      in_line(3, i => expect member.add_file(team.root, "late {i}", 1).status() == 404)
    })

    expect team.usages([team.root]) == [0]
  })
}

test "a change doesn't wait for another team's to commit" {
  with_team(team => {
    (other, folder) = (new_team(sign_up("bo")), team.folder(team.root, "a"))
    while_locked("update entry set name = 'A' where id = {folder}", 10s, () => {
      expect without_waiting(() => other.add_file(other.root, "a", 1)).status() == 201
    })
  })
}

// A rule from db_rules locks rows of st_rule_turns, which it picks by a short hash. A large copy
// would take a tenth of them, so even a rule that stays within one team would hold up others.
test "no kind of change to a tree takes a lock that teams share" {
  with_team(team => {
    while_locked("lock table st_rule_turns", 10s, () => {
      start = Clock.now()
      folder = team.folder(team.root, "folder")
      file = team.file(team.root, "file", 1)
      link = team.add_shortcut(folder, "link", folder)
      replies = [
        link,
        team.point(link.int_at("id"), team.root),
        team.resize(file, 2),
        team.set_quota(folder, 9),
        team.move(file, folder),
        team.copy_to(folder, folder),
        team.delete("/entries/{folder}/quota"),
        team.trash(folder),
        team.restore(folder),
        team.trash(folder),
        team.purge(folder),
      ]
      expect replies.all(reply => reply.status() is 200 | 201 | 204)
      expect Clock.now() - start < 1s
    })
  })
}

test "restoring or purging a part takes no lock that teams share" {
  with_team(team => {
    item = team.folder(team.root, "item")
    (kept, doomed) = (team.file(item, "kept", 1), team.file(item, "doomed", 1))
    _ = team.trash(item)
    while_locked("lock table st_rule_turns", 10s, () => {
      expect without_waiting(() => team.restore(kept)).status() == 200
      expect without_waiting(() => team.purge(doomed)).status() == 204
    })
  })
}

test "an account that's busy in many teams doesn't shut out other accounts" {
  with_team(team => {
    busy = List.filled_by(10, _ => new_team(team.client))
    other = new_team(sign_up("bo"))
    while_locked("update team set name = name where root_id <> {other.root}", 10s, () => {
      _ = tasks.map_index(21, i => if i < 20 {
        expect busy[i / 2].add_file(busy[i / 2].root, "stuck {i}", 1).status() == 201
      } else {
        _ = tasks.sleep(1s)
        expect without_waiting(() => other.get("/entries/{other.root}")).status() == 200
      })
    })
  })
}

test "however an account spreads slow requests over teams, they all finish and others don't wait" {
  (team_count, reads) = (each(1, 4, 24), each(0, 12, 24))
  with_server(() => {
    (ann, other) = (sign_up("ann"), new_team(sign_up("bo")))
    teams = List.filled_by(team_count, _ => new_team(ann))
    while_locked("lock table entry", 10s, () => {
      _ = tasks.map_index(25, i => {
        team = teams[i % team_count]
        if i < reads {
          expect team.get("/entries/{team.root}").status() == 200
        } else if i < 24 {
          expect team.add_file(team.root, "stuck {i}", 1).status() == 201
        } else {
          _ = tasks.sleep(1s)
          expect without_waiting(() => other.get("/members")).status() == 200
          expect without_waiting(() => other.set_role("ann", "member")).status() == 204
        }
      })
    })
  })
}

test "the first change behind a long copy gets team_busy too" {
  with_team(team => {
    while_copying(team, 40s, () => expect team.add_file(team.root, "a", 1).contains("team_busy"))
  })
}

test "any change that never gets its turn gets team_busy, whatever its role, key or place in line" {
  (first, has_key) = (each(0..3), each(false, true))
  with_team(team => {
    file = team.file(team.root, "file", 1)
    while_copying(team, 60s, () => {
      _ = tasks.map_index(3, place => {
        _ = tasks.sleep(7s * place)
        keyed = Team { ..team, client: team.client.with_header("idempotency-key", "k{place}") }
        sender = if has_key { keyed } else { team }
        start = Clock.now()
        reply = match (first + place) % 3 {
          0 => sender.resize(file, 2)
          1 => sender.set_quota(team.root, 2)
          else => sender.set_role("ann", "owner")
        }

        expect 25s <= Clock.now() - start < 31s
        expect reply.status() == 503 and reply.text_at("code") == "team_busy"
        expect reply.header("retry-after") == "5"
      })
    })

    expect team.usages([team.root]) == [1]
      and not team.get("/entries/{team.root}").contains("quota")
  })
}

// Sends a request that has to wait for its turn, and replaces an account's token meanwhile.
fn while_revoking(team: Team, account: Str, request: concurrent fn()) {
  while_copying(team, 10s, () => {
    _ = tasks.map_index(2, i => if i == 0 {
      request()
    } else {
      _ = tasks.sleep(1s)
      expect without_waiting(() => operator().post("/accounts/{account}/token", "")).status() == 201
    })
  })
}

test "a token that's replaced while its change waits can't make someone an owner" {
  with_team(team => {
    (stolen, thief) = (team.joined_by("bo", "owner"), Team { ..team, client: sign_up("thief") })
    while_revoking(team, "bo", () => expect stolen.set_role("thief", "owner").status() == 401)
    expect thief.get("/members").status() == 404
  })
}

test "no kind of caller can begin a change with a replaced token, however the request was held up" {
  (kind, has_slow_body) = (each(0..4), each(false, true))
  with_team(team => {
    bo = team.joined_by("bo", "owner")
    stolen = Team { ..bo, client: bo.client.with_slow_body(if has_slow_body { 2s } else { 0s }) }
    while_revoking(team, "bo", () => {
      reply = match kind {
        0 => stolen.add_file(team.root, "a", 1)
        1 => stolen.set_quota(team.root, 0)
        2 => stolen.set_role("ann", "member")
        else => bo.client.with_slow_body(2s).post("/teams", named("new"))  // It needs no turn.
      }

      expect reply.status() == 401
    })
  })
}
