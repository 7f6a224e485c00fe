// Tests of the whole service. Each module's own routes are tested beside it, and random_runs.tests
// compares them all with a model.
import keys
import tasks
import server/access_test { Customer }
import server/scenarios { anonymous }
import ./helpers { Team, new_team, sign_up, test_keys, with_server, with_team }

with scenarios
with Keys, keys.KeyChecks = test_keys()

// ## Races and faults

test "whichever order racing changes take, the usage adds up and the quota holds" {
  with_team(team => {
    (bo, cy) = (team.joined_by("bo", "member"), team.joined_by("cy", "member"))
    (small, branch) = (team.folder(team.root, "small"), team.folder(team.root, "branch"))
    trashed = team.file(small, "trashed", 6)
    _ = (team.file(branch, "a", 6), team.trash(trashed), team.set_quota(small, 10))

    statuses = simulate(only: [], () => tasks.map_index(3, i => match i {
      0 => team.restore(trashed).status()
      1 => bo.move(branch, small).status()
      else => cy.copy_to(branch, small).status()
    }))

    expect statuses.count(status => status == 409) == 2
    expect team.usages([small, team.root]) == [6, if statuses[1] == 200 { 6 } else { 12 }]
  })
}

test "whatever fails, a copy that's retried under its key is made once" {
  set_time_limit(5m)
  with_team(team => {
    branch = team.folder(team.root, "branch")
    _ = team.file(branch, "a", 6)
    keyed = Team { ..team, client: team.client.with_header("idempotency-key", "k") }
    _ = simulate(() => keyed.copy_to(branch, team.root))
    expect keyed.copy_to(branch, team.root).text_at("path") == "/branch (2)"
    expect team.usages([team.root]) == [12]
  })
}

// ## Access

test "the health check needs no token" {
  with_server(() => expect anonymous().get("/healthz").status() == 200)
}

fn set_up_team(name: Str) -> Customer {
  owner = new_team(sign_up(name))
  (admin, member) =
    (owner.joined_by("{name}-admin", "admin"), owner.joined_by("{name}-member", "member"))
  leaver = owner.joined_by("{name}-leaver", "owner")

  folder = owner.folder(owner.root, "{name} folder")
  file = owner.file(folder, "{name} file", 5)
  _ = (owner.resize(file, 6), owner.set_quota(folder, 1000), owner.resolve("/{name} folder"))
  _ = owner.move(owner.copy_to(file, folder).int_at("id"), owner.root)
  _ = (owner.get("/entries/{folder}/children"), owner.get("/entries/{folder}/usage"))
  for n in 0..4 {
    doomed = owner.folder(owner.root, "{name} doomed {n}")
    _ = owner.file(doomed, "{name} part {n}", 1)
    _ = (owner.shortcut(owner.root, "{name} link {n}", doomed), owner.trash(doomed))
    if n == 3 { _ = owner.get("/trash/{doomed}/children") }
    if n == 0 { _ = owner.restore(doomed) }
    if n == 1 { _ = owner.purge(doomed) }
  }

  _ = owner.point(owner.shortcut(owner.root, "{name} link", owner.root), folder)
  _ = owner.get("/trash/search?name=part")
  Customer {
    people: [owner.client, admin.client, member.client],
    refused: [
      (member.client, "PUT DELETE /teams/:team/entries/:id/quota"),
      (member.client, "DELETE /teams/:team/trash/:id"),
      (admin.client, "PUT /teams/:team/members/:account"),
      (admin.client, "GET /teams/:team/entries/:id/usage"),
      (admin.client, "GET /teams/:team/broken-shortcuts"),
    ],
    leavers: [
      (leaver.client, owner.client.new_request("DELETE", "{owner.path}/members/{name}-leaver", "")),
    ],
  }
}

// This finds each route by itself, including any that's added later.
test "each route keeps teams apart, and keeps to its role" {
  set_time_limit(10m)
  access_test.run(with_server, set_up_team, [
    // An account belongs to no one team, and an owner may add any to their own.
    :shared_input("PUT /teams/:team/members/:account", "account"),
    :untested("/accounts/*"),  // Only the operator can call these.
  ])
}
