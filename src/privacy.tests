// Plays a scene with and without another team's changes, and compares what an outsider is sent.
// turns.tests covers how long an outsider waits.
import keys
import server/scenarios { Reply }
import server/two_worlds
import ./helpers { Team, new_team, sign_up, test_keys, with_server }

with scenarios
with Keys, keys.KeyChecks = test_keys()

// This finds each route by itself, including any that's added later. It tries every id and name of
// the scene in every input, so a longer scene is much slower.
test "no reply depends on another team's entries, not even a new entry's id" {
  set_time_limit(10m)
  two_worlds.run(with_server, worlds => {
    (ann, bo) = (new_team(sign_up("ann")), new_team(sign_up("bo")))
    hidden =
      worlds.secretly(owner: ann.client, outsiders: [bo.client], () => fill(ann)).int_at("id")
    _ = fill(bo)
    expect bo.add_shortcut(bo.root, "b", hidden).status() == 404

    // It can't make up the arguments of these.
    expect bo.client.delete("{ann.path}/members/ann").status() == 404
    expect bo.client.post("/accounts/ann/token", "").status() == 403
  })
}

// Adds each kind of entry, and leaves something in every list. Both teams use the same names.
fn fill(team: Team) -> Reply {
  (folder, doomed) = (team.folder(team.root, "a"), team.folder(team.root, "b"))
  _ = (team.file(folder, "a", 1), team.file(doomed, "a", 1))
  _ = (team.shortcut(folder, "b", doomed), team.trash(doomed))
  team.set_quota(folder, 1)
}
