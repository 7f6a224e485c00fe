import keys
import server/scenarios
import ./helpers { execute_plainly, is_conflict, new_team, test_keys, with_team }

with scenarios
with Keys, keys.KeyChecks = test_keys()

test "a team's ids follow on from each other, whatever it purges and other teams add" {
  with_team(team => {
    other = new_team(team.client)
    first = team.folder(team.root, "a")
    _ = other.copy_to(other.folder(other.root, "a"), other.root)
    expect team.file(first, "b", 1) == first + 1
    expect team.copy_to(first, team.root).int_at("id") == first + 2

    _ = team.trash(first + 2)
    expect team.purge(first + 2).status() == 204
    expect team.shortcut(team.root, "c", first) == first + 4
  })
}

test "a team that runs out of ids doesn't take the next team's" {
  with_team(team => {
    next = new_team(team.client)
    branch = team.folder(team.root, "branch")
    _ = team.file(branch, "a", 1)
    execute_plainly("update team set ids_used = 999999998 where root_id = {team.root}")

    expect is_conflict(team.copy_to(branch, team.root), "too_many_entries")
    expect team.file(team.root, "last", 1) < next.file(next.root, "first", 1)
    expect is_conflict(team.add_file(team.root, "more", 1), "too_many_entries")
  })
}
