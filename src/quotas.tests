import keys
import tasks
import server/scenarios
import ./helpers { is_conflict, placed, test_keys, with_team }

with scenarios
with Keys, keys.KeyChecks = test_keys()

test "a file counts in every folder above it, and follows its size" {
  with_team(team => {
    outer = team.folder(team.root, "outer")
    (inner, beside) = (team.folder(outer, "inner"), team.folder(outer, "beside"))
    file = team.file(inner, "a", 7)
    _ = team.file(outer, "b", 3)
    expect team.usages([team.root, outer, inner, beside]) == [10, 10, 7, 0]

    expect team.resize(file, 20).int_at("size") == 20
    expect team.usages([team.root, outer, inner, beside]) == [23, 23, 20, 0]
    expect team.resize(file, 0).int_at("size") == 0
    expect team.usages([team.root, outer, inner, beside]) == [3, 3, 0, 0]

    expect is_conflict(team.resize(inner, 1), "not_a_file")
    expect is_conflict(team.add_file(file, "c", 1), "not_a_folder")
  })
}

test "a quota can be filled to the byte, and an outer one binds a looser inner one" {
  with_team(team => {
    outer = team.folder(team.root, "outer")
    inner = team.folder(outer, "inner")
    expect team.set_quota(outer, 10).int_at("quota") == 10
    expect team.set_quota(inner, 50).status() == 200

    refusal = team.add_file(inner, "a", 11)
    expect is_conflict(refusal, "over_quota")
    expect refusal.text_at("error")
      == "folder {outer} has room for 10 more bytes, and this needs 11"

    file = team.file(inner, "a", 10)
    expect is_conflict(team.resize(file, 11), "over_quota")
    expect team.add_file(inner, "empty", 0).status() == 201

    expect team.delete("/entries/{outer}/quota").status() == 200
    expect team.resize(file, 50).status() == 200
    expect is_conflict(team.resize(file, 51), "over_quota")
  })
}

test "only administrators change a quota, and not to less than is used" {
  with_team(team => {
    (admin, member) = (team.joined_by("bo", "admin"), team.joined_by("cy", "member"))
    file = member.file(team.root, "a", 5)
    expect member.set_quota(team.root, 9).status() == 403
    expect member.delete("/entries/{team.root}/quota").status() == 403
    expect is_conflict(admin.set_quota(team.root, 4), "quota_below_usage")
    expect is_conflict(admin.set_quota(file, 9), "not_a_folder")
    expect admin.set_quota(team.root, 5).status() == 200
  })
}

test "a quota belongs to its folder and not to a path, so only the root's can't be shed" {
  with_team(team => {
    (member, first) = (team.joined_by("bo", "member"), team.folder(team.root, "a"))
    _ = (team.set_quota(team.root, 100), team.set_quota(first, 1))
    expect member.trash(first).status() == 204
    second = member.folder(team.root, "a")
    expect member.add_file(second, "large", 100).status() == 201
    expect is_conflict(member.add_file(second, "small", 1), "over_quota")

    restored = member.restore(first)
    expect restored.text_at("path") == "/a (2)"
    expect restored.int_at("quota") == 1 and restored.int_at("usage") == 0
  })
}

test "sizes are in range, and so is their total" {
  with_team(team => {
    for size in [-1, max_bytes + 1] {
      expect team.add_file(team.root, "a", size).status() == 400
      expect team.set_quota(team.root, size).status() == 400
    }

    _ = team.file(team.root, "a", max_bytes)
    expect is_conflict(team.add_file(team.root, "b", 1), "over_quota")
  })
}

test "members who add files at once can't overfill a quota between them" {
  with_team(team => {
    members = [team, team.joined_by("bo", "member"), team.joined_by("cy", "member")]
    folders = members.map(member => team.folder(team.root, member.client.name))
    _ = team.set_quota(team.root, 10)
    statuses = tasks.map_index(3, i => members[i].add_file(folders[i], "a", 4).status())
    expect statuses.sorted() == [201, 201, 409]
    expect team.usages([team.root]) == [8]
  })
}
