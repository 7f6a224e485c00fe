import keys
import server/scenarios
import ./helpers { test_keys, texts, with_team }

with scenarios
with Keys, keys.KeyChecks = test_keys()

test "the usage report names the largest live things, and the quota that binds" {
  with_team(team => {
    outer = team.folder(team.root, "outer")
    folder = team.folder(outer, "folder")
    videos = team.folder(folder, "videos")
    _ = (team.file(videos, "a", 40), team.file(videos, "b", 20), team.file(folder, "c", 30))
    _ = (team.file(outer, "beside", 500), team.shortcut(folder, "up", outer))
    _ = team.trash(team.file(videos, "gone", 99))
    expect not team.get("/entries/{folder}/usage").contains("limited_by")

    _ = (team.set_quota(folder, 200), team.set_quota(outer, 600))
    report = team.get("/entries/{folder}/usage")
    expect report.int_at("folder.usage") == 90 and report.int_at("room") == 10
    expect report.text_at("limited_by.path") == "/outer"
    expect texts(report, "largest_children", "name") == ["videos", "c"]
    expect texts(report, "largest_files", "path")
      == ["/outer/folder/videos/a", "/outer/folder/c", "/outer/folder/videos/b"]
    expect texts(team.get("/entries/{folder}/usage?limit=1"), "largest_files", "name") == ["a"]
  })
}

test "each list of the usage report has 20 rows, or as many as are asked for up to 100" {
  with_team(team => {
    for size in 0..=21 { _ = team.file(team.root, "file {size}", size) }
    path = "/entries/{team.root}/usage"
    sizes = List.filled_by(21, i => "{21 - i}")
    for list in ["largest_children", "largest_files"] {
      expect texts(team.get(path), list, "size") == sizes[..20]
      expect texts(team.get("{path}?limit=100"), list, "size") == sizes
    }

    for limit in [0, 101] { expect team.get("{path}?limit={limit}").status() == 400 }
  })
}

test "of two quotas that leave the same room, the usage report names the inner one" {
  with_team(team => {
    outer = team.folder(team.root, "outer")
    inner = team.folder(outer, "inner")
    _ = (team.set_quota(outer, 30), team.file(outer, "a", 10))
    _ = (team.set_quota(inner, 20), team.file(inner, "a", 5))
    expect team.get("/entries/{outer}/usage").int_at("room") == 15
    tied = team.get("/entries/{inner}/usage")
    expect tied.int_at("room") == 15 and tied.text_at("limited_by.path") == "/outer/inner"

    _ = team.set_quota(outer, 29)
    report = team.get("/entries/{inner}/usage")
    expect report.int_at("room") == 14 and report.text_at("limited_by.path") == "/outer"
  })
}

test "the usage report is for owners" {
  with_team(team => {
    admin = team.joined_by("bo", "admin")
    expect admin.get("/entries/{team.root}/usage").status() == 403
  })
}
