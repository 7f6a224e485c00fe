#!/usr/bin/env python3
"""Runs the built server on full teams of the shapes that cost it most. It takes over a minute, and
needs psql, with PROGRAM, PORT and DATABASE_URL set as for the scripts in test/."""
import os, sys

sys.path.insert(0, os.path.join(os.path.dirname(os.path.abspath(__file__)), "..", "test"))
from service import MAX_DEPTH, MAX_ENTRIES, Team, execute, run


def widest_folder():
    team, files = Team("wide"), MAX_ENTRIES // 2 - 2
    wide = team.add("folders", team.root, "wide")
    team.fill(wide, files, name="a (%s)", first=2)
    twin = team.send(201, "POST", f"/entries/{wide}/copy", {})["id"]

    file = team.add("files", wide, "a", size=1)
    assert team.send(201, "POST", f"/entries/{file}/copy", {})["name"] == f"a ({files + 2})"
    assert team.send(409, "POST", f"/entries/{file}/copy", {"name": "b"})["code"] == "too_many_entries"
    assert len(team.send(200, "GET", f"/entries/{wide}/children")["items"]) == 100
    assert team.send(200, "GET", f"/entries/{wide}/usage")["folder"]["usage"] == files + 2

    # What follows has to be fast even with statistics that show only two huge folders.
    execute("analyze entry")

    # The trash counts toward the limit until it's purged.
    team.send(204, "POST", f"/entries/{twin}/trash")
    team.send(409, "POST", f"/entries/{file}/copy", {"name": "b"})
    assert len(team.send(200, "GET", f"/trash/{twin}/children")["items"]) == 100
    team.send(204, "DELETE", f"/trash/{twin}")
    team.send(201, "POST", f"/entries/{file}/copy", {"name": "b"})


def most_scattered_shortcuts():
    """A page of broken shortcuts, whose chains between them pass through nearly the whole team."""
    team, first, chains, hops = Team("scattered"), 10**12, 100, 19
    size, gone = MAX_DEPTH * hops, team.add("folders", team.root, "gone")
    team.seed(f"""
        insert into entry (id, team_id, parent_id, kind, name, name_key, target_id)
        select {first} + n, {team.id},
          case when n % {MAX_DEPTH} = 0 then {team.root} else {first} + n - 1 end,
          case when is_last then 'shortcut' else 'folder' end, name, name,
          case when is_last and n % {size} < {MAX_DEPTH} then {gone}
            when is_last then {first} + n - {MAX_DEPTH} end
        from generate_series(0, {chains * size - 1}) n,
          lateral (select n % {MAX_DEPTH} = {MAX_DEPTH - 1} as is_last, lpad(n::text, 255, 'x') as name) more;
        insert into entry (id, team_id, parent_id, kind, name, name_key, target_id)
        select {2 * first} + n, {team.id}, {team.root}, 'shortcut', n, n, {first} + n * {size} - 1
        from generate_series(1, {chains}) n""")
    team.send(204, "POST", f"/entries/{gone}/trash")
    team.send(204, "DELETE", f"/trash/{gone}")
    after = ""
    for _ in range(hops + 1):
        page = team.send(200, "GET", f"/broken-shortcuts?after={after}")
        assert len(page["items"]) == chains
        after = page.get("next")
    assert after is None


def fullest_trash():
    """One item that's all folders with the longest names, in chains that reach the greatest depth."""
    team, first, levels = Team("trash"), 3 * 10**12, MAX_DEPTH - 2
    item = team.add("folders", team.root, "item")
    part, chains = team.add("folders", item, "part"), (MAX_ENTRIES - 2) // levels
    team.seed(f"""
        insert into entry (id, team_id, parent_id, kind, name, name_key)
        select {first} + n, {team.id},
          case when n % {levels} = 0 then {part} else {first} + n - 1 end, 'folder', name, name
        from generate_series(0, {chains * levels - 1}) n,
          lateral (select lpad(case when n % {levels} = {levels - 1} then 'end' else n::text end, 255, 'x') as name) more""")
    team.send(204, "POST", f"/entries/{item}/trash")

    assert len(team.send(200, "GET", f"/trash/{part}/children")["items"]) == 100
    assert len(team.search_trash("x" * 249)["items"]) == 100
    assert [row["old_path"].count("/") for row in team.search_trash("end")["items"]] == [MAX_DEPTH] * 100
    assert team.search_trash("y")["items"] == []

    team.send(200, "POST", f"/trash/{part}/restore", {})
    team.send(200, "POST", f"/trash/{item}/restore", {})
    team.send(200, "POST", f"/entries/{part}/move", {"parent_id": item})
    team.send(204, "POST", f"/entries/{item}/trash")
    team.send(204, "DELETE", f"/trash/{part}")
    assert team.send(200, "GET", f"/trash/{item}/children")["items"] == []


def most_followed_shortcut():
    """Nearly the whole team points at one shortcut, and the statistics show no other target."""
    team, first = Team("followed"), 4 * 10**12
    hub = team.add("shortcuts", team.root, "hub", target_id=team.root)
    folder = team.add("folders", team.root, "folder")
    team.seed(f"""
        insert into entry (id, team_id, parent_id, kind, name, name_key, target_id)
        select {first} + n, {team.id}, {folder}, 'shortcut', n, n, {hub}
        from generate_series(1, {MAX_ENTRIES - 2}) n""")
    execute("analyze entry")

    team.point(200, hub, folder)
    assert team.resolve(["folder", "1"])["id"] == folder
    assert team.point(409, hub, first + 1)["code"] == "too_many_hops"
    team.point(200, first + 2, first + 1)


run(most_followed_shortcut, widest_folder, most_scattered_shortcuts, fullest_trash)
