#!/usr/bin/env python3
"""Runs the built server at its limits: the longest paths, and a team that's nearly full."""
import time
from concurrent.futures import ThreadPoolExecutor
from service import MAX_DEPTH, MAX_HOPS, Team, call, run


def longest_paths():
    team, name = Team("deep"), "語" * 85
    parent = team.root
    for _ in range(MAX_DEPTH - 1):
        parent = team.add("folders", parent, name)
    file = team.add("files", parent, name, size=1)
    assert team.resolve([name] * MAX_DEPTH)["id"] == file

    # Each name of this path is the longest chain of shortcuts, and they're all at the bottom.
    target = parent
    for hop in range(1, MAX_HOPS):
        target = team.add("shortcuts", parent, f"hop {hop}", target_id=target)
    far = [team.add("shortcuts", folder, "far", target_id=target) for folder in [team.root, parent]]
    assert team.resolve(["far"] * MAX_DEPTH)["id"] == parent
    assert team.point(409, far[1], far[0])["code"] == "too_many_hops"
    assert team.point(200, far[1], target)["path"] == f"/{name}" * (MAX_DEPTH - 1) + "/far"

    team.send(204, "POST", f"/entries/{file}/trash")
    team.send(200, "POST", f"/trash/{file}/restore", {})
    assert team.usage(team.root) == 1

    team.send(204, "POST", f"/entries/{team.resolve([name])['id']}/trash")
    found = team.search_trash(name)["items"]
    assert [row["old_path"] for row in found] == [f"/{name}" * (n + 1) for n in range(MAX_DEPTH)]
    assert team.send(200, "GET", f"/trash/{parent}/children")["items"][-1] == found[-1]
    assert team.send(200, "POST", f"/trash/{file}/restore", {})["path"] == f"/{name}"
    assert team.send(200, "GET", "/trash")["items"][0]["bytes"] == 0


def fullest_team():
    team = Team("full")
    target = team.add("folders", team.root, "target")

    # This has 98,304 entries, so with its twin the team is nearly full.
    top = team.branch("top", [letter * 255 for letter in "abcd"], 14, link_to=target)
    files = 4 << 14
    twin = team.send(201, "POST", f"/entries/{top}/copy", {})["id"]
    assert team.usage(team.root) == 2 * files
    assert team.send(409, "POST", f"/entries/{top}/copy", {})["code"] == "too_many_entries"

    team.send(200, "POST", f"/entries/{twin}/move", {"parent_id": top, "name": "twin"})
    report = team.send(200, "GET", f"/entries/{team.root}/usage?limit=100")
    assert len(report["largest_files"]) == 100
    assert team.send(200, "GET", "/broken-shortcuts")["items"] == []
    team.send(204, "POST", f"/entries/{target}/trash")
    assert len(team.send(200, "GET", "/broken-shortcuts")["items"]) == 100

    team.send(204, "POST", f"/entries/{top}/trash")
    assert team.usage(team.root) == 0
    look_in_full_trash(team, top, twin)
    assert team.send(200, "POST", f"/trash/{twin}/restore", {})["usage"] == files
    assert team.send(200, "POST", f"/trash/{top}/restore", {})["usage"] == files
    team.send(200, "POST", f"/entries/{twin}/move", {"parent_id": top})
    team.send(204, "POST", f"/entries/{top}/trash")
    assert team.send(200, "POST", f"/trash/{top}/restore", {})["usage"] == 2 * files
    team.send(204, "POST", f"/entries/{top}/trash")
    purge_amid_other_requests(team, top)


def busiest_shortcut():
    team = Team("busy")
    top, hub = team.add("folders", team.root, "top"), team.add("shortcuts", team.root, "hub", target_id=team.root)

    # These 48 entries become 196,608, and all but the folders lead to the hub.
    target = hub
    for n in range(47):
        target = team.add("shortcuts", top, f"link {n}", target_id=target if n < MAX_HOPS - 1 else hub)
    team.double(top, 12)

    one_hop = team.add("shortcuts", team.root, "one hop", target_id=top)
    assert team.point(409, hub, one_hop)["code"] == "too_many_hops"
    team.point(200, hub, top)
    assert team.resolve(["top", "top", f"link {MAX_HOPS - 2}"])["id"] == top


def look_in_full_trash(team, top, twin):
    assert team.send(200, "GET", f"/trash/{top}/children")["items"][-1]["id"] == twin
    assert [row["id"] for row in team.search_trash("TWIN")["items"]] == [twin]

    first = team.search_trash("a" * 255)
    ids = [row["id"] for row in first["items"] + team.search_trash("a" * 255, first["next"])["items"]]
    assert len(ids) == 200 and ids == sorted(set(ids))


def purge_amid_other_requests(team, id):
    """While a long change holds up its team's others, they mustn't take every database connection,
    or hold up an outsider."""
    neighbor = Team("neighbor")
    with ThreadPoolExecutor(41) as pool:
        purge = pool.submit(team.send, 204, "DELETE", f"/trash/{id}")
        time.sleep(0.5)
        waiting = [pool.submit(team.add_unless_busy, f"file {n}") for n in range(40)]
        time.sleep(0.5)
        neighbor.add("files", neighbor.root, "a", size=1)
        assert team.usage(team.root) == 0
        assert call(neighbor.token, "POST", f"/teams/{team.id}/entries/{id}/trash")[0] == 404
        assert not purge.done(), "those three requests had to wait for the purge"
        purge.result()
        added = sum(request.result() for request in waiting)
    assert team.usage(team.root) == added


run(longest_paths, fullest_team, busiest_shortcut)
