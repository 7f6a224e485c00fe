#!/usr/bin/env python3
"""What a request's cost may not depend on. The cost is how many pages Postgres reads, which unlike
the time is the same on a busy machine."""
import random
from service import ITSELF, Team, execute, run


def pages_so_far():
    # A connection hands in its counts as it closes. The server then opens another.
    return int(execute("""
        do $$ begin loop
          perform pg_stat_clear_snapshot();
          perform pg_terminate_backend(pid) from pg_stat_activity
          where datname = current_database() and usename = current_user and pid <> pg_backend_pid();
          exit when not found;
          perform pg_sleep(0.01);
        end loop; end $$;
        select sum(heap_blks_read + heap_blks_hit + coalesce(idx_blks_read + idx_blks_hit, 0))
        from pg_statio_user_tables"""))


class Meter:
    """Sends a team's requests, and keeps the cost of each."""

    def __init__(self, team):
        self.team, self.costs, self.total = team, {}, pages_so_far()

    def send(self, what, *request):
        reply, before = self.team.send(*request), self.total
        self.total = pages_so_far()
        self.costs[what] = self.total - before
        return reply


def expect_about_the_same(usual, costs, when):
    worse = {what: (usual[what], cost) for what, cost in costs.items() if cost > 3 * usual[what]}
    assert not worse, f"{when}, these read far more pages than usual: {worse}"


def files_named(size):
    return [letter * size for letter in "abcd"]


def costs_of_every_route(team, name_size, has_fresh_statistics=False):
    """Works on a new branch of 3,072 entries, and leaves none of them behind."""
    top = team.branch("top", files_named(name_size), 9, link_to=ITSELF)
    in_root = {"parent_id": team.root}
    if has_fresh_statistics:
        execute("analyze entry")

    meter = Meter(team)
    send = meter.send
    twin = send("copy", 201, "POST", f"/entries/{top}/copy", {})["id"]
    folder = send("folder", 201, "POST", "/folders", {**in_root, "name": "folder"})["id"]
    file = send("file", 201, "POST", "/files", {"parent_id": top, "name": "file", "size": 1})["id"]
    link = send("shortcut", 201, "POST", "/shortcuts", {**in_root, "name": "go", "target_id": twin})["id"]
    send("point", 200, "PUT", f"/entries/{link}/target", {"target_id": top})
    send("resize", 200, "PUT", f"/entries/{file}/size", {"size": 2})
    send("quota", 200, "PUT", f"/entries/{top}/quota", {"quota": 9999})
    send("move", 200, "POST", f"/entries/{twin}/move", {"parent_id": folder})
    send("show", 200, "GET", f"/entries/{file}")
    send("children", 200, "GET", f"/entries/{top}/children")
    send("resolve", 200, "GET", "/resolve?path=/go/top/link")
    send("usage", 200, "GET", f"/entries/{team.root}/usage")
    send("trash", 204, "POST", f"/entries/{top}/trash")
    send("broken shortcuts", 200, "GET", "/broken-shortcuts")
    send("items", 200, "GET", "/trash")
    send("parts", 200, "GET", f"/trash/{top}/children")
    send("search", 200, "GET", "/trash/search?name=a")
    send("restore", 200, "POST", f"/trash/{file}/restore", {"parent_id": folder})
    send("purge", 204, "DELETE", f"/trash/{top}")
    for id in [folder, link]:
        team.purge(id)
    return meter.costs


def what_was_purged():
    """After a purge, Postgres's statistics say that the table is nearly empty. Which plan then looks
    best depends on what's left, on whether that lets the table shrink, and on each index's size."""
    execute("alter table entry set (autovacuum_enabled = off)")
    team = Team("purged")
    usual = costs_of_every_route(team, 34, has_fresh_statistics=True)

    for name_size, files_left, upkeep in [
        (255, 0, "vacuum analyze"),
        (1, 0, "analyze"),
        (255, 8, "vacuum analyze"),
    ]:
        doomed = team.branch("top", files_named(name_size), 11, link_to=ITSELF)
        for n in range(files_left):
            team.add("files", team.root, f"{n} of {files_left}", size=0)
        team.purge(doomed)
        execute(f"{upkeep} entry")
        when = f"after a purge of names of {name_size} bytes, beside {files_left} files, and {upkeep}"
        expect_about_the_same(usual, costs_of_every_route(team, name_size), when)

    expect_about_the_same(usual, costs_of_every_route(Team("new"), 34), "in a team that statistics don't show")


def costs_of_changing_a_file(team, width):
    """Makes each kind of change to one file, both in a folder of that many and in a small one below."""
    outer = team.add("folders", team.root, "outer")
    team.fill(outer, width)
    inner = team.add("folders", outer, "inner")
    execute("analyze entry")

    meter, parts = Meter(team), {}
    for where, folder in [("outer", outer), ("inner", inner)]:
        def send(what, *request):
            return meter.send(f"{what} in {where}", *request)

        file = send("add", 201, "POST", "/files", {"parent_id": folder, "name": "a", "size": 1})["id"]
        send("resize", 200, "PUT", f"/entries/{file}/size", {"size": 2})
        send("move out", 200, "POST", f"/entries/{file}/move", {"parent_id": team.root})
        send("move in", 200, "POST", f"/entries/{file}/move", {"parent_id": folder})
        send("trash", 204, "POST", f"/entries/{file}/trash")
        send("restore", 200, "POST", f"/trash/{file}/restore", {})
        parts[where] = file, send("copy", 201, "POST", f"/entries/{file}/copy", {})["id"]
        send("list", 200, "GET", f"/entries/{folder}/children?limit=1")

    meter.send("trash all", 204, "POST", f"/entries/{outer}/trash")
    for where, (file, twin) in parts.items():
        meter.send(f"restore a part of {where}", 200, "POST", f"/trash/{file}/restore", {"name": where})
        meter.send(f"purge a part of {where}", 204, "DELETE", f"/trash/{twin}")
    return meter.costs


def width_of_folders():
    usual = costs_of_changing_a_file(Team("narrow"), 1)
    expect_about_the_same(usual, costs_of_changing_a_file(Team("wide"), 50_000), "beside 50,000 files")


def team_of_shortcuts(name, layout):
    """Seeds a folder and a shortcut for each letter: s is sound, b is broken and t is in the trash.
    Returns the team, and the ids of the broken ones."""
    team = Team(name)
    gone, item = team.add("folders", team.root, "gone"), team.add("folders", team.root, "item")
    first, rows = item + 100, f"unnest(string_to_array('{layout}', null)) with ordinality as row (letter, n)"
    team.seed(f"""
        insert into entry (id, team_id, parent_id, kind, name, name_key, target_id)
        select {first} + 2 * n + inside, {team.id},
          case when inside = 1 then {first} + 2 * n when letter = 't' then {item} else {team.root} end,
          case when inside = 1 then 'shortcut' else 'folder' end, n, n,
          case when inside = 0 then null when letter = 's' then {first} + 2 * n else {gone} end
        from {rows}, generate_series(0, 1) inside""")
    for id in [gone, item]:
        team.send(204, "POST", f"/entries/{id}/trash")
    return team, [first + 2 * n + 1 for n, letter in enumerate(layout, 1) if letter == "b"]


def how_many_are_broken():
    """However they're spread, listing them all costs a few walks of the live tree, a little for each
    one that's listed, and less for each in the trash."""
    rng = random.Random(1)
    layouts = {
        "all": "b" * 3000,
        "none": "s" * 6000,
        "sparse": ("s" * 9 + "b") * 600,
        "clumps": "".join(rng.choice("sbt") * rng.choice([1, 99, 100, 101, 400]) for _ in range(60)),
        "past-the-trash": "b" * 150 + "t" * 21_000 + "sb" * 125,
    }
    for name, layout in layouts.items():
        team, broken = team_of_shortcuts(name, layout)
        meter = Meter(team)
        meter.send("walk", 200, "GET", f"/entries/{team.root}/usage")
        pages = [[row["shortcut"]["id"] for row in page] for page in team.broken_pages()]
        assert pages == [broken[at : at + 100] for at in range(0, max(len(broken), 1), 100)], name

        cost = pages_so_far() - meter.total
        most = 3 * meter.costs["walk"] + 30 * len(broken) + 4 * layout.count("t")
        assert cost < most, f"for {name}, the report read {cost} pages, and not under {most}"


run(what_was_purged, width_of_folders, how_many_are_broken)
