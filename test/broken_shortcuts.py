#!/usr/bin/env python3
"""A large team's report of broken shortcuts takes seconds, whether all are broken or none."""
from service import Team, run, within


def all_broken_and_then_none():
    team = Team("broken")
    gone = team.add("folders", team.root, "g")
    team.branch("top", list("abcd"), 15, link_to=gone)
    team.send(204, "POST", f"/entries/{gone}/trash")

    pages = within(30, team.broken_pages)
    assert [len(page) for page in pages] == [100] * 327 + [68]
    rows = [row for page in pages for row in page]
    ids = [row["shortcut"]["id"] for row in rows]
    assert ids == sorted(set(ids))
    assert {(row["dead_end_id"], row["reason"]) for row in rows} == {(gone, "trashed")}

    # These take under a second on a quiet machine.
    team.send(200, "POST", f"/trash/{gone}/restore", {})
    assert within(4, team.broken_pages) == [[]]
    purged = team.add("folders", team.root, "h")
    last = team.add("shortcuts", team.root, "last", target_id=purged)
    team.purge(purged)
    [[row]] = within(4, team.broken_pages)
    assert (row["shortcut"]["id"], row["dead_end_id"], row["reason"]) == (last, purged, "purged")


run(all_broken_and_then_none)
