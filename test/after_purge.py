#!/usr/bin/env python3
"""A large purge doesn't slow down what comes after it."""
import time
from concurrent.futures import ThreadPoolExecutor
from service import Team, execute, run, within

FILES = [letter * 34 for letter in "abcde"]


def copy_after_a_purge():
    # The script does autovacuum's work itself, to save waiting a minute for it.
    execute("alter table entry set (autovacuum_enabled = off)")
    team = Team("ann")
    member = team.joined_by("bo")
    big = team.branch("big", FILES, 15)
    for n in range(8):
        team.add("files", team.root, f"file {n}", size=1)
    team.purge(big)
    execute("vacuum analyze entry")

    again = team.branch("again", FILES, 12)
    with ThreadPoolExecutor(3) as pool:
        copy = pool.submit(within, 10, lambda: team.send(201, "POST", f"/entries/{again}/copy", {}))
        time.sleep(0.2)
        report = pool.submit(within, 10, lambda: team.send(200, "GET", f"/entries/{team.root}/usage"))
        add = pool.submit(within, 10, lambda: member.add("files", team.root, "new", size=1))
        for request in [copy, report, add]:
            request.result()
    assert team.usage(team.root) == 40_969


run(copy_after_a_purge)
