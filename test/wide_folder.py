#!/usr/bin/env python3
"""An import doesn't slow down as its folder fills."""
import time
from service import Team, run


def import_beside_150000_files():
    team = Team("wide")
    wide, empty = team.add("folders", team.root, "wide"), team.add("folders", team.root, "empty")
    team.fill(wide, 150_000)
    team.send(200, "PUT", f"/entries/{wide}/quota", {"quota": 151_000})

    # The two folders take turns, so that a busy machine slows both alike.
    seconds = {empty: 0, wide: 0}
    for n in range(1000):
        for folder in [empty, wide]:
            start = time.monotonic()
            last = team.add("files", folder, f"file {n}", size=1)
            seconds[folder] += time.monotonic() - start
    assert seconds[wide] < 2 * seconds[empty], f"{seconds[wide]:.0f} s, against {seconds[empty]:.0f} s"

    assert team.usage(wide) == 151_000
    one_more = {"parent_id": wide, "name": "one more", "size": 1}
    assert team.send(409, "POST", "/files", one_more)["code"] == "over_quota"
    team.send(204, "POST", f"/entries/{last}/trash")
    assert team.usage(wide) == 150_999
    team.send(200, "POST", f"/trash/{last}/restore", {})
    assert team.usage(wide) == 151_000


run(import_beside_150000_files)
