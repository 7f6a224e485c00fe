#!/usr/bin/env python3
"""A page of a search of a full trash takes a second or two on a quiet machine, whatever the text."""
from service import Team, run, within


def long_text():
    team = Team("long")
    target, top = team.add("folders", team.root, "g"), team.add("folders", team.root, "top")
    for digit in "1234":
        team.add("files", top, "a" * 240 + "q\u0301" + digit, size=1)
    team.add("shortcuts", top, "link", target_id=target)
    team.double(top, 15)
    team.send(204, "POST", f"/entries/{top}/trash")

    page = within(8, lambda: team.search_trash("a" * 200))
    assert len(page["items"]) == 100 and "next" in page
    assert within(8, lambda: team.search_trash("a" * 200 + "q")) == {"items": []}


run(long_text)
