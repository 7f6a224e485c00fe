#!/usr/bin/env python3
"""A page of a search of a full trash takes a second or two on a quiet machine, whatever the text."""
import time
from service import MAX_ENTRIES, Team, run, within


def long_text():
    team = Team("long")
    target = team.add("folders", team.root, "g")
    top = team.branch("top", ["a" * 240 + "q\u0301" + digit for digit in "1234"], 15, link_to=target)
    team.send(204, "POST", f"/entries/{top}/trash")

    page = within(8, lambda: team.search_trash("a" * 200))
    assert len(page["items"]) == 100 and "next" in page
    assert within(8, lambda: team.search_trash("a" * 200 + "q")) == {"items": []}


def any_text():
    """No text takes much longer than one that's in no name. These names all differ, and each text
    matches them, or nearly does, in as many places as it can."""
    team, patterns = Team("any"), ["a" * 244 + "q\u0301", "q\u0301" * 82, "語" * 82]
    top, first = team.add("folders", team.root, "top"), 10**12
    team.seed(f"""
        insert into entry (id, team_id, parent_id, kind, name, name_key)
        select {first} + n, {team.id}, {top}, 'file', name, name
        from generate_series(0, {MAX_ENTRIES - 2}) n,
          lateral (select (array{patterns})[n % 3 + 1] || n as name) more""")
    team.send(204, "POST", f"/entries/{top}/trash")

    def search(text):
        start = time.monotonic()
        return [row["id"] - first for row in team.search_trash(text)["items"]], time.monotonic() - start

    for kind, pattern in enumerate(patterns):
        _, usual = search("z")
        half = pattern[: len(pattern) // 4 * 2]
        for text, found in [
            (half, list(range(kind, 300, 3))),
            (pattern[-len(half) :] + str(199_995 + kind), [199_995 + kind]),
            (half + "q", []),
            ("z" + half, []),
        ]:
            ids, seconds = search(text)
            assert ids == found, (kind, text)
            assert seconds < 6 * usual, f"{text!r} took {seconds:.1f} s, against {usual:.1f} s"


run(long_text, any_text)
