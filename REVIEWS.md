# Reviews

## 2027-01-07, at 8ec1ed7
I found no wrong answer, lost data, panic, or way into another team. I found three cases of slowness.

### What I tried
All of it was on the built server, with Postgres 15 on four cores.
- 20,000 random changes against a model of my own, comparing refusals, paths, usage, the trash and both reports.
- The edges of 100 levels, 40 hops and 2^53 - 1 bytes, loops, and chains that are partly in the trash.
- Odd names and searches (`ß`, `İ`, final sigma, loose accents, `%`, `\`), bad JSON, ids and cursors, and
  copying and restoring beside 199,000 numbered names.
- Strangers, other teams' ids, each role, and repeats under a key, also 12 at once and after leaving the team.
- Ten callers at once for a minute, two owners removing each other, a loop closed from two copies of the
  server, and killing the server during a copy and then retrying it.

### Bugs, worst first
1. **After a large purge, copies and reports can be 40 times slower, and other members get 503.**
   - Input, all through the API, on a new database with one team: make `/big` with five files of 34-byte
     names, and copy it into itself 15 times (196,608 entries). Add eight files to the root, and trash and
     purge `/big`. Wait until autovacuum has analyzed `entry`, which takes up to a minute. Then at once make
     `/again` in the same way with 12 copies (24,576 entries), and copy that. Meanwhile ask for the root's
     usage report, and have another member add a file.
   - Right answer: the copy takes about 1.1 s, as it did before the purge, the report 0.2 s, and the file is added.
   - What it did: the copy took 44 s and the report 21 s. The other member got 503 `team_busy` after 30 s.
     Each doubling of the branch took about four times as long. It passed at the next automatic analysis.
   - A copy of that size took 26 to 47 s on all five new databases with one team. It wasn't slow in two
     tries on a database that had several teams.
2. **Listing a large team's broken shortcuts takes minutes.**
   - Input: `/g`, and `/top` with four files and a shortcut to `g`. Copy `top` into itself 15 times, and
     trash `g`. Then page through `GET /broken-shortcuts?limit=100`, with fresh statistics.
   - Right answer: the 32,768 shortcuts, in seconds. It's one of the spec's two reports, the team is within
     its limits, and README.md warns of slow pages only for a search.
   - What it did: it gave all 32,768 in 368 s, at over a second for each of the 328 pages.
3. **A long search of the trash takes 26 s.** The input is contrived.
   - Input: the team above, whose files are named 240 `a`s, `q`, U+0301 and a digit. Trash `top`, and
     search for 200 `a`s.
   - Right answer: a page in "a second or two", as README.md says. Searching for 30 `a`s took 1.9 s.
   - What it did: it took 26 s, which is close to the limit of 30.

### For the owner to decide
- **Should a member be able to shed a quota?** README.md names this gap. A plain member copied `/a`, whose
  quota was 1, trashed it, renamed the copy to `a`, and put 999 bytes in it. Only the root's quota binds.
- **Should one member's work in other teams hold up this one?** Ann ran a large copy and an add in each of
  three teams, and then sent two adds to a fourth, idle team. Bob, who is only in the fourth, then waited
  6.7 s to add a folder, against 0.05 s just before her two adds. NOTES.md says that Ann's own requests
  queue, and not that Bob's wait behind them.
- **Should the database limit a purge to one item, as it does a restore?** It accepted one `delete` that
  removed three items. No request did that, but only tests would catch such a slip, and a purge is for good.
- **Should a chain in the trash block a new target?** This is question 2 in NOTES.md. The refusal says only
  "a chain may have at most 40 shortcuts". It doesn't name the chain, and no report shows it, so a member
  can't tell what to restore or have purged.
