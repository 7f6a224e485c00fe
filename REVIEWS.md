# Reviews

## 2027-01-07, at 8ec1ed7
I found no wrong answer, lost data, panic, or way into another team. I found three cases of slowness.

### What I tried
All of it was on the built server, with Postgres 15 on four cores.
- 20,000 random changes against a model of my own, comparing refusals, paths, usage, the trash and both reports.
- The edges of 100 levels, 40 hops and 2^53 - 1 bytes, loops, and chains that are partly in the trash.
- Odd names and searches (`ß`, `İ`, final sigma, loose accents, `%`, `\`), bad JSON, ids and cursors, and
  copying and restoring beside 199,000 numbered names.
- Strangers, other teams' ids, each role, and repeats under a key, also 12 at once and after leaving the team.
- Ten callers at once for a minute, two owners removing each other, a loop closed from two copies of the
  server, and killing the server during a copy and then retrying it.

### Bugs, worst first
1. **After a large purge, copies and reports can be 40 times slower, and other members get 503.**
   - Input, all through the API, on a new database with one team: make `/big` with five files of 34-byte
     names, and copy it into itself 15 times (196,608 entries). Add eight files to the root, and trash and
     purge `/big`. Wait until autovacuum has analyzed `entry`, which takes up to a minute. Then at once make
     `/again` in the same way with 12 copies (24,576 entries), and copy that. Meanwhile ask for the root's
     usage report, and have another member add a file.
   - Right answer: the copy takes about 1.1 s, as it did before the purge, the report 0.2 s, and the file is added.
   - What it did: the copy took 44 s and the report 21 s. The other member got 503 `team_busy` after 30 s.
     Each doubling of the branch took about four times as long. It passed at the next automatic analysis.
   - A copy of that size took 26 to 47 s on all five new databases with one team. It wasn't slow in two
     tries on a database that had several teams.
2. **Listing a large team's broken shortcuts takes minutes.**
   - Input: `/g`, and `/top` with four files and a shortcut to `g`. Copy `top` into itself 15 times, and
     trash `g`. Then page through `GET /broken-shortcuts?limit=100`, with fresh statistics.
   - Right answer: the 32,768 shortcuts, in seconds. It's one of the spec's two reports, the team is within
     its limits, and README.md warns of slow pages only for a search.
   - What it did: it gave all 32,768 in 368 s, at over a second for each of the 328 pages.
3. **A long search of the trash takes 26 s.** The input is contrived.
   - Input: the team above, whose files are named 240 `a`s, `q`, U+0301 and a digit. Trash `top`, and
     search for 200 `a`s.
   - Right answer: a page in "a second or two", as README.md says. Searching for 30 `a`s took 1.9 s.
   - What it did: it took 26 s, which is close to the limit of 30.

### For the owner to decide
- **Should a member be able to shed a quota?** README.md names this gap. A plain member copied `/a`, whose
  quota was 1, trashed it, renamed the copy to `a`, and put 999 bytes in it. Only the root's quota binds.
- **Should one member's work in other teams hold up this one?** Ann ran a large copy and an add in each of
  three teams, and then sent two adds to a fourth, idle team. Bob, who is only in the fourth, then waited
  6.7 s to add a folder, against 0.05 s just before her two adds. NOTES.md says that Ann's own requests
  queue, and not that Bob's wait behind them.
- **Should the database limit a purge to one item, as it does a restore?** It accepted one `delete` that
  removed three items. No request did that, but only tests would catch such a slip, and a purge is for good.
- **Should a chain in the trash block a new target?** This is question 2 in NOTES.md. The refusal says only
  "a chain may have at most 40 shortcuts". It doesn't name the chain, and no report shows it, so a member
  can't tell what to restore or have purged.

## 2027-01-07, second review, at a63c747
I looked where the review above didn't. I found no lost data, panic, wrong usage or way into another team.
I found one more case of slowness, and one small wrong answer. I didn't try that review's three bugs again.

### What I tried
All of it was on the running server, with Postgres 15 on four cores.
- Upgrading from the first release (681ebf9) after 3,600 random requests, and then `pg_dump` and `pg_restore`.
  Each kept the trees, the trash and both reports the same, and later changes worked.
- Cutting the database's connections again and again during 1,500 copies that were retried under keys. Each
  was made once. Also a commit that outlasts its request, a copy of the server that freezes during a large
  copy, eight large copies at once, and `SQL_POOL` from 1 to 3.
- Removing a member who has 900 requests open, hanging up on slow reports, sending a running copy's key
  to `POST /teams` 40 times, and repeats after a change of role or token.
- The other cases and spellings of 4,499 letters, invisible characters, numbering odd names, odd team names
  and ids, and paging through 600 items that eight callers trashed.
- A path through 100 chains of 39 shortcuts that are each 100 levels down, a page of broken shortcuts through
  3,900 trashed ones, 190,000 numbered names that aren't ASCII, and fast growth from a tiny database.

### Bugs, worst first
1. **Adding a file gets slower with every file that its folder already has, so a large import takes hours.**
   - Input: a folder that directly holds 150,000 files, which I put there by SQL as slow/worst_shapes.py does,
     with fresh statistics. Add 1,000 more by `POST /files`, one after another, each of size 1.
   - Right answer: about 8 s, which is what 1,000 took in an empty folder of the same team. The team is
     within its limits, nothing limits a folder's width, and README.md doesn't warn of this.
   - What it did: it took 318 s. One add took 23 ms beside 10,000 files, and 113 ms beside 50,000. At those
     rates, filling a folder with 50,000 would take about 50 minutes, and with 150,000 about 7 hours.
   - Trashing a file there took 0.28 s, and adding or resizing one in a small subfolder 0.16 s.
2. **A search of the trash ignores some accents.** This is minor, since those accents are rare.
   - Input: trash three files named `q`, one accent and `.txt`. The accents are U+0301 (acute), U+1DC4
     (macron-acute) and U+1DC7 (acute-macron). Then `GET /trash/search?name=q`.
   - Right answer: nothing. NOTES.md says that accents count, and "`q` doesn't find a `q` that has one".
   - What it did: it left out the first, and listed the other two. U+1AB0 and U+20D7 are ignored too.

### For the owner to decide
- **Should anyone be able to leave a stranger stuck with a team?** Two rules in NOTES.md meet here. Ann
  started a team, made Bob an owner without asking him, and left. Bob's try to leave got 409 "a team has to
  keep an owner". No route deletes a team, and the operator got 404. So it stays in his `GET /teams`, under
  a name that Ann chose, unless he does the same to someone else. Each account can create 100 teams.
- **Should an owner be able to see what uses up the 200,000 entries?** Under a root quota of 100 bytes, a
  plain member made 200,000 empty folders and trashed them, in 24 requests and 12 s. The owner's next add got
  `too_many_entries`. Yet the usage report showed an empty team with room for 100, and the trash one item
  of 0 bytes. No reply gives a count of entries, so among many items an admin can't tell which to purge.
- **Should anything bound the bytes in the trash?** README.md says that the root's quota "bounds a whole team",
  and NOTES.md that the trash counts toward no quota. Under a root quota of 100, a plain member added and
  trashed 50 files of 100 bytes. All 5,000 bytes stayed in the trash, where only an admin can purge them.
- **Should Turkish names follow the rule about case?** `IŞIK` and `Işık` can share a folder, and so can `İzmir`
  and `izmir`. A search of the trash for the second of each pair doesn't find the first. That's Unicode's
  default, but NOTES.md gives no exception. Of the letters that I tried, only the Turkish i's differ.
- **Should a name be allowed to have invisible characters?** A folder named `current` and a zero-width space
  (U+200B) was accepted beside `current`, and so was one named just U+200B. So was a name with U+202E, which
  reverses the text after it. A member could use those to pass one entry off as another.
