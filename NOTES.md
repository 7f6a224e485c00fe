# Notes

## Open questions about the spec
None.

## Rules that must always hold
1. A folder's usage is exactly the bytes of the live files beneath it. Shortcuts add nothing.
2. No folder ever holds more than its quota. A move, a restore or any other change that would
   overfill one changes nothing.
3. A restore or a purge takes exactly the item or part that it names, and what's beneath that. All else
   in the trash stays there and can still be restored, so nothing that was trashed separately is revived.
4. The `bytes` shown for any item or part is exactly what restoring it now would bring back.
5. Nothing gets lost. No folder ends up inside itself, a restored branch lands in a live folder
   and overwrites nothing, and only an administrator's purge destroys anything.
6. Following a shortcut always ends, either at a live folder of the same team or with the reason
   why it leads nowhere.
7. Pointing a shortcut elsewhere changes its target and nothing else, and a refusal changes nothing.
   Paths through it and the report of broken shortcuts then go by the new target.
8. The report lists every broken shortcut exactly once, and a search lists exactly the names that match.
9. Nobody sees or changes the files of a team that they aren't in, and no reply to them depends on
   those files, not even an id. Only administrators change quotas.
10. A request doesn't get many times slower because of what was purged earlier, nor a change to one
    file because of how wide its folders are.

## Other rules
### Names
- An entry's name is 1 to 255 bytes, with no slash, control character or space at either end, and isn't
  `.` or `..`. Names that differ only in case, or in how an accent was typed, are the same name.
- An account's name is 1 to 64 of a-z, 0-9, `-` and `_`, and a team's is 1 to 100 characters.
- A folder's children, live or trashed, are listed by name, ignoring case.
- A move never overwrites or renames by itself. A copy or a restore whose name is taken is refused if
  the request gave that name. Otherwise its number goes before a file's extension of up to 16 bytes,
  as in `a (2).txt`, or else at the end.

### Quotas, moves and copies
- A quota can't be set below what its folder already holds. A move inside a full folder is allowed.
- A copy doesn't keep the original's quotas. A folder may be copied into itself.
- The root can't be moved, renamed, copied or trashed.
- The usage report leaves out empty files and folders.

### The trash
- What's trashed is kept until it's purged, and every route that isn't under `/trash` treats it as not
  there. Shortcuts in the trash aren't followed.
- The newest item is listed first. A part's `old_path` is where it was when its item was trashed, and
  its `trashed_at` and `trashed_by` are its item's.
- A part goes where its item would, and missing folders aren't made again. A folder is still an item's
  home if it has been moved or renamed, or has come back as a part, but a new one of the same name isn't.
- A restore keeps ids and quotas, and only the bytes and the depth of what comes back have to fit. If
  its home has no room it stays in the trash, and the caller can name another `parent_id`.
- When a part is restored or purged, the rest remains the same item, even as an empty folder. It keeps
  its place in the list, its `old_path`, `trashed_at` and `trashed_by`.
- What's purged stops counting toward the team's entries.

### Shortcuts
- A shortcut points at an entry and not at a path, so it follows moves, and works again once
  that entry is restored. Its target has to lead to a live folder when it's given, even if it's the
  one that the shortcut already has.
- When a shortcut gets a new target, those that point at it follow it there, and earlier copies of it don't.
- The refusals of a new target come in order: 404 or `not_a_shortcut` for the shortcut, then those that
  a new shortcut would get for the target, and then `too_many_hops`.
- A shortcut stands for its folder as a `parent_id`, and in the routes for children, quota and usage.
  Moving, copying, trashing or pointing one elsewhere acts on the shortcut itself.

### Teams and requests
- An entry's id is never used again, and a team that has used 999,999,999 gets `too_many_entries`.
- The operator chooses who has an account, so nothing else limits what one stores, and there's no rate
  limit. A reply under an `Idempotency-Key` is kept for a day.
- A team's changes take turns, and an account runs at most six requests at once over all its teams.
  A request that has queued for 25 seconds, as it might behind a very large copy or purge, gets
  `team_busy`. The change that's next in line gets that when its own time runs out, which is after
  30 seconds, or 3 minutes for a copy or a purge.
- A replaced token stops working even for requests that are waiting. One that has begun finishes.
- `/healthz` says that the server is up, and doesn't ask the database.
