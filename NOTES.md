# Notes

## Open questions about the spec
None.

## Rules that must always hold
An *item* is what `GET /trash` lists, and a *part* is any entry beneath an item's top. Whatever was
trashed separately is its own item, and never a part of another.

1. A folder's usage is exactly the bytes of the live files beneath it. Shortcuts add nothing.
2. No folder ever holds more than its quota. A move, a restore or any other change that would
   overfill one changes nothing.
3. No restore, of an item or of a part, revives something that was trashed separately.
4. Nothing gets lost. No folder ends up inside itself, a restored branch lands in a live folder
   and overwrites nothing, and only an administrator's purge destroys anything.
5. Following a shortcut always ends, either at a live folder of the same team or with the reason
   why it leads nowhere.
6. Nobody sees or changes the files of a team that they aren't in, and no reply to them depends on
   those files, not even an id. Only administrators change quotas.
7. Restoring or purging a part takes exactly that entry and what's beneath it. Everything else in the
   trash stays there, and can still be restored.
8. The `bytes` shown for any item or part is exactly what restoring it now would bring back.
9. Pointing a shortcut elsewhere changes its target and nothing else. No usage changes, and a refusal
   changes nothing.
10. Once that has succeeded, paths through the shortcut and the report of broken shortcuts go by the
    new target.
11. A request doesn't get many times slower because of what was purged earlier, nor a change to one
    file because of how wide its folders are.
12. The report lists every broken shortcut exactly once, and a search lists exactly the names that match.

## Other rules
- Owners, admins and members are ranks in a team. An owner is the team's, and not a folder's.
- A name is 1 to 255 bytes, with no slash, control character or space at either end, and isn't `.`
  or `..`. Names that differ only in case, or in how an accent was typed, are the same name.
- A move never overwrites or renames by itself. A copy or a restore whose name is taken becomes
  `a (2).txt`, unless the request gave the name, and then it's refused.
- A quota can't be set below what its folder already holds. A move inside a full folder is allowed.
- A quota belongs to a folder and not to a path. It moves with its folder and survives the trash, and
  members may move or trash a folder that has one. A copy doesn't keep the original's quotas.
- The trash counts toward no quota, and is kept until an admin purges it. Any member may look inside
  it, and restore any item or part. Every route that isn't under `/trash` treats both as not there.
- A trashed folder's children are ordered as live ones are. Shortcuts in the trash aren't followed.
- A search of the trash lists, by rising id, every item and part whose own name contains the text,
  which has to be a valid name. It ignores case and how an accent was typed, and has no wildcards.
  A match doesn't count if an accent directly follows it, and README.md says what an accent is.
  That goes for U+0345 too, though its capital is a letter. So `α` doesn't find `ᾳ`, but `ΑΙ` does.
- A part's `old_path` is where it was when its item was trashed, and its `trashed_at` and
  `trashed_by` are its item's.
- A restored item goes into the nearest live folder of those that enclosed it when it was trashed,
  and a part goes where its item would. Missing folders aren't made again. A folder is still its home
  if it has been moved or renamed, or has come back as a part, but a new one of the same name isn't.
- A restore keeps ids and quotas, and only the bytes and the depth of what comes back have to fit. If
  its home has no room it stays in the trash, and the caller can name another `parent_id`.
- Purging an item or a part doesn't purge what was trashed from it earlier. What's purged stops
  counting toward the team's entries.
- When a part is restored or purged, the rest remains the same item, even as an empty folder. It keeps
  its place in the list, its `old_path`, `trashed_at` and `trashed_by`.
- A shortcut points at an entry and not at a path, so it follows moves, and works again once
  that entry is restored. Its target has to lead to a live folder when it's given, even if it's the
  one that the shortcut already has.
- Any member may point any live shortcut, working or broken, at an older or a newer target. Shortcuts
  that point at it follow it there, earlier copies of it don't, and its old target no longer matters.
- The refusals for that come in order: 404 or `not_a_shortcut` for the shortcut, then those that a new
  shortcut would get for the target, then `too_many_hops` for a loop or a chain of more than 40.
  Shortcuts in the trash count toward the 40, so that they can always be restored.
- A shortcut stands for its folder as a `parent_id`, and in the routes for children, quota and usage.
  Moving, copying, trashing or pointing one elsewhere acts on the shortcut itself.
- A copied shortcut whose target is inside the copied branch leads to the copy of that. A folder
  may be copied into itself. The root can't be moved, renamed, copied or trashed.
- The usage report leaves out empty files and folders.
- An owner can add any account to the team without asking it. Anyone can leave but the last owner.
- An account's name is 1 to 64 of a-z, 0-9, `-` and `_`, and a team's is 1 to 100 characters.
- Limits: 100 names in a path, 40 shortcuts in a chain, 200,000 entries in a team (with its trash),
  2^53 - 1 bytes in a team, and 100 teams created by one account. An entry's id is never used again,
  and a team that has used 999,999,999 gets `too_many_entries`.
- The operator chooses who has an account, so nothing else limits what one stores, and there's no rate
  limit. A reply under an `Idempotency-Key` is kept for a day.
- A team's changes take turns, and an account runs at most six requests at once over all its teams.
  A request that has queued for 25 seconds, as it might behind a very large copy or purge, gets 503
  `team_busy` and can be sent again. The change that's next in line gets that when its own time runs
  out, which is after 30 seconds, or 3 minutes for a copy or a purge. Only the team's members queue,
  so nobody else gets that, or waits for their 404.
- A replaced token stops working even for requests that are waiting. One that has begun finishes.
- `/healthz` says that the server is up, and doesn't ask the database.
