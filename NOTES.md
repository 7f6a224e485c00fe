# Notes

## Open questions about the spec
- **May a quota be set below what a folder already holds?** Here it's refused, so no folder is ever
  over its quota. An administrator has to clear space first.
- **Are owners, administrators and members separate jobs, or ranks?** Here they're ranks in a team:
  an owner may do all that an admin may, and an admin all that a member may. "Owners" are the
  team's, not a folder's.
- **Where does a branch go when its old parent is gone?** Here, into the nearest live folder of
  those that enclosed it when it was trashed. Missing folders aren't made again.
- **Does a copy keep the original's quotas?** Here it doesn't, since only administrators give them.
- **May a member move or trash a folder that has a quota?** Here they may. So they can copy it, trash
  it and give the copy its name, and only the quotas above it still apply. Only the root's can't be
  got around. The alternative is to require an administrator for any branch that has a quota.
- **How much may one account store?** Here only the limits below apply. They allow 20 million entries,
  or 7 GB and more, which under 2,000 copies can make. A reply under an `Idempotency-Key` is kept for
  a day and can take 27 KB, and nothing limits how many there are. The alternatives are a rate limit
  and fewer teams for each account, which would refuse some honest callers too.

## Rules that must always hold
1. A folder's usage is exactly the bytes of the live files beneath it. Shortcuts add nothing.
2. No folder ever holds more than its quota. A move, or any other change, that would overfill one
   changes nothing.
3. Restoring a folder never revives something that was trashed separately before it.
4. Nothing gets lost. No folder ends up inside itself, a restored branch lands in a live folder
   and overwrites nothing, and only an administrator's purge destroys anything.
5. Following a shortcut always ends, either at a live folder of the same team or with the reason
   why it leads nowhere.
6. Nobody sees or changes the files of a team that they aren't in, and no reply to them depends on
   those files, not even an id. Only administrators change quotas.

## Other rules
- A name is 1 to 255 bytes, with no slash, control character or space at either end, and isn't `.`
  or `..`. Names that differ only in case, or in how an accent was typed, are the same name.
- A move never overwrites or renames by itself. A copy or a restore whose name is taken becomes
  `a (2).txt`, unless the request gave the name, and then it's refused.
- A quota moves with its folder, and survives the trash. A move inside a full folder is allowed.
- The trash counts toward no quota, and is kept until an admin purges it. Any member may restore
  any item, but only as a whole: not one file from inside a trashed folder.
- A restored branch follows its old parent if that has been moved or renamed. A new folder of the
  same name isn't its old parent. If its home has no room it stays in the trash, and the caller can
  name another `parent_id`.
- Purging a folder doesn't purge what was trashed from it earlier.
- A shortcut points at an entry and not at a path, so it follows moves and works again after a
  restore. Its target has to lead to a live folder when it's made, and can't be changed.
- A shortcut stands for its folder as a `parent_id`, and in the routes for children, quota and usage.
  Moving, copying or trashing one acts on the shortcut itself.
- A copied shortcut whose target is inside the copied branch leads to the copy of that. A folder
  may be copied into itself. The root can't be moved, renamed, copied or trashed.
- The usage report leaves out empty files and folders.
- An owner can add any account to the team without asking it. Anyone can leave but the last owner.
- An account's name is 1 to 64 of a-z, 0-9, `-` and `_`, and a team's is 1 to 100 characters.
- Limits: 100 names in a path, 40 shortcuts in a chain, 200,000 entries in a team (with its trash),
  2^53 - 1 bytes in a team, and 100 teams created by one account. An entry's id is never used again,
  and a team that has used 999,999,999 gets `too_many_entries`.
- A team's changes take turns, and an account runs at most six requests at once over all its teams.
  A request that has queued for 25 seconds, as it might behind a very large copy or purge, gets 503
  `team_busy` and can be sent again. The change that's next in line gets that when its own time runs
  out, which is after 30 seconds, or 3 minutes for a copy or a purge. Only the team's members queue,
  so nobody else gets that, or waits for their 404.
- A replaced token stops working even for requests that are waiting. One that has begun finishes.
- `/healthz` says that the server is up, and doesn't ask the database.
