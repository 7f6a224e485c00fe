# Notes

## Open questions about the spec
- **May a quota be set below what a folder already holds?** Here it's refused, so no folder is ever
  over its quota. An administrator has to clear space first.
- **Are owners, administrators and members separate jobs, or ranks?** Here they're ranks in a team:
  an owner may do all that an admin may, and an admin all that a member may. "Owners" are the
  team's, not a folder's.
- **Where does a branch go when its old parent is gone?** Here, into the nearest live folder of
  those that enclosed it when it was trashed. Missing folders aren't made again.
- **Does a copy keep the original's quotas?** Here it doesn't, since only administrators give them.

## Rules that must always hold
1. A folder's usage is exactly the bytes of the live files beneath it. Shortcuts add nothing.
2. No folder ever holds more than its quota. A move, or any other change, that would overfill one
   changes nothing.
3. Restoring a folder never revives something that was trashed separately before it.
4. Nothing gets lost. No folder ends up inside itself, a restored branch lands in a live folder
   and overwrites nothing, and only an administrator's purge destroys anything.
5. Following a shortcut always ends, either at a live folder of the same team or with the reason
   why it leads nowhere.
6. Nobody sees or changes the files of a team that they aren't in, and only administrators change
   quotas.
