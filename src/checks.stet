// The reasons to refuse a change to entries that have been found. store.stet asks each before it
// writes. lookups.stet refuses an entry that isn't there or is of the wrong kind, and ids.stet
// refuses a team that has too many.
import error
import server/db { Tx }
import ./access { Member }
import ./lookups
import ./quotas { Shift }
import ./tree { ByteCount, Entry, Place, max_depth, max_hops }
import ./walks

// ## Places

// An entry that's already in the folder may keep its name, or change the case of it.
pub fn name_is_free(edit tx: Tx, member: Member, folder: Place, name: Str, own_id: Int? = none) {
  if lookups.child_named(edit tx, member, folder, name) is some(other) and own_id != other.id {
    fail error.conflict("entry {other.id} has that name in that folder", code: "name_taken")
  }
}

// `levels` is how many are to go below the folder.
pub fn depth_fits(folder: Place, levels: Int) {
  if folder.depth() + levels > max_depth {
    fail error.conflict("a path may have at most {max_depth} names", code: "too_deep")
  }
}

pub fn not_inside_itself(source: Place, folder: Place) {
  if folder.is_within(source.id()) {
    fail error.conflict("a folder can't go inside itself", code: "inside_itself")
  }
}

// ## Quotas

// Returns whose usage is to change.
pub fn bytes_fit(bytes: ByteCount, from: [Entry], to: [Entry]) -> Shift {
  quotas.shift(bytes, from, to) catch full {
    fail error.conflict(
      "folder {full.folder_id} has room for {full.room} more bytes, and this needs {bytes}",
      code: "over_quota",
    )
  }
}

pub fn quota_covers_usage(folder: Place, quota: ByteCount?) {
  usage = folder.entry().bytes
  if quota is some(most) and most < usage {
    fail error.conflict("the folder already holds {usage} bytes", code: "quota_below_usage")
  }
}

// ## Targets
// A target has to lead to a live folder, and make no loop and no chain that's too long.

// Nothing leads to a new shortcut, so it can't close a loop, and its own chain is the only new one.
pub fn first_target_fits(edit tx: Tx, member: Member, target_id: Int) {
  if lookups.follow_to_folder(edit tx, member, target_id).hops >= max_hops { fail too_many_hops() }
}

pub fn new_target_fits(edit tx: Tx, member: Member, shortcut: Place, target_id: Int) {
  id = shortcut.id()
  _ = lookups.follow_to_folder(edit tx, member, target_id)
  hops_behind = walks.count_hops_behind(edit tx, member, id)
  match walks.around(edit tx, member, [target_id]).fit_of_target(id, target_id, hops_behind) {
    :fits => {}
    :loops => fail error.conflict("shortcut {id} would lead back to itself", code: "too_many_hops")
    :too_long => fail too_many_hops()
  }
}

fn too_many_hops() -> error.Error {
  error.conflict("a chain may have at most {max_hops} shortcuts", code: "too_many_hops")
}
