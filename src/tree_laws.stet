// What holds of a tree as it changes. Nothing calls this code, and `stet prove` proves it.
//
// A proof can't see what a statement does, so each law starts from what it assumes of a change.
// - The database checks (triggers.stet) that a tree stays within its limits, that nothing in the
//   trash moves except by a restore, and that a transaction restores at most one item or part.
// - It's only tested that a restore or a purge touches just the branch that was asked for, that a
//   new target is all that its change saves, and that the hops behind a shortcut are counted right.
part of tree

// ## The limits

// Finding an entry, live or trashed, and following a shortcut all give an answer, in any tree that
// can be stored.
pub fn walks_never_panic(tree: Excerpt, id: Int) {
  proved require tree.is_within_limits()
  claim never panics

  _ = (tree.locate(id), tree.locate_in_trash(id), tree.follow(id))
}

// ## A new target

// The entry that's reached after so many shortcuts, whether they're live or in the trash.
spec fn Excerpt.along_chain(self, id: Int, hops: Int) -> Int? {
  if hops <= 0 { return id }
  before = @along_chain(id, hops - 1) else return none
  entry = @entries.get(before) else return none
  entry.target_id
}

// If the entry leads to the shortcut at all, that takes no more than so many hops.
spec fn Excerpt.is_at_most_behind(self, id: Int, shortcut_id: Int, most: Int) -> Bool {
  every hops in 0..=max_hops {
    if @along_chain(id, hops) == some(shortcut_id) { hops <= most }
  }
}

// The shortcut has this target afterward, and every other entry is as it was.
spec fn is_pointed(before: Excerpt, after: Excerpt, shortcut_id: Int, target_id: Int) -> Bool {
  after.entries.get(shortcut_id) is some(shortcut)
    and shortcut.target_id == some(target_id)
    and every id: Int {
      if id != shortcut_id { after.entries.get(id) == before.entries.get(id) }
    }
}

// The harm: a new target is accepted, and then some shortcut, live or trashed, is in a loop or at
// the start of too long a chain.
pub proof fn accepted_target_keeps_chains_short(
  before: Excerpt,
  after: Excerpt,
  shortcut_id: Int,
  target_id: Int,
  hops_behind: Size,
  id: Int,
) {
  require before.is_within_limits() and is_pointed(before, after, shortcut_id, target_id)
  require before.is_at_most_behind(id, shortcut_id, hops_behind)
  claim if before.fit_of_target(shortcut_id, target_id, hops_behind) is :fits {
    after.targets_end(id, max_hops)
  }

  if before.ends_without(target_id, shortcut_id, max_hops - hops_behind - 1) {
    way_behind_ends(before, after, shortcut_id, target_id, hops_behind, id, 0, id)
  }
}

// A way that doesn't pass the shortcut is as it was.
proof fn way_ahead_stays(
  before: Excerpt,
  after: Excerpt,
  shortcut_id: Int,
  target_id: Int,
  id: Int,
  hops: Int,
  more: Int,
) {
  require is_pointed(before, after, shortcut_id, target_id)
  require before.ends_without(id, shortcut_id, hops) and hops <= more
  claim after.targets_end(id, more)

  if before.entries.get(id) is some(entry) and entry.target_id is some(next_id) {
    way_ahead_stays(before, after, shortcut_id, target_id, next_id, hops - 1, more - 1)
  }
}

// Any way ends as it did, or reaches the shortcut with enough hops left for what's now ahead of it.
proof fn way_behind_ends(
  before: Excerpt,
  after: Excerpt,
  shortcut_id: Int,
  target_id: Int,
  hops_behind: Int,
  start_id: Int,
  done: Int,
  id: Int,
) {
  require is_pointed(before, after, shortcut_id, target_id)
  require before.ends_without(target_id, shortcut_id, max_hops - hops_behind - 1)
  require before.is_at_most_behind(start_id, shortcut_id, hops_behind)
  require 0 <= done <= max_hops and before.along_chain(start_id, done) == some(id)
  require before.targets_end(id, max_hops - done)
  claim after.targets_end(id, max_hops - done)
  decreases max_hops - done

  if id == shortcut_id {
    (ahead, left) = (max_hops - hops_behind - 1, max_hops - done - 1)
    way_ahead_stays(before, after, shortcut_id, target_id, target_id, ahead, left)
  } else if before.entries.get(id) is some(entry) and entry.target_id is some(next_id) {
    way_behind_ends(before, after, shortcut_id, target_id, hops_behind, start_id, done + 1, next_id)
  }
}

// ## The trash

// The entry is this item, or a part of it.
spec fn Excerpt.is_trashed_with(self, id: Int, top_id: Int) -> Bool {
  @reaches_top(id, top_id, max_depth)
}

spec fn Excerpt.reaches_top(self, id: Int, top_id: Int, levels: Int) -> Bool {
  if levels < 0 { return false }
  entry = @entries.get(id) else return false
  if entry.trashed_at is not none { return id == top_id }
  parent_id = entry.parent_id else return false
  @reaches_top(parent_id, top_id, levels - 1)
}

// The entry is the one that's named, or is beneath it.
spec fn Excerpt.goes_with(self, id: Int, named_id: Int) -> Bool {
  @reaches(id, named_id, max_depth)
}

spec fn Excerpt.reaches(self, id: Int, named_id: Int, levels: Int) -> Bool {
  if levels < 0 { return false }
  entry = @entries.get(id) else return false
  if id == named_id { return true }
  if entry.trashed_at is not none { return false }
  parent_id = entry.parent_id else return false
  @reaches(parent_id, named_id, levels - 1)
}

spec fn stays_put(before: Excerpt, after: Excerpt, id: Int) -> Bool {
  before.entries.get(id) is some(was)
    and after.entries.get(id) is some(now)
    and now.parent_id == was.parent_id
    and now.trashed_at == was.trashed_at
}

// Any change that the server is meant to make. It may add entries, do anything to live ones, and
// restore or purge the one item or part that it names. The database allows more than this, since it
// doesn't know which was named, and would let a purge delete several items.
spec fn is_allowed(before: Excerpt, after: Excerpt, named_id: Int) -> Bool {
  every id: Int {
    if before.entries.has(id) {
      stays_put(before, after, id) or before.is_live(id) or before.goes_with(id, named_id)
    }
  }
}

// A restore or a purge takes nothing but the entry that it names, and what's beneath that. Anything
// else in the trash stays in its item, under the same folders, and can't be found, through any
// number of changes. Change n leads from trees[n] to trees[n + 1].
pub proof fn only_its_own_restore_revives(
  trees: [Excerpt],
  named_ids: [Int],
  id: Int,
  top_id: Int,
) {
  require trees.size == named_ids.size + 1
  require every n in 0..named_ids.size { is_allowed(trees[n], trees[n + 1], named_ids[n]) }
  require trees[0].is_trashed_with(id, top_id)
  require every named_id in named_ids { not trees[0].goes_with(id, named_id) }
  claim trees[named_ids.size].is_trashed_with(id, top_id)
  claim trees[named_ids.size].locate(id) is none
  claim every folder_id: Int {
    trees[named_ids.size].goes_with(id, folder_id) == trees[0].goes_with(id, folder_id)
  }

  last = named_ids.size
  if last > 0 {
    only_its_own_restore_revives(trees[..last], named_ids[..last - 1], id, top_id)
    other_branches_stay(trees[last - 1], trees[last], named_ids[last - 1], id, top_id, max_depth)
  }

  is_in_one_place(trees[last], id, top_id, top_id, max_depth, max_depth)
}

// The harm: restoring an item, or any part of it, revives something that was trashed separately.
pub proof fn other_items_stay(
  before: Excerpt,
  after: Excerpt,
  named_id: Int,
  named_top_id: Int,
  id: Int,
  top_id: Int,
) {
  require is_allowed(before, after, named_id) and before.is_trashed_with(named_id, named_top_id)
  require before.is_trashed_with(id, top_id) and top_id != named_top_id
  claim after.is_trashed_with(id, top_id) and after.locate(id) is none

  stays_in_its_item(before, id, top_id, named_id, named_top_id, max_depth)
  other_branches_stay(before, after, named_id, id, top_id, max_depth)
  is_in_one_place(after, id, top_id, top_id, max_depth, max_depth)
}

// A restore that joins just an item or a part to a live folder brings back all that's beneath it,
// if that isn't then too deep.
pub proof fn restore_revives_its_branch(
  before: Excerpt,
  after: Excerpt,
  id: Int,
  named_id: Int,
  levels: Int,
  new_depth: Int,
) {
  require every other: Int {
    if before.entries.has(other) and other != named_id { stays_put(before, after, other) }
  }

  require before.reaches(id, named_id, levels) and after.reaches_root(named_id, new_depth)
  require levels + new_depth <= max_depth
  claim after.is_live(id)

  rejoins(before, after, id, named_id, levels, new_depth)
  reaches_root_within(after, id, levels + new_depth, max_depth)
}

// What's in a trashed branch isn't live, and isn't in another.
proof fn is_in_one_place(
  tree: Excerpt,
  id: Int,
  top_id: Int,
  other_id: Int,
  levels: Int,
  most: Int,
) {
  require tree.reaches_top(id, top_id, levels)
  claim not tree.reaches_root(id, most)
  claim if other_id != top_id { not tree.reaches_top(id, other_id, most) }

  if tree.entries[id].trashed_at is none and tree.entries[id].parent_id is some(parent_id) {
    is_in_one_place(tree, parent_id, top_id, other_id, levels - 1, most - 1)
  }
}

// The way up from an entry meets nothing of another item.
proof fn stays_in_its_item(
  tree: Excerpt,
  id: Int,
  top_id: Int,
  other_id: Int,
  other_top_id: Int,
  levels: Int,
) {
  require tree.reaches_top(id, top_id, levels)
  require tree.is_trashed_with(other_id, other_top_id) and other_top_id != top_id
  claim not tree.reaches(id, other_id, levels)

  is_in_one_place(tree, id, top_id, other_top_id, levels, max_depth)
  if tree.entries[id].trashed_at is none and tree.entries[id].parent_id is some(parent_id) {
    stays_in_its_item(tree, parent_id, top_id, other_id, other_top_id, levels - 1)
  }
}

// The way up ends at the item's top, so more levels find nothing new.
proof fn ends_at_the_top(
  tree: Excerpt,
  id: Int,
  top_id: Int,
  named_id: Int,
  levels: Int,
  more: Int,
) {
  require tree.reaches_top(id, top_id, levels) and levels <= more
  claim tree.reaches(id, named_id, more) == tree.reaches(id, named_id, levels)

  if tree.entries[id].trashed_at is none and tree.entries[id].parent_id is some(parent_id) {
    ends_at_the_top(tree, parent_id, top_id, named_id, levels - 1, more - 1)
  }
}

proof fn other_branches_stay(
  before: Excerpt,
  after: Excerpt,
  named_id: Int,
  id: Int,
  top_id: Int,
  levels: Int,
) {
  require is_allowed(before, after, named_id) and not before.reaches(id, named_id, levels)
  require before.reaches_top(id, top_id, levels) and levels <= max_depth
  claim after.reaches_top(id, top_id, levels)
  claim every folder_id: Int {
    after.reaches(id, folder_id, levels) == before.reaches(id, folder_id, levels)
  }

  is_in_one_place(before, id, top_id, top_id, levels, max_depth)
  ends_at_the_top(before, id, top_id, named_id, levels, max_depth)
  if before.entries[id].trashed_at is none and before.entries[id].parent_id is some(parent_id) {
    other_branches_stay(before, after, named_id, parent_id, top_id, levels - 1)
  }
}

proof fn rejoins(
  before: Excerpt,
  after: Excerpt,
  id: Int,
  named_id: Int,
  levels: Int,
  new_depth: Int,
) {
  require every other: Int {
    if before.entries.has(other) and other != named_id { stays_put(before, after, other) }
  }

  require before.reaches(id, named_id, levels) and after.reaches_root(named_id, new_depth)
  claim after.reaches_root(id, levels + new_depth)

  if id == named_id {
    reaches_root_within(after, id, new_depth, levels + new_depth)
  } else if before.entries[id].parent_id is some(parent_id) {
    rejoins(before, after, parent_id, named_id, levels - 1, new_depth)
  }
}

proof fn reaches_root_within(tree: Excerpt, id: Int, levels: Int, more: Int) {
  require tree.reaches_root(id, levels) and levels <= more
  claim tree.reaches_root(id, more)

  if tree.entries[id].parent_id is some(parent_id) {
    reaches_root_within(tree, parent_id, levels - 1, more - 1)
  }
}
