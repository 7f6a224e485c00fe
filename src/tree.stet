// The shape of a team's tree, as plain values. walks.stet reads it, and store.stet writes it.
part tree_laws

import json { Json }
import sql { Row }

// How many names a path may have. The root is at depth 0.
pub const max_depth = 100

// How many shortcuts may lead one to the next.
pub const max_hops = 40

// How many entries a team may have, with its trash and without its root.
pub const max_entries = 200_000

// The largest size, usage or quota, which is the largest integer that JavaScript reads exactly.
pub const max_bytes = (1 << 53) - 1
pub type ByteCount = Int where 0 <= it <= max_bytes

pub type Kind = folder | file | shortcut
pub Kind is Json
pub Kind is Row

pub data Entry is Row {
  id: Int,
  parent_id: Int?,
  kind: Kind,
  name: Text,
  bytes: ByteCount,  // a file's size, a folder's usage, or 0 for a shortcut
  quota: ByteCount?,
  target_id: Int?,      // which only a shortcut has
  trashed_at: Moment?,  // which only the top of a trashed branch has, in place of a parent
}

// Where an entry is. Its lineage is the entry, then its parent, and so on up to the root.
pub data Place { lineage: List<Entry> } where lineage.size > 0

pub fn Place.entry(self) -> read Entry { @lineage[0] }
pub fn Place.id(self) -> Int { @lineage[0].id }
pub fn Place.depth(self) -> Int { @lineage.size - 1 }

pub fn Place.parent_id(self) -> Int {
  require @depth() > 0

  @lineage[1].id
}

pub fn Place.is_within(self, id: Int) -> Bool { @lineage.any(entry => entry.id == id) }

pub fn Place.path(self) -> Text {
  "/" + @lineage[..@depth()].reversed().map(entry => entry.name).join("/")
}

pub fn Place.path_of_child(self, name: Str) -> Text {
  if @depth() == 0 { "/{name}" } else { "{@path()}/{name}" }
}

// Only such an entry can be moved, copied or trashed.
pub type BelowRoot = Place where it.depth() > 0

// Where an entry is in the trash. Its lineage is the entry, then its parent, and so on up to the
// top of its item.
pub data TrashPlace { lineage: List<Entry> } where lineage.size > 0

pub fn TrashPlace.entry(self) -> read Entry { @lineage[0] }
pub fn TrashPlace.id(self) -> Int { @lineage[0].id }
pub fn TrashPlace.item_id(self) -> Int { @lineage[@lineage.size - 1].id }

// What follows its item's old path in its own, which is nothing for the item itself.
pub fn TrashPlace.path_in_item(self) -> Text {
  @lineage[..@lineage.size - 1].reversed().map(entry => "/{entry.name}").join("")
}

// Some of a team's entries, by id, with everything that encloses them. To follow shortcuts, it also
// needs all that they lead to.
pub data Excerpt { entries: Map<Int, Entry> }

pub fn Excerpt.of(entries: [Entry]) -> Excerpt {
  Excerpt { entries: Map.of(entries, entry => (entry.id, entry)) }
}

// An entry is live if its parents lead to the root, and not to the top of a trashed branch.
spec fn Excerpt.is_live(self, id: Int) -> Bool { @reaches_root(id, max_depth) }

spec fn Excerpt.reaches_root(self, id: Int, levels: Int) -> Bool {
  if levels < 0 { return false }
  entry = @entries.get(id) else return false
  if entry.trashed_at is not none { return false }
  parent_id = entry.parent_id else return true
  @reaches_root(parent_id, levels - 1)
}

// No path has more than max_depth names, and no chain more than max_hops shortcuts. The database
// refuses any write that would make this false (triggers.stet).
spec fn Excerpt.is_within_limits(self) -> Bool {
  every id: Int { @parents_end(id, max_depth) and @targets_end(id, max_hops) }
}

spec fn Excerpt.parents_end(self, id: Int, levels: Int) -> Bool {
  entry = @entries.get(id) else return true
  parent_id = entry.parent_id else return true
  levels > 0 and @parents_end(parent_id, levels - 1)
}

spec fn Excerpt.targets_end(self, id: Int, hops: Int) -> Bool {
  entry = @entries.get(id) else return true
  target_id = entry.target_id else return true
  hops > 0 and @targets_end(target_id, hops - 1)
}

// Each is followed by its parent.
spec fn Excerpt.is_chain(self, lineage: [Entry]) -> Bool {
  every i in 1..lineage.size {
    lineage[i - 1].parent_id is some(parent_id) and @entries.get(parent_id) == some(lineage[i])
  }
}

// Returns none if the entry isn't live.
pub fn Excerpt.locate(self, id: Int) -> Place? {
  claim terminates
  claim (result is not none) == @is_live(id)
  claim if result is some(place) { @entries.get(id) == some(place.lineage[0]) }
  claim if result is some(place) {
    every entry in place.lineage { entry.trashed_at is none }
  }

  // The harm: an enclosing folder is left out, so its quota isn't asked.
  claim if result is some(place) {
    @is_chain(place.lineage) and place.lineage[place.lineage.size - 1].parent_id is none
  }

  var lineage = List<Entry>(), at = id
  while lineage.size <= max_depth {
    // The entry is live just if the rest of the way up is.
    invariant @is_live(id) == @reaches_root(at, max_depth - lineage.size)
    invariant if @is_within_limits() {
      lineage.size <= max_depth and @parents_end(at, max_depth - lineage.size)
    }

    invariant if lineage.last() is some(last) { last.parent_id == some(at) }

    entry = try @entries.get(at)
    if entry.trashed_at is not none { return none }
    lineage.push(entry)
    at = entry.parent_id else return Place { lineage }
  }

  panic("no entry is deeper than max_depth, or inside itself")
}

// Returns none unless the entry is an item, or a part of one.
pub fn Excerpt.locate_in_trash(self, id: Int) -> TrashPlace? {
  claim terminates
  claim (result is not none) == any top_id: Int { @is_trashed_with(id, top_id) }
  claim if result is some(place) { @entries.get(id) == some(place.lineage[0]) }

  // The harm: something live is purged.
  claim if result is not none { not @is_live(id) }

  // The harm: a folder that stays behind is left out, so it goes on showing the part's bytes.
  claim if result is some(place) {
    @is_chain(place.lineage) and every i in 0..place.lineage.size {
      (place.lineage[i].trashed_at is not none) == (i == place.lineage.size - 1)
    }
  }

  var lineage = List<Entry>(), at = id
  while lineage.size <= max_depth {
    // The entry is wherever the rest of the way up is.
    invariant @is_live(id) == @reaches_root(at, max_depth - lineage.size)
    invariant every top_id: Int {
      @is_trashed_with(id, top_id) == @reaches_top(at, top_id, max_depth - lineage.size)
    }

    invariant if @is_within_limits() {
      lineage.size <= max_depth and @parents_end(at, max_depth - lineage.size)
    }

    invariant if lineage.last() is some(last) { last.parent_id == some(at) }

    entry = try @entries.get(at)
    lineage.push(entry)
    if entry.trashed_at is not none { return TrashPlace { lineage } }
    at = try entry.parent_id
  }

  panic("no entry is deeper than max_depth, or inside itself")
}

// Where a trashed branch belongs now, given the folders that enclosed it, innermost first.
pub fn Excerpt.home_for(self, old_folder_ids: [Int]) -> Place? {
  claim match old_folder_ids.find_where(id => @is_live(id)) {
    some(at) => result is some(home) and @entries.get(old_folder_ids[at]) == some(home.lineage[0])
    none => result is none
  }

  // The harm: a restored branch lands in the trash.
  claim if result is some(home) {
    every folder in home.lineage { folder.trashed_at is none }
  }

  for id in old_folder_ids {
    if @locate(id) is some(place) { return place }
  }

  none
}

pub data Arrival { place: Place, hops: Int }

// `dead_end` has the id of the first entry on the way that isn't live.
pub type Lead = arrives(Arrival) | dead_end(Int)

// The entry that's reached after so many shortcuts, if each of those is live.
spec fn Excerpt.after_hops(self, id: Int, hops: Int) -> Int? {
  if hops <= 0 { return id }
  before = @after_hops(id, hops - 1) else return none
  entry = @entries.get(before) else return none
  if @is_live(before) { entry.target_id } else { none }
}

// Follows shortcuts from an entry for as long as there are any. A file or a folder leads to itself.
pub fn Excerpt.follow(self, id: Int) -> Lead {
  claim terminates
  claim match result {
    :arrives(arrival) => @after_hops(id, arrival.hops) is some(end)
      and @is_live(end)
      and @entries.get(end) == some(arrival.place.lineage[0])
      and arrival.place.lineage[0].target_id is none
    :dead_end(end) => not @is_live(end)
      and any hops in 0..=max_hops { @after_hops(id, hops) == some(end) }
  }

  var at = id
  for hops in 0..max_hops + 1 {
    invariant @after_hops(id, hops) == some(at)
    invariant if @is_within_limits() { hops <= max_hops and @targets_end(at, max_hops - hops) }

    place = @locate(at) else return :dead_end(at)
    at = place.entry().target_id else return :arrives(Arrival { place, hops })
  }

  panic("no chain of shortcuts is longer than max_hops")
}

// The way from an entry ends within so many hops, and the shortcut isn't on it.
spec fn Excerpt.ends_without(self, id: Int, shortcut_id: Int, hops: Int) -> Bool {
  if hops < 0 or id == shortcut_id { return false }
  entry = @entries.get(id) else return true
  target_id = entry.target_id else return true
  @ends_without(target_id, shortcut_id, hops - 1)
}

pub type Fit = fits | loops | too_long

// Whether a shortcut can have this target. `hops_behind` is the most hops that any other shortcut
// takes to reach it.
pub fn Excerpt.fit_of_target(self, shortcut_id: Int, target_id: Int, hops_behind: Size) -> Fit {
  claim terminates
  claim (result is :fits) == @ends_without(target_id, shortcut_id, max_hops - hops_behind - 1)

  var at = target_id
  for hops in hops_behind..max_hops {
    invariant @ends_without(target_id, shortcut_id, max_hops - hops_behind - 1)
      == @ends_without(at, shortcut_id, max_hops - hops - 1)

    if at == shortcut_id { return :loops }
    entry = @entries.get(at) else return :fits
    at = entry.target_id else return :fits
  }

  :too_long
}
