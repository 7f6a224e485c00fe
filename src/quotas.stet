// Decides whose usage changes when bytes come, go or move, and whether every quota allows it.
import ./tree { ByteCount, Entry, max_bytes }

// The ids of the entries whose bytes go down, and of those whose bytes go up.
pub data Shift { losing: List<Int>, gaining: List<Int> }

pub data Overfull { folder_id: Int, room: Int }

// How many more bytes a folder may hold, leaving aside the folders that enclose it.
pub fn room_in(folder: Entry) -> Int { (folder.quota else max_bytes) - folder.bytes }

spec fn is_among(id: Int, lineage: [Entry]) -> Bool {
  any entry in lineage { entry.id == id }
}

spec fn can_hold(folder: Entry, bytes: Int) -> Bool {
  bytes <= max_bytes and if folder.quota is some(quota) { bytes <= quota }
}

spec fn usage_after(shift: Shift, bytes: Int, folder: Entry) -> Int {
  gained = if shift.gaining.has(folder.id) { bytes } else { 0 }
  lost = if shift.losing.has(folder.id) { bytes } else { 0 }
  folder.bytes + gained - lost
}

// `from` is the lineage that the bytes leave, and is empty if they're new. `to` is the one that
// they join, and is empty if they're going away. A folder that's in both holds them before and
// after, so even a full one has no say. Fails with the innermost folder that would be overfilled.
pub fn shift(bytes: ByteCount, from: [Entry], to: [Entry]) -> Shift {
  claim fails == any folder in to {
    not is_among(folder.id, from) and not can_hold(folder, folder.bytes + bytes)
  }

  claim if succeeds {
    every id: Int {
      result.losing.has(id) == (is_among(id, from) and not is_among(id, to))
        and result.gaining.has(id) == (is_among(id, to) and not is_among(id, from))
    }
  }

  // The harm: a folder that was within its quota ends up over it.
  claim if succeeds {
    every folder in to {
      if can_hold(folder, folder.bytes) { can_hold(folder, usage_after(result, bytes, folder)) }
    }
  }

  // The harm: a team that's out of space can't clear any.
  claim if to.is_empty() { succeeds }

  for folder in to {
    if bytes > room_in(folder) and not has_id(from, folder.id) {
      fail Overfull { folder_id: folder.id, room: room_in(folder) }
    }
  }

  Shift { losing: ids_only_in(from, to), gaining: ids_only_in(to, from) }
}

// The folder of a lineage that has the least room, which is as much as can be added to the first.
pub fn tightest(lineage: [Entry]) -> Entry {
  require lineage.size > 0
  claim lineage.has(result)
  claim every bytes: Int {
    (bytes <= room_in(result)) == every folder in lineage { can_hold(folder, folder.bytes + bytes) }
  }

  lineage.min_by(folder => room_in(folder)) else panic("the lineage isn't empty")
}

fn has_id(lineage: [Entry], id: Int) -> Bool { lineage.any(entry => entry.id == id) }

fn ids_only_in(lineage: [Entry], other: [Entry]) -> List<Int> {
  lineage.map(entry => entry.id).filter(id => not has_id(other, id))
}
