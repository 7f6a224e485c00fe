// Finds the entries that a request names, and refuses one that isn't there or is of the wrong kind.
// A change holds the team's lock (access.stet), so a Place that it has found stays right until it
// writes.
import error
import sql { Row }
import server/db { Tx }
import server/row
import ./access { Member }
import ./names
import ./tree { Arrival, BelowRoot, Entry, Kind, Place, TrashPlace, max_entries }
import ./walks

// ## Live entries

fn not_live(id: Int) -> error.Error { error.not_found("there's no live entry {id}") }

// If the entry is a shortcut, this finds the shortcut itself.
pub fn find(edit tx: Tx, member: Member, id: Int) -> Place {
  walks.around(edit tx, member, [id]).locate(id) else fail not_live(id)
}

pub fn find_root(edit tx: Tx, member: Member) -> Place {
  id = row.required(tx.one<Int>("select root_id from {member.team_row()}"))
  find(edit tx, member, id)
}

pub fn find_below_root(edit tx: Tx, member: Member, id: Int) -> BelowRoot {
  BelowRoot.of(find(edit tx, member, id))
    else fail error.conflict("that can't be done to the root folder", code: "is_root")
}

pub fn find_file(edit tx: Tx, member: Member, id: Int) -> Place {
  place = find(edit tx, member, id)
  check_kind(place.entry(), :file)
  place
}

pub fn find_shortcut(edit tx: Tx, member: Member, id: Int) -> Place {
  place = find(edit tx, member, id)
  check_kind(place.entry(), :shortcut)
  place
}

fn check_kind(entry: Entry, wanted: Kind) {
  if entry.kind == wanted { return }
  fail match wanted {
    :folder => error.conflict("entry {entry.id} isn't a folder", code: "not_a_folder")
    :file => error.conflict("entry {entry.id} isn't a file", code: "not_a_file")
    :shortcut => error.conflict("entry {entry.id} isn't a shortcut", code: "not_a_shortcut")
  }
}

pub fn follow(edit tx: Tx, member: Member, id: Int) -> Arrival {
  match walks.around(edit tx, member, [id]).follow(id) {
    :arrives(arrival) => arrival
    :dead_end(end) if end == id => fail not_live(id)
    :dead_end(end) => fail error.conflict(
      "shortcut {id} leads nowhere, since entry {end} is gone",
      code: "leads_nowhere",
    )
  }
}

pub fn follow_to_folder(edit tx: Tx, member: Member, id: Int) -> Arrival {
  arrival = follow(edit tx, member, id)
  check_kind(arrival.place.entry(), :folder)
  arrival
}

// Wherever a request names a folder, it may name a shortcut to it.
pub fn find_folder(edit tx: Tx, member: Member, id: Int) -> Place {
  follow_to_folder(edit tx, member, id).place
}

// ## The trash

// Finds an item, or a part of one.
pub fn find_in_trash(edit tx: Tx, member: Member, id: Int) -> TrashPlace {
  walks.enclosing(edit tx, member, [id]).locate_in_trash(id)
    else fail error.not_found("there's no entry {id} in the trash")
}

pub fn find_folder_in_trash(edit tx: Tx, member: Member, id: Int) -> TrashPlace {
  place = find_in_trash(edit tx, member, id)
  check_kind(place.entry(), :folder)
  place
}

// The folders that enclosed an item, innermost first.
data Origin is Row { old_folder_ids: List<Int> }

// Where a restore goes by default. A part goes where its item would.
pub fn find_home(edit tx: Tx, member: Member, source: TrashPlace) -> Place {
  Origin { old_folder_ids } = row.required(tx.one<Origin>("""
    select * from {member.entries()} where id = {source.item_id()} and old_folder_ids is not null
    """))
  walks.around(edit tx, member, old_folder_ids).home_for(old_folder_ids)
    else panic("the root enclosed it, and is always live")
}

// ## Names

pub fn child_named(edit tx: Tx, member: Member, folder: Place, name: Str) -> Entry? {
  tx.one<Entry>("""
    select * from {member.entries()} where parent_id = {folder.id()} and name_key = {names.key(name)}
    """)
}

// The entry's own name if that's free in the folder, and otherwise the first numbered one that is.
pub fn free_name(edit tx: Tx, member: Member, folder: Place, entry: Entry) -> Text {
  if child_named(edit tx, member, folder, entry.name) is none { return entry.name }

  batch_size = 100
  for first in 2..=max_entries + 1 by batch_size {
    candidates = List.filled_by(
      batch_size,
      i => names.numbered(entry.name, u32(first + i), entry.kind is :file),
    )
    keys = candidates.map(name => names.key(name))
    taken = tx.all<Text>("""
      select wanted.key from unnest({keys}::text[]) as wanted (key),
        lateral (
          select 1 from {member.entries()}
          where entry.parent_id = {folder.id()} and entry.name_key = wanted.key offset 0) holder
      """)
    if keys.find_where(key => not taken.has(key)) is some(at) { return candidates[at] }
  }

  panic("a folder has at most max_entries children")
}
