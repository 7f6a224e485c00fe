// Reads and writes a team's tree. A change holds the team's lock (access.stet), so a Place that it
// has read stays right until it writes.
import error
import server/db { Tx }
import server/row
import ./access { Member }
import ./names { Name }
import ./tree { Entry, Excerpt, Kind, Place, max_depth }

// ## Reading

// Loads these entries, and all that encloses them. Here and below, `lateral` with `offset 0` makes
// Postgres take each step through an index, whatever it guesses about the size of the team.
pub fn around(edit tx: Tx, member: Member, ids: [Int]) -> Excerpt {
  Excerpt.of(tx.all<Entry>("""
    with recursive found as (
      select * from {member.entries()} where id = any({ids})
      union
      select next.* from found,
        lateral (select * from {member.entries()} where entry.id = found.parent_id offset 0) next)
    select * from found
    """))
}

pub fn find(edit tx: Tx, member: Member, id: Int) -> Place {
  around(edit tx, member, [id]).locate(id) else fail error.not_found("there's no live entry {id}")
}

pub fn find_folder(edit tx: Tx, member: Member, id: Int) -> Place {
  place = find(edit tx, member, id)
  if place.entry().kind is not :folder {
    fail error.conflict("entry {id} isn't a folder", code: "not_a_folder")
  }

  place
}

pub fn child_named(edit tx: Tx, member: Member, folder: Place, name: Str) -> Entry? {
  tx.one<Entry>("""
    select * from {member.entries()} where parent_id = {folder.id()} and name_key = {names.key(name)}
    """)
}

// ## Checks

fn check_name_is_free(edit tx: Tx, member: Member, folder: Place, name: Str) {
  if child_named(edit tx, member, folder, name) is some(other) {
    fail error.conflict("entry {other.id} has that name in that folder", code: "name_taken")
  }
}

// `levels` is how many are to go below the folder.
fn check_depth(folder: Place, levels: Int) {
  if folder.depth() + levels > max_depth {
    fail error.conflict("a path may have at most {max_depth} names", code: "too_deep")
  }
}

// ## Writing

const max_entries = 200_000

fn count_new_entries(edit tx: Tx, member: Member, count: Int) {
  total = row.required(tx.execute_one<Int>("""
    update {member.team_row()} set entry_count = entry_count + {count} returning entry_count
    """))
  if total > max_entries {
    fail error.conflict("a team may have at most {max_entries} entries", code: "too_many_entries")
  }
}

pub fn add_root(edit tx: Tx, member: Member, id: Int) {
  tx.execute("""
    insert into {member.editable_entries()} (id, kind, name, name_key) values ({id}, 'folder', '', '')
    """)
}

pub data NewEntry { kind: Kind, name: Name }

pub fn add(edit tx: Tx, member: Member, parent_id: Int, new: NewEntry) -> Place {
  folder = find_folder(edit tx, member, parent_id)
  check_name_is_free(edit tx, member, folder, new.name)
  check_depth(folder, 1)
  count_new_entries(edit tx, member, 1)
  added = row.required(tx.execute_one<Entry>("""
    insert into {member.editable_entries()} (parent_id, kind, name, name_key)
    values ({folder.id()}, {new.kind}, {new.name}, {names.key(new.name)})
    returning *
    """))
  Place { lineage: [added] + folder.lineage }
}
