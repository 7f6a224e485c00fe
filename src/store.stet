// Reads and writes a team's tree. A change holds the team's lock (access.stet), so a Place that it
// has read stays right until it writes.
import error
import sql { Row }
import server/db { Tx }
import server/row
import ./access { Admin, Member }
import ./copies { Outline }
import ./names { Name }
import ./quotas
import ./tree { Arrival, ByteCount, Entry, Excerpt, Kind, Place, TrashPlace, max_depth, max_hops }

// ## Reading

// Loads these entries, and all that encloses them or that they lead to. Here and below, `lateral`
// with `offset 0` makes Postgres take each step through an index, whatever it guesses about the
// size of the team.
pub fn around(edit tx: Tx, member: Member, ids: [Int]) -> Excerpt {
  Excerpt.of(tx.all<Entry>("""
    with recursive found as (
      select * from {member.entries()} where id = any({ids})
      union
      select next.* from found,
        lateral (
          select * from {member.entries()}
          where entry.id = any(array[found.parent_id, found.target_id]) offset 0) next)
    select * from found
    """))
}

// Like `around`, but leaves out what they lead to, since shortcuts in the trash aren't followed.
pub fn enclosing(edit tx: Tx, member: Member, ids: [Int]) -> Excerpt {
  Excerpt.of(tx.all<Entry>("""
    with recursive found as (
      select * from {member.entries()} where id = any({ids})
      union
      select next.* from found,
        lateral (select * from {member.entries()} where entry.id = found.parent_id offset 0) next)
    select * from found
    """))
}

fn not_live(id: Int) -> error.Error { error.not_found("there's no live entry {id}") }

// If the entry is a shortcut, this finds the shortcut itself.
pub fn find(edit tx: Tx, member: Member, id: Int) -> Place {
  around(edit tx, member, [id]).locate(id) else fail not_live(id)
}

pub fn find_root(edit tx: Tx, member: Member) -> Place {
  id = row.required(tx.one<Int>("select root_id from {member.team_row()}"))
  find(edit tx, member, id)
}

pub fn follow(edit tx: Tx, member: Member, id: Int) -> Arrival {
  match around(edit tx, member, [id]).follow(id) {
    :arrives(arrival) => arrival
    :dead_end(end) if end == id => fail not_live(id)
    :dead_end(end) => fail error.conflict(
      "shortcut {id} leads nowhere, since entry {end} is gone",
      code: "leads_nowhere",
    )
  }
}

// Wherever a request names a folder, it may name a shortcut to it.
pub fn find_folder(edit tx: Tx, member: Member, id: Int) -> Place {
  place = follow(edit tx, member, id).place
  check_is_folder(place.entry())
  place
}

// Finds an item, or a part of one.
pub fn find_in_trash(edit tx: Tx, member: Member, id: Int) -> TrashPlace {
  enclosing(edit tx, member, [id]).locate_in_trash(id)
    else fail error.not_found("there's no entry {id} in the trash")
}

// The folders that enclosed an item, innermost first.
data Origin is Row { old_folder_ids: List<Int> }

// Where a restore goes by default. A part goes where its item would.
pub fn find_home(edit tx: Tx, member: Member, source: TrashPlace) -> Place {
  Origin { old_folder_ids } = row.required(tx.one<Origin>("""
    select * from {member.entries()} where id = {source.item_id()} and old_folder_ids is not null
    """))
  around(edit tx, member, old_folder_ids).home_for(old_folder_ids)
    else panic("the root enclosed it, and is always live")
}

pub fn child_named(edit tx: Tx, member: Member, folder: Place, name: Str) -> Entry? {
  tx.one<Entry>("""
    select * from {member.entries()} where parent_id = {folder.id()} and name_key = {names.key(name)}
    """)
}

// The entry's own name if that's free in the folder, and otherwise the first numbered one that is.
pub fn free_name(edit tx: Tx, member: Member, folder: Place, entry: Entry) -> Text {
  if child_named(edit tx, member, folder, entry.name) is none { return entry.name }

  batch_size = 100
  for first in 2..=max_entries + 1 by batch_size {
    candidates = List.filled_by(
      batch_size,
      i => names.numbered(entry.name, u32(first + i), entry.kind is :file),
    )
    keys = candidates.map(name => names.key(name))
    taken = tx.all<Text>("""
      select wanted.key from unnest({keys}::text[]) as wanted (key),
        lateral (
          select 1 from {member.entries()}
          where entry.parent_id = {folder.id()} and entry.name_key = wanted.key offset 0) holder
      """)
    if keys.find_where(key => not taken.has(key)) is some(at) { return candidates[at] }
  }

  panic("a folder has at most max_entries children")
}

// An entry of a branch, and how many levels it is below the top.
pub data InBranch is Row { entry: Entry, level: Int }

// An entry and all that's beneath it. This doesn't follow shortcuts.
pub fn branch(member: Member, top_id: Int) -> sql.Rows<InBranch> {
  """
    with recursive branch as (
      select entry.*, 0 as level from {member.entries()} where id = {top_id}
      union all
      select child.*, branch.level + 1 from branch,
        lateral (select * from {member.entries()} where entry.parent_id = branch.id offset 0) child
      where branch.kind = 'folder')
    select * from branch
    """
}

fn count_levels(edit tx: Tx, member: Member, top_id: Int) -> Int {
  row.required(
    tx.one<Int>("select coalesce(max(level) + 1, 0) from {branch(member, top_id)} branch")
  )
}

// The most hops that any other shortcut takes to reach this one. Those in the trash count, since a
// restore has to be able to bring them back.
fn count_hops_behind(edit tx: Tx, member: Member, shortcut_id: Int) -> Size {
  row.required(tx.one<Int>("""
    with recursive behind as (
      select id, 0 as hops from {member.entries()} where id = {shortcut_id}
      union all
      select link.id, behind.hops + 1 from behind,
        lateral (select id from {member.entries()} where entry.target_id = behind.id offset 0) link)
    select coalesce(max(hops), 0) from behind
    """))
}

// ## Checks

pub fn check_is_folder(entry: Entry) {
  if entry.kind is not :folder {
    fail error.conflict("entry {entry.id} isn't a folder", code: "not_a_folder")
  }
}

// An entry that's already in the folder may keep its name, or change the case of it.
fn check_name_is_free(edit tx: Tx, member: Member, folder: Place, name: Str, own_id: Int? = none) {
  if child_named(edit tx, member, folder, name) is some(other) and own_id != other.id {
    fail error.conflict("entry {other.id} has that name in that folder", code: "name_taken")
  }
}

// `levels` is how many are to go below the folder.
fn check_depth(folder: Place, levels: Int) {
  if folder.depth() + levels > max_depth {
    fail error.conflict("a path may have at most {max_depth} names", code: "too_deep")
  }
}

pub fn too_many_hops() -> error.Error {
  error.conflict("a chain may have at most {max_hops} shortcuts", code: "too_many_hops")
}

// ## Writing

pub const max_entries = 200_000

// Each team has a range of ids to itself, so that they say nothing of what other teams add.
const ids_per_team = 1_000_000_000

// Counts new entries toward the team's limits, and returns their ids. Those are in order, and above
// any that the team has had.
fn reserve_ids(edit tx: Tx, member: Member, count: Size) -> List<Int> {
  last = tx.execute_one<Int>("""
    update {member.team_row()} set entry_count = entry_count + {count}, ids_used = ids_used + {count}
    where entry_count <= {max_entries - count} and ids_used < {ids_per_team - count}
    returning id * {ids_per_team} + ids_used
    """)
    else fail error.conflict(
      "a team may have at most {max_entries} entries, and make fewer than {ids_per_team} in all",
      code: "too_many_entries",
    )
  List.filled_by(count, i => last - count + 1 + i)
}

// Every change of usage goes through here, so every enclosing quota is asked.
fn shift_bytes(edit tx: Tx, member: Member, bytes: ByteCount, from: [Entry], to: [Entry]) {
  shift = quotas.shift(bytes, from, to) catch full {
    fail error.conflict(
      "folder {full.folder_id} has room for {full.room} more bytes, and this needs {bytes}",
      code: "over_quota",
    )
  }

  if bytes == 0 { return }
  entries = member.editable_entries()
  tx.execute("update {entries} set bytes = bytes - {bytes} where id = any({shift.losing})")
  tx.execute("update {entries} set bytes = bytes + {bytes} where id = any({shift.gaining})")
}

pub fn add_root(edit tx: Tx, member: Member, id: Int) {
  tx.execute("""
    insert into {member.editable_entries()} (id, kind, name, name_key) values ({id}, 'folder', '', '')
    """)
}

pub data NewEntry { kind: Kind, name: Name, bytes: ByteCount = 0, target_id: Int? = none }

pub fn add(edit tx: Tx, member: Member, parent_id: Int, new: NewEntry) -> Place {
  folder = find_folder(edit tx, member, parent_id)
  check_name_is_free(edit tx, member, folder, new.name)
  check_depth(folder, 1)
  id = reserve_ids(edit tx, member, 1)[0]
  shift_bytes(edit tx, member, new.bytes, [], folder.lineage)
  tx.execute("""
    insert into {member.editable_entries()} (id, parent_id, kind, name, name_key, bytes, target_id)
    values ({id}, {folder.id()}, {new.kind}, {new.name}, {names.key(new.name)}, {new.bytes}, {new.target_id})
    """)
  find(edit tx, member, id)
}

pub fn resize(edit tx: Tx, member: Member, file: Place, size: ByteCount) {
  if file.entry().kind is not :file {
    fail error.conflict("entry {file.id()} isn't a file", code: "not_a_file")
  }

  // The file is the first of its own lineage, so this changes its size too.
  old_size = file.entry().bytes
  if size >= old_size {
    shift_bytes(edit tx, member, size - old_size, [], file.lineage)
  } else {
    shift_bytes(edit tx, member, old_size - size, file.lineage, [])
  }
}

pub fn set_target(edit tx: Tx, member: Member, shortcut: Place, target_id: Int) {
  id = shortcut.id()
  if shortcut.entry().kind is not :shortcut {
    fail error.conflict("entry {id} isn't a shortcut", code: "not_a_shortcut")
  }

  _ = find_folder(edit tx, member, target_id)
  hops_behind = count_hops_behind(edit tx, member, id)
  match around(edit tx, member, [target_id]).fit_of_target(id, target_id, hops_behind) {
    :fits => {}
    :loops => fail error.conflict("shortcut {id} would lead back to itself", code: "too_many_hops")
    :too_long => fail too_many_hops()
  }

  tx.must_change("update {member.editable_entries()} set target_id = {target_id} where id = {id}")
}

pub fn set_quota(edit tx: Tx, admin: Admin, folder: Place, quota: ByteCount?) {
  usage = folder.entry().bytes
  if quota is some(most) and most < usage {
    fail error.conflict("the folder already holds {usage} bytes", code: "quota_below_usage")
  }

  tx.must_change(
    "update {admin.member.editable_entries()} set quota = {quota} where id = {folder.id()}"
  )
}

pub fn move(edit tx: Tx, member: Member, source: Place, folder: Place, name: Str) {
  if folder.is_within(source.id()) {
    fail error.conflict("a folder can't go inside itself", code: "inside_itself")
  }

  attach(edit tx, member, source.entry(), source.lineage[1..], folder, name)
}

pub fn restore(edit tx: Tx, member: Member, source: TrashPlace, folder: Place, name: Str) {
  attach(edit tx, member, source.entry(), source.lineage[1..], folder, name)
}

// Puts a branch in a folder. `from` is the folders that enclose it now. In the trash those end at
// the top of its item, so an item has none.
fn attach(edit tx: Tx, member: Member, top: Entry, from: [Entry], folder: Place, name: Str) {
  check_name_is_free(edit tx, member, folder, name, top.id)

  // Measuring a branch reads all of it, so that's only done if it gets more folders above it than
  // it has. A part had more than `from` when it was live, and it fitted then.
  if folder.lineage.size > from.size { check_depth(folder, count_levels(edit tx, member, top.id)) }

  shift_bytes(edit tx, member, top.bytes, from, folder.lineage)
  tx.must_change("""
    update {member.editable_entries()}
    set parent_id = {folder.id()}, name = {name}, name_key = {names.key(name)},
      trashed_at = null, trashed_by = null, old_path = null, old_folder_ids = null
    where id = {top.id}
    """)
}

pub fn trash(edit tx: Tx, member: Member, source: Place) {
  folders = source.lineage[1..]
  shift_bytes(edit tx, member, source.entry().bytes, folders, [])
  tx.must_change("""
    update {member.editable_entries()}
    set parent_id = null, trashed_at = now(), trashed_by = {member.account},
      old_path = {source.path()}, old_folder_ids = {folders.map(folder => folder.id)}::bigint[]
    where id = {source.id()}
    """)
}

pub fn purge(edit tx: Tx, admin: Admin, source: TrashPlace) {
  member = admin.member
  shift_bytes(edit tx, member, source.entry().bytes, source.lineage[1..], [])
  count = tx.execute_and_count("""
    delete from {member.editable_entries()}
    where id = any(array(select branch.id from {branch(member, source.id())} branch))
    """)
  tx.must_change("update {member.team_row()} set entry_count = entry_count - {count}")
}

// The folder may be inside the branch, which is copied as it was beforehand. Quotas aren't copied.
pub fn copy_branch(edit tx: Tx, member: Member, source: Place, folder: Place, name: Str) -> Place {
  check_name_is_free(edit tx, member, folder, name)
  check_depth(folder, count_levels(edit tx, member, source.id()))
  originals = tx.all<Outline>(
    "select id, parent_id, target_id, bytes from {branch(member, source.id())} branch order by id"
  )
  new_ids = reserve_ids(edit tx, member, originals.size)
  shift_bytes(edit tx, member, source.entry().bytes, [], folder.lineage)

  outlines = copies.of_branch(originals, new_ids, source.id(), folder.id())
  tx.execute("""
    insert into {member.editable_entries()} (id, parent_id, target_id, bytes, kind, name, name_key)
    select new.id, new.parent_id, new.target_id, new.bytes, original.kind,
      case when original.id = {source.id()} then {name} else original.name end,
      case when original.id = {source.id()} then {names.key(name)} else original.name_key end
    from unnest(
        {originals.map(original => original.id)}::bigint[],
        {new_ids}::bigint[],
        {outlines.map(outline => outline.parent_id)}::bigint[],
        {outlines.map(outline => outline.target_id)}::bigint[],
        {outlines.map(outline => Int(outline.bytes))}::bigint[]
      ) as new (original_id, id, parent_id, target_id, bytes),
      lateral (select * from {member.entries()} where entry.id = new.original_id offset 0) original
    """)

  top = originals.find_where(original => original.id == source.id())
    else panic("a branch has its top")
  find(edit tx, member, new_ids[top])
}
