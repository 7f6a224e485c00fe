// Saves each change to a team's tree, once checks.stet allows it. Nothing else writes entries.
import server/db { Tx }
import ./access { Admin, Member }
import ./checks
import ./copies { Outline }
import ./ids
import ./lookups
import ./names { Name }
import ./tree { BelowRoot, ByteCount, Entry, Kind, Place, TrashPlace }
import ./walks

// Every change of usage goes through here, so every enclosing quota is asked.
fn shift_bytes(edit tx: Tx, member: Member, bytes: ByteCount, from: [Entry], to: [Entry]) {
  shift = checks.bytes_fit(bytes, from, to)
  if bytes == 0 { return }
  entries = member.editable_entries()
  tx.execute("update {entries} set bytes = bytes - {bytes} where id = any({shift.losing})")
  tx.execute("update {entries} set bytes = bytes + {bytes} where id = any({shift.gaining})")
}

pub fn add_root(edit tx: Tx, member: Member, id: Int) {
  tx.execute("""
    insert into {member.editable_entries()} (id, kind, name, name_key) values ({id}, 'folder', '', '')
    """)
}

pub data NewEntry { kind: Kind, name: Name, bytes: ByteCount = 0, target_id: Int? = none }

pub fn add(edit tx: Tx, member: Member, parent_id: Int, new: NewEntry) -> Place {
  if new.target_id is some(target_id) { checks.first_target_fits(edit tx, member, target_id) }
  folder = lookups.find_folder(edit tx, member, parent_id)
  checks.name_is_free(edit tx, member, folder, new.name)
  checks.depth_fits(folder, 1)
  id = ids.reserve(edit tx, member, 1)[0]
  shift_bytes(edit tx, member, new.bytes, [], folder.lineage)
  tx.execute("""
    insert into {member.editable_entries()} (id, parent_id, kind, name, name_key, bytes, target_id)
    values ({id}, {folder.id()}, {new.kind}, {new.name}, {names.key(new.name)}, {new.bytes}, {new.target_id})
    """)
  lookups.find(edit tx, member, id)
}

pub fn resize(edit tx: Tx, member: Member, file: Place, size: ByteCount) {
  require file.entry().kind is :file

  // The file is the first of its own lineage, so this changes its size too.
  old_size = file.entry().bytes
  if size >= old_size {
    shift_bytes(edit tx, member, size - old_size, [], file.lineage)
  } else {
    shift_bytes(edit tx, member, old_size - size, file.lineage, [])
  }
}

pub fn set_target(edit tx: Tx, member: Member, shortcut: Place, target_id: Int) {
  require shortcut.entry().kind is :shortcut

  checks.new_target_fits(edit tx, member, shortcut, target_id)
  tx.must_change(
    "update {member.editable_entries()} set target_id = {target_id} where id = {shortcut.id()}"
  )
}

pub fn set_quota(edit tx: Tx, admin: Admin, folder: Place, quota: ByteCount?) {
  checks.quota_covers_usage(folder, quota)
  tx.must_change(
    "update {admin.member.editable_entries()} set quota = {quota} where id = {folder.id()}"
  )
}

pub fn move(edit tx: Tx, member: Member, source: BelowRoot, folder: Place, name: Str) {
  checks.not_inside_itself(source, folder)
  attach(edit tx, member, source.entry(), source.lineage[1..], folder, name)
}

pub fn restore(edit tx: Tx, member: Member, source: TrashPlace, folder: Place, name: Str) {
  attach(edit tx, member, source.entry(), source.lineage[1..], folder, name)
}

// Puts a branch in a folder. `from` is the folders that enclose it now. In the trash those end at
// the top of its item, so an item has none.
fn attach(edit tx: Tx, member: Member, top: Entry, from: [Entry], folder: Place, name: Str) {
  checks.name_is_free(edit tx, member, folder, name, top.id)

  // Measuring a branch reads all of it, so that's only done if it gets more folders above it than
  // it has. A part had more than `from` when it was live, and it fitted then.
  if folder.lineage.size > from.size {
    checks.depth_fits(folder, walks.count_levels(edit tx, member, top.id))
  }

  shift_bytes(edit tx, member, top.bytes, from, folder.lineage)
  tx.must_change("""
    update {member.editable_entries()}
    set parent_id = {folder.id()}, name = {name}, name_key = {names.key(name)},
      trashed_at = null, trashed_by = null, old_path = null, old_folder_ids = null
    where id = {top.id}
    """)
}

pub fn trash(edit tx: Tx, member: Member, source: BelowRoot) {
  folders = source.lineage[1..]
  shift_bytes(edit tx, member, source.entry().bytes, folders, [])
  tx.must_change("""
    update {member.editable_entries()}
    set parent_id = null, trashed_at = now(), trashed_by = {member.account},
      old_path = {source.path()}, old_folder_ids = {folders.map(folder => folder.id)}::bigint[]
    where id = {source.id()}
    """)
}

pub fn purge(edit tx: Tx, admin: Admin, source: TrashPlace) {
  member = admin.member
  shift_bytes(edit tx, member, source.entry().bytes, source.lineage[1..], [])
  count = tx.execute_and_count("""
    delete from {member.editable_entries()}
    where id = any(array(select branch.id from {walks.branch(member, source.id())} branch))
    """)
  ids.retire(edit tx, member, count)
}

// The folder may be inside the branch, which is copied as it was beforehand. Quotas aren't copied.
pub fn copy_branch(
  edit tx: Tx,
  member: Member,
  source: BelowRoot,
  folder: Place,
  name: Str,
) -> Place {
  checks.name_is_free(edit tx, member, folder, name)
  checks.depth_fits(folder, walks.count_levels(edit tx, member, source.id()))
  originals = tx.all<Outline>(
    "select id, parent_id, target_id, bytes from {walks.branch(member, source.id())} branch order by id"
  )
  new_ids = ids.reserve(edit tx, member, originals.size)
  shift_bytes(edit tx, member, source.entry().bytes, [], folder.lineage)

  outlines = copies.of_branch(originals, new_ids, source.id(), folder.id())
  tx.execute("""
    insert into {member.editable_entries()} (id, parent_id, target_id, bytes, kind, name, name_key)
    select new.id, new.parent_id, new.target_id, new.bytes, original.kind,
      case when original.id = {source.id()} then {name} else original.name end,
      case when original.id = {source.id()} then {names.key(name)} else original.name_key end
    from unnest(
        {originals.map(original => original.id)}::bigint[],
        {new_ids}::bigint[],
        {outlines.map(outline => outline.parent_id)}::bigint[],
        {outlines.map(outline => outline.target_id)}::bigint[],
        {outlines.map(outline => Int(outline.bytes))}::bigint[]
      ) as new (original_id, id, parent_id, target_id, bytes),
      lateral (select * from {member.entries()} where entry.id = new.original_id offset 0) original
    """)

  top = originals.find_where(original => original.id == source.id())
    else panic("a branch has its top")
  lookups.find(edit tx, member, new_ids[top])
}
