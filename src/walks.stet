// The queries that walk up a tree, down it, or along its shortcuts. plans.stet says why each takes
// its steps by `lateral` with `offset 0`.
import sql { Row }
import server/db { Tx }
import server/row
import ./access { Member }
import ./tree { Entry, Excerpt }

// Loads these entries, and all that encloses them or that they lead to.
pub fn around(edit tx: Tx, member: Member, ids: [Int]) -> Excerpt {
  spread_from(edit tx, member, ids, "any(array[found.parent_id, found.target_id])")
}

// Leaves out what they lead to, since shortcuts in the trash aren't followed.
pub fn enclosing(edit tx: Tx, member: Member, ids: [Int]) -> Excerpt {
  spread_from(edit tx, member, ids, "found.parent_id")
}

// Which ids to go on to from an entry that's been `found`.
type NextIds {}

fn spread_from(
  edit tx: Tx,
  member: Member,
  ids: [Int],
  next_ids: sql.Fragment<NextIds>,
) -> Excerpt {
  Excerpt.of(tx.all<Entry>("""
    with recursive found as (
      select * from {member.entries()} where id = any({ids})
      union
      select next.* from found,
        lateral (select * from {member.entries()} where entry.id = {next_ids} offset 0) next)
    select * from found
    """))
}

// An entry of a branch, and how many levels it is below the top.
pub data InBranch is Row { entry: Entry, level: Int }

// An entry and all that's beneath it. This doesn't follow shortcuts.
pub fn branch(member: Member, top_id: Int) -> sql.Rows<InBranch> {
  """
    with recursive branch as (
      select entry.*, 0 as level from {member.entries()} where id = {top_id}
      union all
      select child.*, branch.level + 1 from branch,
        lateral (select * from {member.entries()} where entry.parent_id = branch.id offset 0) child
      where branch.kind = 'folder')
    select * from branch
    """
}

pub fn count_levels(edit tx: Tx, member: Member, top_id: Int) -> Int {
  row.required(
    tx.one<Int>("select coalesce(max(level) + 1, 0) from {branch(member, top_id)} branch")
  )
}

// The most hops that any other shortcut takes to reach this one. Those in the trash count, since a
// restore has to be able to bring them back.
pub fn count_hops_behind(edit tx: Tx, member: Member, shortcut_id: Int) -> Size {
  row.required(tx.one<Int>("""
    with recursive behind as (
      select id, 0 as hops from {member.entries()} where id = {shortcut_id}
      union all
      select link.id, behind.hops + 1 from behind,
        lateral (select id from {member.entries()} where entry.target_id = behind.id offset 0) link)
    select coalesce(max(hops), 0) from behind
    """))
}
