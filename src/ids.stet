// Gives entries their ids, and keeps each team's count of them.
import error
import server/db { Tx }
import ./access { Member }
import ./tree { max_entries }

// Each team has a range of ids to itself, so that they say nothing of what other teams add.
const ids_per_team = 1_000_000_000

// Counts new entries toward the team's limits, and returns their ids. Those are in order, and above
// any that the team has had.
pub fn reserve(edit tx: Tx, member: Member, count: Size) -> List<Int> {
  last = tx.execute_one<Int>("""
    update {member.team_row()} set entry_count = entry_count + {count}, ids_used = ids_used + {count}
    where entry_count <= {max_entries - count} and ids_used < {ids_per_team - count}
    returning id * {ids_per_team} + ids_used
    """)
    else fail error.conflict(
      "a team may have at most {max_entries} entries, and make fewer than {ids_per_team} in all",
      code: "too_many_entries",
    )
  List.filled_by(count, i => last - count + 1 + i)
}

// Stops counting entries that were purged. Their ids are never used again.
pub fn retire(edit tx: Tx, member: Member, count: Int) {
  tx.must_change("update {member.team_row()} set entry_count = entry_count - {count}")
}
