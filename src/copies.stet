// Works out how the entries of a copy refer to each other.
import sql { Row }
import ./tree { ByteCount }

// The parts of an entry that a copy may have different, or that may change while it's being made.
pub data Outline is Row { id: Int, parent_id: Int?, target_id: Int?, bytes: ByteCount }

// Returns the copy of each original. Both lists are in order of id, and each new id is above all
// the old ones, so a shortcut's id stays above its target's. A shortcut to something inside the
// branch leads to the copy of that, and any other keeps its target.
pub fn of_branch(
  originals: [Outline],
  new_ids: [Int],
  top_id: Int,
  folder_id: Int,
) -> List<Outline> {
  require new_ids.size == originals.size
  claim result.size == originals.size
  claim every i in 0..originals.size { result[i].bytes == originals[i].bytes }

  var renumbered = Map<Int, Int>()
  for i, original in originals { renumbered[original.id] = new_ids[i] }

  List.filled_by(originals.size, i => {
    original = originals[i]
    Outline {
      id: new_ids[i],
      parent_id: if original.id == top_id {
        folder_id
      } else {
        original.parent_id.map(id => renumbered.get(id) else panic("a branch has its own parents"))
      },
      target_id: original.target_id.map(id => renumbered.get(id) else id),
      bytes: original.bytes,
    }
  })
}
