// Works out how the entries of a copy refer to each other.
import sql { Row }
import ./tree { ByteCount }

// The parts of an entry that a copy may have different, or that may change while it's being made.
pub data Outline is Row { id: Int, parent_id: Int?, target_id: Int?, bytes: ByteCount }

// Returns the copy of each original. A shortcut to something inside the branch leads to the copy of
// that, whichever of the two is older, and any other keeps its target.
pub fn of_branch(
  originals: [Outline],
  new_ids: [Int],
  top_id: Int,
  folder_id: Int,
) -> List<Outline> {
  require new_ids.size == originals.size
  claim result.size == originals.size
  claim every i in 0..originals.size {
    result[i].id == new_ids[i] and result[i].bytes == originals[i].bytes
  }

  // The harm: part of the copy ends up in the original, or anywhere else outside the copy.
  claim every i in 0..originals.size {
    if originals[i].id == top_id {
      result[i].parent_id == some(folder_id)
    } else if originals[i].parent_id is some(parent_id) {
      is_copy_of(result[i].parent_id, parent_id, originals, new_ids)
    }
  }

  claim every i in 0..originals.size {
    if originals[i].target_id is some(target_id) and originals.any(other => other.id == target_id) {
      is_copy_of(result[i].target_id, target_id, originals, new_ids)
    } else {
      result[i].target_id == originals[i].target_id
    }
  }

  var positions = Map<Int, Int>()
  for i, original in originals {
    invariant every id, at in positions { 0 <= at < i and originals[at].id == id }
    invariant every at in 0..i { positions.has(originals[at].id) }

    positions[original.id] = i
  }

  List.filled_by(originals.size, i => {
    original = originals[i]
    Outline {
      id: new_ids[i],
      parent_id: if original.id == top_id {
        folder_id
      } else {
        original.parent_id.map(
          id => new_ids[positions.get(id) else panic("a branch has its parents")]
        )
      },
      target_id: original.target_id.map(id => if positions.get(id) is some(at) {
        new_ids[at]
      } else {
        id
      }),
      bytes: original.bytes,
    }
  })
}

spec fn is_copy_of(id: Int?, original_id: Int, originals: [Outline], new_ids: [Int]) -> Bool {
  any at in 0..originals.size { originals[at].id == original_id and id == new_ids.get(at) }
}
