// Decides which of many shortcuts are broken. They share most of their folders and targets, so this
// judges each entry once, where Excerpt.follow would do so for every shortcut.
import sql { Row }

// The parts of an entry that say whether it's live, and where it leads.
pub data Links is Row { id: Int, parent_id: Int?, target_id: Int?, is_trashed: Bool }

// Whatever is live and isn't a shortcut is sound.
pub type State = not_live | broken | sound

// Some of a team's entries. Before one is judged, all that encloses it or that it leads to has to
// have been added, unless that's been purged.
pub type Survey { entries: Map<Int, Links> = Map(), states: Map<Int, State> = Map() }

pub fn Survey.new() -> Survey { Survey {} }

// Returns the ids that these refer to, and that it doesn't have.
pub fn Survey.add(edit self, added: [Links]) -> List<Int> {
  for links in added { @entries[links.id] = links }

  var missing = Set<Int>()
  for links in added {
    for next in [links.parent_id, links.target_id] {
      if next is some(id) and not @entries.has(id) { missing.add(id) }
    }
  }

  missing.keys()
}

// allow(may-not-terminate): the database allows no loop, and at most 40 hops and then 100 levels.
pub fn Survey.state_of(edit self, id: Int) -> State {
  if @states.get(id) is some(known) { return known }
  Links { parent_id, target_id, is_trashed, .. } = @entries.get(id) else return :not_live

  state: State = if is_trashed or (parent_id is some(parent) and @state_of(parent) is :not_live) {
    :not_live
  } else if target_id is some(target) and @state_of(target) is not :sound {
    :broken
  } else {
    :sound
  }

  @states[id] = state
  state
}
