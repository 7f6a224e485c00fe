// The routes that make shortcuts, point them elsewhere, and resolve paths through them.
import error
import json { Json }
import server/db { Tx }
import server/http { Created }
import server/verbs { Verbs }
import ./access { Login, Member }
import ./entries { View }
import ./lookups
import ./names { Name }
import ./store { NewEntry }
import ./tree { max_depth }

pub fn add_routes(edit router: http.Router<Login>) {
  router.change("POST /teams/:team/shortcuts", add_shortcut)
  router.change("PUT /teams/:team/entries/:id/target", set_target)
  router.query("GET /teams/:team/resolve", resolve)
}

data NewShortcut is Json { parent_id: Int, name: Name, target_id: Int }

fn add_shortcut(member: Member, edit tx: Tx, new: NewShortcut) -> Created<View> {
  shortcut = NewEntry { kind: :shortcut, name: new.name, target_id: new.target_id }
  Created(View.of(store.add(edit tx, member, new.parent_id, shortcut)))
}

data NewTarget is Json { target_id: Int }

fn set_target(member: Member, edit tx: Tx, id: Int, new: NewTarget) -> View {
  shortcut = lookups.find_shortcut(edit tx, member, id)
  store.set_target(edit tx, member, shortcut, new.target_id)
  entries.show(member, edit tx, id)
}

data Lookup is http.Query { path: Text }

// Replies with the file or the folder that the path ends at, whose own path has no shortcuts.
fn resolve(member: Member, edit tx: Tx, lookup: Lookup) -> View {
  steps = names.split_path(lookup.path)
    else fail error.bad_request("a path begins with a slash, and has only valid names")
  if steps.size > max_depth {
    fail error.bad_request("a path may have at most {max_depth} names")
  }

  var place = lookups.find_root(edit tx, member)
  for index, name in steps {
    child = lookups.child_named(edit tx, member, place, name)
      else fail error.not_found("name {index + 1} of the path wasn't found")
    place = lookups.follow(edit tx, member, child.id).place
  }

  View.of(place)
}
