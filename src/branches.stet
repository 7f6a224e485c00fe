// The routes that act on a whole branch: an entry, and all that's beneath it.
import json { Json }
import server/db { Tx }
import server/http { Created }
import server/verbs { Verbs }
import ./access { Login, Member }
import ./entries { View }
import ./lookups
import ./names { Name }
import ./store

// Copying or purging the largest branch takes some ten seconds on a quiet machine.
pub const rewrites_a_branch = http.Options { time_limit: 3m, cpu: 1s }

pub fn add_routes(edit router: http.Router<Login>) {
  router.change("POST /teams/:team/entries/:id/move", move)
  router.with(rewrites_a_branch, group => {
    group.change("POST /teams/:team/entries/:id/copy", copy_branch)
  })
}

// Where a branch is to go. Each route has its own choice for a part that's left out.
pub data Destination is Json { parent_id: Int? = none, name: Name? = none }

// What's left out stays as it is, so this also renames.
fn move(member: Member, edit tx: Tx, id: Int, to: Destination) -> View {
  source = lookups.find_below_root(edit tx, member, id)
  folder = lookups.find_folder(edit tx, member, to.parent_id else source.parent_id())
  store.move(edit tx, member, source, folder, to.name else source.entry().name)
  entries.show(member, edit tx, id)
}

// By default the copy goes beside the original, and gets a number if its name is taken.
fn copy_branch(member: Member, edit tx: Tx, id: Int, to: Destination) -> Created<View> {
  source = lookups.find_below_root(edit tx, member, id)
  folder = lookups.find_folder(edit tx, member, to.parent_id else source.parent_id())
  name = to.name else lookups.free_name(edit tx, member, folder, source.entry())
  Created(View.of(store.copy_branch(edit tx, member, source, folder, name)))
}
