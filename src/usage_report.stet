// The report that tells an owner what is filling a quota.
import json { Json }
import server/db { Tx }
import server/http
import server/verbs { Verbs }
import ./access { Login, Owner }
import ./entries { View }
import ./lookups
import ./quotas
import ./tree { Entry }
import ./walks

pub fn add_routes(edit router: http.Router<Login>) {
  router.query("GET /teams/:team/entries/:id/usage", explain_usage)
}

type ListSize = Int where 1 <= it <= 100
data Top is http.Query { limit: ListSize = 20 }

// `room` is how many more bytes the folder can take. `limited_by` is the folder whose quota decides
// that, which may be an enclosing one, and is left out if no quota does.
data Usage is Json {
  folder: View,
  room: Int,
  limited_by: View?,
  largest_children: List<View>,
  largest_files: List<View>,
}

fn explain_usage(owner: Owner, edit tx: Tx, id: Int, top: Top) -> Usage {
  member = owner.member
  folder = lookups.find_folder(edit tx, member, id)
  children = tx.all<Entry>("""
    select * from {member.entries()} where parent_id = {folder.id()} and bytes > 0
    order by bytes desc, id limit {top.limit}
    """)
  file_ids = tx.all<Int>("""
    select id from {walks.branch(member, folder.id())} branch where kind = 'file' and bytes > 0
    order by bytes desc, id limit {top.limit}
    """)

  tightest = quotas.tightest(folder.lineage)
  excerpt = walks.around(edit tx, member, file_ids + [tightest.id])
  Usage {
    folder: View.of(folder),
    room: quotas.room_in(tightest),
    limited_by: if tightest.quota is none { none } else { View.of_live(excerpt, tightest.id) },
    largest_children: children.map(child => View.at(child, folder.path_of_child(child.name))),
    largest_files: file_ids.map(file_id => View.of_live(excerpt, file_id)),
  }
}
