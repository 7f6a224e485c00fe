// The routes for the trash.
//
// Trashing a branch cuts its top off from its parent, and restoring it joins that one entry on
// again. So whatever was trashed from inside it earlier is no longer part of it, and doesn't come
// back.
import json { Json }
import sql { Row }
import server/db { Page, Tx }
import server/http
import server/row_ids { Id }
import server/verbs { Verbs }
import ./access { Admin, Entries, Login, Member }
import ./branches { Destination }
import ./entries { View }
import ./store
import ./teams { Paging }
import ./tree { Kind }

pub fn add_routes(edit router: http.Router<Login>) {
  router.change("POST /teams/:team/entries/:id/trash", trash)
  router.query("GET /teams/:team/trash", list_trash)
  router.change("POST /teams/:team/trash/:id/restore", restore)
  router.with(
    branches.rewrites_a_branch,
    group => group.change("DELETE /teams/:team/trash/:id", purge),
  )
}

// `bytes` is what a restore would bring back.
data Item is Json, Row {
  id: Id<Entries>,
  kind: Kind,
  name: Text,
  bytes: Int,
  old_path: Text,
  trashed_at: Moment,
  trashed_by: Text,
}

// Only the top of a trashed branch has these columns.
fn items(member: Member) -> sql.Rows<Item> {
  """
    select * from {member.entries()}
    where trashed_at is not null and trashed_by is not null and old_path is not null
    """
}

fn trash(member: Member, edit tx: Tx, id: Int) {
  source = store.find(edit tx, member, id)
  if source.depth() == 0 { fail branches.is_root() }
  store.trash(edit tx, member, source)
}

fn list_trash(member: Member, edit tx: Tx, paging: Paging) -> Page<Item> {
  tx.page<Item>(items(member), "trashed_at desc, id desc", paging.page())
}

// If its home has no room, the branch stays in the trash. It's never put somewhere else unasked.
fn restore(member: Member, edit tx: Tx, id: Int, to: Destination) -> View {
  item = store.find_trashed(edit tx, member, id)
  folder = if to.parent_id is some(parent_id) {
    store.find_folder(edit tx, member, parent_id)
  } else {
    store.around(edit tx, member, item.old_folder_ids).home_for(item.old_folder_ids)
      else panic("the root enclosed it, and is always live")
  }

  name = to.name else store.free_name(edit tx, member, folder, item.entry)
  store.restore(edit tx, member, item, folder, name)
  entries.show(member, edit tx, id)
}

fn purge(admin: Admin, edit tx: Tx, id: Int) {
  item = store.find_trashed(edit tx, admin.member, id)
  store.purge(edit tx, admin, item)
}
