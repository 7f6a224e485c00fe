// The routes for the trash, apart from its search, which is in search.stet.
//
// Trashing a branch cuts its top off from its parent, and restoring it joins that one entry on
// again. So whatever was trashed from inside it earlier is no longer part of it, and doesn't come
// back. Such a branch is an item, and each entry beneath its top is a part. A part is restored or
// purged in the same way as an item, and its bytes also leave the folders that stay behind.
import json { Json }
import sql { Row }
import server/db { Page, Tx }
import server/http
import server/row
import server/row_ids { Id }
import server/verbs { Verbs }
import ./access { Admin, Entries, Login, Member }
import ./branches { Destination }
import ./entries { View }
import ./lookups
import ./pages { Paging }
import ./store
import ./tree { Entry, Kind }

pub fn add_routes(edit router: http.Router<Login>) {
  router.change("POST /teams/:team/entries/:id/trash", trash)
  router.query("GET /teams/:team/trash", list_trash)
  router.query("GET /teams/:team/trash/:id/children", list_children)
  router.change("POST /teams/:team/trash/:id/restore", restore)
  router.with(
    branches.rewrites_a_branch,
    group => group.change("DELETE /teams/:team/trash/:id", purge),
  )
}

// An item or a part, as a client sees it. `bytes` is what a restore would bring back.
pub data TrashView is Json, Row {
  id: Id<Entries>,
  item_id: Int,
  kind: Kind,
  name: Text,
  bytes: Int,
  old_path: Text,
  trashed_at: Moment,
  trashed_by: Text,
}

// Shows an entry of this item.
pub fn TrashView.of_entry(self, entry: Entry, path_in_item: Str) -> TrashView {
  TrashView {
    ..self,
    id: Id<Entries>(entry.id),
    kind: entry.kind,
    name: entry.name,
    bytes: entry.bytes,
    old_path: @old_path + path_in_item,
  }
}

// Only the top of a trashed branch has these columns.
fn items(member: Member) -> sql.Rows<TrashView> {
  """
    select *, id as item_id from {member.entries()}
    where trashed_at is not null and trashed_by is not null and old_path is not null
    """
}

pub fn find_items(edit tx: Tx, member: Member, ids: [Int]) -> Map<Int, TrashView> {
  found = tx.all<TrashView>("select * from {items(member)} item where id = any({ids})")
  Map.of(found, item => (item.item_id, item))
}

fn trash(member: Member, edit tx: Tx, id: Int) {
  source = lookups.find_below_root(edit tx, member, id)
  store.trash(edit tx, member, source)
}

fn list_trash(member: Member, edit tx: Tx, paging: Paging) -> Page<TrashView> {
  tx.page<TrashView>(items(member), "trashed_at desc, id desc", paging.page())
}

fn list_children(member: Member, edit tx: Tx, id: Int, paging: Paging) -> Page<TrashView> {
  folder = lookups.find_folder_in_trash(edit tx, member, id)
  item = row.required(
    tx.one<TrashView>("select * from {items(member)} item where id = {folder.item_id()}")
  )
  (page, path) = (entries.children(edit tx, member, id, paging), folder.path_in_item())
  Page {
    items: page.items.map(child => item.of_entry(child, "{path}/{child.name}")),
    next: page.next,
  }
}

// If its home has no room, the branch stays in the trash. It's never put somewhere else unasked.
fn restore(member: Member, edit tx: Tx, id: Int, to: Destination) -> View {
  source = lookups.find_in_trash(edit tx, member, id)
  folder = if to.parent_id is some(parent_id) {
    lookups.find_folder(edit tx, member, parent_id)
  } else {
    lookups.find_home(edit tx, member, source)
  }

  name = to.name else lookups.free_name(edit tx, member, folder, source.entry())
  store.restore(edit tx, member, source, folder, name)
  entries.show(member, edit tx, id)
}

fn purge(admin: Admin, edit tx: Tx, id: Int) {
  source = lookups.find_in_trash(edit tx, admin.member, id)
  store.purge(edit tx, admin, source)
}
