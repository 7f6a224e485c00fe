// The routes that add entries, show them, and set their sizes and quotas.
import json { Json }
import sql { Row }
import server/db { Page, Tx }
import server/http { Created }
import server/row_ids { Id }
import server/verbs { Verbs }
import ./access { Admin, Entries, Login, Member }
import ./lookups
import ./names { Name }
import ./pages { Paging }
import ./store { NewEntry }
import ./tree { ByteCount, Entry, Excerpt, Kind, Place }

pub fn add_routes(edit router: http.Router<Login>) {
  router.change("POST /teams/:team/folders", add_folder)
  router.change("POST /teams/:team/files", add_file)
  router.query("GET /teams/:team/entries/:id", show)
  router.query("GET /teams/:team/entries/:id/children", list_children)
  router.change("PUT /teams/:team/entries/:id/size", resize)
  router.change("PUT /teams/:team/entries/:id/quota", set_quota)
  router.change("DELETE /teams/:team/entries/:id/quota", remove_quota)
}

// An entry as a client sees it. Fields that don't apply are left out.
pub data View is Json {
  id: Id<Entries>,
  kind: Kind,
  name: Text,
  path: Text,
  parent_id: Int?,
  size: Int?,
  usage: Int?,
  quota: Int?,
  target_id: Int?,
}

pub fn View.at(entry: Entry, path: Str) -> View {
  View {
    id: Id<Entries>(entry.id),
    kind: entry.kind,
    name: entry.name,
    path,
    parent_id: entry.parent_id,
    size: if entry.kind is :file { entry.bytes } else { none },
    usage: if entry.kind is :folder { entry.bytes } else { none },
    quota: entry.quota,
    target_id: entry.target_id,
  }
}

pub fn View.of(place: Place) -> View { View.at(place.entry(), place.path()) }

// Shows an entry that a report has found to be live.
pub fn View.of_live(excerpt: Excerpt, id: Int) -> View {
  View.of(excerpt.locate(id) else panic("the query only finds live entries"))
}

data NewFolder is Json { parent_id: Int, name: Name }

fn add_folder(member: Member, edit tx: Tx, new: NewFolder) -> Created<View> {
  folder = NewEntry { kind: :folder, name: new.name }
  Created(View.of(store.add(edit tx, member, new.parent_id, folder)))
}

data NewFile is Json { parent_id: Int, name: Name, size: ByteCount }

fn add_file(member: Member, edit tx: Tx, new: NewFile) -> Created<View> {
  file = NewEntry { kind: :file, name: new.name, bytes: new.size }
  Created(View.of(store.add(edit tx, member, new.parent_id, file)))
}

pub fn show(member: Member, edit tx: Tx, id: Int) -> View {
  View.of(lookups.find(edit tx, member, id))
}

data Child is Row { entry: Entry, name_key: Text }

// The folder may be live or in the trash.
pub fn children(edit tx: Tx, member: Member, folder_id: Int, paging: Paging) -> Page<Entry> {
  rows: sql.Rows<Child> = "select * from {member.entries()} where parent_id = {folder_id}"
  page = tx.page<Child>(rows, "name_key", paging.page())
  Page { items: page.items.map(child => child.entry), next: page.next }
}

fn list_children(member: Member, edit tx: Tx, id: Int, paging: Paging) -> Page<View> {
  folder = lookups.find_folder(edit tx, member, id)
  page = children(edit tx, member, folder.id(), paging)
  Page {
    items: page.items.map(child => View.at(child, folder.path_of_child(child.name))),
    next: page.next,
  }
}

data NewSize is Json { size: ByteCount }

fn resize(member: Member, edit tx: Tx, id: Int, new: NewSize) -> View {
  file = lookups.find_file(edit tx, member, id)
  store.resize(edit tx, member, file, new.size)
  show(member, edit tx, id)
}

data NewQuota is Json { quota: ByteCount }

fn set_quota(admin: Admin, edit tx: Tx, id: Int, new: NewQuota) -> View {
  change_quota(admin, edit tx, id, new.quota)
}

fn remove_quota(admin: Admin, edit tx: Tx, id: Int) -> View {
  change_quota(admin, edit tx, id, none)
}

fn change_quota(admin: Admin, edit tx: Tx, id: Int, quota: ByteCount?) -> View {
  folder = lookups.find_folder(edit tx, admin.member, id)
  store.set_quota(edit tx, admin, folder, quota)
  show(admin.member, edit tx, folder.id())
}
