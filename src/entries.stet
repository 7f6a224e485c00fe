// The routes that add entries and show them.
import json { Json }
import sql { Row }
import server/db { Page, Tx }
import server/http { Created }
import server/row_ids { Id }
import server/verbs { Verbs }
import ./access { Entries, Member }
import ./names { Name }
import ./store { NewEntry }
import ./teams { Paging }
import ./tree { Entry, Kind, Place }

pub fn add_routes(edit router: http.Router<Text>) {
  router.change("POST /teams/:team/folders", add_folder)
  router.query("GET /teams/:team/entries/:id", show)
  router.query("GET /teams/:team/entries/:id/children", list_children)
}

// An entry as a client sees it. Fields that don't apply are left out.
pub data View is Json { id: Id<Entries>, kind: Kind, name: Text, path: Text, parent_id: Int? }

pub fn View.at(entry: Entry, path: Str) -> View {
  View {
    id: Id<Entries>(entry.id),
    kind: entry.kind,
    name: entry.name,
    path,
    parent_id: entry.parent_id,
  }
}

pub fn View.of(place: Place) -> View { View.at(place.entry(), place.path()) }

data NewFolder is Json { parent_id: Int, name: Name }

fn add_folder(member: Member, edit tx: Tx, new: NewFolder) -> Created<View> {
  folder = NewEntry { kind: :folder, name: new.name }
  Created(View.of(store.add(edit tx, member, new.parent_id, folder)))
}

fn show(member: Member, edit tx: Tx, id: Int) -> View { View.of(store.find(edit tx, member, id)) }

data Child is Row { entry: Entry, name_key: Text }

fn list_children(member: Member, edit tx: Tx, id: Int, paging: Paging) -> Page<View> {
  folder = store.find_folder(edit tx, member, id)
  rows = member.entries().where("parent_id = {folder.id()}")
  page = tx.page<Child>(rows, "name_key", paging.page())
  Page {
    items: page.items.map(child => View.at(child.entry, folder.path_of_child(child.entry.name))),
    next: page.next,
  }
}
