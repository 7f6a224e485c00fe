// The route that searches the trash by name. The database narrows the trash down by the start of
// the text, and the server tries those names in order until the page is full.
import sql { Row }
import server/db { Page, PageRequest, Tx }
import server/http
import server/verbs { Verbs }
import ./access { Login, Member }
import ./names { Name }
import ./pages { Draft, Found, Paging }
import ./trash { TrashView }
import ./walks

pub fn add_routes(edit router: http.Router<Login>) {
  router.with(http.Options { cpu: 1s }, group => {
    group.query("GET /teams/:team/trash/search", search)
  })
}

data Search is http.Query { name: Name }

// Paths are worked out only for the page, since each can take 25 KB.
fn search(member: Member, edit tx: Tx, wanted: Search, paging: Paging) -> Page<TrashView> {
  page = page_of_matches(edit tx, member, names.key(wanted.name), paging.page())
  excerpt = walks.enclosing(edit tx, member, page.items)
  places = page.items.map(
    id => excerpt.locate_in_trash(id) else panic("the query only finds trashed entries")
  )
  items = trash.find_items(edit tx, member, places.map(place => place.item_id()))
  Page {
    items: places.map(
      place => items[place.item_id()].of_entry(place.entry(), place.path_in_item())
    ),
    next: page.next,
  }
}

data Named is Row { id: Int, name: Text, name_key: Text }

// Finding any candidates takes a walk of the whole trash, so this gets all their ids at once.
fn page_of_matches(edit tx: Tx, member: Member, key: Str, wanted: PageRequest) -> Page<Int> {
  ids = pages.all_ids_after(edit tx, candidates(member, key), wanted.after)
  var draft = Draft(wanted), tried = 0
  while tried < ids.size and not draft.is_full() {
    batch = ids[tried..].first_items(draft.next_batch_size())
    for named in tx.all<Named>("select * from {member.entries()} where id = any({batch})") {
      if names.has_match(named.name, named.name_key, key) { draft.pick(named.id) }
    }

    tried += batch.size
  }

  draft.finish(edit tx)
}

// Postgres takes time for a text's length times a name's, so it only looks for this much of one.
const start_bytes = 16

// This walks down from every item, so it reads all of the trash and nothing that's live.
fn candidates(member: Member, key: Str) -> sql.Rows<Found> {
  """
    with recursive trashed as (
      select id, kind, name_key from {member.entries()} where trashed_at is not null
      union all
      select child.id, child.kind, child.name_key from trashed,
        lateral (select * from {member.entries()} where entry.parent_id = trashed.id offset 0) child
      where trashed.kind = 'folder')
    select id from trashed where strpos(name_key, {key.first_bytes(start_bytes)}) > 0
    """
}
