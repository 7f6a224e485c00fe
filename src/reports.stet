// What owners can ask: what is filling a quota, and which shortcuts lead nowhere.
import json { Json }
import sql { Row }
import server/db { Page, PageRequest, Tx }
import server/http
import server/verbs { Verbs }
import ./access { Login, Member, Owner }
import ./entries { View }
import ./pages { Draft, Found, Paging }
import ./quotas
import ./store
import ./survey { Links, Survey }
import ./tree { Entry, Excerpt, Place }

pub fn add_routes(edit router: http.Router<Login>) {
  router.query("GET /teams/:team/entries/:id/usage", explain_usage)

  // The chains of one page's shortcuts may pass through all of a team's entries.
  router.with(http.Options { cpu: 1s }, group => {
    group.query("GET /teams/:team/broken-shortcuts", list_broken_shortcuts)
  })
}

fn live_view(excerpt: Excerpt, id: Int) -> View {
  View.of(excerpt.locate(id) else panic("the query only finds live entries"))
}

// ## What is filling a quota

type ListSize = Int where 1 <= it <= 100
data Top is http.Query { limit: ListSize = 20 }

// `room` is how many more bytes the folder can take. `limited_by` is the folder whose quota decides
// that, which may be an enclosing one, and is left out if no quota does.
data Usage is Json {
  folder: View,
  room: Int,
  limited_by: View?,
  largest_children: List<View>,
  largest_files: List<View>,
}

fn explain_usage(owner: Owner, edit tx: Tx, id: Int, top: Top) -> Usage {
  member = owner.member
  folder = store.find_folder(edit tx, member, id)
  children = tx.all<Entry>("""
    select * from {member.entries()} where parent_id = {folder.id()} and bytes > 0
    order by bytes desc, id limit {top.limit}
    """)
  file_ids = tx.all<Int>("""
    select id from {store.branch(member, folder.id())} branch where kind = 'file' and bytes > 0
    order by bytes desc, id limit {top.limit}
    """)

  tightest = quotas.tightest(folder.lineage)
  excerpt = store.around(edit tx, member, file_ids + [tightest.id])
  Usage {
    folder: View.of(folder),
    room: quotas.room_in(tightest),
    limited_by: if tightest.quota is none { none } else { live_view(excerpt, tightest.id) },
    largest_children: children.map(child => View.at(child, folder.path_of_child(child.name))),
    largest_files: file_ids.map(file_id => live_view(excerpt, file_id)),
  }
}

// ## Which shortcuts lead nowhere

// A restore can mend a shortcut whose dead end is trashed. If it's purged, only a new target can.
type Reason = trashed | purged

// `dead_end_id` is the first entry on its way that isn't live, which may be another shortcut.
data Broken is Json { shortcut: View, dead_end_id: Int, reason: Reason }

// The live shortcuts that lead, in any number of hops, to something that isn't live. This uses
// `except` and `intersect`, since Postgres might make a nested loop of a join between the two sets.
fn all_broken(member: Member, root: Place) -> sql.Rows<Found> {
  """
    with recursive live as (
      select id, target_id from {store.branch(member, root.id())} branch where kind <> 'file'),
    nowhere (id) as (
      (select target_id from live where target_id is not null except select id from live)
      union
      select next.id from nowhere,
        lateral (select id from {member.entries()} where entry.target_id = nowhere.id offset 0) next)
    select id from live intersect select id from nowhere
    """
}

const max_trashed_seen = 5_000

// This takes the team's shortcuts in order from where the page starts, so all the pages together
// read each about once. But if very many are in the trash, it's quicker to walk the live tree,
// which leaves those out.
fn page_of_broken(edit tx: Tx, member: Member, wanted: PageRequest) -> Page<Int> {
  var draft = Draft(wanted), survey = Survey(), after = wanted.after, trashed_seen = 0
  while trashed_seen < max_trashed_seen {
    next = PageRequest { after, limit: draft.next_batch_size() }
    batch = tx.page<Links>(store.all_shortcuts(member), "id", next)
    store.add_to_survey(edit tx, member, edit survey, batch.items)
    for shortcut in batch.items {
      match survey.state_of(shortcut.id) {
        :broken => draft.pick(shortcut.id)
        :not_live => trashed_seen += 1
        :sound => {}
      }
    }

    if draft.is_full() or batch.next is none { return draft.finish(edit tx) }
    after = batch.next
  }

  pages.of_ids(edit tx, all_broken(member, store.find_root(edit tx, member)), wanted)
}

fn list_broken_shortcuts(owner: Owner, edit tx: Tx, paging: Paging) -> Page<Broken> {
  page = page_of_broken(edit tx, owner.member, paging.page())
  excerpt = store.around(edit tx, owner.member, page.items)
  Page { items: page.items.map(id => diagnose(excerpt, id)), next: page.next }
}

fn diagnose(excerpt: Excerpt, id: Int) -> Broken {
  :dead_end(dead_end_id) = excerpt.follow(id) else panic("the query only finds broken shortcuts")
  Broken {
    shortcut: live_view(excerpt, id),
    dead_end_id,
    reason: if excerpt.entries.has(dead_end_id) { :trashed } else { :purged },
  }
}
