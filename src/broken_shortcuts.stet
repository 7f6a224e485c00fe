// The report that tells an owner which shortcuts lead nowhere.
//
// It judges a shortcut in three ways, which have to agree.
// - A Survey picks out a page from thousands. They share most of their folders and targets, so it
//   judges each entry once, where Excerpt.follow would do so again for every shortcut.
// - `all_broken` takes over if very many are in the trash, since a survey has to read all of those.
//   It isn't the usual way, because it walks the whole live tree for every page.
// - Those two only say which are broken. For the few on the page, `diagnose` then finds the dead
//   end, by the proved Excerpt.follow.
import json { Json }
import sql { Row }
import server/db { Page, PageRequest, Tx }
import server/http
import server/verbs { Verbs }
import ./access { Login, Member, Owner }
import ./entries { View }
import ./lookups
import ./pages { Draft, Found, Paging }
import ./tree { Excerpt, Place }
import ./walks

pub fn add_routes(edit router: http.Router<Login>) {
  // The chains of one page's shortcuts may pass through all of a team's entries.
  router.with(http.Options { cpu: 1s }, group => {
    group.query("GET /teams/:team/broken-shortcuts", list_broken_shortcuts)
  })
}

// A restore can mend a shortcut whose dead end is trashed. If it's purged, only a new target can.
type Reason = trashed | purged

// `dead_end_id` is the first entry on its way that isn't live, which may be another shortcut.
data Broken is Json { shortcut: View, dead_end_id: Int, reason: Reason }

fn list_broken_shortcuts(owner: Owner, edit tx: Tx, paging: Paging) -> Page<Broken> {
  page = page_of_broken(edit tx, owner.member, paging.page())
  excerpt = walks.around(edit tx, owner.member, page.items)
  Page { items: page.items.map(id => diagnose(excerpt, id)), next: page.next }
}

fn diagnose(excerpt: Excerpt, id: Int) -> Broken {
  :dead_end(dead_end_id) = excerpt.follow(id) else panic("the query only finds broken shortcuts")
  Broken {
    shortcut: View.of_live(excerpt, id),
    dead_end_id,
    reason: if excerpt.entries.has(dead_end_id) { :trashed } else { :purged },
  }
}

// ## Picking a page

const max_trashed_seen = 5_000

// This takes the team's shortcuts in order from where the page starts, so all the pages together
// read each about once.
fn page_of_broken(edit tx: Tx, member: Member, wanted: PageRequest) -> Page<Int> {
  var draft = Draft(wanted), survey = Survey {}, after = wanted.after, trashed_seen = 0
  while trashed_seen < max_trashed_seen {
    next = PageRequest { after, limit: draft.next_batch_size() }
    batch = tx.page<Links>(all_shortcuts(member), "id", next)
    survey.load(edit tx, member, batch.items)
    for shortcut in batch.items {
      match survey.state_of(shortcut.id) {
        :broken => draft.pick(shortcut.id)
        :not_live => trashed_seen += 1
        :sound => {}
      }
    }

    if draft.is_full() or batch.next is none { return draft.finish(edit tx) }
    after = batch.next
  }

  pages.of_ids(edit tx, all_broken(member, lookups.find_root(edit tx, member)), wanted)
}

fn all_shortcuts(member: Member) -> sql.Rows<Links> {
  "select *, trashed_at is not null as is_trashed from {member.entries()} where kind = 'shortcut'"
}

// The live shortcuts that lead, in any number of hops, to something that isn't live.
fn all_broken(member: Member, root: Place) -> sql.Rows<Found> {
  """
    with recursive live as (
      select id, target_id from {walks.branch(member, root.id())} branch where kind <> 'file'),
    nowhere (id) as (
      (select target_id from live where target_id is not null except select id from live)
      union
      select next.id from nowhere,
        lateral (select id from {member.entries()} where entry.target_id = nowhere.id offset 0) next)
    select id from live intersect select id from nowhere
    """
}

// ## The survey

// The parts of an entry that say whether it's live, and where it leads.
data Links is Row { id: Int, parent_id: Int?, target_id: Int?, is_trashed: Bool }

// Whatever is live and isn't a shortcut is sound.
type State = not_live | broken | sound

// Some of a team's entries. Before one is judged, all that encloses it or that it leads to has to
// have been added, unless that's been purged.
type Survey { entries: Map<Int, Links> = Map(), states: Map<Int, State> = Map() }

// Adds these entries, with all that encloses them or that they lead to. It loads a step at a time,
// so as to leave out what the survey already has.
fn Survey.load(edit self, edit tx: Tx, member: Member, added: [Links]) {
  var missing = @add(added)
  while not missing.is_empty() {
    missing = @add(tx.all<Links>("""
      select *, trashed_at is not null as is_trashed from {member.entries()} where id = any({missing})
      """))
  }
}

// Returns the ids that these refer to, and that it doesn't have.
fn Survey.add(edit self, added: [Links]) -> List<Int> {
  for links in added { @entries[links.id] = links }

  var missing = Set<Int>()
  for links in added {
    for next in [links.parent_id, links.target_id] {
      if next is some(id) and not @entries.has(id) { missing.add(id) }
    }
  }

  missing.keys()
}

// allow(may-not-terminate): the database allows no loop, and at most 40 hops and then 100 levels.
fn Survey.state_of(edit self, id: Int) -> State {
  if @states.get(id) is some(known) { return known }
  Links { parent_id, target_id, is_trashed, .. } = @entries.get(id) else return :not_live

  state: State = if is_trashed or (parent_id is some(parent) and @state_of(parent) is :not_live) {
    :not_live
  } else if target_id is some(target) and @state_of(target) is not :sound {
    :broken
  } else {
    :sound
  }

  @states[id] = state
  state
}
