// How lists come a page at a time.
//
// Most lists are one query, which is given to `tx.page`. But only the server can tell which names
// match a search, or which shortcuts are broken, so those lists pick their ids into a Draft. Only
// `tx.page` can read an `after` or write a `next`, so they use it twice: to find where their
// candidates start, and then to make a page of the ids that were picked.
import sql { Row }
import server/db { Page, PageRequest, Tx }
import server/owned
import ./tree { max_entries }

// Reads a list's `after` and `limit` from the query string.
pub type Paging = owned.Wanted<100>

pub data Found is Row { id: Int }

pub fn of_ids(edit tx: Tx, rows: sql.Rows<Found>, wanted: PageRequest) -> Page<Int> {
  page = tx.page<Found>(rows, "id", wanted)
  Page { items: page.items.map(found => found.id), next: page.next }
}

// Every id from where a page starts, in order. The rows are a team's, so this limit cuts off none.
pub fn all_ids_after(edit tx: Tx, rows: sql.Rows<Found>, after: Text?) -> List<Int> {
  of_ids(edit tx, rows, PageRequest { after, limit: max_entries }).items
}

const max_batch_size = 5_000

// A page that's being picked from batches of candidates, which have to come by rising id.
pub type Draft { wanted: PageRequest, batch_size: Int, ids: List<Int> = [] }

pub fn Draft.new(wanted: PageRequest) -> Draft { Draft { wanted, batch_size: wanted.limit + 1 } }

// The first batch is enough if all of it is picked. They then double, in case few are.
pub fn Draft.next_batch_size(edit self) -> Int {
  replace(edit @batch_size, min(2 * @batch_size, max_batch_size))
}

pub fn Draft.pick(edit self, id: Int) { @ids.push(id) }

// It takes one more id than the page holds to know that there's a next page.
pub fn Draft.is_full(self) -> Bool { @ids.size > @wanted.limit }

pub fn Draft.finish(self, edit tx: Tx) -> Page<Int> {
  of_ids(edit tx, "select id from unnest({@ids}::bigint[]) as picked (id)", @wanted)
}
