// The routes by which the monitoring team checks the books against the tanks' measured stock.
import format
import json { Json }
import server/db { Page, Tx }
import server/http { Created, Staff }
import ./access { Bearer, Monitor }
import ./entry { Amount, Entry, Facts, Note }
import ./inputs { Paging, Time }
import ./journal
import ./listing
import ./replay
import ./routes { Routes }
import ./site
import ./stock { Finding }

pub fn add_routes(edit routes: any Routes of Bearer) {
  routes.add_read("GET /stocktakes", list_stocktakes)
  routes.add_write("POST /stocktakes", add_stocktake)
}

// A finding is never saved, since a late entry, a void or a correction can change it.
data Stocktake is Json { saved: format.Flat<Entry>, finding: format.Flat<Finding> }

data Filter is http.Query { from_id: Int? = none, from: Moment? = none, until: Moment? = none }

fn list_stocktakes(
  staff: Staff<Bearer>,
  edit tx: Tx,
  filter: Filter,
  paging: Paging,
) -> Page<Stocktake> {
  var rows = access.all_entries(staff).where("kind = 'stocktake' and voided_at is null")
  if filter.from_id is some(id) { rows = rows.where("from_id = {id}") }
  page = listing.page(edit tx, rows, filter.from, filter.until, paging)
  Page {
    items: page.items.map(listed => with_finding(edit tx, listed.saved.value)),
    next: page.next,
  }
}

data NewStocktake is Json {
  at: Time,
  kg: Amount,
  tolerance_kg: Amount = 0,
  meter_id: Int,
  from_id: Int,
  note: Note? = none,
}

// This is never refused for leaving a shortfall, or gas that's known to be gone could be certified.
fn add_stocktake(monitor: Monitor, edit tx: Tx, new: NewStocktake) -> Created<Stocktake> {
  NewStocktake { at, kg, tolerance_kg, meter_id, from_id, note } = new
  site.check_kind(edit tx, monitor.staff, "from_id", from_id, :tank)
  facts = Facts { kind: :stocktake, at, kg, tolerance_kg, meter_id, from_id, note }
  added = journal.enter(edit tx, access.lock_books(edit tx, monitor.staff), facts)
  Created(with_finding(edit tx, added))
}

// Takes the entry of a stocktake that isn't void.
fn with_finding(edit tx: Tx, saved: Entry) -> Stocktake {
  :stocktake(tank_id, measured, tolerance) =
    replay.event_of(edit tx, saved.facts.value) else panic("that entry is a stocktake")
  books = replay.books_before(edit tx, replay.position_of(saved))
  Stocktake {
    saved: format.Flat(saved),
    finding: format.Flat(books.finding_of(tank_id, measured, tolerance)),
  }
}
