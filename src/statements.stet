// The routes that issue and show storage statements.
import error
import format
import json { Json }
import sql { Row }
import server/db { Page, Tx }
import server/http { Created }
import server/row
import ./access { Bearer, BooksLock, Certifier, Viewer }
import ./balance { Balance }
import ./certify { Figures, NetStored }
import ./gas { Mass }
import ./inputs { Paging, Time }
import ./replay { Position }
import ./routes { Routes }
import ./site

pub fn add_routes(edit routes: any Routes of Bearer) {
  routes.add_read("GET /statements", list_statements)
  routes.add_read("GET /statements/:id", show_statement)
  routes.add_write("POST /statements", issue)
}

// It's shown from its own row alone, so nothing that happens to the books can change it.
data Statement is Json {
  id: Int,
  customer_id: Int,
  from: Moment?,  // The first statement has none.
  until: Moment,

  // These five are totals, up to the end of the period. Earlier builds didn't save the optional
  // ones, so their statements are still shown without them.
  received_co2_kg: Mass?,
  in_tanks_co2_kg: Mass?,
  injected_co2_kg: Mass,
  lost_co2_kg: Mass?,
  emissions_kg: Mass,

  figures: format.Flat<Figures>,
  issued_by: Int,
  issued_at: Moment,
}

Statement is Row {
  from as "starts_at"
  until as "ends_at"
}

data Filter is http.Query { customer_id: Int? = none }

fn list_statements(viewer: Viewer, edit tx: Tx, filter: Filter, paging: Paging) -> Page<Statement> {
  var rows = access.statements(viewer)
  if filter.customer_id is some(id) { rows = rows.where("customer_id = {id}") }
  tx.page<Statement>(rows, "id", paging.page())
}

fn show_statement(viewer: Viewer, edit tx: Tx, id: Int) -> Statement {
  error.found(tx.find<Statement>(access.statements(viewer), id))
}

data NewStatement is Json { customer_id: Int, until: Time? = none }

// A statement that has been worked out, and not yet saved.
pub data Draft {
  customer_id: Int,
  from: Moment?,
  until: Moment,
  received_co2_kg: Mass,
  in_tanks_co2_kg: Mass,
  injected_co2_kg: Mass,
  lost_co2_kg: Mass,
  emissions_kg: Mass,
  figures: Figures,
  issued_at: Moment,
}

fn issue(certifier: Certifier, edit tx: Tx, new: NewStatement) -> Created<Statement> {
  claim before save(_, _, _, draft) {
    draft.customer_id == new.customer_id and draft.until == (new.until else draft.issued_at)
  }

  // Otherwise a correction could come between reading the books and saving the statement.
  claim before replay.books_before(_, _) { access.lock_books returned _ }

  customer_id = new.customer_id
  site.check_customer(edit tx, certifier.staff, customer_id)
  lock = access.lock_books(edit tx, certifier.staff)

  now = Clock.now()
  until = new.until else now
  if until > now { fail inputs.invalid("until", "is in the future") }

  last = last_statement(edit tx, lock, customer_id)
  from = last?.until
  if from is some(covered) and until <= covered {
    fail error.conflict("this customer has statements until {covered}", code: "already_issued")
  }

  at_start =
    balance_before(edit tx, customer_id, from.map(at => replay.start_of(at)) else replay.beginning)
  at_end = balance_before(edit tx, customer_id, replay.start_of(until))
  latest = balance_before(edit tx, customer_id, replay.the_end)
  figures = certify.figures(
    NetStored {
      at_start: at_start.net_stored_kg,
      at_end: at_end.net_stored_kg,
      now: latest.net_stored_kg,
    },
    latest.hold_kg,
    last?.figures.value.certified_total_kg else 0,
  )

  Created(save(edit tx, certifier, lock, Draft {
    customer_id,
    from,
    until,
    received_co2_kg: at_end.received.co2,
    in_tanks_co2_kg: at_end.in_tanks.co2,
    injected_co2_kg: at_end.injected.co2,
    lost_co2_kg: at_end.lost.co2,
    emissions_kg: at_end.emissions_kg,
    figures,
    issued_at: now,
  }))
}

fn last_statement(edit tx: Tx, lock: BooksLock, customer_id: Int) -> Statement? {
  tx.one<Statement>("""
    select * from {access.all_statements(lock)} where customer_id = {customer_id}
    order by ends_at desc limit 1
    """)
}

fn balance_before(edit tx: Tx, customer_id: Int, end: Position) -> Balance {
  claim if succeeds {
    any replay.books_before(_, asked) returned books {
      asked == end and result == balance.of_customer(books, customer_id)
    }
  }

  balance.of_customer(replay.books_before(edit tx, end), customer_id)
}

// main.stet has the rules that every call of this has to keep.
fn save(edit tx: Tx, certifier: Certifier, lock: BooksLock, draft: Draft) -> Statement {
  claim if succeeds { access.hold_token returned _ }

  Draft { customer_id, from, until, emissions_kg, figures, issued_at, .. } = draft
  Draft { received_co2_kg, in_tanks_co2_kg, injected_co2_kg, lost_co2_kg, .. } = draft
  access.hold_token(edit tx, certifier.staff)
  row.required(tx.execute_one<Statement>("""
    insert into {access.statements_to_issue(certifier, lock)}
      (customer_id, starts_at, ends_at, received_co2_kg, in_tanks_co2_kg, injected_co2_kg,
        lost_co2_kg, emissions_kg, net_stored_kg, stored_in_period_kg, adjustment_kg, withheld_kg,
        certified_kg, certified_total_kg, excess_kg, issued_by, issued_at)
    values ({customer_id}, {from}, {until}, {received_co2_kg}, {in_tanks_co2_kg},
      {injected_co2_kg}, {lost_co2_kg}, {emissions_kg},
      {figures.net_stored_kg}, {figures.stored_in_period_kg}, {figures.adjustment_kg},
      {figures.withheld_kg}, {figures.certified_kg}, {figures.certified_total_kg},
      {figures.excess_kg}, {certifier.staff.id.account_id}, {issued_at})
    returning *
    """))
}

// Whether a draft carries on from its customer's last statement, in both its period and its total.
pub spec fn follows_the_last(draft: Draft) -> Bool {
  any last_statement(_, _, customer_id) returned found {
    customer_id == draft.customer_id
      and draft.from == found?.until
      and draft.figures.certified_total_kg
        == (found?.figures.value.certified_total_kg else 0) + draft.figures.certified_kg
  }
}

// Whether a draft shows its customer's balance at its period's end, and how far that rose in it.
pub spec fn agrees_with_the_books(draft: Draft) -> Bool {
  Figures { net_stored_kg, stored_in_period_kg, .. } = draft.figures
  start = if draft.from is some(from) { replay.start_of(from) } else { replay.beginning }
  shows_the_end = any balance_before(_, customer_id, end) returned found {
    customer_id == draft.customer_id
      and end == replay.start_of(draft.until)
      and found.net_stored_kg == net_stored_kg
      and found.received.co2 == draft.received_co2_kg
      and found.in_tanks.co2 == draft.in_tanks_co2_kg
      and found.injected.co2 == draft.injected_co2_kg
      and found.lost.co2 == draft.lost_co2_kg
      and found.emissions_kg == draft.emissions_kg
  }

  shows_the_rise = any balance_before(_, customer_id, end) returned found {
    customer_id == draft.customer_id
      and end == start
      and found.net_stored_kg + stored_in_period_kg == net_stored_kg
  }

  shows_the_end and shows_the_rise
}

// Whether an auditor who adds up a draft's figures finds every gram of the CO2 that was received.
pub spec fn accounts_for_all_co2(draft: Draft) -> Bool {
  draft.received_co2_kg == draft.in_tanks_co2_kg + draft.injected_co2_kg + draft.lost_co2_kg
}

// Whether a draft takes the total up to the lower of its customer's net amounts, at its period's
// end and now, less its hold now. If the total is already higher, it has to certify nothing, and
// show an excess that the hold is no part of.
pub spec fn certifies_what_is_stored(draft: Draft) -> Bool {
  Figures { net_stored_kg, withheld_kg, certified_kg, certified_total_kg, excess_kg, .. } =
    draft.figures
  any balance_before(_, customer_id, end) returned now {
    stored = min(net_stored_kg, now.net_stored_kg)
    certified_before = certified_total_kg - certified_kg
    allowed = stored - min(now.hold_kg, max(stored - certified_before, 0))
    customer_id == draft.customer_id
      and end == replay.the_end
      and net_stored_kg - withheld_kg == allowed
      and certified_total_kg - excess_kg == allowed
      and (certified_kg == 0 or excess_kg == 0)
  }
}

// Returns what a customer's statements certify, for the periods that ended no later than `until`.
pub fn certified_total(edit tx: Tx, viewer: Viewer, customer_id: Int, until: Moment) -> Mass {
  row.required(tx.one<Mass>("""
    select coalesce(sum(certified_kg), 0) from {access.statements(viewer)}
    where customer_id = {customer_id} and ends_at <= {until}
    """))
}
