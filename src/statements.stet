// The routes that issue and show storage statements.
import error
import format
import json { Json }
import sql { Row }
import server/db { Page, Tx }
import server/http { Created }
import server/row
import server/verbs { Verbs }
import ./access { Certifier, Viewer }
import ./balance { Balance }
import ./certify { Figures, NetStored }
import ./gas { Mass }
import ./inputs { Paging }
import ./replay { Position }
import ./site

pub fn add_routes(edit router: http.Router<Text>) {
  router.query("GET /statements", list_statements)
  router.query("GET /statements/:id", show_statement)
  router.change("POST /statements", issue)
}

// It's shown from its own row alone, so nothing that happens to the books can change it.
data Statement is Json {
  id: Int,
  customer_id: Int,
  from: Moment?,  // The first statement has none.
  until: Moment,
  injected_co2_kg: Mass,  // This and the emissions are totals, up to the end of the period.
  emissions_kg: Mass,
  figures: format.Flat<Figures>,
  issued_by: Int,
  issued_at: Moment,
}

Statement is Row {
  from as "starts_at"
  until as "ends_at"
}

data Filter is http.Query { customer_id: Int? = none }

fn list_statements(viewer: Viewer, edit tx: Tx, filter: Filter, paging: Paging) -> Page<Statement> {
  var rows = access.statements(viewer)
  if filter.customer_id is some(id) { rows = rows.where("customer_id = {id}") }
  tx.page<Statement>(rows, "id", paging.page())
}

fn show_statement(viewer: Viewer, edit tx: Tx, id: Int) -> Statement {
  error.found(tx.find<Statement>(access.statements(viewer), id))
}

data NewStatement is Json { customer_id: Int, until: Moment? = none }

fn issue(certifier: Certifier, edit tx: Tx, new: NewStatement) -> Created<Statement> {
  customer_id = new.customer_id
  site.check_customer(edit tx, certifier.staff, customer_id)
  lock = access.lock_books(edit tx, certifier.staff)
  statements = access.statements_to_issue(certifier, lock)

  now = Clock.now()
  until = new.until else now
  if until > now { fail inputs.invalid("until", "is in the future") }

  last = tx.one<Statement>(
    "select * from {statements} where customer_id = {customer_id} order by ends_at desc limit 1"
  )
  from = last?.until
  if from is some(covered) and until <= covered {
    fail error.conflict("this customer has statements until {covered}", code: "already_issued")
  }

  at_start =
    balance_before(edit tx, customer_id, from.map(at => replay.start_of(at)) else replay.beginning)
  at_end = balance_before(edit tx, customer_id, replay.start_of(until))
  latest = balance_before(edit tx, customer_id, replay.the_end)
  figures = certify.figures(
    NetStored {
      at_start: at_start.net_stored_kg,
      at_end: at_end.net_stored_kg,
      now: latest.net_stored_kg,
    },
    last?.figures.value.certified_total_kg else 0,
  )

  Created(row.required(tx.execute_one<Statement>("""
    insert into {statements}
      (customer_id, starts_at, ends_at, injected_co2_kg, emissions_kg, net_stored_kg,
        stored_in_period_kg, adjustment_kg, withheld_kg, certified_kg, certified_total_kg,
        excess_kg, issued_by, issued_at)
    values ({customer_id}, {from}, {until}, {at_end.injected.co2}, {at_end.emissions_kg},
      {figures.net_stored_kg}, {figures.stored_in_period_kg}, {figures.adjustment_kg},
      {figures.withheld_kg}, {figures.certified_kg}, {figures.certified_total_kg},
      {figures.excess_kg}, {access.account_id(certifier.staff)}, {now})
    returning *
    """)))
}

fn balance_before(edit tx: Tx, customer_id: Int, end: Position) -> Balance {
  balance.of_customer(replay.books_before(edit tx, end), customer_id)
}

// Returns what a customer's statements certify, for the periods that ended no later than `until`.
pub fn certified_total(edit tx: Tx, viewer: Viewer, customer_id: Int, until: Moment) -> Mass {
  row.required(tx.one<Mass>("""
    select coalesce(sum(certified_kg), 0) from {access.statements(viewer)}
    where customer_id = {customer_id} and ends_at <= {until}
    """))
}
