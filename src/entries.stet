// The routes that list, make and void entries. Stocktakes have routes of their own.
import json { Json }
import server/db { Page, Tx }
import server/http { Created, Staff }
import ./access { Bearer, Monitor, Operator }
import ./entry { Amount, Entry, Facts, Kind, Note }
import ./gas { Purity }
import ./inputs { Paging, Reason, Time }
import ./journal
import ./listing { Listed }
import ./routes { Routes }
import ./site

pub fn add_routes(edit routes: any Routes of Bearer) {
  routes.add_read("GET /entries", list_entries)
  routes.add_write("POST /deliveries", add_delivery)
  routes.add_write("POST /transfers", add_transfer)
  routes.add_write("POST /injections", add_injection)
  routes.add_write("POST /vents", add_vent)
  routes.add_write("POST /emissions", add_emission)
  routes.add_write("POST /entries/:id/void", void_entry)
}

data Filter is http.Query {
  kind: Kind? = none,
  meter_id: Int? = none,
  from: Moment? = none,
  until: Moment? = none,
}

fn list_entries(
  viewer: access.Viewer,
  edit tx: Tx,
  filter: Filter,
  paging: Paging,
) -> Page<Listed> {
  var rows = access.entries(viewer)
  if filter.kind is some(kind) { rows = rows.where("kind = {kind}") }
  if filter.meter_id is some(id) { rows = rows.where("meter_id = {id}") }
  listing.page(edit tx, rows, filter.from, filter.until, paging)
}

data NewDelivery is Json {
  at: Time,
  kg: Amount,
  purity: Purity,
  meter_id: Int,
  customer_id: Int,
  to_id: Int,
  note: Note? = none,
}

fn add_delivery(operator: Operator, edit tx: Tx, new: NewDelivery) -> Created<Entry> {
  NewDelivery { at, kg, purity, meter_id, customer_id, to_id, note } = new
  site.check_customer(edit tx, operator.staff, customer_id)
  site.check_kind(edit tx, operator.staff, "to_id", to_id, :tank)
  facts = Facts { kind: :delivery, at, kg, purity, meter_id, customer_id, to_id, note }
  Created(journal.enter(edit tx, access.lock_books(edit tx, operator.staff), facts))
}

data Options is http.Query { allow_shortfall: Bool = false }

data NewFlow is Json {
  at: Time,
  kg: Amount,
  meter_id: Int,
  from_id: Int,
  to_id: Int,
  note: Note? = none,
}

fn add_transfer(operator: Operator, edit tx: Tx, new: NewFlow, options: Options) -> Created<Entry> {
  NewFlow { at, kg, meter_id, from_id, to_id, note } = new
  site.check_kind(edit tx, operator.staff, "from_id", from_id, :tank)
  site.check_kind(edit tx, operator.staff, "to_id", to_id, :tank)
  if from_id == to_id {
    fail inputs.invalid("to_id", "is the tank that the gas leaves")
  }

  facts = Facts { kind: :transfer, at, kg, meter_id, from_id, to_id, note }
  lock = access.lock_books(edit tx, operator.staff)
  Created(journal.enter(edit tx, lock, facts, insists: options.allow_shortfall))
}

fn add_injection(
  operator: Operator,
  edit tx: Tx,
  new: NewFlow,
  options: Options,
) -> Created<Entry> {
  NewFlow { at, kg, meter_id, from_id, to_id, note } = new
  site.check_kind(edit tx, operator.staff, "from_id", from_id, :tank)
  site.check_kind(edit tx, operator.staff, "to_id", to_id, :well)
  facts = Facts { kind: :injection, at, kg, meter_id, from_id, to_id, note }
  lock = access.lock_books(edit tx, operator.staff)
  Created(journal.enter(edit tx, lock, facts, insists: options.allow_shortfall))
}

// A vent that was estimated has no meter.
data NewVent is Json {
  at: Time,
  kg: Amount,
  meter_id: Int? = none,
  from_id: Int,
  note: Note? = none,
}

fn add_vent(operator: Operator, edit tx: Tx, new: NewVent, options: Options) -> Created<Entry> {
  NewVent { at, kg, meter_id, from_id, note } = new
  kind: Kind = match site.kind_of(edit tx, operator.staff, from_id) {
    some(:tank) => :vent
    some(:well) => :leak
    none => fail inputs.invalid("from_id", "isn't a tank or a well")
  }

  facts = Facts { kind, at, kg, meter_id, from_id, note }
  lock = access.lock_books(edit tx, operator.staff)
  Created(journal.enter(edit tx, lock, facts, insists: options.allow_shortfall))
}

data NewEmission is Json { at: Time, kg: Amount, note: Note? = none }

fn add_emission(monitor: Monitor, edit tx: Tx, new: NewEmission) -> Created<Entry> {
  facts = Facts { kind: :emission, at: new.at, kg: new.kg, note: new.note }
  Created(journal.enter(edit tx, access.lock_books(edit tx, monitor.staff), facts))
}

data Voiding is Json { reason: Reason }

fn void_entry(staff: Staff<Bearer>, edit tx: Tx, id: Int, voiding: Voiding) -> Entry {
  journal.void(edit tx, staff, id, voiding.reason)
}
