// The routes by which operators and the monitoring team make entries.
import error
import format
import json { Json }
import sql { Row }
import server/db { Page, Tx }
import server/http { Created, Staff }
import server/row
import server/verbs { Verbs }
import ./access { Bearer, BooksLock, Monitor, Operator }
import ./entry { Amount, Entry, Facts, Kind, Note }
import ./gas { Mass, Purity }
import ./inputs { Paging, Reason, Time }
import ./replay
import ./site { EquipmentKind }

pub fn add_routes(edit router: http.Router<Bearer>) {
  router.query("GET /entries", list_entries)
  router.change("POST /deliveries", add_delivery)
  router.change("POST /transfers", add_transfer)
  router.change("POST /injections", add_injection)
  router.change("POST /vents", add_vent)
  router.change("POST /emissions", add_emission)
  router.change("POST /entries/:id/void", void_entry)
}

pub data Filter is http.Query {
  kind: Kind? = none,
  meter_id: Int? = none,
  from: Moment? = none,
  until: Moment? = none,
}

// A page is sorted by its rows' fields, so this adds the slot, which isn't sent.
pub data Listed is Row { saved: format.Flat<Entry>, slot: Int = 0 }
Listed is Json { skip slot }

fn list_entries(
  viewer: access.Viewer,
  edit tx: Tx,
  filter: Filter,
  paging: Paging,
) -> Page<Listed> {
  var rows = access.entries(viewer)
  if filter.kind is some(kind) { rows = rows.where("kind = {kind}") }
  if filter.meter_id is some(id) { rows = rows.where("meter_id = {id}") }
  page(edit tx, rows, filter.from, filter.until, paging)
}

// Returns a page of the entries in a period, in the order of counting.
pub fn page(
  edit tx: Tx,
  take entries: sql.Rows<access.Entries>,
  from: Moment?,
  until: Moment?,
  paging: Paging,
) -> Page<Listed> {
  var rows = entries
  if from is some(start) { rows = rows.where("at >= {start}") }
  if until is some(end) { rows = rows.where("at < {end}") }
  listed: sql.Rows<Listed> = "select *, {entry.slot} as slot from {rows}"
  tx.page<Listed>(listed, "at, slot, id", paging.page())
}

data NewDelivery is Json {
  at: Time,
  kg: Amount,
  purity: Purity,
  meter_id: Int,
  customer_id: Int,
  to_id: Int,
  note: Note? = none,
}

fn add_delivery(operator: Operator, edit tx: Tx, new: NewDelivery) -> Created<Entry> {
  NewDelivery { at, kg, purity, meter_id, customer_id, to_id, note } = new
  site.check_customer(edit tx, operator.staff, customer_id)
  check_kind(edit tx, operator.staff, "to_id", to_id, :tank)
  facts = Facts { kind: :delivery, at, kg, purity, meter_id, customer_id, to_id, note }
  Created(enter(edit tx, access.lock_books(edit tx, operator.staff), facts))
}

pub data Options is http.Query { allow_shortfall: Bool = false }

data NewFlow is Json {
  at: Time,
  kg: Amount,
  meter_id: Int,
  from_id: Int,
  to_id: Int,
  note: Note? = none,
}

fn add_transfer(operator: Operator, edit tx: Tx, new: NewFlow, options: Options) -> Created<Entry> {
  NewFlow { at, kg, meter_id, from_id, to_id, note } = new
  check_kind(edit tx, operator.staff, "from_id", from_id, :tank)
  check_kind(edit tx, operator.staff, "to_id", to_id, :tank)
  if from_id == to_id {
    fail inputs.invalid("to_id", "is the tank that the gas leaves")
  }

  facts = Facts { kind: :transfer, at, kg, meter_id, from_id, to_id, note }
  Created(enter(edit tx, access.lock_books(edit tx, operator.staff), facts, options))
}

fn add_injection(
  operator: Operator,
  edit tx: Tx,
  new: NewFlow,
  options: Options,
) -> Created<Entry> {
  NewFlow { at, kg, meter_id, from_id, to_id, note } = new
  check_kind(edit tx, operator.staff, "from_id", from_id, :tank)
  check_kind(edit tx, operator.staff, "to_id", to_id, :well)
  facts = Facts { kind: :injection, at, kg, meter_id, from_id, to_id, note }
  Created(enter(edit tx, access.lock_books(edit tx, operator.staff), facts, options))
}

// A vent that was estimated has no meter.
data NewVent is Json {
  at: Time,
  kg: Amount,
  meter_id: Int? = none,
  from_id: Int,
  note: Note? = none,
}

fn add_vent(operator: Operator, edit tx: Tx, new: NewVent, options: Options) -> Created<Entry> {
  NewVent { at, kg, meter_id, from_id, note } = new
  kind: Kind = match site.kind_of(edit tx, operator.staff, from_id) {
    some(:tank) => :vent
    some(:well) => :leak
    none => fail inputs.invalid("from_id", "isn't a tank or a well")
  }

  facts = Facts { kind, at, kg, meter_id, from_id, note }
  Created(enter(edit tx, access.lock_books(edit tx, operator.staff), facts, options))
}

data NewEmission is Json { at: Time, kg: Amount, note: Note? = none }

fn add_emission(monitor: Monitor, edit tx: Tx, new: NewEmission) -> Created<Entry> {
  facts = Facts { kind: :emission, at: new.at, kg: new.kg, note: new.note }
  Created(enter(edit tx, access.lock_books(edit tx, monitor.staff), facts))
}

pub fn check_kind(
  edit tx: Tx,
  staff: Staff<Bearer>,
  field: Literal,
  id: Int,
  wanted: EquipmentKind,
) {
  if site.kind_of(edit tx, staff, id) == wanted { return }
  fail inputs.invalid(field, match wanted {
    :tank => "isn't a tank"
    :well => "isn't a well"
  })
}

// The monitoring team enters and voids emissions and stocktakes, and operators the other kinds.
pub spec fn may_write(staff: Staff<Bearer>, kind: Kind) -> Bool {
  match kind {
    :delivery | :transfer | :injection | :vent | :leak => access.has_role(staff, :operator)
    :emission | :stocktake => access.has_role(staff, :monitor)
  }
}

pub fn enter(edit tx: Tx, lock: BooksLock, facts: Facts, options: Options = Options {}) -> Entry {
  proved require may_write(lock.staff, facts.kind), facts.at >= replay.beginning.at
  claim if succeeds { access.hold_token returned _ }
  claim if succeeds {
    after Tx.execute_one(_, _) returned _ {
      replay.has_recalculated(result.facts.value.at, result.taken_slot else result.id.value)
    }
  }

  // No outflow's shortfall grows by a new outflow, unless the operator insists.
  claim if succeeds and facts.kind is not :delivery | :emission | :stocktake {
    options.allow_shortfall or any replay.recalculate_outflow(_, _, position) returned growth {
      position == replay.position_of(result) and growth == 0
    }
  }

  if facts.at > Clock.now() { fail inputs.invalid("at", "is in the future") }
  if facts.meter_id is some(id) { site.check_meter(edit tx, lock.staff, id) }

  Facts { kind, at, kg, tolerance_kg, purity, meter_id, customer_id, from_id, to_id, note } = facts
  taken_slot = free_slot(edit tx, lock, facts)
  added = tx.execute_one<Entry>("""
    insert into {access.entries_to_write(lock)}
      (kind, at, kg, tolerance_kg, purity, meter_id, customer_id, from_id, to_id, note, entered_by,
        taken_slot)
    values ({kind}, {at}, {kg}, {tolerance_kg}, {purity}, {meter_id}, {customer_id}, {from_id},
      {to_id}, {note}, {lock.staff.id.account_id}, {taken_slot})
    on conflict do nothing returning *
    """)
    else fail error.conflict("that meter has an entry for that time", code: "already_entered")

  position = replay.position_of(added)
  if kind.is_outflow() and not options.allow_shortfall {
    refuse_shortfall(replay.recalculate_outflow(edit tx, lock, position))
  } else {
    _ = replay.recalculate(edit tx, lock, position)
  }

  added
}

// An outflow that the books can't cover is usually a slip, or is ahead of the delivery that fed it.
// But meters do disagree, so the operator can insist.
fn refuse_shortfall(growth: Mass) {
  if growth == 0 { return }
  fail error.conflict(
    "the meters would then have taken {growth} kg more than was there",
    code: "shortfall",
  )
}

// Returns the earliest slot that these facts fit, of those whose entries are all void. An emission
// has neither a meter nor equipment, so it fits none.
fn free_slot(edit tx: Tx, lock: BooksLock, facts: Facts) -> Int? {
  entries = access.all_entries(lock.staff)
  alike = match facts.meter_id {
    some(id) => entries.where("meter_id = {id}")
    none => entries.where("meter_id is null and from_id = {try facts.from_id}")
  }

  tx.one<Int>("""
    select {entry.slot} as slot from {alike} where at = {facts.at}
    group by slot having bool_and(voided_at is not null) order by slot limit 1
    """)
}

data Voiding is Json { reason: Reason }

// A mistaken entry stays in the journal, but no longer counts. This is never refused for leaving a
// shortfall, or gas that was never delivered could go on being certified.
fn void_entry(staff: Staff<Bearer>, edit tx: Tx, id: Int, voiding: Voiding) -> Entry {
  claim before Tx.execute_one(_, _) {
    last Tx.find<Entry> returned some(found) and may_write(staff, found.facts.value.kind)
  }

  claim if succeeds {
    after Tx.execute_one(_, _) returned _ {
      replay.has_recalculated(result.facts.value.at, result.taken_slot else result.id.value)
    }
  }

  claim if succeeds { access.hold_token returned _ }

  lock = access.lock_books(edit tx, staff)
  entries = access.entries_to_write(lock)
  found = error.found(tx.find<Entry>(entries, id))
  kind = found.facts.value.kind
  access.check_role(staff, if kind is :emission | :stocktake { :monitor } else { :operator })
  if found.voided_at is not none {
    fail error.conflict("that entry is already void", code: "already_void")
  }

  voided = row.required(tx.execute_one<Entry>("""
    update {entries}
    set voided_at = now(), voided_by = {staff.id.account_id}, void_reason = {voiding.reason}
    where id = {id} returning *
    """))
  _ = replay.recalculate(edit tx, lock, replay.position_of(voided))
  voided
}
