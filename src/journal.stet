// The two ways in which the journal changes: an entry is made, or voided.
import error
import server/db { Tx }
import server/http { Staff }
import server/row
import ./access { Bearer, BooksLock }
import ./entry { Entry, Facts, Kind }
import ./gas { Mass }
import ./inputs { Reason }
import ./replay
import ./site

// The monitoring team enters and voids emissions and stocktakes, and operators the other kinds.
pub spec fn may_write(staff: Staff<Bearer>, kind: Kind) -> Bool {
  match kind {
    :delivery | :transfer | :injection | :vent | :leak => access.has_role(staff, :operator)
    :emission | :stocktake => access.has_role(staff, :monitor)
  }
}

pub fn enter(edit tx: Tx, lock: BooksLock, facts: Facts, insists: Bool = false) -> Entry {
  proved require may_write(lock.staff, facts.kind), facts.at >= replay.beginning.at
  claim if succeeds { access.hold_token returned _ }
  claim if succeeds {
    after Tx.execute_one(_, _) returned _ {
      replay.has_recalculated(result.facts.value.at, result.taken_slot else result.id.value)
    }
  }

  // No outflow's shortfall grows by a new outflow, unless the operator insists.
  claim if succeeds and facts.kind is not :delivery | :emission | :stocktake {
    insists or any replay.recalculate_outflow(_, _, position) returned growth {
      position == replay.position_of(result) and growth == 0
    }
  }

  if facts.at > Clock.now() { fail inputs.invalid("at", "is in the future") }
  if facts.meter_id is some(id) { site.check_meter(edit tx, lock.staff, id) }

  Facts { kind, at, kg, tolerance_kg, purity, meter_id, customer_id, from_id, to_id, note } = facts
  taken_slot = free_slot(edit tx, lock, facts)
  added = tx.execute_one<Entry>("""
    insert into {access.entries_to_write(lock)}
      (kind, at, kg, tolerance_kg, purity, meter_id, customer_id, from_id, to_id, note, entered_by,
        taken_slot)
    values ({kind}, {at}, {kg}, {tolerance_kg}, {purity}, {meter_id}, {customer_id}, {from_id},
      {to_id}, {note}, {lock.staff.id.account_id}, {taken_slot})
    on conflict do nothing returning *
    """)
    else fail error.conflict("that meter has an entry for that time", code: "already_entered")

  position = replay.position_of(added)
  if kind.is_outflow() and not insists {
    refuse_shortfall(replay.recalculate_outflow(edit tx, lock, position))
  } else {
    _ = replay.recalculate(edit tx, lock, position)
  }

  added
}

// An outflow that the books can't cover is usually a slip, or is ahead of the delivery that fed it.
// But meters do disagree, so the operator can insist.
fn refuse_shortfall(growth: Mass) {
  if growth == 0 { return }
  fail error.conflict(
    "the meters would then have taken {growth} kg more than was there",
    code: "shortfall",
  )
}

// Returns the earliest slot that these facts fit, of those whose entries are all void. An emission
// has neither a meter nor equipment, so it fits none.
fn free_slot(edit tx: Tx, lock: BooksLock, facts: Facts) -> Int? {
  entries = access.all_entries(lock.staff)
  alike = match facts.meter_id {
    some(id) => entries.where("meter_id = {id}")
    none => entries.where("meter_id is null and from_id = {try facts.from_id}")
  }

  tx.one<Int>("""
    select {entry.slot} as slot from {alike} where at = {facts.at}
    group by slot having bool_and(voided_at is not null) order by slot limit 1
    """)
}

// A mistaken entry stays in the journal, but no longer counts. This is never refused for leaving a
// shortfall, or gas that was never delivered could go on being certified.
pub fn void(edit tx: Tx, staff: Staff<Bearer>, id: Int, reason: Reason) -> Entry {
  claim before Tx.execute_one(_, _) {
    last Tx.find<Entry> returned some(found) and may_write(staff, found.facts.value.kind)
  }

  claim if succeeds {
    after Tx.execute_one(_, _) returned _ {
      replay.has_recalculated(result.facts.value.at, result.taken_slot else result.id.value)
    }
  }

  claim if succeeds { access.hold_token returned _ }

  lock = access.lock_books(edit tx, staff)
  entries = access.entries_to_write(lock)
  found = error.found(tx.find<Entry>(entries, id))
  kind = found.facts.value.kind
  access.check_role(staff, if kind is :emission | :stocktake { :monitor } else { :operator })
  if found.voided_at is not none {
    fail error.conflict("that entry is already void", code: "already_void")
  }

  voided = row.required(tx.execute_one<Entry>("""
    update {entries}
    set voided_at = now(), voided_by = {staff.id.account_id}, void_reason = {reason}
    where id = {id} returning *
    """))
  _ = replay.recalculate(edit tx, lock, replay.position_of(voided))
  voided
}
