// The routes by which the monitoring team corrects a biased meter.
import format
import json { Json }
import sql { Row }
import server/db { Page, Tx }
import server/http { Created, Staff }
import server/row
import server/row_ids { Id }
import ./access { Bearer, Corrections, Monitor }
import ./balance
import ./bias { Factor }
import ./books { Books }
import ./gas { Kg, Mass }
import ./inputs { Paging, Reason, Time }
import ./replay
import ./routes { Routes }
import ./site

pub fn add_routes(edit routes: any Routes of Bearer) {
  routes.add_read("GET /corrections", list_corrections)
  routes.add_write("POST /corrections", add_correction)
}

data Correction is Json {
  id: Id<Corrections>,
  meter_id: Int,
  from: Moment,
  until: Moment,
  factor: Factor,
  reason: Text,
  entered_by: Int,
  entered_at: Moment,
}

Correction is Row {
  from as "starts_at"
  until as "ends_at"
}

fn list_corrections(staff: Staff<Bearer>, edit tx: Tx, paging: Paging) -> Page<Correction> {
  tx.page<Correction>(access.corrections(staff), "id", paging.page())
}

data NewCorrection is Json {
  meter_id: Int,
  from: Time,
  until: Time,
  factor: Factor,
  reason: Reason,
}

data Effect is Json { customer_id: Int, net_stored_before_kg: Kg, net_stored_after_kg: Kg }

data Corrected is Json {
  correction: format.Flat<Correction>,
  customers: List<Effect>,
  shortfall_kg: Mass,
}

// This is never refused for leaving a shortfall, or a meter that's known to be wrong would go on
// being believed.
fn add_correction(monitor: Monitor, edit tx: Tx, new: NewCorrection) -> Created<Corrected> {
  claim before replay.books_before(_, _) { access.lock_books returned _ }
  claim if succeeds { access.hold_token returned _ }
  claim if succeeds {
    after Tx.execute_one(_, _) returned _ { replay.has_recalculated(new.from, slot: 1) }
  }

  site.check_meter(edit tx, monitor.staff, new.meter_id)
  if new.until <= new.from { fail inputs.invalid("until", "isn't after from") }

  lock = access.lock_books(edit tx, monitor.staff)
  before = replay.books_before(edit tx, replay.the_end)
  correction = row.required(tx.execute_one<Correction>("""
    insert into {access.corrections_to_write(lock)}
      (meter_id, starts_at, ends_at, factor, reason, entered_by)
    values ({new.meter_id}, {new.from}, {new.until}, {new.factor}, {new.reason},
      {monitor.staff.id.account_id})
    returning *
    """))

  // Later periods change too, since their shares follow from what was left in the tanks.
  after = replay.recalculate(edit tx, lock, replay.start_of(new.from))
  Created(Corrected {
    correction: format.Flat(correction),
    customers: effects(before, after),
    shortfall_kg: after.total_shortfall(),
  })
}

fn effects(before: Books, after: Books) -> List<Effect> {
  balance.all(after).sorted_by(now => now.customer_id).map(now => Effect {
    customer_id: now.customer_id,
    net_stored_before_kg: balance.of_customer(before, now.customer_id).net_stored_kg,
    net_stored_after_kg: now.net_stored_kg,
  })
}
