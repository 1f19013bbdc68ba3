// How much a new statement may certify.
import json { Json }
import sql { Row }
import ./gas { Kg, Mass }

// A customer's net stored amount at three times, all by the books as they're now corrected.
pub data NetStored {
  at_start: Kg,  // Of the statement's period, which is where the last one ended.
  at_end: Kg,
  now: Kg,
}

pub data Figures is Json, Row {
  net_stored_kg: Kg,  // At the end of the period.
  stored_in_period_kg: Kg,
  adjustment_kg: Kg,  // Below zero if earlier statements certified too much.
  withheld_kg: Mass,  // How far the net amount has since fallen, and what a hold keeps back.
  certified_kg: Mass,
  certified_total_kg: Mass,
  excess_kg: Mass,  // What's still to be deducted from later statements.
}

// `hold` is the customer's hold now.
pub fn figures(net: NetStored, hold: Mass, certified_before: Mass) -> Figures {
  claim result.certified_total_kg == certified_before + result.certified_kg

  // It doesn't take the total above what's stored, whether at the period's end or now, less the
  // hold.
  claim if result.certified_kg > 0 {
    result.certified_total_kg <= net.at_end - hold and result.certified_total_kg <= net.now - hold
  }

  // Nor does it keep back anything that it could certify.
  claim result.certified_total_kg >= min(net.at_end, net.now) - hold

  // A hold never makes an excess.
  claim result.excess_kg == max(certified_before - min(net.at_end, net.now), 0)

  // The figures explain the amount, and what can't be deducted yet is carried forward.
  claim result.stored_in_period_kg + result.adjustment_kg - result.withheld_kg
    == result.certified_kg - result.excess_kg
  claim result.certified_kg == 0 or result.excess_kg == 0

  // The period's amount is how far the net amount rose in it.
  claim result.net_stored_kg == net.at_end
  claim net.at_start + result.stored_in_period_kg == net.at_end

  // The adjustment brings the earlier statements to what was really stored before this period.
  claim certified_before + result.adjustment_kg == net.at_start

  // Only what has been lost since the period ended is withheld, and then the hold, or the whole
  // amount if that's less.
  claim result.withheld_kg
    == (if net.now < net.at_end { net.at_end - net.now } else { 0 })
      + min(hold, max(min(net.at_end, net.now) - certified_before, 0))

  allowed = min(net.at_end, net.now)
  due = max(allowed - certified_before, 0)
  kept_back = min(hold, due)
  certified = due - kept_back
  Figures {
    net_stored_kg: net.at_end,
    stored_in_period_kg: net.at_end - net.at_start,
    adjustment_kg: net.at_start - certified_before,
    withheld_kg: net.at_end - allowed + kept_back,
    certified_kg: certified,
    certified_total_kg: certified_before + certified,
    excess_kg: excess(certified_before, allowed),
  }
}

pub fn excess(certified_total: Mass, net_stored: Kg) -> Mass {
  // Deducting it leaves just what's stored, and nobody within that amount has one.
  claim if certified_total > net_stored {
    certified_total - result == net_stored
  } else {
    result == 0
  }

  max(certified_total - net_stored, 0)
}
