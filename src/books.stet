// The site's books: whose gas is where, after the entries up to some time.
part books/moving, books/shortfalls, books/gauging, books/holding_back, books/emissions

import json { Json }
import time { YearMonth }
import ./event { Event }
import ./gas { Gas, Mass }
import ./holding { Destination, Holding, Place, co2_taken }
import ./stock { Finding }

pub type Books {
  pub readonly holdings: List<Holding> = [],

  // By equipment: the total of its outflows' shortfalls.
  pub readonly shortfalls: Map<Int, Mass> = Map(),

  pub readonly emitted: Mass = 0,
  pub readonly unshared_emissions: Mass = 0,  // These are shared when the month is closed.
  open_month: YearMonth? = none,
}
  // No emission is dropped, or charged twice.
  claim @emitted == @unshared_emissions + @holdings.sum(holding => holding.emissions)

  // A customer has one holding, so looking it up finds all of their gas.
  // allow(slow-guard): a site has several customers, and only an admin adds one.
  claim every i in 0..@holdings.size {
    every j in 0..i { @holdings[i].customer_id != @holdings[j].customer_id }
  }

pub Books is Json { is_saved = true }

// A checkpoint saves the books as JSON, so a field that was left out would be lost at each one.
pub proof fn books_read_back(books: Books) { claim json.spells(json.encode(books), books) }

pub fn Books.new() -> Books { Books {} }

pub fn Books.holding_of(self, customer_id: Int) -> Holding {
  claim result.customer_id == customer_id
  claim every holding in @holdings {
    if holding.customer_id == customer_id { identical(result, holding) }
  }

  @holdings.first_where(holding => holding.customer_id == customer_id) else Holding(customer_id)
}

// Events have to be applied in the order of their times. Each rule is spelled out in the part of
// this module that's named above it.
pub fn Books.apply(edit self, at: Moment, event: Event) {
  spec before = old self
  spec opens_month = before.open_month != some(time.date(at).year_month())

  // books/moving.stet
  claim @has_received_only_a_delivery(before, event)
  claim @has_opened_only_a_senders_holding(before, event)
  claim @has_shared_an_outflow(before, event)
  claim @has_moved_no_other_gas(before, event)
  claim @has_lost_gas_only_where_it_was(before, event)

  // books/shortfalls.stet
  claim @has_recorded_its_shortfall(before, event)

  // books/gauging.stet
  claim @has_lost_what_is_missing(before, event)
  claim @keeps_no_gas_that_is_gone(event)
  claim @has_gained_nothing_by_a_stocktake(before, event)

  // books/holding_back.stet
  claim @has_updated_holds(before, event)
  claim @has_freed_no_lasting_hold(before, event)
  claim @holds_no_more_than_was_injected(event)

  // books/emissions.stet
  claim @open_month == some(time.date(at).year_month())
  claim @has_counted_an_emission(before, event, opens_month)
  claim @has_counted_the_months_injections(before, event, opens_month)
  claim @has_charged_only_a_closed_month(before, opens_month)

  month = time.date(at).year_month()
  if @open_month != month {
    @close_month()
    @open_month = month
  }

  match event {
    :delivery(customer_id, tank_id, delivered) => @deliver(customer_id, tank_id, delivered)
    :flow(source, destination, metered) => {
      shortfall = @shortfall_of(event)
      @draw(source, destination, metered - shortfall)
      @record_shortfall(source, shortfall)
      if source is :tank(tank_id) and destination is :air { @make_holds_last(tank_id, shortfall) }
    }
    :emission(mass) => {
      @emitted += mass
      @unshared_emissions += mass
    }
    :stocktake(tank_id, measured, tolerance) => {
      found = @finding_of(tank_id, measured, tolerance)
      @draw(:tank(tank_id), :air, found.missing_kg)
      @replace_holds(tank_id, found.surplus_kg)
    }
  }
}

// Whether a rule is true of each customer's holding, as it was in `before` and as it is now. A
// customer who's new since then had an empty one.
spec fn Books.every_holding_since(self, before: Books, rule: fn(Holding, Holding) -> Bool) -> Bool {
  every i, now in @holdings {
    rule(before.holdings.get(i) else Holding(now.customer_id), now)
  }
}
