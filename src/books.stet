// The site's books: whose gas is where, after the entries up to some time.
part books/moving, books/shortfalls, books/gauging, books/holding_back, books/emissions

import json { Json }
import time { YearMonth }
import ./event { Event }
import ./gas { Gas, Mass }
import ./holding { Destination, Holding, Place, co2_taken }
import ./stock { Finding }

pub type Books {
  pub readonly holdings: List<Holding> = [],

  // By equipment: how much more was metered out of it than the books said it held.
  pub readonly shortfalls: Map<Int, Mass> = Map(),

  pub readonly emitted: Mass = 0,
  pub readonly unshared_emissions: Mass = 0,  // These are shared when the month is closed.
  open_month: YearMonth? = none,
}
  // No emission is dropped, or charged twice.
  claim @emitted == @unshared_emissions + @holdings.sum(holding => holding.emissions)

  // A customer has one holding, so looking it up finds all of their gas.
  // allow(slow-guard): a site has several customers, and only an admin adds one.
  claim every i in 0..@holdings.size {
    every j in 0..i { @holdings[i].customer_id != @holdings[j].customer_id }
  }

pub Books is Json { is_saved = true }

// A checkpoint saves the books as JSON, so a field that was left out would be lost at each one.
pub proof fn books_read_back(books: Books) { claim json.spells(json.encode(books), books) }

pub fn Books.new() -> Books { Books {} }

pub fn Books.holding_of(self, customer_id: Int) -> Holding {
  claim result.customer_id == customer_id
  claim every holding in @holdings {
    if holding.customer_id == customer_id { identical(result, holding) }
  }

  @holdings.first_where(holding => holding.customer_id == customer_id) else Holding(customer_id)
}

// Events have to be applied in the order of their times.
pub fn Books.apply(edit self, at: Moment, event: Event) {
  spec opens_month = old @open_month != some(time.date(at).year_month())

  claim @open_month == some(time.date(at).year_month())
  claim @emitted == old @emitted + if event is :emission(mass) { mass } else { 0 }

  claim @holdings.size >= (old @holdings).size

  // Only a delivery brings gas to the site.
  claim @holdings.sum(holding => holding.received.co2)
    == (old @holdings).sum(holding => holding.received.co2)
      + if event is :delivery(_, _, delivered) { delivered.co2 } else { 0 }
  claim @holdings.sum(holding => holding.received.impurities)
    == (old @holdings).sum(holding => holding.received.impurities)
      + if event is :delivery(_, _, delivered) { delivered.impurities } else { 0 }

  // An outflow takes what was metered, or else all that's there. The rest is a shortfall.
  claim if event is :flow(source, _, metered) {
    @grams_in(source) == max((old self).grams_in(source) - metered.units, 0)
  }

  claim every id: Int {
    @grams_short(id) - (old self).grams_short(id)
      == if event is :flow(source, _, metered) and source.id() == id {
        max(metered.units - (old self).grams_in(source), 0)
      } else {
        0
      }
  }

  // Each customer gives up its share of that, which arrives or is lost in its name.
  claim if event is :flow(source, destination, metered) {
    held = (old self).grams_in(source)
    every i, before in old @holdings {
      gave_its_share(before, @holdings[i], source, min(metered.units, held), held)
        and has_arrived(before, @holdings[i], source, destination)
    }
  }

  // What a stocktake finds missing is lost as a vent would be, and nothing else leaves its tank.
  claim if event is :stocktake(tank_id, measured, tolerance) {
    held = (old self).grams_in(:tank(tank_id))
    missing = stock.grams_missing(held, measured.units, tolerance.units)
    @grams_in(:tank(tank_id)) == held - missing and every i, before in old @holdings {
      gave_its_share(before, @holdings[i], :tank(tank_id), missing, held)
        and has_arrived(before, @holdings[i], :tank(tank_id), :air)
    }
  }

  // The books are left with no more in that tank than was measured, plus the tolerance.
  claim if event is :stocktake(tank_id, measured, tolerance) {
    @grams_in(:tank(tank_id)) <= measured.units + tolerance.units
  }

  // A stocktake gives nobody gas, anywhere, and restores no loss.
  claim if event is :stocktake(_, _, _) {
    every i, before in old @holdings { has_gained_nothing(before, @holdings[i]) }
  }

  // Nobody loses gas, except by a vent or a stocktake of equipment that they had gas in.
  claim every i, before in old @holdings {
    @holdings[i].lost == before.lost
      or (event is :flow(source, :air, _) and before.grams_in(source) > 0)
      or (event is :stocktake(tank_id, _, _) and before.grams_in(:tank(tank_id)) > 0)
  }

  // A customer's first delivery opens its holding, and nothing else does.
  claim if event is :delivery(customer_id, _, _) {
    any holding in @holdings { holding.customer_id == customer_id }
  } else {
    @holdings.size == (old @holdings).size
  }

  // A delivery goes into its tank, in its sender's name. No other gas moves, except in an outflow
  // or out of a stocktake's tank.
  claim every i, after in @holdings {
    before = (old @holdings).get(i) else Holding(after.customer_id)
    after.customer_id == before.customer_id and every place: Place {
      added = event.delivered_to(after.customer_id, place)
      event.flows_through(place)
        or (after.gas_in(place).co2 == before.gas_in(place).co2 + added.co2
          and after.gas_in(place).impurities == before.gas_in(place).impurities + added.impurities)
    }
  }

  // A month's injected CO2 is what has gone into the wells in it. A leak doesn't take it back.
  claim every i, after in @holdings {
    before = (old @holdings).get(i) else Holding(after.customer_id)
    so_far = if opens_month { 0 } else { before.co2_injected_this_month.units }
    after.co2_injected_this_month.units
      == so_far
        + if event is :flow(source, :into(:well(_)), _) {
          co2_taken(before, after, source)
        } else {
          0
        }
  }

  // What a surplus can hold is the CO2 injected from its tank since a stocktake there showed none,
  // less what has become lasting.
  claim every i, after in @holdings {
    before = (old @holdings).get(i) else Holding(after.customer_id)
    every id: Int {
      so_far = before.unconfirmed_from(id).units
      after.unconfirmed_from(id).units == match event {
        :flow(:tank(tank_id), :into(:well(_)), _) if tank_id == id =>
          so_far + co2_taken(before, after, :tank(id))
        :flow(:tank(tank_id), :air, _) if tank_id == id =>
          so_far - (after.lasting.units - before.lasting.units)
        :stocktake(tank_id, measured, tolerance) if tank_id == id => if (old self).grams_of_surplus(
          id, measured, tolerance,
        ) == 0 {
          0
        } else {
          so_far
        }
        else => so_far
      }
    }
  }

  // A stocktake replaces its tank's holds, and a vent's shortfall makes that much of them last.
  // Nothing else changes one.
  claim match event {
    :stocktake(tank_id, measured, tolerance) => @has_divided_holds(
      old self,
      tank_id,
      (old self).grams_of_surplus(tank_id, measured, tolerance),
    )
    :flow(:tank(tank_id), :air, metered) => @has_made_holds_last(
      old self,
      tank_id,
      max(metered.units - (old self).grams_in(:tank(tank_id)), 0),
    )
    :flow(source, destination, _) => every i, before in old @holdings {
      @holdings[i].has_counted_flow(before, source, destination)
    }
    :delivery(_, _, _) | :emission(_) => every i, after in @holdings {
      after.has_same_holds((old @holdings).get(i) else Holding(after.customer_id))
    }
  }

  // Nothing frees held gas that has been vented, and only a vent from a tank adds to it.
  claim every i, after in @holdings {
    before = (old @holdings).get(i) else Holding(after.customer_id)
    after.lasting == before.lasting
      or (after.lasting > before.lasting and event is :flow(:tank(_), :air, _))
  }

  // No more of a customer's CO2 is held than it had injected from that tank in that time.
  claim if event is :stocktake(tank_id, _, _) {
    every after in @holdings {
      after.grams_held_for(tank_id) <= after.unconfirmed_from(tank_id).units
    }
  }

  // Emissions are charged only when a month ends, and before the next month's first event counts.
  claim every i, after in @holdings {
    before = (old @holdings).get(i) else Holding(after.customer_id)
    charged = after.emissions.units - before.emissions.units
    if opens_month { (old self).is_fair_charge(before, charged) } else { charged == 0 }
  }

  claim @unshared_emissions
    == (if opens_month and (old self).can_share_emissions() { 0 } else { old @unshared_emissions })
      + if event is :emission(mass) { mass } else { 0 }

  month = time.date(at).year_month()
  if @open_month != month {
    @close_month()
    @open_month = month
  }

  match event {
    :delivery(customer_id, tank_id, delivered) => @deliver(customer_id, tank_id, delivered)
    :flow(source, destination, mass) => {
      shortfall = @draw(source, destination, mass)
      if source is :tank(tank_id) and destination is :air { @make_holds_last(tank_id, shortfall) }
    }
    :emission(mass) => {
      @emitted += mass
      @unshared_emissions += mass
    }
    :stocktake(tank_id, measured, tolerance) => {
      found = @compare(tank_id, measured, tolerance)
      _ = @draw(:tank(tank_id), :air, found.missing_kg)
      @replace_holds(tank_id, found.surplus_kg)
    }
  }
}
