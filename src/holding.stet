// Where one customer's gas is, what they've been charged of the site's emissions, and their holds.
part holding/holds

import json { Json }
import ./gas { Gas, Mass }

// A tank or a well, by its id.
pub type Place = tank(Int) | well(Int)
pub type Destination = into(Place) | air

pub fn Place.id(self) -> Int {
  match self {
    :tank(id) | :well(id) => id
  }
}

pub type Holding {
  pub readonly customer_id: Int,
  pub readonly received: Gas = Gas {},
  pub readonly tanks: Map<Int, Gas> = Map(),
  pub readonly wells: Map<Int, Gas> = Map(),
  pub readonly lost: Gas = Gas {},
  pub readonly co2_injected_this_month: Mass = 0,
  pub readonly emissions: Mass = 0,  // Of the months that have been closed.

  // The rest belong to holding/holds.stet. They'd be a record, but checkpoints have them here, and
  // `books.books_read_back` wasn't proved with one that's flattened or converted.

  // By tank: the CO2 that's been injected from it since its last stocktake with no surplus, less
  // what has become lasting.
  unconfirmed: Map<Int, Mass> = Map(),

  // By tank: how much of that is held back from statements, until a surplus is explained.
  holds: Map<Int, Mass> = Map(),

  // What was held for any tank and then vented. It's still held, whatever a stocktake finds.
  pub readonly lasting: Mass = 0,
}
  // Kilograms received equal those in tanks, injected and lost.
  claim @received.co2
    == @tanks.values().sum(held => held.co2) + @wells.values().sum(held => held.co2) + @lost.co2
  claim @received.impurities
    == @tanks.values().sum(held => held.impurities)
      + @wells.values().sum(held => held.impurities)
      + @lost.impurities

pub Holding is Json

pub fn Holding.new(customer_id: Int) -> Holding { Holding { customer_id } }

pub fn Holding.gas_in(self, place: Place) -> Gas {
  match place {
    :tank(id) => @tanks.get(id) else Gas {}
    :well(id) => @wells.get(id) else Gas {}
  }
}

pub spec fn Holding.co2_grams_in(self, place: Place) -> Int { @gas_in(place).co2.units }

pub spec fn Holding.grams_in(self, place: Place) -> Int {
  @gas_in(place).co2.units + @gas_in(place).impurities.units
}

pub spec fn Holding.grams_lost(self) -> Int { @lost.co2.units + @lost.impurities.units }

// How many grams of CO2 have left `source`, between two states of one customer's holding.
pub spec fn co2_taken(before: Holding, after: Holding, source: Place) -> Int {
  before.co2_grams_in(source) - after.co2_grams_in(source)
}

pub fn Holding.in_tanks(self) -> Gas { total(@tanks) }

// What has been injected and hasn't come back out.
pub fn Holding.in_wells(self) -> Gas { total(@wells) }

pub spec fn Holding.co2_grams_in_wells(self) -> Int { @wells.values().sum(held => held.co2.units) }

fn total(by_equipment: Map<Int, Gas>) -> Gas {
  claim result.co2 == by_equipment.values().sum(held => held.co2)
  claim result.impurities == by_equipment.values().sum(held => held.impurities)

  gas.total(by_equipment.values())
}

pub fn Holding.receive(edit self, tank_id: Int, delivered: Gas) {
  claim identical(self, Holding { ..old self, received: @received, tanks: @tanks })
  claim @received == (old @received).plus(delivered)
  claim @gas_in(:tank(tank_id)) == (old self).gas_in(:tank(tank_id)).plus(delivered)
  claim every id: Int { id == tank_id or @tanks.get(id) == (old @tanks).get(id) }

  @tanks[tank_id] = @gas_in(:tank(tank_id)).plus(delivered)
  @received = @received.plus(delivered)
}

// Moves `mass` of this customer's gas, at the purity that it has in `source`.
pub fn Holding.send(edit self, source: Place, destination: Destination, mass: Mass) {
  require mass <= @gas_in(source).mass(), destination != :into(source)
  claim @customer_id == old @customer_id and @received == old @received
  claim @emissions == old @emissions
  claim if mass == 0 { identical(self, old self) }
  claim @lost.mass() == (old @lost).mass() + if destination is :air { mass } else { 0 }
  claim every place: Place {
    @gas_in(place).mass()
      == (old self).gas_in(place).mass()
        - (if place == source { mass } else { 0 })
        + (if destination == :into(place) { mass } else { 0 })
  }

  // What leaves is as pure as what was there, to the gram.
  claim gas.is_fair_share(
    co2_taken(old self, self, source),
    mass.units,
    (old self).co2_grams_in(source),
    (old self).grams_in(source),
  )

  // That CO2 arrives or is lost, and counts as injected only if it goes into a well.
  claim every place: Place {
    arrived = if destination == :into(place) { co2_taken(old self, self, source) } else { 0 }
    place == source or @co2_grams_in(place) == (old self).co2_grams_in(place) + arrived
  }

  claim @lost.co2.units - (old @lost).co2.units
    == if destination is :air { co2_taken(old self, self, source) } else { 0 }
  claim @lost.impurities >= (old @lost).impurities
  claim @co2_injected_this_month.units - (old @co2_injected_this_month).units
    == if destination is :into(:well(_)) { co2_taken(old self, self, source) } else { 0 }
  claim @has_counted_flow(old self, source, destination)

  if mass == 0 { return }
  held = @gas_in(source)
  sent = held.portion(mass)
  match source {
    :tank(id) => @tanks[id] = held.minus(sent)
    :well(id) => @wells[id] = held.minus(sent)
  }

  match destination {
    :into(:tank(id)) => add(edit @tanks, id, sent)
    :into(:well(id)) => {
      add(edit @wells, id, sent)
      @co2_injected_this_month += sent.co2
      if source is :tank(tank_id) { @count_injection(tank_id, sent.co2) }
    }
    :air => @lost = @lost.plus(sent)
  }
}

pub fn Holding.close_month(edit self, share_of_emissions: Mass) {
  claim identical(self, Holding { ..old self, co2_injected_this_month: 0, emissions: @emissions })
  claim @emissions == old @emissions + share_of_emissions

  @emissions += share_of_emissions
  @co2_injected_this_month = 0
}

fn add(edit by_equipment: Map<Int, Gas>, id: Int, added: Gas) {
  edit held = by_equipment.get_or_insert(id, Gas {})
  held = held.plus(added)
}
