// Where one customer's gas is, and what they've been charged of the site's emissions.
import json { Json }
import ./gas { Gas, Mass }

// A piece of equipment, by its id.
pub type Place = tank(Int) | well(Int)
pub type Destination = into(Place) | air

pub fn Place.id(self) -> Int {
  match self {
    :tank(id) | :well(id) => id
  }
}

pub type Holding {
  pub readonly customer_id: Int,
  pub readonly received: Gas = Gas {},
  pub readonly tanks: Map<Int, Gas> = Map(),
  pub readonly wells: Map<Int, Gas> = Map(),
  pub readonly lost: Gas = Gas {},
  pub readonly co2_injected_this_month: Mass = 0,
  pub readonly emissions: Mass = 0,  // Of the months that have been closed.

  // By tank: the CO2 that's been injected from it since its last stocktake with no surplus, less
  // what has become lasting.
  pub readonly unconfirmed: Map<Int, Mass> = Map(),

  // By tank: how much of that is held back from statements, until a surplus is explained.
  pub readonly holds: Map<Int, Mass> = Map(),

  // What was held for any tank and then vented. It's still held, whatever a stocktake finds.
  pub readonly lasting: Mass = 0,
}
  // Kilograms received equal those in tanks, injected and lost.
  claim @received.co2
    == @tanks.values().sum(held => held.co2) + @wells.values().sum(held => held.co2) + @lost.co2
  claim @received.impurities
    == @tanks.values().sum(held => held.impurities)
      + @wells.values().sum(held => held.impurities)
      + @lost.impurities

pub Holding is Json

pub fn Holding.new(customer_id: Int) -> Holding { Holding { customer_id } }

pub fn Holding.gas_in(self, place: Place) -> Gas {
  match place {
    :tank(id) => @tanks.get(id) else Gas {}
    :well(id) => @wells.get(id) else Gas {}
  }
}

pub spec fn Holding.co2_grams_in(self, place: Place) -> Int { @gas_in(place).co2.units }

pub spec fn Holding.grams_in(self, place: Place) -> Int {
  @gas_in(place).co2.units + @gas_in(place).impurities.units
}

pub spec fn Holding.grams_lost(self) -> Int { @lost.co2.units + @lost.impurities.units }

// How many grams of CO2 have left `source`, between two states of one customer's holding.
pub spec fn co2_taken(before: Holding, after: Holding, source: Place) -> Int {
  before.co2_grams_in(source) - after.co2_grams_in(source)
}

pub fn Holding.in_tanks(self) -> Gas { total(@tanks) }

// What has been injected and hasn't come back out.
pub fn Holding.in_wells(self) -> Gas { total(@wells) }

pub spec fn Holding.co2_grams_in_wells(self) -> Int { @wells.values().sum(held => held.co2.units) }

pub fn Holding.unconfirmed_from(self, tank_id: Int) -> Mass { @unconfirmed.get(tank_id) else 0 }

pub fn Holding.held_for(self, tank_id: Int) -> Mass { @holds.get(tank_id) else 0 }

pub spec fn Holding.grams_held_for(self, tank_id: Int) -> Int { (@holds.get(tank_id) else 0).units }

pub spec fn Holding.differs_only_in_holds(self, other: Holding) -> Bool {
  identical(self, Holding { ..other, unconfirmed: @unconfirmed, holds: @holds, lasting: @lasting })
}

fn total(by_equipment: Map<Int, Gas>) -> Gas {
  claim result.co2 == by_equipment.values().sum(held => held.co2)
  claim result.impurities == by_equipment.values().sum(held => held.impurities)

  gas.total(by_equipment.values())
}

pub fn Holding.receive(edit self, tank_id: Int, delivered: Gas) {
  claim identical(self, Holding { ..old self, received: @received, tanks: @tanks })
  claim @received == (old @received).plus(delivered)
  claim @gas_in(:tank(tank_id)) == (old self).gas_in(:tank(tank_id)).plus(delivered)
  claim every id: Int { id == tank_id or @tanks.get(id) == (old @tanks).get(id) }

  @tanks[tank_id] = @gas_in(:tank(tank_id)).plus(delivered)
  @received = @received.plus(delivered)
}

// Moves `mass` of this customer's gas, at the purity that it has in `source`.
pub fn Holding.send(edit self, source: Place, destination: Destination, mass: Mass) {
  require mass <= @gas_in(source).mass(), destination != :into(source)
  claim @customer_id == old @customer_id and @received == old @received
  claim @emissions == old @emissions
  claim identical(@holds, old @holds) and @lasting == old @lasting
  claim if mass == 0 { identical(self, old self) }
  claim @lost.mass() == (old @lost).mass() + if destination is :air { mass } else { 0 }
  claim every place: Place {
    @gas_in(place).mass()
      == (old self).gas_in(place).mass()
        - (if place == source { mass } else { 0 })
        + (if destination == :into(place) { mass } else { 0 })
  }

  // What leaves is as pure as what was there, to the gram.
  claim gas.is_fair_share(
    co2_taken(old self, self, source),
    mass.units,
    (old self).co2_grams_in(source),
    (old self).grams_in(source),
  )

  // That CO2 arrives or is lost, and counts as injected only if it goes into a well.
  claim every place: Place {
    arrived = if destination == :into(place) { co2_taken(old self, self, source) } else { 0 }
    place == source or @co2_grams_in(place) == (old self).co2_grams_in(place) + arrived
  }

  claim @lost.co2.units - (old @lost).co2.units
    == if destination is :air { co2_taken(old self, self, source) } else { 0 }
  claim @co2_injected_this_month.units - (old @co2_injected_this_month).units
    == if destination is :into(:well(_)) { co2_taken(old self, self, source) } else { 0 }
  claim every id: Int {
    is_injected = source == :tank(id) and destination is :into(:well(_))
    @unconfirmed_from(id).units - (old self).unconfirmed_from(id).units
      == if is_injected { co2_taken(old self, self, source) } else { 0 }
  }

  if mass == 0 { return }
  held = @gas_in(source)
  sent = held.portion(mass)
  match source {
    :tank(id) => @tanks[id] = held.minus(sent)
    :well(id) => @wells[id] = held.minus(sent)
  }

  match destination {
    :into(:tank(id)) => add(edit @tanks, id, sent)
    :into(:well(id)) => {
      add(edit @wells, id, sent)
      @co2_injected_this_month += sent.co2
      if source is :tank(tank_id) { @unconfirmed.get_or_insert(tank_id, 0) += sent.co2 }
    }
    :air => @lost = @lost.plus(sent)
  }
}

// A stocktake that confirms the injections from its tank keeps a later surplus from holding them.
pub fn Holding.replace_hold(edit self, tank_id: Int, hold: Mass, confirms: Bool) {
  claim @differs_only_in_holds(old self) and @lasting == old @lasting
  claim @grams_held_for(tank_id) == hold.units
  claim every id: Int { id == tank_id or @holds.get(id) == (old @holds).get(id) }
  claim every id: Int {
    @unconfirmed_from(id)
      == if id == tank_id and confirms { 0 } else { (old self).unconfirmed_from(id) }
  }

  @holds[tank_id] = hold
  if confirms { @unconfirmed[tank_id] = 0 }
}

// Puts part of a tank's hold out of any stocktake's reach, and keeps it from being held again.
pub fn Holding.make_lasting(edit self, tank_id: Int, part: Mass) {
  require part <= @held_for(tank_id)
  claim @differs_only_in_holds(old self) and has_made_lasting(old self, self, tank_id)
  claim @lasting == old @lasting + part

  if part == 0 { return }
  @holds[tank_id] = @held_for(tank_id) - part
  @unconfirmed[tank_id] = @unconfirmed_from(tank_id) - part
  @lasting += part
}

// Whether all that has become lasting was taken off this tank's hold and its unconfirmed CO2.
pub spec fn has_made_lasting(before: Holding, after: Holding, tank_id: Int) -> Bool {
  part = after.lasting.units - before.lasting.units
  after.holds.values().sum() + after.lasting == before.holds.values().sum() + before.lasting
    and every id: Int {
      taken = if id == tank_id { part } else { 0 }
      after.grams_held_for(id) == before.grams_held_for(id) - taken
        and after.unconfirmed_from(id).units == before.unconfirmed_from(id).units - taken
    }
}

pub fn Holding.close_month(edit self, share_of_emissions: Mass) {
  claim identical(self, Holding { ..old self, co2_injected_this_month: 0, emissions: @emissions })
  claim @emissions == old @emissions + share_of_emissions

  @emissions += share_of_emissions
  @co2_injected_this_month = 0
}

fn add(edit by_equipment: Map<Int, Gas>, id: Int, added: Gas) {
  by_equipment[id] = (by_equipment.get(id) else Gas {}).plus(added)
}
