// What's held back from one customer's statements, since a stocktake has put it in doubt. Only this
// file changes a holding's `unconfirmed`, `holds` and `lasting`. Three things do so, and each has a
// spec function here that says what it does to all three.
part of holding

pub fn Holding.unconfirmed_from(self, tank_id: Int) -> Mass { @unconfirmed.get(tank_id) else 0 }

pub fn Holding.held_for(self, tank_id: Int) -> Mass { @holds.get(tank_id) else 0 }

pub fn Holding.held_in_all(self) -> Mass { @holds.values().sum() + @lasting }

pub spec fn Holding.grams_held_for(self, tank_id: Int) -> Int { (@holds.get(tank_id) else 0).units }

pub spec fn Holding.grams_held_in_all(self) -> Int { @holds.values().sum().units + @lasting.units }

pub spec fn Holding.has_same_holds(self, before: Holding) -> Bool {
  identical(@unconfirmed, before.unconfirmed)
    and identical(@holds, before.holds)
    and @lasting == before.lasting
}

pub spec fn Holding.has_same_gas_and_emissions(self, before: Holding) -> Bool {
  identical(self, Holding { ..before, unconfirmed: @unconfirmed, holds: @holds, lasting: @lasting })
}

// ## An injection

fn Holding.count_injection(edit self, tank_id: Int, co2: Mass) {
  @unconfirmed.get_or_insert(tank_id, 0) += co2
}

// Whether the CO2 that an injection took is unconfirmed for the tank that it left. Moving gas does
// nothing else to the holds.
pub spec fn Holding.has_counted_flow(
  self,
  before: Holding,
  source: Place,
  destination: Destination,
) -> Bool {
  identical(@holds, before.holds) and @lasting == before.lasting and every id: Int {
    is_injected = source == :tank(id) and destination is :into(:well(_))
    @unconfirmed_from(id).units - before.unconfirmed_from(id).units
      == if is_injected { co2_taken(before, self, source) } else { 0 }
  }
}

// ## A stocktake

// A stocktake that confirms the injections from its tank keeps a later surplus from holding them.
pub fn Holding.replace_hold(edit self, tank_id: Int, hold: Mass, confirms: Bool) {
  claim @grams_held_for(tank_id) == hold.units and @has_replaced_hold(old self, tank_id, confirms)
  claim @has_same_gas_and_emissions(old self)

  @holds[tank_id] = hold
  if confirms { @unconfirmed[tank_id] = 0 }
}

// Whether only this tank's hold has changed, and its unconfirmed CO2 if that was confirmed.
pub spec fn Holding.has_replaced_hold(self, before: Holding, tank_id: Int, confirms: Bool) -> Bool {
  @lasting == before.lasting and every id: Int {
    (id == tank_id or @holds.get(id) == before.holds.get(id))
      and @unconfirmed_from(id)
        == if id == tank_id and confirms { 0 } else { before.unconfirmed_from(id) }
  }
}

// ## A vent's shortfall

// Puts part of a tank's hold out of any stocktake's reach, and keeps it from being held again.
pub fn Holding.make_lasting(edit self, tank_id: Int, part: Mass) {
  require part <= @held_for(tank_id)
  claim @lasting == old @lasting + part and @has_made_lasting(old self, tank_id)
  claim @has_same_gas_and_emissions(old self)

  if part == 0 { return }
  @holds[tank_id] = @held_for(tank_id) - part
  @unconfirmed[tank_id] = @unconfirmed_from(tank_id) - part
  @lasting += part
}

// Whether all that has become lasting was taken off this tank's hold and its unconfirmed CO2.
pub spec fn Holding.has_made_lasting(self, before: Holding, tank_id: Int) -> Bool {
  part = @lasting.units - before.lasting.units
  part >= 0 and @grams_held_in_all() == before.grams_held_in_all() and every id: Int {
    taken = if id == tank_id { part } else { 0 }
    @grams_held_for(id) == before.grams_held_for(id) - taken
      and @unconfirmed_from(id).units == before.unconfirmed_from(id).units - taken
  }
}
