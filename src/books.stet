// The site's books: whose gas is where, after the entries up to some time.
import json { Json }
import time { YearMonth }
import ./gas { Gas, Mass }
import ./holding { Destination, Holding, Place, co2_taken, has_made_lasting }
import ./stock { Finding }

pub type Books {
  pub readonly holdings: List<Holding> = [],

  // By equipment: how much more was metered out of it than the books said it held.
  pub readonly shortfalls: Map<Int, Mass> = Map(),

  pub readonly emitted: Mass = 0,
  pub readonly unshared_emissions: Mass = 0,  // These are shared when the month is closed.
  open_month: YearMonth? = none,
}
  // No emission is dropped, or charged twice.
  claim @emitted == @unshared_emissions + @holdings.sum(holding => holding.emissions)

  // A customer has one holding, so looking it up finds all of their gas.
  // allow(slow-guard): a site has several customers, and only an admin adds one.
  claim every i in 0..@holdings.size {
    every j in 0..i { @holdings[i].customer_id != @holdings[j].customer_id }
  }

pub Books is Json { is_saved = true }

// A checkpoint saves the books as JSON, so a field that was left out would be lost at each one.
pub proof fn books_read_back(books: Books) { claim json.spells(json.encode(books), books) }

pub fn Books.new() -> Books { Books {} }

pub fn Books.holding_of(self, customer_id: Int) -> Holding {
  claim result.customer_id == customer_id
  claim every holding in @holdings {
    if holding.customer_id == customer_id { identical(result, holding) }
  }

  @holdings.first_where(holding => holding.customer_id == customer_id) else Holding(customer_id)
}

pub fn Books.shortfall(self) -> Mass { @shortfalls.values().sum() }

// Returns the shortfall that an event would have, if it were the next.
pub fn Books.shortfall_of(self, event: Event) -> Mass {
  claim result.units == @grams_short_for(event)

  :flow(source, _, metered) = event else return 0
  max(metered - @holdings.sum(holding => holding.gas_in(source).mass()), 0)
}

pub spec fn Books.grams_short_for(self, event: Event) -> Int {
  if event is :flow(source, _, metered) { max(metered.units - @grams_in(source), 0) } else { 0 }
}

pub type Event =
  | delivery(customer_id: Int, tank_id: Int, gas: Gas)
  | flow(source: Place, destination: Destination, mass: Mass)
  | emission(Mass)
  | stocktake(tank_id: Int, measured: Mass, tolerance: Mass)

pub spec fn Event.grams(self) -> Int {
  match self {
    :delivery(_, _, delivered) => delivered.co2.units + delivered.impurities.units
    :flow(_, _, mass) | :emission(mass) | :stocktake(_, mass, _) => mass.units
  }
}

spec fn Event.delivered_to(self, customer_id: Int, place: Place) -> Gas {
  :delivery(sender_id, tank_id, delivered) = self else return Gas {}
  if sender_id == customer_id and place == :tank(tank_id) { delivered } else { Gas {} }
}

spec fn Event.flows_through(self, place: Place) -> Bool {
  match self {
    :flow(source, destination, _) => source == place or destination == :into(place)
    :stocktake(tank_id, _, _) => place == :tank(tank_id)
    :delivery(_, _, _) | :emission(_) => false
  }
}

// Events have to be applied in the order of their times.
pub fn Books.apply(edit self, at: Moment, event: Event) {
  spec opens_month = old @open_month != some(time.date(at).year_month())

  claim @open_month == some(time.date(at).year_month())
  claim @emitted == old @emitted + if event is :emission(mass) { mass } else { 0 }

  claim @holdings.size >= (old @holdings).size

  // Only a delivery brings gas to the site.
  claim @holdings.sum(holding => holding.received.co2)
    == (old @holdings).sum(holding => holding.received.co2)
      + if event is :delivery(_, _, delivered) { delivered.co2 } else { 0 }
  claim @holdings.sum(holding => holding.received.impurities)
    == (old @holdings).sum(holding => holding.received.impurities)
      + if event is :delivery(_, _, delivered) { delivered.impurities } else { 0 }

  // An outflow takes what was metered, or else all that's there. The rest is a shortfall.
  claim if event is :flow(source, _, metered) {
    @grams_in(source) == max((old self).grams_in(source) - metered.units, 0)
  }

  claim every id: Int {
    @grams_short(id) - (old self).grams_short(id)
      == if event is :flow(source, _, metered) and source.id() == id {
        max(metered.units - (old self).grams_in(source), 0)
      } else {
        0
      }
  }

  // Each customer gives up its share of that, which arrives or is lost in its name.
  claim if event is :flow(source, destination, metered) {
    held = (old self).grams_in(source)
    every i, before in old @holdings {
      gave_its_share(before, @holdings[i], source, min(metered.units, held), held)
        and has_arrived(before, @holdings[i], source, destination)
    }
  }

  // What a stocktake finds missing is lost as a vent would be, and nothing else leaves its tank.
  claim if event is :stocktake(tank_id, measured, tolerance) {
    held = (old self).grams_in(:tank(tank_id))
    missing = stock.grams_missing(held, measured.units, tolerance.units)
    @grams_in(:tank(tank_id)) == held - missing and every i, before in old @holdings {
      gave_its_share(before, @holdings[i], :tank(tank_id), missing, held)
        and has_arrived(before, @holdings[i], :tank(tank_id), :air)
    }
  }

  // The books are left with no more in that tank than was measured, plus the tolerance.
  claim if event is :stocktake(tank_id, measured, tolerance) {
    @grams_in(:tank(tank_id)) <= measured.units + tolerance.units
  }

  // A stocktake gives nobody gas, anywhere, and restores no loss.
  claim if event is :stocktake(_, _, _) {
    every i, before in old @holdings { has_gained_nothing(before, @holdings[i]) }
  }

  // Nobody loses gas, except by a vent or a stocktake of equipment that they had gas in.
  claim every i, before in old @holdings {
    @holdings[i].lost == before.lost
      or (event is :flow(source, :air, _) and before.grams_in(source) > 0)
      or (event is :stocktake(tank_id, _, _) and before.grams_in(:tank(tank_id)) > 0)
  }

  // A customer's first delivery opens its holding, and nothing else does.
  claim if event is :delivery(customer_id, _, _) {
    any holding in @holdings { holding.customer_id == customer_id }
  } else {
    @holdings.size == (old @holdings).size
  }

  // A delivery goes into its tank, in its sender's name. No other gas moves, except in an outflow
  // or out of a stocktake's tank.
  claim every i, after in @holdings {
    before = (old @holdings).get(i) else Holding(after.customer_id)
    after.customer_id == before.customer_id and every place: Place {
      added = event.delivered_to(after.customer_id, place)
      event.flows_through(place)
        or (after.gas_in(place).co2 == before.gas_in(place).co2 + added.co2
          and after.gas_in(place).impurities == before.gas_in(place).impurities + added.impurities)
    }
  }

  // A month's injected CO2 is what has gone into the wells in it. A leak doesn't take it back.
  claim every i, after in @holdings {
    before = (old @holdings).get(i) else Holding(after.customer_id)
    so_far = if opens_month { 0 } else { before.co2_injected_this_month.units }
    after.co2_injected_this_month.units
      == so_far
        + if event is :flow(source, :into(:well(_)), _) {
          co2_taken(before, after, source)
        } else {
          0
        }
  }

  // What a surplus can hold is the CO2 injected from its tank since a stocktake there showed none,
  // less what has become lasting.
  claim every i, after in @holdings {
    before = (old @holdings).get(i) else Holding(after.customer_id)
    every id: Int {
      so_far = before.unconfirmed_from(id).units
      after.unconfirmed_from(id).units == match event {
        :flow(:tank(tank_id), :into(:well(_)), _) if tank_id == id =>
          so_far + co2_taken(before, after, :tank(id))
        :flow(:tank(tank_id), :air, _) if tank_id == id =>
          so_far - (after.lasting.units - before.lasting.units)
        :stocktake(tank_id, measured, tolerance) if tank_id == id => if (old self).grams_of_surplus(
          id, measured, tolerance,
        ) == 0 {
          0
        } else {
          so_far
        }
        else => so_far
      }
    }
  }

  // A stocktake replaces its tank's holds, and a vent's shortfall makes that much of them last.
  // Nothing else changes one.
  claim match event {
    :stocktake(tank_id, measured, tolerance) => @has_divided_holds(
      old self,
      tank_id,
      (old self).grams_of_surplus(tank_id, measured, tolerance),
    )
    :flow(:tank(tank_id), :air, metered) => @has_made_holds_last(
      old self,
      tank_id,
      max(metered.units - (old self).grams_in(:tank(tank_id)), 0),
    )
    else => every i, after in @holdings {
      identical(after.holds, ((old @holdings).get(i) else Holding(after.customer_id)).holds)
    }
  }

  // Nothing frees held gas that has been vented, and only a vent from a tank adds to it.
  claim every i, after in @holdings {
    before = (old @holdings).get(i) else Holding(after.customer_id)
    after.lasting == before.lasting
      or (after.lasting > before.lasting and event is :flow(:tank(_), :air, _))
  }

  // No more of a customer's CO2 is held than it had injected from that tank in that time.
  claim if event is :stocktake(tank_id, _, _) {
    every after in @holdings {
      after.grams_held_for(tank_id) <= after.unconfirmed_from(tank_id).units
    }
  }

  // Emissions are charged only when a month ends, and before the next month's first event counts.
  claim every i, after in @holdings {
    before = (old @holdings).get(i) else Holding(after.customer_id)
    charged = after.emissions.units - before.emissions.units
    if opens_month { (old self).is_fair_charge(before, charged) } else { charged == 0 }
  }

  claim @unshared_emissions
    == (if opens_month and (old self).can_share_emissions() { 0 } else { old @unshared_emissions })
      + if event is :emission(mass) { mass } else { 0 }

  month = time.date(at).year_month()
  if @open_month != month {
    @close_month()
    @open_month = month
  }

  match event {
    :delivery(customer_id, tank_id, delivered) => @deliver(customer_id, tank_id, delivered)
    :flow(source, destination, mass) => {
      shortfall = @draw(source, destination, mass)
      if source is :tank(tank_id) and destination is :air { @make_holds_last(tank_id, shortfall) }
    }
    :emission(mass) => {
      @emitted += mass
      @unshared_emissions += mass
    }
    :stocktake(tank_id, measured, tolerance) => {
      found = @compare(tank_id, measured, tolerance)
      _ = @draw(:tank(tank_id), :air, found.missing_kg)
      @replace_holds(tank_id, found.surplus_kg)
    }
  }
}

// Returns what a stocktake would find, if it were the next event.
pub fn Books.compare(self, tank_id: Int, measured: Mass, tolerance: Mass) -> Finding {
  spec held = @grams_in(:tank(tank_id))

  claim result.measured_kg == measured and result.book_kg.units == held
  claim result.missing_kg.units == stock.grams_missing(held, measured.units, tolerance.units)
  claim result.surplus_kg.units == @grams_of_surplus(tank_id, measured, tolerance)

  stock.compare(
    @holdings.sum(holding => holding.gas_in(:tank(tank_id)).mass()),
    measured,
    tolerance,
  )
}

spec fn Books.grams_of_surplus(self, tank_id: Int, measured: Mass, tolerance: Mass) -> Int {
  stock.grams_of_surplus(@grams_in(:tank(tank_id)), measured.units, tolerance.units)
}

// Whether this tank's holds are a surplus of that many grams, but no more than the CO2 that was
// unconfirmed, in proportion to that CO2. Other tanks' holds have to be as they were.
spec fn Books.has_divided_holds(self, before: Books, tank_id: Int, surplus: Int) -> Bool {
  whole = before.holdings.sum(holding => holding.unconfirmed_from(tank_id).units)
  held = min(surplus, whole)
  @holdings.size == before.holdings.size
    and @holdings.sum(holding => holding.grams_held_for(tank_id)) == held
    and every i, earlier in before.holdings {
      weight = earlier.unconfirmed_from(tank_id).units
      gas.is_fair_share(@holdings[i].grams_held_for(tank_id), held, weight, whole)
        and every id: Int {
          id == tank_id or @holdings[i].holds.get(id) == earlier.holds.get(id)
        }
    }
}

// A surplus may be gas that was counted as injected, so that much is held until it's explained.
fn Books.replace_holds(edit self, tank_id: Int, surplus: Mass) {
  claim @has_divided_holds(old self, tank_id, surplus.units)
  claim every after in @holdings {
    after.grams_held_for(tank_id) <= after.unconfirmed_from(tank_id).units
  }

  claim every i, before in old @holdings {
    every id: Int {
      @holdings[i].unconfirmed_from(id)
        == if id == tank_id and surplus == 0 { 0 } else { before.unconfirmed_from(id) }
    }
  }

  // No gas moves, and nobody's emissions or lasting hold change.
  claim every i, before in old @holdings {
    @holdings[i].differs_only_in_holds(before) and @holdings[i].lasting == before.lasting
  }

  weights = @holdings.map(holding => holding.unconfirmed_from(tank_id))
  shares = gas.divide(min(surplus, weights.sum()), weights)
  prove weights.sum(weight => weight.units)
    == @holdings.sum(holding => holding.unconfirmed_from(tank_id).units)
  prove every i, share in shares { share <= weights[i] }
  for i in 0..@holdings.size {
    invariant every j in 0..i { @holdings[j].grams_held_for(tank_id) == shares[j].units }
    invariant every j in i..@holdings.size { identical(@holdings[j], (old @holdings)[j]) }
    invariant every j in 0..i {
      every id: Int {
        @holdings[j].unconfirmed_from(id)
          == if id == tank_id and surplus == 0 {
            0
          } else {
            (old @holdings)[j].unconfirmed_from(id)
          }
      }
    }

    @holdings[i].replace_hold(tank_id, shares[i], confirms: surplus == 0)
  }

  prove @holdings.sum(holding => holding.grams_held_for(tank_id))
    == shares.sum(share => share.units)
}

// Whether that many grams of this tank's holds have become lasting, or all if they were less, in
// proportion to those holds.
spec fn Books.has_made_holds_last(self, before: Books, tank_id: Int, shortfall: Int) -> Bool {
  whole = before.holdings.sum(holding => holding.grams_held_for(tank_id))
  vented = min(shortfall, whole)
  @holdings.size == before.holdings.size
    and @holdings.sum(holding => holding.lasting.units)
      == before.holdings.sum(holding => holding.lasting.units) + vented
    and every i, earlier in before.holdings {
      part = @holdings[i].lasting.units - earlier.lasting.units
      gas.is_fair_share(part, vented, earlier.grams_held_for(tank_id), whole)
        and has_made_lasting(earlier, @holdings[i], tank_id)
    }
}

// What a vent took beyond the books' gas was the surplus. The next stocktake won't find it, but
// that's no sign that it was stored.
fn Books.make_holds_last(edit self, tank_id: Int, shortfall: Mass) {
  claim @has_made_holds_last(old self, tank_id, shortfall.units)

  // No gas moves, and nobody's emissions change.
  claim every i, before in old @holdings {
    @holdings[i].differs_only_in_holds(before) and @holdings[i].lasting >= before.lasting
  }

  weights = @holdings.map(holding => holding.held_for(tank_id))
  shares = gas.divide(min(shortfall, weights.sum()), weights)
  prove weights.sum(weight => weight.units)
    == @holdings.sum(holding => holding.grams_held_for(tank_id))
  prove shares.sum(share => share.units)
    == min(shortfall.units, weights.sum(weight => weight.units))
  for i in 0..@holdings.size {
    invariant @holdings.sum(holding => holding.lasting.units)
      == (old @holdings).sum(holding => holding.lasting.units)
        + shares[..i].sum(share => share.units)
    invariant every j in i..@holdings.size { identical(@holdings[j], (old @holdings)[j]) }
    invariant every j in 0..i {
      @holdings[j].lasting == (old @holdings)[j].lasting + shares[j]
        and has_made_lasting((old @holdings)[j], @holdings[j], tank_id)
    }

    @holdings[i].make_lasting(tank_id, shares[i])
  }
}

fn Books.deliver(edit self, customer_id: Int, tank_id: Int, delivered: Gas) {
  // The site receives just what was delivered, and nobody else is credited with it.
  claim @holdings.sum(holding => holding.received.co2)
    == (old @holdings).sum(holding => holding.received.co2) + delivered.co2
  claim @holdings.sum(holding => holding.received.impurities)
    == (old @holdings).sum(holding => holding.received.impurities) + delivered.impurities
  claim every i, before in old @holdings {
    before.customer_id == customer_id or identical(@holdings[i], before)
  }

  claim every i in (old @holdings).size..@holdings.size { @holdings[i].customer_id == customer_id }
  claim any holding in @holdings { holding.customer_id == customer_id }

  // It's neither injected, held nor charged for.
  claim every i, after in @holdings {
    before = (old @holdings).get(i) else Holding(customer_id)
    after.emissions == before.emissions
      and after.co2_injected_this_month == before.co2_injected_this_month
      and identical(after.unconfirmed, before.unconfirmed)
      and identical(after.holds, before.holds)
      and after.lasting == before.lasting
  }

  if @holdings.find_where(holding => holding.customer_id == customer_id) is some(i) {
    @holdings[i].receive(tank_id, delivered)
  } else {
    var holding = Holding(customer_id)
    holding.receive(tank_id, delivered)
    @holdings.push(holding)
  }
}

pub spec fn Books.grams_in(self, place: Place) -> Int {
  @holdings.sum(holding => holding.grams_in(place))
}

spec fn Books.grams_short(self, equipment_id: Int) -> Int {
  (@shortfalls.get(equipment_id) else 0).units
}

// Whether one customer gave up its fair share, when `moved` of the `held` grams left `source`.
spec fn gave_its_share(
  before: Holding,
  after: Holding,
  source: Place,
  moved: Int,
  held: Int,
) -> Bool {
  taken = before.grams_in(source) - after.grams_in(source)
  co2 = co2_taken(before, after, source)
  gas.is_fair_share(taken, moved, before.grams_in(source), held)
    and gas.is_fair_share(co2, taken, before.co2_grams_in(source), before.grams_in(source))
}

// Whether what a customer gave up has arrived, or been lost, in its name.
spec fn has_arrived(
  before: Holding,
  after: Holding,
  source: Place,
  destination: Destination,
) -> Bool {
  taken = before.grams_in(source) - after.grams_in(source)
  co2 = co2_taken(before, after, source)
  match destination {
    :into(place) => after.grams_in(place) == before.grams_in(place) + taken
      and after.co2_grams_in(place) == before.co2_grams_in(place) + co2
      and after.lost == before.lost
    :air => after.grams_lost() == before.grams_lost() + taken
      and after.lost.co2.units == before.lost.co2.units + co2
  }
}

spec fn has_gained_nothing(before: Holding, after: Holding) -> Bool {
  after.received == before.received
    and after.lost.co2 >= before.lost.co2
    and after.lost.impurities >= before.lost.impurities
    and every place: Place {
      after.gas_in(place).co2 <= before.gas_in(place).co2
        and after.gas_in(place).impurities <= before.gas_in(place).impurities
    }
}

// Moves a metered mass out of `source`, taking from each customer in proportion to what they have
// there. Returns the shortfall, which is what `source` doesn't hold, and is nobody's gas.
fn Books.draw(edit self, source: Place, destination: Destination, metered: Mass) -> Mass {
  require destination != :into(source)
  spec held = (old self).grams_in(source)
  spec moved = min(metered.units, held)

  claim result.units == metered.units - moved
  claim @holdings.size == (old @holdings).size
  claim every i, before in old @holdings {
    @holdings[i].customer_id == before.customer_id and @holdings[i].received == before.received
  }

  // A customer with no gas in this equipment isn't touched.
  claim every i, before in old @holdings {
    if before.grams_in(source) == 0 { identical(@holdings[i], before) }
  }

  // The others give up their fair shares, which add up to what was moved.
  claim every i, before in old @holdings {
    gave_its_share(before, @holdings[i], source, moved, held)
  }

  claim @grams_in(source) == held - moved
  claim every i, before in old @holdings { has_arrived(before, @holdings[i], source, destination) }

  // It counts as injected only if it goes into a well, and nobody's emissions change.
  claim every i, before in old @holdings {
    injected = if destination is :into(:well(_)) {
      co2_taken(before, @holdings[i], source)
    } else {
      0
    }

    @holdings[i].co2_injected_this_month.units == before.co2_injected_this_month.units + injected
      and @holdings[i].emissions == before.emissions
  }

  // What's injected is unconfirmed for the tank that it left, and no hold changes.
  claim every i, before in old @holdings {
    identical(@holdings[i].holds, before.holds)
      and @holdings[i].lasting == before.lasting
      and every id: Int {
        is_injected = source == :tank(id) and destination is :into(:well(_))
        @holdings[i].unconfirmed_from(id).units - before.unconfirmed_from(id).units
          == if is_injected { co2_taken(before, @holdings[i], source) } else { 0 }
      }
  }

  // Nobody gains by what goes into the air.
  claim if destination is :air {
    every i, before in old @holdings { has_gained_nothing(before, @holdings[i]) }
  }

  // Gas in other equipment stays where it is.
  claim every i, before in old @holdings {
    every place: Place {
      if place != source and destination != :into(place) {
        @holdings[i].gas_in(place) == before.gas_in(place)
      }
    }
  }

  // What couldn't be moved is recorded, against this equipment alone.
  claim every id: Int {
    @grams_short(id)
      == (old self).grams_short(id) + if id == source.id() { metered.units - moved } else { 0 }
  }

  weights = @holdings.map(holding => holding.gas_in(source).mass())
  available = min(metered, weights.sum())
  shares = gas.divide(available, weights)
  prove weights.sum(weight => weight.units) == held
  prove shares.sum(share => share.units) == moved
  for i in 0..@holdings.size {
    // Without this, the proof that the shares add up needs a long search.
    invariant @holdings.sum(holding => holding.grams_in(source))
      == held - shares[..i].sum(share => share.units)

    @holdings[i].send(source, destination, shares[i])
  }

  shortfall = metered - available
  if shortfall > 0 { @shortfalls.get_or_insert(source.id(), 0) += shortfall }
  shortfall
}

spec fn Books.co2_grams_injected_this_month(self) -> Int {
  @holdings.sum(holding => holding.co2_injected_this_month.units)
}

spec fn Books.co2_grams_in_wells(self) -> Int {
  @holdings.sum(holding => holding.co2_grams_in_wells())
}

spec fn Books.can_share_emissions(self) -> Bool {
  @co2_grams_injected_this_month() > 0 or @co2_grams_in_wells() > 0
}

// Whether `grams` is this holding's share of the emissions that haven't been shared yet.
pub spec fn Books.is_fair_charge(self, holding: Holding, grams: Int) -> Bool {
  amount = @unshared_emissions.units
  injected = @co2_grams_injected_this_month()
  if injected > 0 {
    gas.is_fair_share(grams, amount, holding.co2_injected_this_month.units, injected)
  } else {
    gas.is_fair_share(grams, amount, holding.co2_grams_in_wells(), @co2_grams_in_wells())
  }
}

// Shares the month's emissions by the CO2 that each customer had injected in it, or failing that,
// by the CO2 that each has in the wells. If the wells are empty, they wait for a later month.
pub fn Books.close_month(edit self) {
  spec stored = (old self).co2_grams_in_wells()

  claim @emitted == old @emitted and @holdings.size == (old @holdings).size
  claim @unshared_emissions
    == if (old self).can_share_emissions() { 0 } else { old @unshared_emissions }
  claim every i, before in old @holdings {
    after = @holdings[i]
    after.customer_id == before.customer_id
      and after.received == before.received
      and after.lost == before.lost
      and identical(after.tanks, before.tanks)
      and identical(after.wells, before.wells)
      and identical(after.unconfirmed, before.unconfirmed)
      and identical(after.holds, before.holds)
      and after.lasting == before.lasting
  }

  claim every i, before in old @holdings {
    (old self).is_fair_charge(before, @holdings[i].emissions.units - before.emissions.units)
  }

  claim every holding in @holdings { holding.co2_injected_this_month == 0 }

  injections = @holdings.map(holding => holding.co2_injected_this_month)
  stores = @holdings.map(holding => holding.in_wells().co2)
  prove every i, holding in @holdings { stores[i].units == holding.co2_grams_in_wells() }
  prove stores.sum(store => store.units) == stored
  prove every i, holding in @holdings { holding.co2_injected_this_month == injections[i] }
  prove if injections.sum() == 0 {
    every injected in injections { injected == 0 }
  }

  weights = if injections.sum() > 0 { injections } else { stores }
  if weights.sum() == 0 { return }

  shares = gas.divide(@unshared_emissions, weights)
  for i in 0..@holdings.size {
    invariant @holdings.sum(holding => holding.emissions)
      == (old @holdings).sum(holding => holding.emissions) + shares[..i].sum()

    @holdings[i].close_month(shares[i])
  }

  @unshared_emissions = 0
}
