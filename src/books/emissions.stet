// How the site's emissions are charged to the customers, a month at a time.
part of books

// Shares the month's emissions by the CO2 that each customer had injected in it, or failing that,
// by the CO2 that each has in the wells. If the wells are empty, they wait for a later month.
pub fn Books.close_month(edit self) {
  spec stored = (old self).co2_grams_in_wells()

  claim @emitted == old @emitted and @holdings.size == (old @holdings).size
  claim @unshared_emissions
    == if (old self).can_share_emissions() { 0 } else { old @unshared_emissions }
  claim every i, before in old @holdings {
    after = @holdings[i]
    after.customer_id == before.customer_id
      and after.received == before.received
      and after.lost == before.lost
      and identical(after.tanks, before.tanks)
      and identical(after.wells, before.wells)
      and after.has_same_holds(before)
  }

  claim every i, before in old @holdings {
    (old self).is_fair_charge(before, @holdings[i].emissions.units - before.emissions.units)
  }

  claim every holding in @holdings { holding.co2_injected_this_month == 0 }

  injections = @holdings.map(holding => holding.co2_injected_this_month)
  stores = @holdings.map(holding => holding.in_wells().co2)
  prove every i, holding in @holdings { stores[i].units == holding.co2_grams_in_wells() }
  prove stores.sum(store => store.units) == stored
  prove every i, holding in @holdings { holding.co2_injected_this_month == injections[i] }
  prove if injections.sum() == 0 {
    every injected in injections { injected == 0 }
  }

  weights = if injections.sum() > 0 { injections } else { stores }
  if weights.sum() == 0 { return }

  shares = gas.divide(@unshared_emissions, weights)
  for i in 0..@holdings.size {
    invariant @holdings.sum(holding => holding.emissions)
      == (old @holdings).sum(holding => holding.emissions) + shares[..i].sum()

    @holdings[i].close_month(shares[i])
  }

  @unshared_emissions = 0
}

// Whether `grams` is this holding's share of the emissions that haven't been shared yet.
pub spec fn Books.is_fair_charge(self, holding: Holding, grams: Int) -> Bool {
  amount = @unshared_emissions.units
  injected = @co2_grams_injected_this_month()
  if injected > 0 {
    gas.is_fair_share(grams, amount, holding.co2_injected_this_month.units, injected)
  } else {
    gas.is_fair_share(grams, amount, holding.co2_grams_in_wells(), @co2_grams_in_wells())
  }
}

spec fn Books.can_share_emissions(self) -> Bool {
  @co2_grams_injected_this_month() > 0 or @co2_grams_in_wells() > 0
}

spec fn Books.co2_grams_injected_this_month(self) -> Int {
  @holdings.sum(holding => holding.co2_injected_this_month.units)
}

spec fn Books.co2_grams_in_wells(self) -> Int {
  @holdings.sum(holding => holding.co2_grams_in_wells())
}

// ## The rules that `apply` keeps
// `opens_month` is true of a month's first event, which closes the month before.

// An emission waits to be shared, along with any that a closed month had nobody to charge for.
spec fn Books.has_counted_an_emission(
  self,
  before: Books,
  event: Event,
  opens_month: Bool,
) -> Bool {
  added = if event is :emission(mass) { mass.units } else { 0 }
  were_shared = opens_month and before.can_share_emissions()
  @emitted.units == before.emitted.units + added
    and @unshared_emissions.units
      == added + if were_shared { 0 } else { before.unshared_emissions.units }
}

// A month's injected CO2 is what has gone into the wells in it. A leak doesn't take it back.
spec fn Books.has_counted_the_months_injections(
  self,
  before: Books,
  event: Event,
  opens_month: Bool,
) -> Bool {
  @every_holding_since(before, (was, now) => {
    so_far = if opens_month { 0 } else { was.co2_injected_this_month.units }
    added = if event is :flow(source, :into(:well(_)), _) { co2_taken(was, now, source) } else { 0 }
    now.co2_injected_this_month.units == so_far + added
  })
}

// Emissions are charged only when a month ends, and before the next month's first event counts.
spec fn Books.has_charged_only_a_closed_month(self, before: Books, opens_month: Bool) -> Bool {
  @every_holding_since(before, (was, now) => {
    charged = now.emissions.units - was.emissions.units
    if opens_month { before.is_fair_charge(was, charged) } else { charged == 0 }
  })
}
