// How a surplus, or a vent's shortfall, is divided among the customers' holds.
part of books

// A surplus may be gas that was counted as injected, so that much is held until it's explained.
fn Books.replace_holds(edit self, tank_id: Int, surplus: Mass) {
  claim @has_divided_holds(old self, tank_id, surplus.units)
  claim every i, before in old @holdings { @holdings[i].has_same_gas_and_emissions(before) }
  claim every after in @holdings {
    after.grams_held_for(tank_id) <= after.unconfirmed_from(tank_id).units
  }

  weights = @holdings.map(holding => holding.unconfirmed_from(tank_id))
  shares = gas.divide(min(surplus, weights.sum()), weights)
  prove weights.sum(weight => weight.units)
    == @holdings.sum(holding => holding.unconfirmed_from(tank_id).units)
  prove every i, share in shares { share <= weights[i] }
  for i in 0..@holdings.size {
    invariant every j in 0..i { @holdings[j].grams_held_for(tank_id) == shares[j].units }
    invariant every j in i..@holdings.size { identical(@holdings[j], (old @holdings)[j]) }
    invariant every j in 0..i {
      @holdings[j].has_replaced_hold((old @holdings)[j], tank_id, confirms: surplus == 0)
    }

    @holdings[i].replace_hold(tank_id, shares[i], confirms: surplus == 0)
  }

  prove @holdings.sum(holding => holding.grams_held_for(tank_id))
    == shares.sum(share => share.units)
}

// Whether this tank's holds are a surplus of that many grams, but no more than the CO2 that was
// unconfirmed, in proportion to that CO2. With no surplus, that CO2 has to be confirmed.
spec fn Books.has_divided_holds(self, before: Books, tank_id: Int, surplus: Int) -> Bool {
  whole = before.holdings.sum(holding => holding.unconfirmed_from(tank_id).units)
  held = min(surplus, whole)
  @holdings.size == before.holdings.size
    and @holdings.sum(holding => holding.grams_held_for(tank_id)) == held
    and every i, earlier in before.holdings {
      weight = earlier.unconfirmed_from(tank_id).units
      gas.is_fair_share(@holdings[i].grams_held_for(tank_id), held, weight, whole)
        and @holdings[i].has_replaced_hold(earlier, tank_id, confirms: surplus == 0)
    }
}

// What a vent took beyond the books' gas was the surplus. The next stocktake won't find it, but
// that's no sign that it was stored.
fn Books.make_holds_last(edit self, tank_id: Int, shortfall: Mass) {
  claim @has_made_holds_last(old self, tank_id, shortfall.units)
  claim every i, before in old @holdings { @holdings[i].has_same_gas_and_emissions(before) }

  if shortfall == 0 { return }
  weights = @holdings.map(holding => holding.held_for(tank_id))
  shares = gas.divide(min(shortfall, weights.sum()), weights)
  prove weights.sum(weight => weight.units)
    == @holdings.sum(holding => holding.grams_held_for(tank_id))
  prove shares.sum(share => share.units)
    == min(shortfall.units, weights.sum(weight => weight.units))
  for i in 0..@holdings.size {
    invariant @holdings.sum(holding => holding.lasting.units)
      == (old @holdings).sum(holding => holding.lasting.units)
        + shares[..i].sum(share => share.units)
    invariant every j in i..@holdings.size { identical(@holdings[j], (old @holdings)[j]) }
    invariant every j in 0..i {
      @holdings[j].lasting == (old @holdings)[j].lasting + shares[j]
        and @holdings[j].has_made_lasting((old @holdings)[j], tank_id)
    }

    @holdings[i].make_lasting(tank_id, shares[i])
  }
}

// Whether that many grams of this tank's holds have become lasting, or all if they were less, in
// proportion to those holds.
spec fn Books.has_made_holds_last(self, before: Books, tank_id: Int, shortfall: Int) -> Bool {
  whole = before.holdings.sum(holding => holding.grams_held_for(tank_id))
  vented = min(shortfall, whole)
  @holdings.size == before.holdings.size
    and @holdings.sum(holding => holding.lasting.units)
      == before.holdings.sum(holding => holding.lasting.units) + vented
    and every i, earlier in before.holdings {
      part = @holdings[i].lasting.units - earlier.lasting.units
      gas.is_fair_share(part, vented, earlier.grams_held_for(tank_id), whole)
        and @holdings[i].has_made_lasting(earlier, tank_id)
    }
}

// ## The rules that `apply` keeps

// A stocktake replaces its tank's holds, and a vent's shortfall makes that much of them last.
// Nothing else changes one, though an injection adds to what a later surplus can hold.
spec fn Books.has_updated_holds(self, before: Books, event: Event) -> Bool {
  match event {
    :stocktake(tank_id, measured, tolerance) =>
      @has_divided_holds(before, tank_id, before.grams_of_surplus(tank_id, measured, tolerance))
    :flow(:tank(tank_id), :air, _) =>
      @has_made_holds_last(before, tank_id, before.grams_short_for(event))
    :flow(source, destination, _) =>
      @every_holding_since(before, (was, now) => now.has_counted_flow(was, source, destination))
    :delivery(_, _, _) | :emission(_) =>
      @every_holding_since(before, (was, now) => now.has_same_holds(was))
  }
}

// Nothing frees held gas that has been vented, and only a vent from a tank adds to it.
spec fn Books.has_freed_no_lasting_hold(self, before: Books, event: Event) -> Bool {
  @every_holding_since(
    before,
    (was, now) => now.lasting == was.lasting
      or (now.lasting > was.lasting and event is :flow(:tank(_), :air, _)),
  )
}

// A stocktake holds no more of a customer's CO2 than is unconfirmed for that tank.
spec fn Books.holds_no_more_than_was_injected(self, event: Event) -> Bool {
  :stocktake(tank_id, _, _) = event else return true
  every holding in @holdings {
    holding.grams_held_for(tank_id) <= holding.unconfirmed_from(tank_id).units
  }
}
