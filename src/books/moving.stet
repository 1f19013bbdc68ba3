// How gas comes to the site, and moves between tanks, wells and the air.
part of books

pub spec fn Books.grams_in(self, place: Place) -> Int {
  @holdings.sum(holding => holding.grams_in(place))
}

fn Books.mass_in(self, place: Place) -> Mass {
  claim result.units == @grams_in(place)

  @holdings.sum(holding => holding.gas_in(place).mass())
}

fn Books.deliver(edit self, customer_id: Int, tank_id: Int, delivered: Gas) {
  // The site receives just what was delivered, and nobody else is credited with it.
  claim @has_received(old self, delivered)
  claim every i, before in old @holdings {
    before.customer_id == customer_id or identical(@holdings[i], before)
  }

  claim every i in (old @holdings).size..@holdings.size { @holdings[i].customer_id == customer_id }
  claim any holding in @holdings { holding.customer_id == customer_id }

  // It's neither injected, held nor charged for.
  claim @every_holding_since(
    old self,
    (was, now) => now.emissions == was.emissions
      and now.co2_injected_this_month == was.co2_injected_this_month
      and now.has_same_holds(was),
  )

  if @holdings.find_where(holding => holding.customer_id == customer_id) is some(i) {
    @holdings[i].receive(tank_id, delivered)
  } else {
    var holding = Holding(customer_id)
    holding.receive(tank_id, delivered)
    @holdings.push(holding)
  }
}

spec fn Books.has_received(self, before: Books, delivered: Gas) -> Bool {
  @holdings.sum(holding => holding.received.co2)
      == before.holdings.sum(holding => holding.received.co2) + delivered.co2
    and @holdings.sum(holding => holding.received.impurities)
      == before.holdings.sum(holding => holding.received.impurities) + delivered.impurities
}

// Moves gas out of `source`, taking from each customer in proportion to what they have there.
fn Books.draw(edit self, source: Place, destination: Destination, mass: Mass) {
  require destination != :into(source)
  proved require mass.units <= @grams_in(source)
  spec held = (old self).grams_in(source)

  claim @holdings.size == (old @holdings).size
  claim every i, before in old @holdings {
    @holdings[i].customer_id == before.customer_id and @holdings[i].received == before.received
  }

  // A customer with no gas in this equipment isn't touched.
  claim every i, before in old @holdings {
    if before.grams_in(source) == 0 { identical(@holdings[i], before) }
  }

  // The others give up their fair shares.
  claim @has_moved(old self, source, destination, mass.units)

  // It counts as injected only if it goes into a well, and nobody's emissions change.
  claim every i, before in old @holdings {
    injected = if destination is :into(:well(_)) {
      co2_taken(before, @holdings[i], source)
    } else {
      0
    }

    @holdings[i].co2_injected_this_month.units == before.co2_injected_this_month.units + injected
      and @holdings[i].emissions == before.emissions
  }

  // What's injected is unconfirmed for the tank that it left, and no hold changes.
  claim every i, before in old @holdings {
    @holdings[i].has_counted_flow(before, source, destination)
  }

  // Nobody gains by what goes into the air.
  claim if destination is :air {
    every i, before in old @holdings { has_gained_nothing(before, @holdings[i]) }
  }

  // Gas in other equipment stays where it is.
  claim every i, before in old @holdings {
    every place: Place {
      if place != source and destination != :into(place) {
        @holdings[i].gas_in(place) == before.gas_in(place)
      }
    }
  }

  weights = @holdings.map(holding => holding.gas_in(source).mass())
  shares = gas.divide(mass, weights)
  prove weights.sum(weight => weight.units) == held
  for i in 0..@holdings.size {
    // Without this, the proof that the shares add up needs a long search.
    invariant @holdings.sum(holding => holding.grams_in(source))
      == held - shares[..i].sum(share => share.units)

    @holdings[i].send(source, destination, shares[i])
  }
}

// Whether that many grams have left `source`, and each customer's fair share of them has arrived,
// or been lost, in its name.
spec fn Books.has_moved(
  self,
  before: Books,
  source: Place,
  destination: Destination,
  grams: Int,
) -> Bool {
  held = before.grams_in(source)
  @holdings.size == before.holdings.size
    and @grams_in(source) == held - grams
    and every i, was in before.holdings {
      gave_its_share(was, @holdings[i], source, grams, held)
        and has_arrived(was, @holdings[i], source, destination)
    }
}

// Whether one customer gave up its fair share, when `moved` of the `held` grams left `source`.
spec fn gave_its_share(
  before: Holding,
  after: Holding,
  source: Place,
  moved: Int,
  held: Int,
) -> Bool {
  taken = before.grams_in(source) - after.grams_in(source)
  co2 = co2_taken(before, after, source)
  gas.is_fair_share(taken, moved, before.grams_in(source), held)
    and gas.is_fair_share(co2, taken, before.co2_grams_in(source), before.grams_in(source))
}

// Whether what a customer gave up has arrived, or been lost, in its name.
spec fn has_arrived(
  before: Holding,
  after: Holding,
  source: Place,
  destination: Destination,
) -> Bool {
  taken = before.grams_in(source) - after.grams_in(source)
  co2 = co2_taken(before, after, source)
  match destination {
    :into(place) => after.grams_in(place) == before.grams_in(place) + taken
      and after.co2_grams_in(place) == before.co2_grams_in(place) + co2
      and after.lost == before.lost
    :air => after.grams_lost() == before.grams_lost() + taken
      and after.lost.co2.units == before.lost.co2.units + co2
  }
}

spec fn has_gained_nothing(before: Holding, after: Holding) -> Bool {
  after.received == before.received
    and after.lost.co2 >= before.lost.co2
    and after.lost.impurities >= before.lost.impurities
    and every place: Place {
      after.gas_in(place).co2 <= before.gas_in(place).co2
        and after.gas_in(place).impurities <= before.gas_in(place).impurities
    }
}

// ## The rules that `apply` keeps

// Only a delivery brings gas to the site.
spec fn Books.has_received_only_a_delivery(self, before: Books, event: Event) -> Bool {
  @has_received(before, if event is :delivery(_, _, delivered) { delivered } else { Gas {} })
}

// A customer's first delivery opens its holding, and nothing else does. None is ever closed.
spec fn Books.has_opened_only_a_senders_holding(self, before: Books, event: Event) -> Bool {
  :delivery(sender_id, _, _) = event else return @holdings.size == before.holdings.size
  @holdings.size >= before.holdings.size
    and any holding in @holdings { holding.customer_id == sender_id }
}

// An outflow takes what was metered, or else all that's there.
spec fn Books.has_shared_an_outflow(self, before: Books, event: Event) -> Bool {
  :flow(source, destination, metered) = event else return true
  @has_moved(before, source, destination, min(metered.units, before.grams_in(source)))
}

// A delivery goes into its tank, in its sender's name. No other gas moves, except in an outflow or
// out of a stocktake's tank.
spec fn Books.has_moved_no_other_gas(self, before: Books, event: Event) -> Bool {
  @every_holding_since(
    before,
    (was, now) => now.customer_id == was.customer_id and every place: Place {
      added = event.delivered_to(now.customer_id, place)
      event.flows_through(place)
        or (now.gas_in(place).co2 == was.gas_in(place).co2 + added.co2
          and now.gas_in(place).impurities == was.gas_in(place).impurities + added.impurities)
    },
  )
}

// Nobody loses gas, except by a vent or a stocktake of equipment that they had gas in.
spec fn Books.has_lost_gas_only_where_it_was(self, before: Books, event: Event) -> Bool {
  @every_holding_since(
    before,
    (was, now) => now.lost == was.lost
      or (event is :flow(source, :air, _) and was.grams_in(source) > 0)
      or (event is :stocktake(tank_id, _, _) and was.grams_in(:tank(tank_id)) > 0),
  )
}
