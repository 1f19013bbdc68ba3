// What the books come to for each customer.
import json { Json }
import ./books { Books }
import ./carry
import ./gas { Gas, Kg, Mass }
import ./holding { Holding }

pub data Balance is Json {
  customer_id: Int,
  received: Gas = Gas {},
  in_tanks: Gas = Gas {},
  injected: Gas = Gas {},  // Less what has come back out of the wells, which is lost.
  lost: Gas = Gas {},
  emissions_kg: Mass = 0,
  net_stored_kg: Kg = 0,
  hold_kg: Mass = 0,  // This is kept back from statements, and isn't taken off the net amount.
}

spec fn adds_up(balance: Balance) -> Bool {
  balance.received.co2 == balance.in_tanks.co2 + balance.injected.co2 + balance.lost.co2
    and balance.received.impurities
      == balance.in_tanks.impurities + balance.injected.impurities + balance.lost.impurities
}

// Whether a balance shows this holding's own gas, and the sum of its holds, lasting or not.
spec fn shows(balance: Balance, holding: Holding) -> Bool {
  balance.customer_id == holding.customer_id
    and balance.received == holding.received
    and balance.lost == holding.lost
    and balance.injected.co2.units == holding.co2_grams_in_wells()
    and balance.injected.impurities == holding.wells.values().sum(held => held.impurities)
    and balance.hold_kg.units == holding.grams_held_in_all()
}

// Returns a balance for each customer who has delivered gas. What's carried is worked out afresh
// each time, and never goes into the books.
pub fn all(books: Books) -> List<Balance> {
  claim result.size == books.holdings.size
  claim every i, balance in result { shows(balance, books.holdings[i]) }
  claim every balance in result { adds_up(balance) }
  claim every balance in result {
    balance.net_stored_kg == balance.injected.co2 - balance.emissions_kg
  }

  // Each has its own share of the emissions, and its part in what's carried.
  claim every i, balance in result {
    own = before_carrying(books)
    carry.is_fair(own[i].net_stored_kg, balance.net_stored_kg, own.map(one => one.net_stored_kg))
  }

  // Once anything is stored, the customers together are credited with the CO2 that's underground,
  // less all that the site has emitted.
  claim if result.any(balance => balance.injected.co2 > 0) {
    result.sum(balance => balance.net_stored_kg)
      == result.sum(balance => balance.injected.co2) - books.emitted
  }

  // Nobody is above zero while another is below it.
  claim result.all(balance => balance.net_stored_kg >= 0)
    or result.all(balance => balance.net_stored_kg <= 0)

  // So all that the customers could be certified for is no more than the site has stored.
  claim result.sum(balance => max(balance.net_stored_kg, 0))
    <= max(result.sum(balance => balance.injected.co2) - books.emitted, 0)

  own = before_carrying(books)
  nets = carry.nets_after(own.map(one => one.net_stored_kg))
  List.filled_by(own.size, i => Balance {
    ..own[i],
    emissions_kg: own[i].injected.co2 - nets[i],
    net_stored_kg: nets[i],
  })
}

// Charges each customer just its own share of each month's emissions. The open month's are shared
// as if it ended here.
fn before_carrying(books: Books) -> List<Balance> {
  claim result.size == books.holdings.size
  claim every i, balance in result {
    holding = books.holdings[i]
    shows(balance, holding)
      and books.is_fair_charge(holding, balance.emissions_kg.units - holding.emissions.units)
  }

  claim every balance in result { adds_up(balance) }
  claim every balance in result {
    balance.net_stored_kg == balance.injected.co2 - balance.emissions_kg
  }

  claim if result.any(balance => balance.injected.co2 > 0) {
    result.sum(balance => balance.net_stored_kg)
      == result.sum(balance => balance.injected.co2) - books.emitted
  }

  var closed = copy books
  closed.close_month()
  balances = closed.holdings.map(holding => of_holding(holding))
  prove every i, balance in balances {
    balance.injected.co2.units == books.holdings[i].co2_grams_in_wells()
  }

  prove balances.sum(balance => balance.injected.co2.units)
    == books.holdings.sum(holding => holding.co2_grams_in_wells())
  prove if balances.any(balance => balance.injected.co2 > 0) { closed.unshared_emissions == 0 }
  prove balances.sum(balance => balance.emissions_kg)
    == closed.holdings.sum(holding => holding.emissions)
  prove balances.sum(balance => balance.net_stored_kg)
    == balances.sum(balance => balance.injected.co2) - balances.sum(balance => balance.emissions_kg)
  balances
}

fn of_holding(holding: Holding) -> Balance {
  injected = holding.in_wells()
  Balance {
    customer_id: holding.customer_id,
    received: holding.received,
    in_tanks: holding.in_tanks(),
    injected,
    lost: holding.lost,
    emissions_kg: holding.emissions,
    net_stored_kg: injected.co2 - holding.emissions,
    hold_kg: holding.held_in_all(),
  }
}

// A customer who has delivered nothing has a balance of zeros.
pub fn of_customer(books: Books, customer_id: Int) -> Balance {
  claim result.customer_id == customer_id and adds_up(result)
  claim result.net_stored_kg == result.injected.co2 - result.emissions_kg
  claim every balance in all(books) {
    if balance.customer_id == customer_id { result == balance }
  }

  claim every holding in books.holdings {
    if holding.customer_id == customer_id { shows(result, holding) }
  }

  claim if every holding in books.holdings { holding.customer_id != customer_id } {
    result == Balance { customer_id }
  }

  // Nobody is credited with more CO2 than they delivered and haven't lost.
  claim result.net_stored_kg <= result.received.co2 - result.lost.co2

  all(books).first_where(balance => balance.customer_id == customer_id) else Balance { customer_id }
}
