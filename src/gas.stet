// Amounts of gas, and how they're divided without losing a gram.
import json { Json }

pub type Kg = Decimal(3)
pub type Mass = Kg where it >= 0

// The part of a gas that is CO2, by mass.
pub type Purity = Decimal(6) where 0 <= it <= 1

pub data Gas { co2: Mass = 0, impurities: Mass = 0 }

pub Gas is Json {
  co2 as "co2_kg"
  impurities as "impurities_kg"
}

// The CO2 is rounded down, so that nobody is credited with more than they sent.
pub fn Gas.of(mass: Mass, purity: Purity) -> Gas {
  claim result.co2 + result.impurities == mass
  claim is_at_purity(result, purity)

  co2 = mass.mul(purity, :floor) else panic("a part is no more than the whole")
  Gas { co2, impurities: mass - co2 }
}

pub spec fn is_at_purity(gas: Gas, purity: Purity) -> Bool {
  0 <= (gas.co2.units + gas.impurities.units) * purity.units - gas.co2.units * 1_000_000 < 1_000_000
}

pub fn Gas.mass(self) -> Mass { @co2 + @impurities }

pub fn Gas.plus(self, other: Gas) -> Gas {
  Gas { co2: @co2 + other.co2, impurities: @impurities + other.impurities }
}

pub fn Gas.minus(self, part: Gas) -> Gas {
  Gas { co2: @co2 - part.co2, impurities: @impurities - part.impurities }
}

pub fn total(parts: [Gas]) -> Gas {
  Gas { co2: parts.sum(part => part.co2), impurities: parts.sum(part => part.impurities) }
}

// Returns `mass` of this gas, at the same purity. Its CO2 is rounded to the nearest gram, so that
// many small portions don't drift either way.
pub fn Gas.portion(self, mass: Mass) -> Gas {
  require mass <= @mass()
  claim result.co2 + result.impurities == mass
  claim result.co2 <= @co2 and result.impurities <= @impurities
  claim is_fair_share(result.co2.units, mass.units, @co2.units, @co2.units + @impurities.units)

  if mass == 0 { return Gas {} }
  co2 = mass.mul_div(@co2.units, @mass().units, :half_even)
    else panic("a part is no more than the whole")
  Gas { co2, impurities: mass - co2 }
}

// Whether `share` is less than a gram from `amount * weight / whole`. All four are in grams.
pub spec fn is_fair_share(share: Int, amount: Int, weight: Int, whole: Int) -> Bool {
  if whole == 0 { share == 0 } else { -whole < share * whole - amount * weight < whole }
}

// Divides an amount in proportion to the weights.
pub fn divide(amount: Mass, weights: [Mass]) -> List<Kg> {
  require amount == 0 or weights.sum() > 0
  spec whole = weights.sum(weight => weight.units)
  claim result.size == weights.size and result.sum() == amount
  claim every i, share in result {
    is_fair_share(share.units, amount.units, weights[i].units, whole)
  }

  claim every i, share in result { share >= 0 and (weights[i] > 0 or share == 0) }

  if amount == 0 { return List.filled(weights.size, Kg(0)) }
  Kg(amount).split_by_weights(weights.map(weight => weight.units))
    else panic("some weight is above zero")
}
