// What a biased meter should have read.
import sql { Row }
import ./gas { Mass }

// The true amount, divided by the metered one. The limit keeps totals well inside 64 bits.
pub type Factor = Decimal(6) where 0 < it <= 10

pub data Bias { meter_id: Int, from: Moment, until: Moment, factor: Factor }

pub Bias is Row {
  from as "starts_at"
  until as "ends_at"
}

spec fn applies(bias: Bias, meter_id: Int?, at: Moment) -> Bool {
  meter_id == some(bias.meter_id) and bias.from <= at < bias.until
}

// `biases` are in the order in which they were found. The latest that applies replaces the others,
// so entering a correction twice does no harm, and a factor of 1 undoes one.
pub fn corrected(metered: Mass, meter_id: Int?, at: Moment, biases: [Bias]) -> Mass {
  // Other meters and other times are left alone.
  claim if every bias in biases { not applies(bias, meter_id, at) } { result == metered }

  // Otherwise it's the metered amount times the latest factor, to the nearest gram.
  claim every i, bias in biases {
    if applies(bias, meter_id, at)
        and every j in i + 1..biases.size { not applies(biases[j], meter_id, at) } {
      -500_000 <= result.units * 1_000_000 - metered.units * bias.factor.units <= 500_000
    }
  }

  latest = biases.last_where(bias => meter_id == bias.meter_id and bias.from <= at < bias.until)
    else return metered
  metered.mul(latest.factor, :half_even) else panic("ten times an entry's amount fits")
}
