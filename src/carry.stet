// How customers whose net amounts are above zero carry emissions for those below it.
import ./gas { Kg, Mass }

spec fn grams_above(nets: [Kg]) -> Int { nets.sum(net => max(net.units, 0)) }
spec fn grams_below(nets: [Kg]) -> Int { nets.sum(net => max(-net.units, 0)) }

// Whether going from `before` to `after` is one customer's part in what's carried among `nets`.
pub spec fn is_fair(before: Kg, after: Kg, nets: [Kg]) -> Bool {
  carried = min(grams_above(nets), grams_below(nets))
  if before >= 0 {
    gas.is_fair_share(before.units - after.units, carried, before.units, grams_above(nets))
  } else {
    gas.is_fair_share(after.units - before.units, carried, -before.units, grams_below(nets))
  }
}

// Takes each customer's net amount by its own emissions, and returns what carrying makes of it.
pub fn nets_after(nets: [Kg]) -> List<Kg> {
  claim result.size == nets.size and result.sum() == nets.sum()
  claim every i, net in nets { is_fair(net, result[i], nets) }

  // Nobody is taken past zero or away from it, and one side gets all the way there.
  claim every i, net in nets { min(net, 0) <= result[i] <= max(net, 0) }
  claim result.all(net => net >= 0) or result.all(net => net <= 0)

  above: List<Mass> = nets.map(net => max(net, 0))
  below: List<Mass> = nets.map(net => max(-net, 0))
  carried = min(above.sum(), below.sum())
  borne = gas.divide(carried, above)
  relieved = gas.divide(carried, below)

  // The side with the smaller total has all of it to divide, so no gram is rounded there.
  prove if carried == above.sum() {
    every i in 0..nets.size { borne[i] == above[i] }
  }

  prove if carried == below.sum() {
    every i in 0..nets.size { relieved[i] == below[i] }
  }

  List.filled_by(nets.size, i => nets[i] - borne[i] + relieved[i])
}
