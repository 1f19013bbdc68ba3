test "a customer's gas keeps its purity through a tank, a well and a leak" {
  var holding = Holding(1)
  holding.receive(1, Gas.of(1000, 0.9))
  holding.send(:tank(1), :into(:tank(2)), 600)
  holding.send(:tank(2), :into(:well(3)), 500)
  holding.send(:well(3), :air, 10)

  expect holding.gas_in(:tank(1)) == Gas { co2: 360, impurities: 40 }
  expect holding.in_tanks() == Gas { co2: 450, impurities: 50 }
  expect holding.in_wells() == Gas { co2: 441, impurities: 49 }
  expect holding.lost == Gas { co2: 9, impurities: 1 }
}

test "deliveries of two purities mix" {
  var holding = Holding(1)
  holding.receive(1, Gas.of(100, 1))
  holding.receive(1, Gas.of(100, 0.8))
  holding.send(:tank(1), :into(:well(2)), 100)
  expect holding.in_wells() == Gas { co2: 90, impurities: 10 }
}
