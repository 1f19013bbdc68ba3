expect Gas.of(1000, 0.95) == Gas { co2: 950, impurities: 50 }
expect Gas.of(0.001, 0.999999) == Gas { co2: 0, impurities: 0.001 }
expect Gas.of(1_000_000_000, 1) == Gas { co2: 1_000_000_000, impurities: 0 }

expect Gas { co2: 950, impurities: 50 }.portion(100) == Gas { co2: 95, impurities: 5 }
expect Gas { co2: 0.002, impurities: 0.001 }.portion(0.001) == Gas { co2: 0.001, impurities: 0 }
expect Gas {}.portion(0) == Gas {}

expect divide(100, [600, 0, 400]) == [60, 0, 40]
expect divide(0.001, [0, 1, 2]) == [0, 0, 0.001]
expect divide(1, [5, 5, 5]) == [0.334, 0.333, 0.333]
expect divide(0, [0, 0]) == [0, 0]

// The products of these don't fit in 64 bits.
expect divide(1_000_000_000, [3_000_000_000_000, 1_000_000_000_000]) == [750_000_000, 250_000_000]
