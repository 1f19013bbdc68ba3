// Customers 1 and 2 share tank 1, and customer 3 has tank 2 to itself.
fn three_customers() -> Books {
  var books = Books()
  books.deliver(1, 1, Gas.of(600, 1))
  books.deliver(2, 1, Gas.of(400, 0.9))
  books.deliver(3, 2, Gas.of(500, 1))
  books
}

fn noon_on(date: Str) -> Moment { time.parse("{date}T12:00:00Z") else panic("that's a date") }

fn Books.send(edit self, source: Place, destination: Destination, metered: Mass) {
  @apply(noon_on("2027-01-10"), :flow(source, destination, metered))
}

fn Books.co2_lost(self) -> List<Mass> { @holdings.map(holding => holding.lost.co2) }
fn Books.co2_in_wells(self) -> List<Mass> { @holdings.map(holding => holding.in_wells().co2) }

test "a vent is shared by those with gas in that tank" {
  var books = three_customers()
  books.send(:tank(1), :air, 100)
  expect books.co2_lost() == [60, 36, 0]
}

test "a customer whose gas has moved on doesn't share a later vent" {
  var books = three_customers()
  books.send(:tank(1), :into(:well(9)), 1000)
  books.send(:tank(2), :into(:tank(1)), 200)
  books.send(:tank(1), :air, 50)
  expect books.co2_lost() == [0, 0, 50]
}

test "a well's leak is shared by those with gas in that well" {
  var books = three_customers()
  books.send(:tank(1), :into(:well(8)), 500)
  books.send(:tank(2), :into(:well(9)), 500)
  books.send(:well(8), :air, 50)
  expect books.co2_in_wells() == [270, 162, 500]
}

test "what a tank doesn't hold is a shortfall, and is nobody's" {
  var books = three_customers()
  books.send(:tank(1), :into(:well(9)), 1030)
  books.send(:tank(1), :air, 5)
  expect books.co2_in_wells() == [600, 360, 0] and books.co2_lost() == [0, 0, 0]
  expect books.shortfalls.get(1) == 35 and books.total_shortfall() == 35
}

fn Books.emissions_charged(self) -> List<Mass> {
  var closed = copy self
  closed.close_month()
  closed.holdings.map(holding => holding.emissions)
}

test "a month's emissions go by the CO2 injected in that month, whichever came first" {
  var books = three_customers()
  books.apply(noon_on("2027-01-02"), :emission(48))
  books.apply(noon_on("2027-01-31"), :flow(:tank(1), :into(:well(9)), 1000))
  books.apply(noon_on("2027-02-01"), :flow(:tank(2), :into(:well(9)), 100))
  books.apply(noon_on("2027-02-28"), :emission(7))
  expect books.emissions_charged() == [30, 18, 7]
}

test "an idle month's emissions go by the CO2 in the wells" {
  var books = three_customers()
  books.apply(noon_on("2026-01-10"), :flow(:tank(1), :into(:well(9)), 1000))
  books.apply(noon_on("2026-02-10"), :flow(:tank(2), :into(:well(9)), 40))
  books.apply(noon_on("2027-02-10"), :emission(100))
  expect books.emissions_charged() == [60, 36, 4]
}

test "emissions from before the first injection wait for it" {
  var books = three_customers()
  books.apply(noon_on("2026-11-10"), :emission(20))
  books.apply(noon_on("2026-12-10"), :emission(5))
  expect books.emissions_charged() == [0, 0, 0]

  books.apply(noon_on("2027-01-10"), :flow(:tank(2), :into(:well(9)), 100))
  expect books.emissions_charged() == [0, 0, 25]
}

// ## Stocktakes

fn Books.gauge(edit self, tank_id: Int, measured: Mass, tolerance: Mass = 0) {
  @apply(noon_on("2027-01-10"), :stocktake(tank_id, measured, tolerance))
}

test "past the tolerance, all that's missing is shared by those with gas in that tank" {
  var books = three_customers()
  books.gauge(1, 900, tolerance: 100)
  expect books.co2_lost() == [0, 0, 0]

  books.gauge(1, 900, tolerance: 99.999)
  expect books.co2_lost() == [60, 36, 0] and books.total_shortfall() == 0
}

test "a surplus isn't added to the tank, and restores no loss or shortfall" {
  var books = three_customers()
  books.send(:tank(2), :air, 510)
  expect books.finding_of(2, 80, tolerance: 80).surplus_kg == 0
  expect books.finding_of(2, 80, tolerance: 79.999).surplus_kg == 80

  books.gauge(2, 80)
  expect books.finding_of(2, 0, tolerance: 0).book_kg == 0
  expect books.co2_lost() == [0, 0, 500] and books.total_shortfall() == 10
}

fn Books.held_for(self, tank_id: Int) -> List<Mass> {
  @holdings.map(holding => holding.held_for(tank_id))
}

test "a surplus holds only what was really injected from that tank, even if it has since leaked" {
  var books = three_customers()
  books.send(:tank(2), :into(:tank(1)), 500)
  books.send(:tank(1), :into(:well(9)), 1600)
  books.send(:well(9), :air, 750)
  for tank_id in [1, 2] { books.gauge(tank_id, 5000) }
  expect books.held_for(1) == [600, 360, 500] and books.held_for(2) == [0, 0, 0]
}

test "a stocktake that agrees, even by its tolerance, or finds gas missing, ends the holds for good" {
  var books = three_customers()
  books.send(:tank(2), :into(:well(9)), 100)
  books.gauge(2, 430)
  expect books.held_for(2) == [0, 0, 30]

  books.gauge(2, each(400, 430, 300), tolerance: 30)
  expect books.held_for(2) == [0, 0, 0]
  books.gauge(2, 500)
  expect books.held_for(2) == [0, 0, 0]
}

test "a held gram that can't be divided goes to whoever delivered first" {
  var books = Books()
  for customer_id in [2, 1] { books.deliver(customer_id, 1, Gas.of(10, 1)) }
  books.send(:tank(1), :into(:well(9)), 20)
  books.gauge(1, 0.003)
  expect books.held_for(1) == [0.002, 0.001]
}

// ## Lasting holds

fn Books.lasting(self) -> List<Mass> { @holdings.map(holding => holding.lasting) }

test "no shortfall makes a hold last, but that of a vent from the hold's own tank" {
  var books = three_customers()
  books.send(:tank(1), :into(:well(9)), 1000)
  books.gauge(1, 96)
  books.send(:tank(1), :into(:tank(2)), 10)
  books.send(:tank(1), :into(:well(9)), 10)
  books.send(:tank(2), :air, 510)
  books.send(:well(9), :air, 1010)
  expect books.total_shortfall() == 40 and books.lasting() == [0, 0, 0]

  books.send(:tank(1), :air, 48)
  expect books.lasting() == [30, 18, 0] and books.held_for(1) == [30, 18, 0]
  books.send(:tank(1), :air, 100)
  expect books.lasting() == [60, 36, 0] and books.held_for(1) == [0, 0, 0]
}

test "a lasting gram that can't be divided goes to whoever delivered first" {
  var books = Books()
  for customer_id in [2, 1] { books.deliver(customer_id, 1, Gas.of(10, 1)) }
  books.send(:tank(1), :into(:well(9)), 20)
  books.gauge(1, 2)
  books.send(:tank(1), :air, 0.003)
  expect books.lasting() == [0.002, 0.001]
}

// ## Saved books

// Checkpoints in today's databases look like this. Reading them any other way takes a migration.
const as_saved: Str = `
  {"holdings":[
  {"customer_id":1,"received":{"co2_kg":600.000,"impurities_kg":0.000},
    "tanks":[[1,{"co2_kg":0.000,"impurities_kg":0.000}]],
    "wells":[[9,{"co2_kg":600.000,"impurities_kg":0.000}]],
    "lost":{"co2_kg":0.000,"impurities_kg":0.000},
    "co2_injected_this_month":600.000,"emissions":0.000,
    "unconfirmed":[[1,570.000]],"holds":[[1,30.000]],"lasting":30.000},
  {"customer_id":2,"received":{"co2_kg":360.000,"impurities_kg":40.000},
    "tanks":[[1,{"co2_kg":0.000,"impurities_kg":0.000}]],
    "wells":[[9,{"co2_kg":360.000,"impurities_kg":40.000}]],
    "lost":{"co2_kg":0.000,"impurities_kg":0.000},
    "co2_injected_this_month":360.000,"emissions":0.000,
    "unconfirmed":[[1,342.000]],"holds":[[1,18.000]],"lasting":18.000},
  {"customer_id":3,"received":{"co2_kg":500.000,"impurities_kg":0.000},
    "tanks":[[2,{"co2_kg":500.000,"impurities_kg":0.000}]],"wells":[],
    "lost":{"co2_kg":0.000,"impurities_kg":0.000},
    "co2_injected_this_month":0.000,"emissions":0.000,
    "unconfirmed":[],"holds":[[1,0.000]],"lasting":0.000}],
  "shortfalls":[[1,48.000]],"emitted":16.000,"unshared_emissions":16.000,"open_month":"2027-01"}
  `

test "the books are saved and read back in the form that databases already have" {
  var books = three_customers()
  books.send(:tank(1), :into(:well(9)), 1000)
  books.gauge(1, 96)
  books.send(:tank(1), :air, 48)
  books.apply(noon_on("2027-01-10"), :emission(16))
  expect json.encode(books) == as_saved.words().list().join("")
  expect json.decode<Books>(as_saved) == books
}
