// Customers 1 and 2 share tank 1, and customer 3 has tank 2 to itself.
fn three_customers() -> Books {
  var books = Books()
  books.deliver(1, 1, Gas.of(600, 1))
  books.deliver(2, 1, Gas.of(400, 0.9))
  books.deliver(3, 2, Gas.of(500, 1))
  books
}

fn Books.co2_lost(self) -> List<Mass> { @holdings.map(holding => holding.lost.co2) }
fn Books.co2_in_wells(self) -> List<Mass> { @holdings.map(holding => holding.in_wells().co2) }

test "a vent is shared by those with gas in that tank" {
  var books = three_customers()
  books.draw(:tank(1), :air, 100)
  expect books.co2_lost() == [60, 36, 0]
}

test "a customer whose gas has moved on doesn't share a later vent" {
  var books = three_customers()
  books.draw(:tank(1), :into(:well(9)), 1000)
  books.draw(:tank(2), :into(:tank(1)), 200)
  books.draw(:tank(1), :air, 50)
  expect books.co2_lost() == [0, 0, 50]
}

test "a well's leak is shared by those with gas in that well" {
  var books = three_customers()
  books.draw(:tank(1), :into(:well(8)), 500)
  books.draw(:tank(2), :into(:well(9)), 500)
  books.draw(:well(8), :air, 50)
  expect books.co2_in_wells() == [270, 162, 500]
}

test "what a tank doesn't hold is a shortfall, and is nobody's" {
  var books = three_customers()
  books.draw(:tank(1), :into(:well(9)), 1030)
  books.draw(:tank(1), :air, 5)
  expect books.co2_in_wells() == [600, 360, 0] and books.co2_lost() == [0, 0, 0]
  expect books.shortfalls.get(1) == 35 and books.shortfall() == 35
}
