// How a stocktake's measurement is compared with the books.
part of books

// Returns what a stocktake would find, if it were the next event.
pub fn Books.compare(self, tank_id: Int, measured: Mass, tolerance: Mass) -> Finding {
  spec held = @grams_in(:tank(tank_id))

  claim result.measured_kg == measured and result.book_kg.units == held
  claim result.missing_kg.units == stock.grams_missing(held, measured.units, tolerance.units)
  claim result.surplus_kg.units == @grams_of_surplus(tank_id, measured, tolerance)

  stock.compare(
    @holdings.sum(holding => holding.gas_in(:tank(tank_id)).mass()),
    measured,
    tolerance,
  )
}

spec fn Books.grams_of_surplus(self, tank_id: Int, measured: Mass, tolerance: Mass) -> Int {
  stock.grams_of_surplus(@grams_in(:tank(tank_id)), measured.units, tolerance.units)
}
