// How a stocktake's measurement is compared with the books.
part of books

// Returns what a stocktake would find, if it were the next event.
pub fn Books.finding_of(self, tank_id: Int, measured: Mass, tolerance: Mass) -> Finding {
  spec held = @grams_in(:tank(tank_id))

  claim result.measured_kg == measured and result.book_kg.units == held
  claim result.missing_kg.units == stock.grams_missing(held, measured.units, tolerance.units)
  claim result.surplus_kg.units == @grams_of_surplus(tank_id, measured, tolerance)

  stock.finding(@mass_in(:tank(tank_id)), measured, tolerance)
}

spec fn Books.grams_of_surplus(self, tank_id: Int, measured: Mass, tolerance: Mass) -> Int {
  stock.grams_of_surplus(@grams_in(:tank(tank_id)), measured.units, tolerance.units)
}

// ## The rules that `apply` keeps

// What a stocktake finds missing is lost as a vent would be, and nothing else leaves its tank.
spec fn Books.has_lost_what_is_missing(self, before: Books, event: Event) -> Bool {
  :stocktake(tank_id, measured, tolerance) = event else return true
  missing = stock.grams_missing(before.grams_in(:tank(tank_id)), measured.units, tolerance.units)
  @has_moved(before, :tank(tank_id), :air, missing)
}

// The books are left with no more in that tank than was measured, plus the tolerance.
spec fn Books.keeps_no_gas_that_is_gone(self, event: Event) -> Bool {
  :stocktake(tank_id, measured, tolerance) = event else return true
  @grams_in(:tank(tank_id)) <= measured.units + tolerance.units
}

// A stocktake gives nobody gas, anywhere, and restores no loss.
spec fn Books.has_gained_nothing_by_a_stocktake(self, before: Books, event: Event) -> Bool {
  event is not :stocktake(_, _, _) or @every_holding_since(before, has_gained_nothing)
}
