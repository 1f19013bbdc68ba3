// How a tank's measured stock compares with the books.
import json { Json }
import ./gas { Mass }

pub data Finding is Json {
  measured_kg: Mass,
  book_kg: Mass,
  missing_kg: Mass = 0,
  surplus_kg: Mass = 0,
}

// These two are in grams. Past the tolerance, the whole difference counts.
pub spec fn grams_missing(book: Int, measured: Int, tolerance: Int) -> Int {
  if book > measured + tolerance { book - measured } else { 0 }
}

pub spec fn grams_of_surplus(book: Int, measured: Int, tolerance: Int) -> Int {
  if measured > book + tolerance { measured - book } else { 0 }
}

pub fn finding(book: Mass, measured: Mass, tolerance: Mass) -> Finding {
  claim result.book_kg == book and result.measured_kg == measured
  claim result.missing_kg.units == grams_missing(book.units, measured.units, tolerance.units)
  claim result.surplus_kg.units == grams_of_surplus(book.units, measured.units, tolerance.units)

  agreed = Finding { measured_kg: measured, book_kg: book }
  if (book - measured).abs() <= tolerance { return agreed }
  Finding { ..agreed, missing_kg: max(book - measured, 0), surplus_kg: max(measured - book, 0) }
}
