// An outflow's shortfall is what was metered beyond the gas that the books had there.
part of books

// Returns the shortfall that an event would have, if it were the next.
pub fn Books.shortfall_of(self, event: Event) -> Mass {
  claim result.units == @grams_short_for(event)

  :flow(source, _, metered) = event else return 0
  max(metered - @mass_in(source), 0)
}

pub spec fn Books.grams_short_for(self, event: Event) -> Int {
  if event is :flow(source, _, metered) { max(metered.units - @grams_in(source), 0) } else { 0 }
}

fn Books.record_shortfall(edit self, source: Place, shortfall: Mass) {
  if shortfall > 0 { @shortfalls.get_or_insert(source.id(), 0) += shortfall }
}

pub fn Books.total_shortfall_from(self, equipment_id: Int) -> Mass {
  @shortfalls.get(equipment_id) else 0
}

pub fn Books.total_shortfall(self) -> Mass { @shortfalls.values().sum() }

// ## The rules that `apply` keeps

// An outflow's shortfall is added to the total of the equipment that it left, and to no other.
spec fn Books.has_recorded_its_shortfall(self, before: Books, event: Event) -> Bool {
  every id: Int {
    is_source = event is :flow(source, _, _) and source.id() == id
    added = if is_source { before.grams_short_for(event) } else { 0 }
    (@shortfalls.get(id) else 0).units == (before.shortfalls.get(id) else 0).units + added
  }
}
