// What the meters say left a tank or a well, beyond what the books had there.
part of books

// Returns the shortfall that an event would have, if it were the next.
pub fn Books.shortfall_of(self, event: Event) -> Mass {
  claim result.units == @grams_short_for(event)

  :flow(source, _, metered) = event else return 0
  max(metered - @holdings.sum(holding => holding.gas_in(source).mass()), 0)
}

pub spec fn Books.grams_short_for(self, event: Event) -> Int {
  if event is :flow(source, _, metered) { max(metered.units - @grams_in(source), 0) } else { 0 }
}

pub fn Books.shortfall(self) -> Mass { @shortfalls.values().sum() }

spec fn Books.grams_short(self, equipment_id: Int) -> Int {
  (@shortfalls.get(equipment_id) else 0).units
}

// ## The rules that `apply` keeps

// An outflow's shortfall is added to the total of the equipment that it left, and to no other.
spec fn Books.has_recorded_its_shortfall(self, before: Books, event: Event) -> Bool {
  every id: Int {
    is_source = event is :flow(source, _, _) and source.id() == id
    @grams_short(id)
      == before.grams_short(id) + if is_source { before.grams_short_for(event) } else { 0 }
  }
}
