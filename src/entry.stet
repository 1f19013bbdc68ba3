// An entry in the site's journal, which records something that happened to gas. The books are
// worked out from the journal and the corrections to its meters.
import format
import json { Json }
import sql { Row }
import server/row_ids { Id }
import ./access { Entries }
import ./bias { Bias }
import ./event { Event }
import ./gas { Gas, Kg, Purity }
import ./holding { Place }

// A leak is a vent from a well.
pub type Kind = delivery | transfer | injection | vent | leak | emission | stocktake
pub Kind is Json
pub Kind is Row

pub fn Kind.is_outflow(self) -> Bool { self is :transfer | :injection | :vent | :leak }

// A million tonnes is more than a large site takes in a month, and leaves totals room in 64 bits.
pub type Amount = Kg where 0 <= it <= 1_000_000_000

pub type Note = Text where it.char_count() <= 1000

// What was entered. The table's constraints say which of the optional fields each kind has.
pub data Facts is Json, Row {
  kind: Kind,
  at: Moment,
  kg: Amount,
  tolerance_kg: Amount? = none,
  purity: Purity? = none,
  meter_id: Int? = none,
  customer_id: Int? = none,
  from_id: Int? = none,
  to_id: Int? = none,
  note: Note? = none,
}

pub fn Facts.event(self, biases: [Bias]) -> Event {
  // Whatever its kind, an entry counts for what its meter should have read.
  claim result.grams() == bias.corrected(@kg, @meter_id, @at, biases).units

  claim (result is :emission(_)) == (@kind is :emission)
  claim (result is :delivery(_, _, _)) == (@kind is :delivery)
  claim if result is :delivery(customer_id, tank_id, delivered) {
    @customer_id == some(customer_id)
      and @to_id == some(tank_id)
      and @purity is some(purity)
      and gas.is_at_purity(delivered, purity)
  }

  // A correction doesn't change a stocktake's tolerance.
  claim (result is :stocktake(_, _, _)) == (@kind is :stocktake)
  claim if result is :stocktake(tank_id, _, tolerance) {
    @from_id == some(tank_id) and @tolerance_kg is some(entered) and tolerance == entered
  }

  // Only an injection puts gas in a well, only a leak takes it out, and vents and leaks lose it.
  claim if result is :flow(source, destination, _) {
    @from_id == some(source.id())
      and (source is :well(_)) == (@kind is :leak)
      and match destination {
        :into(:tank(id)) => @kind is :transfer and @to_id == some(id)
        :into(:well(id)) => @kind is :injection and @to_id == some(id)
        :air => @kind is :vent | :leak
      }
  }

  kg = bias.corrected(@kg, @meter_id, @at, biases)
  match @kind {
    :delivery => :delivery(known(@customer_id), known(@to_id), Gas.of(kg, known(@purity)))
    :transfer => :flow(:tank(known(@from_id)), :into(:tank(known(@to_id))), kg)
    :injection => :flow(:tank(known(@from_id)), :into(:well(known(@to_id))), kg)
    :vent => :flow(:tank(known(@from_id)), :air, kg)
    :leak => :flow(:well(known(@from_id)), :air, kg)
    :emission => :emission(kg)
    :stocktake => :stocktake(known(@from_id), kg, known(@tolerance_kg))
  }
}

// Returns the tank or the well that this can take gas out of.
pub fn Facts.source(self) -> Place? {
  match @event([]) {
    :flow(source, _, _) => source
    :stocktake(tank_id, _, _) => Place.tank(tank_id)
    :delivery(_, _, _) | :emission(_) => none
  }
}

fn known<T>(take field: T?) -> T { field else panic("the table requires it for this kind") }

pub data Entry is Row {
  id: Id<Entries>,
  facts: format.Flat<Facts>,
  entered_by: Int,
  entered_at: Moment,
  voided_at: Moment?,
  voided_by: Int?,
  void_reason: Text?,
  taken_slot: Int?,
}

pub Entry is Json { skip taken_slot }

// Entries with the same time count in the order of their slots. An entry's slot is its own id,
// unless it took a voided one's. No two entries that stand have the same slot.
pub const slot: Sql = "coalesce(taken_slot, id)"

// The facts are columns of the entry's own row.
pub Entry is row_ids.Searchable { skip facts }
