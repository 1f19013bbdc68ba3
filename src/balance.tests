// Compares the balances with a plain model of NOTES.md, which keeps a list of parcels of gas in
// floating point, and shares the emissions once, at the end.
import ./event { Event }

type CustomerId = Int where 0 <= it <= 2
type TankId = Int where 0 <= it <= 1
type WellId = Int where 2 <= it <= 3
type Tonnes = Int where 1 <= it <= 20
type Reading = Int where 0 <= it <= 20  // In tonnes, as is a tolerance.
type Tolerance = Int where 0 <= it <= 3
type Percent = Int where 50 <= it <= 100

type Step =
  | deliver(CustomerId, TankId, Tonnes, Percent)
  | transfer(TankId, Tonnes)  // To the other tank.
  | inject(TankId, WellId, Tonnes)
  | vent(TankId, Tonnes)
  | leak(WellId, Tonnes)
  | emit(u8)
  | gauge(TankId, Reading, Tolerance)
  | next_month

type Steps = List<Step> where it.size <= 40

const air = 4

data Parcel { customer_id: Int, place: Int, kg: F64, purity: F64 }
data Injection { tank: Int, customer_id: Int, co2: F64 }
data Month { emitted: F64, injected: List<F64>, stored: List<F64> }

type Model {
  parcels: List<Parcel> = [],
  months: List<Month> = [],
  emitted: F64 = 0.0,
  injected: List<F64> = [0.0, 0.0, 0.0],
  injections: List<Injection> = [],     // Those that no stocktake has confirmed.
  holds: Map<(Int, Int), F64> = Map(),  // By tank and customer.
  lasting: List<F64> = [0.0, 0.0, 0.0],
}

fn Model.co2(self, customer_id: Int, places: [Int]) -> F64 {
  @parcels
    .filter(parcel => parcel.customer_id == customer_id and places.has(parcel.place))
    .sum(parcel => parcel.kg * parcel.purity)
}

fn Model.kg_in(self, place: Int) -> F64 {
  @parcels.filter(parcel => parcel.place == place).sum(parcel => parcel.kg).round()
}

fn Model.move(edit self, from: Int, to: Int, tonnes: Int) {
  held = @kg_in(from)
  if held == 0.0 { return }
  fraction = min(F64(tonnes * 1000), held) / held
  for i in 0..@parcels.size {
    parcel = @parcels[i]
    if parcel.place != from or parcel.kg == 0.0 { continue }
    @parcels[i].kg = parcel.kg * (1.0 - fraction)
    @parcels.push(Parcel { ..parcel, place: to, kg: parcel.kg * fraction })
    if to is 2 | 3 {
      co2 = parcel.kg * fraction * parcel.purity
      @injected[parcel.customer_id] += co2
      @injections.push(Injection { tank: from, customer_id: parcel.customer_id, co2 })
    }
  }
}

fn Model.gauge(edit self, tank: TankId, reading: Reading, tolerance: Tolerance) {
  book = (@kg_in(tank) / 1000.0).to_int() else panic("a tank holds whole tonnes")
  if book - reading > tolerance { @move(tank, air, book - reading) }
  if reading - book <= tolerance { @injections.retain(one => one.tank != tank) }

  doubted = @injections.filter(one => one.tank == tank)
  (surplus, whole) = (F64((reading - book) * 1000), doubted.sum(one => one.co2))
  fraction = if surplus > 0.0 and surplus < whole { surplus / whole } else { 1.0 }
  for id in 0..3 {
    @holds[(tank, id)] = doubted.filter(one => one.customer_id == id).sum(one => one.co2 * fraction)
  }
}

fn Model.vent(edit self, tank: TankId, tonnes: Tonnes) {
  shortfall = F64(tonnes * 1000) - @kg_in(tank)
  @move(tank, air, tonnes)

  holds = List.filled_by(3, id => @holds.get((tank, id)) else 0.0)
  if shortfall <= 0.0 or holds.sum() == 0.0 { return }
  for id, hold in holds {
    vented = hold * min(shortfall / holds.sum(), 1.0)
    @holds[(tank, id)] = hold - vented
    @lasting[id] += vented
    @injections.push(Injection { tank, customer_id: id, co2: -vented })
  }
}

fn Model.hold(self, customer_id: Int) -> F64 {
  @lasting[customer_id] + [0, 1].sum(tank => @holds.get((tank, customer_id)) else 0.0)
}

fn Model.end_month(edit self) {
  stored = List.filled_by(3, id => @co2(id, [2, 3]))
  @months.push(Month { emitted: @emitted, injected: @injected, stored })
  @emitted = 0.0
  @injected = [0.0, 0.0, 0.0]
}

fn Model.emissions(self, customer_id: Int) -> F64 {
  var charged = 0.0, waiting = 0.0
  for month in @months {
    waiting += month.emitted
    weights = if month.injected.sum() > 0.0 { month.injected } else { month.stored }
    if weights.sum() == 0.0 { continue }
    charged += waiting * weights[customer_id] / weights.sum()
    waiting = 0.0
  }

  charged
}

// Whichever side is the nearer to zero in all ends there, and the other shrinks by as much.
fn Model.net_stored(self, customer_id: Int) -> F64 {
  nets = List.filled_by(3, id => @co2(id, [2, 3]) - @emissions(id))
  own = nets[customer_id]
  if own == 0.0 { return 0.0 }
  same_side = nets.filter(net => net * own > 0.0).sum()
  own * max(nets.sum() / same_side, 0.0)
}

// Each of the 40 steps can round a customer's mass and its CO2 by a gram.
fn is_near(exact: Kg, modeled: F64) -> Bool { (F64(exact) - modeled).abs() <= 0.08 }

fn in_kg(tonnes: Int) -> Mass { Kg(tonnes * 1000) }

fn Step.event(self) -> Event? {
  match self {
    :deliver(customer_id, tank, tonnes, percent) =>
      Event.delivery(customer_id, tank, Gas.of(in_kg(tonnes), gas.Purity.units(percent * 10_000)))
    :transfer(tank, tonnes) => Event.flow(:tank(tank), :into(:tank(1 - tank)), in_kg(tonnes))
    :inject(tank, well, tonnes) => Event.flow(:tank(tank), :into(:well(well)), in_kg(tonnes))
    :vent(tank, tonnes) => Event.flow(:tank(tank), :air, in_kg(tonnes))
    :leak(well, tonnes) => Event.flow(:well(well), :air, in_kg(tonnes))
    :emit(kg) => Event.emission(Kg(kg))
    :gauge(tank, reading, tolerance) => Event.stocktake(tank, in_kg(reading), in_kg(tolerance))
    :next_month => none
  }
}

// Random steps seldom vent a tank that has holds. These leave some on both tanks.
const with_holds: List<Step> = [
  :deliver(0, 0, 9, 97),
  :deliver(1, 0, 7, 83),
  :deliver(2, 1, 11, 100),
  :transfer(0, 3),
  :inject(0, 2, 11),
  :inject(1, 3, 13),
  :gauge(0, 9, 0),
  :gauge(1, 20, 0),
]

test "the balances agree with a model of parcels" (steps: Steps, begins_with_holds: Bool) {
  var books = Books(), model = Model {}, at = Moment.epoch()
  for step in if begins_with_holds { with_holds + steps } else { steps } {
    if step.event() is some(event) { books.apply(at, event) }
    match step {
      :deliver(customer_id, tank, tonnes, percent) => model.parcels.push(Parcel {
        customer_id,
        place: tank,
        kg: F64(tonnes * 1000),
        purity: F64(percent) / 100.0,
      })
      :transfer(tank, tonnes) => model.move(tank, 1 - tank, tonnes)
      :inject(tank, well, tonnes) => model.move(tank, well, tonnes)
      :vent(tank, tonnes) => model.vent(tank, tonnes)
      :leak(well, tonnes) => model.move(well, air, tonnes)
      :emit(kg) => model.emitted += F64(kg)
      :gauge(tank, reading, tolerance) => model.gauge(tank, reading, tolerance)
      :next_month => {
        at += 24h * 31
        model.end_month()
      }
    }
  }

  model.end_month()
  for id in 0..3 {
    balance = of_customer(books, id)
    expect is_near(balance.received.co2, model.co2(id, [0, 1, 2, 3, air]))
    expect is_near(balance.in_tanks.co2, model.co2(id, [0, 1]))
    expect is_near(balance.injected.co2, model.co2(id, [2, 3]))
    expect is_near(balance.lost.co2, model.co2(id, [air]))
    expect is_near(balance.net_stored_kg, model.net_stored(id))
    expect is_near(balance.hold_kg, model.hold(id))
  }
}

// Returns each customer's hold, once each of these tanks has had a stocktake with no surplus.
fn holds_once_confirmed(books: Books, tanks: [Int]) -> List<Mass> {
  var confirmed = copy books
  for tank in tanks { confirmed.apply(Moment.epoch(), :stocktake(tank, 0, 0)) }
  all(confirmed).map(balance => balance.hold_kg)
}

// This looks only at the balances, and at what a stocktake would do to them.
test "no stocktake frees held gas that was vented, and nothing else is held for good" (
  steps: Steps,
) {
  var books = Books()
  for step in with_holds + steps {
    before = copy books
    books.apply(Moment.epoch(), step.event() else continue)
    holds = holds_once_confirmed(books, [])
    (kept_before, kept) =
      (holds_once_confirmed(before, [0, 1]), holds_once_confirmed(books, [0, 1]))
    for i, earlier in kept_before { expect earlier <= kept[i] <= holds[i] }

    var vented: Kg = 0
    if step is :vent(tank, _) {
      expect holds == holds_once_confirmed(before, [])
      held_for_tank = holds.sum() - holds_once_confirmed(before, [tank]).sum()
      vented = min(books.total_shortfall() - before.total_shortfall(), held_for_tank)
    }

    expect kept.sum() == kept_before.sum() + vented

    // Nothing is held twice. All the steps are in one month.
    for i, holding in books.holdings { expect holds[i] <= holding.co2_injected_this_month }
  }
}

// In each month one customer stores some grams alone, and some are emitted.
fn net_grams(months: [(Int, Int)]) -> List<Int> {
  var books = Books(), at = Moment.epoch()
  for id, (stored, emitted) in months {
    books.apply(at, :delivery(id, 0, Gas.of(Kg.units(stored), 1)))
    books.apply(at, :flow(:tank(0), :into(:well(2)), Kg.units(stored)))
    books.apply(at, :emission(Kg.units(emitted)))
    at += 24h * 31
  }

  all(books).map(balance => balance.net_stored_kg.units)
}

// A gram that can't be divided goes to the largest remainder, and then to whoever delivered first.
expect net_grams([(1, 0), (2, 0), (1, 2)]) == [1, 1, 0]
expect net_grams([(5, 0), (5, 0), (1, 2)]) == [4, 5, 0]
expect net_grams([(1, 2), (1, 3), (1, 0)]) == [-1, -1, 0]
expect net_grams([(1, 6), (1, 6), (1, 0)]) == [-4, -5, 0]
expect net_grams([]) == [] and net_grams([(1, 3)]) == [-2]
