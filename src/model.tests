// Compares the server with a model. That keeps what a true meter would have read, and works the
// books out from the start each time, so it has no corrections and no checkpoints. balance.tests
// checks the books themselves.
import json
import keys { KeyChecks }
import time
import server/scenarios { Reply, kill, start }
import ./balance
import ./books { Books }
import ./gas { Gas, Kg, Mass }
import ./happening { Bulk, CustomerId, Happening, purity_of }
import ./holding { Place }
import ./scene {
  admin, cement, created, kg_at, lime, main_tank, south_well, spare_tank, start_of, steel, well,
  with_site,
}

with scenarios
with Keys, KeyChecks = scene.server_keys()

const days: List<Text> = ["01-01", "01-02", "01-31", "02-01", "02-02", "02-28"]

type Day = Int where 0 <= it <= 4
type MeterId = Int where 1 <= it <= 8
type Tenths = Int where 5 <= it <= 15

type Action =
  | enter(Day, Happening, Bulk)
  | insist(Day, Happening, Bulk)
  | void(u8)
  | enter_again(u8, Bulk)  // Like a voided entry, or failing that, a standing one.
  | correct(MeterId, Day, Day, Tenths)
  | issue(CustomerId, Day)
  | restart

type Actions = List<Action> where it.size <= 16

data Reading { id: Int, day: Day, happening: Happening, metered: Mass, is_void: Bool = false }
data Issued { customer_id: Int, day: Day, kg: Kg, reply: Reply }

type Model {
  slots: List<List<Reading>> = [],            // Each has the readings that have held it.
  true_tenths: Map<(Int, Int), Int> = Map(),  // By meter and day.
  issued: List<Issued> = [],
}

fn Happening.fits_slot_of(self, other: Happening) -> Bool {
  match self {
    :emit => false
    :vent(_, :estimated) | :leak(_, :estimated) => self == other
    else => @meter_id() == other.meter_id()
  }
}

// Returns every reading, in the order of counting.
fn Model.journal(self) -> List<Reading> { @slots.flat_map(slot => slot).sorted_by(one => one.day) }

fn Model.standing(self) -> List<Reading> { @journal().filter(one => not one.is_void) }

fn Model.add(edit self, reading: Reading) {
  for edit slot in @slots {
    if slot.all(
      one => one.is_void
        and one.day == reading.day
        and reading.happening.fits_slot_of(one.happening)
    ) {
      return slot.push(reading)
    }
  }

  @slots.push([reading])
}

fn Model.void(edit self, id: Int) {
  scene.void(id)
  for edit slot in @slots {
    for edit one in slot {
      if one.id == id { one.is_void = true }
    }
  }
}

fn Model.true_kg(self, reading: Reading) -> Mass {
  tenths = @true_tenths.get((reading.happening.meter_id() else 0, reading.day)) else 10
  Kg.units(reading.metered.units * tenths / 10)
}

fn Model.books(self, until_day: Int = 5) -> Books {
  @books_after(@standing().filter(one => one.day < until_day))
}

fn Model.books_after(self, readings: [Reading]) -> Books {
  var books = Books()
  for reading in readings { @apply(edit books, reading) }
  books
}

fn Model.apply(self, edit books: Books, reading: Reading) {
  at = time.parse(start_of(days[reading.day])) else panic("that's a time")
  books.apply(at, reading.happening.event(@true_kg(reading)))
}

// Returns each standing reading's own shortfall, by its id.
fn Model.shortfalls(self) -> Map<Int, Kg> {
  var books = Books(), by_id = Map<Int, Kg>()
  for reading in @standing() {
    before = books.total_shortfall()
    @apply(edit books, reading)
    by_id[reading.id] = books.total_shortfall() - before
  }

  by_id
}

fn Model.net_stored(self, customer_id: Int, until_day: Int) -> Kg {
  balance.of_customer(@books(until_day), customer_id).net_stored_kg
}

fn Model.hold(self, customer_id: Int, until_day: Int) -> Kg {
  balance.of_customer(@books(until_day), customer_id).hold_kg
}

// Returns the CO2 in a customer's true readings, without looking at the books.
fn Model.delivered(self, customer_id: Int, until_day: Int) -> Kg {
  @standing().sum(one => match one.happening {
    :deliver(id, _) if id == customer_id and one.day < until_day =>
      Gas.of(@true_kg(one), purity_of(id)).co2
    else => Kg(0)
  })
}

fn Model.enter(edit self, day: Day, happening: Happening, bulk: Bulk, insists: Bool) {
  metered = happening.metered(bulk)
  reply = happening.send(days[day], metered, insists)
  if happening.meter_id() is some(meter_id)
      and @standing().any(one => one.day == day and one.happening.meter_id() == meter_id) {
    expect reply.text_at("code") == "already_entered"
    return
  }

  before = @shortfalls()
  var tried = copy self
  tried.add(Reading { id: 0, day, happening, metered })
  growth = tried.shortfalls().map((id, kg) => max(kg - (before.get(id) else 0), 0)).sum()
  if happening.is_outflow() and not insists and growth > 0 {
    expect reply.text_at("code") == "shortfall"
    expect reply.text_at("error").contains(" {growth} kg ")
  } else {
    @add(Reading { id: created(reply), day, happening, metered })
  }
}

fn Model.issue(edit self, customer_id: Int, day: Day) {
  reply = scene.issue_until(customer_id, days[day])
  earlier = @issued.filter(one => one.customer_id == customer_id)
  if earlier.any(one => one.day >= day) {
    expect reply.text_at("code") == "already_issued"
    return
  }

  certified = earlier.sum(one => one.kg)
  at_start = @net_stored(customer_id, earlier.last()?.day else 0)
  (at_end, now) = (@net_stored(customer_id, day), @net_stored(customer_id, 5))
  room = [at_end - certified, now - certified]
  kg = kg_at(reply, "certified_kg")
  amount: Kg = if room.any(left => left <= 0) { 0 } else { min(room[0], room[1]) }
  kept_back = min(@hold(customer_id, 5), amount)
  expect kg == amount - kept_back
  expect kg_at(reply, "certified_total_kg") == certified + kg
  expect kg_at(reply, "net_stored_kg") == at_end
  expect kg_at(reply, "stored_in_period_kg") == at_end - at_start
  expect kg_at(reply, "adjustment_kg") == at_start - certified
  expect kg_at(reply, "withheld_kg") == max(at_end - now, 0) + kept_back
  expect kg_at(reply, "excess_kg") == max(-min(room[0], room[1]), 0)

  held = @books(day).holding_of(customer_id)
  in_tanks = held.gas_in(:tank(main_tank)).co2 + held.gas_in(:tank(spare_tank)).co2
  injected = held.gas_in(:well(well)).co2 + held.gas_in(:well(south_well)).co2
  expect scene.co2_on(reply) == [@delivered(customer_id, day), in_tanks, injected, held.lost.co2]
  @issued.push(Issued { customer_id, day, kg, reply })
}

fn Model.act(edit self, action: Action) {
  match action {
    :enter(day, happening, bulk) => @enter(day, happening, bulk, insists: false)
    :insist(day, happening, bulk) => @enter(day, happening, bulk, insists: true)
    :void(choice) => {
      standing = @standing()
      if not standing.is_empty() { @void(standing[Int(choice) % standing.size].id) }
    }
    :enter_again(choice, bulk) => {
      voided = @journal().filter(one => one.is_void)
      earlier = if voided.is_empty() { @journal() } else { voided }
      like = earlier[Int(choice) % earlier.size]
      @enter(like.day, like.happening, bulk, insists: false)
    }
    :correct(meter_id, a, b, tenths) => {
      (from, until) = (min(a, b), max(a, b) + 1)
      _ = created(
        scene.correct(meter_id, days[from], days[until], scene.Number.units(tenths * 100_000))
      )
      for day in from..until { @true_tenths[(meter_id, day)] = tenths }
    }
    :issue(customer_id, day) => @issue(customer_id, day)
    :restart => {
      kill()
      start([])
    }
  }
}

// Compares what the server shows of each customer, tank and well at the start of a day.
fn Model.compare_reports(self, day: Int) {
  query = "?until={start_of(days[day])}"
  for id in [cement, steel, lime] {
    shown = admin().get("/customers/{id}/balance{query}")
    certified = @issued.filter(one => one.customer_id == id and one.day <= day).sum(one => one.kg)
    expect kg_at(shown, "net_stored_kg") == @net_stored(id, day)
    expect kg_at(shown, "hold_kg") == @hold(id, day)
    expect kg_at(shown, "certified_total_kg") == certified
    expect kg_at(shown, "excess_kg") == max(certified - @net_stored(id, day), 0)
  }

  books = @books(day)
  for place in [Place.tank(main_tank), :tank(spare_tank), :well(well), :well(south_well)] {
    shown = admin().get("/equipment/{place.id()}/contents{query}")
    expect shown.json_at("total")
      == json.encode(gas.total(books.holdings.map(one => one.gas_in(place))))
    expect kg_at(shown, "shortfall_kg") == (books.shortfalls.get(place.id()) else 0)
  }
}

// Staff see every entry, and a customer just its own deliveries that stand.
fn Model.compare_entries(self) {
  expect scene.listed_ids(admin()) == @journal().map(one => one.id)
  for id in [cement, steel, lime] {
    own = @standing().filter(one => one.happening is :deliver(sender_id, _) and sender_id == id)
    expect scene.listed_ids(scene.add_account("factory {id}", :customer, id))
      == own.map(one => one.id)
  }
}

fn Model.compare_stocktakes(self) {
  shown = admin().get("/stocktakes")
  standing = @standing()
  var listed = 0
  for i, reading in standing {
    :stocktake(tank, tolerance) = reading.happening else continue
    book = @books_after(standing[..i]).holdings.sum(one => one.gas_in(:tank(tank)).mass())
    measured = @true_kg(reading)
    counted: Kg = if (book - measured).abs() > Kg(100 * tolerance) { book - measured } else { 0 }
    item = "items.{listed}"
    expect shown.int_at("{item}.id") == reading.id
    expect kg_at(shown, "{item}.measured_kg") == measured and kg_at(shown, "{item}.book_kg") == book
    expect kg_at(shown, "{item}.missing_kg") == max(counted, 0)
    expect kg_at(shown, "{item}.surplus_kg") == max(-counted, 0)
    expect kg_at(admin().get("/entries/{reading.id}/shares"), "shortfall_kg") == 0
    listed += 1
  }

  expect shown.int_at("items.size") == listed
}

// Random actions seldom store anything by themselves, so these come first. They put gas in each
// tank and well, and give each meter a reading to correct.
const opening: List<Action> = [
  :enter(0, :deliver(cement, main_tank), 5),
  :enter(0, :deliver(lime, spare_tank), 4),
  :enter(0, :inject(spare_tank, south_well), 8),
  :enter(1, :deliver(steel, main_tank), 3),
  :enter(1, :transfer(main_tank), 3),
  :enter(1, :vent(spare_tank, :metered), 2),
  :enter(1, :inject(main_tank, well), 9),
  :issue(cement, 2),
  :enter(2, :stocktake(main_tank, 0), 9),   // A surplus.
  :enter(2, :stocktake(spare_tank, 1), 3),  // Gas is missing.
]

fn compare_with_model(actions: [Action], report_days: [Int]) {
  with_site(() => {
    var model = Model {}
    for action in opening + actions {
      model.act(action)
      shown = admin().get("/balance")
      expected = balance.all(model.books()).sorted_by(one => one.customer_id)
      expect shown.json_at("customers") == json.encode(expected)
      expect kg_at(shown, "shortfall_kg") == model.books().total_shortfall()
    }

    model.compare_entries()
    model.compare_stocktakes()
    for day in report_days { model.compare_reports(day) }
    for one in model.issued {
      expect admin().get("/statements/{one.reply.int_at("id")}").body == one.reply.body
    }
  })
}

test "the server agrees with books that are kept from true readings" (actions: Actions, day: Day) {
  set_time_limit(5m)
  compare_with_model(actions, [day, 5])
}

// A short run of random actions seldom gets this far.
test "the server agrees with the model while every meter is corrected between statements" {
  var actions: List<Action> = [
    :enter(2, :deliver(steel, spare_tank), 2),
    :enter(2, :emit, 1),
    :enter(2, :inject(spare_tank, well), 6),
    :issue(lime, 3),
    :enter(3, :transfer(spare_tank), 2),
    :enter(3, :leak(well, :metered), 2),
    :enter(3, :emit, 2),
    :insist(4, :vent(spare_tank, :estimated), 9),
    :insist(4, :inject(spare_tank, south_well), 9),
    :issue(steel, 3),
  ]

  for meter_id in 1..=8 {
    actions.push(:correct(meter_id, meter_id % 2, 3, 5 + meter_id))
  }

  actions.append([:restart, :void(1), :issue(cement, 3), :correct(scene.well_meter, 1, 2, 15)])
  for id in 1..=3 { actions.push(:issue(id, 4)) }
  actions.append([:enter_again(0, 3), :void(3), :enter_again(0, 4)])
  compare_with_model(actions, [0, 1, 2, 3, 4, 5])
}

// The tanks are seldom near empty after `opening`. After these, a late outflow can shrink one
// shortfall as it adds to another, by way of either the spare tank or the stocktake's tolerance.
const running_short: List<Action> = [
  :enter(0, :deliver(cement, main_tank), 1),
  :enter(2, :vent(main_tank, :metered), 3),
  :enter(2, :deliver(steel, main_tank), 2),
  :enter(3, :stocktake(main_tank, 3), 2),
  :insist(3, :transfer(spare_tank), 5),
  :insist(4, :inject(main_tank, well), 9),
  :insist(4, :leak(well, :metered), 9),
]

test "an outflow is refused for just what it adds to each outflow's shortfall" (
  actions: Actions,
  day: Day,
  bulk: Bulk,
) {
  set_time_limit(5m)
  with_site(() => {
    var model = Model {}
    for action in running_short + actions { model.act(action) }

    // Each kind is tried on the same books.
    for happening in [
      Happening.transfer(main_tank),
      :transfer(spare_tank),
      :inject(main_tank, well),
      :vent(main_tank, :estimated),
      :leak(well, :metered),
    ] {
      earlier = model.standing()
      model.enter(day, happening, bulk, insists: false)
      for added in model.standing().filter(one => not earlier.has(one)) { model.void(added.id) }
    }

    for id, kg in model.shortfalls().filter((_, kg) => kg > 0) {
      expect kg_at(admin().get("/entries/{id}/shares"), "shortfall_kg") == kg
    }
  })
}
