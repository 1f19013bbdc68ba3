// Tests of the whole server: against a model, under faults, and for leaks between customers.
import json
import keys { KeyChecks }
import sql
import time
import server/access_test { Customer }
import server/request_search
import server/scenarios { Reply, anonymous, kill, start }
import server/test_db
import server/two_worlds
import ./balance
import ./books { Books }
import ./event { Event }
import ./gas { Gas, Kg, Mass }
import ./holding { Place }
import ./route_table
import ./scene {
  admin, cement, created, kg_at, lime, main_tank, south_well, spare_tank, start_of, steel,
  vent_meter, well, with_site,
}

with scenarios
with Keys, KeyChecks = scene.server_keys()

test "the tests' table has every route, with the parameters that its handler takes" {
  scene.with_server(() => {
    with db.Pool = db.new_pool(), db.Db = test_db.of_scene() {
      added = query_parameters().by_route
      expect added.size == route_table.all.size
      for route in route_table.all {
        expect added.get("{route.method} {route.pattern}")?.sorted()
          == route.parameters.words().map(name => copy name).sorted()
      }
    }
  })
}

// ## A model
// It keeps what a true meter would have read, and works the books out from the start each time, so
// it has no corrections and no checkpoints. balance.tests checks the books themselves.

const days: List<Text> = ["01-01", "01-02", "01-31", "02-01", "02-02", "02-28"]

type Day = Int where 0 <= it <= 4
type CustomerId = Int where 1 <= it <= 3
type TankId = Int where 1 <= it <= 2
type WellId = Int where 3 <= it <= 4
type MeterId = Int where 1 <= it <= 8
type Bulk = Int where 1 <= it <= 9
type Tenths = Int where 5 <= it <= 15
type Gauge = metered | estimated
type Tolerance = Int where 0 <= it <= 3  // In hundreds of kilograms.

type Happening =
  | deliver(CustomerId, TankId)
  | transfer(TankId)  // To the other tank.
  | inject(TankId, WellId)
  | vent(TankId, Gauge)
  | leak(WellId, Gauge)
  | emit
  | stocktake(TankId, Tolerance)

type Action =
  | enter(Day, Happening, Bulk)
  | insist(Day, Happening, Bulk)
  | void(u8)
  | enter_again(u8, Bulk)  // Like a voided entry, or failing that, a standing one.
  | correct(MeterId, Day, Day, Tenths)
  | issue(CustomerId, Day)
  | restart

type Actions = List<Action> where it.size <= 16

data Reading { id: Int, day: Day, happening: Happening, metered: Mass, is_void: Bool = false }
data Issued { customer_id: Int, day: Day, kg: Kg, reply: Reply }

type Model {
  slots: List<List<Reading>> = [],            // Each has the readings that have held it.
  true_tenths: Map<(Int, Int), Int> = Map(),  // By meter and day.
  issued: List<Issued> = [],
}

fn Happening.meter_id(self) -> Int? {
  match self {
    :deliver(customer_id, _) => scene.inlet_of(customer_id)
    :transfer(_) => scene.pipe_meter
    :inject(_, _) => scene.well_meter
    :stocktake(tank, _) => scene.gauge_of(tank)
    :vent(_, :metered) | :leak(_, :metered) => vent_meter
    :vent(_, :estimated) | :leak(_, :estimated) | :emit => none
  }
}

fn Happening.is_outflow(self) -> Bool {
  self is :transfer(_) | :inject(_, _) | :vent(_, _) | :leak(_, _)
}

fn Happening.fits_slot_of(self, other: Happening) -> Bool {
  match self {
    :emit => false
    :vent(_, :estimated) | :leak(_, :estimated) => self == other
    else => @meter_id() == other.meter_id()
  }
}

fn Happening.metered(self, bulk: Bulk) -> Mass {
  Kg(
    bulk * match self {
      :deliver(_, _) => 310
      :stocktake(_, _) => 200
      else => 70
    }
  )
}

table purity_of(customer_id: CustomerId) -> gas.Purity {
  1    => 0.97
  2    => 0.876543
  else => 1
}

fn other_tank(tank: TankId) -> Int { main_tank + spare_tank - tank }

fn Happening.event(self, kg: Mass) -> Event {
  match self {
    :deliver(customer_id, tank) => :delivery(customer_id, tank, Gas.of(kg, purity_of(customer_id)))
    :transfer(tank) => :flow(:tank(tank), :into(:tank(other_tank(tank))), kg)
    :inject(tank, id) => :flow(:tank(tank), :into(:well(id)), kg)
    :vent(tank, _) => :flow(:tank(tank), :air, kg)
    :leak(id, _) => :flow(:well(id), :air, kg)
    :emit => :emission(kg)
    :stocktake(tank, tolerance) => :stocktake(tank, kg, Kg(100 * tolerance))
  }
}

fn Happening.send(self, day: Str, kg: Mass, insists: Bool) -> Reply {
  var body = scene.entry_on(day, kg)
  if @meter_id() is some(id) { body = body.put("meter_id", id) }
  (path, whole) = match self {
    :deliver(id, tank) =>
      ("/deliveries", body.put("customer_id", id).put("purity", purity_of(id)).put("to_id", tank))
    :transfer(tank) => ("/transfers", body.put("from_id", tank).put("to_id", other_tank(tank)))
    :inject(tank, id) => ("/injections", body.put("from_id", tank).put("to_id", id))
    :vent(tank, _) => ("/vents", body.put("from_id", tank))
    :leak(id, _) => ("/vents", body.put("from_id", id))
    :emit => ("/emissions", body)
    :stocktake(tank, tolerance) =>
      ("/stocktakes", body.put("from_id", tank).put("tolerance_kg", 100 * tolerance))
  }

  scene.post_entry(path, whole, insists and @is_outflow())
}

// Returns every reading, in the order of counting.
fn Model.journal(self) -> List<Reading> { @slots.flat_map(slot => slot).sorted_by(one => one.day) }

fn Model.standing(self) -> List<Reading> { @journal().filter(one => not one.is_void) }

fn Model.add(edit self, reading: Reading) {
  for edit slot in @slots {
    if slot.all(
      one => one.is_void
        and one.day == reading.day
        and reading.happening.fits_slot_of(one.happening)
    ) {
      return slot.push(reading)
    }
  }

  @slots.push([reading])
}

fn Model.void(edit self, id: Int) {
  scene.void(id)
  for edit slot in @slots {
    for edit one in slot {
      if one.id == id { one.is_void = true }
    }
  }
}

fn Model.true_kg(self, reading: Reading) -> Mass {
  tenths = @true_tenths.get((reading.happening.meter_id() else 0, reading.day)) else 10
  Kg.units(reading.metered.units * tenths / 10)
}

fn Model.books(self, until_day: Int = 5) -> Books {
  @books_after(@standing().filter(one => one.day < until_day))
}

fn Model.books_after(self, readings: [Reading]) -> Books {
  var books = Books()
  for reading in readings { @apply(edit books, reading) }
  books
}

fn Model.apply(self, edit books: Books, reading: Reading) {
  at = time.parse(start_of(days[reading.day])) else panic("that's a time")
  books.apply(at, reading.happening.event(@true_kg(reading)))
}

// Returns each standing reading's own shortfall, by its id.
fn Model.shortfalls(self) -> Map<Int, Kg> {
  var books = Books(), by_id = Map<Int, Kg>()
  for reading in @standing() {
    before = books.total_shortfall()
    @apply(edit books, reading)
    by_id[reading.id] = books.total_shortfall() - before
  }

  by_id
}

fn Model.net_stored(self, customer_id: Int, until_day: Int) -> Kg {
  balance.of_customer(@books(until_day), customer_id).net_stored_kg
}

fn Model.hold(self, customer_id: Int, until_day: Int) -> Kg {
  balance.of_customer(@books(until_day), customer_id).hold_kg
}

// Returns the CO2 in a customer's true readings, without looking at the books.
fn Model.delivered(self, customer_id: Int, until_day: Int) -> Kg {
  @standing().sum(one => match one.happening {
    :deliver(id, _) if id == customer_id and one.day < until_day =>
      Gas.of(@true_kg(one), purity_of(id)).co2
    else => Kg(0)
  })
}

fn Model.enter(edit self, day: Day, happening: Happening, bulk: Bulk, insists: Bool) {
  metered = happening.metered(bulk)
  reply = happening.send(days[day], metered, insists)
  if happening.meter_id() is some(meter_id)
      and @standing().any(one => one.day == day and one.happening.meter_id() == meter_id) {
    expect reply.text_at("code") == "already_entered"
    return
  }

  before = @shortfalls()
  var tried = copy self
  tried.add(Reading { id: 0, day, happening, metered })
  growth = tried.shortfalls().map((id, kg) => max(kg - (before.get(id) else 0), 0)).sum()
  if happening.is_outflow() and not insists and growth > 0 {
    expect reply.text_at("code") == "shortfall"
    expect reply.text_at("error").contains(" {growth} kg ")
  } else {
    @add(Reading { id: created(reply), day, happening, metered })
  }
}

fn Model.issue(edit self, customer_id: Int, day: Day) {
  reply = scene.issue_until(customer_id, days[day])
  earlier = @issued.filter(one => one.customer_id == customer_id)
  if earlier.any(one => one.day >= day) {
    expect reply.text_at("code") == "already_issued"
    return
  }

  certified = earlier.sum(one => one.kg)
  at_start = @net_stored(customer_id, earlier.last()?.day else 0)
  (at_end, now) = (@net_stored(customer_id, day), @net_stored(customer_id, 5))
  room = [at_end - certified, now - certified]
  kg = kg_at(reply, "certified_kg")
  amount: Kg = if room.any(left => left <= 0) { 0 } else { min(room[0], room[1]) }
  kept_back = min(@hold(customer_id, 5), amount)
  expect kg == amount - kept_back
  expect kg_at(reply, "certified_total_kg") == certified + kg
  expect kg_at(reply, "net_stored_kg") == at_end
  expect kg_at(reply, "stored_in_period_kg") == at_end - at_start
  expect kg_at(reply, "adjustment_kg") == at_start - certified
  expect kg_at(reply, "withheld_kg") == max(at_end - now, 0) + kept_back
  expect kg_at(reply, "excess_kg") == max(-min(room[0], room[1]), 0)

  held = @books(day).holding_of(customer_id)
  in_tanks = held.gas_in(:tank(main_tank)).co2 + held.gas_in(:tank(spare_tank)).co2
  injected = held.gas_in(:well(well)).co2 + held.gas_in(:well(south_well)).co2
  expect scene.co2_on(reply) == [@delivered(customer_id, day), in_tanks, injected, held.lost.co2]
  @issued.push(Issued { customer_id, day, kg, reply })
}

fn Model.act(edit self, action: Action) {
  match action {
    :enter(day, happening, bulk) => @enter(day, happening, bulk, insists: false)
    :insist(day, happening, bulk) => @enter(day, happening, bulk, insists: true)
    :void(choice) => {
      standing = @standing()
      if not standing.is_empty() { @void(standing[Int(choice) % standing.size].id) }
    }
    :enter_again(choice, bulk) => {
      voided = @journal().filter(one => one.is_void)
      earlier = if voided.is_empty() { @journal() } else { voided }
      like = earlier[Int(choice) % earlier.size]
      @enter(like.day, like.happening, bulk, insists: false)
    }
    :correct(meter_id, a, b, tenths) => {
      (from, until) = (min(a, b), max(a, b) + 1)
      _ = created(
        scene.correct(meter_id, days[from], days[until], scene.Number.units(tenths * 100_000))
      )
      for day in from..until { @true_tenths[(meter_id, day)] = tenths }
    }
    :issue(customer_id, day) => @issue(customer_id, day)
    :restart => {
      kill()
      start([])
    }
  }
}

// Compares what the server shows of each customer, tank and well at the start of a day.
fn Model.compare_reports(self, day: Int) {
  query = "?until={start_of(days[day])}"
  for id in [cement, steel, lime] {
    shown = admin().get("/customers/{id}/balance{query}")
    certified = @issued.filter(one => one.customer_id == id and one.day <= day).sum(one => one.kg)
    expect kg_at(shown, "net_stored_kg") == @net_stored(id, day)
    expect kg_at(shown, "hold_kg") == @hold(id, day)
    expect kg_at(shown, "certified_total_kg") == certified
    expect kg_at(shown, "excess_kg") == max(certified - @net_stored(id, day), 0)
  }

  books = @books(day)
  for place in [Place.tank(main_tank), :tank(spare_tank), :well(well), :well(south_well)] {
    shown = admin().get("/equipment/{place.id()}/contents{query}")
    expect shown.json_at("total")
      == json.encode(gas.total(books.holdings.map(one => one.gas_in(place))))
    expect kg_at(shown, "shortfall_kg") == (books.shortfalls.get(place.id()) else 0)
  }
}

// Staff see every entry, and a customer just its own deliveries that stand.
fn Model.compare_entries(self) {
  expect scene.listed_ids(admin()) == @journal().map(one => one.id)
  for id in [cement, steel, lime] {
    own = @standing().filter(one => one.happening is :deliver(sender_id, _) and sender_id == id)
    expect scene.listed_ids(scene.add_account("factory {id}", :customer, id))
      == own.map(one => one.id)
  }
}

fn Model.compare_stocktakes(self) {
  shown = admin().get("/stocktakes")
  standing = @standing()
  var listed = 0
  for i, reading in standing {
    :stocktake(tank, tolerance) = reading.happening else continue
    book = @books_after(standing[..i]).holdings.sum(one => one.gas_in(:tank(tank)).mass())
    measured = @true_kg(reading)
    counted: Kg = if (book - measured).abs() > Kg(100 * tolerance) { book - measured } else { 0 }
    item = "items.{listed}"
    expect shown.int_at("{item}.id") == reading.id
    expect kg_at(shown, "{item}.measured_kg") == measured and kg_at(shown, "{item}.book_kg") == book
    expect kg_at(shown, "{item}.missing_kg") == max(counted, 0)
    expect kg_at(shown, "{item}.surplus_kg") == max(-counted, 0)
    expect kg_at(admin().get("/entries/{reading.id}/shares"), "shortfall_kg") == 0
    listed += 1
  }

  expect shown.int_at("items.size") == listed
}

// Random actions seldom store anything by themselves, so these come first. They put gas in each
// tank and well, and give each meter a reading to correct.
const opening: List<Action> = [
  :enter(0, :deliver(cement, main_tank), 5),
  :enter(0, :deliver(lime, spare_tank), 4),
  :enter(0, :inject(spare_tank, south_well), 8),
  :enter(1, :deliver(steel, main_tank), 3),
  :enter(1, :transfer(main_tank), 3),
  :enter(1, :vent(spare_tank, :metered), 2),
  :enter(1, :inject(main_tank, well), 9),
  :issue(cement, 2),
  :enter(2, :stocktake(main_tank, 0), 9),   // A surplus.
  :enter(2, :stocktake(spare_tank, 1), 3),  // Gas is missing.
]

fn compare_with_model(actions: [Action], report_days: [Int]) {
  with_site(() => {
    var model = Model {}
    for action in opening + actions {
      model.act(action)
      shown = admin().get("/balance")
      expected = balance.all(model.books()).sorted_by(one => one.customer_id)
      expect shown.json_at("customers") == json.encode(expected)
      expect kg_at(shown, "shortfall_kg") == model.books().total_shortfall()
    }

    model.compare_entries()
    model.compare_stocktakes()
    for day in report_days { model.compare_reports(day) }
    for one in model.issued {
      expect admin().get("/statements/{one.reply.int_at("id")}").body == one.reply.body
    }
  })
}

test "the server agrees with books that are kept from true readings" (actions: Actions, day: Day) {
  set_time_limit(5m)
  compare_with_model(actions, [day, 5])
}

// A short run of random actions seldom gets this far.
test "the server agrees with the model while every meter is corrected between statements" {
  var actions: List<Action> = [
    :enter(2, :deliver(steel, spare_tank), 2),
    :enter(2, :emit, 1),
    :enter(2, :inject(spare_tank, well), 6),
    :issue(lime, 3),
    :enter(3, :transfer(spare_tank), 2),
    :enter(3, :leak(well, :metered), 2),
    :enter(3, :emit, 2),
    :insist(4, :vent(spare_tank, :estimated), 9),
    :insist(4, :inject(spare_tank, south_well), 9),
    :issue(steel, 3),
  ]

  for meter_id in 1..=8 {
    actions.push(:correct(meter_id, meter_id % 2, 3, 5 + meter_id))
  }

  actions.append([:restart, :void(1), :issue(cement, 3), :correct(scene.well_meter, 1, 2, 15)])
  for id in 1..=3 { actions.push(:issue(id, 4)) }
  actions.append([:enter_again(0, 3), :void(3), :enter_again(0, 4)])
  compare_with_model(actions, [0, 1, 2, 3, 4, 5])
}

// The tanks are seldom near empty after `opening`. After these, a late outflow can shrink one
// shortfall as it adds to another, by way of either the spare tank or the stocktake's tolerance.
const running_short: List<Action> = [
  :enter(0, :deliver(cement, main_tank), 1),
  :enter(2, :vent(main_tank, :metered), 3),
  :enter(2, :deliver(steel, main_tank), 2),
  :enter(3, :stocktake(main_tank, 3), 2),
  :insist(3, :transfer(spare_tank), 5),
  :insist(4, :inject(main_tank, well), 9),
  :insist(4, :leak(well, :metered), 9),
]

test "an outflow is refused for just what it adds to each outflow's shortfall" (
  actions: Actions,
  day: Day,
  bulk: Bulk,
) {
  set_time_limit(5m)
  with_site(() => {
    var model = Model {}
    for action in running_short + actions { model.act(action) }

    // Each kind is tried on the same books.
    for happening in [
      Happening.transfer(main_tank),
      :transfer(spare_tank),
      :inject(main_tank, well),
      :vent(main_tank, :estimated),
      :leak(well, :metered),
    ] {
      earlier = model.standing()
      model.enter(day, happening, bulk, insists: false)
      for added in model.standing().filter(one => not earlier.has(one)) { model.void(added.id) }
    }

    for id, kg in model.shortfalls().filter((_, kg) => kg > 0) {
      expect kg_at(admin().get("/entries/{id}/shares"), "shortfall_kg") == kg
    }
  })
}

// ## Mended readings

// How many wrong amounts are entered and voided before the right one.
type Slips = Int where 0 <= it <= 2
data Trial { happening: Happening, bulk: Bulk, slips: Slips }
type Trials = List<Trial> where it.size <= 10

// Deliveries share this time with every kind of outflow, so the books depend on their order.
fn busy_day(drawn: [Trial]) -> List<Trial> {
  fixed: List<Trial> = [
    Trial { happening: :deliver(cement, main_tank), bulk: 5, slips: 0 },
    Trial { happening: :inject(main_tank, well), bulk: 9, slips: 0 },
    Trial { happening: :deliver(lime, main_tank), bulk: 4, slips: 0 },
    Trial { happening: :vent(main_tank, :estimated), bulk: 3, slips: 0 },
  ]

  var day = List<Trial>()
  for trial in fixed[..1] + drawn + fixed[1..] {
    meter_id = trial.happening.meter_id()
    if meter_id is none or day.all(one => one.happening.meter_id() != meter_id) { day.push(trial) }
  }

  day
}

// This knows nothing about slots. It expects the books of the right readings, as first entered.
test "once its readings are mended, the site has the books it would have had" (drawn: Trials) {
  set_time_limit(5m)
  trials = busy_day(drawn)
  var books = Books()
  at = time.parse(start_of(days[0])) else panic("that's a time")
  for trial in trials {
    books.apply(at, trial.happening.event(trial.happening.metered(trial.bulk)))
  }

  with_site(() => {
    var ids = trials.map(trial => trial.send(trial.slips))
    for round in 1..=2 {
      wrong = List.filled_by(trials.size, i => i).filter(i => trials[i].slips >= round)
      for i in wrong.reversed() { scene.void(ids[i]) }
      for i in wrong { ids[i] = trials[i].send(trials[i].slips - round) }
    }

    shown = admin().get("/balance")
    expect shown.json_at("customers")
      == json.encode(balance.all(books).sorted_by(one => one.customer_id))
    expect kg_at(shown, "shortfall_kg") == books.total_shortfall()
  })
}

fn Trial.send(self, slips_left: Int) -> Int {
  kg = @happening.metered(@bulk) + Kg(100 * slips_left)
  created(@happening.send(days[0], kg, insists: true))
}

// ## Faults

test "whatever fails, a correction is saved with its recalculation or not at all" {
  set_time_limit(5m)
  with_site(() => {
    scene.store_some()
    _ = simulate(() => scene.correct(scene.well_meter, "01-01", "02-01", 0.9))
    is_saved = admin().get("/corrections").int_at("items.size") > 0
    expect kg_at(scene.balance_of(cement), "net_stored_kg") == if is_saved { 270 } else { 300 }
  })
}

test "a retry under the same key doesn't vent or certify twice, even if a reply is lost" {
  set_time_limit(5m)
  with_site(() => {
    scene.store_some()
    for (key, path, body) in [
      ("a", "/vents", `{"at":"2027-01-05T00:00:00Z","kg":50,"from_id":3}`),
      ("b", "/statements", `{"customer_id":1}`),
    ] {
      client = admin().with_header("idempotency-key", key)
      _ = simulate(only: [:lost_reply], () => client.post(path, body))
      _ = created(client.post(path, body))
    }

    listed = admin().get("/statements")
    expect listed.int_at("items.size") == 1 and kg_at(listed, "items.0.certified_kg") == 270
  })
}

// ## Keeping customers apart

const monitored: Sql = "kind in ('emission', 'stocktake')"

fn set_up_customer(name: Str) -> Customer {
  id = scene.add_customer(name)
  meter_id = created(admin().post("/meters", json.object().put("name", name).finish()))

  // A share of a common tank's vent rightly depends on what the others have there.
  tank_id = created(
    admin().post("/equipment", json.object().put("name", name).put("kind", "tank").finish())
  )
  for day in ["01-01", "01-02"] {
    body = json.object()
      .put("at", start_of(day))
      .put("kg", Kg.units(123_456_789 * id))
      .put("purity", 1)
      .put("note", name)
      .put("customer_id", id)
      .put("meter_id", meter_id)
      .put("to_id", tank_id)
    _ = created(admin().post("/deliveries", body.finish()))
    _ = created(scene.issue_until(id, day))
  }

  for day, path in ["/vents", "/transfers", "/injections"] {
    for hour, insists in [false, true] {
      var body = json.object()
        .put("at", "2027-02-0{day + 1}T0{hour}:00:00Z")
        .put("kg", 1)
        .put("meter_id", meter_id)
        .put("from_id", tank_id)
      if path == "/transfers" { body = body.put("to_id", spare_tank) }
      if path == "/injections" { body = body.put("to_id", well) }
      _ = created(admin().post("{path}?allow_shortfall={insists}", body.finish()))
    }
  }

  // This finds a surplus.
  gauged = scene.entry_on("02-05", 1_000_000_000).put("meter_id", meter_id).put("from_id", tank_id)
  _ = created(admin().post("/stocktakes", gauged.finish()))

  member = scene.add_account(name, :customer, id)
  for path in ["/entries", "/statements"] {
    _ = member.get("{path}?after={member.get("{path}?limit=1").text_at("next")}")
  }

  operator = scene.add_account("{name} operator", :operator)
  monitor = scene.add_account("{name} monitor", :monitor)
  certifier = scene.add_account("{name} certifier", :certifier)
  Customer {
    people: [member],
    staff: [admin(), scene.add_account("{name} admin", :admin), operator, monitor, certifier],
    staff_only: [
      "/accounts/*", "POST /customers", "/equipment/*", "/meters", "/deliveries", "/transfers",
      "/injections", "/vents", "/emissions", "/entries/:id/*", "/corrections", "/balance",
      "/stocktakes", "POST /statements",
    ],
    never_changes: [
      ([operator, monitor, certifier], "select account::text from account order by id"),
      ([monitor, certifier], "select entry::text from entry where not ({monitored}) order by id"),
      ([operator, certifier], "select entry::text from entry where {monitored} order by id"),
      ([operator, certifier], "select correction::text from correction order by id"),
      ([operator, monitor], "select statement::text from statement order by id"),
    ],
  }
}

// This finds each route by itself, including any that's added later.
test "each route keeps customers apart, and each role to its own records" {
  set_time_limit(5m)
  access_test.run(with_site, set_up_customer, read_rows: test_db.rows)
}

// Steel's figures differ between the two worlds, though it has as many entries and statements in
// each. Its gas is in the same well as Cement's, but they share no vent, stocktake or emission.
// Its delivery is first entered for Cement by mistake.
fn store_steel(kg: Mass, purity: gas.Purity, factor: scene.Number) -> Reply {
  slip = scene.deliver("01-02", cement, kg, purity, tank: spare_tank, meter_id: scene.steel_meter)
  scene.void(created(slip))
  _ = created(scene.deliver("01-02", steel, kg, purity, tank: spare_tank))
  _ = created(scene.vent("01-05", kg - 250, from: spare_tank))
  _ = created(scene.inject("01-06", Kg.units(kg.units / 4), from: spare_tank))
  gauged =
    scene.entry_on("01-07", kg - 100).put("meter_id", scene.pipe_meter).put("from_id", spare_tank)
  _ = created(admin().post("/stocktakes", gauged.finish()))
  issued = scene.issue_until(steel, "02-01")
  _ = created(scene.correct(scene.steel_meter, "01-01", "02-01", factor))
  issued
}

test "nothing that a customer is sent, even a refusal, depends on another's figures" {
  set_time_limit(5m)
  two_worlds.run(with_site, worlds => {
    (ann, bo) =
      (scene.add_account("ann", :customer, steel), scene.add_account("bo", :customer, cement))
    _ = created(scene.deliver("01-01", cement, 600))
    _ = created(scene.inject("01-03", 500))
    _ = worlds.secretly_either(
      owner: ann,
      outsiders: [bo, anonymous()],
      () => store_steel(400, 0.9, 0.5),
      () => store_steel(900, 0.7, 1.1),
    )

    _ = created(scene.issue_until(cement, "02-01"))
    worlds.also_get([
      "/customers/{cement}/balance",
      "/customers/{steel}/balance",
      "/customers/{steel}/balance?until={start_of("01-04")}",
      "/statements/1",
      "/statements?customer_id={steel}",
      "/entries?meter_id={scene.steel_meter}",
      "/entries?kind=vent",
      "/entries?kind=stocktake",
      "/stocktakes",
    ])
  })
}

// ## Odd requests

type Offset = Int where -23 <= it <= 23

// A record is kept for good, so a time in it that a client couldn't parse would spoil its list.
test "a time is saved if RFC 3339 can show it, and otherwise refused" (hours: Offset) {
  zone = "{if hours < 0 { "-" } else { "+" }}{hours.abs().zero_pad(2)}:00"
  (early, late) = ("0000-01-01T00:00:00{zone}", "9999-12-31T23:59:59.999999{zone}")
  correction = `"meter_id":1,"factor":1,"reason":"checked"`
  with_site(() => {
    for (path, field, sent, rest) in [
      ("/deliveries", "at", early, `"kg":1,"purity":1,"meter_id":1,"customer_id":1,"to_id":1`),
      ("/transfers", "at", early, `"kg":0,"meter_id":2,"from_id":1,"to_id":2`),
      ("/injections", "at", early, `"kg":0,"meter_id":3,"from_id":1,"to_id":3`),
      ("/vents", "at", early, `"kg":0,"from_id":1`),
      ("/emissions", "at", early, `"kg":1`),
      ("/stocktakes", "at", early, `"kg":1,"meter_id":4,"from_id":1`),
      ("/statements", "until", early, `"customer_id":1`),
      ("/corrections", "from", early, correction + `,"until":"2027-01-01T00:00:00Z"`),
      ("/corrections", "until", late, correction + `,"from":"2027-01-01T00:00:00Z"`),
    ] {
      reply = admin().post(path, "\{\"{field}\":\"{sent}\",{rest}}")
      if time.parse(sent) is some(at) {
        expect time.parse(reply.text_at(field)) == at
      } else {
        expect reply.status() == 400 and reply.text_at("field") == field
      }
    }
  })
}

// A search takes over ten seconds, and `--thorough` tries every seed.
type FewSeeds = u8 where it < 8

test "no request breaks one of the database's rules, or gets a 500" (seed: FewSeeds) {
  set_time_limit(5m)
  request_search.run(with_site, seed, set_up_customer)
}
