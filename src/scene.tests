// Helpers for tests that run the real server beside an empty database, on a simulated network and
// clock. The clock starts on 2027-03-01.
import json
import keys { FakeKeys }
import sql
import tasks
import server/db { Schema }
import server/scenarios { Reply, TestClient, as_user }
import server/test_db
import ./access { Role }
import ./database
import ./gas { Kg }
import ./main

const admin_token: Str = "the admin's token for tests"

// The test database accepts any client, so its password is empty.
pub fn server_keys() -> FakeKeys {
  FakeKeys.with_keys([("DATABASE_URL", "".bytes), ("ADMIN_TOKEN", admin_token.bytes)])
}

// Checkpoints are close together, so that even a short scene saves, uses and replaces some.
pub fn with_server(scene: fn()) {
  test_db.run(main.main, database.Migrations.steps, settings: ["ENTRIES_PER_CHECKPOINT=2"], scene)
}

pub fn with_token(name: Str, token: Str) -> TestClient {
  as_user(name).with_header("authorization", "Bearer {token}")
}

pub fn admin() -> TestClient { with_token("admin", admin_token) }

// Returns the id of what a request has created.
pub fn created(reply: Reply) -> Int {
  expect reply.status() == 201
  reply.int_at("id")
}

pub fn add_customer(name: Str) -> Int {
  created(admin().post("/customers", json.object().put("name", name).finish()))
}

pub fn add_account(name: Str, role: Role, customer_id: Int? = none) -> TestClient {
  body = json.object().put("name", name).put("role", role).put("customer_id", customer_id)
  id = created(admin().post("/accounts", body.finish()))
  with_token(name, admin().post("/accounts/{id}/token", "").text_at("token"))
}

// ## The site

pub const cement = 1
pub const steel = 2
pub const lime = 3

pub const customers: List<(Int, Text)> = [(cement, "Cement"), (steel, "Steel"), (lime, "Lime")]

pub const main_tank = 1
pub const spare_tank = 2
pub const well = 3
pub const south_well = 4

pub const equipment: List<(Int, Text, Text)> = [
  (main_tank, "Main", "tank"),
  (spare_tank, "Spare", "tank"),
  (well, "North", "well"),
  (south_well, "South", "well"),
]

pub const cement_meter = 1
pub const steel_meter = 2
pub const well_meter = 3
pub const pipe_meter = 4
pub const lime_meter = 5
pub const main_gauge = 6
pub const spare_gauge = 7
pub const vent_meter = 8

pub const meters: List<(Int, Text)> = [
  (cement_meter, "Cement inlet"),
  (steel_meter, "Steel inlet"),
  (well_meter, "Wellhead"),
  (pipe_meter, "Pipe"),
  (lime_meter, "Lime inlet"),
  (main_gauge, "Main gauge"),
  (spare_gauge, "Spare gauge"),
  (vent_meter, "Vent stack"),
]

// Starts a server that has all of those, and no entries.
pub fn with_site(scene: fn()) {
  with_server(() => {
    for (id, name) in customers { expect add_customer(name) == id }
    for (id, name, kind) in equipment {
      body = json.object().put("name", name).put("kind", kind)
      expect created(admin().post("/equipment", body.finish())) == id
    }

    for (id, name) in meters {
      expect created(admin().post("/meters", json.object().put("name", name).finish())) == id
    }

    scene()
  })
}

pub fn gauge_of(tank: Int) -> Int {
  if tank == spare_tank { spare_gauge } else { main_gauge }
}

// Each customer has its own meter.
pub fn inlet_of(customer_id: Int) -> Int {
  if customer_id == lime { lime_meter } else { customer_id }
}

// ## Requests

// Takes a day such as "2026-01-31", or "01-31" for one in 2027, and returns its start.
pub fn start_of(day: Str) -> Text {
  if day.count("-") == 2 { "{day}T00:00:00Z" } else { "2027-{day}T00:00:00Z" }
}

pub fn entry_on(day: Str, kg: Kg) -> json.Writer {
  json.object().put("at", start_of(day)).put("kg", kg)
}

pub fn deliver(
  day: Str,
  customer_id: Int,
  kg: Kg,
  purity: gas.Purity = 1,
  tank: Int = main_tank,
  meter_id: Int? = none,
) -> Reply {
  body = entry_on(day, kg)
    .put("purity", purity)
    .put("customer_id", customer_id)
    .put("meter_id", meter_id else inlet_of(customer_id))
    .put("to_id", tank)
  admin().post("/deliveries", body.finish())
}

pub fn post_entry(path: Str, take body: json.Writer, insists: Bool) -> Reply {
  admin().post(if insists { "{path}?allow_shortfall=true" } else { path }, body.finish())
}

pub fn transfer(day: Str, kg: Kg, from: Int, to: Int, insists: Bool = false) -> Reply {
  body = entry_on(day, kg).put("meter_id", pipe_meter).put("from_id", from).put("to_id", to)
  post_entry("/transfers", body, insists)
}

pub fn inject(
  day: Str,
  kg: Kg,
  from: Int = main_tank,
  to: Int = well,
  insists: Bool = false,
) -> Reply {
  body = entry_on(day, kg).put("meter_id", well_meter).put("from_id", from).put("to_id", to)
  post_entry("/injections", body, insists)
}

pub fn vent(
  day: Str,
  kg: Kg,
  from: Int = main_tank,
  meter_id: Int? = none,
  insists: Bool = false,
) -> Reply {
  post_entry("/vents", entry_on(day, kg).put("from_id", from).put("meter_id", meter_id), insists)
}

pub fn emit(day: Str, kg: Kg) -> Reply { admin().post("/emissions", entry_on(day, kg).finish()) }

pub fn stocktake(day: Str, kg: Kg, tolerance: Kg? = none, tank: Int = main_tank) -> Reply {
  var body = entry_on(day, kg).put("meter_id", gauge_of(tank)).put("from_id", tank)
  if tolerance is some(given) { body = body.put("tolerance_kg", given) }
  admin().post("/stocktakes", body.finish())
}

// Leaves Cement with 300 kg of CO2 in the well, and Steel with 180 kg. Each has 80% as much in the
// main tank.
pub fn store_some() {
  _ = created(deliver("01-01", cement, 600))
  _ = created(deliver("01-02", steel, 400, purity: 0.9))
  _ = created(vent("01-03", 100))
  _ = created(inject("01-04", 500))
}

pub fn balance_of(customer_id: Int) -> Reply { admin().get("/customers/{customer_id}/balance") }

// Returns one figure from each customer's balance, in the order of their ids.
pub fn each_customers(figure: Str) -> List<Kg> {
  site = admin().get("/balance")
  List.filled_by(site.int_at("customers.size"), i => kg_at(site, "customers.{i}.{figure}"))
}

// Returns the ids that a list has. Its pages are short, so that they end in many places.
pub fn listed_ids(client: TestClient, path: Str = "/entries", query: Str = "limit=2") -> List<Int> {
  var ids = List<Int>(), after = ""
  loop {
    page = client.get("{path}?{query}&after={after}")
    for i in 0..page.int_at("items.size") { ids.push(page.int_at("items.{i}.id")) }
    after = json.parse(page.body).at("next").opt_text() else return ids
  }
}

pub fn kg_at(reply: Reply, path: Str) -> Kg {
  Kg.read(reply.text_at(path)) else panic("that isn't an amount")
}

pub fn ask_to_void(client: TestClient, id: Int) -> Reply {
  client.post("/entries/{id}/void", `{"reason":"a slip"}`)
}

pub fn void(id: Int) { expect ask_to_void(admin(), id).status() == 200 }

// Whether the database itself refuses a statement, as it should whichever program sends it.
pub fn is_refused(statement: Sql) -> Bool {
  with db.Pool = db.new_pool(), db.Db = test_db.of_scene() {
    _ = db.execute(db.unchecked(statement)) catch _ { return true }
  }

  false
}

// Returns all that's saved, apart from account 2, whose token a test may end.
pub fn saved_rows() -> List<List<Text?>> {
  test_db.rows("""
    select account::text from account where id <> 2
    union all select customer::text from customer
    union all select equipment::text from equipment
    union all select meter::text from meter
    union all select entry::text from entry
    union all select correction::text from correction
    union all select statement::text from statement
    order by 1
    """)
}

// Runs `statements` in a transaction of the test's own, and keeps their locks for two seconds.
pub fn hold_locks(statements: [Sql]) {
  var database = test_db.of_scene()
  database.idle_transaction_timeout = none
  with db.Pool = db.new_pool(), db.Db = database {
    db.transaction_no_retry(tx => {
      for statement in statements { _ = tx.execute_and_count(db.unchecked(statement)) }
      _ = tasks.sleep(2s)
    })
  }
}

// Unlike a `bias.Factor`, this can be out of range.
pub type Number = Decimal(6)

pub fn correct(meter_id: Int, from: Str, until: Str, factor: Number) -> Reply {
  body = json.object()
    .put("meter_id", meter_id)
    .put("from", start_of(from))
    .put("until", start_of(until))
    .put("factor", factor)
    .put("reason", "recalibrated")
  admin().post("/corrections", body.finish())
}

pub fn issue_until(customer_id: Int, day: Str) -> Reply {
  body = json.object().put("customer_id", customer_id).put("until", start_of(day))
  admin().post("/statements", body.finish())
}

// Returns a statement's CO2 received, in tanks, injected and lost. For one in a list, `prefix` is
// like "items.0.".
pub fn co2_on(reply: Reply, prefix: Str = "") -> List<Kg> {
  ["received", "in_tanks", "injected", "lost"].map(name => kg_at(reply, "{prefix}{name}_co2_kg"))
}

// Returns what a stocktake measured, what the books had, what's missing and the surplus.
pub fn finding_on(reply: Reply, prefix: Str = "") -> List<Kg> {
  ["measured_kg", "book_kg", "missing_kg", "surplus_kg"].map(name => kg_at(reply, prefix + name))
}
