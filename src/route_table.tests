// Every route as README.md gives it, for the tests that try each one. main.tests checks that none
// is left out.
import server/scenarios { Reply, TestClient }
import ./access { Role }

// Its `id` and `fields` make a request that works, once the site has had `scene.store_some`, a
// statement and two more accounts.
pub data Route {
  method: Text,
  pattern: Text,
  roles: List<Role>,      // An admin may use it too.
  parameters: Text = "",  // Those that its query string may have.
  id: Int = 1,
  fields: Text = "",
}

pub fn Route.path(self) -> Text { @pattern.replace(":id", "{@id}") }

pub fn Route.send(self, client: TestClient, query: Str = "") -> Reply {
  path = if query.is_empty() { @path() } else { "{@path()}?{query}" }
  if @method == "GET" { client.get(path) } else { client.call(@method, path, "\{{@fields}}") }
}

fn get(pattern: Str, roles: [Role], parameters: Str = "", id: Int = 1) -> Route {
  Route { method: "GET", pattern, roles, parameters, id }
}

fn post(pattern: Str, roles: [Role], fields: Str, id: Int = 1) -> Route {
  Route { method: "POST", pattern, roles, id, fields }
}

fn outflow(pattern: Str, fields: Str) -> Route {
  Route { ..post(pattern, [:operator], fields), parameters: "allow_shortfall" }
}

const staff: List<Role> = [:operator, :monitor, :certifier]
const everyone = staff + [Role.customer]

pub const reads: List<Route> = [
  get("/accounts", [], "after limit"),
  get("/customers", everyone, "after limit"),
  get("/equipment", staff, "after limit"),
  get("/meters", staff, "after limit"),
  get("/corrections", staff, "after limit"),
  get("/entries", everyone, "after limit kind meter_id from until"),
  get("/stocktakes", staff, "after limit from_id from until"),
  get("/statements", everyone, "after limit customer_id"),
  get("/statements/:id", everyone),
  get("/balance", staff, "until"),
  get("/customers/:id/balance", everyone, "until"),
  get("/equipment/:id/contents", staff, "until"),
  get("/entries/:id/shares", staff, id: 3),
]

const on_a_day: Str = `"at":"2027-02-01T00:00:00Z","kg":1`

// The writes that recalculate the books.
pub const recalculations: List<Route> = [
  post("/deliveries", [:operator], on_a_day + `,"purity":1,"meter_id":1,"customer_id":1,"to_id":1`),
  outflow("/transfers", on_a_day + `,"meter_id":4,"from_id":1,"to_id":2`),
  outflow("/injections", on_a_day + `,"meter_id":3,"from_id":1,"to_id":3`),
  outflow("/vents", on_a_day + `,"from_id":1`),
  post("/emissions", [:monitor], on_a_day),
  post("/stocktakes", [:monitor], on_a_day + `,"meter_id":4,"from_id":1`),
  post("/entries/:id/void", staff, `"reason":"a slip"`, id: 3),
  post(
    "/corrections",
    [:monitor],
    `"meter_id":3,"from":"2027-01-01T00:00:00Z","until":"2027-02-01T00:00:00Z",`
      + `"factor":0.9,"reason":"read high"`,
  ),
]

const other_writes: List<Route> = [
  post("/accounts", [], `"name":"cy","role":"customer","customer_id":1`),
  post("/accounts/:id/token", [], "", id: 3),
  Route { method: "DELETE", pattern: "/accounts/:id/token", roles: [], id: 3 },
  post("/customers", [], `"name":"Glass"`),
  post("/equipment", [], `"name":"East","kind":"well"`),
  post("/meters", [], `"name":"Stack"`),
  post("/statements", [:certifier], `"customer_id":1`),
]

pub const writes = recalculations + other_writes
pub const all = reads + writes
