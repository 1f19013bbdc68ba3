// Refuses a query parameter that its route doesn't take. The library would ignore it, so a
// misplaced `until` could issue the wrong statement.
import error
import format
import url
import server/http
import ./access { Bearer }
import ./entries
import ./inputs { Paging }
import ./reports
import ./statements
import ./stocktakes

fn names<T: http.Query>() -> List<Str> {
  format.names_of<T, http.InQuery>() catch _ { panic("a query is a record") }
}

// These are the `http.Query` records that each route's handler takes.
fn names_taken_by(route: Str) -> List<Str> {
  match route {
    "GET /accounts" | "GET /customers" | "GET /equipment" | "GET /meters" | "GET /corrections" =>
      names<Paging>()
    "GET /entries" => names<entries.Filter>() + names<Paging>()
    "GET /stocktakes" => names<stocktakes.Filter>() + names<Paging>()
    "GET /statements" => names<statements.Filter>() + names<Paging>()
    "GET /balance" | "GET /customers/:id/balance" | "GET /equipment/:id/contents" =>
      names<reports.AsOf>()
    "POST /transfers" | "POST /injections" | "POST /vents" => names<entries.Options>()
    else => []
  }
}

// Every request but a health check goes through this, on its way to its route.
pub data Checked {}

pub Checked is http.Order<Bearer> {
  fn answer(
    self,
    edit arrived: http.Arrived<Bearer>,
    steps: http.OrderSteps<Bearer>,
  ) -> http.Response {
    arrived.require_path()
    route = arrived.require_route()
    method = if route.method == "HEAD" { "GET" } else { route.method }
    taken = names_taken_by("{method} {arrived.pattern(route)}")
    (_, query) = arrived.request().target().cut('?')
    for sent in url.parse_query(query else "") {
      if not taken.has(sent.name) {
        fail error.with_field(error.bad_request("isn't a parameter of this route"), sent.name)
      }
    }

    arrived.run(steps, route)
  }
}
