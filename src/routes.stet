// How a module adds its routes. Adding one also notes which query parameters its handler takes,
// and a request with any other is refused. The library would ignore it, so a misplaced `until`
// could issue the wrong statement.
//
// That refusal comes before sign-in, where the library tells only a route's path. So main adds the
// routes twice: to a `Parameters`, which only takes those notes, and to the real router.
import error
import format
import serving
import url
import server/db { Tx }
import server/http { Input }
import server/marks
import server/repeats
import server/row_ids { Searchable }
import server/verbs { Caller, Outcome, Route, Verbs }
import ./access { Bearer }

pub trait Routes: Verbs { note(edit self, route: Str, names: List<Text>) }

// The library's `query`, for a handler that only reads.
pub inline fn Routes.add_read<W: Caller<Self.Id>, A: record of Input + Named, R: http.Reply>(
  edit self,
  route: Route<http.Reads, Self.Id, W, A, R>,
  handler: readonly fn(W, edit Tx, ..A) -> R fails error.Error allowing serving.Reads,
) {
  from handler

  @note(route.text(), names_in<A>())
  @query(route, handler)
}

// The library's `change`, for a handler that's one transaction.
pub inline fn Routes.add_write<W: Caller<Self.Id>, A: record of Input + Named, R: Searchable + Outcome of db.Recorded>(
  edit self,
  route: Route<http.Writes, Self.Id, W, A, R>,
  handler: pure fn(W, edit Tx, ..A) -> R fails error.Error allowing marks.InTx,
  key: repeats.Use = :optional,
) {
  from handler

  @note(route.text(), names_in<A>())
  @change(route, handler, key)
}

pub http.Router<C: Copy + Owned> is Routes {
  fn note(edit self, _route: Str, _names: List<Text>) {}
}

// ## The names that a handler takes

// One of a handler's inputs. Only an `http.Query` record has any names in the query string.
pub trait Named { names() -> List<Str> }

every http.Query is Named {
  fn names() -> List<Str> {
    format.names_of<Self, http.InQuery>() catch _ { panic("a query is a record") }
  }
}

every other type is Named {
  fn names() -> List<Str> { [] }
}

fn names_in<A: record of Input + Named>() -> List<Text> {
  var names = List<Text>()
  for part<F> in A {
    for name in F.names() { names.push(name) }
  }

  names
}

// ## Refusing the others

pub data Parameters { by_route: Map<Text, List<Text>> = Map() }

pub Parameters is Verbs {
  Id = Bearer
  fn add(edit self, _to: fn(edit http.Router<Bearer>)) {}
}

pub Parameters is Routes {
  fn note(edit self, route: Str, names: List<Text>) { @by_route[route] = names }
}

// Every request but a health check goes through this, on its way to its route.
pub Parameters is http.Order<Bearer> {
  fn answer(
    self,
    edit arrived: http.Arrived<Bearer>,
    steps: http.OrderSteps<Bearer>,
  ) -> http.Response {
    arrived.require_path()
    route = arrived.require_route()
    method = if route.method == "HEAD" { "GET" } else { route.method }
    taken = @by_route.get("{method} {arrived.pattern(route)}")
      else panic("each route is added by add_read or add_write")
    (_, query) = arrived.request().target().cut('?')
    for sent in url.parse_query(query else "") {
      if not taken.has(sent.name) {
        fail error.with_field(error.bad_request("isn't a parameter of this route"), sent.name)
      }
    }

    arrived.run(steps, route)
  }
}
