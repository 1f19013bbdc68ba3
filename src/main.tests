import keys { KeyChecks }
import server/scenarios
import server/test_db
import ./route_table
import ./scene

with scenarios
with Keys, KeyChecks = scene.server_keys()

test "the tests' table has every route, with the parameters that its handler takes" {
  scene.with_server(() => {
    with db.Pool = db.new_pool(), db.Db = test_db.of_scene() {
      added = query_parameters().by_route
      expect added.size == route_table.all.size
      for route in route_table.all {
        expect added.get("{route.method} {route.pattern}")?.sorted()
          == route.parameters.words().map(name => copy name).sorted()
      }
    }
  })
}
