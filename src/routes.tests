import keys { KeyChecks }
import server/scenarios { Reply, anonymous }
import ./route_table
import ./scene { admin, cement, created, deliver, inject, kg_at, with_site }

with scenarios
with Keys, KeyChecks = scene.server_keys()

fn is_refused_for(reply: Reply, name: Str) -> Bool {
  reply.status() == 400 and reply.text_at("field") == name
}

test "a misplaced or misspelled parameter is refused, and issues no statement" {
  with_site(() => {
    _ = created(deliver("2026-01-01", cement, 1000))
    _ = created(inject("2026-01-02", 400))
    _ = created(inject("2026-02-02", 600))
    february = scene.start_of("2026-02-01")
    expect is_refused_for(
      admin().post("/statements?until={february}", `{"customer_id":1}`),
      "until",
    )
    expect admin().get("/statements").int_at("items.size") == 0
    expect kg_at(scene.issue_until(cement, "2026-02-01"), "certified_kg") == 400

    expect is_refused_for(admin().get("/customers/1/balance?untill={february}"), "untill")
    expect is_refused_for(admin().get("/entries?customer_id=2"), "customer_id")
    expect is_refused_for(admin().get("/meters?x="), "x")
    delivery =
      `{"at":"2026-01-03T00:00:00Z","kg":1,"purity":1,"meter_id":1,"customer_id":1,"to_id":1}`
    expect is_refused_for(
      admin().post("/deliveries?allow_shortfall=true", delivery),
      "allow_shortfall",
    )
    expect scene.listed_ids(admin()) == [1, 2, 3]

    for path in ["/entries?kind=delivery&limit=1&after=", "/balance?until="] {
      expect admin().get(path).status() == 200
    }

    expect anonymous().get("/healthz?x=1").status() == 200
  })
}

test "an unknown parameter is refused after an unknown path or method, and before a stranger" {
  with_site(() => {
    for stranger in [anonymous(), scene.with_token("eve", "a token that was never issued")] {
      expect is_refused_for(stranger.get("/balance?x=1"), "x")
      expect stranger.get("/balance").status() == 401
    }

    expect admin().get("/nowhere?x=1").status() == 404
    expect admin().delete("/balance?x=1").status() == 405
  })
}

// Each route's parameters, and some that no route takes.
const names_to_try: List<Text> = [
  "after", "limit", "kind", "meter_id", "from", "until", "from_id", "customer_id",
  "allow_shortfall", "id", "Until", "until.x", "é",
]

test "each read takes its own parameters, and refuses any other, however it's written" {
  with_site(() => {
    scene.store_some()
    _ = created(scene.issue_until(cement, "02-01"))
    for route in route_table.reads {
      taken = route.parameters.words().list()
      own = taken.map(name => if name == "limit" { "limit=1&" } else { "{name}=&" }).join("")
      expect route.send(admin(), own).status() == 200
      for name in names_to_try.filter(name => not taken.has(name)) {
        for value in ["", "=", "=1"] {
          expect is_refused_for(route.send(admin(), "{own}{name.percent_encode()}{value}"), name)
        }
      }
    }

    expect admin().get("/balance?%75ntil=").status() == 200
    expect admin().get("/balance?=1").status() == 400
    expect admin().call("HEAD", "/balance?until=", "").status() == 200
    expect admin().call("HEAD", "/balance?x=", "").status() == 400
  })
}

test "a write saves nothing if it has any parameter but an outflow's allow_shortfall" {
  route = route_table.writes[each(0..route_table.writes.size)]
  own = if route.parameters == "allow_shortfall" { "allow_shortfall=true" } else { "" }
  with_site(() => {
    scene.store_some()
    for name in ["ann", "bo"] { _ = scene.add_account(name, :operator) }
    at_first = scene.saved_rows()
    for name in names_to_try.filter(name => name != route.parameters) {
      expect is_refused_for(route.send(admin(), "{name.percent_encode()}=&{own}"), name)
    }

    expect scene.saved_rows() == at_first
    expect route.send(admin(), own).status() < 300
  })
}
