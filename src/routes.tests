import keys { KeyChecks }
import server/scenarios { Reply, anonymous }
import ./accounts
import ./scene { admin, cement, created, deliver, inject, kg_at, with_site }

with scenarios
with Keys, KeyChecks = scene.server_keys()

fn is_refused_for(reply: Reply, name: Str) -> Bool {
  reply.status() == 400 and reply.text_at("field") == name
}

test "a misplaced or misspelled parameter is refused, and issues no statement" {
  with_site(() => {
    _ = created(deliver("2026-01-01", cement, 1000))
    _ = created(inject("2026-01-02", 400))
    _ = created(inject("2026-02-02", 600))
    february = scene.start_of("2026-02-01")
    expect is_refused_for(
      admin().post("/statements?until={february}", `{"customer_id":1}`),
      "until",
    )
    expect admin().get("/statements").int_at("items.size") == 0
    expect kg_at(scene.issue_until(cement, "2026-02-01"), "certified_kg") == 400

    expect is_refused_for(admin().get("/customers/1/balance?untill={february}"), "untill")
    expect is_refused_for(admin().get("/entries?customer_id=2"), "customer_id")
    expect is_refused_for(admin().get("/meters?x="), "x")
    delivery =
      `{"at":"2026-01-03T00:00:00Z","kg":1,"purity":1,"meter_id":1,"customer_id":1,"to_id":1}`
    expect is_refused_for(
      admin().post("/deliveries?allow_shortfall=true", delivery),
      "allow_shortfall",
    )
    expect scene.listed_ids(admin()) == [1, 2, 3]

    for path in ["/entries?kind=delivery&limit=1&after=", "/balance?until="] {
      expect admin().get(path).status() == 200
    }

    expect anonymous().get("/healthz?x=1").status() == 200
  })
}

test "an unknown parameter is refused after an unknown path or method, and before a stranger" {
  with_site(() => {
    for stranger in [anonymous(), scene.with_token("eve", "a token that was never issued")] {
      expect is_refused_for(stranger.get("/balance?x=1"), "x")
      expect stranger.get("/balance").status() == 401
    }

    expect admin().get("/nowhere?x=1").status() == 404
    expect admin().delete("/balance?x=1").status() == 405
  })
}

// Every route that reads, with the parameters that README.md gives it.
const reads: List<(Text, Text)> = [
  ("/accounts", "after limit"),
  ("/customers", "after limit"),
  ("/equipment", "after limit"),
  ("/meters", "after limit"),
  ("/corrections", "after limit"),
  ("/entries", "after limit kind meter_id from until"),
  ("/stocktakes", "after limit from_id from until"),
  ("/statements", "after limit customer_id"),
  ("/statements/1", ""),
  ("/balance", "until"),
  ("/customers/1/balance", "until"),
  ("/equipment/1/contents", "until"),
  ("/entries/3/shares", ""),
]

// Each route's parameters, and some that no route takes.
const names_to_try: List<Text> = [
  "after", "limit", "kind", "meter_id", "from", "until", "from_id", "customer_id",
  "allow_shortfall", "id", "Until", "until.x", "é",
]

test "each read takes its own parameters, and refuses any other, however it's written" {
  with_site(() => {
    scene.store_some()
    _ = created(scene.issue_until(cement, "02-01"))
    for (path, taken) in reads {
      own = taken.words()
        .map(name => if name == "limit" { "limit=1&" } else { "{name}=&" })
        .join("")
      expect admin().get("{path}?{own}").status() == 200
      for name in names_to_try.filter(name => not taken.words().has(name)) {
        for value in ["", "=", "=1"] {
          expect is_refused_for(admin().get("{path}?{own}{name.percent_encode()}{value}"), name)
        }
      }
    }

    expect admin().get("/balance?%75ntil=").status() == 200
    expect admin().get("/balance?=1").status() == 400
    expect admin().call("HEAD", "/balance?until=", "").status() == 200
    expect admin().call("HEAD", "/balance?x=", "").status() == 400
  })
}

test "a write saves nothing if it has any parameter but an outflow's allow_shortfall" {
  (method, path, fields) = accounts.writes[each(0..accounts.writes.size)]
  taken = if path is "/transfers" | "/injections" | "/vents" { "allow_shortfall=true" } else { "" }
  with_site(() => {
    scene.store_some()
    for name in ["ann", "bo"] { _ = scene.add_account(name, :operator) }
    at_first = accounts.saved_rows()
    for name in names_to_try.filter(name => name != taken.cut('=').0) {
      reply = admin().call(method, "{path}?{name.percent_encode()}=&{taken}", "\{{fields}}")
      expect is_refused_for(reply, name)
    }

    expect accounts.saved_rows() == at_first
    expect admin().call(method, "{path}?{taken}", "\{{fields}}").status() < 300
  })
}
