import keys { KeyChecks }
import server/scenarios { Reply, anonymous }
import ./scene { admin, cement, created, deliver, inject, kg_at, with_site }

with scenarios
with Keys, KeyChecks = scene.server_keys()

fn is_refused_for(reply: Reply, name: Str) -> Bool {
  reply.status() == 400 and reply.text_at("field") == name
}

test "a misplaced or misspelled parameter is refused, and issues no statement" {
  with_site(() => {
    _ = created(deliver("2026-01-01", cement, 1000))
    _ = created(inject("2026-01-02", 400))
    _ = created(inject("2026-02-02", 600))
    february = scene.start_of("2026-02-01")
    expect is_refused_for(
      admin().post("/statements?until={february}", `{"customer_id":1}`),
      "until",
    )
    expect admin().get("/statements").int_at("items.size") == 0
    expect kg_at(scene.issue_until(cement, "2026-02-01"), "certified_kg") == 400

    expect is_refused_for(admin().get("/customers/1/balance?untill={february}"), "untill")
    expect is_refused_for(admin().get("/entries?customer_id=2"), "customer_id")
    expect is_refused_for(admin().get("/meters?x="), "x")
    delivery =
      `{"at":"2026-01-03T00:00:00Z","kg":1,"purity":1,"meter_id":1,"customer_id":1,"to_id":1}`
    expect is_refused_for(
      admin().post("/deliveries?allow_shortfall=true", delivery),
      "allow_shortfall",
    )
    expect scene.listed_ids(admin()) == [1, 2, 3]

    for path in ["/entries?kind=delivery&limit=1&after=", "/balance?until="] {
      expect admin().get(path).status() == 200
    }

    expect anonymous().get("/healthz?x=1").status() == 200
  })
}
