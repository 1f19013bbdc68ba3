// Keeps customers apart, and each role to its own records.
import keys { KeyChecks }
import sql
import server/access_test { Customer }
import server/request_search
import server/scenarios { Reply, anonymous }
import server/test_db
import server/two_worlds
import ./gas { Kg, Mass }
import ./scene { admin, cement, created, spare_tank, start_of, steel, well, with_site }

with scenarios
with Keys, KeyChecks = scene.server_keys()

const monitored: Sql = "kind in ('emission', 'stocktake')"

fn set_up_customer(name: Str) -> Customer {
  id = scene.add_customer(name)
  meter_id = created(admin().post("/meters", json.object().put("name", name).finish()))

  // A share of a common tank's vent rightly depends on what the others have there.
  tank_id = created(
    admin().post("/equipment", json.object().put("name", name).put("kind", "tank").finish())
  )
  for day in ["01-01", "01-02"] {
    body = json.object()
      .put("at", start_of(day))
      .put("kg", Kg.units(123_456_789 * id))
      .put("purity", 1)
      .put("note", name)
      .put("customer_id", id)
      .put("meter_id", meter_id)
      .put("to_id", tank_id)
    _ = created(admin().post("/deliveries", body.finish()))
    _ = created(scene.issue_until(id, day))
  }

  for day, path in ["/vents", "/transfers", "/injections"] {
    for hour, insists in [false, true] {
      var body = json.object()
        .put("at", "2027-02-0{day + 1}T0{hour}:00:00Z")
        .put("kg", 1)
        .put("meter_id", meter_id)
        .put("from_id", tank_id)
      if path == "/transfers" { body = body.put("to_id", spare_tank) }
      if path == "/injections" { body = body.put("to_id", well) }
      _ = created(admin().post("{path}?allow_shortfall={insists}", body.finish()))
    }
  }

  // This finds a surplus.
  gauged = scene.entry_on("02-05", 1_000_000_000).put("meter_id", meter_id).put("from_id", tank_id)
  _ = created(admin().post("/stocktakes", gauged.finish()))

  member = scene.add_account(name, :customer, id)
  for path in ["/entries", "/statements"] {
    _ = member.get("{path}?after={member.get("{path}?limit=1").text_at("next")}")
  }

  operator = scene.add_account("{name} operator", :operator)
  monitor = scene.add_account("{name} monitor", :monitor)
  certifier = scene.add_account("{name} certifier", :certifier)
  Customer {
    people: [member],
    staff: [admin(), scene.add_account("{name} admin", :admin), operator, monitor, certifier],
    staff_only: [
      "/accounts/*", "POST /customers", "/equipment/*", "/meters", "/deliveries", "/transfers",
      "/injections", "/vents", "/emissions", "/entries/:id/*", "/corrections", "/balance",
      "/stocktakes", "POST /statements",
    ],
    never_changes: [
      ([operator, monitor, certifier], "select account::text from account order by id"),
      ([monitor, certifier], "select entry::text from entry where not ({monitored}) order by id"),
      ([operator, certifier], "select entry::text from entry where {monitored} order by id"),
      ([operator, certifier], "select correction::text from correction order by id"),
      ([operator, monitor], "select statement::text from statement order by id"),
    ],
  }
}

// This finds each route by itself, including any that's added later.
test "each route keeps customers apart, and each role to its own records" {
  set_time_limit(5m)
  access_test.run(with_site, set_up_customer, read_rows: test_db.rows)
}

// A search takes over ten seconds, and `--thorough` tries every seed.
type FewSeeds = u8 where it < 8

test "no request breaks one of the database's rules, or gets a 500" (seed: FewSeeds) {
  set_time_limit(5m)
  request_search.run(with_site, seed, set_up_customer)
}

// Steel's figures differ between the two worlds, though it has as many entries and statements in
// each. Its gas is in the same well as Cement's, but they share no vent, stocktake or emission.
// Its delivery is first entered for Cement by mistake.
fn store_steel(kg: Mass, purity: gas.Purity, factor: scene.Number) -> Reply {
  slip = scene.deliver("01-02", cement, kg, purity, tank: spare_tank, meter_id: scene.steel_meter)
  scene.void(created(slip))
  _ = created(scene.deliver("01-02", steel, kg, purity, tank: spare_tank))
  _ = created(scene.vent("01-05", kg - 250, from: spare_tank))
  _ = created(scene.inject("01-06", Kg.units(kg.units / 4), from: spare_tank))
  gauged =
    scene.entry_on("01-07", kg - 100).put("meter_id", scene.pipe_meter).put("from_id", spare_tank)
  _ = created(admin().post("/stocktakes", gauged.finish()))
  issued = scene.issue_until(steel, "02-01")
  _ = created(scene.correct(scene.steel_meter, "01-01", "02-01", factor))
  issued
}

test "nothing that a customer is sent, even a refusal, depends on another's figures" {
  set_time_limit(5m)
  two_worlds.run(with_site, worlds => {
    (ann, bo) =
      (scene.add_account("ann", :customer, steel), scene.add_account("bo", :customer, cement))
    _ = created(scene.deliver("01-01", cement, 600))
    _ = created(scene.inject("01-03", 500))
    _ = worlds.secretly_either(
      owner: ann,
      outsiders: [bo, anonymous()],
      () => store_steel(400, 0.9, 0.5),
      () => store_steel(900, 0.7, 1.1),
    )

    _ = created(scene.issue_until(cement, "02-01"))
    worlds.also_get([
      "/customers/{cement}/balance",
      "/customers/{steel}/balance",
      "/customers/{steel}/balance?until={start_of("01-04")}",
      "/statements/1",
      "/statements?customer_id={steel}",
      "/entries?meter_id={scene.steel_meter}",
      "/entries?kind=vent",
      "/entries?kind=stocktake",
      "/stocktakes",
    ])
  })
}
