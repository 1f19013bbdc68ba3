import keys { KeyChecks }
import tasks
import server/scenarios { Reply }
import ./gas { Kg }
import ./scene {
  admin, cement, correct, created, deliver, each_customers, inject, kg_at, lime, main_gauge,
  main_tank, spare_tank, start_of, steel, stocktake, vent, well, with_site,
}

with scenarios
with Keys, KeyChecks = scene.server_keys()

// Returns what was measured, what the books had, what's missing and the surplus.
fn found(reply: Reply, prefix: Str = "") -> List<Kg> {
  ["measured_kg", "book_kg", "missing_kg", "surplus_kg"].map(name => kg_at(reply, prefix + name))
}

fn listed(query: Str = "") -> Reply { admin().get("/stocktakes?{query}") }
fn shares_of(id: Int) -> Reply { admin().get("/entries/{id}/shares") }

test "what's missing is lost as a vent would be, and follows a late entry and a correction" {
  with_site(() => {
    _ = created(deliver("2026-01-01", cement, 600, purity: 0.9))
    _ = created(deliver("2026-01-01", steel, 400))
    _ = created(deliver("2026-01-05", lime, 100))
    within = stocktake("2026-01-02", 990, tolerance: 10)
    expect found(within) == [990, 1000, 0, 0]
    expect shares_of(created(within)).json_at("customers") == "[]"

    past = stocktake("2026-01-04", 950, tolerance: 10)
    expect found(past) == [950, 1000, 50, 0]
    expect each_customers("lost.co2_kg") == [27, 20, 0]
    expect each_customers("lost.impurities_kg") == [3, 0, 0]
    expect shares_of(created(past)).json_at("customers")
      == `[{"customer_id":1,"co2_kg":27.000,"impurities_kg":3.000},`
        + `{"customer_id":2,"co2_kg":20.000,"impurities_kg":0.000}]`

    _ = created(vent("2026-01-03", 30))
    expect found(listed(), "items.1.") == [950, 970, 20, 0]
    expect each_customers("lost.co2_kg") == [27, 20, 0]
    expect each_customers("lost.impurities_kg") == [3, 0, 0]

    _ = created(correct(main_gauge, "2026-01-04", "2026-01-05", 1.02))
    expect found(listed(), "items.1.") == [969, 970, 0, 0] and kg_at(listed(), "items.1.kg") == 950
    expect each_customers("lost.co2_kg") == [16.2, 12, 0]
    expect each_customers("lost.impurities_kg") == [1.8, 0, 0]
    expect shares_of(created(past)).json_at("customers") == "[]"
  })
}

test "a correction to a gauge multiplies what it measured, and not the tolerance" {
  with_site(() => {
    _ = created(deliver("01-01", cement, 1000))
    _ = created(correct(main_gauge, "01-02", "01-04", 2))
    expect found(stocktake("01-02", 495, tolerance: 10)) == [990, 1000, 0, 0]
    expect found(stocktake("01-03", 494, tolerance: 10)) == [988, 1000, 12, 0]
    expect found(stocktake("01-04", 1000)) == [1000, 988, 0, 12]
  })
}

test "a stocktake that's entered again keeps its slot, and may leave a shortfall" {
  with_site(() => {
    _ = created(deliver("2026-01-01", cement, 100))
    first = created(stocktake("2026-01-01", 100))
    _ = created(deliver("2026-01-01", steel, 100))
    _ = created(inject("2026-01-02", 200))

    scene.void(first)
    second = created(stocktake("2026-01-01", 90))
    expect scene.listed_ids(admin()) == [1, first, second, 3, 4]
    expect each_customers("lost.co2_kg") == [10, 0]
    expect each_customers("net_stored_kg") == [90, 100]
    expect kg_at(admin().get("/balance"), "shortfall_kg") == 10
    expect shares_of(first).json_at("customers") == "[]"

    scene.void(second)
    expect each_customers("net_stored_kg") == [100, 100]
    expect kg_at(admin().get("/balance"), "shortfall_kg") == 0
    expect listed().json_at("items") == "[]"
  })
}

test "a late delivery is accepted, though it takes a later stocktake past its tolerance" {
  with_site(() => {
    _ = created(deliver("2026-01-01", cement, 1000))
    _ = created(stocktake("2026-01-03", 950, tolerance: 50))
    _ = created(inject("2026-01-04", 1000))

    _ = created(deliver("2026-01-02", steel, 1))
    expect each_customers("net_stored_kg") == [949.051, 0.949]
    expect kg_at(admin().get("/balance"), "shortfall_kg") == 50
  })
}

test "stocktakes that stand are listed in the order of counting, as their replies showed them" {
  with_site(() => {
    _ = created(deliver("01-01", cement, 100))
    voided = created(stocktake("01-03", 100))
    spare = stocktake("01-03", 5, tolerance: 1, tank: spare_tank)
    scene.void(voided)
    again = created(stocktake("01-03", 90))
    (late, early) = (created(stocktake("01-04", 90)), created(stocktake("01-02", 100)))

    expect scene.listed_ids(admin(), "/stocktakes") == [early, again, created(spare), late]
    expect listed("from_id={spare_tank}").json_at("items") == "[{spare.body}]"
    period = listed("from_id={main_tank}&from={start_of("01-03")}&until={start_of("01-04")}")
    expect period.int_at("items.size") == 1 and found(period, "items.0.") == [90, 100, 10, 0]
  })
}

test "a stocktake that can't be true is refused" {
  with_site(() => {
    for (reply, field) in [
      (stocktake("2026-01-01", 1, tank: well), "from_id"),
      (stocktake("2026-01-01", 1, tank: 9), "from_id"),
      (stocktake("2026-01-01", 1, tolerance: -0.001), "tolerance_kg"),
      (stocktake("2026-01-01", 1, tolerance: 1_000_000_000.001), "tolerance_kg"),
      (stocktake("2026-01-01", -1), "kg"),
      (stocktake("2027-03-02", 1), "at"),
    ] {
      expect reply.status() == 400 and reply.text_at("field") == field
    }

    no_gauge = scene.entry_on("2026-01-01", 1).put("from_id", main_tank).finish()
    expect admin().post("/stocktakes", no_gauge).text_at("field") == "meter_id"

    expect kg_at(stocktake("2026-01-01", 1), "tolerance_kg") == 0
    repeated = stocktake("2026-01-01", 2)
    expect repeated.status() == 409 and repeated.text_at("code") == "already_entered"
  })
}

test "only the monitoring team voids a stocktake, and only staff see one" {
  with_site(() => {
    _ = created(deliver("2026-01-01", cement, 100))
    id = created(stocktake("2026-01-02", 90))
    expect admin().get("/entries?kind=stocktake").int_at("items.0.id") == id

    ann = scene.add_account("ann", :customer, cement)
    expect scene.listed_ids(ann) == [1]
    expect ann.get("/entries/{id}/shares").status() == 403
    expect ann.get("/stocktakes").status() == 403 and scene.ask_to_void(ann, id).status() == 403
    for client in [scene.add_account("bo", :operator), scene.add_account("di", :certifier)] {
      expect client.get("/stocktakes").status() == 200
        and scene.ask_to_void(client, id).status() == 403
    }

    expect scene.ask_to_void(scene.add_account("cy", :monitor), id).status() == 200
  })
}

test "stocktakes and a vent that are entered at once lose the gas once" {
  with_site(() => {
    _ = created(deliver("01-01", cement, 1000))
    _ = tasks.map_index(3, i => created(match i {
      0 => stocktake("01-04", 900)
      1 => stocktake("01-03", 900)
      else => vent("01-02", 30)
    }))

    expect each_customers("lost.co2_kg") == [100]
  })
}

test "the database keeps a stocktake's tolerance, and refuses one without it or its gauge" {
  with_site(() => {
    _ = created(stocktake("01-01", 1, tolerance: 5))
    expect scene.is_refused("""
      update entry set voided_at = now(), voided_by = 1, void_reason = 'x', tolerance_kg = 6
      """)
    expect is_insert_refused("stocktake", meter_id: 1, tolerance: none)
    expect is_insert_refused("stocktake", meter_id: none, tolerance: 0)
    expect is_insert_refused("stocktake", meter_id: 1, tolerance: -1)
    expect is_insert_refused("vent", meter_id: 1, tolerance: 0)
    expect not is_insert_refused("stocktake", meter_id: 1, tolerance: 0)
  })
}

fn is_insert_refused(kind: Str, meter_id: Int?, tolerance: Int?) -> Bool {
  scene.is_refused("""
    insert into entry (kind, at, kg, from_id, meter_id, tolerance_kg, entered_by)
    values ({kind}, '2027-01-02Z', 1, 1, {meter_id}, {tolerance}, 1)
    """)
}

// ## Holds

test "a surplus is held by the CO2 injected since the last stocktake with none, and no further" {
  with_site(() => {
    _ = created(deliver("2026-01-01", cement, 1000))
    _ = created(inject("2026-01-02", 1000))
    _ = created(stocktake("2026-01-03", 0))
    _ = created(deliver("2026-01-04", steel, 300))
    _ = created(inject("2026-01-05", 100))
    _ = created(stocktake("2026-01-06", 240))
    expect each_customers("hold_kg") == [0, 40]

    _ = created(deliver("2026-01-07", lime, 200, purity: 0.5))
    _ = created(inject("2026-01-08", 200))
    expect each_customers("hold_kg") == [0, 40, 0]
    _ = created(stocktake("2026-01-09", 300))
    expect each_customers("hold_kg") == [0, 80, 20]

    largest = stocktake("2026-01-10", 800)
    expect found(largest) == [800, 200, 0, 600]
    expect shares_of(created(largest)).json_at("customers") == "[]"
    expect each_customers("hold_kg") == [0, 200, 50]

    until = "until={start_of("2026-01-10")}"
    expect kg_at(admin().get("/balance?{until}"), "hold_kg") == 100
    expect [cement, steel, lime].map(
      id => kg_at(admin().get("/customers/{id}/balance?{until}"), "hold_kg")
    ) == [0, 80, 20]
  })
}

test "a customer's hold is the sum over the tanks, and is on its own balance" {
  with_site(() => {
    _ = created(deliver("2026-01-01", cement, 100))
    _ = created(deliver("2026-01-02", cement, 100, tank: spare_tank))
    _ = created(inject("2026-01-03", 50))
    _ = created(inject("2026-01-04", 50, from: spare_tank))
    _ = created(stocktake("2026-01-05", 60))
    _ = created(stocktake("2026-01-05", 70, tank: spare_tank))
    ann = scene.add_account("ann", :customer, cement)
    expect kg_at(ann.get("/customers/{cement}/balance"), "hold_kg") == 30

    ended = created(stocktake("2026-01-06", 50))
    expect each_customers("hold_kg") == [20]
    expect listed("from_id={spare_tank}").int_at("items.size") == 1

    scene.void(ended)
    expect each_customers("hold_kg") == [30]
  })
}

// ## Lasting holds

test "held gas that's vented stays held, until a correction explains it" {
  with_site(() => {
    _ = created(deliver("2026-01-01", cement, 1000))
    _ = created(inject("2026-01-02", 1000))
    _ = created(stocktake("2026-01-03", 100))
    _ = created(vent("2026-01-04", 100, insists: true))
    _ = created(stocktake("2026-01-05", 0))
    scene.hold_vented_gas_until_it_is_explained()
  })
}

test "only a vent's shortfall makes a hold last, and voiding that vent ends it" {
  with_site(() => {
    _ = created(deliver("2026-01-01", cement, 600))
    _ = created(deliver("2026-01-01", steel, 400))
    _ = created(inject("2026-01-02", 900))
    _ = created(stocktake("2026-01-03", 200))
    expect each_customers("hold_kg") == [60, 40]
    vented = created(vent("2026-01-04", 150, insists: true))
    expect each_customers("hold_kg") == [60, 40]
    _ = created(stocktake("2026-01-05", 50))
    expect each_customers("hold_kg") == [60, 40]

    _ = created(inject("2026-01-06", 50, insists: true))
    _ = created(stocktake("2026-01-07", 0))
    expect each_customers("hold_kg") == [30, 20] and each_customers("net_stored_kg") == [540, 360]
    expect [cement, steel].map(
      id => kg_at(admin().get("/customers/{id}/balance?until={start_of("2026-01-07")}"), "hold_kg")
    ) == [60, 40]

    scene.void(vented)
    expect each_customers("hold_kg") == [0, 0] and each_customers("net_stored_kg") == [570, 380]
  })
}

test "a vent makes no more last than was held, and a later surplus doesn't hold that again" {
  with_site(() => {
    _ = created(deliver("2026-01-01", cement, 50))
    _ = created(inject("2026-01-02", 50))
    _ = created(stocktake("2026-01-03", 100))
    expect each_customers("hold_kg") == [50]
    _ = created(vent("2026-01-04", 60, insists: true))
    expect each_customers("hold_kg") == [50]
    for (day, kg) in [("2026-01-05", 40), ("2026-01-06", 0)] {
      _ = created(stocktake(day, Kg(kg)))
      expect each_customers("hold_kg") == [50]
    }
  })
}

test "a lasting hold on certified gas is kept back from later statements, and makes no excess" {
  with_site(() => {
    _ = created(deliver("2026-01-01", cement, 1000))
    _ = created(inject("2026-01-02", 1000))
    expect kg_at(scene.issue_until(cement, "2026-02-01"), "certified_kg") == 1000

    _ = created(stocktake("2026-01-03", 100))
    _ = created(vent("2026-01-04", 100, insists: true))
    _ = created(stocktake("2026-01-05", 0))
    held = scene.balance_of(cement)
    expect kg_at(held, "hold_kg") == 100 and kg_at(held, "excess_kg") == 0

    _ = created(deliver("2026-02-01", cement, 300))
    _ = created(inject("2026-02-02", 300))
    february = scene.issue_until(cement, "2026-03-01")
    expect kg_at(february, "withheld_kg") == 100 and kg_at(february, "certified_kg") == 200
    expect kg_at(february, "excess_kg") == 0
  })
}

test "a vent that a later delivery covers makes no hold last" {
  with_site(() => {
    _ = created(deliver("2026-01-01", cement, 1000))
    _ = created(inject("2026-01-02", 1000))
    _ = created(stocktake("2026-01-03", 100))
    _ = created(deliver("2026-01-04", steel, 500))
    _ = created(vent("2026-01-05", 100))
    _ = created(inject("2026-01-06", 500, insists: true))
    expect each_customers("hold_kg") == [100, 0]

    _ = created(stocktake("2026-01-07", 0))
    expect each_customers("hold_kg") == [0, 0] and each_customers("lost.co2_kg") == [0, 100]
    expect each_customers("net_stored_kg") == [1000, 400]
    expect kg_at(admin().get("/balance"), "shortfall_kg") == 100
  })
}

test "a late delivery that explains part of a vent ends that much of the lasting hold" {
  with_site(() => {
    _ = created(deliver("2026-01-01", cement, 1000))
    _ = created(inject("2026-01-03", 1000))
    _ = created(stocktake("2026-01-04", 100))
    _ = created(vent("2026-01-05", 100, insists: true))
    _ = created(stocktake("2026-01-06", 0))
    expect each_customers("hold_kg") == [100]

    _ = created(deliver("2026-01-02", cement, 60))
    expect each_customers("hold_kg") == [40] and each_customers("lost.co2_kg") == [60]
    expect each_customers("net_stored_kg") == [1000]
    expect kg_at(admin().get("/balance"), "shortfall_kg") == 40
  })
}
