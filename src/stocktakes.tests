import keys { KeyChecks }
import tasks
import server/scenarios { Reply }
import ./scene {
  admin, cement, correct, created, deliver, each_customers, finding_on, inject, kg_at, lime,
  main_gauge, main_tank, spare_tank, start_of, steel, stocktake, vent, well, with_site,
}

with scenarios
with Keys, KeyChecks = scene.server_keys()

fn listed(query: Str = "") -> Reply { admin().get("/stocktakes?{query}") }
fn shares_of(id: Int) -> Reply { admin().get("/entries/{id}/shares") }

test "what's missing is lost as a vent would be, and follows a late entry and a correction" {
  with_site(() => {
    _ = created(deliver("2026-01-01", cement, 600, purity: 0.9))
    _ = created(deliver("2026-01-01", steel, 400))
    _ = created(deliver("2026-01-05", lime, 100))
    within = stocktake("2026-01-02", 990, tolerance: 10)
    expect finding_on(within) == [990, 1000, 0, 0]
    expect shares_of(created(within)).json_at("customers") == "[]"

    past = stocktake("2026-01-04", 950, tolerance: 10)
    expect finding_on(past) == [950, 1000, 50, 0]
    expect each_customers("lost.co2_kg") == [27, 20, 0]
    expect each_customers("lost.impurities_kg") == [3, 0, 0]
    expect shares_of(created(past)).json_at("customers")
      == `[{"customer_id":1,"co2_kg":27.000,"impurities_kg":3.000},`
        + `{"customer_id":2,"co2_kg":20.000,"impurities_kg":0.000}]`

    _ = created(vent("2026-01-03", 30))
    expect finding_on(listed(), "items.1.") == [950, 970, 20, 0]
    expect each_customers("lost.co2_kg") == [27, 20, 0]
    expect each_customers("lost.impurities_kg") == [3, 0, 0]

    _ = created(correct(main_gauge, "2026-01-04", "2026-01-05", 1.02))
    expect finding_on(listed(), "items.1.") == [969, 970, 0, 0]
      and kg_at(listed(), "items.1.kg") == 950
    expect each_customers("lost.co2_kg") == [16.2, 12, 0]
    expect each_customers("lost.impurities_kg") == [1.8, 0, 0]
    expect shares_of(created(past)).json_at("customers") == "[]"
  })
}

test "a correction to a gauge multiplies what it measured, and not the tolerance" {
  with_site(() => {
    _ = created(deliver("01-01", cement, 1000))
    _ = created(correct(main_gauge, "01-02", "01-04", 2))
    expect finding_on(stocktake("01-02", 495, tolerance: 10)) == [990, 1000, 0, 0]
    expect finding_on(stocktake("01-03", 494, tolerance: 10)) == [988, 1000, 12, 0]
    expect finding_on(stocktake("01-04", 1000)) == [1000, 988, 0, 12]
  })
}

test "a stocktake that's entered again keeps its slot, and may leave a shortfall" {
  with_site(() => {
    _ = created(deliver("2026-01-01", cement, 100))
    first = created(stocktake("2026-01-01", 100))
    _ = created(deliver("2026-01-01", steel, 100))
    _ = created(inject("2026-01-02", 200))

    scene.void(first)
    second = created(stocktake("2026-01-01", 90))
    expect scene.listed_ids(admin()) == [1, first, second, 3, 4]
    expect each_customers("lost.co2_kg") == [10, 0]
    expect each_customers("net_stored_kg") == [90, 100]
    expect kg_at(admin().get("/balance"), "shortfall_kg") == 10
    expect shares_of(first).json_at("customers") == "[]"

    scene.void(second)
    expect each_customers("net_stored_kg") == [100, 100]
    expect kg_at(admin().get("/balance"), "shortfall_kg") == 0
    expect listed().json_at("items") == "[]"
  })
}

test "a late delivery is accepted, though it takes a later stocktake past its tolerance" {
  with_site(() => {
    _ = created(deliver("2026-01-01", cement, 1000))
    _ = created(stocktake("2026-01-03", 950, tolerance: 50))
    _ = created(inject("2026-01-04", 1000))

    _ = created(deliver("2026-01-02", steel, 1))
    expect each_customers("net_stored_kg") == [949.051, 0.949]
    expect kg_at(admin().get("/balance"), "shortfall_kg") == 50
  })
}

test "stocktakes that stand are listed in the order of counting, as their replies showed them" {
  with_site(() => {
    _ = created(deliver("01-01", cement, 100))
    voided = created(stocktake("01-03", 100))
    spare = stocktake("01-03", 5, tolerance: 1, tank: spare_tank)
    scene.void(voided)
    again = created(stocktake("01-03", 90))
    (late, early) = (created(stocktake("01-04", 90)), created(stocktake("01-02", 100)))

    expect scene.listed_ids(admin(), "/stocktakes") == [early, again, created(spare), late]
    expect listed("from_id={spare_tank}").json_at("items") == "[{spare.body}]"
    period = listed("from_id={main_tank}&from={start_of("01-03")}&until={start_of("01-04")}")
    expect period.int_at("items.size") == 1 and finding_on(period, "items.0.") == [90, 100, 10, 0]
  })
}

test "a stocktake that can't be true is refused" {
  with_site(() => {
    for (reply, field) in [
      (stocktake("2026-01-01", 1, tank: well), "from_id"),
      (stocktake("2026-01-01", 1, tank: 9), "from_id"),
      (stocktake("2026-01-01", 1, tolerance: -0.001), "tolerance_kg"),
      (stocktake("2026-01-01", 1, tolerance: 1_000_000_000.001), "tolerance_kg"),
      (stocktake("2026-01-01", -1), "kg"),
      (stocktake("2027-03-02", 1), "at"),
    ] {
      expect reply.status() == 400 and reply.text_at("field") == field
    }

    no_gauge = scene.entry_on("2026-01-01", 1).put("from_id", main_tank).finish()
    expect admin().post("/stocktakes", no_gauge).text_at("field") == "meter_id"

    expect kg_at(stocktake("2026-01-01", 1), "tolerance_kg") == 0
    repeated = stocktake("2026-01-01", 2)
    expect repeated.status() == 409 and repeated.text_at("code") == "already_entered"
  })
}

test "only the monitoring team voids a stocktake, and only staff see one" {
  with_site(() => {
    _ = created(deliver("2026-01-01", cement, 100))
    id = created(stocktake("2026-01-02", 90))
    expect admin().get("/entries?kind=stocktake").int_at("items.0.id") == id

    ann = scene.add_account("ann", :customer, cement)
    expect scene.listed_ids(ann) == [1]
    expect ann.get("/entries/{id}/shares").status() == 403
    expect ann.get("/stocktakes").status() == 403 and scene.ask_to_void(ann, id).status() == 403
    for client in [scene.add_account("bo", :operator), scene.add_account("di", :certifier)] {
      expect client.get("/stocktakes").status() == 200
        and scene.ask_to_void(client, id).status() == 403
    }

    expect scene.ask_to_void(scene.add_account("cy", :monitor), id).status() == 200
  })
}

test "stocktakes and a vent that are entered at once lose the gas once" {
  with_site(() => {
    _ = created(deliver("01-01", cement, 1000))
    _ = tasks.map_index(3, i => created(match i {
      0 => stocktake("01-04", 900)
      1 => stocktake("01-03", 900)
      else => vent("01-02", 30)
    }))

    expect each_customers("lost.co2_kg") == [100]
  })
}

test "the database keeps a stocktake's tolerance, and refuses one without it or its gauge" {
  with_site(() => {
    _ = created(stocktake("01-01", 1, tolerance: 5))
    expect scene.is_refused("""
      update entry set voided_at = now(), voided_by = 1, void_reason = 'x', tolerance_kg = 6
      """)
    expect is_entry_row_refused("stocktake", meter_id: 1, tolerance: none)
    expect is_entry_row_refused("stocktake", meter_id: none, tolerance: 0)
    expect is_entry_row_refused("stocktake", meter_id: 1, tolerance: -1)
    expect is_entry_row_refused("vent", meter_id: 1, tolerance: 0)
    expect not is_entry_row_refused("stocktake", meter_id: 1, tolerance: 0)
  })
}

fn is_entry_row_refused(kind: Str, meter_id: Int?, tolerance: Int?) -> Bool {
  scene.is_refused("""
    insert into entry (kind, at, kg, from_id, meter_id, tolerance_kg, entered_by)
    values ({kind}, '2027-01-02Z', 1, 1, {meter_id}, {tolerance}, 1)
    """)
}
