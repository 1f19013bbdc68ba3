import keys { KeyChecks }
import server/scenarios
import ./gas { Kg }
import ./scene {
  admin, balance_of, cement, cement_meter, correct, created, deliver, inject, kg_at, main_tank,
  pipe_meter, spare_tank, steel, transfer, vent, well, well_meter, with_site,
}

with scenarios
with Keys, KeyChecks = scene.server_keys()

fn received_from_cement() -> Kg { kg_at(balance_of(cement), "received.co2_kg") }

test "correcting one customer's meter changes everyone's share of what came later" {
  with_site(() => {
    scene.store_some()
    reply = correct(cement_meter, "01-01", "01-02", 0.666667)
    expect reply.json_at("customers.1")
      == `{"customer_id":2,"net_stored_before_kg":180.000,"net_stored_after_kg":225.000}`
    expect kg_at(balance_of(cement), "injected.co2_kg") == 250
    expect kg_at(balance_of(steel), "lost.co2_kg") == 45

    // The journal still has what the meter said.
    expect kg_at(admin().get("/entries"), "items.0.kg") == 600
    expect admin().get("/corrections").text_at("items.0.factor") == "0.666667"
  })
}

test "a correction covers its own meter and period, even for entries that come later" {
  with_site(() => {
    for day in ["01-01", "01-02", "01-04"] { _ = created(deliver(day, cement, 100)) }
    _ = created(deliver("01-02", steel, 100))
    _ = created(correct(cement_meter, "01-02", "01-04", 0.9))
    expect received_from_cement() == 290 and kg_at(balance_of(steel), "received.co2_kg") == 100

    _ = created(deliver("01-03", cement, 100))
    expect received_from_cement() == 380
  })
}

test "a correction covers the vents, leaks and transfers that its meter read" {
  with_site(() => {
    _ = created(deliver("01-01", cement, 1000))
    _ = created(inject("01-02", 300))
    _ = created(vent("01-03", 100, meter_id: pipe_meter))
    _ = created(vent("01-04", 20, from: well, meter_id: pipe_meter))
    _ = created(vent("01-05", 1))
    _ = created(transfer("01-06", 200, main_tank, spare_tank))
    _ = created(correct(pipe_meter, "01-01", "02-01", 1.5))

    expect kg_at(balance_of(cement), "lost.co2_kg") == 150 + 30 + 1
    expect kg_at(balance_of(cement), "net_stored_kg") == 300 - 30
    expect kg_at(admin().get("/equipment/{spare_tank}/contents"), "total.co2_kg") == 300
  })
}

test "where corrections overlap, the latest replaces the others" {
  with_site(() => {
    for day in ["01-01", "01-02"] { _ = created(deliver(day, cement, 100)) }
    for _ in 0..2 { _ = created(correct(cement_meter, "01-01", "02-01", 0.9)) }
    expect received_from_cement() == 180

    _ = created(correct(cement_meter, "01-02", "01-03", 1))
    expect received_from_cement() == 190
  })
}

test "the latest correction is the last one entered, whatever its period or its factor" {
  with_site(() => {
    _ = created(deliver("01-10", cement, 100))
    for (from, until, kg) in [
      ("01-05", "01-15", 90),
      ("01-01", "01-20", 80),
      ("01-10", "01-11", 110),
      ("01-02", "01-12", 70),
    ] {
      _ = created(correct(cement_meter, from, until, scene.Number.units(kg * 10_000)))
      expect received_from_cement() == Kg(kg)
    }
  })
}

test "a correction that leaves a tank short is accepted, and the shortfall is nobody's" {
  with_site(() => {
    _ = created(deliver("01-01", cement, 1000))
    _ = created(inject("01-02", 1000))
    _ = created(deliver("01-03", steel, 1000))
    expect kg_at(correct(cement_meter, "01-01", "02-01", 0.98), "shortfall_kg") == 20
    expect kg_at(balance_of(cement), "net_stored_kg") == 980
    expect kg_at(balance_of(steel), "in_tanks.co2_kg") == 1000
  })
}

test "a correction needs the monitoring team, a meter, a period and a factor" {
  with_site(() => {
    expect scene.add_account("bo", :operator).post("/corrections", `{}`).status() == 403
    expect scene.add_account("cy", :monitor).post("/corrections", `{}`).status() == 400
    expect correct(9, "01-01", "02-01", 1).text_at("field") == "meter_id"
    expect correct(well_meter, "01-01", "01-01", 1).text_at("field") == "until"
    expect correct(well_meter, "01-01", "02-01", 0).text_at("field") == "factor"
    expect correct(well_meter, "01-01", "02-01", 98).text_at("field") == "factor"
  })
}

test "a correction can't end after the year 9999, even by way of its time zone" {
  with_site(() => {
    body = `{"meter_id":1,"from":"2027-01-01T00:00:00Z","until":"END","factor":0.9,"reason":"high"}`
    expect admin().post("/corrections", body.replace("END", "9999-12-31T23:59:59-05:00")).status()
      == 400
    _ = created(admin().post("/corrections", body.replace("END", "9999-12-31T23:59:59.999999Z")))
  })
}

test "the database refuses to alter or delete a correction" {
  with_site(() => {
    _ = created(correct(well_meter, "01-01", "02-01", 0.9))
    expect scene.is_refused("update correction set factor = 1")
    expect scene.is_refused("delete from correction")
  })
}
