import keys { KeyChecks }
import server/scenarios
import ./gas { Kg }
import ./scene {
  admin, balance_of, cement, created, deliver, emit, inject, kg_at, main_tank, spare_tank, start_of,
  steel, transfer, vent, well, with_site,
}

with scenarios
with Keys, KeyChecks = scene.server_keys()

test "each customer's gas is followed through the tanks and the well" {
  with_site(() => {
    scene.store_some()
    _ = created(transfer("01-05", 100, main_tank, spare_tank))
    _ = created(vent("01-06", 50, from: well))
    _ = created(emit("01-31", 16))

    expect balance_of(steel).json_at("received") == `{"co2_kg":360.000,"impurities_kg":40.000}`
    expect balance_of(steel).json_at("in_tanks") == `{"co2_kg":144.000,"impurities_kg":16.000}`
    expect balance_of(steel).json_at("injected") == `{"co2_kg":162.000,"impurities_kg":18.000}`
    expect balance_of(steel).json_at("lost") == `{"co2_kg":54.000,"impurities_kg":6.000}`
    expect kg_at(balance_of(steel), "net_stored_kg") == 162 - 6
    expect kg_at(balance_of(cement), "net_stored_kg") == 270 - 10

    whole = admin().get("/balance")
    expect kg_at(whole, "received.co2_kg") == 960 and kg_at(whole, "in_tanks.co2_kg") == 384
    expect kg_at(whole, "injected.co2_kg") == 432 and kg_at(whole, "lost.co2_kg") == 144
    expect kg_at(whole, "net_stored_kg") == 416 and whole.int_at("customers.size") == 2

    spare = admin().get("/equipment/{spare_tank}/contents")
    expect spare.json_at("total") == `{"co2_kg":96.000,"impurities_kg":4.000}`
    expect spare.json_at("customers.1") == `{"customer_id":2,"co2_kg":36.000,"impurities_kg":4.000}`
    expect kg_at(admin().get("/equipment/{well}/contents"), "total.co2_kg") == 432
    expect admin().get("/equipment/9/contents").status() == 404
  })
}

test "a vent that's entered late is shared by those who had gas in the tank at its time" {
  with_site(() => {
    _ = created(deliver("01-01", cement, 600))
    _ = created(deliver("01-03", steel, 400))
    _ = created(vent("01-02", 100))
    expect kg_at(balance_of(cement), "lost.co2_kg") == 100
    expect kg_at(balance_of(steel), "lost.co2_kg") == 0
  })
}

test "entries with the same time count in the order in which they were entered" {
  with_site(() => {
    _ = created(deliver("01-01", cement, 600))
    _ = created(vent("01-01", 100))
    _ = created(deliver("01-01", steel, 500))
    _ = created(inject("01-01", 100))
    expect kg_at(balance_of(steel), "lost.co2_kg") == 0
    expect kg_at(balance_of(steel), "injected.co2_kg") == 50
  })
}

test "the books until a time leave out the entries at that time" {
  with_site(() => {
    scene.store_some()
    earlier = admin().get("/balance?until={start_of("01-04")}")
    expect kg_at(earlier, "lost.co2_kg") == 96 and kg_at(earlier, "injected.co2_kg") == 0
  })
}

test "an entry counts however old it is, or else is refused" {
  with_site(() => {
    for (at, status) in [("0000-01-01T00:00:00Z", 201), ("0000-01-01T00:00:00+23:00", 400)] {
      expect admin().post("/emissions", json.object().put("at", at).put("kg", 5).finish()).status()
        == status
    }

    expect kg_at(admin().get("/balance?until=9999-12-31T23:59:59.999999Z"), "emissions_kg") == 5
  })
}

test "a customer sees its own balance, and nobody else's" {
  with_site(() => {
    ann = scene.add_account("ann", :customer, steel)
    expect kg_at(ann.get("/customers/{steel}/balance"), "net_stored_kg") == 0
    expect ann.get("/customers/{cement}/balance").status() == 404
    expect ann.get("/balance").status() == 403
    expect ann.get("/equipment/{main_tank}/contents").status() == 403
  })
}

test "a customer's balance shows an excess as soon as a correction makes one" {
  with_site(() => {
    scene.store_some()
    _ = created(scene.issue_until(cement, "02-01"))
    expect kg_at(balance_of(cement), "excess_kg") == 0

    _ = created(scene.correct(scene.well_meter, "01-01", "02-01", 0.9))
    expect kg_at(balance_of(cement), "certified_total_kg") == 300
    expect kg_at(balance_of(cement), "excess_kg") == 30
    expect kg_at(balance_of(steel), "certified_total_kg") == 0

    earlier = admin().get("/customers/{cement}/balance?until={start_of("01-31")}")
    expect kg_at(earlier, "certified_total_kg") == 0
  })
}

test "a balance at a statement's end counts that statement and its excess, and no later one" {
  with_site(() => {
    scene.store_some()
    _ = created(scene.issue_until(cement, "02-01"))
    _ = created(inject("02-01", 100))
    _ = created(scene.issue_until(cement, "02-02"))
    _ = created(scene.correct(scene.well_meter, "01-01", "02-01", 0.9))

    for (until, certified, excess) in [
      ("2027-01-31T23:59:59.999999Z", 0, 0),
      ("2027-02-01T00:00:00Z", 300, 30),
      ("2027-02-01T23:59:59.999999Z", 300, 0),
      ("2027-02-02T00:00:00Z", 360, 30),
    ] {
      shown = admin().get("/customers/{cement}/balance?until={until}")
      expect kg_at(shown, "certified_total_kg") == Kg(certified)
      expect kg_at(shown, "excess_kg") == Kg(excess)
    }
  })
}

test "staff can see how each outflow was divided" {
  with_site(() => {
    scene.store_some()
    vented = admin().get("/entries/3/shares")
    expect vented.json_at("customers.0")
      == `{"customer_id":1,"co2_kg":60.000,"impurities_kg":0.000}`
    expect vented.json_at("customers.1")
      == `{"customer_id":2,"co2_kg":36.000,"impurities_kg":4.000}`
    expect admin().get("/entries/1/shares").status() == 404
    expect scene.add_account("ann", :customer, steel).get("/entries/3/shares").status() == 403

    scene.void(1)
    injected = admin().get("/entries/4/shares")
    expect injected.int_at("customers.size") == 1 and kg_at(injected, "shortfall_kg") == 200

    // An earlier shortfall isn't a later outflow's.
    _ = created(deliver("01-05", cement, 10))
    covered = created(vent("01-06", 10))
    expect kg_at(admin().get("/entries/{covered}/shares"), "shortfall_kg") == 0

    scene.void(3)
    expect admin().get("/entries/3/shares").int_at("customers.size") == 0
  })
}

test "an outflow's shares show its own shortfall, and a tank's or a well's contents its total" {
  with_site(() => {
    _ = created(deliver("2026-01-01", cement, 600))
    _ = created(deliver("2026-01-01", steel, 400, purity: 0.9))
    transferred = created(transfer("2026-01-02", 1100, main_tank, spare_tank, insists: true))
    _ = created(inject("2026-01-03", 500, from: spare_tank))
    leaked = created(vent("2026-01-04", 520, from: well, insists: true))

    of_transfer = admin().get("/entries/{transferred}/shares")
    expect of_transfer.json_at("customers")
      == `[{"customer_id":1,"co2_kg":600.000,"impurities_kg":0.000},`
        + `{"customer_id":2,"co2_kg":360.000,"impurities_kg":40.000}]`
    expect kg_at(of_transfer, "shortfall_kg") == 100

    of_leak = admin().get("/entries/{leaked}/shares")
    expect of_leak.json_at("customers")
      == `[{"customer_id":1,"co2_kg":300.000,"impurities_kg":0.000},`
        + `{"customer_id":2,"co2_kg":180.000,"impurities_kg":20.000}]`
    expect kg_at(of_leak, "shortfall_kg") == 20

    expect [main_tank, spare_tank, well].map(
      id => kg_at(admin().get("/equipment/{id}/contents"), "shortfall_kg")
    ) == [100, 0, 20]
    expect kg_at(admin().get("/balance"), "shortfall_kg") == 120
  })
}

test "an outflow's shares are those of its slot, and a voided one doesn't show its successor's" {
  with_site(() => {
    _ = created(deliver("01-01", cement, 100))
    wrong = created(vent("01-01", 10))
    _ = created(deliver("01-01", steel, 100))
    scene.void(wrong)
    once_void = admin().get("/entries/{wrong}/shares").body

    right = created(vent("01-01", 20))
    expect admin().get("/entries/{right}/shares").json_at("customers")
      == `[{"customer_id":1,"co2_kg":20.000,"impurities_kg":0.000}]`
    expect admin().get("/entries/{wrong}/shares").body == once_void
    expect kg_at(admin().get("/entries/{wrong}/shares"), "total.co2_kg") == 0
  })
}
