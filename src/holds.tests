// How a surplus is held back from statements, and how a vent makes that last.
import keys { KeyChecks }
import sql
import server/scenarios
import ./earlier_builds { before_lasting_holds, before_stocktakes, january_journal, upgrade_site }
import ./gas { Kg }
import ./scene {
  admin, cement, correct, created, deliver, each_customers, inject, issue_until, kg_at, lime,
  spare_tank, start_of, steel, stocktake, vent, well_meter, with_site,
}

with scenarios
with Keys, KeyChecks = scene.server_keys()

// ## Holds

test "a surplus is held by the CO2 injected since the last stocktake with none, and no further" {
  with_site(() => {
    _ = created(deliver("2026-01-01", cement, 1000))
    _ = created(inject("2026-01-02", 1000))
    _ = created(stocktake("2026-01-03", 0))
    _ = created(deliver("2026-01-04", steel, 300))
    _ = created(inject("2026-01-05", 100))
    _ = created(stocktake("2026-01-06", 240))
    expect each_customers("hold_kg") == [0, 40]

    _ = created(deliver("2026-01-07", lime, 200, purity: 0.5))
    _ = created(inject("2026-01-08", 200))
    expect each_customers("hold_kg") == [0, 40, 0]
    _ = created(stocktake("2026-01-09", 300))
    expect each_customers("hold_kg") == [0, 80, 20]

    largest = stocktake("2026-01-10", 800)
    expect scene.finding_on(largest) == [800, 200, 0, 600]
    expect admin().get("/entries/{created(largest)}/shares").json_at("customers") == "[]"
    expect each_customers("hold_kg") == [0, 200, 50]

    until = "until={start_of("2026-01-10")}"
    expect kg_at(admin().get("/balance?{until}"), "hold_kg") == 100
    expect [cement, steel, lime].map(
      id => kg_at(admin().get("/customers/{id}/balance?{until}"), "hold_kg")
    ) == [0, 80, 20]
  })
}

test "a customer's hold is the sum over the tanks, and is on its own balance" {
  with_site(() => {
    _ = created(deliver("2026-01-01", cement, 100))
    _ = created(deliver("2026-01-02", cement, 100, tank: spare_tank))
    _ = created(inject("2026-01-03", 50))
    _ = created(inject("2026-01-04", 50, from: spare_tank))
    _ = created(stocktake("2026-01-05", 60))
    _ = created(stocktake("2026-01-05", 70, tank: spare_tank))
    ann = scene.add_account("ann", :customer, cement)
    expect kg_at(ann.get("/customers/{cement}/balance"), "hold_kg") == 30

    ended = created(stocktake("2026-01-06", 50))
    expect each_customers("hold_kg") == [20]
    expect admin().get("/stocktakes?from_id={spare_tank}").int_at("items.size") == 1

    scene.void(ended)
    expect each_customers("hold_kg") == [30]
  })
}

// ## Lasting holds

test "only a vent's shortfall makes a hold last, and voiding that vent ends it" {
  with_site(() => {
    _ = created(deliver("2026-01-01", cement, 600))
    _ = created(deliver("2026-01-01", steel, 400))
    _ = created(inject("2026-01-02", 900))
    _ = created(stocktake("2026-01-03", 200))
    expect each_customers("hold_kg") == [60, 40]
    vented = created(vent("2026-01-04", 150, insists: true))
    expect each_customers("hold_kg") == [60, 40]
    _ = created(stocktake("2026-01-05", 50))
    expect each_customers("hold_kg") == [60, 40]

    _ = created(inject("2026-01-06", 50, insists: true))
    _ = created(stocktake("2026-01-07", 0))
    expect each_customers("hold_kg") == [30, 20] and each_customers("net_stored_kg") == [540, 360]
    expect [cement, steel].map(
      id => kg_at(admin().get("/customers/{id}/balance?until={start_of("2026-01-07")}"), "hold_kg")
    ) == [60, 40]

    scene.void(vented)
    expect each_customers("hold_kg") == [0, 0] and each_customers("net_stored_kg") == [570, 380]
  })
}

test "a vent makes no more last than was held, and a later surplus doesn't hold that again" {
  with_site(() => {
    _ = created(deliver("2026-01-01", cement, 50))
    _ = created(inject("2026-01-02", 50))
    _ = created(stocktake("2026-01-03", 100))
    expect each_customers("hold_kg") == [50]
    _ = created(vent("2026-01-04", 60, insists: true))
    expect each_customers("hold_kg") == [50]
    for (day, kg) in [("2026-01-05", 40), ("2026-01-06", 0)] {
      _ = created(stocktake(day, Kg(kg)))
      expect each_customers("hold_kg") == [50]
    }
  })
}

test "a lasting hold on certified gas is kept back from later statements, and makes no excess" {
  with_site(() => {
    _ = created(deliver("2026-01-01", cement, 1000))
    _ = created(inject("2026-01-02", 1000))
    expect kg_at(issue_until(cement, "2026-02-01"), "certified_kg") == 1000

    _ = created(stocktake("2026-01-03", 100))
    _ = created(vent("2026-01-04", 100, insists: true))
    _ = created(stocktake("2026-01-05", 0))
    held = scene.balance_of(cement)
    expect kg_at(held, "hold_kg") == 100 and kg_at(held, "excess_kg") == 0

    _ = created(deliver("2026-02-01", cement, 300))
    _ = created(inject("2026-02-02", 300))
    february = issue_until(cement, "2026-03-01")
    expect kg_at(february, "withheld_kg") == 100 and kg_at(february, "certified_kg") == 200
    expect kg_at(february, "excess_kg") == 0
  })
}

test "a vent that a later delivery covers makes no hold last" {
  with_site(() => {
    _ = created(deliver("2026-01-01", cement, 1000))
    _ = created(inject("2026-01-02", 1000))
    _ = created(stocktake("2026-01-03", 100))
    _ = created(deliver("2026-01-04", steel, 500))
    _ = created(vent("2026-01-05", 100))
    _ = created(inject("2026-01-06", 500, insists: true))
    expect each_customers("hold_kg") == [100, 0]

    _ = created(stocktake("2026-01-07", 0))
    expect each_customers("hold_kg") == [0, 0] and each_customers("lost.co2_kg") == [0, 100]
    expect each_customers("net_stored_kg") == [1000, 400]
    expect kg_at(admin().get("/balance"), "shortfall_kg") == 100
  })
}

test "a late delivery that explains part of a vent ends that much of the lasting hold" {
  with_site(() => {
    _ = created(deliver("2026-01-01", cement, 1000))
    _ = created(inject("2026-01-03", 1000))
    _ = created(stocktake("2026-01-04", 100))
    _ = created(vent("2026-01-05", 100, insists: true))
    _ = created(stocktake("2026-01-06", 0))
    expect each_customers("hold_kg") == [100]

    _ = created(deliver("2026-01-02", cement, 60))
    expect each_customers("hold_kg") == [40] and each_customers("lost.co2_kg") == [60]
    expect each_customers("net_stored_kg") == [1000]
    expect kg_at(admin().get("/balance"), "shortfall_kg") == 40
  })
}

// ## A surplus that a correction explains

// Goes on from a site at which Cement has delivered 600 kg and Steel 400, and 500 kg was
// injected in January 2026.
fn hold_a_surplus_until_it_is_explained() {
  expect kg_at(stocktake("2026-02-01", 550, tolerance: 10), "surplus_kg") == 50
  expect each_customers("hold_kg") == [30, 20] and kg_at(admin().get("/balance"), "hold_kg") == 50
  expect each_customers("net_stored_kg") == [300, 200]
  refused = inject("2026-02-02", 550)
  expect refused.status() == 409 and refused.text_at("code") == "shortfall"

  january = issue_until(cement, "2026-02-01")
  expect kg_at(january, "stored_in_period_kg") == 300
  expect kg_at(january, "withheld_kg") == 30 and kg_at(january, "certified_kg") == 270

  _ = created(correct(well_meter, "2026-01-01", "2026-02-01", 0.9))
  expect kg_at(admin().get("/stocktakes"), "items.0.surplus_kg") == 0
  expect each_customers("hold_kg") == [0, 0]
  february = issue_until(cement, "2026-03-01")
  expect kg_at(february, "certified_kg") == 0 and kg_at(february, "excess_kg") == 0
  expect kg_at(issue_until(steel, "2026-03-01"), "certified_kg") == 180
}

test "a statement keeps back a hold, so a correction that explains the surplus leaves no excess" {
  with_site(() => {
    _ = created(deliver("2026-01-01", cement, 600))
    _ = created(deliver("2026-01-01", steel, 400))
    _ = created(inject("2026-01-02", 500))
    hold_a_surplus_until_it_is_explained()
  })
}

// This is what a build from before stocktakes saved for `january_journal`.
const checkpoint_without_holds: Sql = `
  insert into checkpoint values ('2026-01-02Z', 3, '{"holdings":[
    {"customer_id":1,"received":{"co2_kg":600.000,"impurities_kg":0.000},
      "tanks":[[1,{"co2_kg":300.000,"impurities_kg":0.000}]],
      "wells":[[3,{"co2_kg":300.000,"impurities_kg":0.000}]],
      "lost":{"co2_kg":0.000,"impurities_kg":0.000},
      "co2_injected_this_month":300.000,"emissions":0.000},
    {"customer_id":2,"received":{"co2_kg":400.000,"impurities_kg":0.000},
      "tanks":[[1,{"co2_kg":200.000,"impurities_kg":0.000}]],
      "wells":[[3,{"co2_kg":200.000,"impurities_kg":0.000}]],
      "lost":{"co2_kg":0.000,"impurities_kg":0.000},
      "co2_injected_this_month":200.000,"emissions":0.000}],
  "shortfalls":[],"emitted":0.000,"unshared_emissions":0.000,"open_month":"2026-01"}')
  `

test "injections that were saved before there were holds count toward them" {
  upgrade_site(before_stocktakes, [january_journal, checkpoint_without_holds], () => {
    hold_a_surplus_until_it_is_explained()

    // This is how the earlier build reads a checkpoint, or saves one.
    expect scene.is_refused("select books from checkpoint")
  })
}

// ## Vented gas that a correction explains

// Goes on from a site at which Cement's 1,000 kg was metered into the well in January 2026, but
// 100 kg was then found in the tank and vented, and the tank was found empty.
fn hold_vented_gas_until_it_is_explained() {
  expect each_customers("hold_kg") == [100] and kg_at(admin().get("/balance"), "hold_kg") == 100
  expect each_customers("net_stored_kg") == [1000] and each_customers("lost.co2_kg") == [0]

  january = issue_until(cement, "2026-02-01")
  expect kg_at(january, "withheld_kg") == 100 and kg_at(january, "certified_kg") == 900

  expect kg_at(correct(well_meter, "2026-01-01", "2026-02-01", 0.9), "shortfall_kg") == 0
  expect each_customers("hold_kg") == [0] and each_customers("lost.co2_kg") == [100]
  february = issue_until(cement, "2026-03-01")
  expect kg_at(february, "certified_kg") == 0 and kg_at(february, "excess_kg") == 0
}

test "held gas that's vented stays held, until a correction explains it" {
  with_site(() => {
    _ = created(deliver("2026-01-01", cement, 1000))
    _ = created(inject("2026-01-02", 1000))
    _ = created(stocktake("2026-01-03", 100))
    _ = created(vent("2026-01-04", 100, insists: true))
    _ = created(stocktake("2026-01-05", 0))
    hold_vented_gas_until_it_is_explained()
  })
}

// A surplus of 100 kg was held and then vented, and the next stocktake ended the hold.
const journal_with_held_gas_vented: Sql = """
  insert into entry
    (kind, at, kg, tolerance_kg, purity, meter_id, customer_id, from_id, to_id, entered_by)
  values
    ('delivery', '2026-01-01Z', 1000, null, 1, 1, 1, null, 1, 1),
    ('injection', '2026-01-02Z', 1000, null, null, 3, null, 1, 3, 1),
    ('stocktake', '2026-01-03Z', 100, 0, null, 6, null, 1, null, 1),
    ('vent', '2026-01-04Z', 100, null, null, null, null, 1, null, 1),
    ('stocktake', '2026-01-05Z', 0, 0, null, 6, null, 1, null, 1)
  """

// This is what a build from before lasting holds saved for them.
const checkpoint_without_lasting_holds: Sql = `
  insert into checkpoint values ('2026-01-05Z', 5, '{"holdings":[
    {"customer_id":1,"received":{"co2_kg":1000.000,"impurities_kg":0.000},
      "tanks":[[1,{"co2_kg":0.000,"impurities_kg":0.000}]],
      "wells":[[3,{"co2_kg":1000.000,"impurities_kg":0.000}]],
      "lost":{"co2_kg":0.000,"impurities_kg":0.000},
      "co2_injected_this_month":1000.000,"emissions":0.000,
      "unconfirmed":[[1,0.000]],"holds":[[1,0.000]]}],
  "shortfalls":[[1,100.000]],"emitted":0.000,"unshared_emissions":0.000,"open_month":"2026-01"}')
  `

test "a vent that was saved before holds could last makes one last" {
  upgrade_site(
    before_lasting_holds,
    [journal_with_held_gas_vented, checkpoint_without_lasting_holds],
    () => {
      hold_vented_gas_until_it_is_explained()

      // This is how the earlier build reads a checkpoint, or saves one.
      expect scene.is_refused("select books_json from checkpoint")
    },
  )
}
