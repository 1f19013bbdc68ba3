// Starts the server on rows that an earlier build saved.
import keys { KeyChecks }
import sql
import server/scenarios
import server/test_db
import ./main
import ./scene { admin, cement, created, deliver, steel }

with scenarios
with Keys, KeyChecks = scene.server_keys()

// How many migrations each earlier build had.
const before_slots = 21
const before_stocktakes = 30
const before_rest_of_co2 = 35
const before_lasting_holds = 37

fn upgrade(migrations: Int, inserts: [Sql], play: fn()) {
  test_db.run(main.main, Migrations.steps[..migrations], inserts: inserts, play)
}

// Like `upgrade`, for a database that also has the site of scene.tests.
fn upgrade_site(migrations: Int, inserts: [Sql], play: fn()) {
  var site = List<Sql>()
  for (_, name) in scene.customers { site.push("insert into customer (name) values ({name})") }
  for (_, name, kind) in scene.equipment {
    site.push("insert into equipment (name, kind) values ({name}, {kind})")
  }

  for (_, name) in scene.meters { site.push("insert into meter (name) values ({name})") }
  upgrade(migrations, site + inserts, play)
}

// Both customers' deliveries were voided, and Cement's was entered again, after the injection.
const journal_by_id: Sql = """
  insert into entry (kind, at, kg, purity, meter_id, customer_id, from_id, to_id, entered_by) values
    ('delivery', '2027-01-01Z', 600, 1, 1, 1, null, 1, 1),
    ('delivery', '2027-01-01Z', 600, 1, 2, 2, null, 1, 1),
    ('injection', '2027-01-01Z', 500, null, 3, null, 1, 3, 1);
  update entry set voided_at = now(), voided_by = 1, void_reason = 'a slip' where id <= 2;
  insert into entry (kind, at, kg, purity, meter_id, customer_id, to_id, entered_by)
    values ('delivery', '2027-01-01Z', 400, 1, 1, 1, 1, 1)
  """

test "saved entries keep their order, and a new one can take an old voided one's slot" {
  upgrade_site(before_slots, [journal_by_id], () => {
    expect scene.listed_ids(admin()) == [1, 2, 3, 4]
    expect scene.each_customers("net_stored_kg") == [0]

    _ = created(deliver("01-01", steel, 600))
    expect scene.each_customers("net_stored_kg") == [0, 500]

    // Cement's meter now has two free slots.
    scene.void(4)
    _ = created(deliver("01-01", cement, 400))
    expect scene.listed_ids(admin()) == [1, 6, 2, 5, 3, 4]
    expect scene.each_customers("net_stored_kg") == [200, 300]
  })
}

const old_tokens: Sql = """
  update account set token_hash = sha256('the token that was issued for account 1') where id = 1;
  insert into account (name, role, token_hash)
    values ('ann', 'admin', sha256('the token that was issued for account 2'))
  """

test "a token that was issued for the first admin stops working, and no other does" {
  upgrade(before_slots, [old_tokens], () => {
    statuses = [1, 2].map(
      id => scene.with_token("ann", "the token that was issued for account {id}")
        .get("/accounts")
        .status()
    )
    expect statuses == [401, 200] and admin().get("/accounts").status() == 200
    expect scene.is_refused("update account set token_hash = sha256('another') where id = 1")
  })
}

// Cement has delivered 600 kg and Steel 400, and 500 kg was injected before the last checkpoint.
const journal_without_holds: Sql = """
  insert into entry (kind, at, kg, purity, meter_id, customer_id, from_id, to_id, entered_by) values
    ('delivery', '2026-01-01Z', 600, 1, 1, 1, null, 1, 1),
    ('delivery', '2026-01-01Z', 400, 1, 2, 2, null, 1, 1),
    ('injection', '2026-01-02Z', 500, null, 3, null, 1, 3, 1)
  """

// This is what that build saved for them.
const checkpoint_without_holds: Sql = `
  insert into checkpoint values ('2026-01-02Z', 3, '{"holdings":[
    {"customer_id":1,"received":{"co2_kg":600.000,"impurities_kg":0.000},
      "tanks":[[1,{"co2_kg":300.000,"impurities_kg":0.000}]],
      "wells":[[3,{"co2_kg":300.000,"impurities_kg":0.000}]],
      "lost":{"co2_kg":0.000,"impurities_kg":0.000},
      "co2_injected_this_month":300.000,"emissions":0.000},
    {"customer_id":2,"received":{"co2_kg":400.000,"impurities_kg":0.000},
      "tanks":[[1,{"co2_kg":200.000,"impurities_kg":0.000}]],
      "wells":[[3,{"co2_kg":200.000,"impurities_kg":0.000}]],
      "lost":{"co2_kg":0.000,"impurities_kg":0.000},
      "co2_injected_this_month":200.000,"emissions":0.000}],
  "shortfalls":[],"emitted":0.000,"unshared_emissions":0.000,"open_month":"2026-01"}')
  `

test "injections that were saved before there were holds count toward them" {
  upgrade_site(before_stocktakes, [journal_without_holds, checkpoint_without_holds], () => {
    scene.hold_a_surplus_until_it_is_explained()

    // This is how the earlier build reads a checkpoint, or saves one.
    expect scene.is_refused("select books from checkpoint")
  })
}

// Cement's statement for January, from the journal above.
const statement_without_the_rest: Sql = """
  insert into statement
    (customer_id, ends_at, injected_co2_kg, emissions_kg, net_stored_kg, stored_in_period_kg,
      adjustment_kg, withheld_kg, certified_kg, certified_total_kg, excess_kg, issued_by, issued_at)
  values (1, '2026-02-01Z', 300, 0, 300, 300, 0, 0, 300, 300, 0, 1, '2026-02-02Z')
  """

// This is how that build showed it.
const shown_without_the_rest: Text = `{"id":1,"customer_id":1,"until":"2026-02-01T00:00:00.000Z",`
  + `"injected_co2_kg":300.000,"emissions_kg":0.000,"net_stored_kg":300.000,`
  + `"stored_in_period_kg":300.000,"adjustment_kg":0.000,"withheld_kg":0.000,`
  + `"certified_kg":300.000,"certified_total_kg":300.000,"excess_kg":0.000,`
  + `"issued_by":1,"issued_at":"2026-02-02T00:00:00.000Z"}`

test "a statement from before the rest of the CO2 was shown doesn't change, and the next shows it" {
  upgrade_site(before_rest_of_co2, [journal_without_holds, statement_without_the_rest], () => {
    expect admin().get("/statements/1").body == shown_without_the_rest

    _ = created(scene.correct(scene.well_meter, "2026-01-01", "2026-02-01", 0.9))
    _ = created(scene.vent("2026-01-03", 50))
    february = scene.issue_until(cement, "2026-03-01")
    expect scene.co2_on(february) == [600, 300, 270, 30]
    expect scene.kg_at(february, "excess_kg") == 30

    for client in [admin(), scene.add_account("ann", :customer, cement)] {
      expect client.get("/statements/1").body == shown_without_the_rest
      expect client.get("/statements").body.contains("[{shown_without_the_rest},{february.body}]")
    }
  })
}

// A surplus of 100 kg was held and then vented, and the next stocktake ended the hold.
const journal_with_held_gas_vented: Sql = """
  insert into entry
    (kind, at, kg, tolerance_kg, purity, meter_id, customer_id, from_id, to_id, entered_by)
  values
    ('delivery', '2026-01-01Z', 1000, null, 1, 1, 1, null, 1, 1),
    ('injection', '2026-01-02Z', 1000, null, null, 3, null, 1, 3, 1),
    ('stocktake', '2026-01-03Z', 100, 0, null, 6, null, 1, null, 1),
    ('vent', '2026-01-04Z', 100, null, null, null, null, 1, null, 1),
    ('stocktake', '2026-01-05Z', 0, 0, null, 6, null, 1, null, 1)
  """

// This is what that build saved for them.
const checkpoint_without_lasting_holds: Sql = `
  insert into checkpoint values ('2026-01-05Z', 5, '{"holdings":[
    {"customer_id":1,"received":{"co2_kg":1000.000,"impurities_kg":0.000},
      "tanks":[[1,{"co2_kg":0.000,"impurities_kg":0.000}]],
      "wells":[[3,{"co2_kg":1000.000,"impurities_kg":0.000}]],
      "lost":{"co2_kg":0.000,"impurities_kg":0.000},
      "co2_injected_this_month":1000.000,"emissions":0.000,
      "unconfirmed":[[1,0.000]],"holds":[[1,0.000]]}],
  "shortfalls":[[1,100.000]],"emitted":0.000,"unshared_emissions":0.000,"open_month":"2026-01"}')
  `

test "a vent that was saved before holds could last makes one last" {
  upgrade_site(
    before_lasting_holds,
    [journal_with_held_gas_vented, checkpoint_without_lasting_holds],
    () => {
      scene.hold_vented_gas_until_it_is_explained()

      // This is how the earlier build reads a checkpoint, or saves one.
      expect scene.is_refused("select books_json from checkpoint")
    },
  )
}

const blank_names: Sql = """
  insert into customer (name) values (' ');
  insert into equipment (name, kind) values (' ', 'tank');
  insert into meter (name) values (' ');
  insert into account (name, role) values (' ', 'operator')
  """

test "a blank name that was saved is still listed, and its customer is still given statements" {
  upgrade(before_lasting_holds, [blank_names], () => {
    for path in ["/customers", "/equipment", "/meters", "/accounts"] {
      expect admin().get(path).body.contains(`"name":" "`)
    }

    _ = created(scene.issue_until(1, "2026-02-01"))
  })
}
