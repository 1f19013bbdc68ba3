// Starts the server on rows that an earlier build saved.
import keys { KeyChecks }
import sql
import server/scenarios
import ./earlier_builds {
  before_lasting_holds, before_rest_of_co2, before_slots, january_journal, upgrade, upgrade_site,
}
import ./scene { admin, cement, created, deliver, steel }

with scenarios
with Keys, KeyChecks = scene.server_keys()

// Both customers' deliveries were voided, and Cement's was entered again, after the injection.
const journal_by_id: Sql = """
  insert into entry (kind, at, kg, purity, meter_id, customer_id, from_id, to_id, entered_by) values
    ('delivery', '2027-01-01Z', 600, 1, 1, 1, null, 1, 1),
    ('delivery', '2027-01-01Z', 600, 1, 2, 2, null, 1, 1),
    ('injection', '2027-01-01Z', 500, null, 3, null, 1, 3, 1);
  update entry set voided_at = now(), voided_by = 1, void_reason = 'a slip' where id <= 2;
  insert into entry (kind, at, kg, purity, meter_id, customer_id, to_id, entered_by)
    values ('delivery', '2027-01-01Z', 400, 1, 1, 1, 1, 1)
  """

test "saved entries keep their order, and a new one can take an old voided one's slot" {
  upgrade_site(before_slots, [journal_by_id], () => {
    expect scene.listed_ids(admin()) == [1, 2, 3, 4]
    expect scene.each_customers("net_stored_kg") == [0]

    _ = created(deliver("01-01", steel, 600))
    expect scene.each_customers("net_stored_kg") == [0, 500]

    // Cement's meter now has two free slots.
    scene.void(4)
    _ = created(deliver("01-01", cement, 400))
    expect scene.listed_ids(admin()) == [1, 6, 2, 5, 3, 4]
    expect scene.each_customers("net_stored_kg") == [200, 300]
  })
}

const old_tokens: Sql = """
  update account set token_hash = sha256('the token that was issued for account 1') where id = 1;
  insert into account (name, role, token_hash)
    values ('ann', 'admin', sha256('the token that was issued for account 2'))
  """

test "a token that was issued for the first admin stops working, and no other does" {
  upgrade(before_slots, [old_tokens], () => {
    statuses = [1, 2].map(
      id => scene.with_token("ann", "the token that was issued for account {id}")
        .get("/accounts")
        .status()
    )
    expect statuses == [401, 200] and admin().get("/accounts").status() == 200
    expect scene.is_refused("update account set token_hash = sha256('another') where id = 1")
  })
}

// Cement's statement for January, from `january_journal`.
const statement_without_the_rest: Sql = """
  insert into statement
    (customer_id, ends_at, injected_co2_kg, emissions_kg, net_stored_kg, stored_in_period_kg,
      adjustment_kg, withheld_kg, certified_kg, certified_total_kg, excess_kg, issued_by, issued_at)
  values (1, '2026-02-01Z', 300, 0, 300, 300, 0, 0, 300, 300, 0, 1, '2026-02-02Z')
  """

// This is how that build showed it.
const shown_without_the_rest: Text = `{"id":1,"customer_id":1,"until":"2026-02-01T00:00:00.000Z",`
  + `"injected_co2_kg":300.000,"emissions_kg":0.000,"net_stored_kg":300.000,`
  + `"stored_in_period_kg":300.000,"adjustment_kg":0.000,"withheld_kg":0.000,`
  + `"certified_kg":300.000,"certified_total_kg":300.000,"excess_kg":0.000,`
  + `"issued_by":1,"issued_at":"2026-02-02T00:00:00.000Z"}`

test "a statement from before the rest of the CO2 was shown doesn't change, and the next shows it" {
  upgrade_site(before_rest_of_co2, [january_journal, statement_without_the_rest], () => {
    expect admin().get("/statements/1").body == shown_without_the_rest

    _ = created(scene.correct(scene.well_meter, "2026-01-01", "2026-02-01", 0.9))
    _ = created(scene.vent("2026-01-03", 50))
    february = scene.issue_until(cement, "2026-03-01")
    expect scene.co2_on(february) == [600, 300, 270, 30]
    expect scene.kg_at(february, "excess_kg") == 30

    for client in [admin(), scene.add_account("ann", :customer, cement)] {
      expect client.get("/statements/1").body == shown_without_the_rest
      expect client.get("/statements").body.contains("[{shown_without_the_rest},{february.body}]")
    }
  })
}

const blank_names: Sql = """
  insert into customer (name) values (' ');
  insert into equipment (name, kind) values (' ', 'tank');
  insert into meter (name) values (' ');
  insert into account (name, role) values (' ', 'operator')
  """

test "a blank name that was saved is still listed, and its customer is still given statements" {
  upgrade(before_lasting_holds, [blank_names], () => {
    for path in ["/customers", "/equipment", "/meters", "/accounts"] {
      expect admin().get(path).body.contains(`"name":" "`)
    }

    _ = created(scene.issue_until(1, "2026-02-01"))
  })
}
