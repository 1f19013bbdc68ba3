// Starts the server on rows that an earlier build saved.
import keys { KeyChecks }
import sql
import server/scenarios
import server/test_db
import ./main
import ./scene { admin, cement, created, deliver, steel }

with scenarios
with Keys, KeyChecks = scene.server_keys()

// That build's last migration was make_token_index_partial.
fn upgrade(inserts: [Sql], play: fn()) {
  test_db.run(main.main, Migrations.steps[..21], inserts: inserts, play)
}

// Both customers' deliveries were voided, and Cement's was entered again, after the injection.
const journal_by_id: Sql = """
  insert into customer (name) values ('Cement'), ('Steel');
  insert into equipment (name, kind) values ('Main', 'tank'), ('Spare', 'tank'), ('North', 'well');
  insert into meter (name) values ('Cement inlet'), ('Steel inlet'), ('Wellhead');
  insert into entry (kind, at, kg, purity, meter_id, customer_id, from_id, to_id, entered_by) values
    ('delivery', '2027-01-01Z', 600, 1, 1, 1, null, 1, 1),
    ('delivery', '2027-01-01Z', 600, 1, 2, 2, null, 1, 1),
    ('injection', '2027-01-01Z', 500, null, 3, null, 1, 3, 1);
  update entry set voided_at = now(), voided_by = 1, void_reason = 'a slip' where id <= 2;
  insert into entry (kind, at, kg, purity, meter_id, customer_id, to_id, entered_by)
    values ('delivery', '2027-01-01Z', 400, 1, 1, 1, 1, 1)
  """

test "saved entries keep their order, and a new one can take an old voided one's place" {
  upgrade([journal_by_id], () => {
    expect scene.listed_ids(admin()) == [1, 2, 3, 4]
    expect scene.each_customers("net_stored_kg") == [0]

    _ = created(deliver("01-01", steel, 600))
    expect scene.each_customers("net_stored_kg") == [0, 500]

    // Cement's meter now has two free places.
    expect scene.void(admin(), 4).status() == 200
    _ = created(deliver("01-01", cement, 400))
    expect scene.listed_ids(admin()) == [1, 6, 2, 5, 3, 4]
    expect scene.each_customers("net_stored_kg") == [200, 300]
  })
}

const old_tokens: Sql = """
  update account set token_hash = sha256('the token that was issued for account 1') where id = 1;
  insert into account (name, role, token_hash)
    values ('ann', 'admin', sha256('the token that was issued for account 2'))
  """

test "a token that was issued for the first admin stops working, and no other does" {
  upgrade([old_tokens], () => {
    statuses = [1, 2].map(
      id => scene.with_token("ann", "the token that was issued for account {id}")
        .get("/accounts")
        .status()
    )
    expect statuses == [401, 200] and admin().get("/accounts").status() == 200
    expect scene.is_refused("update account set token_hash = sha256('another') where id = 1")
  })
}
