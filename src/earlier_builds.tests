// Helpers for tests that start the server on rows that an earlier build saved.
import sql
import server/test_db
import ./database
import ./main
import ./scene

// How many migrations each earlier build had.
pub const before_slots = 21
pub const before_stocktakes = 30
pub const before_rest_of_co2 = 35
pub const before_lasting_holds = 37

pub fn upgrade(migrations: Int, inserts: [Sql], play: fn()) {
  test_db.run(main.main, database.Migrations.steps[..migrations], inserts: inserts, play)
}

// Like `upgrade`, for a database that also has the site of scene.tests.
pub fn upgrade_site(migrations: Int, inserts: [Sql], play: fn()) {
  var site = List<Sql>()
  for (_, name) in scene.customers { site.push("insert into customer (name) values ({name})") }
  for (_, name, kind) in scene.equipment {
    site.push("insert into equipment (name, kind) values ({name}, {kind})")
  }

  for (_, name) in scene.meters { site.push("insert into meter (name) values ({name})") }
  upgrade(migrations, site + inserts, play)
}

// Cement has delivered 600 kg and Steel 400, and 500 kg was injected, in January 2026.
pub const january_journal: Sql = """
  insert into entry (kind, at, kg, purity, meter_id, customer_id, from_id, to_id, entered_by) values
    ('delivery', '2026-01-01Z', 600, 1, 1, 1, null, 1, 1),
    ('delivery', '2026-01-01Z', 400, 1, 2, 2, null, 1, 1),
    ('injection', '2026-01-02Z', 500, null, 3, null, 1, 3, 1)
  """
