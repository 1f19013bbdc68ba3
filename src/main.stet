// Follows several factories' carbon dioxide through a storage site's shared tanks and wells. Any
// number of copies can share the database.

import cores
import keys
import runs
import settings
import system
import server/config
import server/db { Db, Tx }
import server/http
import ./access { Bearer, Role }
import ./accounts
import ./corrections
import ./database
import ./entries
import ./journal
import ./replay
import ./reports
import ./routes { Parameters, Routes }
import ./site
import ./statements
import ./stocktakes

// There's one way to issue a statement. It's worked out from that customer's last statement and its
// balances, as they were read for that request.
claim never uses access.statements_to_issue except [statements.save]

claim before statements.save(_, _, _, draft) inside statements.issue {
  statements.follows_the_last(draft)
    and statements.agrees_with_the_books(draft)
    and statements.accounts_for_all_co2(draft)
    and statements.certifies_what_is_stored(draft)
}

// Only these change what the books are worked out from, and each claims that it recalculates them.
claim never uses access.entries_to_write except [journal.enter, journal.void]
claim never uses access.corrections_to_write except [corrections.add_correction]

fn add_quick_routes(edit routes: any Routes of Bearer) {
  accounts.add_routes(edit routes)
  site.add_routes(edit routes)
  reports.add_routes(edit routes)
  statements.add_routes(edit routes)
}

// A correction or a late entry may have years of the journal to recalculate.
fn add_slow_routes(edit routes: any Routes of Bearer) {
  entries.add_routes(edit routes)
  stocktakes.add_routes(edit routes)
  corrections.add_routes(edit routes)
}

fn add_routes(edit router: http.Router<Bearer>) {
  add_quick_routes(edit router)
  router.health("/healthz", () => true)
  router.with(http.Options { time_limit: 10m }, group => add_slow_routes(edit group))
}

// A handler can only be passed on inside a scope, though none is kept or run here.
fn query_parameters() -> Parameters {
  var parameters = Parameters {}
  runs.scope(() => {
    add_quick_routes(edit parameters)
    add_slow_routes(edit parameters)
  })

  parameters
}

// HOSTS lists the names that the server answers to, and DATABASE_URL names the database.
pub fn main() {
  system.private_file_modes()  // so that this machine's other users can't read what it saves
  host = settings.host("HOST") else "127.0.0.1"
  port = settings.port("PORT") else 8080
  admin_token = Keys.get("ADMIN_TOKEN") else fail config.invalid("ADMIN_TOKEN", "it isn't set")
  if not keys.has_min_size(admin_token, 16) {
    fail config.invalid("ADMIN_TOKEN", "it's under 16 bytes, so it could be guessed")
  }

  spacing = replay.Spacing {
    entries_per_checkpoint: settings.int("ENTRIES_PER_CHECKPOINT", 1, 2000) else 200,
  }

  http_config = http.Config { max_body: 65_536, staff_role: Int(Role.operator) }

  // Check the settings first, since a migration can't be undone.
  http_config.validate(host)

  // Every change to the books depends on every other, so they queue for one lock
  // (`access.lock_books`). Serializable transactions would only conflict and start again.
  var opened = db.open_from_settings(db.all_read_committed())
  opened.migrate<database.Migrations>()

  // Writes that queue behind a long recalculation each hold a connection, which reads need too.
  opened.lock_timeout = 5s

  // Up to four cores serve requests. They share what's created above, and the database's
  // connections. Each has its own copy of anything that's created inside this call.
  cores.each(config.core_count(port), _ => {
    with Db = opened, settings.Given = settings.give(spacing) {
      http.serve(
        host,
        port,
        http_config,
        request => access.sign_in(request, admin_token),
        http.json_errors,
        add_routes,
        order: query_parameters(),
      )
    }
  })
}
