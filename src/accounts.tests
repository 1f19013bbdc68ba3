import keys { KeyChecks }
import tasks
import server/scenarios { TestClient, anonymous }
import server/test_db
import ./access { Role }
import ./scene { admin, with_server }

with scenarios
with Keys, KeyChecks = scene.server_keys()

test "only an admin hands out tokens, and a replaced or revoked one stops working" {
  with_server(() => {
    ann = scene.add_account("ann", :certifier)
    expect ann.get("/customers").status() == 200 and anonymous().get("/customers").status() == 401
    expect ann.post("/accounts/2/token", "").status() == 403
    expect admin().post("/accounts/2/token", "").status() == 201
    expect ann.get("/customers").status() == 401

    bo = scene.add_account("bo", :operator)
    expect admin().get("/accounts").text_at("items.2.name") == "bo"
    expect admin().delete("/accounts/3/token").status() == 204
    expect bo.get("/customers").status() == 401
  })
}

test "the first admin's token can't be revoked or replaced, but another admin's can" {
  with_server(() => {
    (ann, bo) = (scene.add_account("ann", :admin), scene.add_account("bo", :operator))
    for method in ["POST", "DELETE"] {
      for client in [admin(), ann] {
        refused = client.call(method, "/accounts/1/token", "")
        expect refused.status() == 409 and refused.text_at("code") == "admin_token"
        expect refused.text_at("error").contains("change the ADMIN_TOKEN setting")
      }

      expect bo.call(method, "/accounts/1/token", "").status() == 403
    }

    expect admin().get("/accounts").status() == 200
    renewed = scene.with_token("ann", admin().post("/accounts/2/token", "").text_at("token"))
    expect ann.get("/accounts").status() == 401 and renewed.get("/accounts").status() == 200
    expect admin().delete("/accounts/2/token").status() == 204
    expect renewed.get("/accounts").status() == 401
  })
}

type AccountId = Int where 1 <= it <= 3
type Ending = revoke | replace

// All that have a key have the same one, as they would from a careless script.
data TokenRequest { account_id: AccountId, ending: Ending, has_key: Bool }
type TokenRequests = List<TokenRequest> where it.size <= 10

fn check_tokens_after_each(requests: [TokenRequest]) {
  with_server(() => {
    // Every token there has been, with its account and whether it should work.
    var tokens: List<(Int, TestClient, Bool)> = [
      (1, admin(), true),
      (2, scene.add_account("ann", :admin), true),
      (3, scene.add_account("bo", :operator), true),
    ]

    for TokenRequest { account_id, ending, has_key } in requests {
      sender = if has_key { admin().with_header("idempotency-key", "a") } else { admin() }
      method = if ending is :revoke { "DELETE" } else { "POST" }
      reply = sender.call(method, "/accounts/{account_id}/token", "")
      if reply.status() < 300 {
        for edit token in tokens {
          if token.0 == account_id { token.2 = false }
        }
      }

      if reply.status() == 201 {
        tokens.push((account_id, scene.with_token("cy", reply.text_at("token")), true))
      }

      for (_, holder, works) in tokens {
        expect holder.get("/customers").status() == if works { 200 } else { 401 }
      }
    }
  })
}

test "a token works until an admin is told that it has ended, and no longer" (
  requests: TokenRequests,
) {
  set_time_limit(5m)
  check_tokens_after_each(requests)
}

test "a revocation that repeats an idempotency key still ends the account's token" {
  revocation = TokenRequest { account_id: 2, ending: :revoke, has_key: true }
  check_tokens_after_each([revocation, TokenRequest { ..revocation, ending: :replace }, revocation])
}

test "an admin can't outlast its revocation by renewing its token at the same time" {
  with_server(() => {
    thief = scene.add_account("ann", :admin)
    (_, revoked, renewed) = tasks.all(
      () => scene.hold_locks(["select id from account where id = 2 for update"]),
      () => {
        _ = tasks.sleep(500ms)
        admin().delete("/accounts/2/token")
      },
      () => {
        _ = tasks.sleep(1s)
        thief.post("/accounts/2/token", "")
      },
    )

    expect revoked.status() == 204 and renewed.status() == 401
  })
}

const on_a_day: Str = `"at":"2027-02-01T00:00:00Z","kg":1`

// The routes that recalculate the books, each with a request that works after `store_some`.
const recalculations: List<(Text, Text, Text)> = [
  ("POST", "/deliveries", on_a_day + `,"purity":1,"meter_id":1,"customer_id":1,"to_id":1`),
  ("POST", "/transfers", on_a_day + `,"meter_id":4,"from_id":1,"to_id":2`),
  ("POST", "/injections", on_a_day + `,"meter_id":3,"from_id":1,"to_id":3`),
  ("POST", "/vents", on_a_day + `,"from_id":1`),
  ("POST", "/emissions", on_a_day),
  ("POST", "/stocktakes", on_a_day + `,"meter_id":4,"from_id":1`),
  ("POST", "/entries/3/void", `"reason":"a slip"`),
  (
    "POST",
    "/corrections",
    `"meter_id":3,"from":"2027-01-01T00:00:00Z","until":"2027-02-01T00:00:00Z",`
      + `"factor":0.9,"reason":"read high"`,
  ),
]

// Every route that writes.
pub const writes = recalculations + other_writes

const other_writes: List<(Text, Text, Text)> = [
  ("POST", "/accounts", `"name":"cy","role":"customer","customer_id":1`),
  ("POST", "/accounts/3/token", ""),
  ("DELETE", "/accounts/3/token", ""),
  ("POST", "/customers", `"name":"Glass"`),
  ("POST", "/equipment", `"name":"East","kind":"well"`),
  ("POST", "/meters", `"name":"Stack"`),
  ("POST", "/statements", `"customer_id":1`),
]

// Each of those has to wait for one of these.
const locks_for_every_write: List<Sql> = [
  "lock table books_lock, customer, equipment, meter in exclusive mode",
  "select id from account where id = 3 for update",
]

// All that's saved, apart from account 2, whose token the test ends.
pub fn saved_rows() -> List<List<Text?>> {
  test_db.rows("""
    select account::text from account where id <> 2
    union all select customer::text from customer
    union all select equipment::text from equipment
    union all select meter::text from meter
    union all select entry::text from entry
    union all select correction::text from correction
    union all select statement::text from statement
    order by 1
    """)
}

test "once a token has been revoked or replaced, no request that's under way saves anything by it" {
  (method, path, fields) = writes[each(0..writes.size)]
  (ending, ended_status) = each(("DELETE", 204), ("POST", 201))
  scene.with_site(() => {
    scene.store_some()
    ann = scene.add_account("ann", :admin)
    _ = scene.add_account("bo", :operator)
    at_first = saved_rows()
    (_, written, once_ended) = tasks.all(
      () => scene.hold_locks(locks_for_every_write),
      () => {
        _ = tasks.sleep(500ms)
        ann.call(method, path, "\{{fields}}")
      },
      () => {
        _ = tasks.sleep(1s)
        expect admin().call(ending, "/accounts/2/token", "").status() == ended_status
        saved_rows()
      },
    )

    // Either the write came first, or it's refused and leaves nothing.
    expect saved_rows() == once_ended
    expect if once_ended == at_first { written.status() == 401 } else { written.status() < 300 }
  })
}

test "a token can be revoked or replaced while its own change is being recalculated" {
  (method, path, fields) = recalculations[each(0..recalculations.size)]
  (ending, ended_status) = each(("DELETE", 204), ("POST", 201))
  scene.with_site(() => {
    scene.store_some()
    thief = scene.add_account("ann", :admin)
    (_, written, ended) = tasks.all(
      () => scene.hold_locks(["lock table checkpoint in exclusive mode"]),
      () => {
        _ = tasks.sleep(500ms)
        thief.call(method, path, "\{{fields}}")
      },
      () => {
        _ = tasks.sleep(1s)
        admin().with_timeout(500ms).call(ending, "/accounts/2/token", "")
      },
    )

    expect ended.end == :status(ended_status) and written.status() == 401
  })
}

fn status_of(client: TestClient, method: Str, path: Str) -> Int {
  reply = match method {
    "GET" => client.get(path)
    "DELETE" => client.delete(path)
    else => client.post(path, `{}`)
  }

  reply.status()
}

test "each route is open to just its own roles, and to admins" {
  scene.with_site(() => {
    scene.store_some()
    _ = scene.created(scene.issue_until(scene.cement, "02-01"))
    staff: List<Role> = [:operator, :monitor, :certifier]
    everyone = staff + [Role.customer]

    // A write's body is empty, so one that's allowed gets as far as 400.
    routes: List<(Text, Text, List<Role>, Int)> = [
      ("GET", "/accounts", [], 200),
      ("POST", "/accounts", [], 400),
      ("POST", "/accounts/99/token", [], 404),
      ("DELETE", "/accounts/99/token", [], 404),
      ("POST", "/customers", [], 400),
      ("POST", "/equipment", [], 400),
      ("POST", "/meters", [], 400),
      ("POST", "/deliveries", [:operator], 400),
      ("POST", "/transfers?allow_shortfall=true", [:operator], 400),
      ("POST", "/injections?allow_shortfall=true", [:operator], 400),
      ("POST", "/vents?allow_shortfall=true", [:operator], 400),
      ("POST", "/emissions", [:monitor], 400),
      ("POST", "/corrections", [:monitor], 400),
      ("POST", "/statements", [:certifier], 400),
      ("POST", "/entries/1/void", staff, 400),
      ("GET", "/meters", staff, 200),
      ("GET", "/equipment", staff, 200),
      ("GET", "/corrections", staff, 200),
      ("GET", "/balance", staff, 200),
      ("GET", "/equipment/1/contents", staff, 200),
      ("GET", "/entries/3/shares", staff, 200),
      ("GET", "/customers", everyone, 200),
      ("GET", "/customers/1/balance", everyone, 200),
      ("GET", "/entries", everyone, 200),
      ("GET", "/statements", everyone, 200),
      ("GET", "/statements/1", everyone, 200),
    ]

    for role in Role.all {
      client = scene.add_account(
        "a {role.name}",
        role,
        if role == :customer { scene.cement } else { none },
      )
      for (method, path, roles, status) in routes {
        is_allowed = role == :admin or roles.has(role)
        expect status_of(client, method, path) == if is_allowed { status } else { 403 }
      }
    }

    for (method, path, _, _) in routes { expect status_of(anonymous(), method, path) == 401 }
  })
}

test "a customer's account names a real customer, and no other account names one" {
  with_server(() => {
    expect scene.add_customer("Cement") == 1
    for body in [
      `{"name":"ann","role":"customer"}`,
      `{"name":"ann","role":"customer","customer_id":2}`,
      `{"name":"ann","role":"operator","customer_id":1}`,
    ] {
      expect admin().post("/accounts", body).text_at("field") == "customer_id"
    }
  })
}
