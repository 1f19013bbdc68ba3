import keys { KeyChecks }
import tasks
import server/scenarios { TestClient, anonymous }
import ./access { Role }
import ./route_table { Route }
import ./scene { admin, saved_rows, with_server }

with scenarios
with Keys, KeyChecks = scene.server_keys()

test "only an admin hands out tokens, and a replaced or revoked one stops working" {
  with_server(() => {
    ann = scene.add_account("ann", :certifier)
    expect ann.get("/customers").status() == 200 and anonymous().get("/customers").status() == 401
    expect ann.post("/accounts/2/token", "").status() == 403
    expect admin().post("/accounts/2/token", "").status() == 201
    expect ann.get("/customers").status() == 401

    bo = scene.add_account("bo", :operator)
    expect admin().get("/accounts").text_at("items.2.name") == "bo"
    expect admin().delete("/accounts/3/token").status() == 204
    expect bo.get("/customers").status() == 401
  })
}

test "the first admin's token can't be revoked or replaced, but another admin's can" {
  with_server(() => {
    (ann, bo) = (scene.add_account("ann", :admin), scene.add_account("bo", :operator))
    for method in ["POST", "DELETE"] {
      for client in [admin(), ann] {
        refused = client.call(method, "/accounts/1/token", "")
        expect refused.status() == 409 and refused.text_at("code") == "admin_token"
        expect refused.text_at("error").contains("change the ADMIN_TOKEN setting")
      }

      expect bo.call(method, "/accounts/1/token", "").status() == 403
    }

    expect admin().get("/accounts").status() == 200
    renewed = scene.with_token("ann", admin().post("/accounts/2/token", "").text_at("token"))
    expect ann.get("/accounts").status() == 401 and renewed.get("/accounts").status() == 200
    expect admin().delete("/accounts/2/token").status() == 204
    expect renewed.get("/accounts").status() == 401
  })
}

type AccountId = Int where 1 <= it <= 3
type Ending = revoke | replace

// All that have a key have the same one, as they would from a careless script.
data TokenRequest { account_id: AccountId, ending: Ending, has_key: Bool }
type TokenRequests = List<TokenRequest> where it.size <= 10

fn check_tokens_after_each(requests: [TokenRequest]) {
  with_server(() => {
    // Every token there has been, with its account and whether it should work.
    var tokens: List<(Int, TestClient, Bool)> = [
      (1, admin(), true),
      (2, scene.add_account("ann", :admin), true),
      (3, scene.add_account("bo", :operator), true),
    ]

    for TokenRequest { account_id, ending, has_key } in requests {
      sender = if has_key { admin().with_header("idempotency-key", "a") } else { admin() }
      method = if ending is :revoke { "DELETE" } else { "POST" }
      reply = sender.call(method, "/accounts/{account_id}/token", "")
      if reply.status() < 300 {
        for edit token in tokens {
          if token.0 == account_id { token.2 = false }
        }
      }

      if reply.status() == 201 {
        tokens.push((account_id, scene.with_token("cy", reply.text_at("token")), true))
      }

      for (_, holder, works) in tokens {
        expect holder.get("/customers").status() == if works { 200 } else { 401 }
      }
    }
  })
}

test "a token works until an admin is told that it has ended, and no longer" (
  requests: TokenRequests,
) {
  set_time_limit(5m)
  check_tokens_after_each(requests)
}

test "a revocation that repeats an idempotency key still ends the account's token" {
  revocation = TokenRequest { account_id: 2, ending: :revoke, has_key: true }
  check_tokens_after_each([revocation, TokenRequest { ..revocation, ending: :replace }, revocation])
}

test "an admin can't outlast its revocation by renewing its token at the same time" {
  with_server(() => {
    thief = scene.add_account("ann", :admin)
    (_, revoked, renewed) = tasks.all(
      () => scene.hold_locks(["select id from account where id = 2 for update"]),
      () => {
        _ = tasks.sleep(500ms)
        admin().delete("/accounts/2/token")
      },
      () => {
        _ = tasks.sleep(1s)
        thief.post("/accounts/2/token", "")
      },
    )

    expect revoked.status() == 204 and renewed.status() == 401
  })
}

// Each route that writes has to wait for one of these.
const locks_for_every_write: List<Sql> = [
  "lock table books_lock, customer, equipment, meter in exclusive mode",
  "select id from account where id = 3 for update",
]

test "once a token has been revoked or replaced, no request that's under way saves anything by it" {
  route = route_table.writes[each(0..route_table.writes.size)]
  (ending, ended_status) = each(("DELETE", 204), ("POST", 201))
  scene.with_site(() => {
    scene.store_some()
    ann = scene.add_account("ann", :admin)
    _ = scene.add_account("bo", :operator)
    at_first = saved_rows()
    (_, written, once_ended) = tasks.all(
      () => scene.hold_locks(locks_for_every_write),
      () => {
        _ = tasks.sleep(500ms)
        route.send(ann)
      },
      () => {
        _ = tasks.sleep(1s)
        expect admin().call(ending, "/accounts/2/token", "").status() == ended_status
        saved_rows()
      },
    )

    // Either the write came first, or it's refused and leaves nothing.
    expect saved_rows() == once_ended
    expect if once_ended == at_first { written.status() == 401 } else { written.status() < 300 }
  })
}

test "a token can be revoked or replaced while its own change is being recalculated" {
  route = route_table.recalculations[each(0..route_table.recalculations.size)]
  (ending, ended_status) = each(("DELETE", 204), ("POST", 201))
  scene.with_site(() => {
    scene.store_some()
    thief = scene.add_account("ann", :admin)
    (_, written, ended) = tasks.all(
      () => scene.hold_locks(["lock table checkpoint in exclusive mode"]),
      () => {
        _ = tasks.sleep(500ms)
        route.send(thief)
      },
      () => {
        _ = tasks.sleep(1s)
        admin().with_timeout(500ms).call(ending, "/accounts/2/token", "")
      },
    )

    expect ended.end == :status(ended_status) and written.status() == 401
  })
}

// Returns a request that saves nothing, and the status that it gets if its caller is allowed.
fn harmless(route: Route) -> (Route, Int) {
  if route.method == "GET" { return (route, 200) }
  if route.pattern == "/accounts/:id/token" { return (Route { ..route, id: 99 }, 404) }
  (Route { ..route, fields: "" }, 400)
}

fn status_of(client: TestClient, route: Route) -> Int {
  query = if route.parameters == "allow_shortfall" { "allow_shortfall=true" } else { "" }
  route.send(client, query).status()
}

test "each route is open to just its own roles, and to admins" {
  scene.with_site(() => {
    scene.store_some()
    _ = scene.created(scene.issue_until(scene.cement, "02-01"))
    requests = route_table.all.map(harmless)
    for role in Role.all {
      client = scene.add_account(
        "a {role.name}",
        role,
        if role == :customer { scene.cement } else { none },
      )
      for (route, status) in requests {
        is_allowed = role == :admin or route.roles.has(role)
        expect status_of(client, route) == if is_allowed { status } else { 403 }
      }
    }

    for (route, _) in requests { expect status_of(anonymous(), route) == 401 }
  })
}

test "a customer's account names a real customer, and no other account names one" {
  with_server(() => {
    expect scene.add_customer("Cement") == 1
    for body in [
      `{"name":"ann","role":"customer"}`,
      `{"name":"ann","role":"customer","customer_id":2}`,
      `{"name":"ann","role":"operator","customer_id":1}`,
    ] {
      expect admin().post("/accounts", body).text_at("field") == "customer_id"
    }
  })
}
