import keys { KeyChecks }
import tasks
import server/scenarios { TestClient, anonymous }
import ./access { Role }
import ./scene { admin, with_server }

with scenarios
with Keys, KeyChecks = scene.server_keys()

test "only an admin hands out tokens, and a replaced or revoked one stops working" {
  with_server(() => {
    ann = scene.add_account("ann", :certifier)
    expect ann.get("/customers").status() == 200 and anonymous().get("/customers").status() == 401
    expect ann.post("/accounts/2/token", "").status() == 403
    expect admin().post("/accounts/2/token", "").status() == 201
    expect ann.get("/customers").status() == 401

    bo = scene.add_account("bo", :operator)
    expect admin().get("/accounts").text_at("items.2.name") == "bo"
    expect admin().delete("/accounts/3/token").status() == 204
    expect bo.get("/customers").status() == 401
  })
}

test "an admin can't outlast its revocation by renewing its token at the same time" {
  with_server(() => {
    thief = scene.add_account("ann", :admin)
    (_, revoked, renewed) = tasks.all(
      () => scene.hold_locks(["select id from account where id = 2 for update"]),
      () => {
        _ = tasks.sleep(500ms)
        admin().delete("/accounts/2/token")
      },
      () => {
        _ = tasks.sleep(1s)
        thief.post("/accounts/2/token", "")
      },
    )

    expect revoked.status() == 204 and renewed.status() == 401
  })
}

fn status_of(client: TestClient, method: Str, path: Str) -> Int {
  reply = match method {
    "GET" => client.get(path)
    "DELETE" => client.delete(path)
    else => client.post(path, `{}`)
  }

  reply.status()
}

test "each route is open to just its own roles, and to admins" {
  scene.with_site(() => {
    scene.store_some()
    _ = scene.created(scene.issue_until(scene.cement, "02-01"))
    staff: List<Role> = [:operator, :monitor, :certifier]
    everyone = staff + [Role.customer]

    // A write's body is empty, so one that's allowed gets as far as 400.
    routes: List<(Text, Text, List<Role>, Int)> = [
      ("GET", "/accounts", [], 200),
      ("POST", "/accounts", [], 400),
      ("POST", "/accounts/99/token", [], 404),
      ("DELETE", "/accounts/99/token", [], 404),
      ("POST", "/customers", [], 400),
      ("POST", "/equipment", [], 400),
      ("POST", "/meters", [], 400),
      ("POST", "/deliveries", [:operator], 400),
      ("POST", "/transfers?allow_shortfall=true", [:operator], 400),
      ("POST", "/injections?allow_shortfall=true", [:operator], 400),
      ("POST", "/vents?allow_shortfall=true", [:operator], 400),
      ("POST", "/emissions", [:monitor], 400),
      ("POST", "/corrections", [:monitor], 400),
      ("POST", "/statements", [:certifier], 400),
      ("POST", "/entries/1/void", staff, 400),
      ("GET", "/meters", staff, 200),
      ("GET", "/equipment", staff, 200),
      ("GET", "/corrections", staff, 200),
      ("GET", "/balance", staff, 200),
      ("GET", "/equipment/1/contents", staff, 200),
      ("GET", "/entries/3/shares", staff, 200),
      ("GET", "/customers", everyone, 200),
      ("GET", "/customers/1/balance", everyone, 200),
      ("GET", "/entries", everyone, 200),
      ("GET", "/statements", everyone, 200),
      ("GET", "/statements/1", everyone, 200),
    ]

    for role in Role.all {
      client = scene.add_account(
        "a {role.name}",
        role,
        if role == :customer { scene.cement } else { none },
      )
      for (method, path, roles, status) in routes {
        is_allowed = role == :admin or roles.has(role)
        expect status_of(client, method, path) == if is_allowed { status } else { 403 }
      }
    }

    for (method, path, _, _) in routes { expect status_of(anonymous(), method, path) == 401 }
  })
}

test "a customer's account names a real customer, and no other account names one" {
  with_server(() => {
    expect scene.add_customer("Cement") == 1
    for body in [
      `{"name":"ann","role":"customer"}`,
      `{"name":"ann","role":"customer","customer_id":2}`,
      `{"name":"ann","role":"operator","customer_id":1}`,
    ] {
      expect admin().post("/accounts", body).text_at("field") == "customer_id"
    }
  })
}
