// Helpers for tests that run the real server beside an empty database, on a simulated network and
// clock. The clock starts on 2027-03-01.
import json
import keys { FakeKeys }
import server/db { Schema }
import server/scenarios { Reply, TestClient, as_user }
import server/test_db
import ./access { Role }
import ./database
import ./main

const admin_token: Str = "the admin's token for tests"

// The test database accepts any client, so its password is empty.
pub fn server_keys() -> FakeKeys {
  FakeKeys.with_keys([("DATABASE_URL", "".bytes), ("ADMIN_TOKEN", admin_token.bytes)])
}

pub fn with_server(scene: fn()) { test_db.run(main.main, database.Migrations.steps, scene) }

fn with_token(name: Str, token: Str) -> TestClient {
  as_user(name).with_header("authorization", "Bearer {token}")
}

pub fn admin() -> TestClient { with_token("admin", admin_token) }

// Returns the id of what a request has created.
pub fn created(reply: Reply) -> Int {
  expect reply.status() == 201
  reply.int_at("id")
}

pub fn add_customer(name: Str) -> Int {
  created(admin().post("/customers", json.object().put("name", name).finish()))
}

pub fn add_account(name: Str, role: Role, customer_id: Int? = none) -> TestClient {
  body = json.object().put("name", name).put("role", role).put("customer_id", customer_id)
  id = created(admin().post("/accounts", body.finish()))
  with_token(name, admin().post("/accounts/{id}/token", "").text_at("token"))
}
