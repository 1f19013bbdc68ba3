import keys { KeyChecks }
import server/scenarios { anonymous }
import ./scene { admin, with_server }

with scenarios
with Keys, KeyChecks = scene.server_keys()

test "only an admin hands out tokens, and a replaced or revoked one stops working" {
  with_server(() => {
    ann = scene.add_account("ann", :certifier)
    expect ann.get("/customers").status() == 200 and anonymous().get("/customers").status() == 401
    expect ann.post("/accounts/2/token", "").status() == 403
    expect admin().post("/accounts/2/token", "").status() == 201
    expect ann.get("/customers").status() == 401

    bo = scene.add_account("bo", :operator)
    expect admin().get("/accounts").text_at("items.2.name") == "bo"
    expect admin().delete("/accounts/3/token").status() == 204
    expect bo.get("/customers").status() == 401
  })
}

test "a customer's account names a real customer, and no other account names one" {
  with_server(() => {
    expect scene.add_customer("Cement") == 1
    for body in [
      `{"name":"ann","role":"customer"}`,
      `{"name":"ann","role":"customer","customer_id":2}`,
      `{"name":"ann","role":"operator","customer_id":1}`,
    ] {
      expect admin().post("/accounts", body).text_at("field") == "customer_id"
    }
  })
}
