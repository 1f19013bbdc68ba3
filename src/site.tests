import keys { KeyChecks }
import server/scenarios { anonymous }
import ./scene { admin, with_server }

with scenarios
with Keys, KeyChecks = scene.server_keys()

test "a customer's name is used once" {
  with_server(() => {
    expect admin().post("/customers", `{"name":"Cement"}`).status() == 201
    expect admin().post("/customers", `{"name":"Cement"}`).text_at("code") == "name_taken"
    expect anonymous().post("/customers", `{"name":"Steel"}`).status() == 401
  })
}

test "staff see every customer, and a customer only itself" {
  with_server(() => {
    _ = scene.add_customer("Cement")
    listed = scene.add_account("ann", :customer, scene.add_customer("Steel")).get("/customers")
    expect listed.json_at("items") == `[{"id":2,"name":"Steel"}]`
    expect scene.add_account("bo", :operator).get("/customers").int_at("items.size") == 2
  })
}
