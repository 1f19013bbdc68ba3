import keys { KeyChecks }
import server/scenarios { anonymous }
import ./scene { admin, with_server }

with scenarios
with Keys, KeyChecks = scene.server_keys()

test "a customer's name is used once" {
  with_server(() => {
    expect admin().post("/customers", `{"name":"Cement"}`).status() == 201
    expect admin().post("/customers", `{"name":"Cement"}`).text_at("code") == "name_taken"
    expect anonymous().post("/customers", `{"name":"Steel"}`).status() == 401
  })
}

test "staff see every customer, and a customer only itself" {
  with_server(() => {
    _ = scene.add_customer("Cement")
    listed = scene.add_account("ann", :customer, scene.add_customer("Steel")).get("/customers")
    expect listed.json_at("items") == `[{"id":2,"name":"Steel"}]`
    expect scene.add_account("bo", :operator).get("/customers").int_at("items.size") == 2
  })
}

test "an admin adds tanks, wells and meters, which only staff can list" {
  with_server(() => {
    operator = scene.add_account("bo", :operator)
    customer = scene.add_account("ann", :customer, scene.add_customer("Cement"))
    for (path, body) in [
      ("/equipment", `{"name":"North","kind":"well"}`),
      ("/meters", `{"name":"North"}`),
    ] {
      expect operator.post(path, body).status() == 403
      expect admin().post(path, body).status() == 201
      expect admin().post(path, body).text_at("code") == "name_taken"
      expect operator.get(path).text_at("items.0.name") == "North"
      expect customer.get(path).status() == 403
    }

    expect admin().post("/equipment", `{"name":"Pipe","kind":"pipe"}`).status() == 400
  })
}

test "a name can't be blank" {
  with_server(() => {
    for (path, rest) in [
      ("/customers", ""),
      ("/meters", ""),
      ("/equipment", `,"kind":"tank"`),
      ("/accounts", `,"role":"operator"`),
    ] {
      for name in ["", " ", `\t `, `\r\n`, `\u00a0\u3000`] {
        refused = admin().post(path, "\{\"name\":\"{name}\"{rest}}")
        expect refused.status() == 400 and refused.text_at("field") == "name"
      }

      expect admin().post(path, "\{\"name\":\"North well\"{rest}}").status() == 201
    }
  })
}
