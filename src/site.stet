// The routes that describe the site.
import error
import json { Json }
import sql { Row }
import server/db { Page, Tx }
import server/http { Created }
import server/row_ids { Id }
import server/verbs { Verbs }
import ./access { Admin, Customers, Viewer }
import ./inputs { Name, Paging }

pub fn add_routes(edit router: http.Router<Text>) {
  router.query("GET /customers", list_customers)
  router.change("POST /customers", add_customer)
}

data Named is Json { name: Name }
data Customer is Json, Row { id: Id<Customers>, name: Text }

fn list_customers(viewer: Viewer, edit tx: Tx, paging: Paging) -> Page<Customer> {
  tx.page<Customer>(access.customers(viewer), "id", paging.page())
}

fn add_customer(admin: Admin, edit tx: Tx, new: Named) -> Created<Customer> {
  added = tx.execute_one<Customer>("""
    insert into {access.customers_to_add(admin)} (name) values ({new.name})
    on conflict (name) do nothing returning *
    """)
  Created(added else fail name_taken())
}

fn name_taken() -> error.Error { error.conflict("that name is taken", code: "name_taken") }
