// The routes that describe the site.
import error
import json { Json }
import sql { Row }
import server/db { Tx }
import server/http { Created, Staff }
import server/row_ids { Id }
import server/verbs { Verbs }
import ./access { Customers }

pub fn add_routes(edit router: http.Router<Text>) { router.change("POST /customers", add_customer) }

type Name = Text where 1 <= it.char_count() <= 100

data Named is Json { name: Name }
data Customer is Json, Row { id: Id<Customers>, name: Text }

fn add_customer(staff: Staff<Text>, edit tx: Tx, new: Named) -> Created<Customer> {
  added = tx.execute_one<Customer>("""
    insert into {access.customers_to_add(staff)} (name) values ({new.name})
    on conflict (name) do nothing returning *
    """)
  Created(added else fail name_taken())
}

fn name_taken() -> error.Error { error.conflict("that name is taken", code: "name_taken") }
