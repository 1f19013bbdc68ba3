// The site's customers, tanks, wells and meters. None is ever removed, since entries name them.
import error
import json { Json }
import sql { Row }
import server/db { Page, Tx }
import server/http { Created, Staff }
import server/row_ids { Id }
import ./access { Bearer, Customers, Equipment, Meters, Viewer, WritingAdmin }
import ./inputs { Name, Paging }
import ./routes { Routes }

pub fn add_routes(edit routes: any Routes of Bearer) {
  routes.add_read("GET /customers", list_customers)
  routes.add_write("POST /customers", add_customer)
  routes.add_read("GET /equipment", list_equipment)
  routes.add_write("POST /equipment", add_equipment)
  routes.add_read("GET /meters", list_meters)
  routes.add_write("POST /meters", add_meter)
}

data Named is Json { name: Name }
data Customer is Json, Row { id: Id<Customers>, name: Text }

fn list_customers(viewer: Viewer, edit tx: Tx, paging: Paging) -> Page<Customer> {
  tx.page<Customer>(access.customers(viewer), "id", paging.page())
}

fn add_customer(admin: WritingAdmin, edit tx: Tx, new: Named) -> Created<Customer> {
  added = tx.execute_one<Customer>("""
    insert into {access.customers_to_add(admin)} (name) values ({new.name})
    on conflict (name) do nothing returning *
    """)
  Created(added else fail name_taken())
}

pub fn sees_customer(edit tx: Tx, viewer: Viewer, id: Int) -> Bool {
  tx.find<Customer>(access.customers(viewer), id) is not none
}

pub fn check_customer(edit tx: Tx, staff: Staff<Bearer>, id: Int) {
  if tx.find<Customer>(access.all_customers(staff), id) is none {
    fail inputs.invalid("customer_id", "isn't a customer")
  }
}

pub type EquipmentKind = tank | well
pub EquipmentKind is Json
pub EquipmentKind is Row

data NewVessel is Json { name: Name, kind: EquipmentKind }

// A tank or a well.
data Vessel is Json, Row { id: Id<Equipment>, name: Text, kind: EquipmentKind }

fn list_equipment(staff: Staff<Bearer>, edit tx: Tx, paging: Paging) -> Page<Vessel> {
  tx.page<Vessel>(access.equipment(staff), "id", paging.page())
}

fn add_equipment(admin: WritingAdmin, edit tx: Tx, new: NewVessel) -> Created<Vessel> {
  added = tx.execute_one<Vessel>("""
    insert into {access.equipment_to_add(admin)} (name, kind) values ({new.name}, {new.kind})
    on conflict (name) do nothing returning *
    """)
  Created(added else fail name_taken())
}

pub fn kind_of(edit tx: Tx, staff: Staff<Bearer>, id: Int) -> EquipmentKind? {
  tx.find<Vessel>(access.equipment(staff), id)?.kind
}

pub fn check_kind(
  edit tx: Tx,
  staff: Staff<Bearer>,
  field: Literal,
  id: Int,
  wanted: EquipmentKind,
) {
  if kind_of(edit tx, staff, id) == wanted { return }
  fail inputs.invalid(field, match wanted {
    :tank => "isn't a tank"
    :well => "isn't a well"
  })
}

data Meter is Json, Row { id: Id<Meters>, name: Text }

fn list_meters(staff: Staff<Bearer>, edit tx: Tx, paging: Paging) -> Page<Meter> {
  tx.page<Meter>(access.meters(staff), "id", paging.page())
}

fn add_meter(admin: WritingAdmin, edit tx: Tx, new: Named) -> Created<Meter> {
  added = tx.execute_one<Meter>("""
    insert into {access.meters_to_add(admin)} (name) values ({new.name})
    on conflict (name) do nothing returning *
    """)
  Created(added else fail name_taken())
}

pub fn check_meter(edit tx: Tx, staff: Staff<Bearer>, id: Int) {
  if tx.find<Meter>(access.meters(staff), id) is none {
    fail inputs.invalid("meter_id", "isn't a meter")
  }
}

fn name_taken() -> error.Error { error.conflict("that name is taken", code: "name_taken") }
