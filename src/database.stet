// The tables. `stet test` checks every statement in the program against them.
import server/db
import server/idempotency_sql

pub type Migrations {}

// At startup the server runs any of these that it hasn't run before. To change a table, add a step
// at the end, and never edit one that has run. For a rule that spans rows, such as a total, add a
// step from server/db_rules (`stet doc SQL-RULES.checked`).
pub Migrations is db.Schema {
  steps = [
    // Another app has another id, so neither starts on the other's database. Only change it if you
    // copy this project to begin a new app.
    db.app_id("b477534611a82102"),
    idempotency_sql.create_table,
    db.step(
      "create_account",
      """
        create table account (
          id bigserial primary key,
          name text not null,
          role text not null,
          token_hash bytea unique);
        insert into account (name, role) values ('admin', 'staff')
        """,
    ),
    db.step(
      "create_customer",
      "create table customer (id bigserial primary key, name text not null unique)",
    ),
    db.step(
      "add_roles",
      """
        update account set role = 'admin' where role = 'staff';
        alter table account
          add customer_id bigint references customer,
          add check (role in ('customer', 'operator', 'monitor', 'certifier', 'admin')),
          add check ((role = 'customer') = (customer_id is not null))
        """,
    ),
    db.step(
      "create_equipment_and_meter",
      """
        create table equipment (
          id bigserial primary key,
          name text not null unique,
          kind text not null check (kind in ('tank', 'well')));
        create table meter (id bigserial primary key, name text not null unique)
        """,
    ),
  ]
}
