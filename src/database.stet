// The tables.
import server/db
import server/db_rules
import server/idempotency_sql

pub type Migrations {}

// At startup the server runs any of these that it hasn't run before. To change a table, add a step
// at the end, and never edit one that has run.
pub Migrations is db.Schema {
  steps = [
    // Another app has another id, so neither starts on the other's database. Only change it if you
    // copy this project to begin a new app.
    db.app_id("b477534611a82102"),
    idempotency_sql.create_table,
    db.step(
      "create_account",
      """
        create table account (
          id bigserial primary key,
          name text not null,
          role text not null,
          token_hash bytea unique);
        insert into account (name, role) values ('admin', 'staff')
        """,
    ),
    db.step(
      "create_customer",
      "create table customer (id bigserial primary key, name text not null unique)",
    ),
    db.step(
      "add_roles",
      """
        update account set role = 'admin' where role = 'staff';
        alter table account
          add customer_id bigint references customer,
          add check (role in ('customer', 'operator', 'monitor', 'certifier', 'admin')),
          add check ((role = 'customer') = (customer_id is not null))
        """,
    ),
    db.step(
      "create_equipment_and_meter",
      """
        create table equipment (
          id bigserial primary key,
          name text not null unique,
          kind text not null check (kind in ('tank', 'well')));
        create table meter (id bigserial primary key, name text not null unique)
        """,
    ),
    db.step(
      "create_entry",
      """
        create table entry (
          id bigserial primary key,
          kind text not null,
          at timestamptz not null,
          kg numeric(13, 3) not null check (kg between 0 and 1000000000),
          purity numeric(7, 6) check (purity between 0 and 1),
          meter_id bigint references meter,
          customer_id bigint references customer,
          from_id bigint references equipment,
          to_id bigint references equipment check (to_id <> from_id),
          note text,
          entered_by bigint not null references account,
          entered_at timestamptz not null default now(),
          check (kind in ('delivery', 'transfer', 'injection', 'vent', 'leak', 'emission')),
          check ((purity is not null) = (kind = 'delivery')),
          check ((customer_id is not null) = (kind = 'delivery')),
          check ((from_id is null) = (kind in ('delivery', 'emission'))),
          check ((to_id is not null) = (kind in ('delivery', 'transfer', 'injection'))));
        create unique index entry_once on entry (meter_id, at);
        create index entry_in_order on entry (at, id);
        create index entry_by_customer on entry (customer_id, at, id)
        """,
    ),
    // Checkpoints can be made again from the journal. A change to how the books are worked out
    // needs a step that deletes them.
    db.step(
      "create_checkpoint",
      """
        create table checkpoint (
          at timestamptz not null,
          id bigint not null references entry,
          books text not null,
          primary key (at, id));
        create table books_lock (id bigint primary key check (id = 1));
        insert into books_lock values (1)
        """,
    ),
    db.step(
      "add_voiding",
      """
        alter table entry
          add voided_at timestamptz,
          add voided_by bigint references account,
          add void_reason text,
          add check (num_nulls(voided_at, voided_by, void_reason) in (0, 3));
        drop index entry_once;
        create unique index entry_once on entry (meter_id, at) where voided_at is null
        """,
    ),
    db_rules.on_update(
      "entry_is_only_voided",
      "entry",
      """
        old.voided_at is null
        and (new.id, new.kind, new.at, new.kg, new.purity, new.meter_id, new.customer_id,
          new.from_id, new.to_id, new.note, new.entered_by, new.entered_at)
        is not distinct from (old.id, old.kind, old.at, old.kg, old.purity, old.meter_id,
          old.customer_id, old.from_id, old.to_id, old.note, old.entered_by, old.entered_at)
        """,
    ),
    db_rules.on_delete("entry_is_kept", "entry", "false"),
    db.step(
      "create_correction",
      """
        create table correction (
          id bigserial primary key,
          meter_id bigint not null references meter,
          starts_at timestamptz not null,
          ends_at timestamptz not null check (ends_at > starts_at),
          factor numeric(8, 6) not null check (factor > 0 and factor <= 10),
          reason text not null,
          entered_by bigint not null references account,
          entered_at timestamptz not null default now())
        """,
    ),
    db_rules.on_update("correction_is_final", "correction", "false"),
    db_rules.on_delete("correction_is_kept", "correction", "false"),
    db.step(
      "create_statement",
      """
        create table statement (
          id bigserial primary key,
          customer_id bigint not null references customer,
          starts_at timestamptz,
          ends_at timestamptz not null check (ends_at > starts_at),
          injected_co2_kg numeric(19, 3) not null,
          emissions_kg numeric(19, 3) not null,
          net_stored_kg numeric(19, 3) not null,
          stored_in_period_kg numeric(19, 3) not null,
          adjustment_kg numeric(19, 3) not null,
          withheld_kg numeric(19, 3) not null check (withheld_kg >= 0),
          certified_kg numeric(19, 3) not null check (certified_kg >= 0),
          certified_total_kg numeric(19, 3) not null,
          excess_kg numeric(19, 3) not null,
          issued_by bigint not null references account,
          issued_at timestamptz not null,
          unique (customer_id, ends_at),
          check (net_stored_kg = injected_co2_kg - emissions_kg),
          constraint within_net_stored
            check (certified_kg = 0 or certified_total_kg <= net_stored_kg - withheld_kg))
        """,
    ),
    db_rules.on_insert(
      "statement_total_adds_up",
      "statement",
      """
        new.certified_total_kg =
          (select sum(certified_kg) from statement where customer_id = new.customer_id)
        """,
    ),
    db_rules.on_update("statement_is_final", "statement", "false"),
    db_rules.on_delete("statement_is_kept", "statement", "false"),
    db.step(
      "check_statement_figures",
      """
        alter table statement
          add constraint figures_explain_amount
            check (stored_in_period_kg + adjustment_kg - withheld_kg = certified_kg - excess_kg),
          add constraint excess_is_carried
            check (excess_kg = greatest(certified_total_kg - (net_stored_kg - withheld_kg), 0))
        """,
    ),
    db_rules.on_insert(
      "statement_follows_the_last",
      "statement",
      """
        new.starts_at is not distinct from
          (select max(ends_at) from statement where customer_id = new.customer_id and id <> new.id)
        """,
    ),
    // Postgres counts a unique column as a key unless its index is partial, and an entry or a
    // correction locks its account's keys. A revocation would then wait for its recalculation.
    db.step(
      "make_token_index_partial",
      """
        create unique index account_by_token on account (token_hash) where token_hash is not null;
        alter table account drop constraint account_token_hash_key
        """,
    ).ignorable(),
    db.step("add_taken_slot", "alter table entry add taken_slot bigint references entry"),
    db_rules.on_update(
      "entry_keeps_its_slot",
      "entry",
      "new.taken_slot is not distinct from old.taken_slot",
    ),
    db.step(
      "hold_each_slot_once",
      """
        create unique index concurrently if not exists slot_held_once
          on entry (coalesce(taken_slot, id)) where voided_at is null
        """,
    ),
    db.step(
      "index_entry_by_slot",
      """
        create index concurrently if not exists entry_by_slot
          on entry (at, coalesce(taken_slot, id), id)
        """,
    ),
    db.step(
      "index_entry_by_customer_and_slot",
      """
        create index concurrently if not exists entry_by_customer_and_slot
          on entry (customer_id, at, coalesce(taken_slot, id), id)
        """,
    ),
    // An older build would count by id, and so certify the wrong amounts. It can't start after
    // this, and the new name keeps one that's still serving from reading or saving the books.
    // Each saved entry's slot is its id, so the checkpoints are still right.
    db.step("order_checkpoints_by_slot", "alter table checkpoint rename id to slot")
      .block_rollback(),
    db.step("drop_entry_in_order", "drop index concurrently if exists entry_in_order"),
    db.step("drop_entry_by_customer", "drop index concurrently if exists entry_by_customer"),
    // Account 1's only token is ADMIN_TOKEN. Nobody could revoke another.
    db.step(
      "store_no_token_for_first_admin",
      """
        update account set token_hash = null where id = 1;
        alter table account
          add constraint first_admin_has_no_token check (id <> 1 or token_hash is null)
        """,
    ),
    // The next step checks the saved entries, without keeping others from the table.
    db.step(
      "add_stocktakes",
      """
        alter table entry
          add tolerance_kg numeric(13, 3),
          drop constraint entry_kind_check,
          add constraint entry_kind_check check (kind in
            ('delivery', 'transfer', 'injection', 'vent', 'leak', 'emission', 'stocktake')) not valid,
          add constraint stocktake_is_whole check (case kind
            when 'stocktake' then num_nulls(meter_id, tolerance_kg) = 0
              and tolerance_kg between 0 and 1000000000
            else tolerance_kg is null end) not valid
        """,
    ),
    db.step(
      "validate_stocktakes",
      """
        alter table entry
          validate constraint entry_kind_check, validate constraint stocktake_is_whole
        """,
    ),
    db_rules.on_update(
      "entry_keeps_its_tolerance",
      "entry",
      "new.tolerance_kg is not distinct from old.tolerance_kg",
    ),
    db.step(
      "index_stocktakes",
      """
        create index concurrently if not exists stocktake_by_slot
          on entry (at, coalesce(taken_slot, id), id) where kind = 'stocktake' and voided_at is null
        """,
    ),
    // The saved books don't say which tank each injection came from, so holds would leave it out.
    // An older build would save more like them, and certify what's held. It can't start after this,
    // and the new name keeps one that's still serving from reading or saving a checkpoint.
    db.step(
      "drop_checkpoints_without_holds",
      "alter table checkpoint rename books to books_json; delete from checkpoint",
    ).block_rollback(),
    // These stay null on the statements that have been issued. Those never change, and the books
    // may have been corrected since, so today's figures needn't even add up with theirs.
    db.step(
      "add_rest_of_co2",
      """
        alter table statement
          add received_co2_kg numeric(19, 3),
          add in_tanks_co2_kg numeric(19, 3),
          add lost_co2_kg numeric(19, 3)
        """,
    ),
    // A statement may have none of the three, since an older build that's still serving saves none.
    db.step(
      "check_statement_co2",
      """
        alter table statement
          add constraint co2_is_whole
            check (num_nulls(received_co2_kg, in_tanks_co2_kg, lost_co2_kg) in (0, 3)),
          add constraint co2_adds_up
            check (received_co2_kg = in_tanks_co2_kg + injected_co2_kg + lost_co2_kg)
        """,
    ),
    // The saved books have no lasting holds, though the journal may have vents that make some. As
    // before, the new name stops an older build, which would certify the gas that was vented.
    db.step(
      "drop_checkpoints_without_lasting_holds",
      "alter table checkpoint rename books_json to saved_books; delete from checkpoint",
    ).block_rollback(),
  ]
}
