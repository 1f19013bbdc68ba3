// An admin adds accounts, and hands out and revokes their tokens.
import error
import json { Json }
import sql { Row }
import server/auth
import server/db { Page, Tx }
import server/http { Created }
import server/row
import ./access { Admin, Bearer, Role, WritingAdmin }
import ./inputs { Name, Paging }
import ./routes { Routes }
import ./site

pub fn add_routes(edit routes: any Routes of Bearer) {
  routes.add_read("GET /accounts", list_accounts)
  routes.add_write("POST /accounts", add_account)

  // A token is never stored, so a retry can't be sent the same one. It gets a new one.
  routes.add_write("POST /accounts/:id/token", replace_token, key: :ignored)

  // A repeat of the first reply would say that a token which was issued since had been revoked.
  routes.add_write("DELETE /accounts/:id/token", revoke_token, key: :ignored)
}

data Account is Json, Row { id: Int, name: Text, role: Role, customer_id: Int? }

fn list_accounts(admin: Admin, edit tx: Tx, paging: Paging) -> Page<Account> {
  tx.page<Account>(access.accounts(admin), "id", paging.page())
}

data NewAccount is Json { name: Name, role: Role, customer_id: Int? = none }
data Added is Json, Row { id: Int }

fn add_account(admin: WritingAdmin, edit tx: Tx, new: NewAccount) -> Created<Added> {
  if (new.role == :customer) != (new.customer_id is not none) {
    fail inputs.invalid("customer_id", "is needed for a customer's account, and for no other")
  }

  if new.customer_id is some(id) { site.check_customer(edit tx, admin.staff, id) }

  Created(row.required(tx.execute_one<Added>("""
    insert into {access.accounts_to_write(admin)} (name, role, customer_id)
    values ({new.name}, {new.role}, {new.customer_id}) returning *
    """)))
}

// The account's last token stops working.
fn replace_token(admin: WritingAdmin, edit tx: Tx, id: Int) -> http.Response {
  token = auth.new_token()
  set_token(edit tx, admin, id, token.hash)
  http.json_with_token(201, "token", token)
}

fn revoke_token(admin: WritingAdmin, edit tx: Tx, id: Int) { set_token(edit tx, admin, id, none) }

fn set_token(edit tx: Tx, admin: WritingAdmin, id: Int, hash: [u8; 32]?) {
  if id == access.first_admin.account_id {
    fail error.conflict(
      "to end this account's token, change the ADMIN_TOKEN setting",
      code: "admin_token",
    )
  }

  tx.must_change("update {access.accounts_to_write(admin)} set token_hash = {hash} where id = {id}")
}
