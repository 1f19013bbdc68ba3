// Who is calling, and which rows they may reach. A statement can only take a table from one of
// these functions, and each asks for the kind of caller who may use it.

import error
import json { Json }
import keys
import sql { Row }
import server/auth
import server/db { Tx }
import server/http { SignedIn, Staff }
import server/row
import server/row_ids
import server/tables
import server/verbs { NoDatabase }

// ## Callers

// The library knows a role by its position. All from `operator` on are the site's staff.
pub type Role = customer | operator | monitor | certifier | admin
pub Role is Json
pub Role is Row

// An account, and the token that it signed in with. ADMIN_TOKEN isn't stored, so it has no hash.
pub type Bearer { pub readonly account_id: Int, token_hash: [u8; 32]? }

fn Bearer.account(self) -> Text { "{@account_id}" }

// The first migration adds this account.
pub const first_admin = Bearer { account_id: 1, token_hash: none }

data TokenOwner is Row { id: Int, role: Role }

// The first admin's token is a setting. Every other is stored, as its hash.
pub fn sign_in(request: http.SignInRequest, admin_token: keys.Key) -> auth.SignIn<Bearer> {
  proof = auth.verify_key("ADMIN_TOKEN", request.bearer(), admin_token) catch e {
    return auth.key_unavailable(e)
  }

  if proof is not none {
    return auth.by_proof_lookup_with_id(
      proof,
      _ => :found(first_admin, Int(Role.admin)),
      bearer => bearer.account(),
    )
  }

  auth.by_hash_with_id(request.bearer(), hash => find_bearer(hash), bearer => bearer.account())
}

fn find_bearer(hash: [u8; 32]) -> auth.LookupResult<Bearer> {
  owner = Accounts.whole().find_by_token<TokenOwner>("token_hash", hash) else return :unknown
  :found(Bearer { account_id: owner.id, token_hash: hash }, Int(owner.role))
}

// Sign-in comes before a request's transaction, so every write has to call this too. It fails if
// the token has since been revoked or replaced, and otherwise makes that wait for the commit.
// If two admins revoke each other at once, Postgres finds a deadlock, and one's rerun gets 401.
pub fn hold_token(edit tx: Tx, staff: Staff<Bearer>) {
  hash = staff.id.token_hash else return
  _ = tx.one<Int>("""
    select id from {Accounts.whole().for_staff(staff)} where token_hash = {hash} for no key update
    """)
    else fail error.new(401, "that token has been revoked", code: "token_revoked")
}

// An admin may do all that the other roles may.
pub fn has_role(staff: Staff<Bearer>, role: Role) -> Bool {
  staff.role == Int(role) or staff.role == Int(Role.admin)
}

pub fn check_role(staff: Staff<Bearer>, role: Role) {
  claim succeeds == has_role(staff, role)

  if staff.role != Int(role) and staff.role != Int(Role.admin) { fail error.forbidden() }
}

pub check Operator { pub staff: Staff<Bearer> } where has_role(staff, :operator)

pub Operator is verbs.Caller<Bearer> {
  checks = ["operator"]
  fn admit(take by: Staff<Bearer>, _: (), edit _tx: NoDatabase) -> Operator {
    check_role(by, :operator)
    Operator { staff: by }
  }
}

pub check Monitor { pub staff: Staff<Bearer> } where has_role(staff, :monitor)

pub Monitor is verbs.Caller<Bearer> {
  checks = ["monitor"]
  fn admit(take by: Staff<Bearer>, _: (), edit _tx: NoDatabase) -> Monitor {
    check_role(by, :monitor)
    Monitor { staff: by }
  }
}

pub check Certifier { pub staff: Staff<Bearer> } where has_role(staff, :certifier)

pub Certifier is verbs.Caller<Bearer> {
  checks = ["certifier"]
  fn admit(take by: Staff<Bearer>, _: (), edit _tx: NoDatabase) -> Certifier {
    check_role(by, :certifier)
    Certifier { staff: by }
  }
}

pub check Admin { pub staff: Staff<Bearer> } where has_role(staff, :admin)

pub Admin is verbs.Caller<Bearer> {
  checks = ["admin"]
  fn admit(take by: Staff<Bearer>, _: (), edit _tx: NoDatabase) -> Admin {
    check_role(by, :admin)
    Admin { staff: by }
  }
}

// An admin who is changing the site or its accounts, and whose token is held until the commit.
pub check WritingAdmin { pub staff: Staff<Bearer> } where has_role(staff, :admin)

pub WritingAdmin is verbs.Caller<Bearer> {
  checks = ["admin"]
  fn admit(take by: Staff<Bearer>, _: (), edit tx: Tx) -> WritingAdmin {
    claim if succeeds { hold_token returned _ }

    check_role(by, :admin)
    hold_token(edit tx, by)
    WritingAdmin { staff: by }
  }
}

// Anyone who's signed in. Staff see every customer, and a customer's account sees only that one.
pub check Viewer { only_customer_id: Int? }

data AccountScope is Row { customer_id: Int? }

pub Viewer is verbs.Caller<Bearer> {
  checks = ["account"]
  fn admit(take by: SignedIn<Bearer>, _: (), edit tx: Tx) -> Viewer {
    claim if succeeds {
      (result.only_customer_id is none) == (by.role != Int(Role.customer))
    }

    if by.role != Int(Role.customer) { return Viewer { only_customer_id: none } }
    scope = row.required(tx.one<AccountScope>("select * from {Accounts.readable(by.owner())}"))
    Viewer { only_customer_id: scope.customer_id else panic("its table requires a customer") }
  }
}

// ## Tables
// A line for `row_ids.Table` allows an `Id`, which a change needs if it replies with a row's text.

pub type Writable<T> = sql.Writable<T, sql.Everyone>

pub type Accounts {}

Accounts is tables.OfMember {
  name = "account"
  member_column = "id"
}

pub fn accounts(admin: Admin) -> sql.Rows<Accounts> {
  Accounts.whole().for_staff(admin.staff).read_only()
}

pub fn accounts_to_write(admin: WritingAdmin) -> Writable<Accounts> {
  Accounts.whole().for_staff(admin.staff)
}

pub type Customers {}
Customers is tables.Shared { name = "customer" }

pub Customers is row_ids.Table {
  Key = Int
  fn column() -> row_ids.Column { Customers.whole().ids_in("id") }
}

pub fn customers(viewer: Viewer) -> sql.Rows<Customers> {
  id = viewer.only_customer_id else return Customers.rows().read_only()
  Customers.rows().where("id = {id}").read_only()
}

pub fn all_customers(_: Staff<Bearer>) -> sql.Rows<Customers> { Customers.rows().read_only() }
pub fn customers_to_add(_: WritingAdmin) -> Writable<Customers> { Customers.rows() }

pub type Equipment {}

Equipment is tables.Shared {
  name = "equipment"
  fixed = ["kind"]
}

pub Equipment is row_ids.Table {
  Key = Int
  fn column() -> row_ids.Column { Equipment.whole().ids_in("id") }
}

pub fn equipment(_: Staff<Bearer>) -> sql.Rows<Equipment> { Equipment.rows().read_only() }
pub fn equipment_to_add(_: WritingAdmin) -> Writable<Equipment> { Equipment.rows() }

pub type Meters {}
Meters is tables.Shared { name = "meter" }

pub Meters is row_ids.Table {
  Key = Int
  fn column() -> row_ids.Column { Meters.whole().ids_in("id") }
}

pub fn meters(_: Staff<Bearer>) -> sql.Rows<Meters> { Meters.rows().read_only() }
pub fn meters_to_add(_: WritingAdmin) -> Writable<Meters> { Meters.rows() }

type BooksLocks {}
BooksLocks is tables.Shared { name = "books_lock" }

// Shows that nobody else can change the books until this transaction ends. Whatever the books
// depend on can only be written with one. Take it before reading them.
pub check BooksLock { pub staff: Staff<Bearer> }

pub fn lock_books(edit tx: Tx, staff: Staff<Bearer>) -> BooksLock {
  _ = row.required(tx.one<Int>("select id from {BooksLocks.rows()} for update"))
  BooksLock { staff }
}

pub type Entries {}
Entries is tables.Shared { name = "entry" }

pub Entries is row_ids.Table {
  Key = Int
  fn column() -> row_ids.Column { Entries.whole().ids_in("id") }
}

// A customer sees its own deliveries that stand. A voided one may have been another factory's.
pub fn entries(viewer: Viewer) -> sql.Rows<Entries> {
  id = viewer.only_customer_id else return Entries.rows().read_only()
  Entries.rows().where("customer_id = {id} and voided_at is null").read_only()
}

pub fn all_entries(_: Staff<Bearer>) -> sql.Rows<Entries> { Entries.rows().read_only() }
pub fn entries_to_write(_: BooksLock) -> Writable<Entries> { Entries.rows() }

pub type Corrections {}
Corrections is tables.Shared { name = "correction" }

pub Corrections is row_ids.Table {
  Key = Int
  fn column() -> row_ids.Column { Corrections.whole().ids_in("id") }
}

pub fn corrections(_: Staff<Bearer>) -> sql.Rows<Corrections> { Corrections.rows().read_only() }

pub fn corrections_to_write(lock: BooksLock) -> Writable<Corrections> {
  proved require has_role(lock.staff, :monitor)

  Corrections.rows()
}

pub type Statements {}
Statements is tables.Shared { name = "statement" }

pub fn statements(viewer: Viewer) -> sql.Rows<Statements> {
  id = viewer.only_customer_id else return Statements.rows().read_only()
  Statements.rows().where("customer_id = {id}").read_only()
}

pub fn all_statements(_: BooksLock) -> sql.Rows<Statements> { Statements.rows().read_only() }

// The lock keeps the books still between working a statement out and saving it.
pub fn statements_to_issue(_: Certifier, _: BooksLock) -> Writable<Statements> { Statements.rows() }

pub type Checkpoints {}
Checkpoints is tables.Shared { name = "checkpoint" }

// Anyone's share depends on everyone's entries. package.stet lets only replay.stet call these.
pub fn journal_to_replay() -> sql.Rows<Entries> {
  Entries.rows().where("voided_at is null").read_only()
}

pub fn corrections_to_replay() -> sql.Rows<Corrections> { Corrections.rows().read_only() }
pub fn checkpoints() -> sql.Rows<Checkpoints> { Checkpoints.rows().read_only() }
pub fn checkpoints_to_write(_: BooksLock) -> Writable<Checkpoints> { Checkpoints.rows() }
