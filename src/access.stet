// Who is calling, and which rows they may reach. A statement can only take a table from one of
// these functions.

import error
import json { Json }
import keys
import sql { Row }
import server/auth
import server/db { Tx }
import server/http { MaybeStaff, SignedIn, Staff }
import server/row_ids { Id }
import server/tables
import server/verbs { NoDatabase }
import ./steering { unindexed }

// ## Callers

// The library knows a role by its position, and takes the last for staff.
pub type Role = supplier | engineer | buyer | lead | admin
pub Role is Json
pub Role is Row

// The first migration adds this account.
const admin_id: Str = "1"

data TokenOwner is Row { id: Int, role: Role }

// The admin's token is a setting. Every other is stored, as its hash.
pub fn sign_in(request: http.SignInRequest, admin_token: keys.Key) -> auth.SignIn<Text> {
  proof = auth.verify_key("ADMIN_TOKEN", request.bearer(), admin_token) catch e {
    return auth.key_unavailable(e)
  }

  if proof is not none {
    return auth.by_proof_lookup(proof, _ => :found(copy admin_id, Int(Role.admin)))
  }

  auth.by_hash(request.bearer(), hash => {
    owner = Accounts.whole().find_by_token<TokenOwner>("token_hash", hash) else return :unknown
    :found("{owner.id}", Int(owner.role))
  })
}

// Anyone who works for the integrator. They may read every project.
pub check Employee {}

pub Employee is verbs.Caller<Text> {
  checks = ["employee"]
  fn admit(take by: SignedIn<Text>, _given: (), edit _tx: NoDatabase) -> Employee {
    if by.role == Int(Role.supplier) { fail error.forbidden() }
    Employee {}
  }
}

pub check Lead {}

pub Lead is verbs.Caller<Text> {
  checks = ["lead"]
  fn admit(take by: SignedIn<Text>, _given: (), edit _tx: NoDatabase) -> Lead {
    _ = account_with_role(by, :lead)
    Lead {}
  }
}

pub check Engineer { pub readonly id: Int }

pub Engineer is verbs.Caller<Text> {
  checks = ["engineer"]
  fn admit(take by: SignedIn<Text>, _given: (), edit _tx: NoDatabase) -> Engineer {
    Engineer { id: account_with_role(by, :engineer) }
  }
}

pub check Buyer { pub readonly id: Int }

pub Buyer is verbs.Caller<Text> {
  checks = ["buyer"]
  fn admit(take by: SignedIn<Text>, _given: (), edit _tx: NoDatabase) -> Buyer {
    Buyer { id: account_with_role(by, :buyer) }
  }
}

pub check Supplier { pub readonly id: Int }

pub Supplier is verbs.Caller<Text> {
  checks = ["supplier"]
  fn admit(take by: SignedIn<Text>, _given: (), edit _tx: NoDatabase) -> Supplier {
    Supplier { id: account_with_role(by, :supplier) }
  }
}

// Returns the caller's account id. No role includes another's writes.
fn account_with_role(caller: SignedIn<Text>, role: Role) -> Int {
  if caller.role != Int(role) { fail error.forbidden() }
  caller.id.to_int() else panic("sign_in makes each id from a number")
}

// ## Tables

pub type Accounts {}

Accounts is tables.Shared {
  name = "account"
  fixed = ["role"]
}

pub fn accounts_for_admin(_: Staff<Text>) -> sql.Writable<Accounts, sql.Everyone> {
  Accounts.rows()
}

pub fn suppliers(_: Employee) -> sql.Rows<Accounts> { supplier_accounts() }
pub fn Buyer.suppliers(self) -> sql.Rows<Accounts> { supplier_accounts() }

fn supplier_accounts() -> sql.Rows<Accounts> {
  Accounts.rows().where("role = 'supplier'").read_only()
}

pub type Projects {}
Projects is tables.Shared { name = "project" }

pub Projects is row_ids.Table {
  Key = Int
  fn column() -> row_ids.Column { Projects.whole().ids_in("id") }
}

pub fn projects(_: Employee) -> sql.Rows<Projects> { Projects.rows().read_only() }
pub fn projects_for_lead(_: Lead) -> sql.Writable<Projects, sql.Everyone> { Projects.rows() }

// ## A project's rows
// Postgres may find rows by their project, except those from a function named `…_by_key`. A
// statement has to find those by a key, which is their own id or their line's (see steering.stet).

// A project that the caller may read.
pub check Project { pub readonly id: Int }

// A project that this transaction may write. All writes to its rows need this, so they take turns,
// and what one has read stays true until it commits.
pub check Locked { pub readonly project: Project }

pub fn Employee.open(self, edit tx: Tx, id: Int) -> Project {
  steering.read_by_index(edit tx)
  Project { id: error.found(tx.one<Int>("select id from {projects(self)} where id = {id}")) }
}

pub fn Engineer.lock(self, edit tx: Tx, project: Int) -> Locked { lock(edit tx, project) }
pub fn Buyer.lock(self, edit tx: Tx, project: Int) -> Locked { lock(edit tx, project) }

data ProjectKey is Row { id: Int }

fn lock(edit tx: Tx, id: Int) -> Locked {
  steering.read_by_index(edit tx)
  Locked {
    project: Project { id: error.found(tx.find_for_update<ProjectKey>(Projects.rows(), id)).id },
  }
}

pub type Revisions {}

Revisions is tables.Shared {
  name = "revision"
  fixed = ["project_id"]
}

pub fn Project.revisions(self) -> sql.Rows<Revisions> {
  Revisions.rows().where("project_id = {@id}").read_only()
}

pub fn Locked.revisions(self) -> sql.Writable<Revisions, sql.Everyone> {
  Revisions.rows().where("project_id = {@project.id}")
}

pub type Items {}

Items is tables.Shared {
  name = "revision_item"
  fixed = ["project_id"]
}

pub fn Project.items(self) -> sql.Rows<Items> {
  Items.rows().where("project_id = {@id}").read_only()
}

pub fn Locked.items(self) -> sql.Writable<Items, sql.Everyone> {
  Items.rows().where("project_id = {@project.id}")
}

pub type Lines {}

Lines is tables.Shared {
  name = "line"
  fixed = [
    "project_id",
    "part",
    "supplier_id",
    "first_line_id",
    "first_quantity",
    "unit_price",
    "confirmed_fee",
    "shipped_fee",
    "received_fee",
  ]
}

pub fn Project.lines(self) -> sql.Rows<Lines> {
  Lines.rows().where("project_id = {@id}").read_only()
}

pub fn Project.lines_by_key(self) -> sql.Rows<Lines> {
  Lines.rows().where("project_id {unindexed} = {@id}").read_only()
}

pub fn Locked.lines_by_key(self) -> sql.Writable<Lines, sql.Everyone> {
  Lines.rows().where("project_id {unindexed} = {@project.id}")
}

pub type Deliveries {}

Deliveries is tables.Shared {
  name = "delivery"
  fixed = ["project_id"]
}

// One that's been undone is no longer a delivery, so these leave out its row.
pub fn Project.deliveries(self) -> sql.Rows<Deliveries> {
  Deliveries.rows().where("project_id = {@id} and undone_to_line_id is null").read_only()
}

pub fn Locked.deliveries(self) -> sql.Writable<Deliveries, sql.Everyone> {
  Deliveries.rows().where("project_id = {@project.id} and undone_to_line_id is null")
}

// Unlike the two above, this has those that have been undone.
pub fn Project.all_receipts_of_shipped_units(self) -> sql.Rows<Deliveries> {
  Deliveries.rows().where("project_id = {@id} and from_status = 'shipped'").read_only()
}

pub type Strays {}

Strays is tables.Shared {
  name = "stray"
  fixed = ["project_id"]
}

pub fn Locked.strays(self) -> sql.Writable<Strays, sql.Everyone> {
  Strays.rows().where("project_id = {@project.id}")
}

pub type Changes {}

Changes is tables.Shared {
  name = "line_change"
  fixed = ["project_id", "line_id", "kind", "quantity", "fee_per_unit"]
}

pub fn Project.changes(self) -> sql.Rows<Changes> {
  Changes.rows().where("project_id = {@id}").read_only()
}

pub fn Project.changes_by_key(self) -> sql.Rows<Changes> {
  Changes.rows().where("project_id {unindexed} = {@id}").read_only()
}

pub fn Locked.changes_by_key(self) -> sql.Writable<Changes, sql.Everyone> {
  Changes.rows().where("project_id {unindexed} = {@project.id}")
}

pub type Surplus {}

Surplus is tables.Shared {
  name = "surplus"
  fixed = ["project_id"]
}

// A long history has too many of these rows to read by their project.
pub fn Project.surplus_by_key(self) -> sql.Rows<Surplus> {
  Surplus.rows().where("project_id {unindexed} = {@id}").read_only()
}

pub fn Locked.surplus_by_key(self) -> sql.Writable<Surplus, sql.Everyone> {
  Surplus.rows().where("project_id {unindexed} = {@project.id}")
}

pub type Charges {}

Charges is tables.Shared {
  name = "charge"
  fixed = ["project_id"]
}

pub fn Project.charges(self) -> sql.Rows<Charges> {
  Charges.rows().where("project_id = {@id}").read_only()
}

pub fn Locked.charges(self) -> sql.Writable<Charges, sql.Everyone> {
  Charges.rows().where("project_id = {@project.id}")
}

// ## What has been sent to a supplier

pub fn Supplier.lines(self) -> sql.Rows<Lines> {
  Lines.rows().where("supplier_id = {@id} and status <> 'unsent'").read_only()
}

fn Supplier.lines_by_key(self) -> sql.Rows<Lines> {
  Lines.rows().where("supplier_id {unindexed} = {@id} and status <> 'unsent'").read_only()
}

// This includes a change that was withdrawn after it was sent, so that they can see that it was.
// Its line is tested by a subquery for one value, since Postgres would turn `exists` into a join.
pub fn Supplier.changes(self) -> sql.Rows<Changes> {
  Changes.rows()
    .where("approved_by is not null and status <> 'applied'")
    .where("(select id from {@lines_by_key()} where id = line_change.line_id) is not null")
    .read_only()
}

// An answer redrafts the part's other changes, so it needs the whole project. Nothing but the
// answered change may be shown to the supplier.
pub fn Supplier.lock_for_change(self, edit tx: Tx, id: Int) -> Locked {
  steering.read_by_index(edit tx)
  lock(edit tx, error.found(tx.one<Int>("select project_id from {@changes()} where id = {id}")))
}
