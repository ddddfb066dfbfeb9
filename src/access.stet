// Who is calling, and which rows they may reach. A statement takes each table from this module.

import error
import json { Json }
import keys
import sql { Row }
import time { Date }
import server/auth
import server/db { Tx }
import server/http { SignedIn }
import server/jobs_sql
import server/tables
import server/verbs

// ## Callers

// In order of rank, since the library knows a role by its number.
pub type Role = viewer | clerk | admin
pub Role is Json
pub Role is Row

pub data Account is Json, Row { id: Int, name: Text, role: Role, units: List<Text> }

// The first migration adds this account, which is an admin.
pub const first_admin_id = 1

data TokenOwner is Row { id: Int, role: Role }

// The first admin's token is a setting. Every other is stored, as its hash.
pub fn sign_in(request: http.SignInRequest, admin_token: keys.Key) -> auth.SignIn<Text> {
  proof = auth.verify_key("ADMIN_TOKEN", request.bearer(), admin_token) catch e {
    return auth.key_unavailable(e)
  }

  if proof is not none {
    return auth.by_proof_lookup(proof, _ => :found("{first_admin_id}", Int(Role.admin)))
  }

  auth.by_hash(request.bearer(), hash => {
    owner = Accounts.whole().find_by_token<TokenOwner>("token_hash", hash) else return :unknown
    :found("{owner.id}", Int(owner.role))
  })
}

// The account is read in the request's own transaction, so a lost role or unit counts at once.
fn admitted(caller: SignedIn<Text>, edit tx: Tx, least: Role) -> Account {
  claim if succeeds { Int(result.role) >= Int(least) }

  id = caller.id.to_int() else panic("sign_in gives an account's id")
  account = tx.find<Account>(Accounts.rows(), id) else panic("accounts are never deleted")
  if Int(account.role) < Int(least) { fail error.forbidden() }
  account
}

// Any staff member.
pub check Viewer { pub readonly account: Account }

pub Viewer is verbs.Caller<Text> {
  checks = ["viewer"]
  fn admit(take by: SignedIn<Text>, _given: (), edit tx: Tx) -> Viewer {
    Viewer { account: admitted(by, edit tx, :viewer) }
  }
}

pub type ClerkAccount = Account where it.role != :viewer

// Keeps the records of the people in their units.
pub check Clerk { pub readonly account: ClerkAccount }

pub Clerk is verbs.Caller<Text> {
  checks = ["viewer", "clerk"]
  fn admit(take by: SignedIn<Text>, _given: (), edit tx: Tx) -> Clerk {
    Clerk { account: admitted(by, edit tx, :clerk) }
  }
}

type AdminAccount = Account where it.role == :admin

// Manages the accounts.
pub check Admin { account: AdminAccount }

pub Admin is verbs.Caller<Text> {
  checks = ["viewer", "clerk", "admin"]
  fn admit(take by: SignedIn<Text>, _given: (), edit tx: Tx) -> Admin {
    Admin { account: admitted(by, edit tx, :admin) }
  }
}

// ## Scopes

// The units that someone may reach. Every table about inmates is reached through one of these.
pub type Scope { pub readonly role: Role, units: List<Text> }

pub fn Scope.has(self, unit: Str) -> Bool { @role == :admin or @units.any(own => own == unit) }

fn Account.scope(self) -> Scope { Scope { role: @role, units: @units } }

// Only an admin reaches a unit that their account doesn't list.
pub spec fn Account.sees(self, unit: Text) -> Bool { @role == :admin or @units.has(unit) }

pub fn Viewer.scope(self) -> Scope {
  claim result.role == @account.role
  claim every unit: Text { result.has(unit) == @account.sees(unit) }

  @account.scope()
}

// The scope of a clerk, an admin or a job. As a type, this is still known inside a closure.
pub type ClerkScope = Scope where it.role != :viewer

pub fn Clerk.scope(self) -> ClerkScope {
  claim result.role == @account.role
  claim every unit: Text { result.has(unit) == @account.sees(unit) }

  @account.scope()
}

// For background work, which has no caller. package.stet says which modules may call this.
pub fn scope_for_jobs() -> ClerkScope { Scope { role: :admin, units: [] } }

// ## Tables

pub type Accounts {}
Accounts is tables.Shared { name = "account" }

pub fn accounts(_: Admin) -> sql.Writable<Accounts, sql.Everyone> { Accounts.rows() }

pub type Inmates {}
Inmates is tables.Shared { name = "inmate" }

// A write that would put someone in a unit outside the scope fails with 403.
pub fn Scope.inmates(self) -> sql.Writable<Inmates, sql.Everyone> {
  Inmates.rows().restrict_to("({@role == :admin} or unit = any({@units}))")
}

pub fn recompute_times() -> jobs_sql.Times<Inmates, tables.Nobody> {
  jobs_sql.times(Inmates.whole(), "recompute_at", key: "id")
}

pub type Credits {}

Credits is tables.OfParent {
  Parent = Inmates
  name = "credit"
  parent_column = "inmate_id"
}

pub fn Scope.credits_of(self, inmate_id: Int) -> sql.Writable<Credits> {
  Credits.under(@inmates().as_parents()).writable().under_parent(inmate_id)
}

pub type Holds {}

Holds is tables.OfParent {
  Parent = Inmates
  name = "hold"
  parent_column = "inmate_id"
}

pub fn Scope.holds(self) -> sql.Writable<Holds, sql.Children> {
  Holds.under(@inmates().as_parents()).writable()
}

pub fn Scope.holds_of(self, inmate_id: Int) -> sql.Writable<Holds> {
  @holds().under_parent(inmate_id)
}

pub type Victims {}

Victims is tables.OfParent {
  Parent = Inmates
  name = "victim"
  parent_column = "inmate_id"
}

fn Scope.victims(self) -> sql.Writable<Victims, sql.Children> {
  Victims.under(@inmates().as_parents()).writable()
}

pub data NoticeRequest is Row { inmate_id: Int, is_due: Bool }

// All that a viewer may know of victims: a row for each one who is waiting for notice.
pub fn Scope.notice_requests(self, today: Date) -> sql.Rows<NoticeRequest> {
  """
    select inmate_id, (owed_from <= {today}) is true as is_due
    from {@victims()} where withdrawn_on is null
    """
}

pub fn Scope.victims_owed_on(self, day: Date) -> sql.Rows<Victims> {
  @victims().where("owed_from <= {day}").read_only()
}

pub fn Scope.victims_of(self, inmate_id: Int) -> sql.Writable<Victims> {
  @victims().under_parent(inmate_id)
}

pub type Notices {}

Notices is tables.OfParent {
  Parent = Inmates
  name = "notice"
  parent_column = "inmate_id"
  mentions = ["victim_id"]
}

pub fn Scope.notices(self) -> sql.Writable<Notices, sql.Children> {
  Notices.under(@inmates().as_parents()).writable()
}

pub fn Scope.notices_of(self, inmate_id: Int) -> sql.Writable<Notices> {
  @notices().under_parent(inmate_id)
}

pub type Views {}

Views is tables.Shared {
  name = "saved_view"
  fixed = ["owner_id"]
}

pub fn Viewer.readable_views(self) -> sql.Rows<Views> {
  Views.rows().where("(owner_id = {@account.id} or is_shared)").read_only()
}

// An admin may also change a shared view, since its owner may have left.
pub fn Viewer.writable_views(self) -> sql.Writable<Views, sql.Everyone> {
  Views.rows().where("(owner_id = {@account.id} or (is_shared and {@account.role == :admin}))")
}
