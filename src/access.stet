// Who is calling, and which rows they may reach. A statement takes each table from one of these
// functions, which add the caller's condition, so a handler can't forget it.

import error
import json { Json }
import keys
import sql { Row }
import server/auth
import server/db { Tx }
import server/http { SignedIn, Staff }
import server/row_ids
import server/tables
import server/verbs

// ## Callers

// In order of rank, since the library knows a role by its number.
pub type Role = clerk | officer
pub Role is Json
pub Role is Row

// The first migration adds this account, which is an officer's. Only ADMIN_TOKEN signs in as it.
pub const admin_id = 1

// The admin's token is a setting. Every other is stored, as its hash.
type Token = admin | stored(hash: [u8; 32])

// Who sent a request, and with which token.
pub type Login { account_id: Int, token: Token }

fn Login.account(self) -> Text { "{@account_id}" }

data TokenOwner is Row { id: Int, role: Role }

pub fn sign_in(request: http.SignInRequest, admin_token: keys.Key) -> auth.SignIn<Login> {
  proof = auth.verify_key("ADMIN_TOKEN", request.bearer(), admin_token) catch e {
    return auth.key_unavailable(e)
  }

  if proof is not none {
    admin = Login { account_id: admin_id, token: :admin }
    return auth.by_proof_lookup_with_id(
      proof,
      _ => :found(admin, Int(Role.officer)),
      login => login.account(),
    )
  }

  auth.by_hash_with_id(
    request.bearer(),
    hash => {
      owner = Accounts.whole().find_by_token<TokenOwner>("token_hash", hash) else return :unknown
      if owner.id == admin_id { return :unknown }  // An older build may have issued it one.
      :found(Login { account_id: owner.id, token: :stored(hash) }, Int(owner.role))
    },
    login => login.account(),
  )
}

// A language officer.
pub check Officer { staff: Staff<Login> }

pub Officer is verbs.Caller<Login> {
  checks = ["officer"]
  fn admit(take by: Staff<Login>, _given: (), edit tx: Tx) -> Officer {
    if scope_of(http.caller_of_staff(by), edit tx) is not :council { fail error.forbidden() }
    Officer { staff: by }
  }
}

pub fn Officer.account_id(self) -> Int { @staff.id.account_id }

// The officer who holds ADMIN_TOKEN.
pub check Admin { officer: Officer }

pub Admin is verbs.Caller<Login> {
  checks = ["officer", "admin"]
  fn admit(take by: Staff<Login>, given: (), edit tx: Tx) -> Admin {
    officer = Officer.admit(by, given, edit tx)
    if officer.staff.id.token is not :admin { fail error.forbidden() }
    Admin { officer }
  }
}

// Someone who logs one department's requests and replies.
pub check Clerk { pub readonly department_id: Int }

pub Clerk is verbs.Caller<Login> {
  checks = ["clerk"]
  fn admit(take by: SignedIn<Login>, _given: (), edit tx: Tx) -> Clerk {
    :department(department_id) = scope_of(by, edit tx) else fail error.forbidden()
    Clerk { department_id }
  }
}

// Someone who reads the log, which is all of it for an officer.
pub check Viewer { scope: Scope }

pub Viewer is verbs.Caller<Login> {
  checks = ["account"]
  fn admit(take by: SignedIn<Login>, _given: (), edit tx: Tx) -> Viewer {
    Viewer { scope: scope_of(by, edit tx) }
  }
}

type Scope = council | department(Int)
data Post is Row { role: Role, department_id: Int? }

// A token can end after `sign_in` has accepted it, so this looks again, in the request's own
// transaction. Every kind of caller is admitted through here.
fn scope_of(user: SignedIn<Login>, edit tx: Tx) -> Scope {
  var account = Accounts.readable(user.owner())
  if user.id.token is :stored(hash) { account = account.where("token_hash = {hash}") }
  post = tx.one<Post>("select * from {account}")
    else fail error.new(401, "That token was revoked or replaced.", code: "token_ended")
  match post.role {
    :officer => :council
    :clerk => :department(post.department_id else panic("a constraint gives each clerk one"))
  }
}

// ## Tables

pub type Accounts {}

Accounts is tables.OfMember {
  name = "account"
  member_column = "id"
}

// Only the admin changes accounts. An officer could otherwise act in another's name, and keep a way
// in after their own token was revoked.
pub fn accounts_to_manage(admin: Admin) -> sql.Writable<Accounts, sql.Everyone> {
  Accounts.whole().for_staff(admin.officer.staff)
}

pub fn accounts_to_list(officer: Officer) -> sql.Rows<Accounts> {
  Accounts.whole().for_staff(officer.staff).read_only()
}

pub type Departments {}
Departments is tables.Shared { name = "department" }

pub Departments is row_ids.Table {
  Key = Int
  fn column() -> row_ids.Column { Departments.whole().ids_in("id") }
}

// Everyone who's signed in may see which departments and services there are.
pub fn departments() -> sql.Rows<Departments> { Departments.rows().read_only() }

pub fn departments_to_manage(_: Officer) -> sql.Writable<Departments, sql.Everyone> {
  Departments.rows()
}

pub type Services {}

Services is tables.Shared {
  name = "service"
  fixed = ["department_id"]
}

pub Services is row_ids.Table {
  Key = Int
  fn column() -> row_ids.Column { Services.whole().ids_in("id") }
}

pub fn services() -> sql.Rows<Services> { Services.rows().read_only() }

// Only officers add services. A department could otherwise split a slow one into parts that are
// too small to be compared.
pub fn services_to_manage(_: Officer) -> sql.Writable<Services, sql.Everyone> { Services.rows() }

pub fn own_services(clerk: Clerk) -> sql.Rows<Services> {
  services().where("department_id = {clerk.department_id}")
}

pub type Targets {}
Targets is tables.Shared { name = "target" }

// Everyone who's signed in may see what the council has promised.
pub fn targets() -> sql.Rows<Targets> { Targets.rows().read_only() }

// Only officers set targets, or a department could give itself longer.
pub fn targets_to_set(_: Officer) -> sql.Writable<Targets, sql.Everyone> { Targets.rows() }

pub type Requests {}

Requests is tables.Shared {
  name = "request"
  fixed = ["department_id"]
}

pub Requests is row_ids.Table {
  Key = Int
  fn column() -> row_ids.Column { Requests.whole().ids_in("id") }
}

pub fn own_requests(clerk: Clerk) -> sql.Writable<Requests, sql.Everyone> {
  Requests.rows().restrict_to("department_id = {clerk.department_id}")
}

// Only officers withdraw requests, or a department could drop its slowest from the report.
pub fn requests_to_withdraw(_: Officer) -> sql.Writable<Requests, sql.Everyone> { Requests.rows() }

pub fn requests_to_report(_: Officer) -> sql.Rows<Requests> { Requests.rows().read_only() }

fn requests_in(scope: Scope) -> sql.Writable<Requests, sql.Everyone> {
  match scope {
    :council => Requests.rows()
    :department(id) => Requests.rows().where("department_id = {id}")
  }
}

pub fn visible_requests(viewer: Viewer) -> sql.Rows<Requests> {
  requests_in(viewer.scope).read_only()
}

pub type Replies {}

Replies is tables.OfParent {
  Parent = Requests
  name = "reply"
  parent_column = "request_id"
}

pub fn own_replies(clerk: Clerk, request_id: Int) -> sql.Writable<Replies> {
  Replies.under(own_requests(clerk).as_parents()).writable().under_parent(request_id)
}

pub fn visible_replies(viewer: Viewer) -> sql.Rows<Replies> {
  Replies.under(requests_in(viewer.scope).as_parents()).readable()
}

pub type Joins {}

Joins is tables.OfParent {
  Parent = Requests
  name = "joined"
  parent_column = "request_id"
}

pub fn own_joins(clerk: Clerk) -> sql.Writable<Joins, sql.Children> {
  Joins.under(own_requests(clerk).as_parents()).writable()
}

pub fn joins_to_report(_: Officer) -> sql.Rows<Joins> {
  Joins.under(Requests.rows().as_parents()).readable()
}
