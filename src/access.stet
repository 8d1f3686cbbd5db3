// Who is calling, and which rows they may reach. A statement takes each table from one of these
// functions, and the library adds the owner's condition, so a handler can't forget it.

import json { Json }
import keys
import sql { Row }
import server/auth
import server/http { Staff }
import server/row_ids
import server/tables

// ## Callers

// In order of rank, since the library knows a role by its number.
pub type Role = clerk | officer
pub Role is Json
pub Role is Row

// The first migration adds this account, which is an officer's.
const admin_id: Str = "1"

data TokenOwner is Row { id: Int, role: Role }

// The admin's token is a setting. Every other is stored, as its hash.
pub fn sign_in(request: http.SignInRequest, admin_token: keys.Key) -> auth.SignIn<Text> {
  proof = auth.verify_key("ADMIN_TOKEN", request.bearer(), admin_token) catch e {
    return auth.key_unavailable(e)
  }

  if proof is not none {
    return auth.by_proof_lookup(proof, _ => :found(copy admin_id, Int(Role.officer)))
  }

  auth.by_hash(request.bearer(), hash => {
    owner = Accounts.whole().find_by_token<TokenOwner>("token_hash", hash) else return :unknown
    :found("{owner.id}", Int(owner.role))
  })
}

// ## Tables

pub type Accounts {}

Accounts is tables.OfMember {
  name = "account"
  member_column = "id"
}

pub fn accounts_to_manage(officer: Staff<Text>) -> sql.Writable<Accounts, sql.Everyone> {
  Accounts.whole().for_staff(officer)
}

pub type Departments {}
Departments is tables.Shared { name = "department" }

pub Departments is row_ids.Table {
  Key = Int
  fn column() -> row_ids.Column { Departments.whole().ids_in("id") }
}

// Everyone who's signed in may see which departments and services there are.
pub fn departments() -> sql.Rows<Departments> { Departments.rows().read_only() }

pub fn departments_to_manage(_: Staff<Text>) -> sql.Writable<Departments, sql.Everyone> {
  Departments.rows()
}

pub type Services {}

Services is tables.Shared {
  name = "service"
  fixed = ["department_id"]
}

pub Services is row_ids.Table {
  Key = Int
  fn column() -> row_ids.Column { Services.whole().ids_in("id") }
}

pub fn services() -> sql.Rows<Services> { Services.rows().read_only() }

// Only officers add services. A department could otherwise split a slow one into parts that are
// too small to be compared.
pub fn services_to_manage(_: Staff<Text>) -> sql.Writable<Services, sql.Everyone> {
  Services.rows()
}
