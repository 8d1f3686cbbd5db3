// The admin adds accounts, and hands out their tokens. Any officer may list them.
import error
import json { Json }
import sql { Row }
import server/auth
import server/db { Page, Tx }
import server/http { Created }
import server/row
import server/verbs { Verbs }
import ./access { Admin, Login, Officer, Role }
import ./catalog { Name, Paging }

pub fn add_routes(edit router: http.Router<Login>) {
  router.change("POST /accounts", add_account)
  router.query("GET /accounts", list_accounts)

  // A token is never stored, so a retry can't be sent the same one. It gets a new one.
  router.change("POST /accounts/:id/token", replace_token, key: :ignored)
  router.change("DELETE /accounts/:id/token", revoke_token)
}

data NewAccount is Json { name: Name, role: Role, department_id: Int? = none }
data Added is Json, Row { id: Int }

fn add_account(admin: Admin, edit tx: Tx, new: NewAccount) -> Created<Added> {
  if (new.role == :clerk) != (new.department_id is not none) {
    fail error.bad_request("A clerk has a department_id, and an officer has none.")
  }

  if new.department_id is some(id) { catalog.check_department(edit tx, id) }
  Created(row.required(tx.execute_one<Added>("""
    insert into {access.accounts_to_manage(admin)} (name, role, department_id)
    values ({new.name}, {new.role}, {new.department_id}) returning *
    """)))
}

data Account is Json, Row { id: Int, name: Text, role: Role, department_id: Int? }

fn list_accounts(officer: Officer, edit tx: Tx, paging: Paging) -> Page<Account> {
  tx.page<Account>(access.accounts_to_list(officer), "id", paging.page())
}

fn check_not_admin(id: Int) {
  if id == access.admin_id {
    fail error.conflict(
      "That account's only token is a setting. Change the ADMIN_TOKEN setting, and restart.",
      code: "admin_token",
    )
  }
}

// The account's last token stops working. `must_change` fails with 404 if no row matches.
fn replace_token(admin: Admin, edit tx: Tx, id: Int) -> http.Response {
  check_not_admin(id)
  token = auth.new_token()
  tx.must_change(
    "update {access.accounts_to_manage(admin)} set token_hash = {token.hash} where id = {id}"
  )
  http.json_with_token(201, "token", token)
}

fn revoke_token(admin: Admin, edit tx: Tx, id: Int) {
  check_not_admin(id)
  tx.must_change("update {access.accounts_to_manage(admin)} set token_hash = null where id = {id}")
}
