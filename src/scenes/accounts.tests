// Accounts and their tokens.
import sql
import tasks
import server/db { Schema }
import server/scenarios { Reply, TestClient, wait }
import server/test_db
import ../database
import ./helpers {
  add_desk, add_officer, admin, all_accounts, is_refused, officer, post_department, post_service,
  set_up_answered_and_waiting, with_server, with_server_on, with_token, withdraw,
}

with scenarios

// ## Who may change them

test "a clerk has a department, and an officer has none" {
  with_server(() => {
    _ = add_desk("Tai")
    for body in [
      `{"name":"ann","role":"clerk"}`,
      `{"name":"ann","role":"clerk","department_id":99}`,
      `{"name":"ann","role":"officer","department_id":1}`,
    ] {
      expect admin().post("/accounts", body).status() == 400
    }

    expect admin().post("/accounts", `{"name":"ann","role":"officer"}`).status() == 201
    expect officer().get("/accounts").int_at("items.size") == 3
  })
}

test "a clerk can't hand out tokens, and a token ends when it's replaced or revoked" {
  with_server(() => {
    tai = add_desk("Tai")
    path = "/accounts/{tai.account_id}/token"
    expect tai.clerk.post(path, "").status() == 403
    expect tai.clerk.delete(path).status() == 403

    renewed = with_token("renewed", admin().post(path, "").text_at("token"))
    expect tai.clerk.get("/services").status() == 401
    expect renewed.get("/services").status() == 200
    expect admin().delete(path).status() == 204
    expect renewed.get("/services").status() == 401
  })
}

test "an officer can't add an account, or issue or end a token, even their own" {
  with_server(() => {
    (tai, nia) = set_up_answered_and_waiting()
    for id in [1, 2, 3, 99] {
      expect nia.post("/accounts/{id}/token", "").status() == 403
      expect nia.delete("/accounts/{id}/token").status() == 403
    }

    expect nia.post("/accounts", `{"name": "Ail", "role": "officer"}`).status() == 403
    expect tai.clerk.get("/departments").status() == 200
    expect nia.get("/accounts").int_at("items.size") == 3
  })
}

test "an officer does the rest in their own name, until one revocation shuts them out" {
  with_server(() => {
    (_, nia) = set_up_answered_and_waiting()
    accounts_before = test_db.rows(all_accounts)
    expect post_department(nia, "Treth").status() == 201
    expect post_service(nia, 2, "Refunds").status() == 201
    withdrawn = withdraw(nia, 2)
    expect withdrawn.status() == 200 and withdrawn.int_at("withdrawn_by") == 3
    expect test_db.rows(all_accounts) == accounts_before

    expect admin().delete("/accounts/3/token").status() == 204
    expect nia.get("/report").status() == 401
  })
}

// ## A token that has ended

// The client begins its request, `meanwhile` runs, and then the rest of the body arrives.
fn call_slowly(
  client: TestClient,
  method: Str,
  path: Str,
  meanwhile: concurrent fn() -> Reply,
) -> Reply {
  replies = tasks.map_index(2, task => {
    if task == 0 {
      return client.with_slow_body(1s).call(method, path, "\{        }")
    }

    wait(200ms)
    meanwhile()
  })

  expect replies[1].status() is 201 | 204
  replies[0]
}

test "an officer whose token is revoked can't get another by a request that had begun" {
  with_server(() => {
    (id, nia) = add_officer("Nia")
    path = "/accounts/{id}/token"
    expect call_slowly(nia, "POST", path, () => admin().delete(path)).status() == 401
  })
}

// This finds each route by itself. An officer's route refuses a clerk before the body is read.
test "on every route, a token that ends while a request is arriving does nothing" {
  set_time_limit(120s)
  is_clerk = each(true, false)
  ending = each("DELETE", "POST")
  with_server(() => {
    tai = add_desk("Tai")
    id = if is_clerk { tai.account_id } else { add_officer("Nia").0 }
    token_path = "/accounts/{id}/token"
    for (method, pattern) in scenarios.served_routes() {
      if pattern == "/healthz" { continue }
      path = pattern.replace(":id", "99")
      client = with_token("leaver", admin().post(token_path, "").text_at("token"))
      is_closed = is_clerk and client.call(method, path, "\{}").status() == 403
      late = call_slowly(client, method, path, () => admin().call(ending, token_path, ""))
      expect late.status() == if is_closed { 403 } else { 401 }
    }
  })
}

// Each try is forbidden, until the token has ended.
fn try_to_renew(client: TestClient, path: Str) {
  for _ in 0..4 {
    reply = client.post(path, "")
    if reply.status() == 401 { break }
    expect reply.status() == 403
  }
}

test "an officer can't outrun a revocation by renewing their token at the same time" {
  with_server(() => {
    (id, nia) = add_officer("Nia")
    path = "/accounts/{id}/token"
    _ = simulate(only: [], () => tasks.map_index(2, task => {
      if task == 0 { return try_to_renew(nia, path) }
      expect admin().delete(path).status() == 204
    }))

    expect nia.get("/accounts").status() == 401
  })
}

// ## The first account

test "revoking the first account's token doesn't lock out ADMIN_TOKEN" {
  with_server(() => {
    expect admin().delete("/accounts/1/token").status() == 409
    expect admin().get("/report").status() == 200
  })
}

test "the first account has no token to issue or end, but only its setting" {
  with_server(() => {
    for method in ["POST", "DELETE"] {
      refused = admin().call(method, "/accounts/1/token", "")
      expect refused.status() == 409 and not refused.body.contains(`"token"`)
      expect refused.text_at("error").contains("Change the ADMIN_TOKEN setting")
    }

    expect admin().post("/accounts/99/token", "").status() == 404
  })
}

// Earlier builds issued a token for any account, and stored it like this.
const old_tokens: List<Sql> = [
  "insert into department (name, name_key) values ('Tai', 'tai')",
  "insert into account (name, role, department_id) values ('Tai', 'clerk', 1)",
  "update account set token_hash = sha256(('the old token of account ' || id)::bytea)",
]

fn with_old_token(id: Int) -> TestClient { with_token("old {id}", "the old token of account {id}") }

test "a token that was issued for the first account stops working, and the others don't" {
  with_server_on(database.Migrations.steps, old_tokens, () => {
    expect with_old_token(2).get("/departments").status() == 200
    expect admin().get("/departments").status() == 200
    expect with_old_token(1).get("/departments").status() == 401
  })
}

// An older build that's still serving could store such a token after this one has started.
test "on every route, no stored token signs in as the first account" {
  with_server(() => {
    for statement in old_tokens { expect not is_refused(statement) }
    for (method, pattern) in scenarios.served_routes() {
      if pattern == "/healthz" { continue }
      expect with_old_token(1).call(method, pattern.replace(":id", "2"), "\{}").status() == 401
    }
  })
}
