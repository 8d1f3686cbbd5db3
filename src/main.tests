// These tests run the real server beside an empty database, on a simulated network and clock.
import json
import keys { FakeKeys }
import server/db { Schema }
import server/scenarios { Reply, TestClient, anonymous, as_user }
import server/test_db

with scenarios

const admin_token: Str = "the admin's token for tests"

// The test database accepts any client, so its password is empty.
with Keys, KeyChecks =
  FakeKeys.with_keys([("DATABASE_URL", "".bytes), ("ADMIN_TOKEN", admin_token.bytes)])

fn with_server(scene: fn()) { test_db.run(main, database.Migrations.steps, scene) }

fn with_token(name: Str, token: Str) -> TestClient {
  as_user(name).with_header("authorization", "Bearer {token}")
}

fn officer() -> TestClient { with_token("officer", admin_token) }

fn post_department(client: TestClient, name: Str) -> Reply {
  client.post("/departments", json.object().put("name", name).finish())
}

test "an officer adds each department once, however its name is typed" {
  with_server(() => {
    expect post_department(anonymous(), "Priffyrdd").status() == 401
    expect post_department(officer(), "Dŵr").text_at("name") == "Dŵr"
    expect post_department(officer(), "DŴR").status() == 409
    for name in ["", " ", "Tai "] { expect post_department(officer(), name).status() == 400 }
  })
}

fn post_service(client: TestClient, department_id: Int, name: Str) -> Reply {
  client.post(
    "/services",
    json.object().put("department_id", department_id).put("name", name).finish(),
  )
}

// A department with one service and one clerk.
data Desk { department_id: Int, service_id: Int, account_id: Int, clerk: TestClient }

fn add_desk(name: Str) -> Desk {
  department_id = post_department(officer(), name).int_at("id")
  service_id = post_service(officer(), department_id, "Enquiries").int_at("id")
  account = json.object().put("name", name).put("role", "clerk").put("department_id", department_id)
  account_id = officer().post("/accounts", account.finish()).int_at("id")
  token = officer().post("/accounts/{account_id}/token", "").text_at("token")
  Desk { department_id, service_id, account_id, clerk: with_token(name, token) }
}

test "only an officer adds services, and each is in a department once" {
  with_server(() => {
    (tai, _) = (add_desk("Tai"), add_desk("Treth"))
    expect post_department(tai.clerk, "Parciau").status() == 403
    expect post_service(tai.clerk, tai.department_id, "Repairs").status() == 403
    expect post_service(officer(), tai.department_id, "enquiries").status() == 409
    expect post_service(officer(), 99, "Repairs").text_at("field") == "department_id"
    expect tai.clerk.get("/services").int_at("items.size") == 2
    expect tai.clerk.get("/departments").text_at("items.1.name") == "Treth"
  })
}

test "a clerk has a department, and an officer has none" {
  with_server(() => {
    _ = add_desk("Tai")
    for body in [
      `{"name":"ann","role":"clerk"}`,
      `{"name":"ann","role":"clerk","department_id":99}`,
      `{"name":"ann","role":"officer","department_id":1}`,
    ] {
      expect officer().post("/accounts", body).status() == 400
    }

    expect officer().post("/accounts", `{"name":"ann","role":"officer"}`).status() == 201
    expect officer().get("/accounts").int_at("items.size") == 3
  })
}

test "only officers hand out tokens, and a token ends when it's replaced or revoked" {
  with_server(() => {
    tai = add_desk("Tai")
    path = "/accounts/{tai.account_id}/token"
    expect tai.clerk.post(path, "").status() == 403
    expect tai.clerk.delete(path).status() == 403

    renewed = with_token("renewed", officer().post(path, "").text_at("token"))
    expect tai.clerk.get("/services").status() == 401
    expect renewed.get("/services").status() == 200
    expect officer().delete(path).status() == 204
    expect renewed.get("/services").status() == 401
  })
}
