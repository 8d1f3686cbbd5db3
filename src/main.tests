// These tests run the real server beside an empty database, on a simulated network and clock.
import json
import keys { FakeKeys }
import server/db { Schema }
import server/scenarios { Reply, TestClient, anonymous, as_user }
import server/test_db

with scenarios

const admin_token: Str = "the admin's token for tests"

// The test database accepts any client, so its password is empty.
with Keys, KeyChecks =
  FakeKeys.with_keys([("DATABASE_URL", "".bytes), ("ADMIN_TOKEN", admin_token.bytes)])

fn with_server(scene: fn()) { test_db.run(main, database.Migrations.steps, scene) }

fn with_token(name: Str, token: Str) -> TestClient {
  as_user(name).with_header("authorization", "Bearer {token}")
}

fn officer() -> TestClient { with_token("officer", admin_token) }

fn post_department(client: TestClient, name: Str) -> Reply {
  client.post("/departments", json.object().put("name", name).finish())
}

test "an officer adds each department once, however its name is typed" {
  with_server(() => {
    expect post_department(anonymous(), "Priffyrdd").status() == 401
    expect post_department(officer(), "Dŵr").text_at("name") == "Dŵr"
    expect post_department(officer(), "DŴR").status() == 409
    for name in ["", " ", "Tai "] { expect post_department(officer(), name).status() == 400 }
  })
}

test "only officers hand out tokens, and a new token ends the last one" {
  with_server(() => {
    id = officer().post("/accounts", `{"name":"ann","role":"clerk"}`).int_at("id")
    ann = with_token("ann", officer().post("/accounts/{id}/token", "").text_at("token"))
    expect ann.post("/accounts/{id}/token", "").status() == 403
    expect officer().post("/accounts/{id}/token", "").status() == 201
    expect ann.post("/accounts/{id}/token", "").status() == 401
  })
}
