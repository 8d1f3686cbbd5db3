// What the scenes in this folder share. A helper that returns a Reply makes one call, which may be
// refused. The others expect their calls to succeed.
import json
import sql
import server/db { Schema }
import server/scenarios { Reply, TestClient, as_user }
import server/test_db
import ../database
import ../main
import ../model

// ## The server and its callers

const admin_token: Str = "the admin's token for tests"

// Runs the real server beside a new database, on a simulated network and clock. To start it on an
// older build's database, pass that build's migrations, and statements that add its rows.
pub fn with_server_on(migrations: [db.Step], inserts: [Sql], scene: fn()) {
  test_db.run(
    main.main,
    migrations,
    settings: ["ADMIN_TOKEN={admin_token}"],
    inserts: inserts,
    scene,
  )
}

pub fn with_server(scene: fn()) { with_server_on(database.Migrations.steps, [], scene) }

pub fn with_token(name: Str, token: Str) -> TestClient {
  as_user(name).with_header("authorization", "Bearer {token}")
}

pub fn admin() -> TestClient { with_token("admin", admin_token) }

// The admin is an officer too, and the only one that a new database has.
pub fn officer() -> TestClient { admin() }

pub fn add_officer(name: Str) -> (Int, TestClient) {
  account = json.object().put("name", name).put("role", "officer")
  id = admin().post("/accounts", account.finish()).int_at("id")
  (id, with_token(name, admin().post("/accounts/{id}/token", "").text_at("token")))
}

pub fn post_department(client: TestClient, name: Str) -> Reply {
  client.post("/departments", json.object().put("name", name).finish())
}

pub fn post_service(client: TestClient, department_id: Int, name: Str) -> Reply {
  client.post(
    "/services",
    json.object().put("department_id", department_id).put("name", name).finish(),
  )
}

// A department with one service and one clerk.
pub data Desk {
  department_id: Int,
  department: Text,
  service_id: Int,
  service: Text,
  account_id: Int,
  clerk: TestClient,
}

pub fn add_desk(name: Str) -> Desk {
  department_id = post_department(officer(), name).int_at("id")
  service_id = post_service(officer(), department_id, "Enquiries").int_at("id")
  account = json.object().put("name", name).put("role", "clerk").put("department_id", department_id)
  account_id = admin().post("/accounts", account.finish()).int_at("id")
  token = admin().post("/accounts/{account_id}/token", "").text_at("token")
  clerk = with_token(name, token)
  Desk { department_id, department: name, service_id, service: "Enquiries", account_id, clerk }
}

// Returns a desk for the same clerk, with another service of their department's.
pub fn Desk.add_service(self, name: Str) -> Desk {
  service_id = post_service(officer(), @department_id, name).int_at("id")
  Desk { ..copy self, service_id, service: name }
}

// ## Times

// The scenes' clock starts a month after this.
pub const opening: Moment = model.at("2027-02-01T09:00:00Z")

pub fn november(day: Int, hour: Int = 9) -> Moment {
  model.at("2026-11-{day.zero_pad(2)}T{hour.zero_pad(2)}:00:00Z")
}

// ## Requests and replies

pub fn Desk.post_request(
  self,
  reference: Str,
  language: Str = "welsh",
  channel: Str = "email",
  at: Moment = opening,
) -> Reply {
  body = json.object()
    .put("reference", reference)
    .put("service_id", @service_id)
    .put("channel", channel)
    .put("language", language)
    .put("received_at", at)
  @clerk.post("/requests", body.finish())
}

pub fn Desk.post_reply(self, id: Int, language: Str, at: Moment) -> Reply {
  body = json.object().put("language", language).put("sent_at", at)
  @clerk.post("/requests/{id}/replies", body.finish())
}

// Logs a request, and a reply in its language if it has a wait. It does so as many times as it's
// asked, and returns the last one's id.
pub fn Desk.log(
  self,
  language: Str,
  channel: Str,
  at: Moment,
  waited: Duration?,
  times: Int = 1,
) -> Int {
  var id = 0
  for _ in 0..times {
    id = @post_request("{Random.below(1 << 60)}", language, channel, at).int_at("id")
    if waited is some(after) { expect @post_reply(id, language, at + after).status() == 201 }
  }

  id
}

pub fn settle(client: TestClient, id: Int, with_id: Int) -> Reply {
  client.post("/requests/{id}/answered_with", json.object().put("request_id", with_id).finish())
}

pub fn withdraw(client: TestClient, id: Int) -> Reply {
  client.post("/requests/{id}/withdrawal", `{"reason":"Logged in the wrong language"}`)
}

// ## Targets

pub const email_target: Str = `{"channel": "email", "from": "2026-10-01", "working_days": 2}`
pub const phone_target: Str = `{"channel": "phone", "from": "2026-10-01", "seconds": 600}`

pub fn set_target(body: Str) { expect officer().post("/targets", body).status() == 201 }

// ## Set-ups

// Sets the two targets above, and returns Tai's desk and Treth's.
pub fn set_up_two_desks_and_targets() -> (Desk, Desk) {
  for body in [email_target, phone_target] { set_target(body) }
  (add_desk("Tai"), add_desk("Treth"))
}

// The clerk has account 2, and the officer account 3. Request 1 is answered, and 2 is waiting.
pub fn set_up_answered_and_waiting() -> (Desk, TestClient) {
  tai = add_desk("Tai")
  (_, nia) = add_officer("Nia")
  _ = tai.post_request("A1", at: model.at("2026-10-05T09:00:00Z"))
  _ = tai.post_request("A2", at: model.at("2026-11-05T09:00:00Z"))
  expect tai.post_reply(1, "welsh", opening).status() == 201
  (tai, nia)
}

// ## Reading what happened

// Returns a refusal's status, and then its code if it's a conflict, or else its field.
pub fn refusal(reply: Reply) -> Text {
  name = if reply.status() == 409 { "code" } else { "field" }
  "{reply.status()} {reply.text_at(name)}"
}

pub fn ids_listed(client: TestClient, query: Str) -> List<Int> {
  listed = client.get("/requests?{query}")
  List.filled_by(listed.int_at("items.size"), index => listed.int_at("items.{index}.id"))
}

// Each has its language, and when it was sent.
pub fn replies_to(id: Int) -> List<(Text, Moment)> {
  listed = officer().get("/requests/{id}/replies")
  List.filled_by(listed.int_at("items.size"), index => {
    (listed.text_at("items.{index}.language"), model.at(listed.text_at("items.{index}.sent_at")))
  })
}

// Has each account, with the hash of its token.
pub const all_accounts: Sql = "select account::text from account order by id"

// Has the requests of each matter that has several.
pub const all_matters: Sql =
  "select string_agg(request_id::text, ' ' order by request_id) from joined group by matter_id"

// Sends a statement straight to the database, as another program might.
pub fn is_refused(statement: Sql) -> Bool {
  with db.Pool = db.new_pool(), db.Db = test_db.of_scene() {
    _ = db.execute(db.unchecked(copy statement)) catch e {
      // These codes are a broken rule's and a truncate's. Any other means a slip in the statement.
      expect e.code.starts_with("23") or e.code == "55000"
      return true
    }
  }

  false
}
