// What each department can reach, and what it can tell about the others.
import server/access_test { Customer }
import server/scenarios { TestClient, anonymous }
import server/test_db
import server/two_worlds
import ./helpers {
  Desk, add_desk, add_officer, admin, all_accounts, email_target, officer, opening, phone_target,
  set_target, set_up_two_desks_and_targets, settle, with_server, withdraw,
}

with scenarios

test "a department logs and sees only its own requests, and an officer sees them all" {
  with_server(() => {
    (tai, treth) = (add_desk("Tai"), add_desk("Treth"))
    id = tai.post_request("A1").int_at("id")
    _ = treth.post_request("B1")
    expect treth.clerk.get("/requests/{id}").status() == 404
    expect treth.clerk.get("/requests?department_id={tai.department_id}").int_at("items.size") == 0
    expect officer().get("/requests").int_at("items.size") == 2
    expect officer().get("/requests?department_id={tai.department_id}").int_at("items.size") == 1

    expect Desk { ..copy tai, clerk: treth.clerk }.post_request("A2").text_at("field")
      == "service_id"
    expect Desk { ..copy tai, clerk: officer() }.post_request("A2").status() == 403
  })
}

fn set_up_department(name: Str) -> Customer {
  desk = add_desk(name)
  ids = ["{name} 1", "{name} 2"].map(reference => desk.post_request(reference).int_at("id"))
  for id in ids {
    for language in ["english", "welsh"] { _ = desk.post_reply(id, language, opening + 1h) }
  }

  expect settle(desk.clerk, ids[1], ids[0]).status() == 201
  _ = withdraw(officer(), desk.post_request("{name} 3").int_at("id"))
  next = desk.clerk.get("/requests?limit=1").text_at("next")
  for path in ["/departments", "/services"] {
    expect desk.clerk.get("{path}?after={next}").status() == 200
  }

  (_, own_officer) = add_officer(name)
  for body in [email_target, phone_target] { set_target(body) }
  Customer {
    people: [desk.clerk],
    staff: [admin(), own_officer],
    never_changes: [([desk.clerk, own_officer], all_accounts)],
    staff_only: [
      "/accounts/*", "/report", "POST /departments", "POST /services", "POST /targets",
      "/requests/:id/withdrawal",
    ],
  }
}

// This finds each route by itself. It fails if one department can see or change another's data, or
// if anyone but the admin can add an account or change one, its token included.
test "each route keeps departments apart, and lets only the admin change an account" {
  set_time_limit(5m)
  access_test.run(
    with_server,
    set_up_department,
    [:shared("GET /departments"), :shared("GET /services"), :shared("GET /targets")],
    read_rows: test_db.rows,
  )
}

// ## What another department can tell

const searches: List<Text> = [
  "/requests?limit=1", "/requests?is_waiting=true&limit=1", "/requests?is_withdrawn=true",
  "/requests?language=english", "/requests?channel=phone", "/requests?reference=secret",
  "/requests?is_late=true&limit=1",
]

fn outsiders_to_tai() -> (Desk, List<TestClient>) {
  (tai, treth) = set_up_two_desks_and_targets()
  _ = treth.post_request("B1")
  (tai, [treth.clerk, anonymous()])
}

// Request 1 is Treth's, and 2 is the one that Tai keeps secret.
fn try_settling(outsiders: [TestClient]) {
  for outsider in outsiders {
    for (id, with_id) in [(1, 2), (2, 1)] { _ = settle(outsider, id, with_id) }
  }
}

// Ids come from one counter, so the id that POST /requests gives a department does tell it how many
// requests the others have logged between them. README.md says so.
test "nothing that a department reads shows that another has logged a request" {
  set_time_limit(5m)
  two_worlds.run(
    with_server,
    worlds => {
      (tai, outsiders) = outsiders_to_tai()
      _ = worlds.secretly(owner: tai.clerk, outsiders: outsiders, () => tai.post_request("secret"))
      try_settling(outsiders)
      worlds.also_get(searches)
    },
    except: ["POST /requests"],
  )
}

test "nothing that a department reads or sends shows what another's request was" {
  set_time_limit(5m)
  two_worlds.run(with_server, worlds => {
    (tai, outsiders) = outsiders_to_tai()
    id = worlds
      .secretly_either(
        owner: tai.clerk,
        outsiders: outsiders,
        () => tai.post_request("secret", "english", "phone", opening + 24h),
        () => tai.post_request("other"),
      )
      .int_at("id")
    _ = Desk { ..copy tai, clerk: outsiders[0] }.post_reply(id, "welsh", opening + 1h)
    try_settling(outsiders)
    worlds.also_get(searches)
  })
}

test "nothing shows a department that another's request was answered or withdrawn" {
  set_time_limit(5m)
  is_answered = each(true, false)
  two_worlds.run(with_server, worlds => {
    (tai, outsiders) = outsiders_to_tai()
    id = tai.post_request("secret").int_at("id")
    _ = worlds.secretly(owner: tai.clerk, outsiders: outsiders, () => {
      if is_answered { tai.post_reply(id, "welsh", opening + 1h) } else { withdraw(officer(), id) }
    })

    try_settling(outsiders)
    worlds.also_get(searches)
  })
}
