// These tests run the real server beside an empty database, on a simulated network and clock.
import json
import random
import sql
import tasks
import server/scenarios { Reply, anonymous, kill, start, wait }
import server/test_db
import ./late_model { Target, rates }
import ./model { Question }
import ./scenes/drawn { log_random_case, repeat_days, set_random_target, set_up_five_services }
import ./scenes/helpers {
  Desk, add_desk, add_officer, all_matters, email_target, ids_listed, is_refused, november, officer,
  opening, phone_target, post_service, refusal, replies_to, set_target,
  set_up_two_desks_and_targets, settle, with_server, withdraw,
}

with scenarios

// ## Targets

test "only an officer sets a target, in their own name, and anyone who's signed in lists them" {
  with_server(() => {
    tai = add_desk("Tai")
    first = officer().post("/targets", email_target)
    expect first.status() == 201
    for (field, value) in [
      ("id", "1"),
      ("channel", `"email"`),
      ("from", `"2026-10-01"`),
      ("service_id", "null"),
      ("seconds", "null"),
      ("working_days", "2"),
      ("set_by", "1"),
    ] {
      expect first.json_at(field) == value
    }

    expect 0s <= Clock.now() - model.at(first.text_at("set_at")) < 1s
    (account_id, nia) = add_officer("Nia")
    expect nia.post("/targets", phone_target).int_at("set_by") == account_id
    expect tai.clerk.post("/targets", email_target).status() == 403

    expect anonymous().get("/targets").status() == 401
    expect tai.clerk.get("/targets").int_at("items.size") == 2
    page = tai.clerk.get("/targets?limit=1")
    expect page.json_at("items") == "[{first.body}]"
    expect tai.clerk.get("/targets?after={page.text_at("next")}").int_at("items.0.seconds") == 600
  })
}

test "a target needs a channel, a day from 2000 on, and exactly one limit that's in range" {
  with_server(() => {
    _ = add_desk("Tai")
    for body in [
      `{"channel":"email","from":"2026-10-01","working_days":2,"seconds":600}`,
      `{"channel":"email","from":"2026-10-01"}`,
      `{"channel":"email","from":"2026-10-01","working_days":null,"seconds":null}`,
      `{"channel":"email","from":"2026-10-01","working_days":0}`,
      `{"channel":"email","from":"2026-10-01","working_days":251}`,
      `{"channel":"email","from":"2026-10-01","working_days":1.5}`,
      `{"channel":"email","from":"2026-10-01","seconds":0}`,
      `{"channel":"email","from":"2026-10-01","seconds":31536001}`,
      `{"channel":"email","from":"2026-10-01","working_days":2,"service_id":99}`,
      `{"channel":"email","from":"2026-10-01","working_days":2,"service":1}`,
      `{"channel":"email","from":"1999-12-31","working_days":2}`,
      `{"channel":"email","from":"2026-02-29","working_days":2}`,
      `{"channel":"email","from":"2026-10-01T00:00:00Z","working_days":2}`,
      `{"channel":"email","working_days":2}`,
      `{"channel":"pigeon","from":"2026-10-01","working_days":2}`,
      `{"from":"2026-10-01","working_days":2}`,
    ] {
      expect officer().post("/targets", body).status() == 400
    }

    expect officer().get("/targets").int_at("items.size") == 0
    set_target(`{"channel":"web","from":"2000-01-01","seconds":1,"service_id":1}`)
    set_target(`{"channel":"web","from":"9999-12-31","seconds":31536000}`)
    set_target(`{"channel":"web","from":"2026-10-01","working_days":1,"seconds":null}`)
    set_target(`{"channel":"web","from":"2026-10-01","working_days":250,"service_id":null}`)
  })
}

test "a target that's retried under one key is set once" {
  with_server(() => {
    client = officer().with_header("idempotency-key", "k")
    _ = simulate(only: [:lost_reply], () => client.post("/targets", email_target))
    expect client.post("/targets", email_target).status() == 201
    expect officer().get("/targets").int_at("items.size") == 1
  })
}

test "the database itself refuses to change or remove a target" {
  with_server(() => {
    set_target(email_target)
    expect is_refused("update target set working_days = 3")
    expect is_refused("delete from target")
    expect is_refused("truncate target")
  })
}

// ## Due times

fn Desk.due_times(self) -> List<Moment?> {
  listed = @clerk.get("/requests")
  List.filled_by(listed.int_at("items.size"), index => {
    json.decode<Moment?>(listed.json_at("items.{index}.due_at"))
  })
}

fn Desk.log_four_emails(self) {
  for text in [
    "2026-10-22T09:00:00Z",  // the Thursday before the clocks change
    "2026-10-07T23:30:00Z",  // already Thursday in the UK
    "2026-10-10T12:00:00Z",  // a Saturday
    "2026-09-30T22:59:59Z",  // the last second before the target begins
  ] {
    expect @post_request(text, at: model.at(text)).status() == 201
  }
}

test "working days end at a UK midnight, and skip weekends" {
  with_server(() => {
    (tai, _) = set_up_two_desks_and_targets()
    tai.log_four_emails()
    expect tai.due_times() == [
      model.at("2026-10-27T00:00:00Z"),
      model.at("2026-10-12T23:00:00Z"),
      model.at("2026-10-13T23:00:00Z"),
      none,
    ]
    expect ids_listed(tai.clerk, "is_late=true") == [1, 2, 3]
    expect tai.clerk.get("/requests/4").json_at("is_late") == "false"
  })
}

test "a service's own target is preferred, then the latest day, then the highest id" {
  with_server(() => {
    (tai, _) = set_up_two_desks_and_targets()
    tai.log_four_emails()
    var expected = tai.due_times()
    set_target(`{"channel":"email","from":"2026-10-15","service_id":1,"working_days":5}`)
    set_target(`{"channel":"email","from":"2026-10-20","working_days":1}`)
    expected[0] = model.at("2026-10-30T00:00:00Z")
    expect tai.due_times() == expected

    set_target(`{"channel":"email","from":"2026-10-15","service_id":1,"seconds":3600}`)
    expected[0] = model.at("2026-10-22T10:00:00Z")
    expect tai.due_times() == expected
    expect tai.clerk.get("/targets").int_at("items.size") == 5
  })
}

test "a request is late unless a reply in its language came by its due time, or it's withdrawn" {
  with_server(() => {
    (tai, treth) = set_up_two_desks_and_targets()
    received_at = november(2)
    for reference in ["A", "B", "C"] {
      expect tai.post_request(reference, "welsh", "phone", received_at).text_at("due_at")
        == "2026-11-02T09:10:00.000Z"
    }

    for (id, language, after, is_late) in [
      (1, "bilingual", 600s, false),
      (2, "english", 60s, true),
      (2, "welsh", 601s, true),
      (3, "english", 60s, true),
    ] {
      expect tai.post_reply(id, language, received_at + after).json_at("is_late") == "{is_late}"
    }

    expect ids_listed(tai.clerk, "channel=phone&is_late=true") == [2, 3]
    expect ids_listed(tai.clerk, "channel=phone&is_late=true&is_waiting=true") == [3]
    expect ids_listed(treth.clerk, "channel=phone&is_late=true").is_empty()
    expect refusal(tai.clerk.get("/requests?is_late=")) == "400 is_late"

    withdrawn = withdraw(officer(), 3)
    expect withdrawn.json_at("due_at") == "null" and withdrawn.json_at("is_late") == "false"
  })
}

test "a waiting request turns late when its due time passes, or its reply is dated after that" {
  with_server(() => {
    (tai, _) = set_up_two_desks_and_targets()
    received_at = Clock.now() - 599s
    for reference in ["A", "B"] {
      _ = tai.post_request(reference, "welsh", "phone", received_at)
    }

    _ = tai.post_reply(2, "welsh", received_at + 601s)
    expect ids_listed(tai.clerk, "is_late=true") == [2]
    wait(2s)
    expect ids_listed(tai.clerk, "is_late=true") == [1, 2]
  })
}

test "of targets that are set while requests are being logged, the highest id holds for them all" {
  with_server(() => {
    tai = add_desk("Tai")
    _ = simulate(only: [], () => tasks.map_index(3, task => {
      set_target("\{\"channel\":\"email\",\"from\":\"2026-10-01\",\"seconds\":{task + 1}}")
      expect tai.post_request("A{task}").status() == 201
    }))

    seconds = tai.clerk.get("/targets").int_at("items.2.seconds")
    expect tai.due_times() == [some(opening + 1s * seconds); 3]
  })
}

// ## The report

test "the report compares like with like, and accounts for every request" {
  with_server(() => {
    tai = add_desk("Tai")
    for after in [110s, 130s] { _ = tai.log("welsh", "letter", opening, after) }
    _ = tai.log("english", "letter", opening, 100s, times: 6)
    _ = tai.log("welsh", "phone", opening, 14s, times: 6)
    for after in [8s, 12s] { _ = tai.log("english", "phone", opening, after) }
    _ = tai.log("english", "web", opening, 1010s)
    _ = withdraw(officer(), tai.post_request("mistake", "welsh", "phone").int_at("id"))

    shown = officer().get("/report?min_requests=2")
    expect shown.json_at("requests")
      == `{"logged":18,"compared":16,"excluded":{"total":2,"too_few_in_category":1,"withdrawn":1}}`
    expect shown.json_at("raw") == `{"welsh_seconds":41,"english_seconds":181,"gap_seconds":-140}`
    expect shown.json_at("adjusted") == `{"welsh_seconds":67,"english_seconds":55,"gap_seconds":12}`
    expect shown.int_at("categories.0.weight") == 8 and shown.int_at("categories.2.weight") == 0
    expect shown.text_at("categories.2.channel") == "web"
    expect shown.json_at("categories.2.welsh")
      == `{"requests":0,"still_waiting":0,"mean_seconds":null}`
    expect shown.json_at("categories.0.english")
      == `{"requests":6,"still_waiting":0,"mean_seconds":100}`
    expect shown.int_at("categories.0.withdrawn") == 0
    expect shown.int_at("categories.1.withdrawn") == 1

    // A council's only department has the council's figures.
    for field in ["requests", "raw", "adjusted"] {
      expect shown.json_at("departments.0.{field}") == shown.json_at(field)
    }

    usual = officer().get("/report")
    expect usual.int_at("min_requests") == 10 and usual.json_at("adjusted") == "null"
    expect usual.int_at("requests.excluded.total") == 18
  })
}

test "quick replies in English don't hide that Welsh speakers are still waiting" {
  with_server(() => {
    tai = add_desk("Tai")
    _ = tai.log("english", "email", opening, 1h, times: 2)
    for reference in ["A1", "A2"] {
      _ = tai.post_reply(tai.post_request(reference).int_at("id"), "english", opening + 1m)
    }

    shown = officer().get("/report?min_requests=2")
    as_of = model.at(shown.text_at("as_of"))
    expect shown.int_at("categories.0.welsh.still_waiting") == 2
    expect shown.int_at("adjusted.gap_seconds") == (as_of - opening - 1h).seconds()
  })
}

test "each language's own unanswered requests are shown as still waiting, unless withdrawn" {
  with_server(() => {
    tai = add_desk("Tai")
    for (language, unanswered) in [("welsh", 1), ("english", 2)] {
      _ = tai.log(language, "email", opening, 1h, times: 3)
      _ = tai.log(language, "email", opening, none, times: unanswered)
      _ = withdraw(officer(), tai.post_request("mistake", language).int_at("id"))
    }

    shown = officer().get("/report")
    expect shown.int_at("categories.0.welsh.still_waiting") == 1
    expect shown.int_at("categories.0.english.still_waiting") == 2
    expect shown.int_at("categories.0.withdrawn") == 2
  })
}

test "a period has whole days in UK time, in summer as in winter" {
  with_server(() => {
    tai = add_desk("Tai")
    for text in [
      "2026-06-30T22:59:59Z", "2026-06-30T23:00:00Z", "2026-12-31T23:59:59Z",
      "2027-01-01T00:00:00Z",
    ] {
      _ = tai.post_request(text, at: model.at(text))
    }

    for (query, logged) in [
      ("from=2026-07-01&to=2026-12-31", 2),
      ("from=2026-06-30&to=2026-06-30", 1),
      ("from=2026-07-01", 3),
      ("to=2026-12-31", 3),
      ("from=0001-01-01&to=9999-12-31", 4),
      ("from=2027-01-02", 0),
    ] {
      expect officer().get("/report?{query}").int_at("requests.logged") == logged
    }
  })
}

test "only an officer sees the report, and it needs a real period and minimum" {
  with_server(() => {
    expect add_desk("Tai").clerk.get("/report").status() == 403
    expect anonymous().get("/report").status() == 401
    expect officer().get("/report").json_at("raw") == "null"
    for query in ["from=2027-01-02&to=2027-01-01", "to=0000-01-01", "from=soon", "min_requests=1"] {
      expect officer().get("/report?{query}").status() == 400
    }
  })
}

test "the report ranks the departments by what they add to the adjusted gap" {
  with_server(() => {
    for (name, welsh_wait) in [("Tai", 20s), ("Treth", 100s)] {
      desk = add_desk(name)
      _ = desk.log("welsh", "email", opening, welsh_wait, times: 2)
      _ = desk.log("english", "email", opening, 40s, times: 2)
    }

    _ = add_desk("Parciau").log("welsh", "email", opening, 1h)
    shown = officer().get("/report?min_requests=2")
    expect shown.int_at("adjusted.gap_seconds") == 20
    for index, (name, seconds) in [("Treth", 30), ("Parciau", 0), ("Tai", -10)] {
      expect shown.text_at("departments.{index}.name") == name
      expect shown.int_at("departments.{index}.contribution_seconds") == seconds
    }

    expect shown.int_at("departments.0.adjusted.gap_seconds") == 60
    expect shown.json_at("departments.1.adjusted") == "null"
    expect shown.int_at("departments.1.requests.excluded.total") == 1
  })
}

test "the report says whether the adjusted gap is more than chance" {
  with_server(() => {
    tai = add_desk("Tai")
    for after in [3000s, 4000s, 5000s, 6000s, 7000s] {
      _ = tai.log("welsh", "email", opening, after)
    }

    for after in [0s, 1000s, 2000s, 3000s, 4000s] {
      _ = tai.log("english", "email", opening, after)
    }

    expect officer().get("/report?min_requests=5").json_at("finding")
      == `{"verdict":"welsh_speakers_wait_longer","margin_seconds":2306}`
    expect officer().get("/report?min_requests=6").json_at("finding")
      == `{"verdict":"too_few_requests","margin_seconds":null}`
  })
}

// The standard error is 70.7 s, with 4 degrees of freedom. If both languages were given the varied
// one's spread, the margin would be 231 s, and the gap wouldn't be clear.
test "the margin comes from how each language's own waits vary" {
  (varied, steady) = each(("welsh", "english"), ("english", "welsh"))
  with_server(() => {
    tai = add_desk("Tai")
    for after in [300s, 400s, 500s, 600s, 700s] { _ = tai.log(varied, "email", opening, after) }
    _ = tai.log(steady, "email", opening, 300s, times: 5)
    shown = officer().get("/report?min_requests=5")
    expect shown.int_at("finding.margin_seconds") == 197
    expect shown.text_at("finding.verdict") == "{varied}_speakers_wait_longer"
  })
}

// ## Lateness

// An email that waits this long misses `email_target`.
const a_week = 24h * 7

// Welsh is late more often in each department, but mostly goes to the one that's seldom late.
fn set_up_hidden_gap_in_lateness() -> Desk {
  (tai, treth) = set_up_two_desks_and_targets()
  _ = tai.log("welsh", "email", november(2), a_week, times: 6)
  _ = tai.log("welsh", "email", november(2), 1h, times: 24)
  _ = tai.log("english", "email", november(2), a_week)
  _ = tai.log("english", "email", november(2), 1h, times: 9)
  _ = treth.log("welsh", "email", november(2), a_week, times: 7)
  _ = treth.log("welsh", "email", november(2), 1h, times: 3)
  _ = treth.log("english", "email", november(2), a_week, times: 30)
  _ = treth.log("english", "email", november(2), 1h, times: 20)
  tai
}

test "lateness is compared like with like, and its gap is shared among the departments" {
  with_server(() => {
    _ = set_up_hidden_gap_in_lateness()
    shown = officer().get("/report")
    expect shown.json_at("lateness.raw") == rates(3250, 5167, -1917)
    expect shown.json_at("lateness.adjusted") == rates(5000, 4000, 1000)
    expect shown.text_at("lateness.finding.verdict") == "no_clear_gap"
    expect shown.int_at("lateness.categories.0.weight") == 40
    expect shown.int_at("lateness.categories.1.weight") == 60
    expect shown.json_at("lateness.categories.0.welsh")
      == `{"due":30,"late":6,"late_per_10000":2000}`
    for index, (name, part) in [("Treth", 600), ("Tai", 400)] {
      expect shown.text_at("lateness.departments.{index}.name") == name
      expect shown.int_at("lateness.departments.{index}.contribution_per_10000") == part
    }

    expect shown.int_at("lateness.departments.0.requests.compared") == 60
    expect shown.json_at("lateness.departments.0.adjusted") == rates(7000, 6000, 1000)
  })
}

test "lateness judges only requests that are due, and says why each other is excluded" {
  with_server(() => {
    tai = set_up_hidden_gap_in_lateness()
    at = november(2)
    _ = tai.log("welsh", "letter", at, 1h)
    _ = withdraw(officer(), tai.log("welsh", "letter", at, 1h))
    _ = tai.log("welsh", "phone", at, none)
    _ = tai.log("welsh", "email", Clock.now(), 0s)

    shown = officer().get("/report")
    expect shown.int_at("lateness.requests.logged") == 104
    expect shown.int_at("lateness.requests.compared") == 100
    expect shown.json_at("lateness.requests.excluded")
      == `{"total":4,"withdrawn":1,"no_target":1,"not_yet_due":1,"too_few_in_category":1}`
    expect shown.json_at("lateness.raw") == rates(3415, 5167, -1752)
    expect shown.json_at("lateness.adjusted") == rates(5000, 4000, 1000)
    expect shown.json_at("lateness.categories.1.welsh")
      == `{"due":0,"late":0,"late_per_10000":null}`
    expect shown.int_at("requests.compared") == 101

    stricter = officer().get("/report?min_requests=11")
    expect stricter.int_at("lateness.requests.excluded.too_few_in_category") == 101
    expect stricter.json_at("lateness.adjusted") == "null"
    expect stricter.json_at("lateness.finding")
      == `{"verdict":"too_few_requests","margin_per_10000":null}`
  })
}

test "a request whose reply is already dated late isn't counted until it's due" {
  with_server(() => {
    (tai, _) = set_up_two_desks_and_targets()
    _ = tai.log("welsh", "phone", Clock.now() - 599s, 601s)
    expect officer().get("/report").json_at("lateness.categories.0.welsh")
      == `{"due":0,"late":0,"late_per_10000":null}`
    wait(2s)
    expect officer().get("/report").json_at("lateness.categories.0.welsh")
      == `{"due":1,"late":1,"late_per_10000":10000}`
  })
}

test "a request that's never answered counts once, however much time passes" {
  with_server(() => {
    tai = set_up_hidden_gap_in_lateness()
    at = model.at("2026-12-01T09:00:00Z")
    _ = tai.log("welsh", "email", at, a_week, times: 30)
    _ = tai.log("welsh", "email", at, 1h, times: 10)
    _ = tai.log("english", "email", at, 1h, times: 39)
    _ = tai.log("english", "email", at, none)

    path = "/report?from=2026-12-01&to=2026-12-01"
    shown = officer().get(path)
    expect shown.json_at("lateness.adjusted") == rates(7500, 250, 7250)
    expect shown.text_at("lateness.finding.verdict") == "welsh_late_more_often"

    scenarios.move_clock(24h * 1000)
    later = officer().get(path)
    expect later.json_at("lateness") == shown.json_at("lateness")
    expect later.json_at("adjusted") != shown.json_at("adjusted")
  })
}

// Chance alone splits four requests this cleanly one time in eight.
test "two late requests in one language and none in the other aren't a clear gap" {
  with_server(() => {
    tai = set_up_hidden_gap_in_lateness()
    at = model.at("2026-12-02T09:00:00Z")
    _ = tai.log("welsh", "email", at, a_week, times: 2)
    _ = tai.log("english", "email", at, 1h, times: 2)
    shown = officer().get("/report?from=2026-12-02&to=2026-12-02&min_requests=2")
    expect shown.int_at("lateness.adjusted.gap_per_10000") == 10_000
    expect shown.text_at("lateness.finding.verdict") == "no_clear_gap"
  })
}

test "a change of target makes no gap in lateness when everyone waits the same" {
  set_time_limit(120s)
  with_server(() => {
    tai = add_desk("Tai")
    set_target(`{"channel":"email","from":"2026-10-01","working_days":10}`)
    set_target(`{"channel":"email","from":"2026-11-01","working_days":2}`)
    for (day, welsh) in [("2026-10-05", 10), ("2026-11-02", 40)] {
      at = model.at("{day}T09:00:00Z")
      _ = tai.log("welsh", "email", at, 72h, times: welsh)
      _ = tai.log("english", "email", at, 72h, times: 100 - welsh)
    }

    shown = officer().get("/report")
    expect shown.int_at("lateness.raw.gap_per_10000") == 4000
    expect shown.int_at("lateness.adjusted.gap_per_10000") == 0
    expect shown.text_at("lateness.finding.verdict") == "no_clear_gap"
    expect shown.int_at("lateness.categories.size") == 2
    for index, days in [2, 10] {
      expect shown.int_at("lateness.categories.{index}.weight") == 100
      expect shown.int_at("lateness.categories.{index}.target_working_days") == days
      expect shown.json_at("lateness.categories.{index}.target_seconds") == "null"
    }

    expect shown.int_at("categories.size") == 1 and shown.int_at("categories.0.weight") == 200

    stricter = officer().get("/report?min_requests=11")
    expect stricter.int_at("lateness.requests.compared") == 100
    expect stricter.int_at("lateness.requests.excluded.too_few_in_category") == 100

    set_target(`{"channel":"email","from":"2026-11-16","service_id":1,"working_days":2}`)
    _ = tai.log("welsh", "email", november(16), 72h)
    later = officer().get("/report")
    expect later.int_at("lateness.categories.size") == 2
    expect later.int_at("lateness.categories.0.weight") == 101
  })
}

// ## Repeat requests

fn shown_with_replies(id: Int) -> (Text, Text) {
  (officer().get("/requests/{id}").body, officer().get("/requests/{id}/replies").body)
}

const whole_log: Sql = """
  select request::text from request union select reply::text from reply
  union select joined::text from joined order by 1
  """

// Request 1 is a Welsh email of Tai's, received on the 2nd and answered on the 5th.
fn set_up_answered_email() -> (Desk, Desk) {
  (tai, treth) = set_up_two_desks_and_targets()
  expect tai.log("welsh", "email", november(2), 72h) == 1
  (tai, treth)
}

test "a repeat is settled at the other request's answer, and keeps its own times in the report" {
  with_server(() => {
    (tai, _) = set_up_answered_email()
    lettings = post_service(officer(), tai.department_id, "Lettings").int_at("id")
    _ = tai.log("welsh", "phone", november(4), none)
    _ = Desk { ..copy tai, service_id: lettings }.log("welsh", "email", november(4, 10), none)
    first = shown_with_replies(1)

    second = settle(tai.clerk, 2, 1)
    expect second.status() == 201 and second.int_at("id") == 2
    expect model.at(second.text_at("answered_at")) == november(5)
    expect second.int_at("wait_seconds") == 86_400 and second.json_at("is_late") == "true"
    expect replies_to(2) == [("welsh", november(5))]
    expect tai.clerk.get("/requests/2/replies").int_at("items.0.id")
      != tai.clerk.get("/requests/1/replies").int_at("items.0.id")
    expect shown_with_replies(1) == first
    expect replies_to(1).size == 1
      and tai.clerk.get("/requests/1").int_at("wait_seconds") == 259_200

    third = settle(tai.clerk, 3, 2)
    expect third.int_at("wait_seconds") == 82_800 and third.json_at("is_late") == "false"
    expect model.at(third.text_at("due_at")) == november(7, 0)
    expect ids_listed(tai.clerk, "is_waiting=true").is_empty()

    shown = officer().get("/report")
    expect shown.int_at("requests.logged") == 3
    expect shown.text_at("categories.1.channel") == "phone"
    expect shown.json_at("categories.1.welsh")
      == `{"requests":1,"still_waiting":0,"mean_seconds":86400}`
    expect shown.json_at("lateness.categories.1.welsh")
      == `{"due":1,"late":1,"late_per_10000":10000}`
  })
}

test "settling takes the first reply that stopped the other clock, and later changes leave it alone" {
  with_server(() => {
    tai = add_desk("Tai")
    answered = tai.log("english", "letter", november(9), none)
    repeat = tai.log("english", "letter", november(8), none)
    for (language, day) in [("english", 12), ("bilingual", 11), ("english", 11)] {
      expect tai.post_reply(answered, language, november(day)).status() == 201
    }

    expect settle(tai.clerk, repeat, answered).int_at("wait_seconds") == 259_200
    expect replies_to(repeat) == [("bilingual", november(11))]

    settled = shown_with_replies(repeat)
    expect tai.post_reply(answered, "english", november(10)).status() == 201
    expect withdraw(officer(), answered).status() == 200
    expect shown_with_replies(repeat) == settled
  })
}

test "settling passes over a reply that didn't stop the other clock, even one that ties" {
  with_server(() => {
    tai = add_desk("Tai")
    _ = tai.log("welsh", "letter", november(2), none, times: 2)
    for (language, day) in [("english", 3), ("english", 4), ("welsh", 4)] {
      expect tai.post_reply(1, language, november(day)).status() == 201
    }

    expect settle(tai.clerk, 2, 1).int_at("wait_seconds") == 172_800
    expect replies_to(2) == [("welsh", november(4))]
  })
}

test "settling moves a stopped clock back, but never on" {
  (own_wait, seconds) = each((1h, 3600), (72h, 172_800))
  with_server(() => {
    (tai, _) = set_up_answered_email()
    id = tai.log("welsh", "letter", november(3), own_wait)
    settled = settle(tai.clerk, id, 1)
    expect settled.status() == 201 and settled.int_at("wait_seconds") == seconds
    expect replies_to(id).size == 2
  })
}

test "an answer in the wrong language for a repeat is added, but leaves its clock running" {
  (asked_for, other) = each(("welsh", "english"), ("english", "welsh"))
  with_server(() => {
    tai = add_desk("Tai")
    answered = tai.log(other, "letter", november(2), 72h)
    repeat = tai.log(asked_for, "letter", november(3), none)

    // It ties, and has the higher id.
    expect tai.post_reply(answered, "bilingual", november(5)).status() == 201
    settled = settle(tai.clerk, repeat, answered)
    expect settled.status() == 201 and settled.json_at("answered_at") == "null"
    expect replies_to(repeat) == [(copy other, november(5))]
    expect ids_listed(tai.clerk, "is_waiting=true") == [repeat]

    expect tai.post_reply(answered, "bilingual", november(4)).status() == 201
    expect settle(tai.clerk, repeat, answered).int_at("wait_seconds") == 86_400
  })
}

test "a request isn't settled with an answer from before it was received" {
  with_server(() => {
    (tai, _) = set_up_answered_email()
    at_once = tai.log("welsh", "letter", november(5), none)
    expect settle(tai.clerk, at_once, 1).int_at("wait_seconds") == 0
    for after in [1ms, 1s] {
      id = tai.log("welsh", "letter", november(5) + after, none)
      expect refusal(settle(tai.clerk, id, 1)) == "400 request_id"
      expect ids_listed(tai.clerk, "is_waiting=true").has(id) and replies_to(id).is_empty()
    }
  })
}

test "settling is refused for the first reason that fits, and then changes nothing" {
  with_server(() => {
    (tai, treth) = set_up_answered_email()
    settled = tai.log("welsh", "phone", november(4), none)
    expect settle(tai.clerk, settled, 1).status() == 201
    unanswered = tai.log("welsh", "letter", november(6), none)
    expect tai.post_reply(unanswered, "english", november(7)).status() == 201
    withdrawn = tai.log("welsh", "letter", november(2), 72h)
    withdrawn_unanswered = tai.log("welsh", "letter", november(2), none)
    for id in [withdrawn, withdrawn_unanswered] { expect withdraw(officer(), id).status() == 200 }
    log_before = test_db.rows(whole_log)

    expect settle(officer(), settled, 1).status() == 403
    expect officer().post("/requests/999/answered_with", "\{}").status() == 403
    for body in [
      "",
      "\{",
      "\{}",
      `{"request_id":null}`,
      `{"request_id":"1"}`,
      `{"request_id":1.5}`,
    ] {
      for id in [unanswered, withdrawn, 999] {
        expect tai.clerk.post("/requests/{id}/answered_with", body).status() == 400
      }
    }

    for with_id in [1, settled, unanswered, withdrawn, 999] {
      expect settle(tai.clerk, 999, with_id).status() == 404
      expect settle(treth.clerk, settled, with_id).status() == 404
      expect refusal(settle(tai.clerk, withdrawn, with_id)) == "409 withdrawn"
    }

    for id in [settled, unanswered] {
      for with_id in [id, 999, 0, Int.min_value(), Int.max_value()] {
        expect refusal(settle(tai.clerk, id, with_id)) == "400 request_id"
      }

      for with_id in [withdrawn, withdrawn_unanswered] {
        expect refusal(settle(tai.clerk, id, with_id)) == "409 withdrawn"
      }
    }

    expect refusal(settle(tai.clerk, settled, unanswered)) == "409 not_answered"
    expect test_db.rows(whole_log) == log_before
  })
}

test "another department's request is refused just as an unknown one is, whatever its state" {
  with_server(() => {
    (tai, treth) = set_up_answered_email()
    unanswered = tai.log("welsh", "letter", november(2), none)
    withdrawn = withdraw(officer(), tai.log("welsh", "letter", november(2), 1h)).int_at("id")
    id = treth.log("welsh", "letter", november(2), none)
    unknown = settle(treth.clerk, id, 999)
    for with_id in [1, unanswered, withdrawn] {
      refused = settle(treth.clerk, id, with_id)
      expect refusal(refused) == "400 request_id" and refused.body == unknown.body
    }

    expect replies_to(id).is_empty()
  })
}

test "settling again adds another reply, unless it's a retry under the same key" {
  with_server(() => {
    (tai, _) = set_up_answered_email()
    id = tai.log("welsh", "letter", november(3), none)
    keyed = tai.clerk.with_header("idempotency-key", "k")
    first = settle(keyed, id, 1)
    again = settle(keyed, id, 1)
    expect first.int_at("wait_seconds") == 172_800
    expect again.status() == 201 and again.body == first.body and replies_to(id).size == 1
    expect settle(tai.clerk, id, 1).int_at("wait_seconds") == 172_800 and replies_to(id).size == 2
  })
}

test "whatever fails, a settled clock and its reply are saved together, and a retry adds one" {
  set_time_limit(120s)
  with_server(() => {
    (tai, _) = set_up_answered_email()
    id = tai.log("welsh", "letter", november(3), none)
    answered = shown_with_replies(1)
    keyed = tai.clerk.with_header("idempotency-key", "k")
    first = simulate(() => settle(keyed, id, 1))

    is_saved = replies_to(id).size == 1
    expect is_saved == ids_listed(tai.clerk, "is_waiting=true").is_empty()
    expect is_saved != test_db.rows(all_matters).is_empty()
    if first.end is :status(201) { expect is_saved }

    expect settle(keyed, id, 1).int_at("wait_seconds") == 172_800
    expect replies_to(id).size == 1 and shown_with_replies(1) == answered
  })
}

test "two requests that are settled with each other at once both end at the earlier answer" {
  set_time_limit(120s)
  with_server(() => {
    (tai, _) = set_up_answered_email()
    _ = tai.log("welsh", "letter", november(2), 24h)
    statuses = simulate(only: [], () => tasks.map_index(2, task => {
      settle(tai.clerk, 1 + task, 2 - task).status()
    }))

    expect statuses == [201, 201]
    for id in [1, 2] {
      expect tai.clerk.get("/requests/{id}").int_at("wait_seconds") == 86_400
      expect replies_to(id).size == 2
    }
  })
}

test "settling while the other request is answered again and withdrawn goes by one state of it" {
  set_time_limit(120s)
  with_server(() => {
    (tai, _) = set_up_answered_email()
    id = tai.log("welsh", "letter", november(3), none)
    replies = simulate(only: [], () => tasks.map_index(2, task => {
      if task == 0 { return settle(tai.clerk, id, 1) }
      expect tai.post_reply(1, "bilingual", november(4)).status() == 201
      withdraw(officer(), 1)
    }))

    expect replies[1].status() == 200
    if replies[0].status() == 201 {
      [added] = replies_to(id) else panic("one reply was added")
      expect replies_to(1).has(added) and model.at(replies[0].text_at("answered_at")) == added.1
    } else {
      expect refusal(replies[0]) == "409 withdrawn" and replies_to(id).is_empty()
    }
  })
}

// ## Matters

fn verdicts(shown: Reply) -> (Text, Text) {
  (shown.text_at("finding.verdict"), shown.text_at("lateness.finding.verdict"))
}

// Of 20 requests in each language, only request 1 is slow. It's then asked again seven times.
fn report_on_one_slow_matter(is_chained: Bool) -> Reply {
  (tai, _) = set_up_two_desks_and_targets()
  _ = tai.log("welsh", "email", november(2), 24h * 28)
  _ = tai.log("welsh", "email", november(2), 24h, times: 19)
  _ = tai.log("english", "email", november(2), 24h, times: 20)

  first = officer().get("/report")
  expect verdicts(first) == ("no_clear_gap", "no_clear_gap")
  expect first.int_at("finding.margin_seconds") == 244_131

  var with_id = 1
  for day in [3, 4, 5, 6, 9, 10, 11] {
    id = tai.log("welsh", "email", november(day), none)
    expect settle(tai.clerk, id, with_id).status() == 201
    if is_chained { with_id = id }
  }

  officer().get("/report")
}

test "one slow matter isn't a clear gap, however often it's asked again and however it's settled" {
  var findings = Set<(Text, Text)>()
  for is_chained in [false, true] {
    with_server(() => {
      shown = report_on_one_slow_matter(is_chained)
      expect shown.int_at("requests.compared") == 47
      expect shown.int_at("adjusted.gap_seconds") == 582_400
      expect shown.int_at("lateness.adjusted.gap_per_10000") == 2963
      expect verdicts(shown) == ("no_clear_gap", "no_clear_gap")
      findings.add((shown.json_at("finding"), shown.json_at("lateness.finding")))
    })
  }

  expect findings.size == 1
}

fn margins(query: Str) -> (Int, Int) {
  shown = officer().get("/report?min_requests=2&{query}")
  (shown.int_at("finding.margin_seconds"), shown.int_at("lateness.finding.margin_per_10000"))
}

// Makes one matter of these requests, by joining its parts two at a time in any order.
fn Desk.join_at_random(self, edit rng: random.Rng, ids: [Int]) {
  var parts: List<List<Int>> = ids.map(id => [id])
  while parts.size > 1 {
    (a, b) = (parts.swap_remove(rng.below(parts.size)), parts.swap_remove(rng.below(parts.size)))
    expect settle(@clerk, a[rng.below(a.size)], b[rng.below(b.size)]).status() == 201
    parts.push(a + b)
  }
}

// Taken separately, three copies of every request would halve the margins. Each matter also has a
// request that's withdrawn and one from October, which some of its others are joined through.
test "copies of a request are no new evidence once they're joined, in any order or category" {
  set_time_limit(120s)
  channels =
    each(["email", "email", "email"], ["email", "phone", "web"], ["phone", "web", "letter"])
  slow_in_ten = each(0, 3)
  var rng = random.new(slow_in_ten)
  with_server(() => {
    tai = add_desk("Tai")
    for channel in ["email", "phone", "web", "letter"] {
      set_target("\{\"channel\":\"{channel}\",\"from\":\"2026-10-01\",\"seconds\":172800}")
    }

    drawn = List.filled_by(24, index => {
      hours = if rng.below(10) < slow_in_ten { 192 + rng.below(96) } else { 1 + rng.below(40) }
      (if index < 10 { "welsh" } else { "english" }, 1h * hours)
    })

    firsts = drawn.map(((language, after)) => tai.log(language, "email", november(2), after))
    alone = margins("from=2026-11-01")
    for index, (language, after) in drawn {
      copies = channels.map(channel => tai.log(language, channel, november(2), after))
      mistake = tai.log(language, "email", november(2), after)
      earlier = tai.log(language, "email", november(2) - 48h, after + 48h)
      tai.join_at_random(edit rng, [firsts[index], mistake, earlier] + copies)
      expect withdraw(officer(), mistake).status() == 200
    }

    joined = margins("from=2026-11-01")
    for (was, now) in [(alone.0, joined.0), (alone.1, joined.1)] {
      expect was * 3 / 4 <= now <= was * 3 / 2
    }
  })
}

test "matters that are joined at the same time all become one" {
  set_time_limit(120s)
  with_server(() => {
    tai = add_desk("Tai")
    _ = tai.log("welsh", "letter", november(2), 24h, times: 6)
    for (id, with_id) in [(2, 1), (4, 3)] { expect settle(tai.clerk, id, with_id).status() == 201 }
    joins = [(1, 3), (5, 2), (4, 6)]
    statuses = simulate(only: [], () => tasks.map_index(3, task => {
      settle(tai.clerk, joins[task].0, joins[task].1).status()
    }))

    expect statuses == [201, 201, 201]
    expect test_db.rows(all_matters) == [["1 2 3 4 5 6"]]
  })
}

// ## Against a plain model

// The clocks change on 29 March and on 25 October.
const busy_days: List<Text> = ["2026-03-29", "2026-03-30", "2026-10-25", "2026-10-26"]

// Every day of the week, around each change of the clocks.
const changing_weeks: List<Text> =
  List.filled_by(7, i => "2026-03-{25 + i}") + List.filled_by(7, i => "2026-10-{21 + i}")

test "due times agree with a plain model, as more and more targets are set" {
  set_time_limit(120s)
  var rng = random.new(each(0..3))
  with_server(() => {
    desks = set_up_five_services()
    log = List.filled_by(60, index => log_random_case(edit rng, desks, changing_weeks, "A{index}"))
    var so_far = List<Target>()
    for _ in 0..30 {
      so_far.push(set_random_target(edit rng, desks, changing_weeks))
      late_model.expect_requests(officer().get("/requests"), log, so_far, Clock.now())
    }
  })
}

// Each day has its own mix of languages, and so each target does.
test "however the targets change, there's no gap in lateness if everyone waits the same" {
  set_time_limit(120s)
  var rng = random.new(each(0..3))
  with_server(() => {
    desks = [add_desk("Tai")]
    mondays = List.filled_by(4, week => "2026-11-{(2 + 7 * week).zero_pad(2)}")
    for day in mondays {
      for (channel, after) in [("email", 24h * 5), ("phone", 24h * 12)] {
        for language in ["welsh", "english"] {
          at = model.at("{day}T09:00:00Z")
          _ = desks[0].log(language, channel, at, after, times: 2 + rng.below(6))
        }
      }
    }

    set_target(email_target)
    for _ in 0..20 {
      shown = officer().get("/report?min_requests=2")
      expect shown.json_at("lateness.adjusted") == "null"
        or shown.int_at("lateness.adjusted.gap_per_10000") == 0
      _ = set_random_target(edit rng, desks, mondays)
    }
  })
}

test "settling agrees with a plain model, in its refusals, its replies and the report" {
  set_time_limit(120s)
  var rng = random.new(each(0..3))
  with_server(() => {
    desks = set_up_five_services()
    var log = List.filled_by(40, index => log_random_case(edit rng, desks, repeat_days, "A{index}"))
    all_targets = List.filled_by(10, _ => set_random_target(edit rng, desks, repeat_days))
    var outcomes = Set<Text>()
    for _ in 0..200 {
      (index, with_index) = (rng.below(log.size), rng.below(log.size))
      desk = desks.first_where(desk => desk.service_id == log[index].service_id)
        else panic("a desk logged it")
      reply = settle(desk.clerk, index + 1, with_index + 1)
      outcome = if reply.status() == 201 { "201" } else { refusal(reply) }
      expect outcome == model.settle(edit log, index, with_index)
      outcomes.add(outcome)
    }

    expect outcomes.size == 4
    for index, case in log { expect replies_to(index + 1) == case.replies }
    late_model.expect_requests(officer().get("/requests"), log, all_targets, Clock.now())
    question = Question { from: none, to: none, minimum: 2 }
    shown = officer().get("/report?min_requests=2")
    model.expect_report(shown, log, question)
    late_model.expect_lateness(shown, log, all_targets, question)
  })
}

// The matters span languages, services, channels and periods.
test "the margins agree with a plain model, as more and more requests are joined" {
  set_time_limit(120s)
  var rng = random.new(each(0..3))
  with_server(() => {
    desks = set_up_five_services().filter(desk => desk.department == "Tai")
    var log = List.filled_by(70, index => log_random_case(edit rng, desks, repeat_days, "A{index}"))
    all_targets = List.filled_by(10, _ => set_random_target(edit rng, desks, repeat_days))
    for _ in 0..8 {
      for _ in 0..12 {
        (index, with_index) = (rng.below(log.size), rng.below(log.size))
        is_settled = settle(desks[0].clerk, index + 1, with_index + 1).status() == 201
        expect is_settled == (model.settle(edit log, index, with_index) == "201")
      }

      for (from, minimum) in [("2026-10-01", 2), ("2026-10-01", 6), ("2026-10-15", 2)] {
        question = Question { from, to: none, minimum }
        shown = officer().get("/report?from={from}&min_requests={minimum}")
        model.expect_report(shown, log, question)
        late_model.expect_lateness(shown, log, all_targets, question)
      }
    }
  })
}

// The last two have few requests, and none.
const periods: List<(Text?, Text?)> = [
  (none, none),
  ("2026-03-29", none),
  (none, "2026-10-25"),
  ("2026-03-30", "2026-10-24"),
  ("2026-03-29", "2026-03-29"),
  ("2026-10-25", "2026-10-25"),
  (none, "2026-03-28"),
  ("2026-10-27", none),
]

// The model of waits knows nothing of the targets, so this also finds any figure that one changes.
test "the report agrees with a plain model, for each period and after a restart" {
  set_time_limit(120s)
  var rng = random.new(each(0..8))
  with_server(() => {
    desks = set_up_five_services()
    log = List.filled_by(80, index => log_random_case(edit rng, desks, busy_days, "A{index}"))
    all_targets = List.filled_by(10, _ => set_random_target(edit rng, desks, busy_days))
    kill()
    start([])
    for (from, to) in periods {
      for minimum in 2..=5 {
        var target = "/report?min_requests={minimum}"
        if from is some(day) { target.add("&from={day}") }
        if to is some(day) { target.add("&to={day}") }
        shown = officer().get(target)
        model.expect_report(shown, log, Question { from, to, minimum })
        late_model.expect_lateness(shown, log, all_targets, Question { from, to, minimum })
      }
    }
  })
}

test "a report adds up while requests are being logged and withdrawn, and targets set" {
  with_server(() => {
    tai = add_desk("Tai")
    _ = tasks.map_index(4, task => {
      for round in 0..4 {
        id = tai.post_request("{task} {round}", ["welsh", "english"][task % 2]).int_at("id")
        if round == task { expect withdraw(officer(), id).status() == 200 }
        if round == 3 - task { set_target(email_target) }
        shown = officer().get("/report?min_requests=2")
        for counts in ["requests", "lateness.requests"] {
          expect shown.int_at("{counts}.compared") + shown.int_at("{counts}.excluded.total")
            == shown.int_at("requests.logged")
        }
      }
    })

    expect officer().get("/report?min_requests=2").int_at("requests.compared") == 12
  })
}
