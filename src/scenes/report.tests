// The report's periods, and its figures for waits. Those for lateness are in lateness.tests.
import random
import tasks
import server/scenarios { anonymous, kill, start }
import ../late_model
import ../model { Question }
import ./drawn { log_random_case, set_random_target, set_up_five_services }
import ./helpers { add_desk, email_target, officer, opening, set_target, with_server, withdraw }

with scenarios

test "only an officer sees the report, and it needs a real period and minimum" {
  with_server(() => {
    expect add_desk("Tai").clerk.get("/report").status() == 403
    expect anonymous().get("/report").status() == 401
    expect officer().get("/report").json_at("raw") == "null"
    for query in ["from=2027-01-02&to=2027-01-01", "to=0000-01-01", "from=soon", "min_requests=1"] {
      expect officer().get("/report?{query}").status() == 400
    }
  })
}

test "a period has whole days in UK time, in summer as in winter" {
  with_server(() => {
    tai = add_desk("Tai")
    for text in [
      "2026-06-30T22:59:59Z", "2026-06-30T23:00:00Z", "2026-12-31T23:59:59Z",
      "2027-01-01T00:00:00Z",
    ] {
      _ = tai.post_request(text, at: model.at(text))
    }

    for (query, logged) in [
      ("from=2026-07-01&to=2026-12-31", 2),
      ("from=2026-06-30&to=2026-06-30", 1),
      ("from=2026-07-01", 3),
      ("to=2026-12-31", 3),
      ("from=0001-01-01&to=9999-12-31", 4),
      ("from=2027-01-02", 0),
    ] {
      expect officer().get("/report?{query}").int_at("requests.logged") == logged
    }
  })
}

test "the report compares like with like, and accounts for every request" {
  with_server(() => {
    tai = add_desk("Tai")
    for after in [110s, 130s] { _ = tai.log("welsh", "letter", opening, after) }
    _ = tai.log("english", "letter", opening, 100s, times: 6)
    _ = tai.log("welsh", "phone", opening, 14s, times: 6)
    for after in [8s, 12s] { _ = tai.log("english", "phone", opening, after) }
    _ = tai.log("english", "web", opening, 1010s)
    _ = withdraw(officer(), tai.post_request("mistake", "welsh", "phone").int_at("id"))

    shown = officer().get("/report?min_requests=2")
    expect shown.json_at("requests")
      == `{"logged":18,"compared":16,"excluded":{"total":2,"too_few_in_category":1,"withdrawn":1}}`
    expect shown.json_at("raw") == `{"welsh_seconds":41,"english_seconds":181,"gap_seconds":-140}`
    expect shown.json_at("adjusted") == `{"welsh_seconds":67,"english_seconds":55,"gap_seconds":12}`
    expect shown.int_at("categories.0.weight") == 8 and shown.int_at("categories.2.weight") == 0
    expect shown.text_at("categories.2.channel") == "web"
    expect shown.json_at("categories.2.welsh")
      == `{"requests":0,"still_waiting":0,"mean_seconds":null}`
    expect shown.json_at("categories.0.english")
      == `{"requests":6,"still_waiting":0,"mean_seconds":100}`
    expect shown.int_at("categories.0.withdrawn") == 0
    expect shown.int_at("categories.1.withdrawn") == 1

    // A council's only department has the council's figures.
    for field in ["requests", "raw", "adjusted"] {
      expect shown.json_at("departments.0.{field}") == shown.json_at(field)
    }

    usual = officer().get("/report")
    expect usual.int_at("min_requests") == 10 and usual.json_at("adjusted") == "null"
    expect usual.int_at("requests.excluded.total") == 18
  })
}

test "quick replies in English don't hide that Welsh speakers are still waiting" {
  with_server(() => {
    tai = add_desk("Tai")
    _ = tai.log("english", "email", opening, 1h, times: 2)
    for reference in ["A1", "A2"] {
      _ = tai.post_reply(tai.post_request(reference).int_at("id"), "english", opening + 1m)
    }

    shown = officer().get("/report?min_requests=2")
    as_of = model.at(shown.text_at("as_of"))
    expect shown.int_at("categories.0.welsh.still_waiting") == 2
    expect shown.int_at("adjusted.gap_seconds") == (as_of - opening - 1h).seconds()
  })
}

test "each language's own unanswered requests are shown as still waiting, unless withdrawn" {
  with_server(() => {
    tai = add_desk("Tai")
    for (language, unanswered) in [("welsh", 1), ("english", 2)] {
      _ = tai.log(language, "email", opening, 1h, times: 3)
      _ = tai.log(language, "email", opening, none, times: unanswered)
      _ = withdraw(officer(), tai.post_request("mistake", language).int_at("id"))
    }

    shown = officer().get("/report")
    expect shown.int_at("categories.0.welsh.still_waiting") == 1
    expect shown.int_at("categories.0.english.still_waiting") == 2
    expect shown.int_at("categories.0.withdrawn") == 2
  })
}

test "the report ranks the departments by what they add to the adjusted gap" {
  with_server(() => {
    for (name, welsh_wait) in [("Tai", 20s), ("Treth", 100s)] {
      desk = add_desk(name)
      _ = desk.log("welsh", "email", opening, welsh_wait, times: 2)
      _ = desk.log("english", "email", opening, 40s, times: 2)
    }

    _ = add_desk("Parciau").log("welsh", "email", opening, 1h)
    shown = officer().get("/report?min_requests=2")
    expect shown.int_at("adjusted.gap_seconds") == 20
    for index, (name, seconds) in [("Treth", 30), ("Parciau", 0), ("Tai", -10)] {
      expect shown.text_at("departments.{index}.name") == name
      expect shown.int_at("departments.{index}.contribution_seconds") == seconds
    }

    expect shown.int_at("departments.0.adjusted.gap_seconds") == 60
    expect shown.json_at("departments.1.adjusted") == "null"
    expect shown.int_at("departments.1.requests.excluded.total") == 1
  })
}

test "the report says whether the adjusted gap is more than chance" {
  with_server(() => {
    tai = add_desk("Tai")
    for after in [3000s, 4000s, 5000s, 6000s, 7000s] {
      _ = tai.log("welsh", "email", opening, after)
    }

    for after in [0s, 1000s, 2000s, 3000s, 4000s] {
      _ = tai.log("english", "email", opening, after)
    }

    expect officer().get("/report?min_requests=5").json_at("finding")
      == `{"verdict":"welsh_speakers_wait_longer","margin_seconds":2306}`
    expect officer().get("/report?min_requests=6").json_at("finding")
      == `{"verdict":"too_few_requests","margin_seconds":null}`
  })
}

// The standard error is 70.7 s, with 4 degrees of freedom. If both languages were given the varied
// one's spread, the margin would be 231 s, and the gap wouldn't be clear.
test "the margin comes from how each language's own waits vary" {
  (varied, steady) = each(("welsh", "english"), ("english", "welsh"))
  with_server(() => {
    tai = add_desk("Tai")
    for after in [300s, 400s, 500s, 600s, 700s] { _ = tai.log(varied, "email", opening, after) }
    _ = tai.log(steady, "email", opening, 300s, times: 5)
    shown = officer().get("/report?min_requests=5")
    expect shown.int_at("finding.margin_seconds") == 197
    expect shown.text_at("finding.verdict") == "{varied}_speakers_wait_longer"
  })
}

test "a report adds up while requests are being logged and withdrawn, and targets set" {
  with_server(() => {
    tai = add_desk("Tai")
    _ = tasks.map_index(4, task => {
      for round in 0..4 {
        id = tai.post_request("{task} {round}", ["welsh", "english"][task % 2]).int_at("id")
        if round == task { expect withdraw(officer(), id).status() == 200 }
        if round == 3 - task { set_target(email_target) }
        shown = officer().get("/report?min_requests=2")
        for counts in ["requests", "lateness.requests"] {
          expect shown.int_at("{counts}.compared") + shown.int_at("{counts}.excluded.total")
            == shown.int_at("requests.logged")
        }
      }
    })

    expect officer().get("/report?min_requests=2").int_at("requests.compared") == 12
  })
}

// ## Against a plain model

// The clocks change on 29 March and on 25 October.
const busy_days: List<Text> = ["2026-03-29", "2026-03-30", "2026-10-25", "2026-10-26"]

// The last two have few requests, and none.
const periods: List<(Text?, Text?)> = [
  (none, none),
  ("2026-03-29", none),
  (none, "2026-10-25"),
  ("2026-03-30", "2026-10-24"),
  ("2026-03-29", "2026-03-29"),
  ("2026-10-25", "2026-10-25"),
  (none, "2026-03-28"),
  ("2026-10-27", none),
]

// The model of waits knows nothing of the targets, so this also finds any figure that one changes.
test "the report agrees with a plain model, for each period and after a restart" {
  set_time_limit(120s)
  var rng = random.new(each(0..8))
  with_server(() => {
    desks = set_up_five_services()
    log = List.filled_by(80, index => log_random_case(edit rng, desks, busy_days, "A{index}"))
    all_targets = List.filled_by(10, _ => set_random_target(edit rng, desks, busy_days))
    kill()
    start([])
    for (from, to) in periods {
      for minimum in 2..=5 {
        var target = "/report?min_requests={minimum}"
        if from is some(day) { target.add("&from={day}") }
        if to is some(day) { target.add("&to={day}") }
        shown = officer().get(target)
        model.expect_report(shown, log, Question { from, to, minimum })
        late_model.expect_lateness(shown, log, all_targets, Question { from, to, minimum })
      }
    }
  })
}
