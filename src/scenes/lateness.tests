// The report's figures for lateness.
import random
import server/scenarios { wait }
import ../late_model { rates }
import ../model
import ./drawn { set_random_target }
import ./helpers {
  Desk, add_desk, email_target, november, officer, set_target, set_up_two_desks_and_targets,
  with_server, withdraw,
}

with scenarios

// An email that waits this long misses `email_target`.
const a_week = 24h * 7

// Welsh is late more often in each department, but mostly goes to the one that's seldom late.
fn set_up_hidden_gap_in_lateness() -> Desk {
  (tai, treth) = set_up_two_desks_and_targets()
  _ = tai.log("welsh", "email", november(2), a_week, times: 6)
  _ = tai.log("welsh", "email", november(2), 1h, times: 24)
  _ = tai.log("english", "email", november(2), a_week)
  _ = tai.log("english", "email", november(2), 1h, times: 9)
  _ = treth.log("welsh", "email", november(2), a_week, times: 7)
  _ = treth.log("welsh", "email", november(2), 1h, times: 3)
  _ = treth.log("english", "email", november(2), a_week, times: 30)
  _ = treth.log("english", "email", november(2), 1h, times: 20)
  tai
}

test "lateness is compared like with like, and its gap is shared among the departments" {
  with_server(() => {
    _ = set_up_hidden_gap_in_lateness()
    shown = officer().get("/report")
    expect shown.json_at("lateness.raw") == rates(3250, 5167, -1917)
    expect shown.json_at("lateness.adjusted") == rates(5000, 4000, 1000)
    expect shown.text_at("lateness.finding.verdict") == "no_clear_gap"
    expect shown.int_at("lateness.categories.0.weight") == 40
    expect shown.int_at("lateness.categories.1.weight") == 60
    expect shown.json_at("lateness.categories.0.welsh")
      == `{"due":30,"late":6,"late_per_10000":2000}`
    for index, (name, part) in [("Treth", 600), ("Tai", 400)] {
      expect shown.text_at("lateness.departments.{index}.name") == name
      expect shown.int_at("lateness.departments.{index}.contribution_per_10000") == part
    }

    expect shown.int_at("lateness.departments.0.requests.compared") == 60
    expect shown.json_at("lateness.departments.0.adjusted") == rates(7000, 6000, 1000)
  })
}

test "lateness judges only requests that are due, and says why each other is excluded" {
  with_server(() => {
    tai = set_up_hidden_gap_in_lateness()
    at = november(2)
    _ = tai.log("welsh", "letter", at, 1h)
    _ = withdraw(officer(), tai.log("welsh", "letter", at, 1h))
    _ = tai.log("welsh", "phone", at, none)
    _ = tai.log("welsh", "email", Clock.now(), 0s)

    shown = officer().get("/report")
    expect shown.int_at("lateness.requests.logged") == 104
    expect shown.int_at("lateness.requests.compared") == 100
    expect shown.json_at("lateness.requests.excluded")
      == `{"total":4,"withdrawn":1,"no_target":1,"not_yet_due":1,"too_few_in_category":1}`
    expect shown.json_at("lateness.raw") == rates(3415, 5167, -1752)
    expect shown.json_at("lateness.adjusted") == rates(5000, 4000, 1000)
    expect shown.json_at("lateness.categories.1.welsh")
      == `{"due":0,"late":0,"late_per_10000":null}`
    expect shown.int_at("requests.compared") == 101

    stricter = officer().get("/report?min_requests=11")
    expect stricter.int_at("lateness.requests.excluded.too_few_in_category") == 101
    expect stricter.json_at("lateness.adjusted") == "null"
    expect stricter.json_at("lateness.finding")
      == `{"verdict":"too_few_requests","margin_per_10000":null}`
  })
}

test "a request whose reply is already dated late isn't counted until it's due" {
  with_server(() => {
    (tai, _) = set_up_two_desks_and_targets()
    _ = tai.log("welsh", "phone", Clock.now() - 599s, 601s)
    expect officer().get("/report").json_at("lateness.categories.0.welsh")
      == `{"due":0,"late":0,"late_per_10000":null}`
    wait(2s)
    expect officer().get("/report").json_at("lateness.categories.0.welsh")
      == `{"due":1,"late":1,"late_per_10000":10000}`
  })
}

test "a request that's never answered counts once, however much time passes" {
  with_server(() => {
    tai = set_up_hidden_gap_in_lateness()
    at = model.at("2026-12-01T09:00:00Z")
    _ = tai.log("welsh", "email", at, a_week, times: 30)
    _ = tai.log("welsh", "email", at, 1h, times: 10)
    _ = tai.log("english", "email", at, 1h, times: 39)
    _ = tai.log("english", "email", at, none)

    path = "/report?from=2026-12-01&to=2026-12-01"
    shown = officer().get(path)
    expect shown.json_at("lateness.adjusted") == rates(7500, 250, 7250)
    expect shown.text_at("lateness.finding.verdict") == "welsh_late_more_often"

    scenarios.move_clock(24h * 1000)
    later = officer().get(path)
    expect later.json_at("lateness") == shown.json_at("lateness")
    expect later.json_at("adjusted") != shown.json_at("adjusted")
  })
}

test "the verdict names whichever language is late more often" {
  (later, other) = each(("welsh", "english"), ("english", "welsh"))
  with_server(() => {
    (tai, _) = set_up_two_desks_and_targets()
    _ = tai.log(later, "email", november(2), a_week, times: 10)
    _ = tai.log(other, "email", november(2), 1h, times: 10)
    expect officer().get("/report").text_at("lateness.finding.verdict") == "{later}_late_more_often"
  })
}

// Chance alone splits four requests this cleanly one time in eight.
test "two late requests in one language and none in the other aren't a clear gap" {
  with_server(() => {
    tai = set_up_hidden_gap_in_lateness()
    at = model.at("2026-12-02T09:00:00Z")
    _ = tai.log("welsh", "email", at, a_week, times: 2)
    _ = tai.log("english", "email", at, 1h, times: 2)
    shown = officer().get("/report?from=2026-12-02&to=2026-12-02&min_requests=2")
    expect shown.int_at("lateness.adjusted.gap_per_10000") == 10_000
    expect shown.text_at("lateness.finding.verdict") == "no_clear_gap"
  })
}

// ## Changes of target

test "a category has a row for each promise, with those in seconds first and shorter before longer" {
  with_server(() => {
    (tai, _) = set_up_two_desks_and_targets()
    set_target(`{"channel":"email","from":"2026-10-12","seconds":172800}`)
    set_target(`{"channel":"email","from":"2026-10-19","seconds":3600}`)
    for day in ["2026-09-28", "2026-10-05", "2026-10-12", "2026-10-19"] {
      _ = tai.log("welsh", "email", model.at("{day}T09:00:00Z"), 24h)
    }

    shown = officer().get("/report")
    expect shown.int_at("lateness.categories.size") == 3
    rows = [("3600", "null", 1), ("172800", "null", 0), ("null", "2", 0)]
    for index, (seconds, working_days, late) in rows {
      row = "lateness.categories.{index}"
      expect shown.json_at("{row}.target_seconds") == seconds
      expect shown.json_at("{row}.target_working_days") == working_days
      expect shown.int_at("{row}.welsh.due") == 1 and shown.int_at("{row}.welsh.late") == late
    }

    expect shown.int_at("lateness.requests.logged") == 4
    expect shown.json_at("lateness.requests.excluded")
      == `{"total":4,"withdrawn":0,"no_target":1,"not_yet_due":0,"too_few_in_category":3}`
  })
}

test "a change of target makes no gap in lateness when everyone waits the same" {
  set_time_limit(120s)
  with_server(() => {
    tai = add_desk("Tai")
    set_target(`{"channel":"email","from":"2026-10-01","working_days":10}`)
    set_target(`{"channel":"email","from":"2026-11-01","working_days":2}`)
    for (day, welsh) in [("2026-10-05", 10), ("2026-11-02", 40)] {
      at = model.at("{day}T09:00:00Z")
      _ = tai.log("welsh", "email", at, 72h, times: welsh)
      _ = tai.log("english", "email", at, 72h, times: 100 - welsh)
    }

    shown = officer().get("/report")
    expect shown.int_at("lateness.raw.gap_per_10000") == 4000
    expect shown.int_at("lateness.adjusted.gap_per_10000") == 0
    expect shown.text_at("lateness.finding.verdict") == "no_clear_gap"
    expect shown.int_at("lateness.categories.size") == 2
    for index, days in [2, 10] {
      expect shown.int_at("lateness.categories.{index}.weight") == 100
      expect shown.int_at("lateness.categories.{index}.target_working_days") == days
      expect shown.json_at("lateness.categories.{index}.target_seconds") == "null"
    }

    expect shown.int_at("categories.size") == 1 and shown.int_at("categories.0.weight") == 200

    stricter = officer().get("/report?min_requests=11")
    expect stricter.int_at("lateness.requests.compared") == 100
    expect stricter.int_at("lateness.requests.excluded.too_few_in_category") == 100

    set_target(`{"channel":"email","from":"2026-11-16","service_id":1,"working_days":2}`)
    _ = tai.log("welsh", "email", november(16), 72h)
    later = officer().get("/report")
    expect later.int_at("lateness.categories.size") == 2
    expect later.int_at("lateness.categories.0.weight") == 101
  })
}

// Each day has its own mix of languages, and so each target does.
test "however the targets change, there's no gap in lateness if everyone waits the same" {
  set_time_limit(120s)
  var rng = random.new(each(0..3))
  with_server(() => {
    desks = [add_desk("Tai")]
    mondays = List.filled_by(4, week => "2026-11-{(2 + 7 * week).zero_pad(2)}")
    for day in mondays {
      for (channel, after) in [("email", 24h * 5), ("phone", 24h * 12)] {
        for language in ["welsh", "english"] {
          at = model.at("{day}T09:00:00Z")
          _ = desks[0].log(language, channel, at, after, times: 2 + rng.below(6))
        }
      }
    }

    set_target(email_target)
    for _ in 0..20 {
      shown = officer().get("/report?min_requests=2")
      expect shown.json_at("lateness.adjusted") == "null"
        or shown.int_at("lateness.adjusted.gap_per_10000") == 0
      _ = set_random_target(edit rng, desks, mondays)
    }
  })
}
