// These tests run the real server beside an empty database, on a simulated network and clock.
import random
import sql
import tasks
import server/scenarios { Reply, wait }
import server/test_db
import ./late_model { rates }
import ./model { Question }
import ./scenes/drawn { log_random_case, repeat_days, set_random_target, set_up_five_services }
import ./scenes/helpers {
  Desk, add_desk, all_matters, email_target, ids_listed, november, officer, post_service, refusal,
  replies_to, set_target, set_up_two_desks_and_targets, settle, with_server, withdraw,
}

with scenarios

// ## Lateness

// An email that waits this long misses `email_target`.
const a_week = 24h * 7

// Welsh is late more often in each department, but mostly goes to the one that's seldom late.
fn set_up_hidden_gap_in_lateness() -> Desk {
  (tai, treth) = set_up_two_desks_and_targets()
  _ = tai.log("welsh", "email", november(2), a_week, times: 6)
  _ = tai.log("welsh", "email", november(2), 1h, times: 24)
  _ = tai.log("english", "email", november(2), a_week)
  _ = tai.log("english", "email", november(2), 1h, times: 9)
  _ = treth.log("welsh", "email", november(2), a_week, times: 7)
  _ = treth.log("welsh", "email", november(2), 1h, times: 3)
  _ = treth.log("english", "email", november(2), a_week, times: 30)
  _ = treth.log("english", "email", november(2), 1h, times: 20)
  tai
}

test "lateness is compared like with like, and its gap is shared among the departments" {
  with_server(() => {
    _ = set_up_hidden_gap_in_lateness()
    shown = officer().get("/report")
    expect shown.json_at("lateness.raw") == rates(3250, 5167, -1917)
    expect shown.json_at("lateness.adjusted") == rates(5000, 4000, 1000)
    expect shown.text_at("lateness.finding.verdict") == "no_clear_gap"
    expect shown.int_at("lateness.categories.0.weight") == 40
    expect shown.int_at("lateness.categories.1.weight") == 60
    expect shown.json_at("lateness.categories.0.welsh")
      == `{"due":30,"late":6,"late_per_10000":2000}`
    for index, (name, part) in [("Treth", 600), ("Tai", 400)] {
      expect shown.text_at("lateness.departments.{index}.name") == name
      expect shown.int_at("lateness.departments.{index}.contribution_per_10000") == part
    }

    expect shown.int_at("lateness.departments.0.requests.compared") == 60
    expect shown.json_at("lateness.departments.0.adjusted") == rates(7000, 6000, 1000)
  })
}

test "lateness judges only requests that are due, and says why each other is excluded" {
  with_server(() => {
    tai = set_up_hidden_gap_in_lateness()
    at = november(2)
    _ = tai.log("welsh", "letter", at, 1h)
    _ = withdraw(officer(), tai.log("welsh", "letter", at, 1h))
    _ = tai.log("welsh", "phone", at, none)
    _ = tai.log("welsh", "email", Clock.now(), 0s)

    shown = officer().get("/report")
    expect shown.int_at("lateness.requests.logged") == 104
    expect shown.int_at("lateness.requests.compared") == 100
    expect shown.json_at("lateness.requests.excluded")
      == `{"total":4,"withdrawn":1,"no_target":1,"not_yet_due":1,"too_few_in_category":1}`
    expect shown.json_at("lateness.raw") == rates(3415, 5167, -1752)
    expect shown.json_at("lateness.adjusted") == rates(5000, 4000, 1000)
    expect shown.json_at("lateness.categories.1.welsh")
      == `{"due":0,"late":0,"late_per_10000":null}`
    expect shown.int_at("requests.compared") == 101

    stricter = officer().get("/report?min_requests=11")
    expect stricter.int_at("lateness.requests.excluded.too_few_in_category") == 101
    expect stricter.json_at("lateness.adjusted") == "null"
    expect stricter.json_at("lateness.finding")
      == `{"verdict":"too_few_requests","margin_per_10000":null}`
  })
}

test "a request whose reply is already dated late isn't counted until it's due" {
  with_server(() => {
    (tai, _) = set_up_two_desks_and_targets()
    _ = tai.log("welsh", "phone", Clock.now() - 599s, 601s)
    expect officer().get("/report").json_at("lateness.categories.0.welsh")
      == `{"due":0,"late":0,"late_per_10000":null}`
    wait(2s)
    expect officer().get("/report").json_at("lateness.categories.0.welsh")
      == `{"due":1,"late":1,"late_per_10000":10000}`
  })
}

test "a request that's never answered counts once, however much time passes" {
  with_server(() => {
    tai = set_up_hidden_gap_in_lateness()
    at = model.at("2026-12-01T09:00:00Z")
    _ = tai.log("welsh", "email", at, a_week, times: 30)
    _ = tai.log("welsh", "email", at, 1h, times: 10)
    _ = tai.log("english", "email", at, 1h, times: 39)
    _ = tai.log("english", "email", at, none)

    path = "/report?from=2026-12-01&to=2026-12-01"
    shown = officer().get(path)
    expect shown.json_at("lateness.adjusted") == rates(7500, 250, 7250)
    expect shown.text_at("lateness.finding.verdict") == "welsh_late_more_often"

    scenarios.move_clock(24h * 1000)
    later = officer().get(path)
    expect later.json_at("lateness") == shown.json_at("lateness")
    expect later.json_at("adjusted") != shown.json_at("adjusted")
  })
}

// Chance alone splits four requests this cleanly one time in eight.
test "two late requests in one language and none in the other aren't a clear gap" {
  with_server(() => {
    tai = set_up_hidden_gap_in_lateness()
    at = model.at("2026-12-02T09:00:00Z")
    _ = tai.log("welsh", "email", at, a_week, times: 2)
    _ = tai.log("english", "email", at, 1h, times: 2)
    shown = officer().get("/report?from=2026-12-02&to=2026-12-02&min_requests=2")
    expect shown.int_at("lateness.adjusted.gap_per_10000") == 10_000
    expect shown.text_at("lateness.finding.verdict") == "no_clear_gap"
  })
}

test "a change of target makes no gap in lateness when everyone waits the same" {
  set_time_limit(120s)
  with_server(() => {
    tai = add_desk("Tai")
    set_target(`{"channel":"email","from":"2026-10-01","working_days":10}`)
    set_target(`{"channel":"email","from":"2026-11-01","working_days":2}`)
    for (day, welsh) in [("2026-10-05", 10), ("2026-11-02", 40)] {
      at = model.at("{day}T09:00:00Z")
      _ = tai.log("welsh", "email", at, 72h, times: welsh)
      _ = tai.log("english", "email", at, 72h, times: 100 - welsh)
    }

    shown = officer().get("/report")
    expect shown.int_at("lateness.raw.gap_per_10000") == 4000
    expect shown.int_at("lateness.adjusted.gap_per_10000") == 0
    expect shown.text_at("lateness.finding.verdict") == "no_clear_gap"
    expect shown.int_at("lateness.categories.size") == 2
    for index, days in [2, 10] {
      expect shown.int_at("lateness.categories.{index}.weight") == 100
      expect shown.int_at("lateness.categories.{index}.target_working_days") == days
      expect shown.json_at("lateness.categories.{index}.target_seconds") == "null"
    }

    expect shown.int_at("categories.size") == 1 and shown.int_at("categories.0.weight") == 200

    stricter = officer().get("/report?min_requests=11")
    expect stricter.int_at("lateness.requests.compared") == 100
    expect stricter.int_at("lateness.requests.excluded.too_few_in_category") == 100

    set_target(`{"channel":"email","from":"2026-11-16","service_id":1,"working_days":2}`)
    _ = tai.log("welsh", "email", november(16), 72h)
    later = officer().get("/report")
    expect later.int_at("lateness.categories.size") == 2
    expect later.int_at("lateness.categories.0.weight") == 101
  })
}

// ## Repeat requests

fn shown_with_replies(id: Int) -> (Text, Text) {
  (officer().get("/requests/{id}").body, officer().get("/requests/{id}/replies").body)
}

const whole_log: Sql = """
  select request::text from request union select reply::text from reply
  union select joined::text from joined order by 1
  """

// Request 1 is a Welsh email of Tai's, received on the 2nd and answered on the 5th.
fn set_up_answered_email() -> (Desk, Desk) {
  (tai, treth) = set_up_two_desks_and_targets()
  expect tai.log("welsh", "email", november(2), 72h) == 1
  (tai, treth)
}

test "a repeat is settled at the other request's answer, and keeps its own times in the report" {
  with_server(() => {
    (tai, _) = set_up_answered_email()
    lettings = post_service(officer(), tai.department_id, "Lettings").int_at("id")
    _ = tai.log("welsh", "phone", november(4), none)
    _ = Desk { ..copy tai, service_id: lettings }.log("welsh", "email", november(4, 10), none)
    first = shown_with_replies(1)

    second = settle(tai.clerk, 2, 1)
    expect second.status() == 201 and second.int_at("id") == 2
    expect model.at(second.text_at("answered_at")) == november(5)
    expect second.int_at("wait_seconds") == 86_400 and second.json_at("is_late") == "true"
    expect replies_to(2) == [("welsh", november(5))]
    expect tai.clerk.get("/requests/2/replies").int_at("items.0.id")
      != tai.clerk.get("/requests/1/replies").int_at("items.0.id")
    expect shown_with_replies(1) == first
    expect replies_to(1).size == 1
      and tai.clerk.get("/requests/1").int_at("wait_seconds") == 259_200

    third = settle(tai.clerk, 3, 2)
    expect third.int_at("wait_seconds") == 82_800 and third.json_at("is_late") == "false"
    expect model.at(third.text_at("due_at")) == november(7, 0)
    expect ids_listed(tai.clerk, "is_waiting=true").is_empty()

    shown = officer().get("/report")
    expect shown.int_at("requests.logged") == 3
    expect shown.text_at("categories.1.channel") == "phone"
    expect shown.json_at("categories.1.welsh")
      == `{"requests":1,"still_waiting":0,"mean_seconds":86400}`
    expect shown.json_at("lateness.categories.1.welsh")
      == `{"due":1,"late":1,"late_per_10000":10000}`
  })
}

test "settling takes the first reply that stopped the other clock, and later changes leave it alone" {
  with_server(() => {
    tai = add_desk("Tai")
    answered = tai.log("english", "letter", november(9), none)
    repeat = tai.log("english", "letter", november(8), none)
    for (language, day) in [("english", 12), ("bilingual", 11), ("english", 11)] {
      expect tai.post_reply(answered, language, november(day)).status() == 201
    }

    expect settle(tai.clerk, repeat, answered).int_at("wait_seconds") == 259_200
    expect replies_to(repeat) == [("bilingual", november(11))]

    settled = shown_with_replies(repeat)
    expect tai.post_reply(answered, "english", november(10)).status() == 201
    expect withdraw(officer(), answered).status() == 200
    expect shown_with_replies(repeat) == settled
  })
}

test "settling passes over a reply that didn't stop the other clock, even one that ties" {
  with_server(() => {
    tai = add_desk("Tai")
    _ = tai.log("welsh", "letter", november(2), none, times: 2)
    for (language, day) in [("english", 3), ("english", 4), ("welsh", 4)] {
      expect tai.post_reply(1, language, november(day)).status() == 201
    }

    expect settle(tai.clerk, 2, 1).int_at("wait_seconds") == 172_800
    expect replies_to(2) == [("welsh", november(4))]
  })
}

test "settling moves a stopped clock back, but never on" {
  (own_wait, seconds) = each((1h, 3600), (72h, 172_800))
  with_server(() => {
    (tai, _) = set_up_answered_email()
    id = tai.log("welsh", "letter", november(3), own_wait)
    settled = settle(tai.clerk, id, 1)
    expect settled.status() == 201 and settled.int_at("wait_seconds") == seconds
    expect replies_to(id).size == 2
  })
}

test "an answer in the wrong language for a repeat is added, but leaves its clock running" {
  (asked_for, other) = each(("welsh", "english"), ("english", "welsh"))
  with_server(() => {
    tai = add_desk("Tai")
    answered = tai.log(other, "letter", november(2), 72h)
    repeat = tai.log(asked_for, "letter", november(3), none)

    // It ties, and has the higher id.
    expect tai.post_reply(answered, "bilingual", november(5)).status() == 201
    settled = settle(tai.clerk, repeat, answered)
    expect settled.status() == 201 and settled.json_at("answered_at") == "null"
    expect replies_to(repeat) == [(copy other, november(5))]
    expect ids_listed(tai.clerk, "is_waiting=true") == [repeat]

    expect tai.post_reply(answered, "bilingual", november(4)).status() == 201
    expect settle(tai.clerk, repeat, answered).int_at("wait_seconds") == 86_400
  })
}

test "a request isn't settled with an answer from before it was received" {
  with_server(() => {
    (tai, _) = set_up_answered_email()
    at_once = tai.log("welsh", "letter", november(5), none)
    expect settle(tai.clerk, at_once, 1).int_at("wait_seconds") == 0
    for after in [1ms, 1s] {
      id = tai.log("welsh", "letter", november(5) + after, none)
      expect refusal(settle(tai.clerk, id, 1)) == "400 request_id"
      expect ids_listed(tai.clerk, "is_waiting=true").has(id) and replies_to(id).is_empty()
    }
  })
}

test "settling is refused for the first reason that fits, and then changes nothing" {
  with_server(() => {
    (tai, treth) = set_up_answered_email()
    settled = tai.log("welsh", "phone", november(4), none)
    expect settle(tai.clerk, settled, 1).status() == 201
    unanswered = tai.log("welsh", "letter", november(6), none)
    expect tai.post_reply(unanswered, "english", november(7)).status() == 201
    withdrawn = tai.log("welsh", "letter", november(2), 72h)
    withdrawn_unanswered = tai.log("welsh", "letter", november(2), none)
    for id in [withdrawn, withdrawn_unanswered] { expect withdraw(officer(), id).status() == 200 }
    log_before = test_db.rows(whole_log)

    expect settle(officer(), settled, 1).status() == 403
    expect officer().post("/requests/999/answered_with", "\{}").status() == 403
    for body in [
      "",
      "\{",
      "\{}",
      `{"request_id":null}`,
      `{"request_id":"1"}`,
      `{"request_id":1.5}`,
    ] {
      for id in [unanswered, withdrawn, 999] {
        expect tai.clerk.post("/requests/{id}/answered_with", body).status() == 400
      }
    }

    for with_id in [1, settled, unanswered, withdrawn, 999] {
      expect settle(tai.clerk, 999, with_id).status() == 404
      expect settle(treth.clerk, settled, with_id).status() == 404
      expect refusal(settle(tai.clerk, withdrawn, with_id)) == "409 withdrawn"
    }

    for id in [settled, unanswered] {
      for with_id in [id, 999, 0, Int.min_value(), Int.max_value()] {
        expect refusal(settle(tai.clerk, id, with_id)) == "400 request_id"
      }

      for with_id in [withdrawn, withdrawn_unanswered] {
        expect refusal(settle(tai.clerk, id, with_id)) == "409 withdrawn"
      }
    }

    expect refusal(settle(tai.clerk, settled, unanswered)) == "409 not_answered"
    expect test_db.rows(whole_log) == log_before
  })
}

test "another department's request is refused just as an unknown one is, whatever its state" {
  with_server(() => {
    (tai, treth) = set_up_answered_email()
    unanswered = tai.log("welsh", "letter", november(2), none)
    withdrawn = withdraw(officer(), tai.log("welsh", "letter", november(2), 1h)).int_at("id")
    id = treth.log("welsh", "letter", november(2), none)
    unknown = settle(treth.clerk, id, 999)
    for with_id in [1, unanswered, withdrawn] {
      refused = settle(treth.clerk, id, with_id)
      expect refusal(refused) == "400 request_id" and refused.body == unknown.body
    }

    expect replies_to(id).is_empty()
  })
}

test "settling again adds another reply, unless it's a retry under the same key" {
  with_server(() => {
    (tai, _) = set_up_answered_email()
    id = tai.log("welsh", "letter", november(3), none)
    keyed = tai.clerk.with_header("idempotency-key", "k")
    first = settle(keyed, id, 1)
    again = settle(keyed, id, 1)
    expect first.int_at("wait_seconds") == 172_800
    expect again.status() == 201 and again.body == first.body and replies_to(id).size == 1
    expect settle(tai.clerk, id, 1).int_at("wait_seconds") == 172_800 and replies_to(id).size == 2
  })
}

test "whatever fails, a settled clock and its reply are saved together, and a retry adds one" {
  set_time_limit(120s)
  with_server(() => {
    (tai, _) = set_up_answered_email()
    id = tai.log("welsh", "letter", november(3), none)
    answered = shown_with_replies(1)
    keyed = tai.clerk.with_header("idempotency-key", "k")
    first = simulate(() => settle(keyed, id, 1))

    is_saved = replies_to(id).size == 1
    expect is_saved == ids_listed(tai.clerk, "is_waiting=true").is_empty()
    expect is_saved != test_db.rows(all_matters).is_empty()
    if first.end is :status(201) { expect is_saved }

    expect settle(keyed, id, 1).int_at("wait_seconds") == 172_800
    expect replies_to(id).size == 1 and shown_with_replies(1) == answered
  })
}

test "two requests that are settled with each other at once both end at the earlier answer" {
  set_time_limit(120s)
  with_server(() => {
    (tai, _) = set_up_answered_email()
    _ = tai.log("welsh", "letter", november(2), 24h)
    statuses = simulate(only: [], () => tasks.map_index(2, task => {
      settle(tai.clerk, 1 + task, 2 - task).status()
    }))

    expect statuses == [201, 201]
    for id in [1, 2] {
      expect tai.clerk.get("/requests/{id}").int_at("wait_seconds") == 86_400
      expect replies_to(id).size == 2
    }
  })
}

test "settling while the other request is answered again and withdrawn goes by one state of it" {
  set_time_limit(120s)
  with_server(() => {
    (tai, _) = set_up_answered_email()
    id = tai.log("welsh", "letter", november(3), none)
    replies = simulate(only: [], () => tasks.map_index(2, task => {
      if task == 0 { return settle(tai.clerk, id, 1) }
      expect tai.post_reply(1, "bilingual", november(4)).status() == 201
      withdraw(officer(), 1)
    }))

    expect replies[1].status() == 200
    if replies[0].status() == 201 {
      [added] = replies_to(id) else panic("one reply was added")
      expect replies_to(1).has(added) and model.at(replies[0].text_at("answered_at")) == added.1
    } else {
      expect refusal(replies[0]) == "409 withdrawn" and replies_to(id).is_empty()
    }
  })
}

// ## Matters

fn verdicts(shown: Reply) -> (Text, Text) {
  (shown.text_at("finding.verdict"), shown.text_at("lateness.finding.verdict"))
}

// Of 20 requests in each language, only request 1 is slow. It's then asked again seven times.
fn report_on_one_slow_matter(is_chained: Bool) -> Reply {
  (tai, _) = set_up_two_desks_and_targets()
  _ = tai.log("welsh", "email", november(2), 24h * 28)
  _ = tai.log("welsh", "email", november(2), 24h, times: 19)
  _ = tai.log("english", "email", november(2), 24h, times: 20)

  first = officer().get("/report")
  expect verdicts(first) == ("no_clear_gap", "no_clear_gap")
  expect first.int_at("finding.margin_seconds") == 244_131

  var with_id = 1
  for day in [3, 4, 5, 6, 9, 10, 11] {
    id = tai.log("welsh", "email", november(day), none)
    expect settle(tai.clerk, id, with_id).status() == 201
    if is_chained { with_id = id }
  }

  officer().get("/report")
}

test "one slow matter isn't a clear gap, however often it's asked again and however it's settled" {
  var findings = Set<(Text, Text)>()
  for is_chained in [false, true] {
    with_server(() => {
      shown = report_on_one_slow_matter(is_chained)
      expect shown.int_at("requests.compared") == 47
      expect shown.int_at("adjusted.gap_seconds") == 582_400
      expect shown.int_at("lateness.adjusted.gap_per_10000") == 2963
      expect verdicts(shown) == ("no_clear_gap", "no_clear_gap")
      findings.add((shown.json_at("finding"), shown.json_at("lateness.finding")))
    })
  }

  expect findings.size == 1
}

fn margins(query: Str) -> (Int, Int) {
  shown = officer().get("/report?min_requests=2&{query}")
  (shown.int_at("finding.margin_seconds"), shown.int_at("lateness.finding.margin_per_10000"))
}

// Makes one matter of these requests, by joining its parts two at a time in any order.
fn Desk.join_at_random(self, edit rng: random.Rng, ids: [Int]) {
  var parts: List<List<Int>> = ids.map(id => [id])
  while parts.size > 1 {
    (a, b) = (parts.swap_remove(rng.below(parts.size)), parts.swap_remove(rng.below(parts.size)))
    expect settle(@clerk, a[rng.below(a.size)], b[rng.below(b.size)]).status() == 201
    parts.push(a + b)
  }
}

// Taken separately, three copies of every request would halve the margins. Each matter also has a
// request that's withdrawn and one from October, which some of its others are joined through.
test "copies of a request are no new evidence once they're joined, in any order or category" {
  set_time_limit(120s)
  channels =
    each(["email", "email", "email"], ["email", "phone", "web"], ["phone", "web", "letter"])
  slow_in_ten = each(0, 3)
  var rng = random.new(slow_in_ten)
  with_server(() => {
    tai = add_desk("Tai")
    for channel in ["email", "phone", "web", "letter"] {
      set_target("\{\"channel\":\"{channel}\",\"from\":\"2026-10-01\",\"seconds\":172800}")
    }

    drawn = List.filled_by(24, index => {
      hours = if rng.below(10) < slow_in_ten { 192 + rng.below(96) } else { 1 + rng.below(40) }
      (if index < 10 { "welsh" } else { "english" }, 1h * hours)
    })

    firsts = drawn.map(((language, after)) => tai.log(language, "email", november(2), after))
    alone = margins("from=2026-11-01")
    for index, (language, after) in drawn {
      copies = channels.map(channel => tai.log(language, channel, november(2), after))
      mistake = tai.log(language, "email", november(2), after)
      earlier = tai.log(language, "email", november(2) - 48h, after + 48h)
      tai.join_at_random(edit rng, [firsts[index], mistake, earlier] + copies)
      expect withdraw(officer(), mistake).status() == 200
    }

    joined = margins("from=2026-11-01")
    for (was, now) in [(alone.0, joined.0), (alone.1, joined.1)] {
      expect was * 3 / 4 <= now <= was * 3 / 2
    }
  })
}

test "matters that are joined at the same time all become one" {
  set_time_limit(120s)
  with_server(() => {
    tai = add_desk("Tai")
    _ = tai.log("welsh", "letter", november(2), 24h, times: 6)
    for (id, with_id) in [(2, 1), (4, 3)] { expect settle(tai.clerk, id, with_id).status() == 201 }
    joins = [(1, 3), (5, 2), (4, 6)]
    statuses = simulate(only: [], () => tasks.map_index(3, task => {
      settle(tai.clerk, joins[task].0, joins[task].1).status()
    }))

    expect statuses == [201, 201, 201]
    expect test_db.rows(all_matters) == [["1 2 3 4 5 6"]]
  })
}

// ## Against a plain model

// Each day has its own mix of languages, and so each target does.
test "however the targets change, there's no gap in lateness if everyone waits the same" {
  set_time_limit(120s)
  var rng = random.new(each(0..3))
  with_server(() => {
    desks = [add_desk("Tai")]
    mondays = List.filled_by(4, week => "2026-11-{(2 + 7 * week).zero_pad(2)}")
    for day in mondays {
      for (channel, after) in [("email", 24h * 5), ("phone", 24h * 12)] {
        for language in ["welsh", "english"] {
          at = model.at("{day}T09:00:00Z")
          _ = desks[0].log(language, channel, at, after, times: 2 + rng.below(6))
        }
      }
    }

    set_target(email_target)
    for _ in 0..20 {
      shown = officer().get("/report?min_requests=2")
      expect shown.json_at("lateness.adjusted") == "null"
        or shown.int_at("lateness.adjusted.gap_per_10000") == 0
      _ = set_random_target(edit rng, desks, mondays)
    }
  })
}

test "settling agrees with a plain model, in its refusals, its replies and the report" {
  set_time_limit(120s)
  var rng = random.new(each(0..3))
  with_server(() => {
    desks = set_up_five_services()
    var log = List.filled_by(40, index => log_random_case(edit rng, desks, repeat_days, "A{index}"))
    all_targets = List.filled_by(10, _ => set_random_target(edit rng, desks, repeat_days))
    var outcomes = Set<Text>()
    for _ in 0..200 {
      (index, with_index) = (rng.below(log.size), rng.below(log.size))
      desk = desks.first_where(desk => desk.service_id == log[index].service_id)
        else panic("a desk logged it")
      reply = settle(desk.clerk, index + 1, with_index + 1)
      outcome = if reply.status() == 201 { "201" } else { refusal(reply) }
      expect outcome == model.settle(edit log, index, with_index)
      outcomes.add(outcome)
    }

    expect outcomes.size == 4
    for index, case in log { expect replies_to(index + 1) == case.replies }
    late_model.expect_requests(officer().get("/requests"), log, all_targets, Clock.now())
    question = Question { from: none, to: none, minimum: 2 }
    shown = officer().get("/report?min_requests=2")
    model.expect_report(shown, log, question)
    late_model.expect_lateness(shown, log, all_targets, question)
  })
}

// The matters span languages, services, channels and periods.
test "the margins agree with a plain model, as more and more requests are joined" {
  set_time_limit(120s)
  var rng = random.new(each(0..3))
  with_server(() => {
    desks = set_up_five_services().filter(desk => desk.department == "Tai")
    var log = List.filled_by(70, index => log_random_case(edit rng, desks, repeat_days, "A{index}"))
    all_targets = List.filled_by(10, _ => set_random_target(edit rng, desks, repeat_days))
    for _ in 0..8 {
      for _ in 0..12 {
        (index, with_index) = (rng.below(log.size), rng.below(log.size))
        is_settled = settle(desks[0].clerk, index + 1, with_index + 1).status() == 201
        expect is_settled == (model.settle(edit log, index, with_index) == "201")
      }

      for (from, minimum) in [("2026-10-01", 2), ("2026-10-01", 6), ("2026-10-15", 2)] {
        question = Question { from, to: none, minimum }
        shown = officer().get("/report?from={from}&min_requests={minimum}")
        model.expect_report(shown, log, question)
        late_model.expect_lateness(shown, log, all_targets, question)
      }
    }
  })
}
