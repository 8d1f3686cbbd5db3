// Settling a repeat request with another's answer. What that does to the margins is in
// matters.tests.
import random
import sql
import tasks
import server/scenarios
import server/test_db
import ../late_model
import ../model { Question }
import ./drawn { log_random_case, repeat_days, set_random_target, set_up_five_services }
import ./helpers {
  Desk, add_desk, all_matters, ids_listed, november, officer, refusal, replies_to,
  set_up_two_desks_and_targets, settle, with_server, withdraw,
}

with scenarios

fn shown_with_replies(id: Int) -> (Text, Text) {
  (officer().get("/requests/{id}").body, officer().get("/requests/{id}/replies").body)
}

// Request 1 is a Welsh email of Tai's, received on the 2nd and answered on the 5th.
fn set_up_answered_email() -> (Desk, Desk) {
  (tai, treth) = set_up_two_desks_and_targets()
  expect tai.log("welsh", "email", november(2), 72h) == 1
  (tai, treth)
}

// ## The reply that's copied

test "a repeat is settled at the other request's answer, and keeps its own times in the report" {
  with_server(() => {
    (tai, _) = set_up_answered_email()
    _ = tai.log("welsh", "phone", november(4), none)
    _ = tai.add_service("Lettings").log("welsh", "email", november(4, 10), none)
    first = shown_with_replies(1)

    second = settle(tai.clerk, 2, 1)
    expect second.status() == 201 and second.int_at("id") == 2
    expect model.at(second.text_at("answered_at")) == november(5)
    expect second.int_at("wait_seconds") == 86_400 and second.json_at("is_late") == "true"
    expect replies_to(2) == [("welsh", november(5))]
    expect tai.clerk.get("/requests/2/replies").int_at("items.0.id")
      != tai.clerk.get("/requests/1/replies").int_at("items.0.id")
    expect shown_with_replies(1) == first
    expect replies_to(1).size == 1
      and tai.clerk.get("/requests/1").int_at("wait_seconds") == 259_200

    third = settle(tai.clerk, 3, 2)
    expect third.int_at("wait_seconds") == 82_800 and third.json_at("is_late") == "false"
    expect model.at(third.text_at("due_at")) == november(7, 0)
    expect ids_listed(tai.clerk, "is_waiting=true").is_empty()

    shown = officer().get("/report")
    expect shown.int_at("requests.logged") == 3
    expect shown.text_at("categories.1.channel") == "phone"
    expect shown.json_at("categories.1.welsh")
      == `{"requests":1,"still_waiting":0,"mean_seconds":86400}`
    expect shown.json_at("lateness.categories.1.welsh")
      == `{"due":1,"late":1,"late_per_10000":10000}`
  })
}

test "settling takes the first reply that stopped the other clock, and later changes leave it alone" {
  with_server(() => {
    tai = add_desk("Tai")
    answered = tai.log("english", "letter", november(9), none)
    repeat = tai.log("english", "letter", november(8), none)
    for (language, day) in [("english", 12), ("bilingual", 11), ("english", 11)] {
      expect tai.post_reply(answered, language, november(day)).status() == 201
    }

    expect settle(tai.clerk, repeat, answered).int_at("wait_seconds") == 259_200
    expect replies_to(repeat) == [("bilingual", november(11))]

    settled = shown_with_replies(repeat)
    expect tai.post_reply(answered, "english", november(10)).status() == 201
    expect withdraw(officer(), answered).status() == 200
    expect shown_with_replies(repeat) == settled
  })
}

test "settling passes over a reply that didn't stop the other clock, even one that ties" {
  with_server(() => {
    tai = add_desk("Tai")
    _ = tai.log("welsh", "letter", november(2), none, times: 2)
    for (language, day) in [("english", 3), ("english", 4), ("welsh", 4)] {
      expect tai.post_reply(1, language, november(day)).status() == 201
    }

    expect settle(tai.clerk, 2, 1).int_at("wait_seconds") == 172_800
    expect replies_to(2) == [("welsh", november(4))]
  })
}

test "settling moves a stopped clock back, but never on" {
  (own_wait, seconds) = each((1h, 3600), (72h, 172_800))
  with_server(() => {
    (tai, _) = set_up_answered_email()
    id = tai.log("welsh", "letter", november(3), own_wait)
    settled = settle(tai.clerk, id, 1)
    expect settled.status() == 201 and settled.int_at("wait_seconds") == seconds
    expect replies_to(id).size == 2
  })
}

test "an answer in the wrong language for a repeat is added, but leaves its clock running" {
  (asked_for, other) = each(("welsh", "english"), ("english", "welsh"))
  with_server(() => {
    tai = add_desk("Tai")
    answered = tai.log(other, "letter", november(2), 72h)
    repeat = tai.log(asked_for, "letter", november(3), none)

    // It ties, and has the higher id.
    expect tai.post_reply(answered, "bilingual", november(5)).status() == 201
    settled = settle(tai.clerk, repeat, answered)
    expect settled.status() == 201 and settled.json_at("answered_at") == "null"
    expect replies_to(repeat) == [(copy other, november(5))]
    expect ids_listed(tai.clerk, "is_waiting=true") == [repeat]

    expect tai.post_reply(answered, "bilingual", november(4)).status() == 201
    expect settle(tai.clerk, repeat, answered).int_at("wait_seconds") == 86_400
  })
}

// ## Refusals

test "a request isn't settled with an answer from before it was received" {
  with_server(() => {
    (tai, _) = set_up_answered_email()
    at_once = tai.log("welsh", "letter", november(5), none)
    expect settle(tai.clerk, at_once, 1).int_at("wait_seconds") == 0
    for after in [1ms, 1s] {
      id = tai.log("welsh", "letter", november(5) + after, none)
      expect refusal(settle(tai.clerk, id, 1)) == "400 request_id"
      expect ids_listed(tai.clerk, "is_waiting=true").has(id) and replies_to(id).is_empty()
    }
  })
}

const whole_log: Sql = """
  select request::text from request union select reply::text from reply
  union select joined::text from joined order by 1
  """

test "settling is refused for the first reason that fits, and then changes nothing" {
  with_server(() => {
    (tai, treth) = set_up_answered_email()
    settled = tai.log("welsh", "phone", november(4), none)
    expect settle(tai.clerk, settled, 1).status() == 201
    unanswered = tai.log("welsh", "letter", november(6), none)
    expect tai.post_reply(unanswered, "english", november(7)).status() == 201
    withdrawn = tai.log("welsh", "letter", november(2), 72h)
    withdrawn_unanswered = tai.log("welsh", "letter", november(2), none)
    for id in [withdrawn, withdrawn_unanswered] { expect withdraw(officer(), id).status() == 200 }
    log_before = test_db.rows(whole_log)

    expect settle(officer(), settled, 1).status() == 403
    expect officer().post("/requests/999/answered_with", "\{}").status() == 403
    for body in [
      "",
      "\{",
      "\{}",
      `{"request_id":null}`,
      `{"request_id":"1"}`,
      `{"request_id":1.5}`,
    ] {
      for id in [unanswered, withdrawn, 999] {
        expect tai.clerk.post("/requests/{id}/answered_with", body).status() == 400
      }
    }

    for with_id in [1, settled, unanswered, withdrawn, 999] {
      expect settle(tai.clerk, 999, with_id).status() == 404
      expect settle(treth.clerk, settled, with_id).status() == 404
      expect refusal(settle(tai.clerk, withdrawn, with_id)) == "409 withdrawn"
    }

    for id in [settled, unanswered] {
      for with_id in [id, 999, 0, Int.min_value(), Int.max_value()] {
        expect refusal(settle(tai.clerk, id, with_id)) == "400 request_id"
      }

      for with_id in [withdrawn, withdrawn_unanswered] {
        expect refusal(settle(tai.clerk, id, with_id)) == "409 withdrawn"
      }
    }

    expect refusal(settle(tai.clerk, settled, unanswered)) == "409 not_answered"
    expect test_db.rows(whole_log) == log_before
  })
}

test "another department's request is refused just as an unknown one is, whatever its state" {
  with_server(() => {
    (tai, treth) = set_up_answered_email()
    unanswered = tai.log("welsh", "letter", november(2), none)
    withdrawn = withdraw(officer(), tai.log("welsh", "letter", november(2), 1h)).int_at("id")
    id = treth.log("welsh", "letter", november(2), none)
    unknown = settle(treth.clerk, id, 999)
    for with_id in [1, unanswered, withdrawn] {
      refused = settle(treth.clerk, id, with_id)
      expect refusal(refused) == "400 request_id" and refused.body == unknown.body
    }

    expect replies_to(id).is_empty()
  })
}

// ## Retries, faults and races

test "settling again adds another reply, unless it's a retry under the same key" {
  with_server(() => {
    (tai, _) = set_up_answered_email()
    id = tai.log("welsh", "letter", november(3), none)
    keyed = tai.clerk.with_header("idempotency-key", "k")
    first = settle(keyed, id, 1)
    again = settle(keyed, id, 1)
    expect first.int_at("wait_seconds") == 172_800
    expect again.status() == 201 and again.body == first.body and replies_to(id).size == 1
    expect settle(tai.clerk, id, 1).int_at("wait_seconds") == 172_800 and replies_to(id).size == 2
  })
}

test "whatever fails, a settled clock and its reply are saved together, and a retry adds one" {
  set_time_limit(120s)
  with_server(() => {
    (tai, _) = set_up_answered_email()
    id = tai.log("welsh", "letter", november(3), none)
    answered = shown_with_replies(1)
    keyed = tai.clerk.with_header("idempotency-key", "k")
    first = simulate(() => settle(keyed, id, 1))

    is_saved = replies_to(id).size == 1
    expect is_saved == ids_listed(tai.clerk, "is_waiting=true").is_empty()
    expect is_saved != test_db.rows(all_matters).is_empty()
    if first.end is :status(201) { expect is_saved }

    expect settle(keyed, id, 1).int_at("wait_seconds") == 172_800
    expect replies_to(id).size == 1 and shown_with_replies(1) == answered
  })
}

test "two requests that are settled with each other at once both end at the earlier answer" {
  set_time_limit(120s)
  with_server(() => {
    (tai, _) = set_up_answered_email()
    _ = tai.log("welsh", "letter", november(2), 24h)
    statuses = simulate(only: [], () => tasks.map_index(2, task => {
      settle(tai.clerk, 1 + task, 2 - task).status()
    }))

    expect statuses == [201, 201]
    for id in [1, 2] {
      expect tai.clerk.get("/requests/{id}").int_at("wait_seconds") == 86_400
      expect replies_to(id).size == 2
    }
  })
}

test "settling while the other request is answered again and withdrawn goes by one state of it" {
  set_time_limit(120s)
  with_server(() => {
    (tai, _) = set_up_answered_email()
    id = tai.log("welsh", "letter", november(3), none)
    replies = simulate(only: [], () => tasks.map_index(2, task => {
      if task == 0 { return settle(tai.clerk, id, 1) }
      expect tai.post_reply(1, "bilingual", november(4)).status() == 201
      withdraw(officer(), 1)
    }))

    expect replies[1].status() == 200
    if replies[0].status() == 201 {
      [added] = replies_to(id) else panic("one reply was added")
      expect replies_to(1).has(added) and model.at(replies[0].text_at("answered_at")) == added.1
    } else {
      expect refusal(replies[0]) == "409 withdrawn" and replies_to(id).is_empty()
    }
  })
}

// ## Against a plain model

test "settling agrees with a plain model, in its refusals, its replies and the report" {
  set_time_limit(120s)
  var rng = random.new(each(0..3))
  with_server(() => {
    desks = set_up_five_services()
    var log = List.filled_by(40, index => log_random_case(edit rng, desks, repeat_days, "A{index}"))
    all_targets = List.filled_by(10, _ => set_random_target(edit rng, desks, repeat_days))
    var outcomes = Set<Text>()
    for _ in 0..200 {
      (index, with_index) = (rng.below(log.size), rng.below(log.size))
      desk = desks.first_where(desk => desk.service_id == log[index].service_id)
        else panic("a desk logged it")
      reply = settle(desk.clerk, index + 1, with_index + 1)
      outcome = if reply.status() == 201 { "201" } else { refusal(reply) }
      expect outcome == model.settle(edit log, index, with_index)
      outcomes.add(outcome)
    }

    expect outcomes.size == 4
    for index, case in log { expect replies_to(index + 1) == case.replies }
    late_model.expect_requests(officer().get("/requests"), log, all_targets, Clock.now())
    question = Question { from: none, to: none, minimum: 2 }
    shown = officer().get("/report?min_requests=2")
    model.expect_report(shown, log, question)
    late_model.expect_lateness(shown, log, all_targets, question)
  })
}
