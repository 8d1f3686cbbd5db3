// Targets, and the due times that they give requests.
import json
import random
import tasks
import server/scenarios { anonymous, wait }
import ../late_model { Target }
import ../model
import ./drawn { log_random_case, set_random_target, set_up_five_services }
import ./helpers {
  Desk, add_desk, add_officer, email_target, ids_listed, is_refused, november, officer, opening,
  phone_target, refusal, set_target, set_up_two_desks_and_targets, with_server, withdraw,
}

with scenarios

// ## Setting a target

test "only an officer sets a target, in their own name, and anyone who's signed in lists them" {
  with_server(() => {
    tai = add_desk("Tai")
    first = officer().post("/targets", email_target)
    expect first.status() == 201
    for (field, value) in [
      ("id", "1"),
      ("channel", `"email"`),
      ("from", `"2026-10-01"`),
      ("service_id", "null"),
      ("seconds", "null"),
      ("working_days", "2"),
      ("set_by", "1"),
    ] {
      expect first.json_at(field) == value
    }

    expect 0s <= Clock.now() - model.at(first.text_at("set_at")) < 1s
    (account_id, nia) = add_officer("Nia")
    expect nia.post("/targets", phone_target).int_at("set_by") == account_id
    expect tai.clerk.post("/targets", email_target).status() == 403

    expect anonymous().get("/targets").status() == 401
    expect tai.clerk.get("/targets").int_at("items.size") == 2
    page = tai.clerk.get("/targets?limit=1")
    expect page.json_at("items") == "[{first.body}]"
    expect tai.clerk.get("/targets?after={page.text_at("next")}").int_at("items.0.seconds") == 600
  })
}

test "a target needs a channel, a day from 2000 on, and exactly one limit that's in range" {
  with_server(() => {
    _ = add_desk("Tai")
    for body in [
      `{"channel":"email","from":"2026-10-01","working_days":2,"seconds":600}`,
      `{"channel":"email","from":"2026-10-01"}`,
      `{"channel":"email","from":"2026-10-01","working_days":null,"seconds":null}`,
      `{"channel":"email","from":"2026-10-01","working_days":0}`,
      `{"channel":"email","from":"2026-10-01","working_days":251}`,
      `{"channel":"email","from":"2026-10-01","working_days":1.5}`,
      `{"channel":"email","from":"2026-10-01","seconds":0}`,
      `{"channel":"email","from":"2026-10-01","seconds":31536001}`,
      `{"channel":"email","from":"2026-10-01","working_days":2,"service_id":99}`,
      `{"channel":"email","from":"2026-10-01","working_days":2,"service":1}`,
      `{"channel":"email","from":"1999-12-31","working_days":2}`,
      `{"channel":"email","from":"2026-02-29","working_days":2}`,
      `{"channel":"email","from":"2026-10-01T00:00:00Z","working_days":2}`,
      `{"channel":"email","working_days":2}`,
      `{"channel":"pigeon","from":"2026-10-01","working_days":2}`,
      `{"from":"2026-10-01","working_days":2}`,
    ] {
      expect officer().post("/targets", body).status() == 400
    }

    expect officer().get("/targets").int_at("items.size") == 0
    set_target(`{"channel":"web","from":"2000-01-01","seconds":1,"service_id":1}`)
    set_target(`{"channel":"web","from":"9999-12-31","seconds":31536000}`)
    set_target(`{"channel":"web","from":"2026-10-01","working_days":1,"seconds":null}`)
    set_target(`{"channel":"web","from":"2026-10-01","working_days":250,"service_id":null}`)
  })
}

test "a target that's retried under one key is set once" {
  with_server(() => {
    client = officer().with_header("idempotency-key", "k")
    _ = simulate(only: [:lost_reply], () => client.post("/targets", email_target))
    expect client.post("/targets", email_target).status() == 201
    expect officer().get("/targets").int_at("items.size") == 1
  })
}

test "the database itself refuses to change or remove a target" {
  with_server(() => {
    set_target(email_target)
    expect is_refused("update target set working_days = 3")
    expect is_refused("delete from target")
    expect is_refused("truncate target")
  })
}

// ## Due times

fn Desk.due_times(self) -> List<Moment?> {
  listed = @clerk.get("/requests")
  List.filled_by(listed.int_at("items.size"), index => {
    json.decode<Moment?>(listed.json_at("items.{index}.due_at"))
  })
}

fn Desk.log_four_emails(self) {
  for text in [
    "2026-10-22T09:00:00Z",  // the Thursday before the clocks change
    "2026-10-07T23:30:00Z",  // already Thursday in the UK
    "2026-10-10T12:00:00Z",  // a Saturday
    "2026-09-30T22:59:59Z",  // the last second before the target begins
  ] {
    expect @post_request(text, at: model.at(text)).status() == 201
  }
}

test "working days end at a UK midnight, and skip weekends" {
  with_server(() => {
    (tai, _) = set_up_two_desks_and_targets()
    tai.log_four_emails()
    expect tai.due_times() == [
      model.at("2026-10-27T00:00:00Z"),
      model.at("2026-10-12T23:00:00Z"),
      model.at("2026-10-13T23:00:00Z"),
      none,
    ]
    expect ids_listed(tai.clerk, "is_late=true") == [1, 2, 3]
    expect tai.clerk.get("/requests/4").json_at("is_late") == "false"
  })
}

// The 24th is a Thursday. Christmas Day and Monday the 28th are both bank holidays.
test "bank holidays count as working days" {
  with_server(() => {
    (tai, _) = set_up_two_desks_and_targets()
    expect tai.post_request("A1", at: model.at("2026-12-24T09:00:00Z")).text_at("due_at")
      == "2026-12-29T00:00:00.000Z"
  })
}

test "a service's own target is preferred, then the latest day, then the highest id" {
  with_server(() => {
    (tai, _) = set_up_two_desks_and_targets()
    tai.log_four_emails()
    var expected = tai.due_times()
    set_target(`{"channel":"email","from":"2026-10-15","service_id":1,"working_days":5}`)
    set_target(`{"channel":"email","from":"2026-10-20","working_days":1}`)
    expected[0] = model.at("2026-10-30T00:00:00Z")
    expect tai.due_times() == expected

    set_target(`{"channel":"email","from":"2026-10-15","service_id":1,"seconds":3600}`)
    expected[0] = model.at("2026-10-22T10:00:00Z")
    expect tai.due_times() == expected
    expect tai.clerk.get("/targets").int_at("items.size") == 5
  })
}

test "a request is late unless a reply in its language came by its due time, or it's withdrawn" {
  with_server(() => {
    (tai, treth) = set_up_two_desks_and_targets()
    received_at = november(2)
    for reference in ["A", "B", "C"] {
      expect tai.post_request(reference, "welsh", "phone", received_at).text_at("due_at")
        == "2026-11-02T09:10:00.000Z"
    }

    for (id, language, after, is_late) in [
      (1, "bilingual", 600s, false),
      (2, "english", 60s, true),
      (2, "welsh", 601s, true),
      (3, "english", 60s, true),
    ] {
      expect tai.post_reply(id, language, received_at + after).json_at("is_late") == "{is_late}"
    }

    expect ids_listed(tai.clerk, "channel=phone&is_late=true") == [2, 3]
    expect ids_listed(tai.clerk, "channel=phone&is_late=true&is_waiting=true") == [3]
    expect ids_listed(treth.clerk, "channel=phone&is_late=true").is_empty()
    expect refusal(tai.clerk.get("/requests?is_late=")) == "400 is_late"

    withdrawn = withdraw(officer(), 3)
    expect withdrawn.json_at("due_at") == "null" and withdrawn.json_at("is_late") == "false"
  })
}

test "a waiting request turns late when its due time passes, or its reply is dated after that" {
  with_server(() => {
    (tai, _) = set_up_two_desks_and_targets()
    received_at = Clock.now() - 599s
    for reference in ["A", "B"] {
      _ = tai.post_request(reference, "welsh", "phone", received_at)
    }

    _ = tai.post_reply(2, "welsh", received_at + 601s)
    expect ids_listed(tai.clerk, "is_late=true") == [2]
    wait(2s)
    expect ids_listed(tai.clerk, "is_late=true") == [1, 2]
  })
}

test "of targets that are set while requests are being logged, the highest id holds for them all" {
  with_server(() => {
    tai = add_desk("Tai")
    _ = simulate(only: [], () => tasks.map_index(3, task => {
      set_target("\{\"channel\":\"email\",\"from\":\"2026-10-01\",\"seconds\":{task + 1}}")
      expect tai.post_request("A{task}").status() == 201
    }))

    seconds = tai.clerk.get("/targets").int_at("items.2.seconds")
    expect tai.due_times() == [some(opening + 1s * seconds); 3]
  })
}

// Every day of the week, around each change of the clocks.
const changing_weeks: List<Text> =
  List.filled_by(7, i => "2026-03-{25 + i}") + List.filled_by(7, i => "2026-10-{21 + i}")

test "due times agree with a plain model, as more and more targets are set" {
  set_time_limit(120s)
  var rng = random.new(each(0..3))
  with_server(() => {
    desks = set_up_five_services()
    log = List.filled_by(60, index => log_random_case(edit rng, desks, changing_weeks, "A{index}"))
    var so_far = List<Target>()
    for _ in 0..30 {
      so_far.push(set_random_target(edit rng, desks, changing_weeks))
      late_model.expect_requests(officer().get("/requests"), log, so_far, Clock.now())
    }
  })
}
