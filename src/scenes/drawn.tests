// Draws councils' logs and targets at random, for the scenes that compare the server with the plain
// models in model.tests and late_model.tests.
import json
import random
import time
import ../late_model { Target }
import ../model { Case }
import ./helpers { Desk, add_desk, officer, set_target, withdraw }

// Returns a desk for each service. Their ids interleave, and one department has a single service.
pub fn set_up_five_services() -> List<Desk> {
  var desks = ["Tai", "Treth", "Parciau"].map(name => add_desk(name))
  for desk in copy desks[..2] { desks.push(desk.add_service("Appeals")) }
  desks
}

// Days for random requests that will be settled with each other. The second is in the midst of the
// first one's replies, so some come before it.
pub const repeat_days: List<Text> = ["2026-10-12", "2026-10-22"]

// The request arrives within two hours of the start of one of the days.
pub fn log_random_case(edit rng: random.Rng, desks: [Desk], days: [Text], reference: Str) -> Case {
  desk = desks[rng.below(desks.size)]
  channel = ["email", "phone"][rng.below(2)]
  language = ["welsh", "english"][rng.below(2)]
  midnight = model.at("{days[rng.below(days.size)]}T00:00:00Z")
  received_at = midnight - 2h + 1ms * rng.below(4 * 3_600_000)
  id = desk.post_request(reference, language, channel, received_at).int_at("id")
  var replies = List<(Text, Moment)>()
  for _ in 0..rng.below(4) {
    replied_in = ["welsh", "english", "bilingual"][rng.below(3)]
    sent_at = received_at + 1ms * rng.below(2_000_000_000)
    expect desk.post_reply(id, replied_in, sent_at).status() == 201
    replies.push((copy replied_in, sent_at))
  }

  is_withdrawn = rng.below(10) == 0
  if is_withdrawn { expect withdraw(officer(), id).status() == 200 }
  Case {
    department_id: desk.department_id,
    department: desk.department,
    service_id: desk.service_id,
    service: desk.service,
    channel,
    language,
    received_at,
    replies,
    is_withdrawn,
    matter: id,
  }
}

// Most allow about as long as replies take. The rest allow up to the longest that a target may.
pub fn set_random_target(edit rng: random.Rng, desks: [Desk], days: [Text]) -> Target {
  (is_in_seconds, is_long) = (rng.below(2) == 0, rng.below(4) == 0)
  seconds = 1 + rng.below(if is_long { 31_536_000 } else { 2_000_000 })
  working_days = 1 + rng.below(if is_long { 250 } else { 15 })
  target = Target {
    channel: ["email", "phone"][rng.below(2)],
    from: time.Date.parse(days[rng.below(days.size)]) else panic("it's a day"),
    service_id: if rng.below(2) == 0 { desks[rng.below(desks.size)].service_id } else { none },
    seconds: if is_in_seconds { seconds } else { none },
    working_days: if is_in_seconds { none } else { working_days },
  }

  set_target(json.encode(target))
  target
}
