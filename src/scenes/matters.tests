// Requests that have been joined are one matter in the report's margins.
import random
import tasks
import server/scenarios { Reply }
import server/test_db
import ../late_model
import ../model { Question }
import ./drawn { log_random_case, repeat_days, set_random_target, set_up_five_services }
import ./helpers {
  Desk, add_desk, all_matters, november, officer, set_target, set_up_two_desks_and_targets, settle,
  with_server, withdraw,
}

with scenarios

fn verdicts(shown: Reply) -> (Text, Text) {
  (shown.text_at("finding.verdict"), shown.text_at("lateness.finding.verdict"))
}

fn margins(shown: Reply) -> (Int, Int) {
  (shown.int_at("finding.margin_seconds"), shown.int_at("lateness.finding.margin_per_10000"))
}

fn adjusted_gaps(shown: Reply) -> (Int, Int) {
  (shown.int_at("adjusted.gap_seconds"), shown.int_at("lateness.adjusted.gap_per_10000"))
}

test "each repeat counts in the gaps, and the margins widen to allow for its matter" {
  with_server(() => {
    (tai, _) = set_up_two_desks_and_targets()
    for language in ["welsh", "english"] {
      _ = tai.log(language, "email", november(2), 24h * 10)
      _ = tai.log(language, "email", november(2), 24h, times: 9)
    }

    alone = officer().get("/report")
    expect adjusted_gaps(alone) == (0, 0) and margins(alone) == (231_037, 3698)
    expect verdicts(alone) == ("no_clear_gap", "no_clear_gap")

    for day in [4, 5] {
      expect settle(tai.clerk, tai.log("welsh", "email", november(day), none), 1).status() == 201
    }

    repeated = officer().get("/report")
    expect adjusted_gaps(repeated) == (80_640, 1500) and margins(repeated) == (344_442, 5898)
    expect verdicts(repeated) == ("no_clear_gap", "no_clear_gap")
  })
}

// Of 20 requests in each language, only request 1 is slow. It's then asked again seven times.
fn report_on_one_slow_matter(is_chained: Bool) -> Reply {
  (tai, _) = set_up_two_desks_and_targets()
  _ = tai.log("welsh", "email", november(2), 24h * 28)
  _ = tai.log("welsh", "email", november(2), 24h, times: 19)
  _ = tai.log("english", "email", november(2), 24h, times: 20)

  first = officer().get("/report")
  expect verdicts(first) == ("no_clear_gap", "no_clear_gap")
  expect first.int_at("finding.margin_seconds") == 244_131

  var with_id = 1
  for day in [3, 4, 5, 6, 9, 10, 11] {
    id = tai.log("welsh", "email", november(day), none)
    expect settle(tai.clerk, id, with_id).status() == 201
    if is_chained { with_id = id }
  }

  officer().get("/report")
}

test "one slow matter isn't a clear gap, however often it's asked again and however it's settled" {
  var findings = Set<(Text, Text)>()
  for is_chained in [false, true] {
    with_server(() => {
      shown = report_on_one_slow_matter(is_chained)
      expect shown.int_at("requests.compared") == 47
      expect adjusted_gaps(shown) == (582_400, 2963)
      expect verdicts(shown) == ("no_clear_gap", "no_clear_gap")
      findings.add((shown.json_at("finding"), shown.json_at("lateness.finding")))
    })
  }

  expect findings.size == 1
}

// Makes one matter of these requests, by joining its parts two at a time in any order.
fn Desk.join_at_random(self, edit rng: random.Rng, ids: [Int]) {
  var parts: List<List<Int>> = ids.map(id => [id])
  while parts.size > 1 {
    (a, b) = (parts.swap_remove(rng.below(parts.size)), parts.swap_remove(rng.below(parts.size)))
    expect settle(@clerk, a[rng.below(a.size)], b[rng.below(b.size)]).status() == 201
    parts.push(a + b)
  }
}

// Taken separately, three copies of every request would halve the margins. Each matter also has a
// request that's withdrawn and one from October, which some of its others are joined through.
test "copies of a request are no new evidence once they're joined, in any order or category" {
  set_time_limit(120s)
  channels =
    each(["email", "email", "email"], ["email", "phone", "web"], ["phone", "web", "letter"])
  slow_in_ten = each(0, 3)
  var rng = random.new(slow_in_ten)
  with_server(() => {
    tai = add_desk("Tai")
    for channel in ["email", "phone", "web", "letter"] {
      set_target("\{\"channel\":\"{channel}\",\"from\":\"2026-10-01\",\"seconds\":172800}")
    }

    drawn = List.filled_by(24, index => {
      hours = if rng.below(10) < slow_in_ten { 192 + rng.below(96) } else { 1 + rng.below(40) }
      (if index < 10 { "welsh" } else { "english" }, 1h * hours)
    })

    firsts = drawn.map(((language, after)) => tai.log(language, "email", november(2), after))
    path = "/report?min_requests=2&from=2026-11-01"
    alone = margins(officer().get(path))
    for index, (language, after) in drawn {
      copies = channels.map(channel => tai.log(language, channel, november(2), after))
      mistake = tai.log(language, "email", november(2), after)
      earlier = tai.log(language, "email", november(2) - 48h, after + 48h)
      tai.join_at_random(edit rng, [firsts[index], mistake, earlier] + copies)
      expect withdraw(officer(), mistake).status() == 200
    }

    joined = margins(officer().get(path))
    for (was, now) in [(alone.0, joined.0), (alone.1, joined.1)] {
      expect was * 3 / 4 <= now <= was * 3 / 2
    }
  })
}

test "matters that are joined at the same time all become one" {
  set_time_limit(120s)
  with_server(() => {
    tai = add_desk("Tai")
    _ = tai.log("welsh", "letter", november(2), 24h, times: 6)
    for (id, with_id) in [(2, 1), (4, 3)] { expect settle(tai.clerk, id, with_id).status() == 201 }
    joins = [(1, 3), (5, 2), (4, 6)]
    statuses = simulate(only: [], () => tasks.map_index(3, task => {
      settle(tai.clerk, joins[task].0, joins[task].1).status()
    }))

    expect statuses == [201, 201, 201]
    expect test_db.rows(all_matters) == [["1 2 3 4 5 6"]]
  })
}

// The matters span languages, services, channels and periods.
test "the margins agree with a plain model, as more and more requests are joined" {
  set_time_limit(120s)
  var rng = random.new(each(0..3))
  with_server(() => {
    desks = set_up_five_services().filter(desk => desk.department == "Tai")
    var log = List.filled_by(70, index => log_random_case(edit rng, desks, repeat_days, "A{index}"))
    all_targets = List.filled_by(10, _ => set_random_target(edit rng, desks, repeat_days))
    for _ in 0..8 {
      for _ in 0..12 {
        (index, with_index) = (rng.below(log.size), rng.below(log.size))
        is_settled = settle(desks[0].clerk, index + 1, with_index + 1).status() == 201
        expect is_settled == (model.settle(edit log, index, with_index) == "201")
      }

      for (from, minimum) in [("2026-10-01", 2), ("2026-10-01", 6), ("2026-10-15", 2)] {
        question = Question { from, to: none, minimum }
        shown = officer().get("/report?from={from}&min_requests={minimum}")
        model.expect_report(shown, log, question)
        late_model.expect_lateness(shown, log, all_targets, question)
      }
    }
  })
}
