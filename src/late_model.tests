// A plain model of targets and lateness. Like model.tests, it's written from the spec's words, and
// calls nothing of the server's.
import json { Json }
import time { Date }
import server/scenarios { Reply }
import ./model { Case }

pub data Target { channel: Text, from: Date, service_id: Int?, seconds: Int?, working_days: Int? }
pub Target is Json

// The targets are in the order that they were set.
fn target_of(case: Case, targets: [Target]) -> Target? {
  fitting = targets.filter(target => {
    target.channel == case.channel
      and (target.service_id else case.service_id) == case.service_id
      and target.from <= model.uk_day(case.received_at)
  })

  fitting.sorted_by(target => (target.service_id is not none, target.from)).last()
}

fn day_after(day: Date) -> Date { day.plus_days(1) else panic("it's long before 9999") }

fn due_at(case: Case, targets: [Target]) -> Moment? {
  if case.is_withdrawn { return none }
  target = try target_of(case, targets)
  if target.seconds is some(seconds) { return case.received_at + 1s * seconds }

  var day = model.uk_day(case.received_at)
  var left = target.working_days else panic("a target has one limit")
  while left > 0 {
    day = day_after(day)
    if day.day_number() - day.monday().day_number() < 5 { left -= 1 }
  }

  var end = day.start_of_day()
  while model.uk_day(end) == day { end += 1h }
  end
}

fn is_late(case: Case, targets: [Target], now: Moment) -> Bool {
  due = due_at(case, targets) else return false
  if case.answered_at() is some(stopped) { stopped > due } else { now > due }
}

// `listed` is a page of all the requests.
pub fn expect_requests(listed: Reply, log: [Case], targets: [Target], now: Moment) {
  expect listed.int_at("items.size") == log.size
  for index, case in log {
    expect json.decode<Moment?>(listed.json_at("items.{index}.due_at")) == due_at(case, targets)
    expect listed.json_at("items.{index}.is_late") == "{is_late(case, targets, now)}"
  }
}
