// A plain model of the report, worked out from each request and reply. It's written from the spec's
// words, and calls nothing of the server's.
import time
import server/scenarios { Reply }

pub data Case {
  department_id: Int,
  service_id: Int,
  channel: Text,
  language: Text,
  received_at: Moment,
  replies: List<(Text, Moment)>,  // Each has its language, and when it was sent.
  is_withdrawn: Bool,
}

// What the officer asks for. Days are written as in 2026-03-29, so they compare as text.
pub data Question { from: Text?, to: Text?, minimum: Int }

pub fn at(text: Str) -> Moment { time.parse(text) else panic("it's a time") }

// This only knows the summer time of 2026.
fn Case.day_received(self) -> Text {
  is_summer = at("2026-03-29T01:00:00Z") <= @received_at < at("2026-10-25T01:00:00Z")
  "{time.date(if is_summer { @received_at + 1h } else { @received_at })}"
}

fn Question.covers(self, case: Case) -> Bool {
  day = case.day_received()
  (@from else day) <= day <= (@to else day)
}

fn Case.wait(self, now: Moment) -> Int {
  answers = @replies.filter(((language, _)) => language == @language or language == "bilingual")
  ((answers.map(((_, sent_at)) => sent_at).min() else now) - @received_at).seconds()
}

fn mean_wait(cases: [Case], language: Str, now: Moment) -> F64 {
  waits = cases.filter(case => case.language == language).map(case => case.wait(now))
  (F64(waits.sum()) / F64(waits.size)).round()
}

fn plain_gap(cases: [Case], now: Moment) -> F64 {
  mean_wait(cases, "welsh", now) - mean_wait(cases, "english", now)
}

fn like_it(case: Case, cases: [Case]) -> List<Case> {
  cases.filter(other => other.service_id == case.service_id and other.channel == case.channel)
}

fn has_in_each_language(cases: [Case], least: Int) -> Bool {
  ["welsh", "english"].all(language => cases.count(case => case.language == language) >= least)
}

pub fn expect_report(shown: Reply, log: [Case], question: Question) {
  now = at(shown.text_at("as_of"))
  cases = log.filter(case => question.covers(case))
  live = cases.filter(case => not case.is_withdrawn)
  compared = live.filter(case => has_in_each_language(like_it(case, live), question.minimum))
  expect shown.int_at("requests.logged") == cases.size
  expect shown.int_at("requests.compared") == compared.size
  expect shown.int_at("requests.excluded.total") == cases.size - compared.size
  expect shown.int_at("requests.excluded.withdrawn") == cases.size - live.size
  if has_in_each_language(live, 1) {
    expect F64(shown.int_at("raw.gap_seconds")) == plain_gap(live, now)
  } else {
    expect shown.json_at("raw") == "null"
  }

  if compared.is_empty() {
    expect shown.json_at("adjusted") == "null"
    return
  }

  // Each compared request stands for its category's gap, and the adjusted gap is their mean.
  gaps = compared.map(case => (case.department_id, plain_gap(like_it(case, live), now)))
  size = F64(compared.size)
  expect F64(shown.int_at("adjusted.gap_seconds"))
    == (gaps.map(pair => pair.1).sum() / size).round()
  expect shown.int_at("departments.size") == Set.of(cases.map(case => case.department_id)).size
  for index in 0..shown.int_at("departments.size") {
    id = shown.int_at("departments.{index}.id")
    exact = gaps.filter(pair => pair.0 == id).map(pair => pair.1).sum() / size
    expect (F64(shown.int_at("departments.{index}.contribution_seconds")) - exact).abs() <= 1.0
  }
}
