// A plain model of the report, worked out from each request and reply. It's written from the spec's
// words, and calls nothing of the server's.
import json
import math { pi }
import time
import server/scenarios { Reply }

pub data Case {
  department_id: Int,
  department: Text,
  service_id: Int,
  service: Text,
  channel: Text,
  language: Text,
  received_at: Moment,
  replies: List<(Text, Moment)>,  // Each has its language, and when it was sent.
  is_withdrawn: Bool,
  matter: Int,  // Requests that have been joined have the same one.
}

// What the officer asks for. Days are written as in 2026-03-29, so they compare as text.
pub data Question { from: Text?, to: Text?, minimum: Int }

pub fn at(text: Str) -> Moment { time.parse(text) else panic("it's a time") }

// This only knows the summer times of 2026 and 2027.
pub fn uk_day(moment: Moment) -> time.Date {
  is_summer = at("2026-03-29T01:00:00Z") <= moment < at("2026-10-25T01:00:00Z")
    or at("2027-03-28T01:00:00Z") <= moment < at("2027-10-31T01:00:00Z")
  time.date(if is_summer { moment + 1h } else { moment })
}

pub fn Question.covers(self, case: Case) -> Bool {
  day = "{uk_day(case.received_at)}"
  (@from else day) <= day <= (@to else day)
}

pub fn Case.answered_at(self) -> Moment? {
  answers = @replies.filter(((language, _)) => language == @language or language == "bilingual")
  answers.map(((_, sent_at)) => sent_at).min()
}

fn Case.wait(self, now: Moment) -> Int { ((@answered_at() else now) - @received_at).seconds() }

fn Case.is_live_in(self, language: Str) -> Bool { @language == language and not @is_withdrawn }

// ## Repeat requests

// Has a clerk of its own department settle one request with another. Returns the status, and then
// a refusal's field or code.
pub fn settle(edit log: List<Case>, index: Int, with_index: Int) -> Text {
  (case, other) = (log[index], log[with_index])
  if case.is_withdrawn { return "409 withdrawn" }
  if with_index == index or other.department_id != case.department_id { return "400 request_id" }
  if other.is_withdrawn { return "409 withdrawn" }
  stopped = other.answered_at() else return "409 not_answered"
  if stopped < case.received_at { return "400 request_id" }

  answer = other.replies.first_where(((language, sent_at)) => {
    sent_at == stopped and (language == other.language or language == "bilingual")
  })

  log[index].replies.push(answer else panic("a reply stopped the clock"))
  (merged, kept) = (log[index].matter, log[with_index].matter)
  for edit one in log {
    if one.matter == merged { one.matter = kept }
  }

  "201"
}

// ## Categories

fn waits_in(cases: [Case], language: Str, now: Moment) -> List<F64> {
  cases.filter(case => case.is_live_in(language)).map(case => F64(case.wait(now)))
}

pub fn mean(values: [F64]) -> F64 { values.sum() / F64(values.size) }

pub fn whole(value: F64) -> Int { value.round().to_int() else panic("it's finite") }

fn mean_wait(cases: [Case], language: Str, now: Moment) -> Int {
  whole(mean(waits_in(cases, language, now)))
}

pub fn like_it(case: Case, cases: [Case]) -> List<Case> {
  cases.filter(other => other.service_id == case.service_id and other.channel == case.channel)
}

pub fn has_in_each_language(cases: [Case], least: Int) -> Bool {
  ["welsh", "english"].all(language => cases.count(case => case.is_live_in(language)) >= least)
}

pub fn compared_among(cases: [Case], minimum: Int) -> List<Case> {
  cases.filter(
    case => not case.is_withdrawn and has_in_each_language(like_it(case, cases), minimum)
  )
}

pub fn categories_of(cases: [Case]) -> List<List<Case>> {
  cases
    .sorted_by(case => (case.department_id, case.service_id, case.channel[..]))
    .group_by(case => (case.service_id, copy case.channel))
    .values()
}

fn expect_category(shown: Reply, path: Str, cases: [Case], minimum: Int, now: Moment) {
  expect shown.int_at("{path}.department_id") == cases[0].department_id
  expect shown.text_at("{path}.department") == cases[0].department
  expect shown.int_at("{path}.service_id") == cases[0].service_id
  expect shown.text_at("{path}.service") == cases[0].service
  expect shown.text_at("{path}.channel") == cases[0].channel
  expect shown.json_at("{path}.is_compared") == "{has_in_each_language(cases, minimum)}"
  expect shown.int_at("{path}.weight") == compared_among(cases, minimum).size
  expect shown.int_at("{path}.withdrawn") == cases.count(case => case.is_withdrawn)
  for language in ["welsh", "english"] {
    own = cases.filter(case => case.is_live_in(language))
    expect shown.int_at("{path}.{language}.requests") == own.size
    expect shown.int_at("{path}.{language}.still_waiting")
      == own.count(case => case.answered_at() is none)
    expect shown.json_at("{path}.{language}.mean_seconds")
      == if own.is_empty() { "null" } else { "{mean_wait(own, language, now)}" }
  }
}

// ## Counts and gaps

// Each compared request stands for its category's mean wait in this language.
fn like_for_like(compared: [Case], language: Str, now: Moment) -> List<F64> {
  compared.map(case => F64(mean_wait(like_it(case, compared), language, now)))
}

fn total_gap(compared: [Case], now: Moment) -> F64 {
  like_for_like(compared, "welsh", now).sum() - like_for_like(compared, "english", now).sum()
}

// The council's figures have no prefix, and a department's have one such as "departments.0.".
fn expect_figures(shown: Reply, prefix: Str, cases: [Case], minimum: Int, now: Moment) {
  compared = compared_among(cases, minimum)
  withdrawn = cases.count(case => case.is_withdrawn)
  expect shown.int_at("{prefix}requests.logged") == cases.size
  expect shown.int_at("{prefix}requests.compared") == compared.size
  expect shown.int_at("{prefix}requests.excluded.total") == cases.size - compared.size
  expect shown.int_at("{prefix}requests.excluded.withdrawn") == withdrawn
  expect shown.int_at("{prefix}requests.excluded.too_few_in_category")
    == cases.size - compared.size - withdrawn

  if has_in_each_language(cases, 1) {
    (welsh, english) = (mean_wait(cases, "welsh", now), mean_wait(cases, "english", now))
    expect shown.int_at("{prefix}raw.welsh_seconds") == welsh
    expect shown.int_at("{prefix}raw.english_seconds") == english
    expect shown.int_at("{prefix}raw.gap_seconds") == welsh - english
  } else {
    expect shown.json_at("{prefix}raw") == "null"
  }

  if compared.is_empty() {
    expect shown.json_at("{prefix}adjusted") == "null"
    return
  }

  for language in ["welsh", "english"] {
    expect shown.int_at("{prefix}adjusted.{language}_seconds")
      == whole(mean(like_for_like(compared, language, now)))
  }

  expect shown.int_at("{prefix}adjusted.gap_seconds")
    == whole(total_gap(compared, now) / F64(compared.size))
}

fn expect_departments(shown: Reply, cases: [Case], minimum: Int, now: Moment) {
  compared = compared_among(cases, minimum)
  var parts = List<(Int, Int)>()
  for index in 0..shown.int_at("departments.size") {
    id = shown.int_at("departments.{index}.id")
    own = cases.filter(case => case.department_id == id)
    expect shown.text_at("departments.{index}.name") == own[0].department
    expect_figures(shown, "departments.{index}.", own, minimum, now)

    seconds = shown.int_at("departments.{index}.contribution_seconds")
    own_compared = compared_among(own, minimum)
    if own_compared.is_empty() {
      expect seconds == 0
    } else {
      expect (F64(seconds) - total_gap(own_compared, now) / F64(compared.size)).abs() <= 1.0
    }

    parts.push((id, seconds))
  }

  gap = if compared.is_empty() { 0 } else { shown.int_at("adjusted.gap_seconds") }
  expect parts.map(part => part.0).sorted()
    == Set.of(cases.map(case => case.department_id)).keys().sorted()
  expect parts.sum(part => part.1) == gap
  expect parts == parts.sorted_by(((id, seconds)) => (if gap < 0 { seconds } else { -seconds }, id))
}

// ## The margin

// Finds the 97.5th percentile of Student's t by adding up its density, where the server has a
// series. With t = sqrt(degrees) * tan(angle), the density is cos(angle) to the power degrees - 1.
fn student_t(degrees: F64) -> F64 {
  step = pi / 2.0 / 20_000.0
  slices = List.filled_by(20_000, i => ((F64(i) + 0.5) * step).cos().pow(degrees - 1.0))
  var left = 0.95 * slices.sum()
  for i, slice in slices {
    if slice >= left {
      return degrees.sqrt() * ((F64(i) + left / slice) * step).tan()
    }

    left -= slice
  }

  panic("95% is less than the whole")
}

fn squares_about_mean(waits: [F64]) -> F64 { waits.map(wait => (wait - mean(waits)).powi(2)).sum() }

// A compared request's matter, and its value of whatever is being compared.
pub data Mark { matter: Int, is_welsh: Bool, value: F64 }

fn values_of(marks: [Mark]) -> List<F64> { marks.map(mark => mark.value) }

fn count_matters(marks: [Mark]) -> F64 { F64(Set.of(marks.map(mark => mark.matter)).size) }

// Adds up the products of the pulls of each two requests in one matter. `pull` is given a request,
// those of its category in its own language, and those in the other.
fn products(categories: [List<Mark>], pull: fn(Mark, [Mark], [Mark]) -> F64) -> F64 {
  compared = F64(categories.sum(marks => marks.size))
  pulls = categories.flat_map(marks => marks.map(mark => {
    own = marks.filter(other => other.is_welsh == mark.is_welsh)
    others = marks.filter(other => other.is_welsh != mark.is_welsh)
    share = F64(if mark.is_welsh { marks.size } else { -marks.size }) / compared
    (mark.matter, share * pull(mark, own, others))
  }))

  var total = 0.0
  for i, a in pulls {
    for j, b in pulls {
      if i != j and a.0 == b.0 { total += a.1 * b.1 }
    }
  }

  total
}

// What the matters add to the gap's variance. This follows README.md, since the spec leaves the
// method open.
pub fn added_by_matters(categories: [List<Mark>]) -> F64 {
  seen = products(categories, (mark, own, others) => {
    (mark.value - mean(values_of(own) + values_of(others))) / F64(own.size)
  })

  usual = products(categories, (_, own, others) => {
    squares = squares_about_mean(values_of(own)) + squares_about_mean(values_of(others))
    (squares / F64(own.size + others.size - 2)).sqrt() / F64(own.size)
  })

  either = [true, false].map(is_welsh => products(categories, (mark, own, others) => {
    asked_in = if mark.is_welsh == is_welsh { own } else { others }
    size = own.count(other => other.matter == mark.matter)
    chance = count_matters(asked_in) / (count_matters(own) + count_matters(others))
    chance.sqrt() * (mark.value - mean(values_of(asked_in))) / F64(max(asked_in.size, size))
  }))

  max(max(0.0, either.sum()), max(seen, usual))
}

pub fn matter_size(categories: [List<Mark>]) -> F64 {
  compared = F64(categories.sum(marks => marks.size))
  squares = categories.map(marks => {
    welsh = marks.count(mark => mark.is_welsh)
    (F64(marks.size) / compared).powi(2) * (1.0 / F64(welsh) + 1.0 / F64(marks.size - welsh))
  })

  1.0 + max(0.0, products(categories, (_, own, _) => 1.0 / F64(own.size))) / squares.sum()
}

// Each term is a part of the gap's variance, and its degrees of freedom.
fn t_margin(terms: [(F64, F64)], added: F64) -> F64 {
  variance = terms.map(term => term.0).sum()
  degrees = variance.powi(2) / terms.map(((part, freedom)) => part.powi(2) / freedom).sum()
  student_t(if degrees < 4.0 { degrees.floor() } else { degrees }) * (variance + added).sqrt()
}

fn welch_margin(compared: [Case], now: Moment, added: F64) -> F64 {
  var terms = List<(F64, F64)>()
  for cases in categories_of(compared) {
    for language in ["welsh", "english"] {
      waits = waits_in(cases, language, now)
      freedom = F64(waits.size - 1)
      variance = squares_about_mean(waits) / freedom
      share = F64(cases.size) / F64(compared.size)
      terms.push((share.powi(2) * variance / F64(waits.size), freedom))
    }
  }

  t_margin(terms, added)
}

fn student_margin(compared: [Case], now: Moment, added: F64) -> F64 {
  terms = categories_of(compared).map(cases => {
    (welsh, english) = (waits_in(cases, "welsh", now), waits_in(cases, "english", now))
    freedom = F64(cases.size - 2)
    variance = (squares_about_mean(welsh) + squares_about_mean(english)) / freedom
    share = F64(cases.size) / F64(compared.size)
    (share.powi(2) * variance * F64(cases.size) / F64(welsh.size * english.size), freedom)
  })

  t_margin(terms, added)
}

fn expect_finding(shown: Reply, compared: [Case], now: Moment) {
  if compared.is_empty() {
    expect shown.json_at("finding") == `{"verdict":"too_few_requests","margin_seconds":null}`
    return
  }

  added = added_by_matters(categories_of(compared).map(cases => cases.map(case => {
    Mark { matter: case.matter, is_welsh: case.language == "welsh", value: F64(case.wait(now)) }
  })))

  // The server's t is good to one part in 3,000, and it rounds the margin up to a second.
  margin = shown.int_at("finding.margin_seconds")
  exact = max(welch_margin(compared, now, added), student_margin(compared, now, added))
  expect (F64(margin) - exact).abs() <= exact / 3000.0 + 1.0

  gap = shown.int_at("adjusted.gap_seconds")
  slower = if gap > 0 { "welsh" } else { "english" }
  expect shown.text_at("finding.verdict")
    == if gap.abs() <= margin { "no_clear_gap" } else { "{slower}_speakers_wait_longer" }
}

// ## The whole report

fn day_json(day: Text?) -> Text {
  if day is some(text) { json.quote(text) } else { "null" }
}

pub fn expect_report(shown: Reply, log: [Case], question: Question) {
  (minimum, now) = (question.minimum, at(shown.text_at("as_of")))
  expect shown.json_at("from") == day_json(question.from)
  expect shown.json_at("to") == day_json(question.to)
  expect shown.int_at("min_requests") == minimum

  cases = log.filter(case => question.covers(case))
  expect_figures(shown, "", cases, minimum, now)
  expect_finding(shown, compared_among(cases, minimum), now)
  expect_departments(shown, cases, minimum, now)

  categories = categories_of(cases)
  expect shown.int_at("categories.size") == categories.size
  for index, own in categories {
    expect_category(shown, "categories.{index}", own, minimum, now)
  }
}
