// A plain model of targets and lateness. Like model.tests, it's written from the spec's words, and
// calls nothing of the server's.
import json { Json }
import time { Date }
import server/scenarios { Reply }
import ./model { Case, Mark, Question, categories_of, has_in_each_language, like_it, mean, whole }

pub data Target { channel: Text, from: Date, service_id: Int?, seconds: Int?, working_days: Int? }
pub Target is Json

// The targets are in the order that they were set.
fn target_of(case: Case, targets: [Target]) -> Target? {
  fitting = targets.filter(target => {
    target.channel == case.channel
      and (target.service_id else case.service_id) == case.service_id
      and target.from <= model.uk_day(case.received_at)
  })

  fitting.sorted_by(target => (target.service_id is not none, target.from)).last()
}

fn day_after(day: Date) -> Date { day.plus_days(1) else panic("it's long before 9999") }

fn due_at(case: Case, targets: [Target]) -> Moment? {
  if case.is_withdrawn { return none }
  target = try target_of(case, targets)
  if target.seconds is some(seconds) { return case.received_at + 1s * seconds }

  var day = model.uk_day(case.received_at)
  var left = target.working_days else panic("a target has one limit")
  while left > 0 {
    day = day_after(day)
    if day.day_number() - day.monday().day_number() < 5 { left -= 1 }
  }

  var end = day.start_of_day()
  while model.uk_day(end) == day { end += 1h }
  end
}

fn is_late(case: Case, targets: [Target], now: Moment) -> Bool {
  due = due_at(case, targets) else return false
  if case.answered_at() is some(stopped) { stopped > due } else { now > due }
}

// `listed` is a page of all the requests.
pub fn expect_requests(listed: Reply, log: [Case], targets: [Target], now: Moment) {
  expect listed.int_at("items.size") == log.size
  for index, case in log {
    expect json.decode<Moment?>(listed.json_at("items.{index}.due_at")) == due_at(case, targets)
    expect listed.json_at("items.{index}.is_late") == "{is_late(case, targets, now)}"
  }
}

// ## The report

// What decides whether a request is due, late and compared.
data Judge { targets: List<Target>, now: Moment, minimum: Int }

fn Judge.due(self, cases: [Case]) -> List<Case> {
  cases.filter(case => due_at(case, @targets) is some(at) and at < @now)
}

// The time that a request was promised, as whether that's in working days, and how many.
fn Judge.promise(self, case: Case) -> (Bool, Int) {
  target = target_of(case, @targets) else panic("it's due")
  (target.seconds is none, target.seconds else target.working_days else panic("it has one limit"))
}

// Those of a request's category that were promised the same time.
fn Judge.alike(self, case: Case, due: [Case]) -> List<Case> {
  like_it(case, due).filter(other => @promise(other) == @promise(case))
}

fn Judge.compared(self, cases: [Case]) -> List<Case> {
  due = @due(cases)
  due.filter(case => has_in_each_language(@alike(case, due), @minimum))
}

// Returns the due requests of each row of the report. A category with none has one empty row.
fn Judge.rows(self, category: [Case]) -> List<List<Case>> {
  due = @due(category).sorted_by(case => @promise(case))
  if due.is_empty() { [[]] } else { due.group_by(case => @promise(case)).values() }
}

// Has 1 for each of a language's late requests, and 0 for each other that's due.
fn Judge.marks(self, cases: [Case], language: Str) -> List<F64> {
  own = @due(cases).filter(case => case.language == language)
  own.map(case => if is_late(case, @targets, @now) { 1.0 } else { 0.0 })
}

fn Judge.rate(self, cases: [Case], language: Str) -> Int {
  whole(mean(@marks(cases, language).map(mark => 10_000.0 * mark)))
}

// Each compared request stands for its row's rate in this language.
fn Judge.like_for_like(self, compared: [Case], language: Str) -> List<F64> {
  compared.map(case => F64(@rate(@alike(case, compared), language)))
}

fn Judge.total_gap(self, compared: [Case]) -> F64 {
  @like_for_like(compared, "welsh").sum() - @like_for_like(compared, "english").sum()
}

pub fn rates(welsh: Int, english: Int, difference: Int) -> Text {
  json.object()
    .put("welsh_per_10000", welsh)
    .put("english_per_10000", english)
    .put("gap_per_10000", difference)
    .finish()
}

fn Judge.expect_figures(self, shown: Reply, path: Str, cases: [Case]) {
  (due, compared) = (@due(cases), @compared(cases))
  live = cases.count(case => not case.is_withdrawn)
  promised = cases.count(case => due_at(case, @targets) is not none)
  for (field, count) in [
    ("logged", cases.size),
    ("compared", compared.size),
    ("excluded.total", cases.size - compared.size),
    ("excluded.withdrawn", cases.size - live),
    ("excluded.no_target", live - promised),
    ("excluded.not_yet_due", promised - due.size),
    ("excluded.too_few_in_category", due.size - compared.size),
  ] {
    expect shown.int_at("{path}.requests.{field}") == count
  }

  if has_in_each_language(due, 1) {
    (welsh, english) = (@rate(cases, "welsh"), @rate(cases, "english"))
    expect shown.json_at("{path}.raw") == rates(welsh, english, welsh - english)
  } else {
    expect shown.json_at("{path}.raw") == "null"
  }

  if compared.is_empty() {
    expect shown.json_at("{path}.adjusted") == "null"
    return
  }

  expect shown.json_at("{path}.adjusted") == rates(
    whole(mean(@like_for_like(compared, "welsh"))),
    whole(mean(@like_for_like(compared, "english"))),
    whole(@total_gap(compared) / F64(compared.size)),
  )
}

fn Judge.expect_departments(self, shown: Reply, cases: [Case]) {
  weight = @compared(cases).size
  var parts = List<(Int, Int)>()
  for index in 0..shown.int_at("lateness.departments.size") {
    path = "lateness.departments.{index}"
    (id, part) = (shown.int_at("{path}.id"), shown.int_at("{path}.contribution_per_10000"))
    own = cases.filter(case => case.department_id == id)
    expect shown.text_at("{path}.name") == own[0].department
    @expect_figures(shown, path, own)
    if @compared(own).is_empty() {
      expect part == 0
    } else {
      expect (F64(part) - @total_gap(@compared(own)) / F64(weight)).abs() <= 1.0
    }

    parts.push((id, part))
  }

  gap = if weight == 0 { 0 } else { shown.int_at("lateness.adjusted.gap_per_10000") }
  expect parts.map(part => part.0).sorted()
    == Set.of(cases.map(case => case.department_id)).keys().sorted()
  expect parts.sum(part => part.1) == gap
  expect parts == parts.sorted_by(((id, part)) => (if gap < 0 { part } else { -part }, id))
}

fn Judge.expect_row(self, shown: Reply, index: Int, category: Int, cases: [Case]) {
  path = "lateness.categories.{index}"
  for name in ["department_id", "department", "service_id", "service", "channel"] {
    expect shown.json_at("{path}.{name}") == shown.json_at("categories.{category}.{name}")
  }

  target = if cases.first() is some(case) { target_of(case, @targets) } else { none }
  expect shown.json_at("{path}.target_seconds") == json.encode(target?.seconds)
  expect shown.json_at("{path}.target_working_days") == json.encode(target?.working_days)

  expect shown.json_at("{path}.is_compared") == "{has_in_each_language(@due(cases), @minimum)}"
  expect shown.int_at("{path}.weight") == @compared(cases).size
  for language in ["welsh", "english"] {
    marks = @marks(cases, language)
    expect shown.int_at("{path}.{language}.due") == marks.size
    expect shown.int_at("{path}.{language}.late") == whole(marks.sum())
    expect shown.json_at("{path}.{language}.late_per_10000")
      == if marks.is_empty() { "null" } else { "{@rate(cases, language)}" }
  }
}

// This follows README.md, since the spec leaves the method open.
fn Judge.margin(self, compared: [Case], gap: Int) -> Int {
  rows = categories_of(compared).flat_map(category => @rows(category))
  by_row = rows.map(cases => cases.map(case => {
    value = if is_late(case, @targets, @now) { 1.0 } else { 0.0 }
    Mark { matter: case.matter, is_welsh: case.language == "welsh", value }
  }))

  (joined, matter_size) = (model.added_by_matters(by_row), model.matter_size(by_row))
  var pooled = joined, own = 0.0, step = 0.0, middle = 0.0
  for cases in rows {
    (size, share) = (F64(cases.size), F64(cases.size) / F64(compared.size))
    both = mean(@marks(cases, "welsh") + @marks(cases, "english"))
    var moved = 0.0
    for (language, sign) in [("welsh", 1.0), ("english", -1.0)] {
      marks = @marks(cases, language)
      n = F64(marks.size)
      doubts = rows.map(row => F64(row.size).powi(2) / F64(@marks(row, language).size))
      added = matter_size * size.powi(2) / n / doubts.sum()
      chance = (marks.sum() + added) / (n + 2.0 * added)
      own += share.powi(2) * chance * (1.0 - chance) / (n + 2.0 * added - 1.0)
      middle += sign * share * (chance - mean(marks))
      pooled += share.powi(2) * both * (1.0 - both) * size / (size - 1.0) / n
      moved += share / n
    }

    step = max(step, moved)
  }

  half_width = 1.959964 * max(own + joined, own * matter_size).sqrt()
  wider = whole((10_000.0 * max(1.959964 * pooled.sqrt() + step / 2.0, half_width)).floor()) + 1
  far_end = whole((10_000.0 * (middle.abs() + half_width)).floor()) + 1
  max(wider, if gap.abs() > wider { min(far_end, gap.abs() - 1) } else { far_end })
}

fn Judge.expect_finding(self, shown: Reply, compared: [Case]) {
  if compared.is_empty() {
    expect shown.json_at("lateness.finding")
      == `{"verdict":"too_few_requests","margin_per_10000":null}`
    return
  }

  margin = shown.int_at("lateness.finding.margin_per_10000")
  gap = shown.int_at("lateness.adjusted.gap_per_10000")
  expect margin == @margin(compared, gap)

  later = if gap > 0 { "welsh" } else { "english" }
  expect shown.text_at("lateness.finding.verdict")
    == if gap.abs() <= margin { "no_clear_gap" } else { "{later}_late_more_often" }
}

pub fn expect_lateness(shown: Reply, log: [Case], targets: [Target], question: Question) {
  judge = Judge { targets, now: model.at(shown.text_at("as_of")), minimum: question.minimum }
  cases = log.filter(case => question.covers(case))
  judge.expect_figures(shown, "lateness", cases)
  judge.expect_finding(shown, judge.compared(cases))
  judge.expect_departments(shown, cases)

  var index = 0
  for category, own in categories_of(cases) {
    for due in judge.rows(own) {
      judge.expect_row(shown, index, category, due)
      index += 1
    }
  }

  expect shown.int_at("lateness.categories.size") == index
}
