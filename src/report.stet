// The language officer's report.
import error
import format { Flat }
import json { Json }
import time { Date }
import server/db { Tx }
import server/http
import server/row
import server/verbs { Verbs }
import ./access { Login, Officer }
import ./catalog { CategoryName }
import ./chance
import ./contributions { Contribution }
import ./finding { Finding }
import ./gap {
  Category, Counts, Gap, Minimum, Sample, has_enough, mean_of, nearest, weight_of, weighted_gap_of,
}
import ./lateness { Lateness }
import ./measure { Measure }
import ./queries
import ./summary { Line, Period }
import ./tallies { Tally }

pub fn add_routes(edit router: http.Router<Login>) {
  // The margins read each request that's joined to another, and there may be millions.
  limits = http.Options { cpu: 10s, memory: 1 << 30 }
  router.with(limits, group => group.query("GET /report", show_report))
}

type Day = Date where it.year >= 1, "can't be in the year 0"  // Postgres has no such year.

data Wanted is http.Query { from: Day? = none, to: Day? = none, min_requests: Minimum = 10 }

pub type Waits {}

pub Waits is Measure {
  fn margin(compared: [Category], minimum: Minimum) -> Int { chance.margin(compared, minimum) }

  margin_name = "margin_seconds"
  welsh_worse_name = "welsh_speakers_wait_longer"
  english_worse_name = "english_speakers_wait_longer"
}

data Report {
  from: Date?,
  to: Date?,
  as_of: Moment,
  min_requests: Int,
  requests: Counts,
  raw: Gap?,
  adjusted: Gap?,
  finding: Finding<Waits>,
  departments: List<DepartmentView>,
  categories: List<CategoryView>,
  lateness: Lateness,
}

Report is Json { writes_null = true }

fn show_report(officer: Officer, edit tx: Tx, request: http.Request, wanted: Wanted) -> Report {
  // The report is made from the summary and the tallies of the period that was asked for, with the
  // minimum that was asked for, and is only sent if its numbers logged are a plain count's.
  spec asked = Period { from: wanted.from, to: wanted.to }
  claim if succeeds {
    any summary.lines(_, _, days) returned summed {
      any tallies.in_period(_, _, same_days) returned tallied {
        days == asked
          and same_days == asked
          and identical(result, assemble(summed, tallied, asked, wanted.min_requests, result.as_of))
      }
    }
  }

  claim if succeeds {
    any summary.count_logged(_, _, days) returned logged {
      days == asked
        and logged == result.requests.logged
        and logged == result.lateness.requests.logged
    }
  }

  queries.check_all_used(request, queries.names_in<Wanted>)
  if wanted.from is some(from) and wanted.to is some(to) and to.is_before(from) {
    fail error.bad_request("The period ends before it begins.")
  }

  period = Period { from: wanted.from, to: wanted.to }
  lines = summary.lines(edit tx, officer, period)
  due_and_late = tallies.in_period(edit tx, officer, period)
  as_of = row.required(tx.one<Moment>("select now()"))
  report = assemble(lines, due_and_late, period, wanted.min_requests, as_of)

  // A proof can't see what a statement does, so both are checked against a plain count.
  count = summary.count_logged(edit tx, officer, period)
  if report.requests.logged != count or report.lateness.requests.logged != count {
    panic("the report doesn't count each request once")
  }

  report
}

fn assemble(
  lines: [Line],
  due_and_late: [Tally],
  period: Period,
  minimum: Minimum,
  as_of: Moment,
) -> Report {
  spec all = lines.map(line => line.category())
  claim result.from == period.from and result.to == period.to and result.as_of == as_of
  claim result.min_requests == minimum

  // Each figure is the one that's proved in its own module.
  claim result.requests == gap.count(all, minimum)
  claim result.raw == gap.raw(all) and result.adjusted == gap.adjusted(all, minimum)
  claim result.finding == finding.test_gap<Waits>(all, minimum)
  claim result.departments.map(view => view.part()) == contributions.ranked(all, minimum)
  claim every view in result.departments { shows_department(view, lines, minimum) }
  claim result.categories.size == lines.size
  claim every i in 0..lines.size { shows_category(result.categories[i], lines[i], minimum) }
  claim result.lateness == lateness.assemble(due_and_late, minimum)

  // An officer who checks the report against itself finds that it adds up, and gets the adjusted
  // figures from the weights and the means that it shows.
  spec shown = result.categories
  claim result.requests.compared + result.requests.excluded.total == result.requests.logged
  claim shown.sum(view => view.weight) == result.requests.compared
  claim shown.sum(view => view.welsh.requests + view.english.requests + view.withdrawn)
    == result.requests.logged
  claim if result.adjusted is some(adjusted) {
    adjusted.welsh == nearest(weighted_welsh(shown), result.requests.compared)
      and adjusted.english == nearest(weighted_english(shown), result.requests.compared)
      and adjusted.difference
        == nearest(weighted_welsh(shown) - weighted_english(shown), result.requests.compared)
  }

  claim result.departments.sum(view => view.contribution_seconds)
    == (result.adjusted?.difference else 0)
  claim finding.follows_from(result.finding, result.adjusted?.difference)
  claim if result.finding.margin is some(seconds) {
    seconds == chance.margin(all.filter(c => has_enough(c, minimum)), minimum)
  }

  categories = lines.map(line => line.category())
  Report {
    from: period.from,
    to: period.to,
    as_of,
    min_requests: minimum,
    requests: gap.count(categories, minimum),
    raw: gap.raw(categories),
    adjusted: gap.adjusted(categories, minimum),
    finding: finding.test_gap<Waits>(categories, minimum),
    departments: view_departments(lines, minimum),
    categories: view_categories(lines, minimum),
    lateness: lateness.assemble(due_and_late, minimum),
  }
}

// The gaps are the department's own, as if it were the whole council.
data DepartmentView {
  id: Int,
  name: Text,
  contribution_seconds: Int,
  requests: Counts,
  raw: Gap?,
  adjusted: Gap?,
}

DepartmentView is Json { writes_null = true }

spec fn DepartmentView.part(self) -> Contribution {
  Contribution { department_id: @id, amount: @contribution_seconds }
}

spec fn shows_department(view: DepartmentView, lines: [Line], minimum: Minimum) -> Bool {
  shows_own(view, lines.filter(line => line.name.department_id == view.id), minimum)
}

spec fn shows_own(view: DepartmentView, own: [Line], minimum: Minimum) -> Bool {
  opaque
  categories = own.map(line => line.category())
  own.any(line => line.name.department == view.name)
    and view.requests == gap.count(categories, minimum)
    and view.raw == gap.raw(categories)
    and view.adjusted == gap.adjusted(categories, minimum)
}

fn view_departments(lines: [Line], minimum: Minimum) -> List<DepartmentView> {
  spec all = lines.map(line => line.category())
  claim result.map(view => view.part()) == contributions.ranked(all, minimum)
  claim every view in result { shows_department(view, lines, minimum) }
  claim result.sum(view => view.contribution_seconds)
    == nearest(all.sum(c => weighted_gap_of(c, minimum)), all.sum(c => weight_of(c, minimum)))

  by_department = lines.group_by(line => line.name.department_id)
  parts = contributions.ranked(lines.map(line => line.category()), minimum)
  views = parts.map(part => {
    own = by_department.get(part.department_id) else panic("each part is from some lines")
    view_department(part, own, minimum)
  })

  prove every i in 0..parts.size { views[i].contribution_seconds == parts[i].amount }
  prove views.sum(view => view.contribution_seconds) == parts.sum(part => part.amount)
  views
}

fn view_department(part: Contribution, lines: [Line], minimum: Minimum) -> DepartmentView {
  claim result.part() == part and shows_own(result, lines, minimum)

  categories = lines.map(line => line.category())
  DepartmentView {
    id: part.department_id,
    name: lines[0].name.department,
    contribution_seconds: part.amount,
    requests: gap.count(categories, minimum),
    raw: gap.raw(categories),
    adjusted: gap.adjusted(categories, minimum),
  }
}

data CategoryView {
  name: Flat<CategoryName>,
  is_compared: Bool,
  weight: Int,
  welsh: SampleView,
  english: SampleView,
  withdrawn: Int,
}

spec fn shows_category(view: CategoryView, line: Line, minimum: Int) -> Bool {
  view.name.value == line.name
    and view.is_compared == has_enough(line.category(), minimum)
    and view.weight == weight_of(line.category(), minimum)
    and shows_sample(view.welsh, line.welsh_requests, line.welsh_waiting, line.welsh_seconds)
    and shows_sample(
      view.english, line.english_requests, line.english_waiting, line.english_seconds,
    )
    and view.withdrawn == line.withdrawn
}

spec fn shows_sample(view: SampleView, requests: Int, waiting: Int, seconds: Int) -> Bool {
  view.requests == requests and view.still_waiting == waiting and match view.mean_seconds {
    some(mean) => requests >= 1 and mean == nearest(seconds, requests)
    none => requests == 0
  }
}

spec fn weighted_welsh(views: [CategoryView]) -> Int {
  views.sum(view => view.weight * (view.welsh.mean_seconds else 0))
}

spec fn weighted_english(views: [CategoryView]) -> Int {
  views.sum(view => view.weight * (view.english.mean_seconds else 0))
}

fn view_categories(lines: [Line], minimum: Minimum) -> List<CategoryView> {
  spec all = lines.map(line => line.category())
  claim result.size == lines.size
  claim every i in 0..lines.size { shows_category(result[i], lines[i], minimum) }
  claim result.sum(view => view.weight) == all.sum(c => weight_of(c, minimum))
  claim result.sum(view => view.welsh.requests + view.english.requests + view.withdrawn)
    == all.sum(c => c.welsh.requests + c.english.requests + c.withdrawn)
  claim weighted_welsh(result) == all.sum(c => weight_of(c, minimum) * mean_of(c.welsh))
  claim weighted_english(result) == all.sum(c => weight_of(c, minimum) * mean_of(c.english))
  claim weighted_welsh(result) - weighted_english(result)
    == all.sum(c => weighted_gap_of(c, minimum))

  lines.map(line => view_category(line, minimum))
}

fn view_category(line: Line, minimum: Minimum) -> CategoryView {
  claim shows_category(result, line, minimum)

  category = line.category()
  CategoryView {
    name: Flat(line.name),
    is_compared: category.is_compared(minimum),
    weight: category.weight(minimum),
    welsh: view_sample(category.welsh, line.welsh_waiting),
    english: view_sample(category.english, line.english_waiting),
    withdrawn: category.withdrawn,
  }
}

data SampleView { requests: Int, still_waiting: Int, mean_seconds: Int? }
SampleView is Json { writes_null = true }

fn view_sample(sample: Sample, still_waiting: Int) -> SampleView {
  mean_seconds = if sample.requests == 0 { none } else { some(sample.mean()) }
  SampleView { requests: sample.requests, still_waiting, mean_seconds }
}
