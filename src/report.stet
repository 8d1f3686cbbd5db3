// The language officer's report.
import error
import json { Json }
import time { Date }
import server/db { Tx }
import server/http { Staff }
import server/row
import server/verbs { Verbs }
import ./catalog { Channel }
import ./chance { Finding }
import ./contributions { Contribution }
import ./gap { Counts, Gap, Minimum, Sample, has_enough, nearest, weight_of }
import ./summary { Line, Period }

pub fn add_routes(edit router: http.Router<Text>) { router.query("GET /report", show_report) }

type Day = Date where it.year >= 1, "can't be in the year 0"  // Postgres has no such year.

data Wanted is http.Query { from: Day? = none, to: Day? = none, min_requests: Minimum = 10 }

data Report {
  from: Date?,
  to: Date?,
  as_of: Moment,
  min_requests: Int,
  requests: Counts,
  raw: Gap?,
  adjusted: Gap?,
  finding: Finding,
  departments: List<DepartmentView>,
  categories: List<CategoryView>,
}

Report is Json { writes_null = true }

fn show_report(officer: Staff<Text>, edit tx: Tx, wanted: Wanted) -> Report {
  if wanted.from is some(from) and wanted.to is some(to) and to.is_before(from) {
    fail error.bad_request("The period ends before it begins.")
  }

  period = Period { from: wanted.from, to: wanted.to }
  minimum = wanted.min_requests
  lines = summary.lines(edit tx, officer, period)
  categories = lines.map(line => line.category())

  // A proof can't see what a statement does, so the summary is checked against a plain count.
  counts = gap.count(categories, minimum)
  if counts.logged != summary.count_logged(edit tx, officer, period) {
    panic("the summary doesn't count each request once")
  }

  by_department = lines.group_by(line => line.department_id)
  departments = contributions.ranked(categories, minimum).map(part => {
    own = by_department.get(part.department_id) else panic("each part is from some lines")
    view_department(part, own, minimum)
  })

  Report {
    from: period.from,
    to: period.to,
    as_of: row.required(tx.one<Moment>("select now()")),
    min_requests: minimum,
    requests: counts,
    raw: gap.raw(categories),
    adjusted: gap.adjusted(categories, minimum),
    finding: chance.test_gap(categories, minimum),
    departments,
    categories: lines.map(line => view_category(line, minimum)),
  }
}

// The gaps are the department's own, as if it were the whole council.
data DepartmentView {
  id: Int,
  name: Text,
  contribution_seconds: Int,
  requests: Counts,
  raw: Gap?,
  adjusted: Gap?,
}

DepartmentView is Json { writes_null = true }

fn view_department(part: Contribution, lines: [Line], minimum: Minimum) -> DepartmentView {
  categories = lines.map(line => line.category())
  DepartmentView {
    id: part.department_id,
    name: lines[0].department,
    contribution_seconds: part.seconds,
    requests: gap.count(categories, minimum),
    raw: gap.raw(categories),
    adjusted: gap.adjusted(categories, minimum),
  }
}

data CategoryView {
  department_id: Int,
  department: Text,
  service_id: Int,
  service: Text,
  channel: Channel,
  is_compared: Bool,
  weight: Int,
  welsh: SampleView,
  english: SampleView,
  withdrawn: Int,
}

spec fn shows_category(view: CategoryView, line: Line, minimum: Int) -> Bool {
  view.department_id == line.department_id
    and view.department == line.department
    and view.service_id == line.service_id
    and view.service == line.service
    and view.channel == line.channel
    and view.is_compared == has_enough(line.category(), minimum)
    and view.weight == weight_of(line.category(), minimum)
    and shows_sample(view.welsh, line.welsh_requests, line.welsh_waiting, line.welsh_seconds)
    and shows_sample(
      view.english, line.english_requests, line.english_waiting, line.english_seconds,
    )
    and view.withdrawn == line.withdrawn
}

spec fn shows_sample(view: SampleView, requests: Int, waiting: Int, seconds: Int) -> Bool {
  view.requests == requests and view.still_waiting == waiting and match view.mean_seconds {
    some(mean) => requests >= 1 and mean == nearest(seconds, requests)
    none => requests == 0
  }
}

fn view_category(line: Line, minimum: Minimum) -> CategoryView {
  claim shows_category(result, line, minimum)

  category = line.category()
  CategoryView {
    department_id: line.department_id,
    department: line.department,
    service_id: line.service_id,
    service: line.service,
    channel: line.channel,
    is_compared: category.is_compared(minimum),
    weight: category.weight(minimum),
    welsh: view_sample(category.welsh, line.welsh_waiting),
    english: view_sample(category.english, line.english_waiting),
    withdrawn: category.withdrawn,
  }
}

data SampleView { requests: Int, still_waiting: Int, mean_seconds: Int? }
SampleView is Json { writes_null = true }

fn view_sample(sample: Sample, still_waiting: Int) -> SampleView {
  mean_seconds = if sample.requests == 0 { none } else { some(sample.mean()) }
  SampleView { requests: sample.requests, still_waiting, mean_seconds }
}
