// The part of the report that compares how often each language is answered late. A rate is the mean
// of 10,000 for each late request and 0 for any other that's due. So it's rounded and weighted by
// the same code as a mean wait.
import format { Flat }
import json { Json }
import ./catalog { CategoryName }
import ./contributions { Contribution }
import ./finding { Finding }
import ./gap {
  Category, Gap, Minimum, Sample, has_enough, mean_of, nearest, weight_of, weighted_gap_of,
}
import ./late_chance
import ./measure { Measure }
import ./tallies { Tally }

pub type LateRate {}

pub LateRate is Measure {
  fn margin(compared: [Category], minimum: Minimum) -> Int { late_chance.margin(compared, minimum) }

  margin_name = "margin_per_10000"
  welsh_worse_name = "welsh_late_more_often"
  english_worse_name = "english_late_more_often"
}

pub data Lateness {
  requests: Counts,
  raw: RateGap?,
  adjusted: RateGap?,
  finding: Finding<LateRate>,
  departments: List<DepartmentView>,
  categories: List<CategoryView>,
}

pub Lateness is Json { writes_null = true }

pub fn assemble(tallies: [Tally], minimum: Minimum) -> Lateness {
  spec all = tallies.map(tally => tally.category())

  // Each figure is the one that's proved in its own module.
  claim result.requests == count(tallies, minimum)
  claim shows_gap(result.raw, gap.raw(all))
  claim shows_gap(result.adjusted, gap.adjusted(all, minimum))
  claim result.finding == finding.test_gap<LateRate>(all, minimum)
  claim result.departments.map(view => view.part()) == contributions.ranked(all, minimum)
  claim every view in result.departments { shows_department(view, tallies, minimum) }
  claim result.categories.size == tallies.size
  claim every i in 0..tallies.size { shows_category(result.categories[i], tallies[i], minimum) }

  // An officer who checks these figures against each other finds that they add up.
  spec shown = result.categories
  spec welsh = shown.sum(view => view.weight * (view.welsh.late_per_10000 else 0))
  spec english = shown.sum(view => view.weight * (view.english.late_per_10000 else 0))
  claim result.requests.compared + result.requests.excluded.total == result.requests.logged
  claim shown.sum(view => view.weight) == result.requests.compared
  claim if result.adjusted is some(adjusted) {
    adjusted.welsh_per_10000 == nearest(welsh, result.requests.compared)
      and adjusted.english_per_10000 == nearest(english, result.requests.compared)
      and adjusted.gap_per_10000 == nearest(welsh - english, result.requests.compared)
  }

  claim result.departments.sum(view => view.contribution_per_10000)
    == (result.adjusted?.gap_per_10000 else 0)
  claim finding.follows_from(result.finding, result.adjusted?.gap_per_10000)
  claim if result.finding.margin is some(rate) {
    rate >= 1 and rate == late_chance.margin(all.filter(c => has_enough(c, minimum)), minimum)
  }

  categories = tallies.map(tally => tally.category())
  Lateness {
    requests: count(tallies, minimum),
    raw: view_gap(gap.raw(categories)),
    adjusted: view_gap(gap.adjusted(categories, minimum)),
    finding: finding.test_gap<LateRate>(categories, minimum),
    departments: view_departments(tallies, minimum),
    categories: view_categories(tallies, minimum),
  }
}

// ## Counts and gaps

data Excluded {
  total: Int,
  withdrawn: Int,
  no_target: Int,
  not_yet_due: Int,
  too_few_in_category: Int,
}

pub data Counts { logged: Int, compared: Int, excluded: Excluded }

fn count(tallies: [Tally], minimum: Minimum) -> Counts {
  spec out = result.excluded
  claim result.compared + out.total == result.logged
  claim result.logged
    == tallies.sum(t => t.welsh_due + t.english_due + t.withdrawn + t.no_target + t.not_yet_due)
  claim result.compared == tallies.map(t => t.category()).sum(c => weight_of(c, minimum))
  claim out.withdrawn == tallies.sum(t => t.withdrawn)
  claim out.no_target == tallies.sum(t => t.no_target)
  claim out.not_yet_due == tallies.sum(t => t.not_yet_due)
  claim out.withdrawn + out.no_target + out.not_yet_due + out.too_few_in_category == out.total

  no_target = tallies.sum(tally => tally.no_target)
  not_yet_due = tallies.sum(tally => tally.not_yet_due)
  rest = gap.count(tallies.map(tally => tally.category()), minimum)
  Counts {
    logged: rest.logged + no_target + not_yet_due,
    compared: rest.compared,
    excluded: Excluded {
      total: rest.excluded.total + no_target + not_yet_due,
      withdrawn: rest.excluded.withdrawn,
      no_target,
      not_yet_due,
      too_few_in_category: rest.excluded.too_few_in_category,
    },
  }
}

data RateGap { welsh_per_10000: Int, english_per_10000: Int, gap_per_10000: Int }

spec fn shows_gap(view: RateGap?, found: Gap?) -> Bool {
  some(rates) = found else return view is none
  view is some(shown)
    and shown.welsh_per_10000 == rates.welsh
    and shown.english_per_10000 == rates.english
    and shown.gap_per_10000 == rates.difference
}

fn view_gap(found: Gap?) -> RateGap? {
  rates = try found
  RateGap {
    welsh_per_10000: rates.welsh,
    english_per_10000: rates.english,
    gap_per_10000: rates.difference,
  }
}

// ## Departments

// The gaps are the department's own, as if it were the whole council.
data DepartmentView {
  id: Int,
  name: Text,
  contribution_per_10000: Int,
  requests: Counts,
  raw: RateGap?,
  adjusted: RateGap?,
}

DepartmentView is Json { writes_null = true }

spec fn DepartmentView.part(self) -> Contribution {
  Contribution { department_id: @id, amount: @contribution_per_10000 }
}

spec fn shows_department(view: DepartmentView, tallies: [Tally], minimum: Minimum) -> Bool {
  shows_own(view, tallies.filter(tally => tally.name.department_id == view.id), minimum)
}

spec fn shows_own(view: DepartmentView, own: [Tally], minimum: Minimum) -> Bool {
  opaque
  categories = own.map(tally => tally.category())
  own.any(tally => tally.name.department == view.name)
    and view.requests == count(own, minimum)
    and shows_gap(view.raw, gap.raw(categories))
    and shows_gap(view.adjusted, gap.adjusted(categories, minimum))
}

fn view_departments(tallies: [Tally], minimum: Minimum) -> List<DepartmentView> {
  spec all = tallies.map(tally => tally.category())
  claim result.map(view => view.part()) == contributions.ranked(all, minimum)
  claim every view in result { shows_department(view, tallies, minimum) }
  claim result.sum(view => view.contribution_per_10000)
    == nearest(all.sum(c => weighted_gap_of(c, minimum)), all.sum(c => weight_of(c, minimum)))

  by_department = tallies.group_by(tally => tally.name.department_id)
  parts = contributions.ranked(tallies.map(tally => tally.category()), minimum)
  views = parts.map(part => {
    own = by_department.get(part.department_id) else panic("each part is from some tallies")
    view_department(part, own, minimum)
  })

  prove every i in 0..parts.size { views[i].contribution_per_10000 == parts[i].amount }
  prove views.sum(view => view.contribution_per_10000) == parts.sum(part => part.amount)
  views
}

fn view_department(part: Contribution, tallies: [Tally], minimum: Minimum) -> DepartmentView {
  claim result.part() == part and shows_own(result, tallies, minimum)

  categories = tallies.map(tally => tally.category())
  DepartmentView {
    id: part.department_id,
    name: tallies[0].name.department,
    contribution_per_10000: part.amount,
    requests: count(tallies, minimum),
    raw: view_gap(gap.raw(categories)),
    adjusted: view_gap(gap.adjusted(categories, minimum)),
  }
}

// ## Categories

// A category has one of these for each time that its due requests were promised.
data CategoryView {
  name: Flat<CategoryName>,
  target_seconds: Int?,
  target_working_days: Int?,
  is_compared: Bool,
  weight: Int,
  welsh: SampleView,
  english: SampleView,
}

CategoryView is Json { writes_null = true }

data SampleView { due: Int, late: Int, late_per_10000: Int? }
SampleView is Json { writes_null = true }

spec fn shows_category(view: CategoryView, tally: Tally, minimum: Int) -> Bool {
  view.name.value == tally.name
    and view.target_seconds == tally.target_seconds
    and view.target_working_days == tally.target_working_days
    and view.is_compared == has_enough(tally.category(), minimum)
    and view.weight == weight_of(tally.category(), minimum)
    and shows_sample(view.welsh, tally.welsh_due, tally.welsh_late)
    and shows_sample(view.english, tally.english_due, tally.english_late)
}

spec fn shows_sample(view: SampleView, due: Int, late: Int) -> Bool {
  view.due == due and view.late == late and match view.late_per_10000 {
    some(rate) => due >= 1 and rate == nearest(10_000 * late, due)
    none => due == 0
  }
}

fn view_categories(tallies: [Tally], minimum: Minimum) -> List<CategoryView> {
  spec all = tallies.map(tally => tally.category())
  claim result.size == tallies.size
  claim every i in 0..tallies.size { shows_category(result[i], tallies[i], minimum) }
  claim result.sum(view => view.weight) == all.sum(c => weight_of(c, minimum))
  claim result.sum(view => view.weight * (view.welsh.late_per_10000 else 0))
    == all.sum(c => weight_of(c, minimum) * mean_of(c.welsh))
  claim result.sum(view => view.weight * (view.english.late_per_10000 else 0))
    == all.sum(c => weight_of(c, minimum) * mean_of(c.english))

  tallies.map(tally => view_category(tally, minimum))
}

fn view_category(tally: Tally, minimum: Minimum) -> CategoryView {
  claim shows_category(result, tally, minimum)

  category = tally.category()
  CategoryView {
    name: Flat(tally.name),
    target_seconds: tally.target_seconds,
    target_working_days: tally.target_working_days,
    is_compared: category.is_compared(minimum),
    weight: category.weight(minimum),
    welsh: view_sample(category.welsh, tally.welsh_late),
    english: view_sample(category.english, tally.english_late),
  }
}

fn view_sample(sample: Sample, late: Int) -> SampleView {
  late_per_10000 = if sample.requests == 0 { none } else { some(sample.mean()) }
  SampleView { due: sample.requests, late, late_per_10000 }
}
