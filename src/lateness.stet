// The part of the report that compares how often each language is answered late. A rate is the mean
// of 10,000 for each late request and 0 for any other that's due. So it's rounded and weighted by
// the same code as a mean wait.
import format { Flat }
import json { Json }
import ./catalog { CategoryName }
import ./comparison { Comparison, compare }
import ./gap { Category, Minimum, Sample, has_enough, is_mean, mean_of, nearest, weight_of }
import ./late_chance
import ./measure { Measure }
import ./tallies { Tally }

pub type Lateness {}

pub Lateness is Measure {
  Summary = Tally
  Counts = Counts
  CategoryView = CategoryView

  fn category(tally: Tally) -> Category {
    claim identical(result, tally.category())

    tally.category()
  }

  fn name(tally: Tally) -> CategoryName {
    claim result == tally.name

    tally.name
  }

  fn count(tallies: [Tally], minimum: Minimum) -> Counts { count(tallies, minimum) }

  fn view_categories(tallies: [Tally], minimum: Minimum) -> List<CategoryView> {
    view_categories(tallies, minimum)
  }

  fn margin(compared: [Category], minimum: Minimum) -> Int { late_chance.margin(compared, minimum) }

  welsh_name = "welsh_per_10000"
  english_name = "english_per_10000"
  gap_name = "gap_per_10000"
  contribution_name = "contribution_per_10000"
  margin_name = "margin_per_10000"
  welsh_worse_name = "welsh_late_more_often"
  english_worse_name = "english_late_more_often"
}

// This is `compare`, with the claims that only make sense for lateness.
pub fn assemble(tallies: [Tally], minimum: Minimum) -> Comparison<Lateness> {
  spec all = tallies.map(tally => tally.category())
  claim result == compare<Lateness>(tallies, minimum)
  claim result.requests == count(tallies, minimum)
  claim if result.finding.margin is some(rate) {
    rate >= 1 and rate == late_chance.margin(all.filter(c => has_enough(c, minimum)), minimum)
  }

  claim result.categories.size == tallies.size
  claim every i in 0..tallies.size { shows_category(result.categories[i], tallies[i], minimum) }

  // An officer who checks these figures against each other finds that they add up.
  spec shown = result.categories
  spec welsh = shown.sum(view => view.weight * (view.welsh.late_per_10000 else 0))
  spec english = shown.sum(view => view.weight * (view.english.late_per_10000 else 0))
  claim result.requests.compared + result.requests.excluded.total == result.requests.logged
  claim shown.sum(view => view.weight) == result.requests.compared
  claim if result.adjusted is some(adjusted) {
    adjusted.welsh == nearest(welsh, result.requests.compared)
      and adjusted.english == nearest(english, result.requests.compared)
      and adjusted.difference == nearest(welsh - english, result.requests.compared)
  }

  // The categories in `compare`'s claims are the ones in these.
  prove identical(tallies.map(tally => Lateness.category(tally)), all)
  compare<Lateness>(tallies, minimum)
}

// ## Counts

data Excluded {
  total: Int,
  withdrawn: Int,
  no_target: Int,
  not_yet_due: Int,
  too_few_in_category: Int,
}

pub data Counts { logged: Int, compared: Int, excluded: Excluded }
pub Counts is Json

fn count(tallies: [Tally], minimum: Minimum) -> Counts {
  spec out = result.excluded
  claim result.compared + out.total == result.logged
  claim result.logged
    == tallies.sum(t => t.welsh_due + t.english_due + t.withdrawn + t.no_target + t.not_yet_due)
  claim result.compared == tallies.map(t => t.category()).sum(c => weight_of(c, minimum))
  claim out.withdrawn == tallies.sum(t => t.withdrawn)
  claim out.no_target == tallies.sum(t => t.no_target)
  claim out.not_yet_due == tallies.sum(t => t.not_yet_due)
  claim out.withdrawn + out.no_target + out.not_yet_due + out.too_few_in_category == out.total

  no_target = tallies.sum(tally => tally.no_target)
  not_yet_due = tallies.sum(tally => tally.not_yet_due)
  rest = gap.count(tallies.map(tally => tally.category()), minimum)
  Counts {
    logged: rest.logged + no_target + not_yet_due,
    compared: rest.compared,
    excluded: Excluded {
      total: rest.excluded.total + no_target + not_yet_due,
      withdrawn: rest.excluded.withdrawn,
      no_target,
      not_yet_due,
      too_few_in_category: rest.excluded.too_few_in_category,
    },
  }
}

// ## Categories
// These views are like those in waits.stet, which says why they aren't shared.

// A category has one of these for each time that its due requests were promised.
pub data CategoryView {
  name: Flat<CategoryName>,
  target_seconds: Int?,
  target_working_days: Int?,
  is_compared: Bool,
  weight: Int,
  welsh: SampleView,
  english: SampleView,
}

pub CategoryView is Json { writes_null = true }

pub data SampleView { due: Int, late: Int, late_per_10000: Int? }
pub SampleView is Json { writes_null = true }

spec fn shows_category(view: CategoryView, tally: Tally, minimum: Int) -> Bool {
  view.name.value == tally.name
    and view.target_seconds == tally.target_seconds
    and view.target_working_days == tally.target_working_days
    and view.is_compared == has_enough(tally.category(), minimum)
    and view.weight == weight_of(tally.category(), minimum)
    and shows_sample(view.welsh, tally.welsh_due, tally.welsh_late)
    and shows_sample(view.english, tally.english_due, tally.english_late)
}

spec fn shows_sample(view: SampleView, due: Int, late: Int) -> Bool {
  view.due == due and view.late == late and is_mean(view.late_per_10000, 10_000 * late, due)
}

fn view_categories(tallies: [Tally], minimum: Minimum) -> List<CategoryView> {
  spec all = tallies.map(tally => tally.category())
  claim result.size == tallies.size
  claim every i in 0..tallies.size { shows_category(result[i], tallies[i], minimum) }
  claim result.sum(view => view.weight) == all.sum(c => weight_of(c, minimum))
  claim result.sum(view => view.weight * (view.welsh.late_per_10000 else 0))
    == all.sum(c => weight_of(c, minimum) * mean_of(c.welsh))
  claim result.sum(view => view.weight * (view.english.late_per_10000 else 0))
    == all.sum(c => weight_of(c, minimum) * mean_of(c.english))

  tallies.map(tally => view_category(tally, minimum))
}

fn view_category(tally: Tally, minimum: Minimum) -> CategoryView {
  claim shows_category(result, tally, minimum)

  category = tally.category()
  CategoryView {
    name: Flat(tally.name),
    target_seconds: tally.target_seconds,
    target_working_days: tally.target_working_days,
    is_compared: category.is_compared(minimum),
    weight: category.weight(minimum),
    welsh: view_sample(category.welsh, tally.welsh_late),
    english: view_sample(category.english, tally.english_late),
  }
}

fn view_sample(sample: Sample, late: Int) -> SampleView {
  SampleView { due: sample.requests, late, late_per_10000: sample.mean_if_any() }
}
