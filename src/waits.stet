// The part of the report that compares how long each language waits, in seconds.
import format { Flat }
import json { Json }
import ./catalog { CategoryName }
import ./chance
import ./comparison { Comparison, compare }
import ./gap {
  Category, Minimum, Sample, has_enough, is_mean, mean_of, nearest, weight_of, weighted_gap_of,
}
import ./measure { Measure }
import ./summary { Line }

pub type Waits {}

pub Waits is Measure {
  Summary = Line
  Counts = gap.Counts
  CategoryView = CategoryView

  fn category(line: Line) -> Category {
    claim identical(result, line.category())

    line.category()
  }

  fn name(line: Line) -> CategoryName {
    claim result == line.name

    line.name
  }

  fn count(lines: [Line], minimum: Minimum) -> gap.Counts {
    gap.count(lines.map(line => line.category()), minimum)
  }

  fn view_categories(lines: [Line], minimum: Minimum) -> List<CategoryView> {
    view_categories(lines, minimum)
  }

  fn margin(compared: [Category], minimum: Minimum) -> Int { chance.margin(compared, minimum) }

  welsh_name = "welsh_seconds"
  english_name = "english_seconds"
  gap_name = "gap_seconds"
  contribution_name = "contribution_seconds"
  margin_name = "margin_seconds"
  welsh_worse_name = "welsh_speakers_wait_longer"
  english_worse_name = "english_speakers_wait_longer"
}

// This is `compare`, with the claims that only make sense for waits.
pub fn assemble(lines: [Line], minimum: Minimum) -> Comparison<Waits> {
  spec all = lines.map(line => line.category())
  claim result == compare<Waits>(lines, minimum)
  claim result.requests == gap.count(all, minimum)
  claim if result.finding.margin is some(seconds) {
    seconds == chance.margin(all.filter(c => has_enough(c, minimum)), minimum)
  }

  claim result.categories.size == lines.size
  claim every i in 0..lines.size { shows_category(result.categories[i], lines[i], minimum) }

  // An officer who checks the report against itself finds that it adds up, and gets the adjusted
  // figures from the weights and the means that it shows.
  spec shown = result.categories
  claim result.requests.compared + result.requests.excluded.total == result.requests.logged
  claim shown.sum(view => view.weight) == result.requests.compared
  claim shown.sum(view => view.welsh.requests + view.english.requests + view.withdrawn)
    == result.requests.logged
  claim if result.adjusted is some(adjusted) {
    adjusted.welsh == nearest(weighted_welsh(shown), result.requests.compared)
      and adjusted.english == nearest(weighted_english(shown), result.requests.compared)
      and adjusted.difference
        == nearest(weighted_welsh(shown) - weighted_english(shown), result.requests.compared)
  }

  // The categories in `compare`'s claims are the ones in these.
  prove identical(lines.map(line => Waits.category(line)), all)
  compare<Waits>(lines, minimum)
}

// ## Categories
// lateness.stet has its own views of a category and of a sample. They can't be shared, since they
// show other counts, and the claims check each against its own column of the database's totals.

pub data CategoryView {
  name: Flat<CategoryName>,
  is_compared: Bool,
  weight: Int,
  welsh: SampleView,
  english: SampleView,
  withdrawn: Int,
}

pub CategoryView is Json

spec fn shows_category(view: CategoryView, line: Line, minimum: Int) -> Bool {
  view.name.value == line.name
    and view.is_compared == has_enough(line.category(), minimum)
    and view.weight == weight_of(line.category(), minimum)
    and shows_sample(view.welsh, line.welsh_requests, line.welsh_waiting, line.welsh_seconds)
    and shows_sample(
      view.english, line.english_requests, line.english_waiting, line.english_seconds,
    )
    and view.withdrawn == line.withdrawn
}

spec fn shows_sample(view: SampleView, requests: Int, waiting: Int, seconds: Int) -> Bool {
  view.requests == requests
    and view.still_waiting == waiting
    and is_mean(view.mean_seconds, seconds, requests)
}

spec fn weighted_welsh(views: [CategoryView]) -> Int {
  views.sum(view => view.weight * (view.welsh.mean_seconds else 0))
}

spec fn weighted_english(views: [CategoryView]) -> Int {
  views.sum(view => view.weight * (view.english.mean_seconds else 0))
}

fn view_categories(lines: [Line], minimum: Minimum) -> List<CategoryView> {
  spec all = lines.map(line => line.category())
  claim result.size == lines.size
  claim every i in 0..lines.size { shows_category(result[i], lines[i], minimum) }
  claim result.sum(view => view.weight) == all.sum(c => weight_of(c, minimum))
  claim result.sum(view => view.welsh.requests + view.english.requests + view.withdrawn)
    == all.sum(c => c.welsh.requests + c.english.requests + c.withdrawn)
  claim weighted_welsh(result) == all.sum(c => weight_of(c, minimum) * mean_of(c.welsh))
  claim weighted_english(result) == all.sum(c => weight_of(c, minimum) * mean_of(c.english))
  claim weighted_welsh(result) - weighted_english(result)
    == all.sum(c => weighted_gap_of(c, minimum))

  lines.map(line => view_category(line, minimum))
}

fn view_category(line: Line, minimum: Minimum) -> CategoryView {
  claim shows_category(result, line, minimum)

  category = line.category()
  CategoryView {
    name: Flat(line.name),
    is_compared: category.is_compared(minimum),
    weight: category.weight(minimum),
    welsh: view_sample(category.welsh, line.welsh_waiting),
    english: view_sample(category.english, line.english_waiting),
    withdrawn: category.withdrawn,
  }
}

pub data SampleView { requests: Int, still_waiting: Int, mean_seconds: Int? }
pub SampleView is Json { writes_null = true }

fn view_sample(sample: Sample, still_waiting: Int) -> SampleView {
  SampleView { requests: sample.requests, still_waiting, mean_seconds: sample.mean_if_any() }
}
