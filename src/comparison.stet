// Puts together the figures that the report gives for either measure.
import json { Json }
import ./contributions { Contribution }
import ./finding { Finding }
import ./gap { Gap, Minimum, has_enough, nearest, weight_of, weighted_gap_of }
import ./measure { Measure }

pub data Comparison<M: Measure> {
  requests: M.Counts,
  raw: GapView<M>?,
  adjusted: GapView<M>?,
  finding: Finding<M>,
  departments: List<DepartmentView<M>>,
  categories: List<M.CategoryView>,
}

pub Comparison<M: Measure> is Json { writes_null = true }

pub fn compare<M: Measure>(summaries: [M.Summary], minimum: Minimum) -> Comparison<M> {
  spec all = summaries.map(summary => M.category(summary))

  // Each figure is the one that's proved in its own module.
  claim result.requests == M.count(summaries, minimum)
  claim shows_gap(result.raw, gap.raw(all))
  claim shows_gap(result.adjusted, gap.adjusted(all, minimum))
  claim result.finding == finding.test_gap<M>(all, minimum)
  claim if result.finding.margin is some(shown) {
    shown == M.margin(all.filter(c => has_enough(c, minimum)), minimum)
  }

  claim result.departments.map(view => view.part()) == contributions.ranked(all, minimum)
  claim every view in result.departments { shows_department(view, summaries, minimum) }
  claim identical(result.categories, M.view_categories(summaries, minimum))

  // An officer who checks these figures against each other finds that they agree.
  claim result.departments.sum(view => view.contribution) == (result.adjusted?.difference else 0)
  claim finding.follows_from(result.finding, result.adjusted?.difference)

  categories = summaries.map(summary => M.category(summary))
  Comparison<M> {
    requests: M.count(summaries, minimum),
    raw: view_gap<M>(gap.raw(categories)),
    adjusted: view_gap<M>(gap.adjusted(categories, minimum)),
    finding: finding.test_gap<M>(categories, minimum),
    departments: view_departments<M>(summaries, minimum),
    categories: M.view_categories(summaries, minimum),
  }
}

// ## Gaps

// A Gap, under its measure's names.
pub data GapView<M: Measure> { welsh: Int, english: Int, difference: Int }

pub GapView<M: Measure> is Json {
  welsh as M.welsh_name
  english as M.english_name
  difference as M.gap_name
}

spec fn shows_gap<M: Measure>(view: GapView<M>?, found: Gap?) -> Bool {
  some(means) = found else return view is none
  view is some(shown)
    and shown.welsh == means.welsh
    and shown.english == means.english
    and shown.difference == means.difference
}

fn view_gap<M: Measure>(found: Gap?) -> GapView<M>? {
  means = try found
  GapView<M> { welsh: means.welsh, english: means.english, difference: means.difference }
}

// ## Departments

// The gaps are the department's own, as if it were the whole council.
pub data DepartmentView<M: Measure> {
  id: Int,
  name: Text,
  contribution: Int,
  requests: M.Counts,
  raw: GapView<M>?,
  adjusted: GapView<M>?,
}

pub DepartmentView<M: Measure> is Json {
  writes_null = true
  contribution as M.contribution_name
}

spec fn DepartmentView.part(self) -> Contribution {
  Contribution { department_id: @id, amount: @contribution }
}

spec fn shows_department<M: Measure>(
  view: DepartmentView<M>,
  summaries: [M.Summary],
  minimum: Minimum,
) -> Bool {
  shows_own(view, summaries.filter(one => M.name(one).department_id == view.id), minimum)
}

spec fn shows_own<M: Measure>(view: DepartmentView<M>, own: [M.Summary], minimum: Minimum) -> Bool {
  opaque
  categories = own.map(summary => M.category(summary))
  own.any(summary => M.name(summary).department == view.name)
    and view.requests == M.count(own, minimum)
    and shows_gap(view.raw, gap.raw(categories))
    and shows_gap(view.adjusted, gap.adjusted(categories, minimum))
}

fn view_departments<M: Measure>(
  summaries: [M.Summary],
  minimum: Minimum,
) -> List<DepartmentView<M>> {
  spec all = summaries.map(summary => M.category(summary))
  claim result.map(view => view.part()) == contributions.ranked(all, minimum)
  claim every view in result { shows_department(view, summaries, minimum) }
  claim result.sum(view => view.contribution)
    == nearest(all.sum(c => weighted_gap_of(c, minimum)), all.sum(c => weight_of(c, minimum)))

  by_department = summaries.group_by(summary => M.name(summary).department_id)
  parts = contributions.ranked(summaries.map(summary => M.category(summary)), minimum)
  views = parts.map(part => {
    own = by_department.get(part.department_id) else panic("each part is from some summaries")
    view_department<M>(part, own, minimum)
  })

  prove every i in 0..parts.size { views[i].contribution == parts[i].amount }
  prove views.sum(view => view.contribution) == parts.sum(part => part.amount)
  views
}

fn view_department<M: Measure>(
  part: Contribution,
  own: [M.Summary],
  minimum: Minimum,
) -> DepartmentView<M> {
  claim result.part() == part and shows_own(result, own, minimum)

  categories = own.map(summary => M.category(summary))
  DepartmentView<M> {
    id: part.department_id,
    name: M.name(own[0]).department,
    contribution: part.amount,
    requests: M.count(own, minimum),
    raw: view_gap<M>(gap.raw(categories)),
    adjusted: view_gap<M>(gap.adjusted(categories, minimum)),
  }
}
