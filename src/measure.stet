// The report compares the two languages on two measures: waits (waits.stet) and lateness
// (lateness.stet). comparison.stet does that for either, and gets all that differs from here.
import json { Json }
import ./catalog { CategoryName }
import ./gap { Category, Minimum }

pub trait Measure {
  // What the database adds up for each Category.
  type Summary: Copy + Owned
  category(summary: Self.Summary) -> Category uses nothing
  name(summary: Self.Summary) -> CategoryName uses nothing

  // How many requests were compared and excluded. Each measure has its own reasons to exclude one.
  type Counts: Json + Equal + Owned
  count(summaries: [Self.Summary], minimum: Minimum) -> Self.Counts uses nothing

  // Each measure shows different things of a category.
  type CategoryView: Json + Owned

  view_categories(
    summaries: [Self.Summary],
    minimum: Minimum,
  ) -> List<Self.CategoryView> uses nothing

  // How far chance could move the adjusted gap of these categories.
  margin(compared: [Category], minimum: Minimum) -> Int uses nothing
    claim result >= 0

  // What the report's JSON calls the fields and the verdicts that depend on the measure.
  const welsh_name: Literal
  const english_name: Literal
  const gap_name: Literal
  const contribution_name: Literal
  const margin_name: Literal
  const welsh_worse_name: Literal
  const english_worse_name: Literal
}
