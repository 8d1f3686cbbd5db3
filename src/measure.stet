// The report compares the two languages on two measures: waits (report.stet) and lateness
// (lateness.stet). The code that they share gets what differs from here.
import ./gap { Category, Minimum }

pub trait Measure {
  // How far chance could move the adjusted gap of these categories.
  margin(compared: [Category], minimum: Minimum) -> Int uses nothing
    claim result >= 0

  // What the report's JSON calls the fields and the verdicts that depend on the measure.
  const margin_name: Literal
  const welsh_worse_name: Literal
  const english_worse_name: Literal
}
