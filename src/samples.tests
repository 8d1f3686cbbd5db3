// Builds categories for tests.
import ./gap { Category, Sample }

pub fn sample(waits: [Int]) -> Sample {
  mean = F64(waits.sum()) / F64(waits.size)
  var squares = 0.0
  for wait in waits { squares += (F64(wait) - mean).powi(2) }
  variance = if waits.size < 2 { 0.0 } else { squares / F64(waits.size - 1) }
  Sample { requests: waits.size, total: waits.sum(), variance }
}

pub fn category(
  welsh: [Int],
  english: [Int],
  department_id: Int = 1,
  withdrawn: Size = 0,
) -> Category {
  Category { department_id, welsh: sample(welsh), english: sample(english), withdrawn }
}
