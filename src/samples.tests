// Builds categories for tests.
import ./gap { Category, Sample }

pub fn sample(waits: [Int]) -> Sample {
  Sample { requests: waits.size, total_seconds: waits.sum() }
}

pub fn category(
  welsh: [Int],
  english: [Int],
  department_id: Int = 1,
  withdrawn: Size = 0,
) -> Category {
  Category { department_id, welsh: sample(welsh), english: sample(english), withdrawn }
}
