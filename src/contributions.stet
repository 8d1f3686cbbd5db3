// Splits the adjusted gap among the departments.
import ./gap { Category, Minimum, nearest, weight_of, weighted_gap_of }

pub data Contribution { department_id: Int, amount: Int }

// A department's exact contribution, times the weight of all the compared categories.
spec fn weighted_gap_in(categories: [Category], department_id: Int, minimum: Int) -> Int {
  categories.filter(c => c.department_id == department_id).sum(c => weighted_gap_of(c, minimum))
}

// Whether `amount` is within one of `total / whole`, and never on the other side of zero.
spec fn is_close(amount: Int, total: Int, whole: Int) -> Bool {
  opaque
  if whole <= 0 { return amount == 0 }
  -whole <= amount * whole - total <= whole
    and (total > 0 or amount <= 0)
    and (total < 0 or amount >= 0)
}

// Whether a part is close to its exact value. So a department with no gap of its own, or nothing to
// compare, is given none.
pub spec fn is_fair(part: Contribution, categories: [Category], minimum: Int) -> Bool {
  whole = categories.sum(c => weight_of(c, minimum))
  is_close(part.amount, weighted_gap_in(categories, part.department_id, minimum), whole)
}

// Whether the parts name each department that has a category, once, and no other.
pub spec fn lists_each_once(parts: [Contribution], categories: [Category]) -> Bool {
  parts.all_distinct(part => part.department_id)
    and (every c in categories {
      any part in parts { part.department_id == c.department_id }
    })
    and (every part in parts {
      any c in categories { c.department_id == part.department_id }
    })
}

// Whether the parts that widen the gap most come first, with ties in order of id.
pub spec fn is_ranked(parts: [Contribution]) -> Bool {
  every i in 1..parts.size {
    if parts[i - 1].amount == parts[i].amount {
      parts[i - 1].department_id < parts[i].department_id
    } else {
      (parts[i - 1].amount > parts[i].amount) == (parts.sum(part => part.amount) >= 0)
    }
  }
}

// Returns each department's part of the adjusted gap, starting with the one that adds most to it.
// Those that narrow it come last.
pub fn ranked(categories: [Category], minimum: Minimum) -> List<Contribution> {
  spec whole = categories.sum(c => weight_of(c, minimum))
  claim result.sum(part => part.amount)
    == nearest(categories.sum(c => weighted_gap_of(c, minimum)), whole)
  claim if gap.adjusted(categories, minimum) is some(adjusted) {
    result.sum(part => part.amount) == adjusted.difference
  }

  // No department is blamed for another's waits.
  claim every part in result { is_fair(part, categories, minimum) }

  claim lists_each_once(result, categories)
  claim is_ranked(result)

  var parts = split(categories, minimum)
  are_welsh_ahead = parts.sum(part => part.amount) < 0
  parts.sort_by(part => {
    (if are_welsh_ahead { part.amount } else { -part.amount }, part.department_id)
  })

  parts
}

// Rounding each part by itself would let their sum drift from the gap. So this rounds the running
// total, and gives each department the step that it makes in that.
fn split(categories: [Category], minimum: Minimum) -> List<Contribution> {
  spec whole = categories.sum(c => weight_of(c, minimum))
  claim result.sum(part => part.amount)
    == nearest(categories.sum(c => weighted_gap_of(c, minimum)), whole)
  claim every part in result { is_fair(part, categories, minimum) }
  claim lists_each_once(result, categories)

  weight = gap.mix(categories, minimum).weight
  groups = categories.group_by(category => category.department_id)
  var parts = List<Contribution>(), running = 0, given = 0
  departments = groups.entry_list()
  for at, department in departments {
    invariant running == weighted_gap_among(categories, parts, minimum)
    invariant given == nearest(running, whole) and given == parts.sum(part => part.amount)
    invariant every part in parts { is_fair(part, categories, minimum) }
    invariant parts.size == at
    invariant every i in 0..at { parts[i].department_id == departments[i].key }

    own = gap.mix(department.value, minimum)
    running += own.welsh - own.english
    rounded = if weight == 0 { 0 } else { gap.divide(running, weight) }
    prove own.welsh - own.english == weighted_gap_in(categories, department.key, minimum)
    proof step_is_close(running - (own.welsh - own.english), running, whole)
    part = Contribution { department_id: department.key, amount: rounded - given }
    proof one_more_department(categories, parts, part, minimum)
    parts.push(part)
    given = rounded
  }

  prove lists_each_once(parts, categories)
  proof all_departments(categories, parts, minimum)
  parts
}

proof fn step_is_close(from: Int, to: Int, whole: Int) {
  claim is_close(nearest(to, whole) - nearest(from, whole), to - from, whole)
}

// The same as `weighted_gap_in`, for all of these parts' departments together.
spec fn weighted_gap_among(categories: [Category], parts: [Contribution], minimum: Int) -> Int {
  categories.sum(c => {
    if parts.any(part => part.department_id == c.department_id) {
      weighted_gap_of(c, minimum)
    } else {
      0
    }
  })
}

proof fn one_more_department(
  categories: [Category],
  parts: [Contribution],
  next: Contribution,
  minimum: Int,
) {
  require parts.all(part => part.department_id != next.department_id)
  claim weighted_gap_among(categories, parts + [next], minimum)
    == weighted_gap_among(categories, parts, minimum)
      + weighted_gap_in(categories, next.department_id, minimum)

  if not categories.is_empty() {
    one_more_department(categories[..categories.size - 1], parts, next, minimum)
  }
}

proof fn all_departments(categories: [Category], parts: [Contribution], minimum: Int) {
  require categories.all(c => parts.any(part => part.department_id == c.department_id))
  claim weighted_gap_among(categories, parts, minimum)
    == categories.sum(c => weighted_gap_of(c, minimum))

  if not categories.is_empty() {
    all_departments(categories[..categories.size - 1], parts, minimum)
  }
}
