// Compares the two languages' means of some measure, such as a wait in seconds, from a summary of
// each category. Means are whole numbers, and a gap is positive if Welsh speakers' is higher.
import json { Json }
import ./joined { Joined }

pub type Total = Int where it >= 0

// One language's requests in one category. The variance is that of a sample, so it's over one
// less than their number, and it's zero if there are under two. Those in `joined` are counted in
// the other fields like any other.
pub data Sample { requests: Size, total: Total, variance: F64, joined: List<Joined> = [] }

// Requests that are alike enough to compare. For waits, those are all of one service by one channel
// (summary.stet). For lateness, they're the due ones of those that were promised the same time,
// which the report calls a row (tallies.stet).
pub data Category {
  department_id: Int,
  welsh: Sample,
  english: Sample,
  withdrawn: Size,  // These are in neither sample.
}

// How many requests a category needs in each language. One request says nothing of how waits vary.
pub type Minimum = Int where it >= 2

// ## What the claims mean
// The code calls none of these, so that a slip in it can't change them too.

pub spec fn has_enough(category: Category, minimum: Int) -> Bool {
  category.welsh.requests >= minimum and category.english.requests >= minimum
}

// A category's one weight, for both languages.
pub spec fn weight_of(category: Category, minimum: Int) -> Int {
  if has_enough(category, minimum) {
    category.welsh.requests + category.english.requests
  } else {
    0
  }
}

// The nearest whole number to `total / count`, with a half going away from zero.
pub spec fn nearest(total: Int, count: Int) -> Int {
  if count <= 0 { return 0 }
  if total >= 0 { (2 * total + count) / (2 * count) } else { -((count - 2 * total) / (2 * count)) }
}

pub spec fn mean_of(sample: Sample) -> Int { nearest(sample.total, sample.requests) }

pub spec fn weighted_gap_of(category: Category, minimum: Int) -> Int {
  weight_of(category, minimum) * (mean_of(category.welsh) - mean_of(category.english))
}

// Whether a's exact mean is at least b's.
pub spec fn is_as_high(a: Sample, b: Sample) -> Bool {
  a.total * b.requests >= b.total * a.requests
}

pub spec fn is_mean(shown: Int?, total: Int, count: Int) -> Bool {
  match shown {
    some(mean) => count >= 1 and mean == nearest(total, count)
    none => count == 0
  }
}

// ## One category

pub fn divide(total: Int, count: Int) -> Int {
  require count >= 1
  claim result == nearest(total, count)

  total.mul_div(1, count, :half_up) else panic("a quotient is no larger than its dividend")
}

pub fn Sample.mean(self) -> Int {
  require @requests >= 1
  claim result == mean_of(self)

  divide(@total, @requests)
}

// The mean that the report shows, which is none if there are no requests.
pub fn Sample.mean_if_any(self) -> Int? {
  if @requests == 0 { none } else { some(@mean()) }
}

pub fn Category.is_compared(self, minimum: Minimum) -> Bool {
  claim result == has_enough(self, minimum)

  min(@welsh.requests, @english.requests) >= minimum
}

fn Category.requests(self) -> Int { @welsh.requests + @english.requests }

// The adjusted gap, its margin and the report all take a category's weight from here.
pub fn Category.weight(self, minimum: Minimum) -> Int {
  claim result == weight_of(self, minimum)

  if @is_compared(minimum) { @requests() } else { 0 }
}

// Each category's part of the weight of them all.
pub fn shares(compared: [Category], minimum: Minimum) -> List<F64> {
  whole = F64(compared.sum(category => category.weight(minimum)))
  compared.map(category => F64(category.weight(minimum)) / whole)
}

// How much its requests vary about their own language's mean.
pub fn Category.pooled_variance(self) -> F64 {
  squares =
    F64(@welsh.requests - 1) * @welsh.variance + F64(@english.requests - 1) * @english.variance
  squares / F64(@requests() - 2)
}

// ## Counts

pub data Excluded { total: Int, too_few_in_category: Int, withdrawn: Int }
pub data Counts { logged: Int, compared: Int, excluded: Excluded }
pub Counts is Json

pub fn count(categories: [Category], minimum: Minimum) -> Counts {
  claim result.compared + result.excluded.total == result.logged
  claim result.logged == categories.sum(c => c.welsh.requests + c.english.requests + c.withdrawn)
  claim result.compared == categories.sum(c => weight_of(c, minimum))
  claim result.excluded.withdrawn == categories.sum(c => c.withdrawn)
  claim result.excluded.too_few_in_category + result.excluded.withdrawn == result.excluded.total

  var logged = 0, compared = 0, too_few_in_category = 0, withdrawn = 0
  for category in categories {
    logged += category.requests() + category.withdrawn
    withdrawn += category.withdrawn
    if category.is_compared(minimum) {
      compared += category.requests()
    } else {
      too_few_in_category += category.requests()
    }
  }

  total = too_few_in_category + withdrawn
  Counts { logged, compared, excluded: Excluded { total, too_few_in_category, withdrawn } }
}

// ## Gaps

pub data Gap { welsh: Int, english: Int, difference: Int }

// The difference of the plain means, over every category. It's none if a language has no requests.
pub fn raw(categories: [Category]) -> Gap? {
  spec welsh_count = categories.sum(c => c.welsh.requests)
  spec english_count = categories.sum(c => c.english.requests)
  claim (result is none) == (welsh_count == 0 or english_count == 0)
  claim if result is some(gap) {
    gap.welsh == nearest(categories.sum(c => c.welsh.total), welsh_count)
      and gap.english == nearest(categories.sum(c => c.english.total), english_count)
      and gap.difference == gap.welsh - gap.english
  }

  welsh_requests = categories.sum(c => c.welsh.requests)
  english_requests = categories.sum(c => c.english.requests)
  if welsh_requests == 0 or english_requests == 0 { return none }

  welsh = divide(categories.sum(c => c.welsh.total), welsh_requests)
  english = divide(categories.sum(c => c.english.total), english_requests)
  Gap { welsh, english, difference: welsh - english }
}

// What each language's total would be, if every compared request had been made in it.
pub data Mix { weight: Int, welsh: Int, english: Int }

pub fn mix(categories: [Category], minimum: Minimum) -> Mix {
  claim result.weight == categories.sum(c => weight_of(c, minimum))
  claim result.welsh == categories.sum(c => weight_of(c, minimum) * mean_of(c.welsh))
  claim result.english == categories.sum(c => weight_of(c, minimum) * mean_of(c.english))
  claim result.welsh - result.english == categories.sum(c => weighted_gap_of(c, minimum))

  var totals = Mix { weight: 0, welsh: 0, english: 0 }
  for category in categories {
    if not category.is_compared(minimum) { continue }
    weight = category.weight(minimum)
    totals.weight += weight
    totals.welsh += weight * category.welsh.mean()
    totals.english += weight * category.english.mean()
  }

  totals
}

// The gap if both languages had asked for the same things. It's none if nothing can be compared.
pub fn adjusted(categories: [Category], minimum: Minimum) -> Gap? {
  spec whole = categories.sum(c => weight_of(c, minimum))
  claim (result is not none) == categories.any(c => has_enough(c, minimum))
  claim if result is some(gap) {
    gap.welsh == nearest(categories.sum(c => weight_of(c, minimum) * mean_of(c.welsh)), whole)
      and gap.english
        == nearest(categories.sum(c => weight_of(c, minimum) * mean_of(c.english)), whole)
      and gap.difference == nearest(categories.sum(c => weighted_gap_of(c, minimum)), whole)
  }

  // Whatever each group asks for, one that waits as long in every compared category is never shown
  // as better served. So equal waits give a gap of zero.
  claim if result is some(gap)
      and categories.all(c => not has_enough(c, minimum) or is_as_high(c.welsh, c.english)) {
    gap.difference >= 0
  }

  claim if result is some(gap)
      and categories.all(c => not has_enough(c, minimum) or is_as_high(c.english, c.welsh)) {
    gap.difference <= 0
  }

  proof same_side_in_total(categories, minimum)
  totals = mix(categories, minimum)
  if totals.weight == 0 { return none }
  Gap {
    welsh: divide(totals.welsh, totals.weight),
    english: divide(totals.english, totals.weight),
    difference: divide(totals.welsh - totals.english, totals.weight),
  }
}

// ## Lemmas

proof fn rounding_keeps_order(a: Sample, b: Sample) {
  require a.requests >= 1, b.requests >= 1
  claim if is_as_high(a, b) { mean_of(a) >= mean_of(b) }

  prove 2 * b.requests * mean_of(b) <= 2 * b.total + b.requests
  prove if is_as_high(a, b) { 2 * a.requests * mean_of(b) <= 2 * a.total + a.requests }
}

proof fn same_side(category: Category, minimum: Minimum) {
  claim if is_as_high(category.welsh, category.english) { weighted_gap_of(category, minimum) >= 0 }

  claim if is_as_high(category.english, category.welsh) { weighted_gap_of(category, minimum) <= 0 }

  if has_enough(category, minimum) { rounding_keeps_order(category.welsh, category.english) }
}

proof fn same_side_in_total(categories: [Category], minimum: Minimum) {
  spec total = categories.sum(c => weighted_gap_of(c, minimum))
  claim if categories.all(c => not has_enough(c, minimum) or is_as_high(c.welsh, c.english)) {
    total >= 0
  }

  claim if categories.all(c => not has_enough(c, minimum) or is_as_high(c.english, c.welsh)) {
    total <= 0
  }

  if categories.last() is some(last) {
    same_side(last, minimum)
    same_side_in_total(categories[..categories.size - 1], minimum)
  }
}
