// Tests whether the adjusted gap is more than chance would give. This is a t-test, with each
// compared category's two samples weighted as they are in the gap.
import json { Json }
import ./gap { Category, Gap, Minimum, has_enough, is_as_high }
import ./overlap

pub type Verdict =
  | welsh_speakers_wait_longer
  | english_speakers_wait_longer
  | no_clear_gap
  | too_few_requests

// The adjusted gap, give or take the margin, is a 95% confidence interval.
pub data Finding { verdict: Verdict, margin_seconds: Int? }
pub Finding is Json { writes_null = true }

// Whether the verdict is the one that a reader would draw from this gap and the finding's margin.
pub spec fn follows_from(finding: Finding, adjusted: Gap?) -> Bool {
  some(shown) =
    adjusted else return finding.verdict == :too_few_requests and finding.margin_seconds is none
  some(give_or_take) = finding.margin_seconds else return false
  (low, high) = (shown.difference - give_or_take, shown.difference + give_or_take)
  low <= high and match finding.verdict {
    :welsh_speakers_wait_longer => low > 0
    :english_speakers_wait_longer => high < 0
    :no_clear_gap => low <= 0 <= high
    :too_few_requests => false
  }
}

pub fn test_gap(categories: [Category], minimum: Minimum) -> Finding {
  claim follows_from(result, gap.adjusted(categories, minimum))

  // A category with too few requests has no say in the margin.
  claim if result.margin_seconds is some(seconds) {
    seconds == margin(categories.filter(c => has_enough(c, minimum)), minimum)
  }

  // A group is only said to wait longer if it really does in some compared category.
  claim if result.verdict == :welsh_speakers_wait_longer {
    categories.any(c => has_enough(c, minimum) and not is_as_high(c.english, c.welsh))
  }

  claim if result.verdict == :english_speakers_wait_longer {
    categories.any(c => has_enough(c, minimum) and not is_as_high(c.welsh, c.english))
  }

  adjusted = gap.adjusted(categories, minimum)
    else return Finding { verdict: :too_few_requests, margin_seconds: none }
  margin_seconds = margin(categories.filter(category => category.is_compared(minimum)), minimum)
  verdict: Verdict = if adjusted.difference > margin_seconds {
    :welsh_speakers_wait_longer
  } else if adjusted.difference < -margin_seconds {
    :english_speakers_wait_longer
  } else {
    :no_clear_gap
  }

  Finding { verdict, margin_seconds }
}

// One part of the adjusted gap's variance, and the degrees of freedom that it was estimated with.
data Term { variance: F64, freedom: Int }

// Returns the wider of two margins. Welch's goes by each language's own spread, and so allows for
// one that varies more. But a small sample often misses the few long waits, and then looks both
// quick and steady. Student's allows for that, by pooling the spread of a category's two samples.
// Both allow for requests that are one matter.
fn margin(compared: [Category], minimum: Minimum) -> Int {
  claim result >= 0

  shares = gap.shares(compared, minimum)
  var own = List<Term>(), pooled = List<Term>()
  for index, category in compared {
    share = shares[index]
    for sample in [category.welsh, category.english] {
      variance = share * share * sample.variance / F64(sample.requests)
      own.push(Term { variance, freedom: sample.requests - 1 })
    }

    pooled.push(pooled_term(category, share))
  }

  matter_variance = overlap.among(compared, minimum).variance
  max(margin_from(own, matter_variance), margin_from(pooled, matter_variance))
}

fn pooled_term(category: Category, share: F64) -> Term {
  (a, b, spread) = (category.welsh.requests, category.english.requests, category.pooled_variance())
  Term { variance: share * share * (spread / F64(a) + spread / F64(b)), freedom: a + b - 2 }
}

// The margin is rounded up to a whole second. The matters' variance errs on the high side
// already, so it costs no degrees of freedom.
fn margin_from(terms: [Term], matter_variance: F64) -> Int {
  claim result >= 0

  var variance = 0.0, unsureness = 0.0
  for term in terms {
    variance += term.variance
    unsureness += term.variance * term.variance / F64(term.freedom)
  }

  // This is Welch and Satterthwaite's formula.
  degrees = if variance == 0.0 { F64.infinity() } else { variance * variance / unsureness }
  (critical_t(degrees) * (variance + matter_variance).sqrt()).ceil().to_int()
    else panic("a margin is a small multiple of the longest wait at most")
}

// The 97.5th percentile of Student's t. The series is Abramowitz and Stegun's 26.7.5, which is too
// low under 4 degrees of freedom. Those are rounded down, which only widens the margin.
fn critical_t(degrees: F64) -> F64 {
  claim not (result < 0.0)

  // Floats can leave a whole number of degrees a hair short, which mustn't cost one of them.
  nudged = degrees + 1e-9
  if nudged < 2.0 { return 12.706 }
  if nudged < 3.0 { return 4.303 }
  if nudged < 4.0 { return 3.182 }
  1.959964 + (2.372271 + (2.822499 + (2.555850 + 1.589534 / degrees) / degrees) / degrees) / degrees
}
