// Tests whether the adjusted gap is more than chance would give. This is Welch's t-test, with each
// compared category's two samples weighted as they are in the gap.
import json { Json }
import ./gap { Category, Minimum }

pub type Verdict =
  | welsh_speakers_wait_longer
  | english_speakers_wait_longer
  | no_clear_gap
  | too_few_requests

// The adjusted gap, give or take the margin, is a 95% confidence interval.
pub data Finding { verdict: Verdict, margin_seconds: Int? }
pub Finding is Json { writes_null = true }

pub fn test_gap(categories: [Category], minimum: Minimum) -> Finding {
  adjusted = gap.adjusted(categories, minimum)
    else return Finding { verdict: :too_few_requests, margin_seconds: none }
  margin_seconds = margin(categories.filter(category => category.is_compared(minimum)))
  verdict: Verdict = if adjusted.gap_seconds > margin_seconds {
    :welsh_speakers_wait_longer
  } else if adjusted.gap_seconds < -margin_seconds {
    :english_speakers_wait_longer
  } else {
    :no_clear_gap
  }

  Finding { verdict, margin_seconds }
}

// Returns the margin, rounded up to a whole second.
fn margin(compared: [Category]) -> Int {
  whole = F64(compared.sum(category => category.requests()))
  var variance = 0.0, unsureness = 0.0
  for category in compared {
    share = F64(category.requests()) / whole
    for sample in [category.welsh, category.english] {
      term = share * share * sample.variance / F64(sample.requests)
      variance += term
      unsureness += term * term / F64(sample.requests - 1)
    }
  }

  if variance == 0.0 { return 0 }
  degrees_of_freedom = variance * variance / unsureness  // by Welch and Satterthwaite's formula
  (critical_t(degrees_of_freedom) * variance.sqrt()).ceil().to_int()
    else panic("a margin is a small multiple of the longest wait at most")
}

// The 97.5th percentile of Student's t. The series is Abramowitz and Stegun's 26.7.5, which is too
// low under 4 degrees of freedom. Those are rounded down, which only widens the margin.
fn critical_t(degrees: F64) -> F64 {
  if degrees < 2.0 { return 12.706 }
  if degrees < 3.0 { return 4.303 }
  if degrees < 4.0 { return 3.182 }
  1.959964 + (2.372271 + (2.822499 + (2.555850 + 1.589534 / degrees) / degrees) / degrees) / degrees
}
