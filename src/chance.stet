// The margin for waits: how far chance could move the adjusted gap. This is a t-test's, with each
// compared category's two samples weighted as they are in the gap.
import ./gap { Category, Minimum }
import ./overlap

// One part of the adjusted gap's variance, and the degrees of freedom that it was estimated with.
data Term { variance: F64, freedom: Int }

// Returns the wider of two margins. Welch's goes by each language's own spread, and so allows for
// one that varies more. But a small sample often misses the few long waits, and then looks both
// quick and steady. Student's allows for that, by pooling the spread of a category's two samples.
// Both allow for requests that are one matter.
pub fn margin(compared: [Category], minimum: Minimum) -> Int {
  claim result >= 0

  shares = gap.shares(compared, minimum)
  var own = List<Term>(), pooled = List<Term>()
  for index, category in compared {
    share = shares[index]
    for sample in [category.welsh, category.english] {
      variance = share * share * sample.variance / F64(sample.requests)
      own.push(Term { variance, freedom: sample.requests - 1 })
    }

    pooled.push(pooled_term(category, share))
  }

  matter_variance = overlap.among(compared, minimum).variance
  max(margin_from(own, matter_variance), margin_from(pooled, matter_variance))
}

fn pooled_term(category: Category, share: F64) -> Term {
  (a, b, spread) = (category.welsh.requests, category.english.requests, category.pooled_variance())
  Term { variance: share * share * (spread / F64(a) + spread / F64(b)), freedom: a + b - 2 }
}

// The margin is rounded up to a whole second. The matters' variance errs on the high side
// already, so it costs no degrees of freedom.
fn margin_from(terms: [Term], matter_variance: F64) -> Int {
  claim result >= 0

  var variance = 0.0, unsureness = 0.0
  for term in terms {
    variance += term.variance
    unsureness += term.variance * term.variance / F64(term.freedom)
  }

  // This is Welch and Satterthwaite's formula.
  degrees = if variance == 0.0 { F64.infinity() } else { variance * variance / unsureness }
  (critical_t(degrees) * (variance + matter_variance).sqrt()).ceil().to_int()
    else panic("a margin is a small multiple of the longest wait at most")
}

// The 97.5th percentile of Student's t. The series is Abramowitz and Stegun's 26.7.5, which is too
// low under 4 degrees of freedom. Those are rounded down, which only widens the margin.
fn critical_t(degrees: F64) -> F64 {
  claim not (result < 0.0)

  // Floats can leave a whole number of degrees a hair short, which mustn't cost one of them.
  nudged = degrees + 1e-9
  if nudged < 2.0 { return 12.706 }
  if nudged < 3.0 { return 4.303 }
  if nudged < 4.0 { return 3.182 }
  1.959964 + (2.372271 + (2.822499 + (2.555850 + 1.589534 / degrees) / degrees) / degrees) / degrees
}
