// The margin for lateness: how far chance could move the adjusted gap. The t-test for waits won't
// do, since it's certain of any group whose requests happen to be all late, or all on time.
import ./gap { Category, Minimum, Sample }
import ./overlap { Overlap }
import ./tallies { always_late }

// The 97.5th percentile of the normal distribution.
const critical_z = 1.959964

// Returns the wider of two margins, stretched. Both allow for requests that are one matter.
pub fn margin(compared: [Category], minimum: Minimum) -> Int {
  claim result >= 1

  shares = gap.shares(compared, minimum)
  matters = overlap.among(compared, minimum)
  interval = own_rates_interval(compared, shares, matters)
  wider = max(rate_past(pooled_margin(compared, shares, matters)), rate_past(interval.half_width))
  shown = gap.adjusted(compared, minimum) else panic("some category is compared")
  stretch(wider, rate_past(interval.half_width + interval.off_centre), shown.difference)
}

// The interval's middle is a little way from the gap that's shown. So the margin is stretched to
// its far end, but not so far as to hide a gap that's clear.
fn stretch(unstretched: Int, far_end: Int, shown_gap: Int) -> Int {
  stretched = max(unstretched, far_end)
  is_clear = shown_gap.abs() > unstretched
  if is_clear { min(stretched, shown_gap.abs() - 1) } else { stretched }
}

// The two margins are worked out in chances, from 0 to 1. This turns one into the first whole rate
// that's past it, so it's never zero.
fn rate_past(chance: F64) -> Int {
  claim chance < 0.0 or result >= 1

  rate = (F64(always_late) * chance).floor().to_int() else panic("each sample has some requests")
  rate + 1
}

// What the matters add to the gap's variance, in chances.
fn matter_variance(matters: Overlap) -> F64 { matters.variance / F64(always_late * always_late) }

fn count_late(sample: Sample) -> F64 { F64(sample.total / always_late) }

// ## The pooled margin

// How far chance moves the gap if language makes no difference. Whole requests move it in steps, so
// this adds half of the largest step, as in Yates's correction.
fn pooled_margin(compared: [Category], shares: [F64], matters: Overlap) -> F64 {
  var variance = 0.0, largest_step = 0.0
  for index, category in compared {
    share = shares[index]
    variance += share * share * variance_if_dealt_out(category.welsh, category.english)
    step = share / F64(category.welsh.requests) + share / F64(category.english.requests)
    if step > largest_step { largest_step = step }
  }

  critical_z * (variance + matter_variance(matters)).sqrt() + largest_step / 2.0
}

// How the difference of two samples' chances of being late would vary, if their late requests were
// dealt out between them at random.
fn variance_if_dealt_out(a: Sample, b: Sample) -> F64 {
  (due, late) = (F64(a.requests + b.requests), count_late(a) + count_late(b))
  late * (due - late) / (due - 1.0) / F64(a.requests) / F64(b.requests)
}

// ## The margin from each language's own rates

// `off_centre` is how far its middle is from the gap that's shown.
data Interval { half_width: F64, off_centre: F64 }

// This is Price and Bonett's interval, which is right when there really is a gap.
fn own_rates_interval(compared: [Category], shares: [F64], matters: Overlap) -> Interval {
  welsh = estimate(compared.map(category => category.welsh), shares, matters.matter_size)
  english = estimate(compared.map(category => category.english), shares, matters.matter_size)
  variance = allow_for_matters(welsh.variance + english.variance, matters)
  Interval {
    half_width: critical_z * variance.sqrt(),
    off_centre: (welsh.shift - english.shift).abs(),
  }
}

// Matters add no variance if none of their requests is late, but they're still less evidence. So
// the variance grows at least by a typical matter's size.
fn allow_for_matters(variance: F64, matters: Overlap) -> F64 {
  max(variance + matter_variance(matters), variance * matters.matter_size)
}

// How far the made-up requests move a language's adjusted chance of being late, and how that
// varies.
data Estimate { shift: F64, variance: F64 }

// Makes up one late matter and one on time, so that a small group with none late isn't taken for
// one that's never late. Each sample gets as much of them as it would add to the variance if all
// were late alike. So they go where the doubt is, however many samples there are that hardly count.
fn estimate(samples: [Sample], shares: [F64], matter_size: F64) -> Estimate {
  doubts = List.filled_by(samples.size, i => shares[i] * shares[i] / F64(samples[i].requests))
  all_doubt = doubts.sum()
  var shift = 0.0, variance = 0.0
  for index, sample in samples {
    (share, made_up) = (shares[index], matter_size * doubts[index] / all_doubt)
    due = F64(sample.requests) + 2.0 * made_up
    chance = (count_late(sample) + made_up) / due
    shift += share * (chance - count_late(sample) / F64(sample.requests))

    // Price and Bonett divide by `due`, which leaves the margin too narrow over many small samples.
    variance += share * share * chance * (1.0 - chance) / (due - 1.0)
  }

  Estimate { shift, variance }
}
