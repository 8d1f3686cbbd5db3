// Says whether the adjusted gap is more than chance would give, by the measure's own margin.
import json { Json }
import ./gap { Category, Minimum, has_enough, is_as_high }
import ./measure { Measure }

pub type Verdict<M: Measure> = welsh_worse | english_worse | no_clear_gap | too_few_requests

pub Verdict<M: Measure> is Json {
  welsh_worse as M.welsh_worse_name
  english_worse as M.english_worse_name
}

// The adjusted gap, give or take the margin, is a 95% confidence interval.
pub data Finding<M: Measure> { verdict: Verdict<M>, margin: Int? }

pub Finding<M: Measure> is Json {
  writes_null = true
  margin as M.margin_name
}

// Whether the verdict is the one that a reader would draw from this gap and the finding's margin.
pub spec fn follows_from<M: Measure>(found: Finding<M>, adjusted_gap: Int?) -> Bool {
  some(shown) = adjusted_gap else return found.verdict == :too_few_requests and found.margin is none
  some(give_or_take) = found.margin else return false
  (low, high) = (shown - give_or_take, shown + give_or_take)
  low <= high and match found.verdict {
    :welsh_worse => low > 0
    :english_worse => high < 0
    :no_clear_gap => low <= 0 <= high
    :too_few_requests => false
  }
}

pub fn test_gap<M: Measure>(categories: [Category], minimum: Minimum) -> Finding<M> {
  claim follows_from(result, gap.adjusted(categories, minimum)?.difference)

  // A category with too few requests has no say in the margin.
  claim if result.margin is some(shown) {
    shown == M.margin(categories.filter(c => has_enough(c, minimum)), minimum)
  }

  // A language is only said to fare worse if it really does in some compared category.
  claim if result.verdict == :welsh_worse {
    categories.any(c => has_enough(c, minimum) and not is_as_high(c.english, c.welsh))
  }

  claim if result.verdict == :english_worse {
    categories.any(c => has_enough(c, minimum) and not is_as_high(c.welsh, c.english))
  }

  adjusted = gap.adjusted(categories, minimum)
    else return Finding<M> { verdict: :too_few_requests, margin: none }
  margin = M.margin(categories.filter(category => category.is_compared(minimum)), minimum)
  verdict: Verdict<M> = if adjusted.difference > margin {
    :welsh_worse
  } else if adjusted.difference < -margin {
    :english_worse
  } else {
    :no_clear_gap
  }

  Finding<M> { verdict, margin }
}
