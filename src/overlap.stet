// Works out how much less sure the adjusted gap is because some requests are one matter.
//
// Each request pulls the gap one way or the other. The gap's variance is the sum of the squares of
// the matters' pulls, and the margins already count each request's own square. What's left is the
// products of the pulls within each matter.
import ./gap { Category, Joined, Minimum, Sample }

pub data Overlap {
  variance: F64,     // What the matters add to the adjusted gap's variance.
  matter_size: F64,  // How many requests a typical matter has, going by their weights.
}

// Adds up the product of each two pulls that are in one matter, both ways round.
type Products { pulls: Map<Int, F64> = Map(), total: F64 = 0.0 }

fn Products.add(edit self, matter_id: Int, pull: F64) {
  edit so_far = @pulls.get_or_insert(matter_id, 0.0)
  @total += 2.0 * so_far * pull
  so_far += pull
}

// There are three ways to size a request's pull, and this goes by whichever adds most:
// - By how far it is from its category's mean. It's the slow matters that are asked again, so their
//   pulls are larger than most.
// - By its category's usual spread, since a matter that happens to be near the mean is still only
//   one.
// - By how far it would move each language's mean, had it been asked in that one. A small group
//   often misses the slow matters that the other shows there to be.
pub fn among(compared: [Category], minimum: Minimum) -> Overlap {
  whole = F64(compared.sum(category => category.weight(minimum)))
  var seen = Products {}, usual = Products {}, if_asked_in = [Products {}, Products {}]
  var weights = Products {}, weights_squared = 0.0
  for category in compared {
    size = F64(category.weight(minimum))
    mean = F64(category.welsh.total + category.english.total) / size
    spread = category.pooled_variance().sqrt()
    groups = [group_of(category.welsh), group_of(category.english)]
    all_matters = groups[0].matters + groups[1].matters
    for side, group in groups {
      share = if side == 0 { size / whole } else { -size / whole }
      weight = share / group.requests
      weights_squared += weight * weight * group.requests
      for request in group.joined {
        (id, value) = (request.matter_id, F64(request.value))
        weights.add(id, weight)
        seen.add(id, weight * (value - mean))
        usual.add(id, weight * spread)
        for language, other in groups {
          // However large a matter is, it can't move a mean past its own requests.
          moved = (value - other.mean) / max(other.requests, F64(group.sizes[id]))
          if_asked_in[language].add(id, share * moved * (other.matters / all_matters).sqrt())
        }
      }
    }
  }

  either_language = if_asked_in[0].total + if_asked_in[1].total
  Overlap {
    variance: max(0.0, max(either_language, max(seen.total, usual.total))),
    matter_size: 1.0 + max(0.0, weights.total / weights_squared),
  }
}

// One language's requests in a category. `sizes` has how many of them each joined matter has.
data Group { requests: F64, matters: F64, mean: F64, joined: [Joined], sizes: Map<Int, Int> }

fn group_of(sample: Sample) -> Group {
  var sizes = Map<Int, Int>()
  for request in sample.joined { sizes.increment(request.matter_id) }
  Group {
    requests: F64(sample.requests),
    matters: F64(sample.requests - sample.joined.size + sizes.size),
    mean: F64(sample.total) / F64(sample.requests),
    joined: sample.joined,
    sizes,
  }
}
