// Works out how much less sure the adjusted gap is because some requests are one matter.
//
// Each request pulls the gap one way or the other. The gap's variance is the sum of the squares of
// the matters' pulls, and the margins already count each request's own square. What's left is the
// products of the pulls within each matter.
import ./gap { Category, Minimum, Sample }
import ./joined { Joined }

pub data Overlap {
  variance: F64,     // What the matters add to the adjusted gap's variance.
  matter_size: F64,  // How many requests a typical matter has, going by their weights.
}

// There are three ways to size a request's pull, and this goes by whichever adds most.
pub fn among(compared: [Category], minimum: Minimum) -> Overlap {
  groups = groups_of(compared, minimum)
  by_distance = products(groups, pull_by_distance)
  by_spread = products(groups, (group, _) => pull_by_spread(group))
  if_welsh = products(groups, (group, one) => pull_if_asked_in(group.against.welsh, group, one))
  if_english = products(groups, (group, one) => pull_if_asked_in(group.against.english, group, one))
  Overlap {
    variance: max(0.0, max(if_welsh + if_english, max(by_distance, by_spread))),
    matter_size: matter_size(groups),
  }
}

// Adds up the product of each two pulls that are in one matter, both ways round.
fn products(groups: [Group], pull_of: fn(Group, Joined) -> F64) -> F64 {
  var matter_pulls = Map<Int, F64>(), total = 0.0
  for group in groups {
    for request in group.joined {
      pull = pull_of(group, request)
      edit so_far = matter_pulls.get_or_insert(request.matter_id, 0.0)
      total += 2.0 * so_far * pull
      so_far += pull
    }
  }

  total
}

// How many times the matters would multiply the variance, if every request were the same size.
fn matter_size(groups: [Group]) -> F64 {
  squares = groups.map(group => group.weight() * group.weight() * group.requests).sum()
  1.0 + max(0.0, products(groups, (group, _) => group.weight()) / squares)
}

// ## The three sizes of a pull

// How far it is from its category's mean. It's the slow matters that are asked again, so their
// pulls are larger than most.
fn pull_by_distance(group: Group, request: Joined) -> F64 {
  group.weight() * (F64(request.value) - group.against.mean)
}

// Its category's usual spread, since a matter that happens to be near the mean is still only one.
fn pull_by_spread(group: Group) -> F64 { group.weight() * group.against.spread }

// How far it would move one language's mean, had it been asked in that one. A small group often
// misses the slow matters that the other shows there to be.
fn pull_if_asked_in(language: Baseline, group: Group, request: Joined) -> F64 {
  // However large a matter is, it can't move a mean past its own requests.
  size = F64(group.sizes[request.matter_id])
  moved = (F64(request.value) - language.mean) / max(language.requests, size)

  // A matter's products count by its chance of being asked in this language. Each product has two
  // pulls, so each pull takes the square root of that chance.
  group.share * moved * language.share_of_matters.sqrt()
}

// ## Groups

// One language's requests in a category.
data Group {
  share: F64,  // The category's part of the whole weight. It's negative for English.
  requests: F64,
  joined: [Joined],
  sizes: Map<Int, Int>,  // How many of `joined` each matter has.
  against: Baselines,
}

// What a category's pulls are measured against. The mean and the spread are over both languages.
data Baselines { mean: F64, spread: F64, welsh: Baseline, english: Baseline }
data Baseline { requests: F64, mean: F64, share_of_matters: F64 }

// How far the adjusted gap moves when one of its requests' values goes up by one.
fn Group.weight(self) -> F64 { @share / @requests }

fn groups_of(compared: [Category], minimum: Minimum) -> List<Group> {
  shares = gap.shares(compared, minimum)
  var groups = List<Group>()
  for index, category in compared {
    (welsh_sizes, english_sizes) = (matter_sizes(category.welsh), matter_sizes(category.english))
    welsh_matters = count_matters(category.welsh, welsh_sizes)
    english_matters = count_matters(category.english, english_sizes)
    against = Baselines {
      mean: F64(category.welsh.total + category.english.total) / F64(category.weight(minimum)),
      spread: category.pooled_variance().sqrt(),
      welsh: baseline(category.welsh, welsh_matters / (welsh_matters + english_matters)),
      english: baseline(category.english, english_matters / (welsh_matters + english_matters)),
    }

    groups.push(group_of(category.welsh, shares[index], welsh_sizes, against))
    groups.push(group_of(category.english, -shares[index], english_sizes, against))
  }

  groups
}

fn group_of(sample: Sample, share: F64, take sizes: Map<Int, Int>, against: Baselines) -> Group {
  Group { share, requests: F64(sample.requests), joined: sample.joined, sizes, against }
}

fn baseline(sample: Sample, share_of_matters: F64) -> Baseline {
  requests = F64(sample.requests)
  Baseline { requests, mean: F64(sample.total) / requests, share_of_matters }
}

fn matter_sizes(sample: Sample) -> Map<Int, Int> {
  var sizes = Map<Int, Int>()
  for request in sample.joined { sizes.increment(request.matter_id) }
  sizes
}

// A request that's joined to no other is a matter by itself.
fn count_matters(sample: Sample, sizes: Map<Int, Int>) -> F64 {
  F64(sample.requests - sample.joined.size + sizes.size)
}
