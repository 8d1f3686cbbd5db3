import random
import ./finding { Finding, test_gap }
import ./lateness { Lateness }

// Each language has its number late, and then its number due.
fn category(welsh: (Int, Int), english: (Int, Int)) -> Category {
  Category {
    department_id: 1,
    welsh: tallies.scores(welsh.1, welsh.0),
    english: tallies.scores(english.1, english.0),
    withdrawn: 0,
  }
}

// The pooled variance is 31 * 49 / 79 / 1600, and half a step is 1 / 40.
test "a large gap between fair-sized groups is clear, in either direction" {
  expect test_gap<Lateness>([category((30, 40), (1, 40))], 10)
    == Finding { verdict: :welsh_worse, margin: 2399 }
  expect test_gap<Lateness>([category((1, 40), (30, 40)), category((9, 9), (0, 900))], 10)
    == Finding { verdict: :english_worse, margin: 2399 }
}

// Each sample counts as 1 in 12, so its variance is 1 / 144.
test "there's a margin even if no request is late, or every one is" {
  for late in [0, 10] {
    expect test_gap<Lateness>([category((late, 10), (late, 10))], 10).margin == 2310
  }

  expect test_gap<Lateness>([category((0, 1 << 30), (0, 1 << 30))], 10).margin == 1
}

test "one late request is never a clear gap" {
  (welsh, english) = (each(2, 10, 200), each(2, 10, 200, 500_000))
  expect test_gap<Lateness>([category((1, welsh), (0, english))], 2).verdict == :no_clear_gap
}

// The gap would be 1250 if the busy service answered 15% of Welsh emails late, and its ten would
// then all be on time in 1 period of 5.
test "small services don't shrink the margin that a busy one's few Welsh requests leave" {
  categories = [category((0, 10), (0, 1000))] + List.filled(10, category((0, 10), (0, 10)))
  expect gap.adjusted(categories, 10)?.difference == 0
  expect margin(categories, 10) >= 1250
}

// The gap is 2900. Price and Bonett's interval has a half-width of 2787, and ends at 6010.
test "the margin isn't stretched so far that it hides a clear gap" {
  expect test_gap<Lateness>([category((3, 10), (10, 1000))], 10)
    == Finding { verdict: :welsh_worse, margin: 2899 }
}

// ## Wrong verdicts

// The chance of each number of late requests, from none up.
fn binomial(due: Int, chance: F64) -> List<F64> {
  var odds: List<F64> = [(1.0 - chance).pow(F64(due))]
  for late in 0..due {
    odds.push(odds[late] * F64(due - late) / F64(late + 1) * chance / (1.0 - chance))
  }

  odds
}

// This adds up every outcome, so it leaves nothing to the luck of a draw.
test "at most 1 fair category in 20 shows a gap, whatever its size and however rare lateness is" {
  (welsh, english) = (each(2, 3, 4, 5, 7, 10, 25, 60), each(2, 4, 10, 25, 60, 300))
  is_clear = List.filled_by(welsh + 1, a => List.filled_by(english + 1, b => {
    test_gap<Lateness>([category((a, welsh), (b, english))], 2).verdict != :no_clear_gap
  }))

  for chance in [0.001, 0.005, 0.01, 0.02, 0.03, 0.05, 0.1, 0.15, 0.2, 0.3, 0.4, 0.5, 0.8] {
    (welsh_odds, english_odds) = (binomial(welsh, chance), binomial(english, chance))
    var wrong = 0.0
    for a in 0..=welsh {
      for b in 0..=english {
        if is_clear[a][b] { wrong += welsh_odds[a] * english_odds[b] }
      }
    }

    expect wrong <= 0.05
  }
}

// ## Made-up councils

// One language's requests in a category, and each one's chance of being late.
data Plan { due: Int, chance: F64 }

fn Plan.draw(self, edit rng: random.Rng) -> (Int, Int) {
  var late = 0
  for _ in 0..@due {
    if rng.float() < @chance { late += 1 }
  }

  (late, @due)
}

// Each category has a plan for Welsh, and then one for English.
fn draw_councils(count: Int, plans: [(Plan, Plan)]) -> List<List<Category>> {
  var rng = random.new(1)
  List.filled_by(count, _ => {
    plans.map(((welsh, english)) => category(welsh.draw(edit rng), english.draw(edit rng)))
  })
}

// A council whose categories differ in size, and in how often they're late. In each, Welsh has
// `extra` more chance of that.
data Council { categories: Int, welsh: Int, english: Int, chance: F64, extra: F64 = 0.0 }

fn Council.plans(self) -> List<(Plan, Plan)> {
  List.filled_by(@categories, index => {
    chance = @chance / F64(1 + index % 3)
    welsh = Plan { due: @welsh + index % 4, chance: chance + @extra }
    (welsh, Plan { due: @english * (1 + index % 2), chance })
  })
}

fn is_outside_margin(drawn: [Category], true_gap: F64) -> Bool {
  shown = gap.adjusted(drawn, 10) else panic("each category has enough")
  (F64(shown.difference) - 10_000.0 * true_gap).abs() > F64(margin(drawn, 10))
}

// A 95% margin allows 50 in 1,000, and 65 leaves room for the luck of the draw.
test "about 1 fair council in 20 at most shows a gap, with small groups or rare lateness" {
  set_time_limit(120s)
  (welsh, english) = each((2, 2), (2, 50), (10, 10), (10, 200), (200, 10))
  council = Council { categories: each(2, 20), welsh, english, chance: each(0.002, 0.03, 0.5) }
  councils = draw_councils(1000, council.plans())
  expect councils.count(drawn => test_gap<Lateness>(drawn, 2).verdict != :no_clear_gap) <= 65
}

test "a real gap is nearly always found, and is within the margin of the one that's shown" {
  set_time_limit(120s)
  council = each(
    Council { categories: 1, welsh: 100, english: 400, chance: 0.1, extra: 0.2 },
    Council { categories: 12, welsh: 30, english: 80, chance: 0.1, extra: 0.08 },
    Council { categories: 100, welsh: 10, english: 20, chance: 0.01, extra: 0.025 },
  )
  councils = draw_councils(1000, council.plans())
  expect councils.count(drawn => test_gap<Lateness>(drawn, 10).verdict == :welsh_worse) >= 950
  expect councils.count(drawn => is_outside_margin(drawn, council.extra)) <= 65
}

test "the margin takes in a real gap, with one busy service and ten small ones" {
  plans = List.filled_by(11, index => {
    english = if index == 0 { 1000 } else { 15 }
    (Plan { due: 10, chance: 0.15 }, Plan { due: english, chance: 0.01 })
  })

  expect draw_councils(200, plans).count(drawn => is_outside_margin(drawn, 0.14)) <= 16
}

// Each category has its number of Welsh requests, and then of English.
const uneven_councils: List<List<(Int, Int)>> = [
  [(10, 300)],
  [(300, 10)],
  [(10, 300), (150, 150)],
  List.filled(1, (10, 600)) + List.filled(10, (10, 10)),
  List.filled(2, (10, 300)) + List.filled(10, (10, 10)),
  List.filled(1, (30, 600)) + List.filled(30, (10, 10)),
]

// The smaller group of the first category is late more often, either there alone or in them all. A
// 95% margin allows 50 in 1,000. Ten requests move a gap in steps of a tenth, so some rates get
// more.
test "whatever the categories' sizes and wherever a real gap is, the margin seldom rules it out" {
  set_time_limit(120s)
  (sizes, is_everywhere) = (each(uneven_councils), each(true, false))
  extra = each(0.05, 0.1, 0.14, 0.17, 0.2, 0.24, 0.3, 0.4, 0.6)
  extras = List.filled_by(sizes.size, i => if i == 0 or is_everywhere { extra } else { 0.0 })
  weights = sizes.map(((welsh, english)) => F64(welsh + english))
  worse_by = List.filled_by(sizes.size, i => weights[i] * extras[i]).sum() / weights.sum()
  is_welsh_worse = sizes[0].0 < sizes[0].1

  plans = List.filled_by(sizes.size, i => {
    (welsh, english) = if is_welsh_worse { (extras[i], 0.0) } else { (0.0, extras[i]) }
    (
      Plan { due: sizes[i].0, chance: 0.01 + welsh },
      Plan { due: sizes[i].1, chance: 0.01 + english },
    )
  })

  true_gap = if is_welsh_worse { worse_by } else { -worse_by }
  missed = draw_councils(1000, plans).filter(drawn => is_outside_margin(drawn, true_gap))
  expect missed.count(drawn => test_gap<Lateness>(drawn, 10).verdict == :no_clear_gap) <= 65
  expect missed.size <= 100
}
