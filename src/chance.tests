import random
import ./finding { Finding, Verdict, test_gap }
import ./samples { category }
import ./waits { Waits }

test "critical values match the printed tables" {
  for (degrees, printed) in [
    (1.0, 12.706),
    (2.0, 4.303),
    (3.0, 3.182),
    (4.0, 2.776),
    (10.0, 2.228),
    (30.0, 2.042),
    (1000.0, 1.962),
  ] {
    expect (critical_t(degrees) - printed).abs() < 0.001
  }
}

// Each sample's variance is 2,500,000, so the standard error is 1,000, with 8 degrees of freedom.
const spread = [0, 1000, 2000, 3000, 4000]

fn longer_by(seconds: Int) -> List<Int> { spread.map(wait => wait + seconds) }

test "a gap is clear only once it's past the margin, in either direction" {
  for (welsh, english, verdict) in [
    (2306, 0, Verdict<Waits>.no_clear_gap),
    (2307, 0, :welsh_worse),
    (0, 2306, :no_clear_gap),
    (0, 2307, :english_worse),
  ] {
    expect test_gap<Waits>([category(longer_by(welsh), longer_by(english))], 2)
      == Finding { verdict, margin: 2306 }
  }
}

test "categories count toward the margin by their weights, and excluded ones not at all" {
  categories = [
    category(spread, spread),
    category([7; 15], [7; 15]),
    category([0, 900_000], spread),
  ]
  expect test_gap<Waits>(categories, 3).margin == 577  // a quarter of 2,306
  expect test_gap<Waits>(categories, 16) == Finding { verdict: :too_few_requests, margin: none }
}

test "waits that never vary leave no margin" {
  expect test_gap<Waits>([category([5, 5], [5, 5])], 2)
    == Finding { verdict: :no_clear_gap, margin: 0 }
}

// Everyone waits one to three days, but for 6 of the 210, who wait 90. If language makes no
// difference, none of those 6 is among the 10 Welsh speakers three times in four.
test "a small group isn't called better served just because it missed the rare long waits" {
  day = 86_400
  few = List.filled_by(10, i => day * (1 + i % 3))
  many = List.filled_by(200, i => if i < 6 { day * 90 } else { day * (1 + i % 3) })
  expect test_gap<Waits>([category(few, many)], 10).verdict == :no_clear_gap
  expect test_gap<Waits>([category(many, few)], 10).verdict == :no_clear_gap
}

// Three samples vary alike, with one degree of freedom each, so there are exactly three in all.
test "rounding in the floats doesn't cost a whole degree of freedom" {
  for longest in 1..=1000 {
    categories = List.filled(3, category([0, longest], [0, 0]))
    expect test_gap<Waits>(categories, 2).margin
      == (3.182 * F64(longest) / 12.0.sqrt()).ceil().to_int()
  }
}

// ## Made-up councils

// How waits are spread. Real ones are skewed: mostly short, with a few long ones.
type Shape = even | skewed | very_skewed | few_forgotten | mostly_at_once

fn Shape.draw(self, edit rng: random.Rng) -> F64 {
  skewed = -(1.0 - rng.float()).ln()
  match self {
    :even => rng.float()
    :skewed => skewed
    :very_skewed => skewed * skewed
    :few_forgotten => if rng.below(50) == 0 { 45.0 } else { skewed }
    :mostly_at_once => if rng.below(7) == 0 { skewed } else { 0.0 }
  }
}

// A skewed wait's mean is the `scale`, in seconds.
fn Shape.draw_waits(self, edit rng: random.Rng, count: Int, scale: F64) -> List<Int> {
  List.filled_by(count, _ => (scale * @draw(edit rng)).to_int() else panic("it's finite"))
}

// Of 1,000 made-up councils where Welsh takes `factor` times as long, how many show a clear gap?
fn count_clear_gaps(factor: F64) -> Int {
  var rng = random.new(1), clear = 0
  for _ in 0..1000 {
    categories = List.filled_by(12, index => {
      mean = 3600.0 * F64(index + 1)
      category(
        Shape.skewed.draw_waits(edit rng, 10 + 3 * index, mean * factor),
        Shape.skewed.draw_waits(edit rng, 100 - 5 * index, mean),
      )
    })

    if test_gap<Waits>(categories, 10).verdict != :no_clear_gap { clear += 1 }
  }

  clear
}

test "at most one fair council in twenty shows a gap, and nearly every unfair one does" {
  expect 20 <= count_clear_gaps(1.0) <= 50
  expect count_clear_gaps(1.5) >= 950
}

// A 95% margin allows 25 in 1,000 on each side, and 40 leaves room for the luck of the draw.
test "a group that's served no worse is seldom said to wait longer, however few and uneven its waits" {
  shape = each(Shape.all)
  (welsh, english) = each((2, 50), (10, 10), (10, 200), (200, 10), (40, 200))
  category_count = each(1, 4)
  welsh_factor = each(1.0, 1.5)

  var rng = random.new(1)
  verdicts = List.filled_by(1000, _ => {
    categories = List.filled_by(category_count, _ => {
      category(
        shape.draw_waits(edit rng, welsh, 86_400.0 * welsh_factor),
        shape.draw_waits(edit rng, english, 86_400.0),
      )
    })

    test_gap<Waits>(categories, 2).verdict
  })

  expect verdicts.count(verdict => verdict == :english_worse) <= 40
  if welsh_factor == 1.0 {
    expect verdicts.count(verdict => verdict == :welsh_worse) <= 40
  }
}
