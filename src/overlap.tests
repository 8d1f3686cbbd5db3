import random
import ./finding { Verdict, test_gap }
import ./lateness { Lateness }
import ./samples
import ./waits { Waits }

// It's late if it waited over 48 hours.
data Request { matter_id: Int, category: Int, is_welsh: Bool, hours: Int }

fn sample_of(requests: [Request], value: fn(Int) -> Int) -> Sample {
  joined = requests.map(one => Joined { matter_id: one.matter_id, value: value(one.hours) })
  Sample { ..samples.sample(joined.map(one => one.value)), joined }
}

fn categories_of(log: [Request], value: fn(Int) -> Int) -> List<Category> {
  log.group_by(one => one.category).values().map(own => Category {
    department_id: 1,
    welsh: sample_of(own.filter(one => one.is_welsh), value),
    english: sample_of(own.filter(one => not one.is_welsh), value),
    withdrawn: 0,
  })
}

fn verdicts(log: [Request]) -> (Verdict<Waits>, Verdict<Lateness>) {
  waits = categories_of(log, hours => hours * 3600)
  scores = categories_of(log, hours => if hours > 48 { 10_000 } else { 0 })
  (test_gap<Waits>(waits, 10).verdict, test_gap<Lateness>(scores, 10).verdict)
}

test "a matter with one request adds nothing, and one with two adds their pulls' product twice" {
  var category = samples.category([0, 0, 80, 80], [40; 4])
  category.welsh.joined = [Joined { matter_id: 1, value: 80 }, Joined { matter_id: 2, value: 80 }]
  expect among([category], 2) == Overlap { variance: 0.0, matter_size: 1.0 }

  // Each is 40 over the mean, and is a quarter of its sample.
  category.welsh.joined[1].matter_id = 1
  expect among([category], 2) == Overlap { variance: 200.0, matter_size: 1.25 }
}

test "a language whose requests are all one matter shows no clear gap, even if waits never vary" {
  (welsh, english) = (each(10, 100), each(10, 100))
  log = List.filled_by(welsh + english, i => {
    is_welsh = i < welsh
    Request {
      matter_id: if is_welsh { 0 } else { i },
      category: 0,
      is_welsh,
      hours: if is_welsh { 720 } else { 24 },
    }
  })

  expect verdicts(log) == (:no_clear_gap, :no_clear_gap)
}

// How a slow matter is asked again.
type Habit = once_or_twice | five_times | twenty_times | by_other_channels

// Returns each repeat's category, and how many hours after the first request it came.
fn Habit.repeats(self, edit rng: random.Rng) -> List<(Int, Int)> {
  match self {
    :once_or_twice => List.filled_by(1 + rng.below(2), i => (0, 60 + 60 * i))
    :five_times => List.filled_by(5, i => (0, 24 + 24 * i))
    :twenty_times => List.filled_by(20, i => (0, 6 + 6 * i))
    :by_other_channels => List.filled_by(3, i => (1 + i, 24 + 24 * i))
  }
}

// An English matter has a 15% chance of being slow. Other channels have quick requests of their
// own.
fn Habit.draw_period(
  self,
  edit rng: random.Rng,
  sizes: (Int, Int),
  welsh_chance: F64,
) -> List<Request> {
  var log = List<Request>()
  for (is_welsh, count, slow_chance) in [(true, sizes.0, welsh_chance), (false, sizes.1, 0.15)] {
    for category in 0..if self == :by_other_channels { 4 } else { 1 } {
      for _ in 0..count {
        is_slow = category == 0 and rng.float() < slow_chance
        hours = if is_slow { 192 + rng.below(97) } else { 1 + rng.below(40) }
        matter_id = log.size
        log.push(Request { matter_id, category, is_welsh, hours })
        if not is_slow { continue }
        for (repeat_in, later) in @repeats(edit rng) {
          log.push(Request { matter_id, category: repeat_in, is_welsh, hours: hours - later })
        }
      }
    }
  }

  log
}

// A 95% margin allows 10 in 200, and 16 leaves room for the luck of the draw.
test "about 1 fair council in 20 at most shows a gap, however slow matters are asked again" {
  set_time_limit(120s)
  (habit, sizes) = (each(Habit.all), each((60, 140), (10, 10), (10, 200), (200, 20)))
  var rng = random.new(1)
  found = List.filled_by(200, _ => verdicts(habit.draw_period(edit rng, sizes, 0.15)))
  expect found.count(((waits, _)) => waits != :no_clear_gap) <= 16
  expect found.count(((_, lateness)) => lateness != :no_clear_gap) <= 16
}

test "a real gap is still found when slow matters are asked again" {
  set_time_limit(120s)
  habit = each(Habit.once_or_twice, Habit.by_other_channels)
  var rng = random.new(1)
  found = List.filled_by(200, _ => verdicts(habit.draw_period(edit rng, (60, 140), 0.45)))
  expect found.count(((waits, _)) => waits == :welsh_worse) >= 180
  expect found.count(((_, lateness)) => lateness == :welsh_worse) >= 180
}

test "one large matter in both languages doesn't hide a real gap in the rest" {
  var rng = random.new(1)
  var log = Habit.once_or_twice.draw_period(edit rng, (120, 280), 0.6)
  for i in 0..300 {
    log.push(Request { matter_id: -1, category: 0, is_welsh: i < 120, hours: 24 })
  }

  expect verdicts(log) == (:welsh_worse, :welsh_worse)
}
