// Rule 6, on time, by counting the work of real scatters. A point costs its tries, and each try
// costs at most one search. test/ has the same rule by the clock.

import random

// What a point cost, on average.
data Work { random_numbers: F64, searches: F64, looks_per_search: F64 }

// Grows a scatter from the plan's placed points.
fn measure(plan: Plan, spacing_at: fn([F64]) -> F64) -> Work {
  var rng = random.new(1), drawn = 0.0, searches = 0.0
  var growth = Growth.new(plan, spacing_at)
  growth.spread(
    _ => {
      searches += 1.0
      true
    },
    spacing_at,
    () => {
      drawn += 1.0
      rng.float()
    },
  )

  points = growth.index.points
  expect points.size > 2000
  var looks = 0
  for _ in 0..40 {
    point = points[rng.below(points.size)]
    looks += index.count_looks(growth.index, point.position, point.spacing)
  }

  count = F64(points.size)
  Work {
    random_numbers: drawn / count,
    searches: searches / count,
    looks_per_search: F64(looks) / 40.0,
  }
}

fn from_corner(high: [F64], max_spacing: F64 = 1.0) -> Plan {
  low = List.filled(high.size, 0.0)
  Plan { low, high, min_spacing: 1.0, max_spacing, placed: [low] }
}

// Measures a box, and one that's four times as long on its last axis. In neither may a point cost
// much more than the usual figures, which are from when the test was written.
fn expect_steady_work(plan: Plan, usual: Work, spacing_at: fn([F64]) -> F64) {
  var longer = copy plan
  longer.high[plan.high.size - 1] *= 4.0
  for work in [measure(plan, spacing_at), measure(longer, spacing_at)] {
    expect work.random_numbers < 1.25 * usual.random_numbers
    expect work.searches < 1.25 * usual.searches
    expect work.looks_per_search < 1.5 * usual.looks_per_search
  }
}

test "a point's work doesn't grow with the scatter, in a plane" {
  usual = Work { random_numbers: 76.0, searches: 7.5, looks_per_search: 22.0 }
  expect_steady_work(from_corner([60.0, 60.0]), usual, _ => 1.0)
}

test "a point's work doesn't grow with the scatter, in three dimensions" {
  usual = Work { random_numbers: 120.0, searches: 12.5, looks_per_search: 49.0 }
  expect_steady_work(from_corner([8.0, 8.0, 50.0]), usual, _ => 1.0)
}

test "a point's work doesn't grow with the scatter, in five dimensions" {
  usual = Work { random_numbers: 285.0, searches: 15.0, looks_per_search: 75.0 }
  expect_steady_work(from_corner([2.0, 2.0, 2.0, 2.0, 100.0]), usual, _ => 1.0)
}

test "a point's work doesn't grow with the scatter, in a long box of twelve dimensions" {
  usual = Work { random_numbers: 540.0, searches: 22.0, looks_per_search: 255.0 }
  expect_steady_work(from_corner(List.filled(11, 1.0) + [24.0]), usual, _ => 1.0)
}

test "a point's work doesn't grow with the scatter, as spacings rise or jump from 1 to 100" {
  slope = each(0.025, 1000.0)
  usual = Work { random_numbers: 76.0, searches: 7.5, looks_per_search: 22.0 }
  expect_steady_work(from_corner([4000.0, 60.0], 100.0), usual, at => {
    (1.0 + (at[0] - 120.0) * slope).clamp(1.0, 100.0)
  })
}

test "placed points outside the box don't pile up in one leaf" {
  (x, y) = each((1.0, 0.0), (-1.0, 0.0), (0.0, 1.0), (0.0, -1.0))
  placed: List<List<F64>> = List.filled_by(2000, i => [x * F64(i + 9), y * F64(i + 9)])
  growth = Growth.new(Plan { ..from_corner([5.0, 5.0]), placed }, _ => 1.0)
  expect index.count_looks(growth.index, placed[1000], 1.0) < 100
}

test "a point's work doesn't grow with the scatter, though one axis is too coarse to cut" {
  // Floats near 1e19 are 2,048 apart.
  low: List<F64> = [1e19, 0.0, 0.0]
  plan = Plan { ..from_corner([1e19 + 2048.0, 60.0, 60.0]), low, placed: [low] }
  expect measure(plan, _ => 1.0).looks_per_search < 50.0
}

test "growth stops at its limit, even partway round a parent that has room for any number" {
  limit = each(0, 1, 2, 500)
  plan = from_corner([1e9, 1e9], 1e8)
  var rng = random.new(1), drawn = 0
  var growth = Growth.new(plan, _ => 1e8, limit)
  growth.spread(
    _ => true,
    _ => 1.0,
    () => {
      drawn += 1
      rng.float()
    },
  )

  growth.try_start(_ => true, _ => 1.0, () => rng.float())
  expect growth.is_full() and growth.index.points.size == 1 + limit and drawn <= 3 * limit
}

test "stretched spacings grow the same scatter as larger ones, and may pass the limits" {
  var rng = random.new(1), same_rng = random.new(1)
  var stretched = Growth.new(from_corner([30.0, 30.0]), _ => 1.0, stretch: Stretch { scale: 3.0 })
  var larger = Growth.new(from_corner([30.0, 30.0], 3.0), _ => 3.0)
  stretched.spread(_ => true, _ => 1.0, () => rng.float())
  larger.spread(_ => true, _ => 3.0, () => same_rng.float())
  expect stretched.index.points.size > 50 and stretched.index.points == larger.index.points
}

test "no point is added if its stretched spacing overflows, or a placed point's does" {
  (placed_spacing, spacing) = each((1.0, 1e300), (1e300, 1.0))
  plan = Plan { ..from_corner([1e308], 1e300), placed: [[-1e308]] }
  var growth = Growth.new(plan, _ => placed_spacing, stretch: Stretch { scale: 1e9 })
  expect growth.try_add([1e308], _ => true, _ => spacing) == :overflows
}
