// Watches Bridson's method from outside, by the positions that the region is asked about.

import math
import random
import ./helpers { cube, distance }
import /poisson { Plan, scatter }

// Returns the positions that are tried in an empty region, where nothing can hide a try.
fn tries(plan: Plan, spacing: F64 = 1.0, seed: Int = 1) -> List<List<F64>> {
  var rng = random.new(seed), asked = List<List<F64>>()
  _ = scatter(
    plan,
    at => {
      asked.push(at)
      false
    },
    _ => spacing,
    () => rng.float(),
  )

  asked
}

// One placed point in the middle of a wide box, and no random starts.
fn lone_parent(dimensions: Size, attempts: Size) -> Plan {
  placed: List<List<F64>> = [List.filled(dimensions, 50.0)]
  Plan { ..cube(dimensions, 100.0, 1e-9, 9.0), placed, attempts, start_attempts: 0 }
}

test "a parent with no room gets exactly its attempts" {
  attempts = each(0, 1, 29, 31, 2000)
  expect tries(lone_parent(each(1, 2, 5), attempts)).size == attempts
}

type Attempts = Int where 1 <= it <= 5

test "a parent stops at its first run of that many misses" (
  script: List<Bool>,
  attempts: Attempts,
) {
  // The region lets in the tries that the script says. A new point's spacing is too small to get in
  // the way of another try.
  plan = lone_parent(2, attempts)
  answers = script + List.filled(attempts, false)
  var run_end: Int = attempts
  while answers[run_end - attempts..run_end].has(true) { run_end += 1 }

  var rng = random.new(1), asked = 0
  points = scatter(
    plan,
    _ => {
      asked += 1
      asked <= run_end and answers[asked - 1]
    },
    at => if at == plan.placed[0] { 1.0 } else { 1e-9 },
    () => rng.float(),
  )

  // Each new point then gets a run of its own.
  hits = answers[..run_end].count(is_hit => is_hit)
  expect points.size == 1 + hits and asked == run_end + hits * attempts
}

test "a try with no direction is one miss, and the parent goes on" {
  // In four dimensions a direction takes four numbers, and has no length if they're all 0. Choosing
  // the parent takes one more.
  var rng = random.new(1), drawn = 0, asked = 0
  _ = scatter(
    lone_parent(4, 10),
    _ => {
      asked += 1
      false
    },
    _ => 1.0,
    () => {
      drawn += 1
      if drawn <= 5 { 0.0 } else { rng.float() }
    },
  )

  expect asked == 9
}

test "every random start is tried, whether the others hit or miss" {
  start_attempts = each(0, 1, 21, 999, 5000)
  is_inside = each(false, true)
  var rng = random.new(1), asked = 0
  _ = scatter(
    Plan { ..cube(2, 30.0), attempts: 0, start_attempts },
    _ => {
      asked += 1
      is_inside
    },
    _ => 1.0,
    () => rng.float(),
  )

  expect asked == start_attempts
}

test "by default, a placed point gets 30 tries, and then come 1,000 random starts" {
  asked = tries(Plan { ..cube(2, 1e6), placed: [[5.0, 5.0]] })
  expect asked.size == 1030
  for i, at in asked { expect (distance(at, [5.0, 5.0]) < 10.0) == (i < 30) }
}

// Whether each count is within a share of their mean.
fn are_even(counts: [F64], share: F64) -> Bool {
  mean = math.sum(counts) / F64(counts.size)
  counts.all(count => (count / mean - 1.0).abs() < share)
}

test "tries lie evenly from one to two of the parent's own spacings away" {
  plan = lone_parent(each(1, 2, 3, 6), 10_000)
  spacing = each(0.5, 3.0)
  var rings = [0.0; 10]
  for at in tries(plan, spacing) {
    spacings = distance(at, plan.placed[0]) / spacing
    expect 1.0 <= spacings < 2.0
    rings[((spacings - 1.0) * 10.0).floor().to_int_clamped()] += 1.0
  }

  expect are_even(rings, 0.15)
}

test "a parent near a box of any shape tries it, and only within two spacings" (seed: u32) {
  var rng = random.new(seed)
  dimensions = rng.between(1, 4)
  var high = List.filled_by(dimensions, _ => [0.0, 1e-6, 0.05, 0.5, 2.0, 30.0][rng.below(6)])
  high[0] = [0.8, 2.0, 30.0][rng.below(3)]

  // The parent is off the box's low corner, by half a spacing to one and a half.
  away = high.map(_ => -rng.normal().abs())
  plan = Plan { ..lone_parent(dimensions, 1000), high }
  scale = (0.5 + rng.float()) / distance(away, plan.low)
  parent = away.map(x => x * scale)
  asked = tries(Plan { ..plan, placed: [parent] })
  expect not asked.is_empty()
  for at in asked { expect distance(at, parent) < 2.0 }
}

test "tries go every way alike, in a box as little as four spacings wide" {
  dimensions = each(2, 3, 4, 5)
  var plan = lone_parent(dimensions, 32_000)
  plan.low[0] = 48.0
  plan.high[0] = 52.0

  // Counts the tries by their sign on each axis, and by the axis that they're closest to.
  var corners = List.filled(1 << dimensions, 0.0), axes = List.filled(dimensions, 0.0)
  for at in tries(plan) {
    var corner = 0
    for x in at {
      corner = 2 * corner + if x > 50.0 { 1 } else { 0 }
    }

    corners[corner] += 1.0
    axes[at.find_max_by(x => (x - 50.0).abs()) else panic("there's an axis")] += 1.0
  }

  expect are_even(corners, 0.15) and are_even(axes, 0.05)
}

test "random starts fall evenly over the box" {
  plan = Plan {
    ..cube(3, 0.0),
    low: [0.0, 10.0, -8.0],
    high: [1.0, 30.0, 8.0],
    start_attempts: 8000,
  }

  var eighths = [0.0; 8]
  for at in tries(plan) {
    var eighth = 0
    for axis, middle in [0.5, 20.0, 0.0] {
      eighth = 2 * eighth + if at[axis] > middle { 1 } else { 0 }
    }

    eighths[eighth] += 1.0
  }

  expect are_even(eighths, 0.15)
}

test "each parent is taken once, and every order is as likely" {
  plan = Plan { ..lone_parent(1, 1), placed: [[5.0], [15.0], [25.0], [35.0]] }
  var orders = Map<List<Int>, F64>()
  for seed in 0..12_000 {
    order = tries(plan, seed: seed).map(at => (at[0] / 10.0).floor().to_int_clamped())
    expect order.sorted() == [0, 1, 2, 3]
    orders.get_or_insert(order, 0.0) += 1.0
  }

  expect orders.size == 24 and are_even(orders.values(), 0.2)
}

test "of two placed points within a quarter of a spacing, only one is a parent" {
  (gap, parents) = each((0.24, 1), (0.26, 2))
  plan = Plan { ..lone_parent(1, 1), placed: [[50.0], [50.0 + 2.0 * gap]] }
  expect tries(plan, spacing: 2.0).size == parents
}

test "a try that finds a larger spacing moves straight out to it, for at most 64 positions" {
  // The spacing outruns every try, so all of them are too close to the parent.
  plan = Plan { ..cube(2, 1e60, 1.0, 1e60), low: [-1e60, -1e60], placed: [[0.0, 0.0]] }
  var rng = random.new(each(1..=3)), asked = List<List<F64>>()
  points = scatter(
    Plan { ..plan, attempts: 1, start_attempts: 0 },
    at => {
      asked.push(at)
      true
    },
    at => max(1.0, 3.0 * at[0].hypot(at[1])),
    () => rng.float(),
  )

  // The first try is some multiple of the parent's spacing away, and each of the rest is the same
  // multiple of the spacing that the last one found.
  expect points.size == 1 and asked.size == 64
  radius = distance(asked[0], [0.0, 0.0])
  for i in 1..64 {
    for axis in 0..2 {
      expect (asked[i][axis] / asked[i - 1][axis] - 3.0 * radius).abs() < 1e-9
    }
  }
}
