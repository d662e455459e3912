// Watches Bridson's method from outside, by the positions that the region is asked about.

import random
import ./helpers { cube, distance }
import /poisson { Plan, scatter }

// Returns the positions that are tried in an empty region, where nothing can hide a try.
fn tries(plan: Plan, spacing: F64 = 1.0, seed: Int = 1) -> List<List<F64>> {
  var rng = random.new(seed), asked = List<List<F64>>()
  _ = scatter(
    plan,
    at => {
      asked.push(at)
      false
    },
    _ => spacing,
    () => rng.float(),
  )

  asked
}

// One placed point in the middle of a wide box, and no random starts.
fn lone_parent(dimensions: Size, attempts: Size) -> Plan {
  placed: List<List<F64>> = [List.filled(dimensions, 50.0)]
  Plan { ..cube(dimensions, 100.0, 1e-9, 9.0), placed, attempts, start_attempts: 0 }
}

test "a parent with no room gets exactly its attempts" {
  attempts = each(0, 1, 29, 31, 2000)
  expect tries(lone_parent(each(1, 2, 5), attempts)).size == attempts
}

type Attempts = Int where 1 <= it <= 5

test "a parent stops at its first run of that many misses" (
  script: List<Bool>,
  attempts: Attempts,
) {
  // The region lets in the tries that the script says. A new point's spacing is too small to get in
  // the way of another try.
  plan = lone_parent(2, attempts)
  answers = script + List.filled(attempts, false)
  var run_end: Int = attempts
  while answers[run_end - attempts..run_end].has(true) { run_end += 1 }

  var rng = random.new(1), asked = 0
  points = scatter(
    plan,
    _ => {
      asked += 1
      asked <= run_end and answers[asked - 1]
    },
    at => if at == plan.placed[0] { 1.0 } else { 1e-9 },
    () => rng.float(),
  )

  // Each new point then gets a run of its own.
  hits = answers[..run_end].count(is_hit => is_hit)
  expect points.size == 1 + hits and asked == run_end + hits * attempts
}

test "a try with no direction is one miss, and the parent goes on" {
  // In four dimensions a direction takes four numbers, and has no length if they're all 0. Choosing
  // the parent takes one more.
  var rng = random.new(1), drawn = 0, asked = 0
  _ = scatter(
    lone_parent(4, 10),
    _ => {
      asked += 1
      false
    },
    _ => 1.0,
    () => {
      drawn += 1
      if drawn <= 5 { 0.0 } else { rng.float() }
    },
  )

  expect asked == 9
}

test "every random start is tried, whether the others hit or miss" {
  start_attempts = each(0, 1, 21, 999, 5000)
  is_inside = each(false, true)
  var rng = random.new(1), asked = 0
  _ = scatter(
    Plan { ..cube(2, 30.0), attempts: 0, start_attempts },
    _ => {
      asked += 1
      is_inside
    },
    _ => 1.0,
    () => rng.float(),
  )

  expect asked == start_attempts
}

test "by default, a placed point gets 30 tries, and then come 1,000 random starts" {
  asked = tries(Plan { ..cube(2, 1e6), placed: [[5.0, 5.0]] })
  expect asked.size == 1030
  for i, at in asked { expect (distance(at, [5.0, 5.0]) < 10.0) == (i < 30) }
}
