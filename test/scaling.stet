// Times scatters beyond the plane, and with a wide range of spacings. Checks that a point takes
// about as long in each box as in one that's a hundredth as long.

import poisson { Plan }
import random

// Returns how many points the box holds, and the seconds that each took.
fn fill(high: [F64], max_spacing: F64) -> (Size, F64) {
  var rng = random.new(1)
  plan = Plan { low: List.filled(high.size, 0.0), high, min_spacing: 1.0, max_spacing }
  start = Clock.monotonic()
  points = poisson.scatter(
    plan,
    _ => true,
    at => (at[0] / 40.0).clamp(1.0, max_spacing),
    () => rng.float(),
  )

  (points.size, (Clock.monotonic() - start).float_seconds() / F64(points.size))
}

// The box grows along its last axis, so that its faces are the same share of it.
fn is_linear(name: Str, high: [F64], max_spacing: F64 = 1.0) -> Bool {
  var longer = copy high
  longer[high.size - 1] *= 100.0
  (small_count, small_seconds) = fill(high, max_spacing)
  (count, seconds) = fill(longer, max_spacing)
  slowdown = seconds / small_seconds
  Console.print("{name}: {count} points, each {slowdown.to_fixed(1)} times as slow")

  // Quadratic time would be 100 times as slow. The limit leaves room for a busy machine.
  count > 70 * small_count and slowdown < 6.0
}

// A box of 12 dimensions that's twice as long has twice the points, in about twice the time.
fn doubles_in_12_dimensions() -> Bool {
  short_box = List.filled(11, 1.0) + [160.0]
  long_box = List.filled(11, 1.0) + [320.0]

  // Quadratic time would be only twice as slow, so this takes the best of five runs of each.
  var short_seconds = F64.infinity(), long_seconds = F64.infinity(), growth = 0.0
  for _ in 0..5 {
    (short, long) = (fill(short_box, 1.0), fill(long_box, 1.0))
    growth = F64(long.0) / F64(short.0)
    short_seconds = min(short_seconds, short.1)
    long_seconds = min(long_seconds, long.1)
  }

  slowdown = long_seconds / short_seconds
  Console.print(
    "12 dimensions: {growth.to_fixed(2)} times the points, each {slowdown.to_fixed(1)} times as slow"
  )

  1.9 < growth < 2.1 and slowdown < 1.6
}

fn main() -> u8 {
  results = [
    is_linear("3 dimensions", [8.0, 8.0, 50.0]),
    is_linear("5 dimensions", [2.0, 2.0, 2.0, 2.0, 60.0]),
    is_linear("12 dimensions", List.filled(11, 1.0) + [10.0]),
    doubles_in_12_dimensions(),
    is_linear("spacings from 1 to 100", [4000.0, 50.0], 100.0),
  ]

  if results.has(false) { 1 } else { 0 }
}
