// Times scatters beyond the plane, and with a wide range of spacings. Checks that a point takes
// about as long in each box as in one that's a hundredth as long.

import poisson { Plan }
import random
import ./timing { Timed, is_linear, time }

fn fill(high: [F64], max_spacing: F64) -> Timed {
  var rng = random.new(1)
  plan = Plan { low: List.filled(high.size, 0.0), high, min_spacing: 1.0, max_spacing }
  time(() => {
    poisson.scatter(
      plan,
      _ => true,
      at => (at[0] / 40.0).clamp(1.0, max_spacing),
      () => rng.float(),
    )
  })
}

// The box grows along its last axis, so that its faces are the same share of it.
fn is_linear_in_length(name: Str, high: [F64], max_spacing: F64 = 1.0) -> Bool {
  var longer = copy high
  longer[high.size - 1] *= 100.0
  is_linear(name, fill(high, max_spacing), fill(longer, max_spacing))
}

// A box of 12 dimensions that's twice as long has twice the points, in about twice the time.
fn doubles_in_12_dimensions() -> Bool {
  short_box = List.filled(11, 1.0) + [160.0]
  long_box = List.filled(11, 1.0) + [320.0]

  // Quadratic time would be only twice as slow, so this takes the best of five runs of each.
  var short_seconds = F64.infinity(), long_seconds = F64.infinity(), growth = 0.0
  for _ in 0..5 {
    (short, long) = (fill(short_box, 1.0), fill(long_box, 1.0))
    growth = F64(long.points.size) / F64(short.points.size)
    short_seconds = min(short_seconds, short.seconds_each())
    long_seconds = min(long_seconds, long.seconds_each())
  }

  slowdown = long_seconds / short_seconds
  Console.print(
    "12 dimensions: {growth.to_fixed(2)} times the points, each {slowdown.to_fixed(1)} times as slow"
  )

  1.9 < growth < 2.1 and slowdown < 1.6
}

fn main() -> u8 {
  results = [
    is_linear_in_length("3 dimensions", [8.0, 8.0, 50.0]),
    is_linear_in_length("5 dimensions", [2.0, 2.0, 2.0, 2.0, 60.0]),
    is_linear_in_length("12 dimensions", List.filled(11, 1.0) + [10.0]),
    doubles_in_12_dimensions(),
    is_linear_in_length("spacings from 1 to 100", [4000.0, 50.0], 100.0),
  ]

  if results.has(false) { 1 } else { 0 }
}
