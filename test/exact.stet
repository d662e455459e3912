// Times exact counts at a tiny spacing, against ordinary scatters of about the same size.

import poisson { Plan }
import random
import ./timing { time }

const tiny = 1e-9

fn is_quick(name: Str, high: [F64], count: Size, ordinary_spacing: F64, steps: [F64] = []) -> Bool {
  plan = Plan {
    low: List.filled(high.size, 0.0),
    high,
    min_spacing: tiny,
    max_spacing: ordinary_spacing,
    steps,
  }

  // Taking turns shares a busy machine's delays between the two.
  var rng = random.new(1), exact_seconds = 0.0, ordinary_seconds = 0.0
  for _ in 0..3 {
    exact = time(() => {
      poisson.scatter_exactly(plan, count, _ => true, _ => tiny, () => rng.float()).points
    })

    ordinary =
      time(() => poisson.scatter(plan, _ => true, _ => ordinary_spacing, () => rng.float()))
    exact_seconds += exact.seconds
    ordinary_seconds += ordinary.seconds
    if exact.points.size != count { panic("{name} has {exact.points.size} points") }
  }

  slowdown = exact_seconds / ordinary_seconds
  Console.print(
    "{name}: {count} points in {(exact_seconds / 3.0).to_fixed(3)} s, "
      + "{slowdown.to_fixed(1)} times an ordinary scatter"
  )

  // A small scatter is too quick to compare, and only has to be well within a second.
  if count <= 100 { exact_seconds < 1.0 } else { slowdown < 10.0 }
}

fn main() -> u8 {
  results = [
    is_quick("a small square", [1.0, 1.0], 100, 0.08),
    is_quick("a square", [1.0, 1.0], 100_000, 0.0025),
    is_quick("a flat box in 6 dimensions", [1.0, 1.0, 0.0, 0.0, 0.0, 0.0], 20_000, 0.0056),
    is_quick("a long box in 12 dimensions", List.filled(11, 1.0) + [160.0], 15_000, 1.0),
    is_quick("every tile of a square", [199.0, 199.0], 40_000, 0.9, [1.0, 1.0]),
    is_quick("tiles that need tight growth", [199.0, 199.0], 18_000, 1.0, [1.0, 1.0]),
    is_quick("rows that are far apart", [100.0, 1.0], 40_000, 0.00036, [5.0, 0.0]),
  ]

  if results.has(false) { 1 } else { 0 }
}
