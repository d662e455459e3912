// Times a dense forest around one building with a wide clearing, which is the parent of about half
// of the trees. Checks that a tree takes about as long as in a forest of a hundredth the size.

import poisson { Plan }
import random

// Returns how many points there are, and the seconds that each took.
fn plant(clearing: F64) -> (Size, F64) {
  var rng = random.new(1)
  building: List<F64> = [0.0, 0.0]
  plan = Plan {
    low: [-2.0 * clearing, -2.0 * clearing],
    high: [2.0 * clearing, 2.0 * clearing],
    min_spacing: 1.0,
    max_spacing: clearing,
    placed: [building],
  }

  start = Clock.monotonic()
  points = poisson.scatter(
    plan,
    _ => true,
    at => if building == at { clearing } else { 1.0 },
    () => rng.float(),
  )

  (points.size, (Clock.monotonic() - start).float_seconds() / F64(points.size))
}

fn main() -> u8 {
  (small_count, small_seconds) = plant(25.0)
  (count, seconds) = plant(250.0)
  slowdown = seconds / small_seconds
  Console.print("{count} points, each {slowdown.to_fixed(1)} times as slow")

  // The limit leaves room for a busy machine.
  if count > 70 * small_count and slowdown < 6.0 { 0 } else { 1 }
}
