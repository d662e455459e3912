// Times a dense forest around one building with a wide clearing, which is the parent of about half
// of the trees. Checks that a tree takes about as long as in a forest of a hundredth the size.

import poisson { Plan }
import random
import ./timing { Timed, is_linear, time }

fn plant(clearing: F64) -> Timed {
  var rng = random.new(1)
  building: List<F64> = [0.0, 0.0]
  plan = Plan {
    low: [-2.0 * clearing, -2.0 * clearing],
    high: [2.0 * clearing, 2.0 * clearing],
    min_spacing: 1.0,
    max_spacing: clearing,
    placed: [building],
  }

  time(() => {
    poisson.scatter(
      plan,
      _ => true,
      at => if building == at { clearing } else { 1.0 },
      () => rng.float(),
    )
  })
}

fn main() -> u8 {
  if is_linear("a clearing", plant(25.0), plant(250.0)) { 0 } else { 1 }
}
