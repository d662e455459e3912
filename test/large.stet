// Scatters about a million points. Checks that they keep their distance, and that each takes about
// as long as in a scatter of a hundredth the size.

import poisson { Plan, Point }
import random
import ./timing { Timed, is_linear, time }

fn spacing_at(at: [F64]) -> F64 {
  if at[0].floor_mod(40.0) < 30.0 { 1.0 } else { 2.0 }
}

fn fill(side: F64) -> Timed {
  var rng = random.new(1)
  plan = Plan { low: [0.0, 0.0], high: [side, side], min_spacing: 1.0, max_spacing: 2.0 }
  time(() => poisson.scatter(plan, _ => true, spacing_at, () => rng.float()))
}

// Compares each point with those in the nine squares around it, which are the largest spacing wide.
fn count_crowded(points: [Point]) -> Int {
  var squares = Map<(Int, Int), List<Int>>(), crowded = 0
  for id, point in points {
    (x, y) = (point.position[0], point.position[1])
    (column, row) = ((x / 2.0).to_int_clamped(), (y / 2.0).to_int_clamped())
    for near in 0..9 {
      ids = squares.get((column + near % 3 - 1, row + near / 3 - 1)) else continue
      crowded += ids.count(other_id => {
        other = points[other_id]
        (x - other.position[0]).hypot(y - other.position[1]) < max(point.spacing, other.spacing)
      })
    }

    squares.get_or_insert((column, row), []).push(id)
  }

  crowded
}

fn main() -> u8 {
  (small, large) = (fill(144.0), fill(1440.0))
  crowded = count_crowded(large.points)
  Console.print("{crowded} pairs are crowded")
  if is_linear("a square", small, large) and large.points.size > 1_000_000 and crowded == 0 {
    0
  } else {
    1
  }
}
