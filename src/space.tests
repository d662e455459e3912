import math
import random

test "a box includes its faces, and nothing beyond them" {
  bounds = Bounds { low: [0.0, -1.0], high: [2.0, 1.0] }
  expect bounds.contains([0.0, 1.0]) and bounds.contains([2.0, -1.0])
  expect not bounds.contains([2.1, 0.0]) and not bounds.contains([1.0, -1.1])
  expect not bounds.contains([F64.nan(), 0.0])
}

test "a move turns back on just the axes where it would leave the box" {
  var position = [0.0, 0.0]
  Bounds { low: [0.0, 0.0], high: [9.0, 9.0] }.move(edit position, [1.0, 8.0], [0.6, 0.8], 5.0)
  expect position == [4.0, 4.0]
}

test "a move that fits neither way wraps around, only in a long box and from inside it" {
  (length, y, expected) = each((10.0, 1.5, 2.5), (9.0, 1.5, -1.5), (10.0, 7.0, 4.0))
  var position = [0.0, 0.0]
  bounds = Bounds { low: [0.0, 1.0], high: [length, 3.0] }
  bounds.move(edit position, [1.0, y], [0.8, 0.6], 5.0)
  expect position == [5.0, expected]
}

test "distance is Euclidean, in tiny and huge units too" {
  unit = each(1.0, 1e-300, 1e300, 1e-315)
  a = [unit, unit]
  b = [4.0 * unit, -3.0 * unit]
  expect is_within(a, b, 5.001 * unit) and not is_within(a, b, 4.999 * unit)
}

test "positions whose gap overflows are far apart" {
  expect not is_within([F64.min_value()], [F64.max_value()], F64.max_value())
}

test "the larger of two spacings decides" {
  point = Point { position: [0.0], spacing: 2.0 }
  expect point.is_within_spacing([1.5], 1.0) and not point.is_within_spacing([2.5], 1.0)
  expect point.is_within_spacing([2.5], 3.0) and not point.is_within_spacing([3.5], 3.0)
}

// Compares the squares with no rounding at all.
fn is_exactly_farther(a: [F64], b: [F64], distance: F64) -> Bool {
  var excess = math.ExactSum.new()
  excess.add_dot(a, a)
  excess.add_dot(b, b)
  excess.add_dot(a, b.map(x => -2.0 * x))
  excess.add_product(distance, -distance)
  excess.value() > 0.0
}

test "rounding never lets a close pair through, and only holds back a near tie" (seed: u32) {
  var rng = random.new(seed)
  dimensions = rng.between(1, 40)
  a = List.filled_by(dimensions, _ => rng.normal())
  b = List.filled_by(dimensions, _ => rng.normal())
  length = math.sum_of_pairs(a, b, (x, y) => (x - y) * (x - y)).sqrt()
  for nudge in -200..=20 {
    distance = length * (1.0 + F64(nudge) * F64.epsilon())
    expect is_within(a, b, distance) or is_exactly_farther(a, b, distance)
  }

  expect not is_within(a, b, length * (1.0 - 1e-12))
}

test "a heading shrinks on just the axes that are less than four spacings wide" {
  var heading = [1.0, 1.0, 1.0, 1.0]
  Bounds { low: [0.0, 0.0, 0.0, 0.0], high: [99.0, 8.0, 6.0, 0.0] }.flatten(edit heading, 2.0)
  expect heading == [1.0, 1.0, 0.75, 0.0]
}

test "moves start from the nearest face only on a thin axis, and from within two spacings" {
  bounds = Bounds { low: [0.0, 0.0], high: [8.0, 7.0] }
  (y, expected) = each((3.0, 3.0), (-3.9, 0.0), (10.9, 7.0), (-4.0, -4.0), (11.0, 11.0))
  origin = bounds.origin_of_moves(Point { position: [1.0, y], spacing: 2.0 })
  expect origin == Origin { position: [1.0, expected], head_start: (y - expected).abs() / 2.0 }

  // A point that's outside on a wide axis moves only if it's outside on a thin one too.
  expect bounds.origin_of_moves(Point { position: [-1.0, 3.0], spacing: 2.0 }).position
    == [-1.0, 3.0]
  corner = bounds.origin_of_moves(Point { position: [-1.5, -2.0], spacing: 2.0 })
  expect corner == Origin { position: [0.0, 0.0], head_start: 1.25 }
}

test "the way to the face is part of a move" {
  (head_start, least, most) = each((0.0, 1.0, 2.0), (0.25, 0.75, 1.75), (1.5, 0.0, 0.5))
  origin = Origin { position: [0.0], head_start }
  expect [1.0, 1.5, 2.0].map(x => origin.rest_of(x)) == [least, (least + most) / 2.0, most]
}
