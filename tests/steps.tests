// Rules 12 and 13: new points are on the plan's steps, and the other rules still hold of them.

import ./helpers { cube, fill, fill_exactly }
import /poisson { Plan, Problem }

test "bad steps are refused by both calls, whatever the count" {
  steps: List<F64> = each(
    [1.0],
    [0.0],
    [1.0, 1.0, 1.0],
    [0.0, 0.0, 0.0],
    [1.0, -1.0],
    [F64.infinity(), 1.0],
    [0.0, F64.nan()],
  )

  plan = Plan { ..cube(2, 20.0), steps }
  expect fill(plan) fails :bad_steps
  expect fill_exactly(plan, each(0, 1, 50)) fails :bad_steps
  expect "{Problem.bad_steps}".contains("steps")
}

test "steps of 0 give the same points and scale as none" {
  square = cube(2, 20.0)
  free = Plan { ..square, steps: [0.0, each(0.0, -0.0)] }
  seed = each(1..=10)
  expect fill(free, seed) == fill(square, seed)
  expect fill_exactly(free, 50, seed) == fill_exactly(square, 50, seed)
}

// The figures are from the last version that had no steps.
test "with no steps, both calls give what they gave before" {
  (high, size, last, scale, last_exact): (List<F64>, Size, F64, F64, F64) = each(
    ([90.0], 62, 89.1014502213867, 2.928171391891251, 11.3036823433021),
    ([20.0, 20.0], 266, 5.101968045724701, 4.141059695365509, 4.226780782916331),
    ([40.0, 0.5, 0.0], 28, 39.14666204152633, 1.4640856959456254, 21.235004535187052),
    (List.filled(5, 3.0), 292, 2.991016282489385, 2.1435469250725863, 2.924738582394787),
  )

  plan = Plan { ..cube(high.size, 0.0), high, placed: [high.map(_ => -0.3)] }
  (points, scaled) = (fill(plan), fill_exactly(plan, 20))
  expect points.size == size and points[size - 1].position[0] == last
  expect scaled.scale == scale and scaled.points[20].position[0] == last_exact
}
