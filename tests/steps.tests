// Rules 12 and 13: new points are on the plan's steps, and the other rules still hold of them.

import ./helpers { cube, fill, fill_exactly }
import /poisson { Plan, Problem }

test "bad steps are refused by both calls, whatever the count" {
  steps: List<F64> = each(
    [1.0],
    [0.0],
    [1.0, 1.0, 1.0],
    [0.0, 0.0, 0.0],
    [1.0, -1.0],
    [F64.infinity(), 1.0],
    [0.0, F64.nan()],
  )

  plan = Plan { ..cube(2, 20.0), steps }
  expect fill(plan) fails :bad_steps
  expect fill_exactly(plan, each(0, 1, 50)) fails :bad_steps
  expect "{Problem.bad_steps}".contains("steps")
}

test "steps of 0 give the same points and scale as none" {
  square = cube(2, 20.0)
  free = Plan { ..square, steps: [0.0, each(0.0, -0.0)] }
  seed = each(1..=10)
  expect fill(free, seed) == fill(square, seed)
  expect fill_exactly(free, 50, seed) == fill_exactly(square, 50, seed)
}
