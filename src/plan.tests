const square = Plan { low: [0.0, 0.0], high: [9.0, 9.0], min_spacing: 1.0, max_spacing: 2.0 }

test "a box needs matching corners" {
  expect square.check() == Bounds { low: [0.0, 0.0], high: [9.0, 9.0] }
  expect Plan { ..square, low: [], high: [] }.check() fails :bad_dimensions
  expect Plan { ..square, high: [9.0] }.check() fails :bad_dimensions
}

test "an axis can be flat, but not backward or endless" {
  expect Plan { ..square, high: [9.0, 0.0] }.check() succeeds
  infinity = F64.infinity()
  (low, high) =
    each((1.0, 0.0), (0.0, infinity), (infinity, infinity), (F64.nan(), 1.0), (-1e308, 1e308))
  expect Plan { ..square, low: [0.0, low], high: [9.0, high] }.check() fails :bad_axis(1)
}

test "the spacing limits are positive, finite and in order" {
  expect Plan { ..square, max_spacing: 1.0 }.check() succeeds
  (min_spacing, max_spacing) =
    each((0.0, 1.0), (-1.0, 1.0), (2.0, 1.0), (1.0, F64.infinity()), (F64.nan(), 1.0))
  expect Plan { ..square, min_spacing, max_spacing }.check() fails :bad_spacing_limits
}

test "a placed point can be anywhere, but needs the box's dimensions" {
  expect Plan { ..square, placed: [[-1e300, 50.0]] }.check() succeeds
  bad: List<F64> = each([], [1.0], [1.0, 2.0, 3.0], [1.0, F64.nan()], [F64.infinity(), 1.0])
  expect Plan { ..square, placed: [[1.0, 1.0], bad] }.check() fails :bad_placed_point(1)
}

test "a spacing may reach its limits, but not pass them" {
  expect square.check_spacing([3.0, 4.0], 1.0) == 1.0
  expect square.check_spacing([3.0, 4.0], 2.0) == 2.0
  spacing = each(0.99, 2.01, F64.nan())
  expect square.check_spacing([3.0, 4.0], spacing) fails :spacing_outside_limits(_, _)
}

test "a random number is at least 0 and less than 1" {
  expect check_random(0.0) == 0.0
  expect check_random(each(-0.1, 1.0, F64.nan())) fails :bad_random_number(_)
}

test "a message says where the spacing went wrong" {
  problem = Problem.spacing_outside_limits([3.0, 4.5], 7.0)
  expect "{problem}" == "the spacing at [3, 4.5] is 7, which is outside the stated limits"
}
