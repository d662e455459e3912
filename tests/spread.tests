// Rule 5: growth from one point spreads through the space that it can reach.

import ./helpers { cube, expect_rules, fill }
import /poisson { Plan, Point }

// The longest stretch with no point in it, from 0 to `length`, given how far along each point is.
fn longest_gap(places: [F64], length: F64) -> F64 {
  ends = (places + [0.0, length]).sorted()
  var longest = 0.0
  for i in 1..ends.size { longest = max(longest, ends[i] - ends[i - 1]) }
  longest
}

// With several thin axes, most steps once left the box, and growth died out along the way.
test "growth runs the length of a box that's thin on many axes" {
  (dimensions, width, length) = each((4, 0.1, 20_000.0), (6, 0.5, 5000.0), (12, 0.2, 2000.0))
  var plan = cube(dimensions, width)
  plan.high[0] = length
  points = fill(Plan { ..plan, placed: [plan.low], start_attempts: 0 }, each(1..=3))
  expect longest_gap(points.map(point => point.position[0]), length) < 3.0
}
