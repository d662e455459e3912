// What the tests in this folder and poisson.tests share.
//
// These tests call the package as a user would, and are filed by the rules in NOTES.md. A module's
// own tests are beside it in src/, and test/ has the programs that time the package.

import math
import random
import /poisson { Plan, Point, Scaled, scatter, scatter_exactly }

pub fn cube(dimensions: Size, side: F64, min_spacing: F64 = 1.0, max_spacing: F64 = 1.0) -> Plan {
  low = List.filled(dimensions, 0.0)
  Plan { low, high: List.filled(dimensions, side), min_spacing, max_spacing }
}

// A region with many edges, and a spacing that varies from 1 to 3.
pub fn is_off_the_stripes(at: [F64]) -> Bool { math.sum(at).floor_mod(3.0) < 2.0 }

pub fn wavy_spacing(at: [F64]) -> F64 { 1.0 + 2.0 * (at[0] * 0.7).sin().abs() }

// Lengths from one end of the floats' range to the other. Only the first is 0.
pub const extremes = [0.0, 5e-324, 1e-160, 1.0, 1e160, 8e307, F64.max_value()]

// Divided by 8, these make numbers that are in range but far from random.
pub type Eighth = Int where 0 <= it < 8

// A failure of the caller's own.
pub data Stop {}

// Fills the whole box, at the plan's least spacing.
pub fn fill(plan: Plan, seed: Int = 1) -> List<Point> {
  var rng = random.new(seed)
  scatter(plan, _ => true, _ => plan.min_spacing, () => rng.float())
}

// The checks from here on use none of the package's own geometry.
pub fn distance(a: [F64], b: [F64]) -> F64 {
  var length = 0.0
  for axis, x in a { length = length.hypot(x - b[axis]) }
  length
}

pub fn expect_rules(
  plan: Plan,
  points: [Point],
  is_inside: fn([F64]) -> Bool,
  spacing_at: fn([F64]) -> F64,
) {
  expect points[..plan.placed.size].map(point => point.position) == plan.placed
  for i, point in points {
    expect point.spacing == spacing_at(point.position)
    if i < plan.placed.size { continue }
    expect point.position.size == plan.low.size and is_inside(point.position)
    for axis, x in point.position { expect plan.low[axis] <= x <= plan.high[axis] }
    for axis, step in plan.steps { expect_on_step(point.position[axis], step) }
    for other in points[..i] {
      expect distance(point.position, other.position) >= max(point.spacing, other.spacing)
    }
  }
}

fn expect_on_step(x: F64, step: F64) {
  if step == 0.0 { return }
  rest = x.abs().floor_mod(step)

  // A float holds the multiples of 5 or 0.25 exactly, but not those of 0.1 or 1e160.
  tolerance = if step < 1e6 and step.floor_mod(0.125) == 0.0 { 0.0 } else { 2e-15 * x.abs() }
  expect min(rest, step - rest) <= tolerance and x.bits() != (-0.0).bits()
}

pub fn has_point_near(points: [Point], position: [F64], limit: F64) -> Bool {
  points.any(point => distance(point.position, position) < limit)
}

// Scatters an exact count, and checks the rules that always hold of that.
pub fn checked_exactly(
  plan: Plan,
  count: Size,
  seed: Int,
  is_inside: fn([F64]) -> Bool,
  spacing_at: fn([F64]) -> F64,
) -> Scaled {
  var rng = random.new(seed)
  scaled = scatter_exactly(plan, count, is_inside, spacing_at, () => rng.float())
  expect scaled.points.size == plan.placed.size + count and 1.0 <= scaled.scale < F64.infinity()
  expect scaled.points.all(point => point.spacing.is_finite())
  expect_rules(plan, scaled.points, is_inside, at => scaled.scale * spacing_at(at))
  scaled
}

// The same for the whole box, at the plan's least spacing.
pub fn fill_exactly(plan: Plan, count: Size, seed: Int = 1) -> Scaled {
  checked_exactly(plan, count, seed, _ => true, _ => plan.min_spacing)
}

// In order, so that scatters can be compared as sets.
pub fn new_positions(plan: Plan, points: [Point]) -> List<List<F64>> {
  points[plan.placed.size..].map(point => point.position).sorted()
}

// Lengths are drawn as whole twentieths of a step, so the right answer takes no floats. A step is
// one of these numbers of thousandths.
pub const units = [10, 100, 200, 250, 300, 700, 1000, 2500, 5000]

// The float that a caller would get by typing the length.
pub fn in_units(twentieths: Int, unit: Int) -> F64 { F64(twentieths * unit) / 20_000.0 }

// The new positions, counted in steps of the first axis.
pub fn whole_steps(plan: Plan, points: [Point]) -> List<List<F64>> {
  new_positions(plan, points).map(at => at.map(x => (x / plan.steps[0]).round()))
}
