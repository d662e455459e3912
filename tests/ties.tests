// Rule 15: a position that's just a spacing from a point is turned down, in any unit.

import random
import ./helpers { cube, fill, in_units, units, whole_steps }
import /poisson { Plan, Point, scatter }

// Whether any two points are this many steps apart, in either order of the axes.
fn has_pair(plan: Plan, points: [Point], along: Int, across: Int) -> Bool {
  tiles =
    Set.of(whole_steps(plan, points).map(at => (at[0].to_int_clamped(), at[1].to_int_clamped())))
  tiles.any(((x, y)) => {
    [(along, across), (along, -across), (across, along), (across, -along)].any(((right, up)) => {
      tiles.has((x + right, y + up))
    })
  })
}

test "on tenths, points that are just a spacing apart are turned down, even far from zero" {
  low = each(0.0, 1000.0)
  seed = each(1..=5)
  spacing = each(0.1, 0.5, 0.099)
  plan = Plan { ..cube(2, low + 10.0, spacing, spacing), low: [low, low], steps: [0.1, 0.1] }
  points = fill(plan, seed)
  if spacing == 0.1 { expect not has_pair(plan, points, 1, 0) }
  if spacing == 0.5 {
    expect not has_pair(plan, points, 5, 0) and not has_pair(plan, points, 3, 4)
  }

  if spacing == 0.099 { expect points.size == 10_201 }
}

// A point as the caller counts it, in twentieths of a step.
data Counted { at: List<Int>, spacing: Int }

fn Counted.is_clear_of(self, other: Counted) -> Bool {
  var sum = 0
  for axis, x in @at { sum += (x - other.at[axis]).pow(2) }
  sum > max(@spacing, other.spacing).pow(2)
}

test "in any unit, a position is turned down just if it's a spacing or less from a point" (
  seed: u32,
) {
  var rng = random.new(seed)
  unit = units[rng.below(units.size)]
  (dimensions, side) = [(1, 40), (2, 8), (3, 4)][rng.below(3)]
  corner = List.filled_by(dimensions, _ => 20 * rng.between(-9, 9) * 10.pow(rng.below(11)))
  spacings = List.filled_by(2, _ => [10, 14, 19, 20, 20, 40, 60, 100][rng.below(8)])
  plan = Plan {
    low: corner.map(x => in_units(x - 10, unit)),
    high: corner.map(x => in_units(x + 20 * side - 10, unit)),
    min_spacing: 1e-3,
    max_spacing: 1e3,
    placed: List.filled_by(rng.below(3), _ => {
      corner.map(x => in_units(x + 20 * rng.below(side) + [0, 0, 6, 10][rng.below(4)], unit))
    }),
    steps: corner.map(_ => in_units(20, unit)),
    start_attempts: 2000,
  }

  points = scatter(
    plan,
    _ => true,
    at => in_units(counted(at, unit, spacings).spacing, unit),
    () => rng.float(),
  ).map(point => counted(point.position, unit, spacings))

  for i in plan.placed.size..points.size {
    expect points[..i].all(other => points[i].is_clear_of(other))
  }

  // So many starts try every position, so each one has a point or a reason to have none.
  for tile in 0..side.pow(dimensions) {
    at = List.filled_by(dimensions, axis => corner[axis] + 20 * (tile / side.pow(axis) % side))
    candidate = counted(at.map(x => in_units(x, unit)), unit, spacings)
    expect points.any(point => not point.is_clear_of(candidate))
  }
}

// The spacings take turns, in stripes that are three steps wide.
fn counted(position: [F64], unit: Int, spacings: [Int]) -> Counted {
  at = position.map(x => (x * 20_000.0 / F64(unit)).round().to_int_clamped())
  Counted { at, spacing: spacings[at[0].floor_div(60).floor_mod(spacings.size)] }
}

// 3 * 0.1 is just over 0.3.
test "three tenths are within a spacing of 0.3, from zero or anywhere else" {
  low = each(0.0, -0.3, 40_000.0)
  plan = Plan { ..cube(1, low + 0.35, 0.3, 0.3), low: [low], steps: [0.1] }
  expect fill(plan, each(1..=20)).size == 1
}

test "far from zero, neighbouring multiples are still clear of a smaller spacing" {
  (low, step) = each((1e15, 1.0), (1e12, 0.1))
  plan = Plan { ..cube(1, low + 20.0 * step, 0.99 * step, step), low: [low], steps: [step] }
  expect fill(plan).size == 21
}
