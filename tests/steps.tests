// Rules 12 to 14: new points are on the plan's steps, steps of 0 change nothing, and every multiple
// can get a point. How growth spreads on steps is in spread.tests, and ties are in ties.tests.

import random
import ./helpers {
  checked_exactly, cube, expect_rules, extremes, fill, fill_exactly, in_units, is_off_the_stripes,
  new_positions, units, wavy_spacing, whole_steps,
}
import /poisson { Plan, Point, Problem, Scaled, scatter }

test "bad steps are refused by both calls, whatever the count" {
  steps: List<F64> = each(
    [1.0],
    [0.0],
    [1.0, 1.0, 1.0],
    [0.0, 0.0, 0.0],
    [1.0, -1.0],
    [F64.infinity(), 1.0],
    [0.0, F64.nan()],
  )

  plan = Plan { ..cube(2, 20.0), steps }
  expect fill(plan) fails :bad_steps
  expect fill_exactly(plan, each(0, 1, 50)) fails :bad_steps
  expect "{Problem.bad_steps}".contains("steps")
}

test "steps of 0 give the same points and scale as none" {
  square = cube(2, 20.0)
  free = Plan { ..square, steps: [0.0, each(0.0, -0.0)] }
  seed = each(1..=10)
  expect fill(free, seed) == fill(square, seed)
  expect fill_exactly(free, 50, seed) == fill_exactly(square, 50, seed)
}

// Bits tell 0 from -0.
fn set_of(values: [F64]) -> Set<u64> { Set.of(values.map(x => x.bits())) }

test "one point in a square can land on each whole number" {
  plan = Plan { ..cube(2, 10.0, 100.0, 100.0), steps: [1.0, 1.0] }
  scatters = List.filled_by(1000, seed => fill(plan, seed))
  expect scatters.all(points => points.size == 1)
  for axis in 0..2 {
    expect set_of(scatters.map(points => points[0].position[axis]))
      == set_of(List.filled_by(11, i => F64(i)))
  }
}

test "an oven is set in steps of 5, and its timer to any value" {
  plan = Plan { ..cube(2, 0.0), low: [150.0, 0.0], high: [250.0, 1.0], steps: [5.0, 0.0] }
  trials = List.filled_by(100, seed => fill_exactly(plan, 1, seed).points[0].position)
  expect trials.all(at => 150.0 <= at[0] <= 250.0 and at[0].floor_mod(5.0) == 0.0)
  expect set_of(trials.map(at => at[1])).size > 90
}

test "one point on a line can land on each quarter, but never on -0" {
  plan = Plan { ..cube(1, 1.0, 100.0, 100.0), low: [-1.0], steps: [0.25] }
  scatters = List.filled_by(1000, seed => fill(plan, seed))
  expect scatters.all(points => points.size == 1)
  expect set_of(scatters.map(points => points[0].position[0]))
    == set_of([-1.0, -0.75, -0.5, -0.25, 0.0, 0.25, 0.5, 0.75, 1.0])
}

fn is_near_a_twenty(at: [F64]) -> Bool { (at[0] + 2.0).floor_mod(20.0) <= 4.0 }

test "each of six islands gets a point on a whole number" {
  plan = Plan { ..cube(1, 100.0, 10.0, 10.0), steps: [1.0] }
  var rng = random.new(each(1..=100))
  points = scatter(plan, is_near_a_twenty, _ => 10.0, () => rng.float())
  expect_rules(plan, points, is_near_a_twenty, _ => 10.0)
  expect points.map(point => (point.position[0] / 20.0).round()).sorted()
    == [0.0, 1.0, 2.0, 3.0, 4.0, 5.0]
}

test "steps that are too fine to matter change nothing" {
  square = cube(2, 20.0)
  fine = Plan { ..square, steps: [1e-30, 5e-324] }
  expect fill(fine) == fill(square) and fill_exactly(fine, 50) == fill_exactly(square, 50)
}

test "a box or a region with no multiple in it gets no points" {
  between = Plan { ..cube(1, 0.8, 0.1), low: [0.2], steps: [1.0], placed: [[0.5]] }
  expect fill(between).size == 1
  expect fill_exactly(between, 1) fails :too_few_points(1, 0)
  line = Plan { ..cube(1, 5.0), steps: [1.0] }
  expect checked_exactly(line, 1, 1, at => 2.0 < at[0] < 3.0, _ => 1.0) fails :too_few_points(1, 0)
}

test "a count of 0 succeeds in a box with no multiple, and its placed point isn't rounded" {
  between = Plan { ..cube(1, 0.8, 0.1, 0.1), low: [0.2], steps: [1.0], placed: [[0.5]] }
  expect fill_exactly(between, 0)
    == Scaled { points: [Point { position: [0.5], spacing: 0.1 }], scale: 1.0 }
}

test "where a float can't hold every multiple, each still gets a point, to within rounding" {
  plan = Plan { ..cube(1, 1e16 + 200.0, 3.0, 3.0), low: [1e16], steps: [5.0] }
  points = fill(plan, each(1..=20))
  expect points.size == 41
  for point in points {
    rest = point.position[0].floor_mod(5.0)
    expect min(rest, 5.0 - rest) <= 1.0
  }
}

test "rounded points keep the box, the region and their distance, and placed ones stay put" (
  seed: u32,
) {
  var rng = random.new(seed)
  low = List.filled_by(rng.between(1, 3), _ => [0.0, 0.3, -7.4][rng.below(3)])
  plan = Plan {
    ..cube(low.size, 0.0, 1.0, 3.0),
    low,
    high: low.map(x => x + [0.0, 0.9, 8.0, 14.3][rng.below(4)]),
    steps: low.map(_ => [0.0, 0.1, 0.25, 0.7, 1.0, 5.0, 1e300][rng.below(7)]),
    placed: List.filled_by(rng.below(4), _ => low.map(x => x + 10.0 * rng.float() - 1.0)),
    attempts: [0, 2, 30][rng.below(3)],
    start_attempts: [0, 1, 50, 1600][rng.below(4)],
  }

  points = scatter(plan, is_off_the_stripes, wavy_spacing, () => rng.float())
  expect_rules(plan, points, is_off_the_stripes, wavy_spacing)
  count = rng.below(20)
  _ = checked_exactly(plan, count, seed, is_off_the_stripes, wavy_spacing) catch problem {
    expect problem is :too_few_points(asked, found) and found < asked == count
  }
}

test "steps work at the ends of the floats' range" {
  side = extremes[each(1..extremes.size)]
  step = extremes[each(1..extremes.size)]
  spacing = max(side / 4.0, 5e-324)
  plan = Plan {
    ..cube(2, side, spacing, spacing),
    steps: [step, each(0.0, step)],
    start_attempts: 5,
  }

  points = fill(plan)
  expect not points.is_empty()
  expect_rules(plan, points, _ => true, _ => spacing)
  _ = fill_exactly(plan, points.size.ceil_div(2))
}

test "a map whose faces are halfway between tiles gets every tile" {
  plan = Plan { ..cube(2, 9.5, 0.5, 0.5), low: [-0.5, -0.5], steps: [1.0, 1.0] }
  tiles: List<List<F64>> = List.filled_by(100, i => [F64(i / 10), F64(i % 10)])
  seed = each(1..=100)
  expect new_positions(plan, fill(plan, seed)) == tiles
  expect new_positions(plan, fill_exactly(plan, 100, seed).points) == tiles
  expect fill_exactly(plan, 101, seed) fails :too_few_points(101, 100)
}

test "a line whose ends are halfway between multiples gets every multiple" {
  (low, high, step, spacing, first, count) = each(
    (-9.5, 0.5, 1.0, 0.5, -9.0, 10),
    (-2.5, 52.5, 5.0, 1.0, 0.0, 11),
    (0.15, 0.55, 0.1, 0.01, 0.2, 4),
  )

  plan = Plan { ..cube(1, high, spacing, spacing), low: [low], steps: [step] }
  positions = new_positions(plan, fill(plan, each(1..=100)))
  expect positions.size == count
  for i, at in positions { expect at[0].is_near(first + F64(i) * step, 1e-15) }
}

test "every multiple in a box gets a point, wherever the faces are" (seed: u32) {
  var rng = random.new(seed)
  unit = units[rng.below(units.size)]
  near = 20 * [0, 0, rng.between(-50, 50), rng.between(-1_000_000, 1_000_000)][rng.below(4)]
  for low in near - 40..near + 20 {
    high = low + rng.below(100)
    plan = Plan {
      ..cube(1, in_units(high, unit), 1e-4, 1e-4),
      low: [in_units(low, unit)],
      steps: [in_units(20, unit)],
      start_attempts: 1,
    }

    first = -(-low).floor_div(20)
    all: List<List<F64>> = List.filled_by(high.floor_div(20) + 1 - first, i => [F64(first + i)])
    expect whole_steps(plan, fill(plan, seed)) == all
  }
}
