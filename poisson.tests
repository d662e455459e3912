// What `scatter` returns and when it fails, with rules 1 to 4. The other rules are in tests/.

import random
import ./tests/helpers {
  Eighth, Stop, cube, expect_rules, extremes, fill, has_point_near, is_off_the_stripes,
  wavy_spacing,
}

test "points stay in the region and keep their distance" (seed: u32) {
  var rng = random.new(seed)
  (dimensions, side) = [(1, 100.0), (2, 14.0), (3, 6.0), (5, 2.5)][rng.below(4)]

  // Some of these are outside the region or the box, and some crowd each other.
  placed = List.filled_by(rng.below(6), _ => {
    List.filled_by(dimensions, _ => side * (1.4 * rng.float() - 0.2))
  })

  plan = Plan { ..cube(dimensions, side, 1.0, 3.0), placed, start_attempts: 30 }
  points = scatter(plan, is_off_the_stripes, wavy_spacing, () => rng.float())
  expect not points.is_empty()
  expect_rules(plan, points, is_off_the_stripes, wavy_spacing)
}

test "the rules hold on numbers that are far from random" (numbers: List<Eighth>, last: Eighth) {
  plan = Plan { ..cube(2, 6.0, 1.0, 3.0), start_attempts: 20 }
  cycle = numbers + [last]
  var drawn = 0
  points = scatter(plan, is_off_the_stripes, wavy_spacing, () => {
    drawn += 1
    F64(cycle[drawn % cycle.size]) / 8.0
  })

  expect_rules(plan, points, is_off_the_stripes, wavy_spacing)
}

test "the same numbers give the same scatter, and others give another" {
  plan = cube(2, 10.0)
  expect fill(plan, 5) == fill(plan, 5) and fill(plan, 5) != fill(plan, 6)
}

test "the region is only asked about the box, and the spacing about the region" {
  var rng = random.new(1)
  _ = scatter(
    cube(2, 8.0),
    at => {
      expect at.all(x => 0.0 <= x <= 8.0)
      is_off_the_stripes(at)
    },
    at => {
      expect is_off_the_stripes(at)
      1.0
    },
    () => rng.float(),
  )
}

test "random starts find both of two islands" {
  var rng = random.new(1)
  points = scatter(cube(2, 30.0), at => at[0] < 5.0 or at[0] > 25.0, _ => 1.0, () => rng.float())
  expect points.count(point => point.position[0] < 5.0) > 90
  expect points.count(point => point.position[0] > 25.0) > 90
}

test "with no random starts, only an island with a placed point is filled" {
  var rng = random.new(1)
  plan = Plan { ..cube(2, 30.0), placed: [[2.0, 2.0]], start_attempts: 0 }
  points = scatter(plan, at => at[0] < 5.0 or at[0] > 25.0, _ => 1.0, () => rng.float())
  expect points.size > 90 and points.all(point => point.position[0] < 5.0)
}

test "placed points are kept in a heap, and when nothing else fits" {
  plan = Plan { ..cube(2, each(0.1, 6.0)), placed: List.filled(40, [0.05, 0.05]) }
  points = fill(plan)
  expect (points.size == 40) == (plan.high[0] == 0.1)
  expect_rules(plan, points, _ => true, _ => 1.0)
}

test "a heap of placed points is hardly more work than one" {
  placed: List<List<F64>> = List.filled_by(3000, i => [3.0 + F64(i) * 1e-5, 3.0])
  var rng = random.new(1), drawn = 0
  points = scatter(
    Plan { ..cube(2, 6.0), placed, start_attempts: 0 },
    _ => true,
    _ => 1.0,
    () => {
      drawn += 1
      rng.float()
    },
  )

  expect points.size > 3020 and drawn < 10_000
}

test "a placed point with a large spacing grows, though a small one is beside it" {
  var rng = random.new(1)
  plan = Plan { ..cube(1, 30.0, 1.0, 8.0), placed: [[0.1], [0.0]], start_attempts: 0 }
  points = scatter(plan, _ => true, at => if at[0] == 0.0 { 8.0 } else { 1.0 }, () => rng.float())
  expect points.size > 10
}

test "a placed point outside the box still keeps new ones away" {
  var rng = random.new(1)
  plan = Plan { ..cube(2, 10.0, 1.0, 8.0), placed: [[-2.0, 5.0]] }
  points = scatter(plan, _ => true, at => if at[0] < 0.0 { 8.0 } else { 1.0 }, () => rng.float())
  expect points.size > 20 and not has_point_near(points[1..], [-2.0, 5.0], 8.0)
}

test "a placed point that nothing can grow from doesn't leave the region empty" {
  expect fill(Plan { ..cube(2, 10.0), placed: [[500.0, 500.0]] }).size > 60
}

test "a placed point's spacing has to be within the limits too" {
  plan = Plan { ..cube(1, 8.0), placed: [[-1.0]] }
  expect scatter(
    plan,
    _ => true,
    at => at[0].sign(),
    () => 0.5,
  ) fails Problem.spacing_outside_limits(_, _)
}

test "an empty region has no points, and a box smaller than the spacing has one" {
  var rng = random.new(1)
  expect scatter(cube(2, 9.0), _ => false, _ => 1.0, () => rng.float()).is_empty()
  expect fill(cube(3, each(0.0, 0.5))).size == 1
}

test "units make no difference" {
  unit = each(1e-300, 1e300)
  plan = cube(2, 8.0 * unit, unit, unit)
  points = fill(plan)
  expect points.size == fill(cube(2, 8.0)).size
  expect_rules(plan, points, _ => true, _ => unit)
}

test "it ends where floats are coarser than the spacing" {
  plan = Plan { ..cube(1, 1e17 + 64.0), low: [1e17] }
  expect fill(plan).map(point => point.position[0] - 1e17).sorted() == [0.0, 16.0, 32.0, 48.0, 64.0]
}

test "a bad plan, spacing or random number fails the call" {
  plan = cube(1, 8.0)
  expect fill(cube(0, 8.0)) fails Problem.bad_dimensions
  expect scatter(plan, _ => true, _ => 3.0, () => 0.5) fails Problem.spacing_outside_limits(_, _)
  good_count = each(0..8)
  var drawn = 0
  expect scatter(
    plan,
    _ => true,
    _ => 1.0,
    () => {
      drawn += 1
      if drawn == good_count + 1 { 1.0 } else { 0.5 }
    },
  ) fails Problem.bad_random_number(_)
}

fn failure_text(plan: Plan, number: F64 = 0.5) -> Text {
  _ = scatter(plan, _ => true, _ => 1.0, () => number) catch problem { return "{problem}" }
  panic("the call succeeded")
}

test "a failure's text says what's wrong" {
  square = cube(2, 9.0)
  expect failure_text(Plan { ..square, high: [9.0] })
    == "low and high need the same number of coordinates, and at least one"
  expect failure_text(Plan { ..square, high: [9.0, -1.0] })
    == "axis 1 of the box needs low <= high, and a finite width"
  expect failure_text(Plan { ..square, min_spacing: 0.0 })
    == "the spacing limits need to be finite, with 0 < min <= max"
  expect failure_text(Plan { ..square, placed: [[1.0, 1.0], [1.0]] })
    == "placed point 1 needs a finite coordinate for each dimension"
  expect failure_text(square, 1.5) == "the random number 1.5 isn't at least 0 and less than 1"
}

test "a spacing that goes wrong partway fails the call, and says where" {
  bad = each(0.99, 1.01, F64.nan())
  var rng = random.new(1)
  _ = scatter(
    Plan { ..cube(1, 30.0), placed: [[0.0]], start_attempts: 0 },
    _ => true,
    at => if at[0] < 20.0 { 1.0 } else { bad },
    () => rng.float(),
  ) catch Problem.spacing_outside_limits(at, spacing) {
    expect 20.0 <= at[0] < 22.0 and spacing.bits() == bad.bits()
    return
  }

  panic("the spacing was accepted")
}

data OutOfNumbers {}

test "the caller's own failure stops the scatter" {
  var numbers: List<F64> = [0.1, 0.2, 0.3]
  expect scatter(
    cube(2, 8.0),
    _ => true,
    _ => 1.0,
    () => { numbers.pop() else fail OutOfNumbers {} },
  ) fails OutOfNumbers {}
}

test "a failure of the region or the spacing function stops the scatter too" {
  plan = Plan { ..cube(2, 8.0), placed: each([], [[1.0, 1.0]], [[7.0, 7.0]]) }
  var rng = random.new(1)
  expect scatter(
    plan,
    at => if at[0] < 6.0 { true } else { fail Stop {} },
    _ => 1.0,
    () => rng.float(),
  ) fails Stop {}
  expect scatter(
    plan,
    _ => true,
    at => if at[0] < 6.0 { 1.0 } else { fail Stop {} },
    () => rng.float(),
  ) fails Stop {}
}

test "the rules hold at the ends of the floats' range" {
  // This test has no count to fit and no steps to land on, so it can take lengths in between too.
  lengths = extremes[..] + [1e-310, 3.0, 1e16]
  side = lengths[each(0..lengths.size)]
  spacing = lengths[each(1..lengths.size)]
  placed: List<List<F64>> = [[-0.0, side], [F64.min_value(), F64.max_value()]]
  plan = Plan { ..cube(2, side, spacing, spacing), placed, start_attempts: 5 }
  var rng = random.new(1), drawn = 0
  points = scatter(
    plan,
    _ => true,
    _ => spacing,
    () => {
      drawn += 1
      if drawn > 5000 { fail OutOfNumbers {} }
      rng.float()
    },
  ) catch OutOfNumbers {} {
    // Only a box that holds a great many points may run out.
    expect side / spacing > 100.0
    return
  }

  expect_rules(plan, points, _ => true, _ => spacing)
}
