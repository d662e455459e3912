// Rules 7 and 8: what `scatter_exactly` returns, and when it fails.

import math
import random
import ./helpers {
  Eighth, Stop, checked_exactly, cube, expect_rules, extremes, fill_exactly, is_off_the_stripes,
  wavy_spacing,
}
import /poisson { Plan, Point, Problem, Scaled, scatter_exactly }

test "100 points in a unit square are well apart, however small the spacing" {
  spacing = each(0.01, 1e-9)
  expect fill_exactly(cube(2, 1.0, spacing, spacing), 100, each(1..=20)).points[0].spacing >= 0.072
}

test "50 points in 10 dimensions are well apart" {
  expect fill_exactly(cube(10, 1.0, 0.01, 0.01), 50, each(1..=20)).points[0].spacing >= 0.88
}

test "dense and sparse keep their proportions" {
  scaled = checked_exactly(
    cube(2, 100.0, 1.0, 2.0),
    500,
    each(1..=10),
    _ => true,
    at => {
      if at[0] < 50.0 { 1.0 } else { 2.0 }
    },
  )

  expect scaled.scale >= 2.5
    and 360 <= scaled.points.count(point => point.position[0] < 50.0) <= 440
}

test "placed points come first and are stretched too, with or without random starts" {
  placed: List<List<F64>> = [[50.0, 50.0], [50.0, 50.0], [-1.0, 20.0]]
  plan = Plan { ..cube(2, 100.0), placed, start_attempts: each(0, 1000) }
  expect fill_exactly(plan, 200, each(1..=10)).scale >= 5.0
}

test "a count that doesn't fit fails, and says how many did" {
  count = each(12, 1_000_000_000, 1 << 56)
  _ = fill_exactly(cube(1, 10.0), count, each(1..=20)) catch problem {
    expect problem is :too_few_points(asked, found)
      and asked == count
      and 5 <= found <= 10
      and "{problem}" == "found only {found} of the {count} new points asked for, even at scale 1"
    return
  }

  panic("too many points were fitted in")
}

test "none are found in an empty region, or with nothing to start from" {
  line = cube(1, 10.0)
  expect checked_exactly(line, 5, 1, _ => false, _ => 1.0) fails :too_few_points(5, 0)
  expect fill_exactly(Plan { ..line, start_attempts: 0 }, 5) fails :too_few_points(5, 0)
}

const dot = Plan { low: [3.0, 4.0], high: [3.0, 4.0], min_spacing: 1.0, max_spacing: 1.0 }

test "a box that's one position has room for one point" {
  expect fill_exactly(dot, 1).points[0].position == [3.0, 4.0]
  expect fill_exactly(dot, 2) fails :too_few_points(2, 1)
}

test "a count of 0 returns the placed points, and draws no random number" {
  plan = Plan { ..dot, placed: [[9.0, 9.0]] }
  expect scatter_exactly(plan, 0, _ => true, _ => 1.0, () => panic("a number was drawn"))
    == Scaled { points: [Point { position: [9.0, 9.0], spacing: 1.0 }], scale: 1.0 }
}

test "one point gets scale 1 if it's alone, and otherwise goes far from what's placed" {
  expect fill_exactly(cube(2, 100.0), 1).scale == 1.0
  expect fill_exactly(Plan { ..dot, placed: [[3.0, 1004.0]] }, 1).scale > 950.0
}

test "a bad plan or a placed point's bad spacing is refused, whatever the count" {
  count = each(0, 1, 50)
  expect fill_exactly(Plan { ..dot, min_spacing: 0.0 }, count) fails :bad_spacing_limits
  expect fill_exactly(Plan { ..dot, high: [3.0] }, count) fails :bad_dimensions
  expect fill_exactly(Plan { ..dot, high: [3.0, 0.0] }, count) fails :bad_axis(1)
  expect fill_exactly(Plan { ..dot, placed: [[1.0]] }, count) fails :bad_placed_point(0)
  plan = Plan { ..dot, placed: [[9.0, 9.0]] }
  expect checked_exactly(plan, count, 1, _ => false, _ => 0.5) fails :spacing_outside_limits(_, _)
}

test "a bad spacing is reported as it was given, and not stretched" {
  plan = Plan { ..cube(2, 100.0), placed: [[0.0, 0.0]], start_attempts: each(0, 1000) }
  _ = checked_exactly(plan, 50, 1, _ => true, at => if at[0] < 60.0 { 1.0 } else { 0.5 }) catch e {
    expect e is :spacing_outside_limits(at, spacing) and at[0] >= 60.0 and spacing == 0.5
    return
  }

  panic("the spacing was accepted")
}

test "a bad random number, or a failure of the caller's, stops the call early or late" {
  culprit = each(0..4)
  good_calls = each(0, 2100)
  var rng = random.new(1), regions = 0, spacings = 0, numbers = 0
  _ = scatter_exactly(
    cube(2, 100.0),
    500,
    _ => {
      regions += 1
      if culprit == 0 and regions > good_calls { fail Stop {} }
      true
    },
    _ => {
      spacings += 1
      if culprit == 1 and spacings > good_calls { fail Stop {} }
      1.0
    },
    () => {
      numbers += 1
      if culprit == 2 and numbers > good_calls { fail Stop {} }
      if culprit == 3 and numbers > good_calls { 1.0 } else { rng.float() }
    },
  ) catch e {
    expect if culprit == 3 { e is Problem(:bad_random_number(_)) } else { e is Stop(_) }
    expect [regions, spacings, numbers][min(culprit, 2)] == good_calls + 1
    return
  }

  panic("the call went on")
}

test "the same numbers give the same points and scale, and others don't" {
  plan = cube(2, 100.0)
  expect fill_exactly(plan, 50, 5) == fill_exactly(plan, 50, 5)
  expect fill_exactly(plan, 50, 5) != fill_exactly(plan, 50, 6)
}

test "a region that's hard to hit is only missed if the region test never said yes" {
  var successes = 0
  for seed in 1..=40 {
    var was_hit = false
    scaled = checked_exactly(
      cube(6, 1.0, 0.001, 0.001),
      50,
      seed,
      at => {
        if math.sum(at) <= 1.0 { was_hit = true }
        math.sum(at) <= 1.0
      },
      _ => 0.001,
    ) catch problem {
      expect problem == :too_few_points(50, 0) and not was_hit
      continue
    }

    expect scaled.points[0].spacing >= 0.17
    successes += 1
  }

  expect successes > 20
}

test "any plan gets its count by the rules, or is told that fewer were found" (seed: u32) {
  var rng = random.new(seed)
  high = List.filled_by(rng.between(1, 4), _ => [0.0, 0.5, 8.0, 40.0, 1e6][rng.below(5)])
  plan = Plan {
    ..cube(high.size, 0.0, 1.0, 3.0),
    high,
    placed: List.filled_by(rng.below(4), _ => high.map(side => side * (1.4 * rng.float() - 0.2))),
    attempts: [0, 2, 30][rng.below(3)],
    start_attempts: [0, 1, 50, 1600][rng.below(4)],
  }

  count = rng.below(40)
  _ = checked_exactly(plan, count, seed, is_off_the_stripes, wavy_spacing) catch problem {
    expect problem is :too_few_points(asked, found) and found < asked == count
  }
}

test "it ends on numbers that are far from random" (numbers: List<Eighth>, last: Eighth) {
  plan = Plan { ..cube(2, 60.0, 1.0, 3.0), start_attempts: 20 }
  cycle = numbers + [last]
  var drawn = 0
  scaled = scatter_exactly(plan, 20, is_off_the_stripes, wavy_spacing, () => {
    drawn += 1
    F64(cycle[drawn % cycle.size]) / 8.0
  }) catch :too_few_points(_, _) {
    return
  }

  expect scaled.points.size == 20
  expect_rules(plan, scaled.points, is_off_the_stripes, at => scaled.scale * wavy_spacing(at))
}

test "spacings stay finite at the ends of the floats' range" {
  side = extremes[each(0..extremes.size)]
  spacing = extremes[each(1..extremes.size)]
  placed: List<List<F64>> = each([], [[F64.min_value(), F64.min_value()]])
  plan = Plan { ..cube(2, side, spacing, spacing), placed, start_attempts: 5 }
  _ = fill_exactly(plan, each(1, 2, 9)) catch :too_few_points(_, _) { expect side / spacing < 3.0 }
}
