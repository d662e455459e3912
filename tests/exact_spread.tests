// Rules 9 and 10: an exact count spreads over the region, at nearly the largest scale.

import random
import ./helpers { checked_exactly, cube, distance, fill, fill_exactly }
import /poisson { Plan, Point, Scaled, scatter, scatter_exactly }

// The share of the region that's within two spacings of a point. That's by the point's spacing, or
// by the one at the spot itself if `own_spacing` gives that and it's larger.
fn covered_share(
  plan: Plan,
  points: [Point],
  is_inside: fn([F64]) -> Bool,
  own_spacing: fn([F64]) -> F64 = no_spacing,
) -> F64 {
  var rng = random.new(0), probes = 0, covered = 0
  while probes < 200 {
    at = plan.high.map(side => side * rng.float())
    if not is_inside(at) { continue }
    probes += 1
    own = own_spacing(at)
    if points.any(point => distance(point.position, at) <= 2.0 * max(own, point.spacing)) {
      covered += 1
    }
  }

  F64(covered) / F64(probes)
}

fn no_spacing(_at: [F64]) -> F64 { 0.0 }

// Checks rule 9 for twenty seeds, with ordinary scatters as the measure of the scale.
fn expect_spread(plan: Plan, is_inside: fn([F64]) -> Bool, spacing_at: fn([F64]) -> F64) {
  var least_scale = F64.infinity()
  for seed in 1..=20 {
    scaled = checked_exactly(plan, 50, seed, is_inside, spacing_at)
    expect covered_share(plan, scaled.points, is_inside) >= 0.95
    least_scale = min(least_scale, scaled.scale)
  }

  unlimited = Plan { ..plan, max_spacing: F64.max_value() }
  var rng = random.new(0), total = 0
  for _ in 0..20 {
    points =
      scatter(unlimited, is_inside, at => least_scale / 0.9 * spacing_at(at), () => rng.float())
    total += points.size - plan.placed.size
  }

  expect total <= 20 * 50
}

test "points spread over a box of any shape" {
  high: List<F64> = each([1.0], [1.0, 1.0], [9.0, 1.0, 2.0], [1.0, 1e-3, 0.0], List.filled(8, 1.0))
  expect_spread(Plan { ..cube(high.size, 0.0, 1e-9), high }, _ => true, _ => 1e-9)
}

test "points spread round a ring, from random starts or a placed point" {
  plan = Plan { ..cube(2, 1.0, 1e-9), placed: [[0.1, 0.5]], start_attempts: each(0, 1000) }
  expect_spread(plan, at => 0.15 < distance(at, [0.5, 0.5]) < 0.5, _ => 1e-9)
}

test "points spread over both sides of a jump in spacing" {
  expect_spread(cube(2, 1.0, 1e-6), _ => true, at => if at[0] < 0.5 { 1e-6 } else { 5e-6 })
}

test "limits that are far wider than the spacings make no difference" {
  plan = Plan { ..cube(2, 1.0, 5e-324, F64.max_value()), placed: [[0.5, 0.5]] }
  expect_spread(Plan { ..plan, start_attempts: each(0, 1000) }, _ => true, _ => 1e-3)
}

test "points spread along a steep slope of spacings" {
  expect_spread(cube(1, 1.0, 1e-6, 1.0), _ => true, at => 1e-6 + at[0] * 2e-4)
}

test "a count that ordinary scatters only just reach is met" {
  plan = cube(2, 150.0)
  count = fill(plan).size * 994 / 1000
  var rng = random.new(each(2, 3))
  expect scatter_exactly(plan, count, _ => true, _ => 1.0, () => rng.float()).points.size == count
}

test "points spread even if no finite scale can stretch the spacing that far" {
  (side, spacing) = each((1.0, 5e-324), (1e300, 1e-300), (1e308, 5e-324))
  plan = cube(2, side, spacing, spacing)
  scaled = fill_exactly(plan, 100)
  as_if_stretched = scaled.points.map(point => Point { ..point, spacing: 0.072 * side })
  expect scaled.scale > 0.9 * F64.max_value()
  expect covered_share(plan, as_if_stretched, _ => true) >= 0.95
}

test "every island that a start lands in gets its share, though most starts miss" {
  for seed in 1..=100 {
    var was_hit = [false; 3]
    scaled = checked_exactly(
      Plan { ..cube(1, 300.0, 1e-9), start_attempts: 100 },
      60,
      seed,
      at => {
        is_land = at[0].floor_mod(100.0) > 99.0
        if is_land { was_hit[(at[0] / 100.0).floor().to_int_clamped()] = true }
        is_land
      },
      _ => 1e-9,
    ) catch problem {
      expect problem == :too_few_points(60, 0) and not was_hit.has(true)
      continue
    }

    share = 60 / was_hit.count(is_hit => is_hit)
    for island, is_hit in was_hit {
      count = scaled.points.count(point => (point.position[0] / 100.0).floor() == F64(island))
      if is_hit { expect (count - share).abs() <= 4 }
    }
  }
}

test "with no random starts, only an island with a placed point is filled" {
  // The gap is wider than a move at the answer's scale, but not than one in the early rounds.
  plan = Plan { ..cube(2, 30.0, 1e-9), placed: [[2.0, 2.0]], start_attempts: 0 }
  scaled = checked_exactly(plan, 50, each(1..=20), at => at[0] < 10.0 or at[0] > 18.0, _ => 1e-9)
  expect scaled.points.all(point => point.position[0] < 10.0)
  expect covered_share(plan, scaled.points, at => at[0] < 10.0) >= 0.95
}

test "a sparse start doesn't shut out a dense area" {
  // At any scale, one point in the east would leave no room for another.
  scaled = checked_exactly(
    cube(2, 100.0, 1.0, 200.0),
    100,
    each(1..=20),
    _ => true,
    at => {
      if at[0] < 50.0 { 1.0 } else { 200.0 }
    },
  )

  expect scaled.scale > 5.0
}

test "points spread over a box with steps" {
  steps: List<F64> =
    each([0.01, 0.01], [0.1, 0.1], [0.125, 0.125], [0.125, 0.0], List.filled(6, 0.5))
  expect_spread(Plan { ..cube(steps.size, 1.0, 1e-9), steps }, _ => true, _ => 1e-9)
}

test "a count that needs neighbouring tiles is shared out evenly" {
  count = each(700, 1000, 1400)
  scaled = fill_exactly(Plan { ..cube(2, 39.0, 1e-9), steps: [1.0, 1.0] }, count, each(1..=2))
  expect scaled.points[0].spacing > 0.9
  var quarters = [0; 4]
  for point in scaled.points {
    halves = point.position.map(x => if x < 20.0 { 0 } else { 1 })
    quarters[2 * halves[0] + halves[1]] += 1
  }

  expect quarters.all(share => (4 * share - count).abs() < count / 6)
}

test "each row of a coarse axis gets its share, from random starts or a placed point" {
  plan = Plan {
    ..cube(2, 1.0, 1e-9),
    low: [150.0, 0.0],
    high: [250.0, 1.0],
    steps: [5.0, 0.0],
    placed: [[152.0, 0.5]],
    start_attempts: each(0, 1000),
  }

  points = fill_exactly(plan, 210, each(1..=10)).points
  for degrees in 150..=250 by 5 {
    expect 7 <= points.count(point => point.position[0] == F64(degrees)) <= 13
  }
}

test "one start is enough to fill every tile, and no more than that fit" {
  plan = Plan { ..cube(2, 10.0, each(0.9, 1e-300)), steps: [1.0, 1.0], start_attempts: 1 }
  seed = each(1..=10)
  expect fill_exactly(plan, 121, seed) succeeds
  expect fill_exactly(plan, 122, seed) fails :too_few_points(122, 121)
}

// Land with round groves, each of which has a spacing of its own.
data Land { plan: Plan, groves: List<Grove>, open_spacing: F64 }

data Grove { middle: List<F64>, radius: F64, spacing: F64 }

fn Land.spacing_at(self, at: [F64]) -> F64 {
  @groves.first_where(grove => distance(grove.middle, at) <= grove.radius)?.spacing
    else @open_spacing
}

fn Land.plant(self, count: Size, seed: Int) -> Scaled {
  var rng = random.new(seed)
  scatter_exactly(@plan, count, _ => true, at => @spacing_at(at), () => rng.float())
}

// Open land that's within its own spacing of a grove's trees has no room for a point, however small
// their spacings are, so it counts as covered. The tests without groves don't need that allowance,
// and are stricter without it.
fn Land.is_covered_by(self, scaled: Scaled) -> Bool {
  covered_share(@plan, scaled.points, _ => true, at => scaled.scale * @spacing_at(at)) >= 0.95
}

test "a grove doesn't leave the rest of the land bare" {
  set_time_limit(120s)
  (radius, dense, sparse, count, placed): (F64, F64, F64, Size, List<List<F64>>) =
    each((100.0, 1.0, 50.0, 100, [[60.0, 200.0]]), (60.0, 0.02, 1.0, 500, []))
  land = Land {
    plan: Plan { ..cube(2, 0.0, dense, sparse), high: [2000.0, 400.0], placed },
    groves: [Grove { middle: [200.0, 200.0], radius, spacing: dense }],
    open_spacing: sparse,
  }

  expect List.filled_by(100, i => i + 1).count(seed => land.is_covered_by(land.plant(count, seed)))
    >= 98
}

// A line, a strip, a field or a block, with a grove or two, and placed points in or beside those.
fn any_land(edit rng: random.Rng) -> Land {
  shapes: List<List<F64>> = [[2000.0], [2000.0, 20.0], [2000.0, 400.0], [900.0, 400.0, 400.0]]
  high = shapes[rng.below(shapes.size)]
  groves = List.filled_by(rng.between(1, 2), _ => Grove {
    middle: high.map(side => side * rng.float()),
    radius: [60.0, 100.0, 200.0][rng.below(3)],
    spacing: [0.2, 0.02, 1e-3, 1e-6][rng.below(4)],
  })

  placed = List.filled_by(rng.below(3), _ => {
    groves[0].middle.map(x => x + 1.5 * groves[0].radius * rng.normal())
  })

  steps = if rng.below(4) == 0 { high.map(_ => 2.0) } else { [] }
  plan = Plan { ..cube(high.size, 0.0, 1e-6), high, placed, steps }
  Land { plan, groves, open_spacing: 1.0 }
}

// The seeds are fixed, since rule 9 is never certain.
test "any land with groves is covered" {
  seed = each(1..=300)
  var rng = random.new(seed)
  land = any_land(edit rng)
  expect land.is_covered_by(land.plant(50, seed))
}

test "a grove isn't shut out at scales where ordinary scatters find room in it" {
  set_time_limit(120s)
  land = Land {
    plan: Plan {
      ..cube(2, 0.0, 0.01, 1e9),
      high: [1000.0, 400.0],
      placed: [[each(60.0, 150.0), 200.0]],
    },
    groves: [Grove { middle: [200.0, 200.0], radius: 100.0, spacing: each(0.02, 0.1) }],
    open_spacing: 1.0,
  }

  least = List.filled_by(40, seed => land.plant(50, seed).scale).min() else panic("there are 40")
  var rng = random.new(0), total = 0
  for _ in 0..40 {
    total += scatter(
      land.plan,
      _ => true,
      at => least / 0.9 * land.spacing_at(at),
      () => rng.float(),
    ).size - 1
  }

  expect total <= 40 * 50
}

// One rung hides the whole grove in the building's clearing, and the next has room for thousands.
test "a very dense grove at the edge of a clearing doesn't leave the land bare" {
  land = Land {
    plan: Plan {
      ..cube(2, 0.0, 1e-4),
      high: [2000.0, 400.0],
      placed: [[each(60.0, 150.0), 200.0]],
    },
    groves: [Grove { middle: [200.0, 200.0], radius: 100.0, spacing: 1e-4 }],
    open_spacing: 1.0,
  }

  expect land.is_covered_by(land.plant(50, each(1..=30)))
}

test "on a line of whole numbers, the scale is nearly that of ordinary scatters" {
  set_time_limit(120s)
  plan = Plan { ..cube(1, 10_000.0), steps: [1.0] }
  expect scales(plan, 4300, 20).count(scale => scale >= 1.79) >= 19
}

test "a count that fits without neighbouring tiles gets none" {
  set_time_limit(120s)
  plan = Plan { ..cube(2, 11.0, 0.1, 0.1), steps: [1.0, 1.0] }
  expect scales(plan, 56, 200).count(scale => scale >= 12.6) >= 190
}

// The scale that each of the first few seeds gets.
fn scales(plan: Plan, count: Size, seeds: Size) -> List<F64> {
  List.filled_by(seeds, i => {
    var rng = random.new(i + 1)
    scatter_exactly(plan, count, _ => true, _ => plan.min_spacing, () => rng.float()).scale
  })
}

// The count is as many as ordinary scatters average at a drawn spacing, which is the hardest that
// rule 9 speaks of. The caller's own spacing may be tiny, or leave little room to stretch. The
// seeds are fixed, since the rule is never certain.
test "on any steps, the spacing is nearly one at which ordinary scatters average the count" {
  seed = each(1..=80)
  var rng = random.new(seed)
  dimensions = [1, 1, 2, 2, 3][rng.below(5)]
  step = [1.0, 0.1, 5.0][rng.below(3)]
  in_steps = [1.2, 1.4, 1.7, 1.99, 2.2, 2.8, 2.99, 3.99, 6.99][rng.below(9)]
  side = step * (in_steps * (80.0).pow(1.0 / F64(dimensions))).round()
  spacing = step * in_steps
  plan = Plan {
    ..cube(dimensions, side, spacing, spacing),
    steps: List.filled(dimensions, step),
    placed: List.filled_by(rng.below(2), _ => List.filled_by(dimensions, _ => side * rng.float())),
  }

  count = List.filled_by(10, i => fill(plan, i).size - plan.placed.size).sum() / 10
  own = spacing * [1e-9, 0.1, 0.85][rng.below(3)]
  for run in 1..=3 {
    scaled = fill_exactly(Plan { ..plan, min_spacing: own }, count, run)
    expect scaled.scale * own >= 0.9 * spacing
  }
}
