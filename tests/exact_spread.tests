// Rules 9 and 10: an exact count spreads over the region, at nearly the largest scale.

import random
import ./helpers { checked_exactly, cube, distance, fill, fill_exactly }
import /poisson { Plan, Point, scatter, scatter_exactly }

// The share of the region that's within two spacings of a point.
fn covered_share(plan: Plan, points: [Point], is_inside: fn([F64]) -> Bool) -> F64 {
  var rng = random.new(0), probes = 0, covered = 0
  while probes < 200 {
    at = plan.high.map(side => side * rng.float())
    if not is_inside(at) { continue }
    probes += 1
    if points.any(point => distance(point.position, at) <= 2.0 * point.spacing) { covered += 1 }
  }

  F64(covered) / F64(probes)
}

// Checks rule 9 for twenty seeds, with ordinary scatters as the measure of the scale.
fn expect_spread(plan: Plan, is_inside: fn([F64]) -> Bool, spacing_at: fn([F64]) -> F64) {
  var least_scale = F64.infinity()
  for seed in 1..=20 {
    scaled = checked_exactly(plan, 50, seed, is_inside, spacing_at)
    expect covered_share(plan, scaled.points, is_inside) >= 0.95
    least_scale = min(least_scale, scaled.scale)
  }

  unlimited = Plan { ..plan, max_spacing: F64.max_value() }
  var rng = random.new(0), total = 0
  for _ in 0..20 {
    points =
      scatter(unlimited, is_inside, at => least_scale / 0.9 * spacing_at(at), () => rng.float())
    total += points.size - plan.placed.size
  }

  expect total <= 20 * 50
}

test "points spread along a steep slope of spacings" {
  expect_spread(cube(1, 1.0, 1e-6, 1.0), _ => true, at => 1e-6 + at[0] * 2e-4)
}

test "a count that ordinary scatters only just reach is met" {
  plan = cube(2, 150.0)
  count = fill(plan).size * 994 / 1000
  var rng = random.new(each(2, 3))
  expect scatter_exactly(plan, count, _ => true, _ => 1.0, () => rng.float()).points.size == count
}
