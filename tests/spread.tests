// Rule 5: growth from one point spreads through the space that it can reach.

import math
import random
import ./helpers { cube, distance, expect_rules, fill, has_point_near, new_positions }
import /poisson { Plan, scatter }

// README.md promises that growth follows a passage that's this many spacings wide.
const least_width = 3.0

// The longest gap between points, from 0 to `length`, given how far along each point is.
fn longest_gap(places: [F64], length: F64) -> F64 {
  ends = (places + [0.0, length]).sorted()
  var longest = 0.0
  for i in 1..ends.size { longest = max(longest, ends[i] - ends[i - 1]) }
  longest
}

test "growth from one start fills a square, and leaves no large gap" {
  points = fill(Plan { ..cube(2, 20.0), start_attempts: 1 }, each(1..=3))
  expect 250 <= points.size <= 310
  for x in 0..=20 {
    for y in 0..=20 { expect has_point_near(points, [F64(x), F64(y)], 1.5) }
  }
}

test "neighbours lie in every direction alike" {
  points = fill(cube(2, 40.0))
  var sectors = [0.0; 6]
  for i, point in points {
    for other in points[..i] {
      (x, y) = (point.position[0] - other.position[0], point.position[1] - other.position[1])
      if x * x + y * y < 2.25 {
        sectors[(y.atan2(x) / math.pi * 6.0).round().to_int_clamped().floor_mod(6)] += 1.0
      }
    }
  }

  mean = math.sum(sectors) / 6.0
  expect mean > 300.0 and sectors.all(count => (count / mean - 1.0).abs() < 0.15)
}

test "growth crosses from a dense area to a sparse one, at a jump or up a steep slope" {
  var rng = random.new(each(1..=3))
  slope = each(0.8, 1000.0)
  plan = Plan {
    ..cube(2, 120.0, 1.0, 12.0),
    high: [120.0, 30.0],
    placed: [[1.0, 1.0]],
    start_attempts: 0,
  }

  points = scatter(
    plan,
    _ => true,
    at => (1.0 + (at[0] - 3.0) * slope).clamp(1.0, 12.0),
    () => rng.float(),
  )
  expect has_point_near(points, [120.0, 15.0], 18.0)
}

test "growth gets out of a funnel, where the spacing rises faster than the distance" {
  var rng = random.new(each(1..=3))
  plan = Plan {
    ..cube(2, 4000.0, 1.0, 1000.0),
    low: [-4000.0, -4000.0],
    placed: [[0.0, 0.0]],
    start_attempts: 0,
  }

  points =
    scatter(plan, _ => true, at => (1.1 * at[0].hypot(at[1])).clamp(1.0, 1000.0), () => rng.float())

  expect points.size > 30
}

test "growth runs the length of a thin or flat box" {
  plan = Plan { ..cube(3, 100.0), high: [100.0, each(0.0, 0.001, 0.3), 0.0], start_attempts: 1 }
  points = fill(plan, each(1..=3))
  for x in 0..=100 { expect has_point_near(points, [F64(x), 0.0, 0.0], 1.5) }
  expect_rules(plan, points, _ => true, _ => 1.0)
}

test "growth gets out of a corner in many dimensions" {
  plan = Plan { ..cube(12, 1.0), placed: [List.filled(12, 0.0)], start_attempts: 0 }
  expect fill(plan).size > 50
}

// With several thin axes, most moves once left the box, and growth died out along the way.
test "growth runs the length of a box that's thin on many axes" {
  (dimensions, width, length) = each((4, 0.1, 20_000.0), (6, 0.5, 5000.0), (12, 0.2, 2000.0))
  var plan = cube(dimensions, width)
  plan.high[0] = length
  points = fill(Plan { ..plan, placed: [plan.low], start_attempts: 0 }, each(1..=3))
  expect longest_gap(points.map(point => point.position[0]), length) < 3.0
}

test "flat ground fills from a placed point on it, though another is just above that" {
  plan = Plan { ..cube(3, 30.0), high: [30.0, 30.0, 0.0], start_attempts: 0 }
  expect fill(Plan { ..plan, placed: [[5.0, 5.0, 0.1], [5.0, 5.0, 0.0]] }).size > 500
}

test "a box fills from a placed point in it, whatever is placed around that" (seed: u32) {
  var rng = random.new(seed)
  dimensions = rng.between(1, 4)
  var high = List.filled_by(dimensions, _ => [0.0, 1e-6, 0.05, 0.5, 2.0, 4.5][rng.below(6)])
  high[0] = 30.0

  // The start is in a corner, so most of its neighbours are outside, where the spacing may be
  // larger.
  start = List.filled(dimensions, 0.0)
  outer_spacing = [1.0, 1.5, 4.0][rng.below(3)]
  scale = [1e-9, 0.1, 1.0][rng.below(3)]
  var placed = List.filled_by(rng.between(1, 4), _ => start.map(_ => scale * rng.normal()))
  placed.insert(rng.below(placed.size + 1), start)

  points = scatter(
    Plan { ..cube(dimensions, 0.0, 1.0, 4.0), high, placed, start_attempts: 0 },
    _ => true,
    at => if every i in 0..dimensions { 0.0 <= at[i] <= high[i] } { 1.0 } else { outer_spacing },
    () => rng.float(),
  )

  expect points.any(point => point.position[0] > 28.0)
}

test "a small plot fills from a building beside it, whose clearing is wider than the plot" {
  var rng = random.new(each(1..=3))
  plan = Plan { ..cube(2, 30.0, 1.0, 50.0), placed: [[-60.0, 15.0]], start_attempts: 0 }
  points = scatter(plan, _ => true, at => if at[0] < 0.0 { 50.0 } else { 1.0 }, () => rng.float())
  expect points.size > 500
}

test "a thin box fills from a placed point that's off both its end and its side" {
  plan = Plan { ..cube(2, 30.0), high: [30.0, 0.05], placed: [[-1.01, -1.03]], start_attempts: 0 }
  expect fill(plan, each(1..=3)).any(point => point.position[0] > 28.0)
}

// A straight, round passage from the origin, in a box that's wide all around it.
data Passage { heading: List<F64>, length: F64, width: F64, steps: List<F64> = [] }

fn Passage.contains(self, at: [F64]) -> Bool {
  along = math.dot(at, @heading)
  0.0 <= along <= @length and math.dot(at, at) - along * along <= @width * @width / 4.0
}

// Grows from one placed point that's `start` along the passage, and returns how far along each is.
fn Passage.grow(self, start: F64, attempts: Size, edit rng: random.Rng) -> List<F64> {
  plan = Plan {
    ..cube(@heading.size, @length + 10.0),
    low: List.filled(@heading.size, -@length - 10.0),
    placed: [@heading.map(x => x * start)],
    attempts,
    start_attempts: 0,
    steps: @steps,
  }

  points = scatter(plan, at => @contains(at), _ => 1.0, () => rng.float())
  points.map(point => math.dot(point.position, @heading))
}

fn diagonal(length: F64, width: F64) -> Passage {
  Passage { heading: [(0.5).sqrt(), (0.5).sqrt()], length, width }
}

test "growth runs the length of a passage three spacings wide, at any angle" {
  (dimensions, length) = each((2, 3000.0), (3, 600.0), (4, 150.0), (5, 60.0), (6, 25.0))
  var rng = random.new(each(1..=4))
  toward = List.filled_by(dimensions, _ => rng.normal())
  heading = toward.map(x => x / math.dot(toward, toward).sqrt())
  places = Passage { heading, length, width: least_width }.grow(0.0, 30, edit rng)
  expect longest_gap(places, length) < 2.0
}

test "a diagonal strip fills from its middle if it's three wide, or one wide with 150 attempts" {
  (width, attempts) = each((least_width, 30), (1.0, 150))
  var rng = random.new(each(1..=5))
  expect longest_gap(diagonal(1414.0, width).grow(707.0, attempts, edit rng), 1414.0) < 2.0
}

test "in a narrower strip, growth stops about as often as README.md says" {
  (width, spacings_per_stop, runs) = each((1.0, 70.0, 300), (1.5, 1400.0, 60))
  var rng = random.new(1), total = 0.0
  for _ in 0..runs {
    total += diagonal(1e5, width).grow(0.0, 30, edit rng).max() else 0.0
  }

  expect 0.7 < total / F64(runs) / spacings_per_stop < 1.4
}

// A hall along the west side, with passages that run east from it and then turn north and back.
fn is_in_maze(x: F64, y: F64) -> Bool {
  row = y.floor_mod(20.0)
  x < 10.0
    or row < least_width
    or (x > 40.0 - least_width and row < 10.0)
    or (x > 20.0 and 10.0 <= row < 10.0 + least_width)
}

test "growth turns into passages three spacings wide, and around their corners" {
  var rng = random.new(each(1..=3))
  plan = Plan { ..cube(2, 40.0), high: [40.0, 400.0], placed: [[0.0, 0.0]], start_attempts: 0 }
  points = scatter(plan, at => is_in_maze(at[0], at[1]), _ => 1.0, () => rng.float())
  for passage in 0..20 {
    expect has_point_near(points, [21.5, F64(passage) * 20.0 + 11.5], 1.5)
  }
}

test "growth goes round a ring that's three of its largest spacings wide" {
  // The spacing jumps between 1 and 5 every 60 units, and a wall makes growth go all the way round.
  var rng = random.new(each(1..=3))
  plan = Plan {
    ..cube(2, 220.0, 1.0, 5.0),
    low: [-220.0, -220.0],
    placed: [[-200.0, 15.0]],
    start_attempts: 0,
  }

  points = scatter(
    plan,
    at => {
      is_wall = at[0] < 0.0 and at[1].abs() < 12.0
      not is_wall and (distance(at, [0.0, 0.0]) - 200.0).abs() <= 5.0 * least_width / 2.0
    },
    at => if (200.0 * at[1].atan2(at[0])).floor_mod(120.0) < 60.0 { 1.0 } else { 5.0 },
    () => rng.float(),
  )

  expect has_point_near(points, [-200.0, -15.0], 7.5)
}

test "growth climbs any slope of spacings, up to a trillion times the least" (seed: u32) {
  var rng = random.new(seed)
  dimensions = rng.between(1, 3)
  slope = [0.5, 0.9, 0.999, 1.0, 1.001, 1.1, 2.0, 10.0, 1e6][rng.below(9)]
  base = F64(rng.below(2))
  top = 10.0.powi(rng.between(1, 12))

  // The spacing rises all around the start, and the far corner is well past the top of the slope.
  plan = cube(dimensions, 6.0 * top, 1.0, top)
  points = scatter(
    Plan { ..plan, placed: [plan.low], start_attempts: 0 },
    _ => true,
    at => (base + slope * distance(at, plan.low)).clamp(1.0, top),
    () => rng.float(),
  )

  expect has_point_near(points, plan.high, 3.0 * top)
}

test "growth from one point reaches every tile, however small the spacing" {
  (dimensions, side) = each((1, 500), (2, 20), (3, 6), (6, 2))
  spacing = each(0.99, 0.3, 1e-300)
  plan = Plan {
    ..cube(dimensions, F64(side), spacing),
    steps: List.filled(dimensions, 1.0),
    start_attempts: 1,
  }

  expect fill(plan, each(1..=2)).size == (side + 1).pow(dimensions)
}

test "growth reaches faces that are multiples of 0.1 but for rounding" {
  plan = Plan { ..cube(2, 0.3, 0.01), low: [-0.7, 0.3], steps: [0.1, 0.1], start_attempts: 1 }
  expect fill(plan, each(1..=10)).size == 11
}

test "growth gets onto the tiles from a placed point between them, or just outside the box" {
  plan = Plan {
    ..cube(3, 3.9, 0.01),
    low: [0.1, 0.1, 0.1],
    steps: [1.0, 1.0, 1.0],
    start_attempts: 0,
  }

  x = each(0.095, 0.2, 1.5)
  expect fill(Plan { ..plan, placed: [[x, x, x]] }).size == 1 + 27
  expect fill(Plan { ..plan, placed: [[x, x, x]], high: [1.9, 1.9, 1.9] }).size == 1 + 1
}

test "growth fills every row of a coarse axis, and no row copies another" {
  step = each(1.5, 5.0, 1e6)
  plan = Plan { ..cube(2, 50.0), high: [20.0 * step, 50.0], steps: [step, 0.0], start_attempts: 1 }
  points = fill(plan, each(1..=3))
  for row in 0..=20 {
    in_row = points.filter(point => point.position[0] == F64(row) * step)
    expect longest_gap(in_row.map(point => point.position[1]), 50.0) < 3.0
  }

  expect Set.of(points.map(point => point.position[1].bits())).size == points.size
}

test "growth runs the length of a line whose step is close to its spacing" {
  plan = Plan { ..cube(1, 40_000.0), steps: [each(0.5, 1.0)], placed: [[0.0]], start_attempts: 0 }
  expect longest_gap(fill(plan).map(point => point.position[0]), 40_000.0) <= 3.0
}

test "growth runs the length of a box that has one multiple on each of its other axes" {
  plan = Plan {
    ..cube(6, 0.0),
    low: List.filled(6, -0.9),
    high: [5000.0] + List.filled(5, 0.9),
    steps: [0.0] + List.filled(5, 1.0),
    start_attempts: 1,
  }

  expect longest_gap(fill(plan, each(1..=3)).map(point => point.position[0]), 5000.0) < 3.0
}

test "with steps, growth runs the length of a passage as wide as README.md says, at any angle" {
  (dimensions, widths) = each((2, 300.0), (3, 50.0), (4, 12.0), (6, 4.0))
  (step, width) = each((0.5, least_width), (1.0, least_width), (5.0, 5.0 * least_width))
  var rng = random.new(each(1..=2))
  toward = List.filled_by(dimensions, _ => rng.normal())
  heading = toward.map(x => x / math.dot(toward, toward).sqrt())
  steps = [each(0.0, step)] + List.filled(dimensions - 1, step)
  passage = Passage { heading, length: widths * width, width, steps }
  expect longest_gap(passage.grow(0.0, 30, edit rng), passage.length) < width
}

test "growth follows a passage along an axis, though it's far narrower than a step" {
  var rng = random.new(each(1..=3))
  steps: List<F64> = each([20.0, 0.0], [20.0, 20.0], [0.0, 20.0])
  passage = Passage { heading: [1.0, 0.0], length: 5000.0, width: least_width, steps }
  expect longest_gap(passage.grow(0.0, 30, edit rng), 5000.0) <= 20.0
}

test "growth doesn't hop over a wall of tiles" {
  var rng = random.new(each(1..=3))
  plan = Plan { ..cube(2, 20.0, 0.1), steps: [1.0, 1.0], placed: [[0.0, 0.0]], start_attempts: 0 }
  expect scatter(plan, at => at[0] != 10.0, _ => 0.1, () => rng.float()).size == 10 * 21
}

// Grows from a corner where the spacing is below the step, up a slope to a spacing of `top`.
fn expect_climb_on_tiles(dimensions: Size, slope: F64, top: F64, edit rng: random.Rng) {
  plan = Plan {
    ..cube(dimensions, 6.0 * top + 6.0, 0.01, top),
    steps: List.filled(dimensions, 1.0),
  }

  points = scatter(
    Plan { ..plan, placed: [plan.low], start_attempts: 0 },
    _ => true,
    at => (slope * (distance(at, plan.low) - 3.0)).clamp(0.01, top),
    () => rng.float(),
  )

  expect has_point_near(points, plan.high, 3.0 * top)
}

test "growth climbs from spacings below the step to far larger ones" (seed: u32) {
  var rng = random.new(seed)
  dimensions = rng.between(1, 3)
  slope = [0.5, 0.999, 1.0, 1.1, 10.0, 1e6][rng.below(6)]
  top = 10.0.powi(rng.between(0, 12))
  expect_climb_on_tiles(dimensions, slope, top, edit rng)
}

// A slope of 1 takes the most moves. A hop once gave up for good when it ran out of them.
test "hops climb the slowest slope, up to a trillion steps" {
  var rng = random.new(each(1..=10))
  expect_climb_on_tiles(each(1..=3), each(1.0, 1.1), 1e12, edit rng)
}

test "two placed settings that are close together don't stop growth, in either order" {
  placed: List<List<F64>> = each([[200.0], [201.0]], [[201.0], [200.0]])
  plan = Plan { ..cube(1, 250.0, 4.5, 4.5), low: [150.0], steps: [5.0], placed, start_attempts: 0 }
  expect new_positions(plan, fill(plan, each(1..=100))).map(at => at[0])
    == List.filled_by(21, i => 150.0 + 5.0 * F64(i)).filter(x => x != 200.0 and x != 205.0)
}

test "two placed points in a corner don't stop growth, in either order" {
  placed: List<List<F64>> = each([[0.0, 0.0], [0.15, 0.15]], [[0.15, 0.15], [0.0, 0.0]])
  plan = Plan { ..cube(2, 100.0, 0.9, 0.9), steps: [1.0, 1.0], placed, start_attempts: 0 }
  positions = new_positions(plan, fill(plan, each(1..=5)))
  expect positions.size == 10_198 and positions.all(at => at[0] + at[1] > 1.0)
}

// Up to six points in a huddle, anywhere in the box.
fn huddle(plan: Plan, edit rng: random.Rng) -> List<List<F64>> {
  middle = plan.high.map(side => [0.0, side, (side * rng.float()).round()][rng.below(3)])
  spread = plan.min_spacing * [0.1, 0.25, 0.5, 1.0][rng.below(4)]
  List.filled_by(rng.between(1, 6), _ => {
    List.filled_by(middle.size, axis => {
      (middle[axis] + spread * rng.normal()).clamp(0.0, plan.high[axis])
    })
  })
}

test "growth from any huddle of placed points reaches every tile that they leave free" (seed: u32) {
  var rng = random.new(seed)
  (dimensions, side) = [(1, 20), (2, 6), (3, 4)][rng.below(3)]
  spacing = [0.5, 0.8, 0.9, 0.99][rng.below(4)]
  var plan = Plan {
    ..cube(dimensions, F64(side - 1), spacing, spacing),
    steps: List.filled(dimensions, 1.0),
    start_attempts: 0,
  }

  for _ in 0..10 {
    plan.placed = huddle(plan, edit rng)
    var free = 0
    for tile in 0..side.pow(dimensions) {
      at = List.filled_by(dimensions, axis => F64(tile / side.pow(axis) % side))
      if plan.placed.all(position => distance(position, at) > spacing) { free += 1 }
    }

    expect fill(plan, seed).size == plan.placed.size + free
  }
}

test "growth from any huddle of placed points reaches both ends of a strip with steps" (seed: u32) {
  var rng = random.new(seed)
  spacing = [0.9, 1.0, 1.9, 2.0, 3.9, 4.1, 9.0][rng.below(7)]
  across = List.filled_by(rng.below(3), _ => [0.0, 0.5, 1.0, 3.0][rng.below(4)])
  var plan = Plan {
    ..cube(1 + across.size, 0.0, spacing, spacing),
    high: [(20.0 * spacing).round()] + across,
    steps: [1.0] + across.map(_ => F64(rng.below(2))),
    start_attempts: 0,
  }

  for _ in 0..10 {
    plan.placed = huddle(plan, edit rng)
    along = fill(plan, seed).map(point => point.position[0])
    expect along.any(x => x < 3.0 * spacing) and along.any(x => x > plan.high[0] - 3.0 * spacing)
  }
}
