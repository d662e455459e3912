// Answers that earlier versions gave, to the last digit. No rule asks for these very points, but a
// change that's meant to keep every answer has to keep them.

import random
import ./helpers { cube, distance, fill, fill_exactly }
import /poisson { Plan, scatter, scatter_exactly }

// The figures are from the last version that had no steps.
test "with no steps, both calls give what they gave before" {
  (high, size, last, scale, last_exact): (List<F64>, Size, F64, F64, F64) = each(
    ([90.0], 62, 89.1014502213867, 2.928171391891251, 11.3036823433021),
    ([20.0, 20.0], 266, 5.101968045724701, 4.141059695365509, 4.226780782916331),
    ([40.0, 0.5, 0.0], 28, 39.14666204152633, 1.4640856959456254, 21.235004535187052),
    (List.filled(5, 3.0), 292, 2.991016282489385, 2.1435469250725863, 2.924738582394787),
  )

  plan = Plan { ..cube(high.size, 0.0), high, placed: [high.map(_ => -0.3)] }
  (points, scaled) = (fill(plan), fill_exactly(plan, 20))
  expect points.size == size and points[size - 1].position[0] == last
  expect scaled.scale == scale and scaled.points[20].position[0] == last_exact
}

// Random numbers that keep count of how many have been drawn.
type Numbers { rng: random.Rng, drawn: Int = 0 }

fn Numbers.new(seed: Int) -> Numbers { Numbers { rng: random.new(seed) } }

fn Numbers.next(edit self) -> F64 {
  @drawn += 1
  @rng.float()
}

test "a scatter that hops from a huddle of placed points gives its recorded answer" {
  plan = Plan {
    ..cube(2, 40.0, 2.5, 2.5),
    steps: [1.0, 0.0],
    placed: [[20.3, 20.3], [20.4, 20.3]],
    start_attempts: 0,
  }

  var numbers = Numbers.new(1)
  points = scatter(plan, _ => true, _ => 2.5, () => numbers.next())
  expect points.size == 170 and points[169].position == [0.0, 4.0001581038865766]
  expect numbers.drawn == 13_313
}

test "an exact count on tiles gives its recorded answer" {
  plan = Plan { ..cube(2, 59.0, 0.001, 0.001), steps: [1.0, 1.0] }
  var numbers = Numbers.new(1)
  scaled = scatter_exactly(plan, 370, _ => true, _ => 0.001, () => numbers.next())
  expect scaled.scale == 2610.300164749848 and scaled.points.last()?.position == [41.0, 34.0]
  expect numbers.drawn == 298_650
}

test "an exact count with a grove gives its recorded answer" {
  plan = Plan { ..cube(2, 0.0, 1.0, 50.0), high: [2000.0, 400.0], placed: [[60.0, 200.0]] }
  var numbers = Numbers.new(45)
  scaled = scatter_exactly(
    plan,
    100,
    _ => true,
    at => if distance(at, [200.0, 200.0]) <= 100.0 { 1.0 } else { 50.0 },
    () => numbers.next(),
  )

  expect scaled.scale == 4.2870938501451725
  expect scaled.points.last()?.position == [276.49587697739764, 206.20552555691668]
  expect numbers.drawn == 27_504
}

test "tight growth fits in more than an ordinary scatter holds, at its recorded scale" {
  plan = Plan { ..cube(1, 1000.0, 1.8, 1.8), steps: [1.0] }
  seed = each(1..=20)
  expect fill(plan, seed).size <= 428
  expect fill_exactly(plan, 490, seed).scale == 1.109569472067845
  expect fill_exactly(plan, 502, seed) fails :too_few_points(502, 500 | 501)
}

// README.md warns of this.
test "growth crosses a wall on a free axis only if another axis has a large step" {
  (steps, crossings): (List<F64>, Int) = each(([5.0, 0.0], 19), ([], 0))
  plan = Plan {
    ..cube(2, 0.0, 0.5, 0.5),
    high: [200.0, 20.0],
    placed: [[50.0, 4.0]],
    start_attempts: 0,
    steps,
  }

  scatters = List.filled_by(20, i => {
    var rng = random.new(i + 1)
    scatter(
      plan,
      at => at[1] >= 12.0 or (at[0] <= 100.0 and at[1] <= 8.0),
      _ => 0.5,
      () => rng.float(),
    )
  })

  expect scatters.count(points => points.any(point => point.position[1] >= 12.0)) == crossings
}
