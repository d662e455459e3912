import random

const line = Plan { low: [0.0], high: [100.0], min_spacing: 1.0, max_spacing: 101.0 }

fn points_at(places: [F64]) -> List<Point> {
  places.map(x => Point { position: [x], spacing: 1.0 })
}

test "the starts that land in the region are kept, densest first" {
  var rng = random.new(1), hits = List<F64>(), asked = 0
  starts = Starts.find(
    line,
    at => {
      asked += 1
      if at[0] < 5.0 { hits.push(at[0]) }
      at[0] < 5.0
    },
    at => 1.0 + at[0],
    () => rng.float(),
  )

  expect asked == 1000 and starts.random == 0
  expect starts.known.map(point => point.position[0]) == hits.sorted()
}

test "of a great many starts, most are left for the rounds to draw" {
  var rng = random.new(1)
  plan = Plan { ..line, start_attempts: 1_000_000_000 }
  starts = Starts.find(plan, _ => true, _ => 1.0, () => rng.float())
  expect starts.known.size == 1000 and starts.random == 999_999_000
}

fn Round.places(self, is_inside: fn([F64]) -> Bool) -> List<F64> {
  var rng = random.new(1)
  growth = @run(line, is_inside, _ => 1.0, () => rng.float())
  growth.index.points.map(point => point.position[0])
}

test "a round puts down as much of its base as the rules allow, and grows to its limit" {
  round = Round {
    limit: 5,
    stretch: Stretch { scale: 2.0 },
    base: points_at([10.0, 11.5, 95.0, -3.0, 60.0]),
  }

  places = round.places(at => at[0] < 90.0)
  expect places.size == 5 and places[..2] == [10.0, 60.0]
}

test "a round grows from each start, known or random" {
  starts = each(Starts { known: points_at([1.0, 99.0]) }, Starts { random: 100 })
  places = Round { limit: 50, starts }.places(at => at[0] < 10.0 or at[0] > 90.0)
  expect places.count(x => x < 10.0) >= 5 and places.count(x => x > 90.0) >= 5
}
