// Runs the search against made-up regions, where a formula says how many points fit on each rung.

import random
import ./stretch { rungs_per_doubling }

data Ending { rung: Size, rounds: Int, points_made: Int }

fn run(
  dimensions: Size,
  spacing: F64,
  count: Size,
  room_at: fn(Size) -> Int,
  steps: [F64] = [],
) -> Ending {
  plan = Plan {
    low: List.filled(dimensions, 0.0),
    high: List.filled(dimensions, 1.0),
    min_spacing: spacing,
    max_spacing: spacing,
    steps,
  }

  var search = Search.new(plan, count, Starts {}), points_made = 0
  for rounds in 1..5000 {
    // A base always fits, since it came from the same rung or a higher one.
    next = search.next_round()
    found = min(max(room_at(search.rung), next.base.size), next.limit)
    points_made += found
    points = List.filled(found, Point { position: plan.low, spacing: next.stretch.apply(spacing) })
    match search.record(points) {
      :answer => expect found == count and search.rung <= top_rung
      :too_few => expect found < count and search.rung == 0
      :go_on => continue
    }

    return Ending { rung: search.rung, rounds, points_made }
  }

  panic("the search didn't end")
}

// A region that's wide on this many axes, and has room for 1,000 points down from the given rung.
fn smooth_room(axes: Int, best: Int, rung: Int) -> Int {
  (1000.5 * (F64(axes * (best - rung)) / F64(rungs_per_doubling)).exp2()).floor().to_int_clamped()
}

test "it ends on the highest rung with room, having made few points, in any shape" (seed: u32) {
  var rng = random.new(seed)
  dimensions = rng.between(1, 12)
  axes = rng.between(1, dimensions)
  best = rng.below(600)
  ending =
    run(dimensions, [1e-9, 1e-300][rng.below(2)], 1000, rung => smooth_room(axes, best, rung))
  expect ending.rung == best and ending.rounds < 90 and ending.points_made < 10_000
}

test "it finds a rung where the room jumps" {
  best = each(0..600)
  fewer = each(0, 49)
  ending = run(2, 1e-9, 50, rung => if rung <= best { 50 } else { fewer })
  expect ending.rung == best and ending.rounds <= 25
}

test "it goes back up if a round was short by bad luck" {
  var has_been_full = false
  ending = run(2, 1e-9, 1000, rung => {
    if rung < 300 { has_been_full = true }
    if has_been_full { smooth_room(2, 500, rung) } else { 1 }
  })

  expect ending.rung == 500
}

test "a count that's far too large goes straight to scale 1" {
  ending = run(2, 0.025, 1_000_000_000, rung => smooth_room(2, 0, rung))
  expect ending.rung == 0 and ending.rounds == 2
}

test "a scale that's too large for a float comes down to the top rung" {
  expect run(2, 1e-320, 1000, rung => smooth_room(2, top_rung + 500, rung)).rung == top_rung
}

test "it ends, whatever the rounds find" (rooms: List<u8>, last: u8) {
  cycle = rooms + [last]
  var done = 0
  _ = run(3, 1e-9, 8, rung => {
    done += 1

    // No two points fit once the spacing is wider than the box.
    if rung > 620 { 1 } else { Int(cycle[done % cycle.size]) % 12 }
  })
}

test "on tiles, it takes few rounds to fill them all, or to find that there are too few" {
  spacing = each(1e-9, 1e-300)
  count = each(6000, 10_000, 10_001, 1_000_000_000)
  ending = run(
    2,
    spacing,
    count,
    rung => {
      in_steps = Stretch.at(rung).apply(spacing) / 0.01
      if in_steps < 1.0 { 10_000 } else { (4000.0 / (in_steps * in_steps)).ceil().to_int_clamped() }
    },
    [0.01, 0.01],
  )

  expect ending.points_made < 60_000
  expect if count > 10_000 {
    ending.rung == 0
  } else {
    Stretch.at(ending.rung + 1).apply(spacing) >= 0.01
  }
}

test "a near miss on a plateau at scale 1 is run again tightly, before the search gives up" {
  plan = Plan { low: [0.0], high: [58.0], min_spacing: 1.5, max_spacing: 1.5, steps: [1.0] }
  points = List.filled_by(30, i => Point { position: [2.0 * F64(i)], spacing: 1.5 })
  var search = Search { ..Search.new(plan, 31, Starts {}), rung: 0 }
  expect search.record(points) == :go_on
  expect search.rung == 0 and search.next_round().ring_width < 1.0
  expect search.record(points) == :too_few
}

test "a redo that reaches its limit goes back up from a rung once, and is then blended" {
  plan = Plan { low: [0.0], high: [100.0], min_spacing: 0.01, max_spacing: 0.01 }
  points = List.filled_by(20, i => Point { position: [5.0 * F64(i)], spacing: 1.0 })
  var search = Search.new(plan, 10, Starts {})
  for is_first in [true, false] {
    search.rung = 100
    search.purpose = :redo(points[..9])
    expect search.next_round().limit == 20 and search.record(points) == :go_on
    if is_first {
      expect search.rung > 100 and search.purpose is :probe
    } else {
      expect search.rung == 100 and search.purpose is :finish(base) and base.size == 10
    }
  }
}
