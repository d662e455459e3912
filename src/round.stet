// One scatter in the search for a scale. It stops at a limit on its new points, so it never costs
// much more than the answer does.

import ./grid { Grid }
import ./growth { Growth }
import ./plan { Plan, Problem }
import ./selection { densest_first }
import ./site
import ./space { Point }
import ./stretch { Stretch }

// This many starts leave out almost none of the region, and more would take memory without limit.
const max_kept_starts = 1000

// Positions in the region to grow from, in order, and how many random ones to try after those.
pub data Starts { known: List<Point> = [], random: Size = 0 }

// Draws the plan's random starts once for all rounds, so that no round can lose the region by bad
// luck. If they aren't all needed for that, each round draws the rest for itself.
pub fn Starts.find<E>(
  plan: Plan,
  is_inside: fn([F64]) -> Bool fails E,
  spacing_at: fn([F64]) -> F64 fails E,
  random: fn() -> F64 fails E,
) -> Starts fails Problem | E {
  claim if fails Problem(problem) { plan.has_cause_for(problem, spacing_at) }

  grid = Grid.new(plan.steps, plan.check())
  var known = List<Point>(), untried = plan.start_attempts
  var position = List.filled(grid.bounds.dimensions(), 0.0)
  while untried > 0 and known.size < max_kept_starts {
    untried -= 1
    site.draw_start(edit position, grid, random)
    if site.admit(position, plan, grid, is_inside, spacing_at) is some(spacing) {
      known.push(Point { position, spacing })
    }
  }

  Starts { known: densest_first(known), random: untried }
}

// The points in `base` are all put down before any is grown from, so growth only fills their gaps.
// Like the starts, they're tested as any other position is, and their old spacings aren't used.
pub data Round {
  limit: Size,
  stretch: Stretch = Stretch {},
  base: List<Point> = [],
  starts: Starts = Starts {},
  ring_width: F64 = 1.0,
}

pub fn Round.run<E>(
  self,
  plan: Plan,
  is_inside: fn([F64]) -> Bool fails E,
  spacing_at: fn([F64]) -> F64 fails E,
  random: fn() -> F64 fails E,
) -> Growth fails Problem | E {
  claim if succeeds {
    identical(result.plan, plan) and identical(result.stretch, @stretch) and result.limit == @limit
  }

  claim if succeeds { result.agrees_with(is_inside, spacing_at) }
  claim if fails Problem(problem) { plan.has_cause_for(problem, spacing_at) }

  var growth = Growth.new(plan, spacing_at, @limit, @stretch, @ring_width)
  for point in @base { _ = growth.try_add(point.position, is_inside, spacing_at) }

  // The known starts have a turn each. Then comes a turn with no start, which grows from the placed
  // points and the base if none did, and then the random starts. These share a loop because the
  // proofs in proved.stet read all of growth again for each call of `spread`, and fail with three.
  for turn in 0..@starts.known.size + 1 + @starts.random {
    if growth.is_full() { break }
    if turn < @starts.known.size {
      _ = growth.try_add(@starts.known[turn].position, is_inside, spacing_at)
    } else if turn > @starts.known.size {
      growth.try_start(is_inside, spacing_at, random)
    }

    growth.spread(is_inside, spacing_at, random)
  }

  growth
}
