// Scatters points so that they look natural and never crowd, in any region and any number of
// dimensions, by Bridson's method.
//
//     var rng = random.new(7)
//     plan = poisson.Plan { low: [0.0, 0.0], high: [40.0, 30.0], min_spacing: 2.0, max_spacing: 2.0 }
//     points = poisson.scatter(plan, at => at[0] > at[1], _ => 2.0, () => rng.float())

pub module

import ./src/grid
import ./src/growth { Growth }
import ./src/plan as plans
import ./src/round { Round, Starts }
import ./src/search { Search }
import ./src/space
import ./src/stretch { Stretch }

pub type Plan = plans.Plan
pub type Problem = plans.Problem
pub type Point = space.Point

// Returns the plan's placed points, in their order, and then the new ones. Each new point is in the
// plan's box, is on its steps and passes `is_inside`, and no other point is closer to it than the
// larger of their two spacings.
//
// `spacing_at` has to stay within the plan's limits, and `random` has to give numbers that are at
// least 0 and less than 1. If one of the three functions fails, so does this call.
pub fn scatter<E>(
  plan: Plan,
  is_inside: fn([F64]) -> Bool fails E,
  spacing_at: fn([F64]) -> F64 fails E,
  random: fn() -> F64 fails E,
) -> List<Point> fails Problem | E uses nothing {
  claim if succeeds {
    plan.placed.size <= result.size
      and every i, position in plan.placed { identical(result[i].position, position) }
  }

  claim if succeeds {
    every i in plan.placed.size..result.size {
      space.is_in_box(result[i].position, plan.low, plan.high)
    }
  }

  claim if succeeds {
    every i in plan.placed.size..result.size { grid.is_on_steps(result[i].position, plan.steps) }
  }

  claim if succeeds {
    every i in plan.placed.size..result.size {
      every j in 0..i { are_apart(result[j], result[i]) }
    }
  }

  claim if succeeds {
    every i in plan.placed.size..result.size { is_inside(result[i].position) returns true }
  }

  claim if succeeds {
    every point in result {
      spacing_at(point.position) returns given and point.spacing == given
    }
  }

  // Bad input is refused, and nothing else is.
  claim if succeeds { plan.makes_sense() }
  claim if succeeds {
    every point in result { plan.min_spacing <= point.spacing <= plan.max_spacing }
  }

  claim if fails Problem(problem) { plan.has_cause_for(problem, spacing_at) }

  claim if succeeds { Growth.try_start.calls.size == plan.start_attempts }

  // No limit cuts growth short.
  claim before Growth.new(limit: limit) { limit is none }

  var growth = Growth.new(plan, spacing_at)
  growth.spread(is_inside, spacing_at, random)
  for _ in 0..plan.start_attempts {
    // Stating this spares the prover a long search.
    invariant growth.agrees_with(is_inside, spacing_at)

    growth.try_start(is_inside, spacing_at, random)
    growth.spread(is_inside, spacing_at, random)
  }

  // This carries the region over to the result, which also shortens the search.
  prove every i in plan.placed.size..growth.index.points.size {
    is_inside(growth.index.points[i].position) returns true
  }

  growth.into_points()
}

// Each point's spacing is the scale times what the spacing function gives there.
pub data Scaled { points: List<Point>, scale: F64 }

// Like `scatter`, but returns exactly `count` new points. It spreads them over the region by
// stretching every spacing alike, nearly as far as the count allows. So `spacing_at` gives the
// least spacing that you accept, and the proportions between dense and sparse.
//
// It fails with `too_few_points` if it can't fit them in even at scale 1.
pub fn scatter_exactly<E>(
  plan: Plan,
  count: Size,
  is_inside: fn([F64]) -> Bool fails E,
  spacing_at: fn([F64]) -> F64 fails E,
  random: fn() -> F64 fails E,
) -> Scaled fails Problem | E uses nothing {
  claim if succeeds {
    result.points.size == plan.placed.size + count
      and every i, position in plan.placed { identical(result.points[i].position, position) }
  }

  claim if succeeds {
    every i in plan.placed.size..result.points.size {
      space.is_in_box(result.points[i].position, plan.low, plan.high)
    }
  }

  claim if succeeds {
    every i in plan.placed.size..result.points.size {
      grid.is_on_steps(result.points[i].position, plan.steps)
    }
  }

  claim if succeeds {
    every i in plan.placed.size..result.points.size {
      every j in 0..i { are_apart(result.points[j], result.points[i]) }
    }
  }

  claim if succeeds {
    every i in plan.placed.size..result.points.size {
      is_inside(result.points[i].position) returns true
    }
  }

  claim if succeeds {
    1.0 <= result.scale <= F64.max_value() and (count > 0 or result.scale == 1.0)
  }

  claim if succeeds {
    every point in result.points {
      spacing_at(point.position) returns given
        and plan.min_spacing <= given <= plan.max_spacing
        and identical(point.spacing, result.scale * given)
    }
  }

  // Rounding and overflow never leave a point with less room than was asked for, or with no limit.
  claim if succeeds {
    every point in result.points {
      spacing_at(point.position) returns given and given <= point.spacing
    }
  }

  claim if succeeds {
    every point in result.points { point.spacing.is_finite() }
  }

  claim if succeeds { plan.makes_sense() }
  claim if fails Problem(problem) {
    problem is :too_few_points(_, _) or plan.has_cause_for(problem, spacing_at)
  }

  // It only reports too few if a scatter at scale 1 has just run to its end with that many.
  claim if fails Problem.too_few_points(asked, found) {
    found < asked == count
      and last Round.run returned growth
      and growth.stretch == Stretch {}
      and not growth.is_full()
      and growth.new_count() == found
  }

  if count == 0 {
    return Scaled { points: Growth.new(plan, spacing_at).into_points(), scale: 1.0 }
  }

  var search = Search.new(plan, count, Starts.find(plan, is_inside, spacing_at, random))
  loop {
    growth = search.next_round().run(plan, is_inside, spacing_at, random)
    match search.record(growth.new_points()) {
      :answer => return Scaled { scale: growth.stretch.scale, points: growth.into_points() }
      :too_few => fail Problem.too_few_points(count, growth.new_count())
      :go_on => {}
    }
  }
}

spec fn are_apart(a: Point, b: Point) -> Bool {
  space.is_farther(a.position, b.position, max(a.spacing, b.spacing))
}
