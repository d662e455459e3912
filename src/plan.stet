// What a caller asks for, and the ways that it can be wrong.

import ./space { Bounds }

pub data Plan {
  // Opposite corners of the bounding box, with a coordinate for each dimension.
  low: List<F64>,
  high: List<F64>,
  // The least and the most that the spacing function returns.
  min_spacing: F64,
  max_spacing: F64,
  // Points that are already there. They may crowd each other, and lie outside the region or the
  // box.
  placed: List<List<F64>> = [],
  // Growth from a point stops after this many misses in a row. More leaves fewer gaps.
  attempts: Size = 30,
  // How many random positions in the box are tried as starting points, once growth from the placed
  // points has ended. With 0, the scatter only grows from those.
  start_attempts: Size = 1000,
  // A step for each axis. A new point's coordinates are whole multiples of them. A step of 0 leaves
  // its axis free, and an empty list leaves them all free.
  steps: List<F64> = [],
}

pub type Problem =
  | bad_dimensions
  | bad_axis(Size)
  | bad_spacing_limits
  | bad_placed_point(Size)
  | spacing_outside_limits(List<F64>, F64)
  | bad_random_number(F64)
  // The count that was asked for, and how many new points were found at scale 1.
  | too_few_points(Size, Size)
  | bad_steps

Problem is Shown {
  fn text(self) -> Text {
    match self {
      :bad_dimensions => "low and high need the same number of coordinates, and at least one"
      :bad_axis(axis) => "axis {axis} of the box needs low <= high, and a finite width"
      :bad_spacing_limits => "the spacing limits need to be finite, with 0 < min <= max"
      :bad_placed_point(at) => "placed point {at} needs a finite coordinate for each dimension"
      :spacing_outside_limits(position, spacing) =>
        "the spacing at {position} is {spacing}, which is outside the stated limits"
      :bad_random_number(number) => "the random number {number} isn't at least 0 and less than 1"
      :too_few_points(asked, found) =>
        "found only {found} of the {asked} new points asked for, even at scale 1"
      :bad_steps =>
        "the steps need to be an empty list, or one for each axis, finite and not negative"
    }
  }
}

// Returns the plan's box, if the plan makes sense.
internal fn Plan.check(self) -> Bounds fails Problem {
  claim succeeds == @makes_sense()
  claim never fails :spacing_outside_limits(_, _) | :bad_random_number(_) | :too_few_points(_, _)
  claim if succeeds {
    identical(result.low, @low) and identical(result.high, @high)
  }

  claim if succeeds {
    every position in @placed { position.size == @low.size }
  }

  if @low.is_empty() or @low.size != @high.size { fail :bad_dimensions }
  bounds = Bounds { low: @low, high: @high }
  for axis in 0..bounds.dimensions() {
    if not 0.0 <= bounds.width(axis) <= F64.max_value() { fail :bad_axis(axis) }
  }

  if not 0.0 < @min_spacing <= @max_spacing <= F64.max_value() { fail :bad_spacing_limits }
  for at, position in @placed {
    if position.size != @low.size or position.any(x => not x.is_finite()) {
      fail :bad_placed_point(at)
    }
  }

  if not @steps.is_empty() and @steps.size != @low.size { fail :bad_steps }
  if @steps.any(step => not 0.0 <= step <= F64.max_value()) { fail :bad_steps }
  bounds
}

// Passes on what the spacing function gave for a position, if that's within the limits.
internal fn Plan.check_spacing(self, position: [F64], spacing: F64) -> F64 fails Problem {
  if not @min_spacing <= spacing <= @max_spacing { fail :spacing_outside_limits(position, spacing) }
  spacing
}

pub fn check_random(number: F64) -> F64 fails Problem {
  if not 0.0 <= number < 1.0 { fail :bad_random_number(number) }
  number
}

// What NOTES.md asks of a plan.
pub spec fn Plan.makes_sense(self) -> Bool {
  @low.size == @high.size >= 1
    and (every axis in 0..@low.size { 0.0 <= @high[axis] - @low[axis] < F64.infinity() })
    and 0.0 < @min_spacing <= @max_spacing < F64.infinity()
    and (@steps.size == 0 or @steps.size == @low.size)
    and (every step in @steps { 0.0 <= step < F64.infinity() })
    and every position in @placed {
      position.size == @low.size and every x in position { x.is_finite() }
    }
}

// Whether the caller really got something wrong.
pub spec fn Plan.has_cause_for<E>(
  self,
  problem: Problem,
  spacing_at: fn([F64]) -> F64 fails E,
) -> Bool {
  match problem {
    :bad_dimensions | :bad_axis(_) | :bad_spacing_limits | :bad_placed_point(_) | :bad_steps =>
      not @makes_sense()
    :spacing_outside_limits(at, spacing) => spacing_at(at) returns given
      and identical(given, spacing)
      and not @min_spacing <= spacing <= @max_spacing
    :bad_random_number(number) => not 0.0 <= number < 1.0
    :too_few_points(_, _) => false
  }
}
