// The positions that a plan's steps allow.

import ./space { Bounds }

// This many steps from zero, there's a multiple between any two floats.
const too_many_steps = 9_007_199_254_740_992.0

// With a step such as 0.1, a coordinate counts as a multiple if it's within this share of one. The
// step, the product and a face that the caller typed are each rounded, by up to half an epsilon.
// This is three times their sum, and is the 15 digits that README.md promises. The margin in
// crowding.stet has to cover it.
pub const on_step_tolerance = 1e-15

pub type Grid {
  // One for each axis, or none at all. An axis whose step is 0 is free.
  pub readonly steps: List<F64>,
  // Whether any axis has a step. Growth tests this first, to keep its speed when none has.
  pub readonly has_steps: Bool,
  // The plan's box.
  pub readonly bounds: Bounds,
  // The box, drawn in to its outermost multiples. This is the room that growth really has.
  pub readonly inner: Bounds,
}
  claim @has_steps == @steps.any(step => step != 0.0)

pub fn Grid.new(steps: [F64], bounds: Bounds) -> Grid {
  claim identical(result.steps, steps) and identical(result.bounds, bounds)

  var inner = copy bounds
  for axis, step in steps {
    if step == 0.0 { continue }
    (low, high) = (bounds.low[axis], bounds.high[axis])
    first = first_multiple_from(low, step)
    last = without_minus_zero(-first_multiple_from(-high, step))

    // Otherwise the box has no multiple, and `contains` turns down all of it. If its only one is a
    // face, rounding may put that just outside the box as seen from the other face.
    if first <= high or low <= last {
      inner.low[axis] = if first <= high { first } else { last }
      inner.high[axis] = if low <= last { last } else { first }
    }
  }

  Grid { steps, has_steps: steps.any(step => step != 0.0), bounds, inner }
}

// Moves each coordinate to the nearest multiple of its step, but never out of the box.
pub fn Grid.round(self, edit position: [F64]) {
  for axis, step in @steps {
    if step == 0.0 { continue }
    nearest = nearest_multiple(position[axis], step)
    in_box = nearest.clamp(@inner.low[axis], @inner.high[axis])

    // A face can be the same multiple, but for rounding: 3 * 0.1 is just over 0.3.
    stays = @bounds.spans(axis, position[axis]) or nearest_multiple(in_box, step) == nearest
    position[axis] = if stays { in_box } else { nearest }
  }
}

pub fn Grid.contains(self, position: [F64]) -> Bool {
  claim result == is_on_steps(position, @steps)

  for axis, step in @steps {
    if step != 0.0 and not is_on_step(position[axis], step) { return false }
  }

  true
}

// Turns a heading away from the axes that have little room, and off those whose step is larger than
// the spacing. Rounding would undo most moves on those, so they're left to hops.
pub fn Grid.flatten(self, edit heading: [F64], spacing: F64) {
  @inner.flatten(edit heading, spacing)
  if not @has_steps { return }
  for axis, step in @steps {
    if step > spacing { heading[axis] = 0.0 }
  }
}

pub fn nearest_multiple(x: F64, step: F64) -> F64 {
  count = x / step
  if count.abs() >= too_many_steps { x } else { without_minus_zero(count.round() * step) }
}

// Returns the least multiple that isn't below x.
fn first_multiple_from(x: F64, step: F64) -> F64 {
  if is_on_step(x, step) { return x }
  nearest = nearest_multiple(x, step)
  if nearest >= x { nearest } else { without_minus_zero(((x / step).round() + 1.0) * step) }
}

fn without_minus_zero(x: F64) -> F64 {
  if x == 0.0 { 0.0 } else { x }
}

pub fn is_on_step(x: F64, step: F64) -> Bool {
  claim result == is_multiple(x, step)

  if x == 0.0 { return x.bits() == 0 }
  count = x / step
  if count.abs() >= too_many_steps { return true }

  // A step such as 0.1 fills a float's digits, and was itself rounded to fit.
  is_exact = step.bits().trailing_zeros() >= 20
  if is_exact {
    x == count.round() * step
  } else {
    (x - count.round() * step).abs() <= on_step_tolerance * x.abs()
  }
}

pub spec fn is_on_steps(position: [F64], steps: [F64]) -> Bool {
  every axis, step in steps {
    step == 0.0 or (axis < position.size and is_multiple(position[axis], step))
  }
}

// Whether x is a whole number of steps, and isn't -0. That's exact for a step of at most 33
// significant bits, and otherwise right to 15 digits. A step that's finer than x's last digit
// allows any x. This repeats `is_on_step` and its numbers, so that one slip can't change both.
spec fn is_multiple(x: F64, step: F64) -> Bool {
  if x == 0.0 { return x.bits() == 0 }
  if (x / step).abs() >= 9_007_199_254_740_992.0 { return true }
  multiple = (x / step).round() * step
  if step.bits().trailing_zeros() >= 20 { return x == multiple }
  (x - multiple).abs() <= 1e-15 * x.abs()
}
