// The positions that a plan's steps allow.

import ./space { Bounds, Point, is_within }

// This many steps from zero, there's a multiple between any two floats.
const too_many_steps = 9_007_199_254_740_992.0

pub type Grid {
  // One for each axis, or none at all. An axis whose step is 0 is free.
  pub readonly steps: List<F64>,
  // Whether any axis has a step. Growth tests this first, to keep its speed when none has.
  pub readonly has_steps: Bool,
  bounds: Bounds,
  // The box, drawn in to its outermost multiples. This is the room that growth really has.
  pub readonly inner: Bounds,
}
  claim @has_steps == @steps.any(step => step != 0.0)

pub fn Grid.new(steps: [F64], bounds: Bounds) -> Grid {
  claim identical(result.steps, steps)

  var inner = copy bounds
  for axis, step in steps {
    if step == 0.0 { continue }
    (low, high) = (bounds.low[axis], bounds.high[axis])
    first = first_multiple_from(low, step)
    last = without_minus_zero(-first_multiple_from(-high, step))

    // Otherwise the box has no multiple, and `contains` turns down all of it. If its only one is a
    // face, rounding may put that just outside the box as seen from the other face.
    if first <= high or low <= last {
      inner.low[axis] = if first <= high { first } else { last }
      inner.high[axis] = if low <= last { last } else { first }
    }
  }

  Grid { steps, has_steps: steps.any(step => step != 0.0), bounds, inner }
}

// Moves each coordinate to the nearest multiple of its step, but never out of the box.
pub fn Grid.round(self, edit position: [F64]) {
  for axis, step in @steps {
    if step == 0.0 { continue }
    nearest = nearest_multiple(position[axis], step)
    in_box = nearest.clamp(@inner.low[axis], @inner.high[axis])

    // A face can be the same multiple, but for rounding: 3 * 0.1 is just over 0.3.
    stays = @bounds.spans(axis, position[axis]) or nearest_multiple(in_box, step) == nearest
    position[axis] = if stays { in_box } else { nearest }
  }
}

pub fn Grid.contains(self, position: [F64]) -> Bool {
  claim result == is_on_steps(position, @steps)

  for axis, step in @steps {
    if step != 0.0 and not is_on_step(position[axis], step) { return false }
  }

  true
}

// Turns a heading away from the axes that have little room, and off those whose step is larger than
// the spacing. Rounding would undo most moves on those, so they're left to hops.
pub fn Grid.flatten(self, edit heading: [F64], spacing: F64) {
  @inner.flatten(edit heading, spacing)
  if not @has_steps { return }
  for axis, step in @steps {
    if step > spacing { heading[axis] = 0.0 }
  }
}

// Whether a point at this position would be too close to that one, as floats or as the caller
// counts. A float can't hold 1000.1, so the gap from 1000 comes out as a little more than 0.1.
pub fn Grid.crowds(self, point: Point, position: [F64], spacing: F64) -> Bool {
  claim if @steps.all(step => step == 0.0) { result == point.crowds(position, spacing) }

  if point.crowds(position, spacing) { return true }
  if not @has_steps { return false }
  gaps = List.filled_by(position.size, axis => {
    counted_gap(point.position[axis], position[axis], @steps[axis])
  })

  is_within(gaps, List.filled(gaps.size, 0.0), max(point.spacing, spacing))
}

// At least as much as rounding this position to the steps can add to a distance from it.
pub fn Grid.doubt(self, position: [F64]) -> F64 {
  var doubt = 0.0
  for axis, step in @steps {
    doubt = doubt.hypot(min(1e-14 * position[axis].abs(), step / 2.0))
  }

  doubt
}

// The distance between two coordinates, less what rounding may have added to it.
fn counted_gap(a: F64, b: F64, step: F64) -> F64 {
  (gap, rounding) = ((a - b).abs(), 2.0 * F64.epsilon())
  if step == 0.0 { return gap }
  if is_on_step(a, step) and is_on_step(b, step) {
    nearest_multiple(gap, step) * (1.0 - rounding)
  } else {
    max(gap - rounding * max(a.abs(), b.abs()), 0.0)
  }
}

fn nearest_multiple(x: F64, step: F64) -> F64 {
  count = x / step
  if count.abs() >= too_many_steps { x } else { without_minus_zero(count.round() * step) }
}

// Returns the least multiple that isn't below x.
fn first_multiple_from(x: F64, step: F64) -> F64 {
  if is_on_step(x, step) { return x }
  nearest = nearest_multiple(x, step)
  if nearest >= x { nearest } else { without_minus_zero(((x / step).round() + 1.0) * step) }
}

fn without_minus_zero(x: F64) -> F64 {
  if x == 0.0 { 0.0 } else { x }
}

fn is_on_step(x: F64, step: F64) -> Bool {
  claim result == is_multiple(x, step)

  if x == 0.0 { return x.bits() == 0 }
  count = x / step
  if count.abs() >= too_many_steps { return true }

  // A step such as 0.1 fills a float's digits, and was itself rounded to fit.
  is_exact = step.bits().trailing_zeros() >= 20
  if is_exact {
    x == count.round() * step
  } else {
    (x - count.round() * step).abs() <= 1e-15 * x.abs()
  }
}

pub spec fn is_on_steps(position: [F64], steps: [F64]) -> Bool {
  every axis, step in steps {
    step == 0.0 or (axis < position.size and is_multiple(position[axis], step))
  }
}

// Whether x is a whole number of steps, and isn't -0. That's exact for a step of at most 33
// significant bits, and otherwise right to 15 digits. A step that's finer than x's last digit
// allows any x.
spec fn is_multiple(x: F64, step: F64) -> Bool {
  if x == 0.0 { return x.bits() == 0 }
  if (x / step).abs() >= 9_007_199_254_740_992.0 { return true }
  multiple = (x / step).round() * step
  if step.bits().trailing_zeros() >= 20 { return x == multiple }
  (x - multiple).abs() <= 1e-15 * x.abs()
}
