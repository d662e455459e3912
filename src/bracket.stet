// Chooses which rung the search tries next. It closes in between a rung that was short of the count
// and a lower one that was full, in as few and as cheap rounds as it can.

import ./plan { Plan }
import ./selection { densest_first }
import ./space { Point }
import ./stretch { rungs_per_doubling }

// A longer stride would cross empty rungs sooner, but take more full rounds to come back from.
const max_stride = 16 * rungs_per_doubling

// The new points of a round that has been run.
pub data Found { rung: Size, points: List<Point> = [] }

pub type Bracket {
  count: Size,
  placed_count: Size,
  dimensions: Size,
  // How close the plan's steps let two new points be. It's 0 if they can move freely on an axis.
  least_step: F64,
  // The latest fresh round that was short, and the highest that was full.
  pub readonly short: Found,
  pub readonly full: Found? = none,
}

pub fn Bracket.new(plan: Plan, count: Size, first_rung: Size) -> Bracket {
  Bracket {
    count,
    placed_count: plan.placed.size,
    dimensions: plan.low.size,
    least_step: least_step(plan),
    short: Found { rung: first_rung },
  }
}

fn least_step(plan: Plan) -> F64 {
  var steps = List<F64>()
  for axis, step in plan.steps {
    if plan.low[axis] < plan.high[axis] { steps.push(step) }
  }

  steps.min() else 0.0
}

// Returns a rung that stretches this spacing right across the box.
pub fn rung_that_spans(plan: Plan, spacing: F64) -> Size {
  var diagonal = 0.0
  for axis, low in plan.low { diagonal = diagonal.hypot(plan.high[axis] - low) }
  doublings = min(diagonal, F64.max_value()).log2() - spacing.log2()
  (doublings * F64(rungs_per_doubling)).ceil().to_int_clamped(1)
}

// The lowest rung that's above every full round.
pub fn Bracket.lowest_open_rung(self) -> Size {
  if @full is some(full) { full.rung + 1 } else { 0 }
}

// Records a round that was short, and returns a lower rung to try. It returns none if the very next
// rung down is known or likely to be full.
pub fn Bracket.record_short(edit self, rung: Size, take points: List<Point>) -> Size? {
  lowest = @lowest_open_rung()
  guess = rung - @stride_on_steps(rung, points)
  is_far_too_low = @full is some(full) and guess < full.rung
  next = max(lowest, if is_far_too_low { (rung + lowest) / 2 } else { guess })
  @short = Found { rung, points }
  if next < rung { next } else { none }
}

// Records a round that was full, and returns a higher rung to try.
pub fn Bracket.record_full(edit self, rung: Size, take points: List<Point>) -> Size {
  @full = Found { rung, points: densest_first(points) }
  if rung + 1 < @short.rung { return (rung + @short.rung) / 2 }

  // With no rung left in between, the short round may have been unlucky, so it's tried again. If
  // it was, each climb is twice the last.
  rung + 1 + max(rung - @short.rung, 0)
}

// If every axis has a step, the count jumps where the spacings fall below the least of them. Every
// position then has a point, so lower rungs seldom add any.
fn Bracket.stride_on_steps(self, rung: Size, points: [Point]) -> Size {
  stride = @stride(rung, points.size)
  if @least_step == 0.0 { return stride }
  sparsest = points.max_by(point => point.spacing) else return stride
  to_jump = (sparsest.spacing / @least_step).log2() * F64(rungs_per_doubling)

  // It stops just above the jump, for a top-up to cross. Once the count has stopped rising below
  // that, it skips all the rungs that are left.
  if to_jump >= 0.0 { return to_jump.floor().to_int_clamped(0, stride) }
  if points.size > @short.points.size { stride } else { rung + 1 }
}

// Estimates how many rungs lower a round would still be short, given that this one found so many.
fn Bracket.stride(self, rung: Size, found: Size) -> Size {
  // The count rises fastest in a region that's wide on every axis.
  if_wide = rungs_between(found, @count) / F64(@dimensions)

  // In a thin or a small one, go by how it rose last time, but at most twice as far. That only aims
  // to double the points, since a thin region may turn wide, where each point costs far more.
  wanted = rungs_between(found, min(@count, 2 * found + 1 + @placed_count))
  last_gain = rungs_between(@short.points.size, found)
  last_stride = F64(@short.rung - rung)
  by_trend = last_stride * if wanted < 2.0 * last_gain { wanted / last_gain } else { 2.0 }
  max(if_wide, by_trend).floor().to_int_clamped(0, max_stride)
}

// How many rungs it takes to get from one number of points to another, on a line.
fn rungs_between(from: Size, to: Size) -> F64 {
  (F64(to + 1) / F64(from + 1)).log2() * F64(rungs_per_doubling)
}
