// Chooses the rounds that lead to an exact count, at nearly the largest scale.
//
// A round that stops at the count is full, and its points may be bunched where it began. One that
// comes up short has run to its end, so it covers the region. The search therefore looks for a rung
// that's just short, and tops that round up: it keeps all of its points, and fills the gaps that
// open one rung lower. The first top-up that's full is the answer.
//
// This only proposes rounds, so no mistake here can break the rules that growth keeps.

import ./plan { Plan }
import ./round { Round, Starts, densest_first }
import ./space { Bounds, Point }
import ./stretch { Stretch, rungs_per_doubling, top_rung }

// A longer stride would cross empty rungs sooner, but take more full rounds to come back from.
const max_stride = 16 * rungs_per_doubling

// The new points of a finished round.
data Found { rung: Size, points: List<Point> = [] }

pub type Search {
  count: Size,
  dimensions: Size,
  starts: Starts,
  // Steps at a large scale cross gaps that the answer's wouldn't. With random starts off, that
  // mustn't lead to a part of the region that's cut off from the placed points.
  may_cross_gaps: Bool,
  // The next round's rung, and its base if it's a top-up.
  rung: Size,
  base: List<Point>? = none,
  // The latest round of each kind.
  short: Found,
  full: Found? = none,
}

pub fn Search.new(plan: Plan, count: Size, take starts: Starts) -> Search {
  // One point alone, or no new point, sets no bound on the scale, and can't be bunched.
  is_unbounded = count == 0 or (count == 1 and plan.placed.is_empty())
  least_spacing = starts.known.first()?.spacing else plan.min_spacing
  rung = if is_unbounded { 0 } else { rung_that_spans(plan, least_spacing) }
  Search {
    count,
    dimensions: plan.low.size,
    starts,
    may_cross_gaps: plan.start_attempts > 0,
    rung,
    base: if is_unbounded { List<Point>() } else { none },
    short: Found { rung },
  }
}

// Returns a rung that stretches this spacing right across the box.
fn rung_that_spans(plan: Plan, spacing: F64) -> Size {
  bounds = Bounds { low: plan.low, high: plan.high }
  diagonal = bounds.width(bounds.widest_axis()).log2() + F64(bounds.dimensions()).log2() / 2.0
  ((diagonal - spacing.log2()) * F64(rungs_per_doubling)).ceil().to_int_clamped(1)
}

// What earlier rounds reached is used as starts, so growth that dies by chance begins again.
pub fn Search.next_round(self) -> Round {
  var known = List<Point>()
  if @full is some(full) { known.extend(full.points) }
  known.extend(@starts.known)
  if @may_cross_gaps and @base is none { known.extend(@short.points) }
  Round {
    stretch: Stretch.at(@rung),
    base: @base else [],
    starts: Starts { known, random: @starts.random },
  }
}

pub fn Search.is_topping_up(self) -> Bool { @base is not none }

// Moves down after a round that came up short, which mustn't have been on rung 0.
pub fn Search.record_short(edit self, take points: List<Point>) {
  // Rung 0 is only reached by a top-up, since nothing else there could be the answer.
  floor = @full?.rung else 0
  var next = @rung - @stride(points.size)
  if @full is not none and next < floor { next = (@rung + floor) / 2 }
  next = min(max(next, floor + 1), @rung - 1)

  @base = if next == @rung - 1 { points } else { none }
  @short = Found { rung: @rung, points }
  @rung = next
}

// Estimates how many rungs lower a round would still be short, given that this one found so many.
fn Search.stride(self, found: Size) -> Size {
  lacking = rungs_between(found, @count)
  last_stride = F64(@short.rung - @rung)
  last_gain = rungs_between(@short.points.size, found)

  // The count rises fastest in a region that's wide on every axis. In a thin or a small one, go by
  // how it rose last time, but at most twice as far.
  if_wide = lacking / F64(@dimensions)
  by_trend = last_stride * if lacking < 2.0 * last_gain { lacking / last_gain } else { 2.0 }
  max(if_wide, by_trend).floor().to_int_clamped(0, max_stride)
}

// How many rungs it takes to get from one number of points to another, on a line.
fn rungs_between(from: Size, to: Size) -> F64 {
  (F64(to + 1) / F64(from + 1)).log2() * F64(rungs_per_doubling)
}

// Moves on after a round that was full, but isn't the answer.
pub fn Search.record_full(edit self, take points: List<Point>) {
  if @is_topping_up() {
    // The points are right, but no float is as large as their scale. They fit a smaller one too.
    @base = points
    @rung = top_rung
    return
  }

  @full = Found { rung: @rung, points: densest_first(points) }

  // With no rung left in between, the short round may have been unlucky, so it's tried again. If
  // it was, each move up is twice the last.
  @rung = if @rung + 1 < @short.rung {
    (@rung + @short.rung) / 2
  } else {
    @rung + 1 + max(@rung - @short.rung, 0)
  }
}
