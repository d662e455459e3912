// Chooses the rounds that lead to an exact count, at nearly the largest scale.
//
// A round that stops at the count is full, and its points may be bunched where it began. One that
// comes up short has run to its end, so it covers the region. The search therefore looks for a rung
// that's just short, and tops that round up: it keeps all of its points, and fills the gaps that
// open one rung lower. If that's full, it's the answer.
//
// A top-up can hold fewer points than a fresh scatter does. So if it's short, its rung is redone
// afresh and to the end, and any surplus is thinned out. A dense patch can have too much room for
// that round to end. Its points then only take the place of some of the top-up's, so the answer
// always rests on a round that covered the region.
//
// This only proposes rounds, so no mistake here can break the rules that growth keeps.

import ./grid { Grid }
import ./packing { Packing }
import ./plan { Plan }
import ./round { Round, Starts }
import ./selection { blended, densest_first, far_denser, thinned }
import ./space { Bounds, Point }
import ./stretch { Stretch, rungs_per_doubling, top_rung }

// A longer stride would cross empty rungs sooner, but take more full rounds to come back from.
const max_stride = 16 * rungs_per_doubling

// The new points of a finished round.
data Found { rung: Size, points: List<Point> = [] }

// What a round is for. One that finishes has a base, and is the answer if it's full. One that's
// redone has the points of the top-up that was short, and may run past the count.
// A lift is a probe that starts from the points of a full, tight round. They fit on the rest of
// their plateau, so it needs no growth and no luck there.
type Purpose = probe | lift | finish(List<Point>) | redo(List<Point>)

pub type Search {
  count: Size,
  placed_count: Size,
  dimensions: Size,
  // How close the plan's steps let two new points be. It's 0 if they can move freely on an axis.
  least_step: F64,
  grid: Grid,
  starts: Starts,
  // Steps at a large scale cross gaps that the answer's wouldn't. With random starts off, that
  // mustn't lead to a part of the region that's cut off from the placed points.
  may_cross_gaps: Bool,
  // The next round.
  rung: Size,
  purpose: Purpose,
  packing: Packing = :ordinary,
  // The latest fresh round that was short, and the highest that was full.
  short: Found,
  full: Found? = none,
}

pub fn Search.new(plan: Plan, count: Size, take starts: Starts) -> Search {
  // One point alone sets no bound on the scale, and can't be bunched.
  is_unbounded = count == 1 and plan.placed.is_empty()
  least_spacing = starts.known.first()?.spacing else plan.min_spacing
  rung = if is_unbounded { 0 } else { rung_that_spans(plan, least_spacing) }
  Search {
    count,
    placed_count: plan.placed.size,
    dimensions: plan.low.size,
    least_step: least_step(plan),
    grid: Grid.new(plan.steps, Bounds { low: plan.low, high: plan.high }),
    starts,
    may_cross_gaps: plan.start_attempts > 0,
    rung,
    purpose: if is_unbounded { :finish([]) } else { :probe },
    short: Found { rung },
  }
}

fn least_step(plan: Plan) -> F64 {
  var steps = List<F64>()
  for axis, step in plan.steps {
    if plan.low[axis] < plan.high[axis] { steps.push(step) }
  }

  steps.min() else 0.0
}

// Returns a rung that stretches this spacing right across the box.
fn rung_that_spans(plan: Plan, spacing: F64) -> Size {
  var diagonal = 0.0
  for axis, low in plan.low { diagonal = diagonal.hypot(plan.high[axis] - low) }
  doublings = min(diagonal, F64.max_value()).log2() - spacing.log2()
  (doublings * F64(rungs_per_doubling)).ceil().to_int_clamped(1)
}

// What earlier rounds reached is used as starts, so growth that dies by chance begins again.
pub fn Search.next_round(self) -> Round {
  var known = List<Point>()
  if @full is some(full) { known.extend(full.points) }
  known.extend(@starts.known)
  if @may_cross_gaps { known.extend(@short.points) }
  Round {
    limit: @limit(),
    stretch: Stretch.at(@rung),
    base: @base(),
    starts: Starts { known, random: @starts.random },
    ring_width: @packing.ring_width,
  }
}

fn Search.limit(self) -> Size {
  if @purpose is :redo(topped_up) { max(2 * (topped_up.size + 1), @count) } else { @count }
}

fn Search.base(self) -> List<Point> {
  match @purpose {
    :probe | :redo(_) => @dense_points()
    :lift => (@full else panic("a lift comes after a full round")).points
    :finish(base) => base
  }
}

// Even a fresh round puts down what's known of dense patches before it grows. Sparse points would
// otherwise shut out more or less of a patch by luck, and the count would leap from round to round.
fn Search.dense_points(self) -> List<Point> {
  dense_starts = far_denser(@starts.known, @starts.known, 0)
  full = @full else return dense_starts
  far_denser(full.points, @short.points, @short.rung - full.rung) + dense_starts
}

pub fn Search.should_tighten(self, points: [Point]) -> Bool {
  @packing.should_tighten(points, @count, @grid)
}

// Makes the next round one that finds out whether this rung has room.
fn Search.try_rung(edit self, rung: Size) {
  @rung = rung
  @purpose = if @packing is :packed { :lift } else { :probe }
}

pub fn Search.is_finishing(self) -> Bool { @purpose is :finish(_) }

// Moves on from a round that found these new points, and was neither the answer nor a fresh round
// that came up short on rung 0 for good.
pub fn Search.record(edit self, take points: List<Point>) {
  is_short = points.size < @count
  match @purpose {
    :finish(_) if is_short => @purpose = :redo(points)
    :finish(_) => {
      // The points are right, but no float is as large as their scale. They fit a smaller one too.
      @purpose = :finish(points)
      @rung = top_rung
    }
    :probe | :lift | :redo(_) if is_short and @should_tighten(points) => @packing = :tight
    :probe | :lift | :redo(_) if is_short => @move_down(points)
    :redo(_) if points.size < @limit() => @purpose = :finish(thinned(points, @count))
    // Reaching the limit means that there's room which the top-up missed, and the search goes back
    // up. It only does that once from a rung, so that it ends.
    :redo(topped_up) if @rung < @lowest_open_rung() =>
      @purpose = :finish(blended(topped_up, densest_first(points), @count, @grid))
    :probe | :lift | :redo(_) => @move_up(points)
  }
}

// The lowest rung that's above every full round.
fn Search.lowest_open_rung(self) -> Size {
  if @full is some(full) { full.rung + 1 } else { 0 }
}

fn Search.move_down(edit self, take points: List<Point>) {
  lowest = @lowest_open_rung()
  guess = @rung - @stride_on_steps(points)
  is_far_too_low = @full is some(full) and guess < full.rung
  next = max(lowest, if is_far_too_low { (@rung + lowest) / 2 } else { guess })
  @short = Found { rung: @rung, points }
  if next < @rung {
    @try_rung(next)
  } else {
    @rung -= 1
    @purpose = :finish(@short.points)
  }
}

// If every axis has a step, the count jumps where the spacings fall below the least of them. Every
// position then has a point, so lower rungs seldom add any.
fn Search.stride_on_steps(self, points: [Point]) -> Size {
  stride = @stride(points.size)
  if @least_step == 0.0 { return stride }
  sparsest = points.max_by(point => point.spacing) else return stride
  to_jump = (sparsest.spacing / @least_step).log2() * F64(rungs_per_doubling)

  // It stops just above the jump, for a top-up to cross. Once the count has stopped rising below
  // that, it skips all the rungs that are left.
  if to_jump >= 0.0 { return to_jump.floor().to_int_clamped(0, stride) }
  if points.size > @short.points.size { stride } else { @rung + 1 }
}

// Estimates how many rungs lower a round would still be short, given that this one found so many.
fn Search.stride(self, found: Size) -> Size {
  // The count rises fastest in a region that's wide on every axis.
  if_wide = rungs_between(found, @count) / F64(@dimensions)

  // In a thin or a small one, go by how it rose last time, but at most twice as far. That only aims
  // to double the points, since a thin region may turn wide, where each point costs far more.
  wanted = rungs_between(found, min(@count, 2 * found + 1 + @placed_count))
  last_gain = rungs_between(@short.points.size, found)
  last_stride = F64(@short.rung - @rung)
  by_trend = last_stride * if wanted < 2.0 * last_gain { wanted / last_gain } else { 2.0 }
  max(if_wide, by_trend).floor().to_int_clamped(0, max_stride)
}

// How many rungs it takes to get from one number of points to another, on a line.
fn rungs_between(from: Size, to: Size) -> F64 {
  (F64(to + 1) / F64(from + 1)).log2() * F64(rungs_per_doubling)
}

fn Search.move_up(edit self, take points: List<Point>) {
  @full = Found { rung: @rung, points: densest_first(points) }
  if @packing is :tight { @packing = :packed }

  // With no rung left in between, the short round may have been unlucky, so it's tried again. If
  // it was, each move up is twice the last.
  @try_rung(
    if @rung + 1 < @short.rung {
      (@rung + @short.rung) / 2
    } else {
      @rung + 1 + max(@rung - @short.rung, 0)
    }
  )
}
