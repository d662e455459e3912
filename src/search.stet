// Chooses the rounds that lead to an exact count, at nearly the largest scale.
//
// A round that stops at the count is full, and its points may be bunched where it began. One that
// comes up short has run to its end, so it covers the region. The search therefore looks for a rung
// that's just short, and tops that round up: it keeps all of its points, and fills the gaps that
// open one rung lower. If that's full, it's the answer.
//
// A top-up can hold fewer points than a fresh scatter does. So if it's short, its rung is redone
// afresh and to the end, and any surplus is thinned out. A dense patch can have too much room for
// that round to end. Its points then only take the place of some of the top-up's, so the answer
// always rests on a round that covered the region.
//
// This only proposes rounds, so no mistake here can break the rules that growth keeps.

import ./bracket { Bracket, rung_that_spans }
import ./grid { Grid }
import ./packing { Packing }
import ./plan { Plan }
import ./round { Round, Starts }
import ./selection { blended, densest_first, far_denser, thinned }
import ./space { Bounds, Point }
import ./stretch { Stretch, top_rung }

// What a round is for. One that finishes has a base, and is the answer if it's full. One that's
// redone has the points of the top-up that was short, and may run past the count.
// A lift is a probe that starts from the points of a full, tight round. They fit on the rest of
// their plateau, so it needs no growth and no luck there.
type Purpose = probe | lift | finish(List<Point>) | redo(List<Point>)

pub type Search {
  count: Size,
  grid: Grid,
  starts: Starts,
  // Steps at a large scale cross gaps that the answer's wouldn't. With random starts off, that
  // mustn't lead to a part of the region that's cut off from the placed points.
  may_cross_gaps: Bool,
  bracket: Bracket,
  // The next round.
  rung: Size,
  purpose: Purpose,
  packing: Packing = :ordinary,
}

pub fn Search.new(plan: Plan, count: Size, take starts: Starts) -> Search {
  // One point alone sets no bound on the scale, and can't be bunched.
  is_unbounded = count == 1 and plan.placed.is_empty()
  least_spacing = starts.known.first()?.spacing else plan.min_spacing
  rung = if is_unbounded { 0 } else { rung_that_spans(plan, least_spacing) }
  Search {
    count,
    grid: Grid.new(plan.steps, Bounds { low: plan.low, high: plan.high }),
    starts,
    may_cross_gaps: plan.start_attempts > 0,
    bracket: Bracket.new(plan, count, rung),
    rung,
    purpose: if is_unbounded { :finish([]) } else { :probe },
  }
}

// What earlier rounds reached is used as starts, so growth that dies by chance begins again.
pub fn Search.next_round(self) -> Round {
  var known = List<Point>()
  if @bracket.full is some(full) { known.extend(full.points) }
  known.extend(@starts.known)
  if @may_cross_gaps { known.extend(@bracket.short.points) }
  Round {
    limit: @limit(),
    stretch: Stretch.at(@rung),
    base: @base(),
    starts: Starts { known, random: @starts.random },
    ring_width: @packing.ring_width,
  }
}

fn Search.limit(self) -> Size {
  if @purpose is :redo(topped_up) { max(2 * (topped_up.size + 1), @count) } else { @count }
}

fn Search.base(self) -> List<Point> {
  match @purpose {
    :probe | :redo(_) => @dense_points()
    :lift => (@bracket.full else panic("a lift comes after a full round")).points
    :finish(base) => base
  }
}

// Even a fresh round puts down what's known of dense patches before it grows. Sparse points would
// otherwise shut out more or less of a patch by luck, and the count would leap from round to round.
fn Search.dense_points(self) -> List<Point> {
  dense_starts = far_denser(@starts.known, @starts.known, 0)
  full = @bracket.full else return dense_starts
  far_denser(full.points, @bracket.short.points, @bracket.short.rung - full.rung) + dense_starts
}

pub fn Search.should_tighten(self, points: [Point]) -> Bool {
  @packing.should_tighten(points, @count, @grid)
}

// Makes the next round one that finds out whether this rung has room.
fn Search.try_rung(edit self, rung: Size) {
  @rung = rung
  @purpose = if @packing is :packed { :lift } else { :probe }
}

pub fn Search.is_finishing(self) -> Bool { @purpose is :finish(_) }

// Moves on from a round that found these new points, and was neither the answer nor a fresh round
// that came up short on rung 0 for good.
pub fn Search.record(edit self, take points: List<Point>) {
  is_short = points.size < @count
  match @purpose {
    :finish(_) if is_short => @purpose = :redo(points)
    :finish(_) => {
      // The points are right, but no float is as large as their scale. They fit a smaller one too.
      @purpose = :finish(points)
      @rung = top_rung
    }
    :probe | :lift | :redo(_) if is_short and @should_tighten(points) => @packing = :tight
    :probe | :lift | :redo(_) if is_short => @move_down(points)
    :redo(_) if points.size < @limit() => @purpose = :finish(thinned(points, @count))
    // Reaching the limit means that there's room which the top-up missed, and the search goes back
    // up. It only does that once from a rung, so that it ends.
    :redo(topped_up) if @rung < @bracket.lowest_open_rung() =>
      @purpose = :finish(blended(topped_up, densest_first(points), @count, @grid))
    :probe | :lift | :redo(_) => @move_up(points)
  }
}

fn Search.move_down(edit self, take points: List<Point>) {
  if @bracket.record_short(@rung, points) is some(lower) { return @try_rung(lower) }
  @rung -= 1
  @purpose = :finish(@bracket.short.points)
}

fn Search.move_up(edit self, take points: List<Point>) {
  if @packing is :tight { @packing = :packed }
  @try_rung(@bracket.record_full(@rung, points))
}
