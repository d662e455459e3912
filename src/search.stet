// Chooses the rounds that lead to an exact count, at nearly the largest scale.
//
// A round that stops at the count is full, and its points may be bunched where it began. One that
// comes up short has run to its end, so it covers the region. The search therefore looks for a rung
// that's just short, and tops that round up: it keeps all of its points, and fills the gaps that
// open one rung lower. If that's full, it's the answer. `Search.record` says what follows each kind
// of round, and when the search ends.
//
// Every point goes through a round, so no mistake here can break the rules that growth keeps.

import ./bracket { Bracket, rung_that_spans }
import ./grid { Grid }
import ./packing { Packing }
import ./plan { Plan }
import ./round { Round, Starts }
import ./selection { blended, densest_first, far_denser, thinned }
import ./space { Bounds, Point }
import ./stretch { Stretch, top_rung }

// The kinds of round.
type Purpose =
  // A fresh scatter, which finds out whether a rung has room.
  | probe
  // A probe that begins with the points of a full, tight round. They fit on the rest of their
  // plateau, so it needs no growth and no luck there.
  | lift
  // Begins with these points, which cover the region, and tops them up to the count.
  | finish(List<Point>)
  // A fresh scatter on the rung of a top-up that was short, with these points. A top-up can hold
  // fewer than a fresh scatter does. This may run past the count, so that it can cover the region.
  | redo(List<Point>)

// Whether a round is the answer, shows that too few points fit, or leads to another.
pub type Verdict = answer | too_few | go_on

pub type Search {
  count: Size,
  grid: Grid,
  starts: Starts,
  // Moves at a large scale cross gaps that the answer's wouldn't. With random starts off, that
  // mustn't lead to a part of the region that's cut off from the placed points.
  may_cross_gaps: Bool,
  bracket: Bracket,
  // The next round.
  rung: Size,
  purpose: Purpose,
  packing: Packing = :ordinary,
}

pub fn Search.new(plan: Plan, count: Size, take starts: Starts) -> Search {
  // One point alone sets no bound on the scale, and can't be bunched.
  is_unbounded = count == 1 and plan.placed.is_empty()
  least_spacing = starts.known.first()?.spacing else plan.min_spacing
  rung = if is_unbounded { 0 } else { rung_that_spans(plan, least_spacing) }
  Search {
    count,
    grid: Grid.new(plan.steps, Bounds { low: plan.low, high: plan.high }),
    starts,
    may_cross_gaps: plan.start_attempts > 0,
    bracket: Bracket.new(plan, count, rung),
    rung,
    purpose: if is_unbounded { :finish([]) } else { :probe },
  }
}

// Takes in the new points that the last round found, and decides what follows.
pub fn Search.record(edit self, points: [Point]) -> Verdict {
  has_count = points.size >= @count
  match (@purpose, has_count) {
    (:probe | :lift, true) => @go_up(points)
    (:probe | :lift | :redo(_), false) => {
      if @packing.should_tighten(points, @count, @grid) {
        @packing = :tight
      } else if @stretch() == Stretch {} {
        return :too_few
      } else {
        @go_down(points)
      }
    }
    (:finish(_), true) => {
      if @stretch().doublings == 0 { return :answer }

      // The points are right, but no float is as large as their scale. They fit a smaller one too.
      @rung = top_rung
      @purpose = :finish(points)
    }
    (:finish(_), false) => @purpose = :redo(points)
    (:redo(topped_up), true) => {
      if points.size < @limit() {
        // It ran to its end, so it covers the region, with points to spare.
        @purpose = :finish(thinned(points, @count))
      } else if @rung >= @bracket.lowest_open_rung() {
        // There's room that the top-up missed. The search only goes back up from a rung once, so
        // that it ends.
        @go_up(points)
      } else {
        // A dense patch has too much room for this round to end, so the answer has to rest on the
        // top-up, which covered the region.
        @purpose = :finish(blended(topped_up, densest_first(points), @count, @grid))
      }
    }
  }

  :go_on
}

// Goes to a higher rung, after a round that was full.
fn Search.go_up(edit self, take points: List<Point>) {
  if @packing is :tight { @packing = :packed }
  @try_rung(@bracket.record_full(@rung, points))
}

// Goes to a lower rung, after a round that was short. If it was only just short, it's topped up.
fn Search.go_down(edit self, take points: List<Point>) {
  if @bracket.record_short(@rung, points) is some(lower) {
    @try_rung(lower)
  } else {
    @rung -= 1
    @purpose = :finish(@bracket.short.points)
  }
}

fn Search.try_rung(edit self, rung: Size) {
  @rung = rung
  @purpose = if @packing is :packed { :lift } else { :probe }
}

// What earlier rounds reached is used as starts, so growth that dies by chance begins again.
pub fn Search.next_round(self) -> Round {
  var known = List<Point>()
  if @bracket.full is some(full) { known.extend(full.points) }
  known.extend(@starts.known)
  if @may_cross_gaps { known.extend(@bracket.short.points) }
  Round {
    limit: @limit(),
    stretch: @stretch(),
    base: @base(),
    starts: Starts { known, random: @starts.random },
    ring_width: @packing.ring_width,
  }
}

fn Search.stretch(self) -> Stretch { Stretch.at(@rung) }

fn Search.limit(self) -> Size {
  if @purpose is :redo(topped_up) { max(2 * (topped_up.size + 1), @count) } else { @count }
}

fn Search.base(self) -> List<Point> {
  match @purpose {
    :probe | :redo(_) => @dense_points()
    :lift => (@bracket.full else panic("a lift comes after a full round")).points
    :finish(base) => base
  }
}

// Even a fresh round puts down what's known of dense patches before it grows. Sparse points would
// otherwise shut out more or less of a patch by luck, and the count would leap from round to round.
fn Search.dense_points(self) -> List<Point> {
  dense_starts = far_denser(@starts.known, @starts.known, 0)
  full = @bracket.full else return dense_starts
  far_denser(full.points, @bracket.short.points, @bracket.short.rung - full.rung) + dense_starts
}
