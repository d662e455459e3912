// Whether a position is too close to a point to get one of its own (rules 2 and 15).
//
// Ask these functions whenever the answer decides if two points can both be in a scatter:
// - `is_too_close` is for one point.
// - `find_too_close` finds any one in an index, and `all_too_close` finds them all.
//
// They're built on `Point.is_within_spacing` and the index's searches, which take floats as they
// are, and so can miss a tie on steps. Use those directly only where a tie makes no difference to
// the rules, as in choosing which placed points to grow from. `Blockers` is only a shortcut, which
// turns down some tries before they get here.

import ./grid { Grid, is_on_step, nearest_multiple }
import ./index { Index, Margin, is_clear_of }
import ./space { Point, is_within }

// The share by which rounding can move a gap. A multiple of a step such as 0.1 is off by up to an
// epsilon: half from the step, and half from the product. A gap is between two of those.
const gap_error = 2.0 * F64.epsilon()

// The index measures in floats, so to find a tie it has to look farther by all that `counted_gap`
// can take off. That's `gap_error`, and grid.stet's `on_step_tolerance` at each end, as shares of
// the coordinates. This is about four times their sum. Any more would only cost time.
const search_margin = 1e-14

// Whether a point at this position would be too close to that one, as floats or as the caller
// counts. A float can't hold 1000.1, so the gap from 1000 comes out as a little more than 0.1.
pub fn is_too_close(grid: Grid, point: Point, position: [F64], spacing: F64) -> Bool {
  claim if grid.steps.all(step => step == 0.0) {
    result == point.is_within_spacing(position, spacing)
  }

  if point.is_within_spacing(position, spacing) { return true }
  if not grid.has_steps { return false }
  gaps = List.filled_by(position.size, axis => {
    counted_gap(point.position[axis], position[axis], grid.steps[axis])
  })

  is_within(gaps, List.filled(gaps.size, 0.0), max(point.spacing, spacing))
}

// Returns the id of a point that's too close to this position, if there is one.
pub fn find_too_close(grid: Grid, index: Index, position: [F64], spacing: F64) -> Size? {
  claim if result is some(id) {
    id < index.points.size and is_too_close(grid, index.points[id], position, spacing)
  }

  claim if result is none {
    every point in index.points { is_clear_of(point, position, spacing) }
  }

  // This search stops at its first find, and settles most tries. It's also the one that's proved to
  // miss nothing.
  if index.find_within_spacing(position, spacing) is some(id) { return id }
  if not grid.has_steps { return none }
  for id in candidates(grid, index, position, spacing) {
    if is_too_close(grid, index.points[id], position, spacing) { return id }
  }

  none
}

// Returns the ids of all the points that are too close to this position.
pub fn all_too_close(grid: Grid, index: Index, position: [F64], spacing: F64) -> List<Size> {
  var ids = candidates(grid, index, position, spacing)
  ids.retain(id => is_too_close(grid, index.points[id], position, spacing))
  ids
}

// Returns the ids of the points that may be too close. Each one's coordinates are at most a spacing
// larger than the position's, so the margin is a share of the spacing and a share of the position.
fn candidates(grid: Grid, index: Index, position: [F64], spacing: F64) -> List<Size> {
  // Counting in whole steps takes off at most half of one, so the search stays small far from zero.
  // Past 10^15 steps, it can then miss a near tie with a placed point that's off the steps.
  var length = 0.0
  for axis, step in grid.steps {
    length = length.hypot(min(search_margin * position[axis].abs(), step / 2.0))
  }

  index.all_within_margin(position, spacing, Margin { factor: 1.0 + search_margin, length })
}

// The distance between two coordinates, less what rounding may have added to it.
fn counted_gap(a: F64, b: F64, step: F64) -> F64 {
  gap = (a - b).abs()
  if step == 0.0 { return gap }
  if is_on_step(a, step) and is_on_step(b, step) {
    nearest_multiple(gap, step) * (1.0 - gap_error)
  } else {
    max(gap - gap_error * max(a.abs(), b.abs()), 0.0)
  }
}
