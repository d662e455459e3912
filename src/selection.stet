// Orders, filters, thins and blends the points of earlier rounds, for a later round to begin with.

import ./crowding { all_too_close }
import ./grid { Grid }
import ./index { Index }
import ./space { Point }
import ./stretch { rungs_per_doubling }

// Orders points as starts. A sparse one that came first could shut out a whole dense area.
pub fn densest_first(take points: List<Point>) -> List<Point> {
  points.sort_by(point => point.spacing)
  points
}

// Returns the points that have less than half the spacing of the sparsest of the others, allowing
// for how many rungs higher those are.
pub fn far_denser(points: [Point], others: [Point], rungs_higher: Int) -> List<Point> {
  sparsest = others.max_by(point => point.spacing) else return []
  half = sparsest.spacing / 2.0 / (F64(rungs_higher) / F64(rungs_per_doubling)).exp2()
  points.filter(point => point.spacing < half)
}

// Drops points at even intervals, so that dense and sparse keep their proportions. The sparsest are
// the last to go, since one of those may be all that covers much of the region.
pub fn thinned(take points: List<Point>, count: Size) -> List<Point> {
  sorted = densest_first(points)
  List.filled_by(count, i => sorted[sorted.size - 1 - i * sorted.size / count])
}

// Brings points that cover the region up to the count, from a fuller round on the same rung. Each
// that's brought in displaces just those that it crowds, so it stands near the ground they covered.
pub fn blended(covering: [Point], fuller: [Point], count: Size, grid: Grid) -> List<Point> {
  var index = Index.new(grid.inner), displaced = Set<Size>(), points = List<Point>()
  for point in covering { index.add(point) }
  for point in fuller {
    if points.size + covering.size - displaced.size == count { break }
    points.push(point)
    displaced.extend(all_too_close(grid, index, point.position, point.spacing))
  }

  for id, point in covering {
    if not displaced.has(id) { points.push(point) }
  }

  points
}
