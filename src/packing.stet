// When the search for an exact count packs points more tightly than an ordinary scatter does.
//
// On coarse steps, many rungs in a row allow the same points. Whether a round on such a plateau is
// short is down to luck and to how its tries were rounded, and the rungs above it may have room. So
// after a near miss there, rounds keep their tries close to each parent, which fits more points in.

import ./grid { Grid }
import ./index { Index }
import ./space { Point }
import ./stretch { Stretch }

// Rule 9 allows for a plateau of fewer rungs than this, and the answer one rung below it.
const plateau_rungs = 2

// A spacing of this many steps or more has no plateau that's as long as that.
const fine_spacing = 16.0

// A search passes through these in order, and never goes back. It's `tight` after a near miss on a
// plateau, and `packed` once a tight round has been full.
pub table Packing | ring_width: F64 {
  ordinary        | 1.0
  tight           | 0.25
  packed          | 0.25
}

// Whether a round that was short with these new points should be run again, tightly. That's if it
// was an ordinary one and a near miss, and they'd all fit on higher rungs too.
pub fn Packing.should_tighten(self, points: [Point], count: Size, grid: Grid) -> Bool {
  self is :ordinary and 4 * points.size >= 3 * count and is_on_plateau(points, grid)
}

fn is_on_plateau(points: [Point], grid: Grid) -> Bool {
  is_coarse =
    grid.steps.any(step => points.any(point => step <= point.spacing < fine_spacing * step))
  if not is_coarse { return false }

  var index = Index.new(grid.inner)
  for point in points {
    spacing = Stretch.at(plateau_rungs).apply(point.spacing)
    if index.find_within_spacing(point.position, spacing) is not none { return false }
    index.add(Point { ..point, spacing })
  }

  true
}
