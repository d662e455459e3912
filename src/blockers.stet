// The few points that are known to be in the way around one parent. Most tries land near one of
// them, and so cost neither a search of the index nor a call of the caller's functions.
//
// This only ever turns a try down, so its rounding can't let points crowd.

import ./space { Point }

const max_numbers = 512

// Each point is a row: the inverse of its spacing, and then its coordinates.
pub type Blockers { rows: List<F64> }
  // Every try reads all of the rows, and its cost mustn't grow with the scatter.
  claim @rows.size <= max_numbers

pub fn Blockers.new() -> Blockers { Blockers { rows: [] } }

// Leaves the point out if there's no room, since the index still finds it. A parent with a large
// spacing can have any number of children in a dense area.
pub fn Blockers.add(edit self, point: Point) {
  if @rows.size + 1 + point.position.size > max_numbers { return }
  @rows.push(1.0 / point.spacing)
  @rows.extend(point.position)
}

// Whether the position is within the spacing of any of the points.
pub fn Blockers.cover(self, position: [F64]) -> Bool {
  for row in @rows.chunks(position.size + 1) {
    var sum = 0.0
    for axis, x in position {
      share = (x - row[axis + 1]) * row[0]
      sum += share * share
    }

    if sum < 1.0 { return true }
  }

  false
}
