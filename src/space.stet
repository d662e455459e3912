// Positions, boxes and distances, in any number of dimensions.

// A point of a scatter, and the distance that new points have to keep from it.
pub data Point { position: List<F64>, spacing: F64 }

// A box whose sides follow the axes. It includes its faces.
pub data Bounds { low: List<F64>, high: List<F64> } where low.size == high.size

pub fn Bounds.dimensions(self) -> Size { @low.size }

pub fn Bounds.width(self, axis: Size) -> F64 { @high[axis] - @low[axis] }

pub fn Bounds.widest_axis(self) -> Size {
  var widest = 0
  for axis in 1..@low.size {
    if @width(axis) > @width(widest) { widest = axis }
  }

  widest
}

// Widens the box as far as it takes to contain this position.
pub fn Bounds.enclose(edit self, position: [F64]) {
  for axis, x in position {
    @low[axis] = min(@low[axis], x)
    @high[axis] = max(@high[axis], x)
  }
}

pub fn Bounds.contains(self, position: [F64]) -> Bool {
  require position.size == @low.size

  claim result == is_in_box(position, @low, @high)

  for axis, x in position {
    if not @low[axis] <= x <= @high[axis] { return false }
  }

  true
}

// Turns a heading away from the axes on which the box is thin for this spacing. Otherwise nearly
// every move in a thin box would leave it, and every move in a flat one.
pub fn Bounds.flatten(self, edit heading: [F64], spacing: F64) {
  for axis, edit x in heading {
    if @room(axis) < spacing { x *= @room(axis) / spacing }
  }
}

// Where a point's moves start, and how far that is from the point, in its spacings.
pub data Origin { position: List<F64>, head_start: F64 }

// A point's moves start at its position, unless it's within a move of the box, and outside it on a
// thin axis. Flattened moves would never reach the box, so they start from its nearest point.
pub fn Bounds.origin_of_moves(self, point: Point) -> Origin {
  var nearest = copy point.position, head_start = 0.0, is_off_thin_axis = false
  for axis, x in point.position {
    if @spans(axis, x) { continue }
    nearest[axis] = x.clamp(@low[axis], @high[axis])
    head_start = head_start.hypot((x - nearest[axis]) / point.spacing)
    if @room(axis) < point.spacing { is_off_thin_axis = true }
  }

  if is_off_thin_axis and head_start < 2.0 { return Origin { position: nearest, head_start } }
  Origin { position: point.position, head_start: 0.0 }
}

// Returns what's left of a radius of one to two spacings, after the head start. If that's longer
// than some moves, they're all spread over the rest of the way, so that none pile up on the face.
pub fn Origin.rest_of(self, radius: F64) -> F64 {
  if @head_start <= 1.0 { radius - @head_start } else { (radius - 1.0) * (2.0 - @head_start) }
}

// The box is thin on an axis for any spacing that's larger than this.
fn Bounds.room(self, axis: Size) -> F64 { @width(axis) / 4.0 }

// Puts `position` at a distance from `origin`. It goes the opposite way on any axis where it would
// leave the box, because in many dimensions nearly every point is close to some faces.
//
// In a long, thin box it wraps around on an axis where neither way fits, which makes the move a
// little shorter. With many such axes, too few moves would otherwise be left to carry growth along.
pub fn Bounds.move(self, edit position: [F64], origin: [F64], heading: [F64], distance: F64) {
  var is_inside = true
  for axis, edit x in position {
    offset = heading[axis] * distance
    x = origin[axis] + offset
    if not @spans(axis, x) {
      x = origin[axis] - offset
      is_inside = is_inside and @spans(axis, x)
    }
  }

  if is_inside or @width(@widest_axis()) < 2.0 * distance { return }
  for axis, edit x in position {
    // Wrapping would bring an origin that's outside the box in from any distance.
    if @spans(axis, origin[axis]) and not @spans(axis, x) {
      x = @low[axis] + (x - @low[axis]).floor_mod(@width(axis))
    }
  }
}

pub fn Bounds.spans(self, axis: Size, x: F64) -> Bool { @low[axis] <= x <= @high[axis] }

// Whether the position is within the larger of the two spacings, taking floats as they are. This
// knows nothing of steps, so ask crowding.stet whether a position is too close to get a point.
pub fn Point.is_within_spacing(self, position: [F64], spacing: F64) -> Bool {
  require position.size == @position.size

  is_within(@position, position, max(@spacing, spacing))
}

// Whether two positions are no more than `distance` apart. Where rounding leaves that in doubt the
// answer is true, so false means that they really are farther apart.
pub fn is_within(a: [F64], b: [F64], distance: F64) -> Bool {
  require a.size == b.size

  claim result or is_farther(a, b, distance)
  claim if result {
    every axis in 0..a.size { (a[axis] - b[axis]).abs() <= distance }
  }

  var sum = 0.0
  for axis in 0..a.size {
    invariant identical(sum, squared_distance(a, b, distance, axis))

    gap = (a[axis] - b[axis]).abs()
    if not gap <= distance { return false }

    // Dividing first keeps the square from overflowing or vanishing, whatever the units are.
    share = gap / distance
    sum += share * share
  }

  // The margin is several times what rounding can add to the sum.
  sum <= 1.0 + F64(a.size + 4) * 4.0 * F64.epsilon()
}

pub spec fn is_in_box(position: [F64], low: [F64], high: [F64]) -> Bool {
  position.size == low.size == high.size
    and every axis, x in position { low[axis] <= x <= high[axis] }
}

// Whether two positions are more than `distance` apart, on one axis alone or by Pythagoras's rule.
pub spec fn is_farther(a: [F64], b: [F64], distance: F64) -> Bool {
  if a.size != b.size { return false }
  if not (every axis in 0..a.size { (a[axis] - b[axis]).abs() <= distance }) { return true }
  not squared_distance(a, b, distance, a.size) <= 1.0
}

// The square of the distance over the first few axes, measured in `unit`s.
spec fn squared_distance(a: [F64], b: [F64], unit: F64, axes: Int) -> F64 {
  if axes <= 0 or axes > a.size or axes > b.size { return 0.0 }
  side = (a[axes - 1] - b[axes - 1]).abs() / unit
  squared_distance(a, b, unit, axes - 1) + side * side
}
