// Finds the points that are within a spacing of a position, without looking at them all. It knows
// nothing of steps, so ask crowding.stet whether a position is too close to get a point.
//
// This is a k-d tree and not Bridson's grid, whose memory grows with the volume of the box, and
// whose searches visit 3^dimensions cells or more. A leaf is cut through the middle of its cell,
// and not at its median, so the tree stays shallow although points arrive in order of distance.

import ./space { Bounds, Point, is_within }

const leaf_capacity = 16

// A cell that's more spacings wide than this has its exponent halved, and not its width. A box of
// 1e300 would otherwise take a thousand cuts on each axis.
const vast_width = 1e7

// A point's id is its place in `points`.
pub type Index { pub readonly points: List<Point>, root: Node }
  claim every id, point in @points { @root.leads_to(id, point) }

type Node = leaf(Leaf) | fork(Fork)

// The cell only says where to cut. A point that lies outside it is still found.
type Leaf { ids: List<Size>, cell: Bounds }

// Points whose coordinate on the axis is less than `at` are below, and the rest are above.
type Fork { axis: Size, at: F64, below: Branch, above: Branch }

// No point in the node has a spacing of more than `reach`. So a search only has to look far where
// the points are sparse.
type Branch { reach: F64, node: Box<Node> }

pub fn Index.new(take bounds: Bounds) -> Index {
  claim result.points.is_empty()

  Index { points: [], root: :leaf(Leaf { ids: [], cell: bounds }) }
}

// Adds a point, whether or not others crowd it.
pub fn Index.add(edit self, take point: Point) {
  claim identical(@points, old @points + [old point])

  @points.push(point)
  @root.insert(@points, @points.size - 1)
}

// Returns the id of a point that's within its own spacing or this one of the position, if any is.
pub fn Index.find_within_spacing(self, position: [F64], spacing: F64) -> Size? {
  claim if result is some(id) {
    id < @points.size and @points[id].is_within_spacing(position, spacing)
  }

  claim if result is none {
    every point in @points { is_clear_of(point, position, spacing) }
  }

  @root.find_within_spacing(@points, position, spacing)
}

// Widens a spacing by a factor, and then by a length.
pub data Margin { factor: F64, length: F64 }

fn Margin.widen(self, spacing: F64) -> F64 { spacing * @factor + @length }

// Returns the ids of all the points that are within a spacing of this position, once that's
// widened.
pub fn Index.all_within_margin(self, position: [F64], spacing: F64, margin: Margin) -> List<Size> {
  var ids = List<Size>()
  @root.add_within_margin(@points, position, spacing, margin, edit ids)
  ids
}

pub fn Index.into_points(take self) -> List<Point> { take @points }

fn Node.find_within_spacing(self, points: [Point], position: [F64], spacing: F64) -> Size? {
  claim if result is some(id) {
    id < points.size and points[id].is_within_spacing(position, spacing)
  }

  claim if result is none {
    every id, point in points {
      if @leads_to(id, point) { is_clear_of(point, position, spacing) }
    }
  }

  match self {
    :leaf(leaf) => {
      for id in leaf.ids {
        if points[id].is_within_spacing(position, spacing) { return id }
      }

      none
    }
    :fork(fork) => {
      x = position[fork.axis]
      near = if x < fork.at { fork.below } else { fork.above }
      far = if x < fork.at { fork.above } else { fork.below }
      if near.node.find_within_spacing(points, position, spacing) is some(id) { return id }
      if (fork.at - x).abs() > max(far.reach, spacing) { return none }
      far.node.find_within_spacing(points, position, spacing)
    }
  }
}

fn Node.add_within_margin(
  self,
  points: [Point],
  position: [F64],
  spacing: F64,
  margin: Margin,
  edit ids: List<Size>,
) {
  match self {
    :leaf(leaf) => for id in leaf.ids {
      reach = margin.widen(max(points[id].spacing, spacing))
      if is_within(points[id].position, position, reach) { ids.push(id) }
    }
    :fork(fork) => {
      x = position[fork.axis]
      near = if x < fork.at { fork.below } else { fork.above }
      far = if x < fork.at { fork.above } else { fork.below }
      near.node.add_within_margin(points, position, spacing, margin, edit ids)
      if (fork.at - x).abs() > margin.widen(max(far.reach, spacing)) { return }
      far.node.add_within_margin(points, position, spacing, margin, edit ids)
    }
  }
}

fn Node.insert(edit self, points: [Point], id: Size) {
  claim id < points.size and @leads_to(id, points[id])
  claim every other, point in points {
    if (old self).leads_to(other, point) { @leads_to(other, point) }
  }

  point = points[id]
  match edit self {
    :leaf(leaf) => {
      leaf.ids.push(id)
      if leaf.choose_cut(point) is some((axis, at)) { self = :fork(leaf.cut(points, axis, at)) }
    }
    :fork(fork) => {
      edit branch = if point.position[fork.axis] < fork.at { fork.below } else { fork.above }
      branch.reach = max(branch.reach, point.spacing)
      branch.node.insert(points, id)
    }
  }
}

// Returns the axis and the coordinate to cut at, if the leaf has outgrown its capacity. The axis is
// the widest of those that can be cut.
fn Leaf.choose_cut(self, newest: Point) -> (Size, F64)? {
  if @ids.size <= leaf_capacity { return none }

  var cut: (Size, F64)? = none, widest = 0.0
  for axis in 0..@cell.dimensions() {
    if @cell.width(axis) > widest and @middle(axis, newest.spacing) is some(at) {
      cut = (axis, at)
      widest = @cell.width(axis)
    }
  }

  cut
}

// Returns where to cut the cell on an axis, unless it's too narrow or has no float in between.
fn Leaf.middle(self, axis: Size, spacing: F64) -> F64? {
  // Pre-placed points may be in a heap, which no number of cuts would part.
  if @cell.width(axis) < spacing / 2.0 { return none }
  (low, high) = (@cell.low[axis], @cell.high[axis])
  is_vast = high - low > vast_width * spacing
  middle = if is_vast { middle_float(low, high) } else { low / 2.0 + high / 2.0 }
  if low < middle < high { middle } else { none }
}

// Returns the float that has as many others between it and `low` as between it and `high`.
fn middle_float(low: F64, high: F64) -> F64 {
  F64.from_ordered_bits(low.ordered_bits() / 2 + high.ordered_bits() / 2)
}

fn Leaf.cut(self, points: [Point], axis: Size, at: F64) -> Fork {
  claim every id in @ids { id < points.size and result.leads_to(id, points[id]) }

  var below = Leaf { ids: [], cell: copy @cell }, above = Leaf { ids: [], cell: copy @cell }
  below.cell.high[axis] = at
  above.cell.low[axis] = at
  for done, id in @ids {
    invariant every sorted in @ids[..done] {
      sorted < points.size
        and axis < points[sorted].position.size
        and if points[sorted].position[axis] < at {
          below.ids.has(sorted)
        } else {
          above.ids.has(sorted)
        }
    }

    if points[id].position[axis] < at { below.ids.push(id) } else { above.ids.push(id) }
  }

  Fork { axis, at, below: Branch.of(below, points), above: Branch.of(above, points) }
}

fn Branch.of(take leaf: Leaf, points: [Point]) -> Branch {
  claim every id in (old leaf).ids { id < points.size and result.leads_to(id, points[id]) }

  var reach = 0.0
  for id in leaf.ids { reach = max(reach, points[id].spacing) }

  Branch { reach, node: Box.of(:leaf(leaf)) }
}

// Whether the way down by a point's coordinates ends at its id, within every reach that it passes.
spec fn Node.leads_to(self, id: Int, point: Point) -> Bool {
  match self {
    :leaf(leaf) => any other in leaf.ids { other == id }
    :fork(fork) => fork.leads_to(id, point)
  }
}

spec fn Fork.leads_to(self, id: Int, point: Point) -> Bool {
  if @axis >= point.position.size { return false }
  if point.position[@axis] < @at { @below.leads_to(id, point) } else { @above.leads_to(id, point) }
}

spec fn Branch.leads_to(self, id: Int, point: Point) -> Bool {
  not point.spacing > @reach and @node.leads_to(id, point)
}

pub spec fn is_clear_of(point: Point, position: [F64], spacing: F64) -> Bool {
  point.position.size != position.size or not point.is_within_spacing(position, spacing)
}
