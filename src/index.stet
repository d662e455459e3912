// Finds the points that are too close to a position, without looking at them all.
//
// This is a k-d tree and not Bridson's grid, whose memory grows with the volume of the box, and
// whose searches visit 3^dimensions cells or more. A leaf is cut through the middle of its cell,
// and not at its median, so the tree stays shallow although points arrive in order of distance.

import ./space { Bounds, Point }

const leaf_capacity = 16

// A cell that's more spacings wide than this has its exponent halved, and not its width. A box of
// 1e300 would otherwise take a thousand cuts on each axis.
const vast_width = 1e7

// A point's id is its place in `points`.
pub type Index { pub readonly points: List<Point>, root: Node }

type Node = leaf(Leaf) | fork(Fork)

// The cell only says where to cut. A point that lies outside it is still found.
type Leaf { ids: List<Size>, cell: Bounds }

// Points whose coordinate on the axis is less than `at` are below, and the rest are above.
type Fork { axis: Size, at: F64, below: Branch, above: Branch }

// No point in the node has a spacing of more than `reach`. So a search only has to look far where
// the points are sparse.
type Branch { reach: F64, node: Box<Node> }

pub fn Index.new(take bounds: Bounds) -> Index {
  Index { points: [], root: :leaf(Leaf { ids: [], cell: bounds }) }
}

// Adds a point, whether or not others crowd it.
pub fn Index.add(edit self, take point: Point) {
  @points.push(point)
  @root.insert(@points, @points.size - 1)
}

// Returns the id of a point that's too close to this position, if there is one.
pub fn Index.find_crowding(self, position: [F64], spacing: F64) -> Size? {
  @root.find_crowding(@points, position, spacing)
}

pub fn Index.into_points(take self) -> List<Point> { take @points }

fn Node.find_crowding(self, points: [Point], position: [F64], spacing: F64) -> Size? {
  match self {
    :leaf(leaf) => {
      for id in leaf.ids {
        if points[id].crowds(position, spacing) { return id }
      }

      none
    }
    :fork(fork) => {
      x = position[fork.axis]
      near = if x < fork.at { fork.below } else { fork.above }
      far = if x < fork.at { fork.above } else { fork.below }
      if near.node.find_crowding(points, position, spacing) is some(id) { return id }
      if (x - fork.at).abs() > max(far.reach, spacing) { return none }
      far.node.find_crowding(points, position, spacing)
    }
  }
}

fn Node.insert(edit self, points: [Point], id: Size) {
  point = points[id]
  match edit self {
    :leaf(leaf) => {
      leaf.ids.push(id)
      if leaf.choose_cut(point) is some((axis, at)) { self = :fork(leaf.cut(points, axis, at)) }
    }
    :fork(fork) => {
      edit branch = if point.position[fork.axis] < fork.at { fork.below } else { fork.above }
      branch.reach = max(branch.reach, point.spacing)
      branch.node.insert(points, id)
    }
  }
}

// Returns the axis and the coordinate to cut at, if the leaf has outgrown its capacity.
fn Leaf.choose_cut(self, newest: Point) -> (Size, F64)? {
  if @ids.size <= leaf_capacity { return none }

  // Pre-placed points may be in a heap, which no number of cuts would part.
  axis = @cell.widest_axis()
  if @cell.width(axis) < newest.spacing / 2.0 { return none }
  (low, high) = (@cell.low[axis], @cell.high[axis])
  is_vast = high - low > vast_width * newest.spacing
  middle = if is_vast { middle_float(low, high) } else { low / 2.0 + high / 2.0 }
  if low < middle < high { (axis, middle) } else { none }
}

// Returns the float that has as many others between it and `low` as between it and `high`.
fn middle_float(low: F64, high: F64) -> F64 {
  F64.from_ordered_bits(low.ordered_bits() / 2 + high.ordered_bits() / 2)
}

fn Leaf.cut(self, points: [Point], axis: Size, at: F64) -> Fork {
  var below = Leaf { ids: [], cell: @cell }, above = Leaf { ids: [], cell: @cell }
  below.cell.high[axis] = at
  above.cell.low[axis] = at
  for id in @ids {
    if points[id].position[axis] < at { below.ids.push(id) } else { above.ids.push(id) }
  }

  Fork { axis, at, below: Branch.of(below, points), above: Branch.of(above, points) }
}

fn Branch.of(take leaf: Leaf, points: [Point]) -> Branch {
  var reach = 0.0
  for id in leaf.ids { reach = max(reach, points[id].spacing) }
  Branch { reach, node: Box.of(:leaf(leaf)) }
}
