import random

fn cube(dimensions: Size, side: F64) -> Bounds {
  Bounds { low: List.filled(dimensions, 0.0), high: List.filled(dimensions, side) }
}

fn Node.depth(self) -> Int {
  match self {
    :leaf(_) => 0
    :fork(fork) => 1 + max(fork.below.node.depth(), fork.above.node.depth())
  }
}

// Coordinates are multiples of a half, so many lie on a cut or exactly a spacing apart. Some are
// outside the box, and a few spacings are much larger than the rest.
fn random_point(edit rng: random.Rng, dimensions: Size) -> Point {
  position = List.filled_by(dimensions, _ => F64(rng.between(-8, 136)) / 2.0)
  Point { position, spacing: if rng.chance(0.02) { 12.0 } else { F64(rng.between(1, 4)) / 2.0 } }
}

test "a search agrees with a look at every point" (seed: u32) {
  var rng = random.new(seed)
  dimensions = rng.between(1, 4)
  var index = Index.new(cube(dimensions, 64.0))
  for _ in 0..200 {
    point = random_point(edit rng, dimensions)
    match index.find_within_spacing(point.position, point.spacing) {
      some(id) => expect index.points[id].is_within_spacing(point.position, point.spacing)
      none =>
        expect not index.points.any(other => other.is_within_spacing(point.position, point.spacing))
    }

    index.add(point)
  }
}

test "points that arrive in order make a shallow tree" {
  var index = Index.new(cube(1, 4096.0))
  for x in 0..4096 { index.add(Point { position: [F64(x)], spacing: 1.0 }) }
  expect index.root.depth() == 8
}

test "a vast box makes a shallow tree" {
  var index = Index.new(Bounds { low: [F64.min_value()], high: [F64.max_value()] })
  for x in -500..500 { index.add(Point { position: [F64(x)], spacing: 1.0 }) }
  expect index.root.depth() < 40
  for x in -500..500 { expect index.find_within_spacing([F64(x)], 0.1) is not none }
}

test "a heap of points isn't cut for ever" {
  var index = Index.new(cube(2, 64.0))
  x = each(5.0, -100.0)
  for _ in 0..500 { index.add(Point { position: [x, x], spacing: 1.0 }) }
  expect index.root.depth() <= 16
  expect index.find_within_spacing([x, x + 0.5], 0.1) is not none
}

// Returns the largest spacing in the node, and expects each branch's reach to be just its own.
fn Node.expect_tight_reaches(self, points: [Point]) -> F64 {
  match self {
    :leaf(leaf) => leaf.ids.map(id => points[id].spacing).max() else 0.0
    :fork(fork) => {
      expect fork.below.reach == fork.below.node.expect_tight_reaches(points)
      expect fork.above.reach == fork.above.node.expect_tight_reaches(points)
      max(fork.below.reach, fork.above.reach)
    }
  }
}

test "a branch's reach is no more than its largest spacing" (seed: u32) {
  var rng = random.new(seed)
  dimensions = rng.between(1, 4)
  var index = Index.new(cube(dimensions, 64.0))
  for _ in 0..200 { index.add(random_point(edit rng, dimensions)) }
  expect index.root is :fork(_) and index.root.expect_tight_reaches(index.points) > 0.0
}

// Has a point with a spacing of 1 in the middle of each unit cube.
fn lattice(dimensions: Size, side: Size) -> Index {
  var index = Index.new(cube(dimensions, F64(side)))
  for n in 0..side.pow(dimensions) {
    position = List.filled_by(dimensions, axis => F64(n / side.pow(axis) % side) + 0.5)
    index.add(Point { position, spacing: 1.0 })
  }

  index
}

test "a search looks only in the leaves that are within its spacing" {
  // The leaves are squares of 4 by 4.
  index = lattice(2, 64)
  expect count_looks(index, [34.0, 34.0], 1.0) == 16
  expect count_looks(index, [33.1, 34.9], 1.0) == 16
  expect count_looks(index, [32.9, 34.0], 1.0) == 32
  expect count_looks(index, [32.0, 32.0], 1.0) == 64
  expect count_looks(index, [34.0, 34.0], 2.1) == 144
}

test "a search looks at no more than the leaves around a corner, in any dimension" {
  (dimensions, side) = each((1, 1024), (2, 64), (3, 16), (4, 8))
  corner = List.filled(dimensions, F64(side) / 2.0)
  expect count_looks(lattice(dimensions, side), corner, 1.0) == leaf_capacity << dimensions
}

test "a row of points is cut up, whichever axis it follows" {
  axis = each(0..12)
  var bounds = cube(12, 1.0), position = List.filled(12, 0.5)
  bounds.high[axis] = 1024.0
  var index = Index.new(bounds)
  for x in 0..1024 {
    position[axis] = F64(x) + 0.5
    index.add(Point { position, spacing: 1.0 })
  }

  position[axis] = 512.0
  expect count_looks(index, position, 1.0) == 2 * leaf_capacity
}

test "one large spacing adds at most a leaf for each level to a search" {
  var index = lattice(2, 64)
  index.add(Point { position: [30.0, 30.0], spacing: 100.0 })
  position = each([34.0, 34.0], [2.0, 62.0], [26.0, 30.0])
  expect index.root.depth() == 8 and count_looks(index, position, 1.0) <= 9 * leaf_capacity + 1

  // From inside its own leaf, it adds none.
  expect count_looks(index, [30.0, 30.0], 1.0) == leaf_capacity + 1
}

test "where floats are coarser than the spacing on one axis, the other is still cut" {
  // Floats near 1e17 are 16 apart, so the first axis can't be cut.
  var index = Index.new(Bounds { low: [1e17, 0.0], high: [1e17 + 16.0, 1024.0] })
  for y in 0..4096 {
    index.add(Point { position: [1e17, F64(y) / 4.0], spacing: 0.2 })
  }

  expect index.root.depth() == 8 and count_looks(index, [1e17, 522.0], 0.2) == leaf_capacity
}

test "a row of points is cut up, whatever the box's other axes are" (seed: u32) {
  var rng = random.new(seed)
  dimensions = rng.between(2, 4)
  low = List.filled_by(dimensions, _ => [0.0, 1e9, 1e17, -1e19, 1e300][rng.below(5)])

  // An axis is flat, or a few floats wide, or a great many.
  floats: List<u64> = [0, 1, 2, 3, 1 << 40]
  high = low.map(x => F64.from_ordered_bits(x.ordered_bits() + floats[rng.below(5)]))
  var bounds = Bounds { low, high }, position = copy low
  axis = rng.below(dimensions)
  bounds.low[axis] = 0.0
  bounds.high[axis] = 1024.0
  var index = Index.new(bounds)
  for x in 0..1024 {
    position[axis] = F64(x) + 0.5
    index.add(Point { position, spacing: 1.0 })
  }

  // Each cut waits for one more point, and it takes six on each axis to get from 1,024 wide to 16.
  position[axis] = 512.0
  expect count_looks(index, position, 1.0) <= 2 * (leaf_capacity + 6 * dimensions)
}
