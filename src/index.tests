import random

fn cube(dimensions: Size, side: F64) -> Bounds {
  Bounds { low: List.filled(dimensions, 0.0), high: List.filled(dimensions, side) }
}

fn Node.depth(self) -> Int {
  match self {
    :leaf(_) => 0
    :fork(fork) => 1 + max(fork.below.node.depth(), fork.above.node.depth())
  }
}

// Coordinates are multiples of a half, so many lie on a cut or exactly a spacing apart. Some are
// outside the box, and a few spacings are much larger than the rest.
fn random_point(edit rng: random.Rng, dimensions: Size) -> Point {
  position = List.filled_by(dimensions, _ => F64(rng.between(-8, 136)) / 2.0)
  Point { position, spacing: if rng.chance(0.02) { 12.0 } else { F64(rng.between(1, 4)) / 2.0 } }
}

test "a search agrees with a look at every point" (seed: u32) {
  var rng = random.new(seed)
  dimensions = rng.between(1, 4)
  var index = Index.new(cube(dimensions, 64.0))
  for _ in 0..200 {
    point = random_point(edit rng, dimensions)
    match index.find_crowding(point.position, point.spacing) {
      some(id) => expect index.points[id].crowds(point.position, point.spacing)
      none => expect not index.points.any(other => other.crowds(point.position, point.spacing))
    }

    index.add(point)
  }
}

test "points that arrive in order make a shallow tree" {
  var index = Index.new(cube(1, 4096.0))
  for x in 0..4096 { index.add(Point { position: [F64(x)], spacing: 1.0 }) }
  expect index.root.depth() == 8
}

test "a vast box makes a shallow tree" {
  var index = Index.new(Bounds { low: [F64.min_value()], high: [F64.max_value()] })
  for x in -500..500 { index.add(Point { position: [F64(x)], spacing: 1.0 }) }
  expect index.root.depth() < 40
  for x in -500..500 { expect index.find_crowding([F64(x)], 0.1) is not none }
}

test "a heap of points isn't cut for ever" {
  var index = Index.new(cube(2, 64.0))
  x = each(5.0, -100.0)
  for _ in 0..500 { index.add(Point { position: [x, x], spacing: 1.0 }) }
  expect index.root.depth() <= 16
  expect index.find_crowding([x, x + 0.5], 0.1) is not none
}
