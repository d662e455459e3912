test "thinning takes from dense and sparse alike" {
  points = List.filled_by(120, i => Point {
    position: [F64(i)],
    spacing: if i % 6 == 5 { 2.0 } else { 1.0 },
  })

  kept = thinned(points, 90)
  expect Set.of(kept.map(point => point.position[0].bits())).size == 90
  expect kept.count(point => point.spacing == 2.0) == 15
}

test "thinning spares a few sparse points among many dense ones" {
  points = List.filled_by(each(50..=60), i => Point {
    position: [],
    spacing: if i < 5 { 9.0 } else { 1.0 },
  })

  expect thinned(points, 50).count(point => point.spacing == 9.0) == 5
}

test "a round that was cut off displaces only the points that it crowds, and stops at the count" {
  grid = Grid.new([], space.Bounds { low: [0.0], high: [100.0] })
  covering = List.filled_by(7, i => Point { position: [15.0 * F64(i)], spacing: 10.0 })
  bunch = List.filled_by(16, i => Point { position: [36.0 + 0.1 * F64(i)], spacing: 0.01 })
  points = blended(covering, bunch, 10, grid)
  expect points == bunch[..5] + covering[..2] + covering[4..]
}
