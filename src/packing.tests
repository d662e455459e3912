// Of a short round that found 30 points, which are 2 apart on a line.
fn tightens(packing: Packing, spacing: F64, count: Size, step: F64 = 1.0) -> Bool {
  points = List.filled_by(30, i => Point { position: [2.0 * F64(i)], spacing })
  packing.should_tighten(points, count, Grid.new([step], space.Bounds { low: [0.0], high: [99.0] }))
}

test "only an ordinary round that found three quarters of the count is run again tightly" {
  expect tightens(:ordinary, 1.5, 40) and not tightens(:ordinary, 1.5, 41)
  expect not tightens(each(:tight, :packed), 1.5, 40)
}

test "a plateau needs coarse steps, and points that would fit two rungs higher" {
  expect tightens(:ordinary, 1.86, 40) and not tightens(:ordinary, 1.87, 40)
  expect not tightens(:ordinary, 1.5, 40, step: each(0.0, 0.0625, 2.0))
}
