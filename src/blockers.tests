test "each point covers the ball of its own spacing" {
  var blockers = Blockers.new()
  expect not blockers.cover([0.0, 0.0])
  blockers.add(Point { position: [0.0, 0.0], spacing: 1.0 })
  blockers.add(Point { position: [10.0, 20.0], spacing: 5.0 })
  expect blockers.cover([0.7, 0.7]) and not blockers.cover([0.8, 0.8])
  expect blockers.cover([13.0, 23.9]) and not blockers.cover([13.0, 24.1])
}

test "once there's no room, the first points are kept and later ones are left out" {
  var blockers = Blockers.new()
  for x in 0..1000 {
    blockers.add(Point { position: [F64(x), 0.0], spacing: 0.5 })
  }

  for x in 0..1000 {
    expect blockers.cover([F64(x), 0.0]) == (x < max_numbers / 3)
  }
}
