test "each point covers the ball of its own spacing" {
  var blockers = Blockers.new()
  expect not blockers.cover([0.0, 0.0])
  blockers.add(Point { position: [0.0, 0.0], spacing: 1.0 })
  blockers.add(Point { position: [10.0, 20.0], spacing: 5.0 })
  expect blockers.cover([0.7, 0.7]) and not blockers.cover([0.8, 0.8])
  expect blockers.cover([13.0, 23.9]) and not blockers.cover([13.0, 24.1])
}
