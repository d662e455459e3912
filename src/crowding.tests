import random
import ./space { Bounds }

test "the search's margin covers all that counting can take off a gap" {
  expect search_margin > gap_error + 2.0 * grid.on_step_tolerance
}

test "a tie on tenths is too close, though as floats it's clear" {
  tenths = Grid.new([0.1], Bounds { low: [0.0], high: [2000.0] })
  point = Point { position: [1000.0], spacing: 0.1 }
  expect not point.is_within_spacing([1000.1], 0.1) and is_too_close(tenths, point, [1000.1], 0.1)
}

// Spacings are whole steps, so ties are common.
test "the searches agree with a look at every point, near zero or far from it" (seed: u32) {
  var rng = random.new(seed)
  step = [0.1, 0.7, 1.0][rng.below(3)]
  corner = List.filled_by(rng.between(1, 3), _ => rng.between(-9, 9) * 10.pow(rng.below(13)))
  bounds = Bounds { low: corner.map(x => F64(x) * step), high: corner.map(x => F64(x + 20) * step) }

  steps = Grid.new(corner.map(_ => step), bounds)
  var points = Index.new(bounds)
  for _ in 0..40 {
    position = corner.map(x => F64(x + rng.below(20)) * step)
    spacing = F64(rng.between(1, 5)) * step
    var ids = List<Size>()
    for id, point in points.points {
      if is_too_close(steps, point, position, spacing) { ids.push(id) }
    }

    expect all_too_close(steps, points, position, spacing).sorted() == ids
    match find_too_close(steps, points, position, spacing) {
      some(id) => expect ids.has(id)
      none => expect ids.is_empty()
    }

    points.add(Point { position, spacing })
  }
}
