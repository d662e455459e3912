import random

// What a line's grid makes of x, or none if it turns that down.
fn rounded(x: F64, step: F64, low: F64 = -1e300, high: F64 = 1e300) -> F64? {
  bounds = Bounds { low: [low], high: [high] }
  grid = Grid.new([step], bounds)
  var position = [x]
  grid.round(edit position)
  if bounds.contains(position) and grid.contains(position) { position[0] } else { none }
}

test "a coordinate goes to the nearest multiple, counted from zero" (seed: u32) {
  var rng = random.new(seed)
  quarters = [1, 4, 20, 28, 4000][rng.below(5)]
  multiple = F64(rng.between(-1_000_000, 1_000_000) * quarters) / 4.0
  step = F64(quarters) / 4.0
  x = multiple + step * 0.999 * (rng.float() - 0.5)
  expect rounded(x, step, x - 3.3 * step, x + 3.3 * step) == multiple
}

test "a multiple of a step such as 0.1 is reached, even on a face" {
  hundredths = each(1, 5, 10, 30, 70, 110)
  step = F64(hundredths) / 100.0
  for count in -300..=300 {
    face = F64(count * hundredths) / 100.0
    expect rounded(face + 0.3 * step, step) is some(x) and x.is_near(face, 1e-13)
    expect rounded(face, step, face, face) == face
    expect rounded(face + 0.3 * step, step, face, face) == face
  }
}

test "a box's only multiple is reached if it's a face, whichever way that was rounded" {
  // 3 * 0.1 is just over 0.3, and 3 * 0.7 is just under 2.1.
  (step, face) = each((0.1, 0.3), (0.7, 2.1))
  expect rounded(face + 0.3 * step, step, face, face + 0.8 * step) is not none
  expect rounded(face - 0.3 * step, step, face - 0.8 * step, face) is not none
}

test "a face that just misses a multiple of an exact step isn't one" {
  step = each(1.0, 5.0, 0.25)
  face = (3.0 * step).nextafter(0.0)
  expect rounded(face, step, 0.0, face) == 2.0 * step
  expect rounded(face, step, face, face) is none
}

test "zero is never -0" {
  (low, high) = each((-5.0, 5.0), (-0.0, 5.0), (-5.0, -0.0), (-5.0, 0.0), (-0.0, -0.0))
  expect rounded(each(-0.04, -0.0, -5e-324, 0.04), each(1.0, 0.1), low, high)?.bits() == 0
}

test "a step of 0, or one that's too fine, leaves a coordinate as it is" {
  x = each(0.7, -123.456, 1e299)
  expect rounded(x, each(0.0, 5e-324, 1e-300, 1e-17)) == x
}

test "rounding doesn't leave the box, or bring in what's well outside it" {
  expect rounded(0.2, 1.0, 0.1, 2.9) == 1.0 and rounded(2.8, 1.0, 0.1, 2.9) == 2.0
  expect rounded(1.7e308, 1e308, 0.0, F64.max_value()) == 1e308
  expect rounded(each(-0.6, 3.6, F64.infinity(), F64.nan()), 1.0, 0.0, 3.0) is none
}

test "a box with no multiple has no position" {
  expect rounded(each(0.0, 0.2, 0.5, 0.8, 1.0), 1.0, 0.2, 0.8) is none
}
