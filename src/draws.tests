import random

const almost_one = 1.0 - F64.epsilon() / 2.0

test "the least and greatest random numbers make the first and last choices" (extra: u32) {
  count = Int(extra) + 1
  expect choice(count, 0.0) == 0 and choice(count, almost_one) == count - 1
}

test "a position is drawn across each axis's own range" {
  var position = [0.0, 0.0, 0.0]
  anywhere(edit position, Bounds { low: [-4.0, 10.0, 7.0], high: [4.0, 14.0, 7.0] }, () => 0.25)
  expect position == [-2.0, 11.0, 7.0]
}

// On a sphere in n dimensions, a coordinate's mean is 0, its square's is 1/n, and its fourth
// power's is 3/(n(n + 2)). Directions that lean toward a cube's corners get the last one wrong.
test "directions are spread evenly over the sphere" {
  dimensions = each(1, 2, 3, 4, 7)
  axis = each(0, dimensions - 1)
  n = F64(dimensions)
  var rng = random.new(1), heading = List.filled(dimensions, 0.0), means = [0.0; 5]
  for _ in 0..40_000 {
    direction(edit heading, () => rng.float())
    expect normalize(edit heading)
    for power, edit mean in means { mean += heading[axis].powi(power) / 40_000.0 }
  }

  expect means[1].abs() < 0.015
  expect (means[2] * n - 1.0).abs() < 0.02
  expect (means[4] * n * (n + 2.0) / 3.0 - 1.0).abs() < 0.03
}

test "a heading of length 0 has no direction" {
  var heading = [0.0, 0.0]
  expect not normalize(edit heading)
}
