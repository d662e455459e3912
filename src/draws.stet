// Turns random numbers, each at least 0 and less than 1, into choices, positions and directions.
//
// Nothing here draws again until it likes the result, so no run of numbers can make it loop.

import math { tau }
import ./space { Bounds }

// Returns a number from 0 to count - 1.
pub fn choice(count: Size, random: F64) -> Size {
  (random * F64(count)).floor().to_int(0, count - 1) else panic("a random number is less than 1")
}

// Moves `position` to anywhere in the box, with even chances.
pub fn anywhere<E>(edit position: [F64], bounds: Bounds, random: fn() -> F64 fails E) fails E {
  for axis, edit x in position { x = bounds.low[axis] + random() * bounds.width(axis) }
}

// Points `heading` in any direction, with even chances. Its length is arbitrary, and may be 0.
pub fn direction<E>(edit heading: [F64], random: fn() -> F64 fails E) fails E {
  // Independent normal coordinates favour no direction. Box and Muller's method makes two at once.
  for axis in 0..heading.size by 2 {
    angle = tau * random()
    length = (-(1.0 - random()).ln()).sqrt()
    heading[axis] = length * angle.cos()
    if axis + 1 < heading.size { heading[axis + 1] = length * angle.sin() }
  }
}

// Gives `heading` a length of 1, or returns false if it has no direction.
pub fn normalize(edit heading: [F64]) -> Bool {
  var sum = 0.0
  for x in heading { sum += x * x }
  if sum == 0.0 { return false }
  scale = 1.0 / sum.sqrt()
  for edit x in heading { x *= scale }
  true
}
