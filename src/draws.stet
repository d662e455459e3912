// Turns random numbers, each at least 0 and less than 1, into choices, positions and directions.
//
// Nothing here draws again until it likes the result, so no run of numbers can make it loop.

import math { tau }
import ./space { Bounds }

// Returns a number from 0 to count - 1.
pub fn choice(count: Size, random: F64) -> Size {
  (random * F64(count)).floor().to_int(0, count - 1) else panic("a random number is less than 1")
}

// Moves `position` to anywhere in the box, with even chances.
pub fn anywhere<E>(edit position: [F64], bounds: Bounds, random: fn() -> F64 fails E) fails E {
  for axis, edit x in position { x = bounds.low[axis] + random() * bounds.width(axis) }
}

// Moves `position` to anywhere in the box that's within `reach` of `center` on every axis. On an
// axis where the box is out of reach, it goes to the center.
pub fn near<E>(
  edit position: [F64],
  center: [F64],
  reach: F64,
  bounds: Bounds,
  random: fn() -> F64 fails E,
) fails E {
  for axis, edit x in position {
    low = max(bounds.low[axis], center[axis] - reach)
    high = min(bounds.high[axis], center[axis] + reach)
    x = if low <= high { low + random() * (high - low) } else { center[axis] }
  }
}

// Points `heading` in any direction, with even chances. Its length is arbitrary, and may be 0.
pub fn direction<E>(edit heading: [F64], random: fn() -> F64 fails E) fails E {
  match heading.size {
    1 => heading[0] = if random() < 0.5 { -1.0 } else { 1.0 }
    2 => on_circle(edit heading, 1.0, random())
    3 => {
      // Every height on a sphere is as likely.
      height = 2.0 * random() - 1.0
      heading[2] = height
      on_circle(edit heading, (1.0 - height * height).sqrt(), random())
    }
    else => {
      // Independent normal coordinates favour no direction. This is Box and Muller's method.
      for axis in 0..heading.size by 2 {
        radius = (-(1.0 - random()).ln()).sqrt()
        on_circle(edit heading[axis..], radius, random())
      }
    }
  }
}

// Sets the first coordinate, and the second if there is one.
fn on_circle(edit coordinates: [F64], radius: F64, turns: F64) {
  coordinates[0] = radius * (tau * turns).cos()
  if coordinates.size > 1 { coordinates[1] = radius * (tau * turns).sin() }
}

// Gives `heading` a length of 1, or returns false if it has no direction.
pub fn normalize(edit heading: [F64]) -> Bool {
  var sum = 0.0
  for x in heading { sum += x * x }
  if sum == 0.0 { return false }
  scale = 1.0 / sum.sqrt()
  for edit x in heading { x *= scale }
  true
}
