// The timer and the comparison that this folder's scripts share.
//
// Each other file in test/ is a program, which `stet test --scripts` builds and runs. They check
// rules 6 and 11 by the real clock, which the ordinary tests in tests/ can't read.

import poisson { Point }

pub data Timed { points: List<Point>, seconds: F64 }

pub fn Timed.seconds_each(self) -> F64 { @seconds / F64(@points.size) }

pub fn time<E>(scatter: fn() -> List<Point> fails E) -> Timed fails E {
  start = Clock.monotonic()
  points = scatter()
  Timed { seconds: (Clock.monotonic() - start).float_seconds(), points }
}

// Whether a point takes about as long in a scatter that's a hundred times the size. It prints the
// figures too.
pub fn is_linear(name: Str, small: Timed, large: Timed) -> Bool {
  slowdown = large.seconds_each() / small.seconds_each()
  Console.print("{name}: {large.points.size} points, each {slowdown.to_fixed(1)} times as slow")

  // Quadratic time would be 100 times as slow. The limit leaves room for a busy machine.
  large.points.size > 70 * small.points.size and slowdown < 6.0
}
