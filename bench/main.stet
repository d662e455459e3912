// Times the package on large scatters of several shapes.

import poisson { Plan }
import random

fn cube(dimensions: Size, side: F64, max_spacing: F64 = 1.0) -> Plan {
  Plan {
    low: List.filled(dimensions, 0.0),
    high: List.filled(dimensions, side),
    min_spacing: 1.0,
    max_spacing,
  }
}

fn time(name: Str, plan: Plan, is_inside: fn([F64]) -> Bool, spacing_at: fn([F64]) -> F64) {
  var rng = random.new(1)
  start = Clock.monotonic()
  count = poisson.scatter(plan, is_inside, spacing_at, () => rng.float()).size
  micros = F64((Clock.monotonic() - start).micros())
  Console.print(
    "{name.pad_end(24)} {count.with_commas().pad_start(9)} points, "
      + "{(micros / F64(count)).to_fixed(1)} us each"
  )
}

fn time_full_box(name: Str, plan: Plan) { time(name, plan, _ => true, _ => 1.0) }

fn main() {
  time_full_box("line", cube(1, 1e6))
  time_full_box("small square", cube(2, 120.0))
  time_full_box("square", cube(2, 380.0))
  time_full_box("large square", cube(2, 1200.0))
  time_full_box("cube", cube(3, 55.0))
  time_full_box("6 dimensions", cube(6, 5.0))
  time_full_box("12 dimensions", cube(12, 1.4))
  time("spacings from 1 to 100", cube(2, 4000.0, 100.0), _ => true, at => 1.0 + at[0] * 0.02475)

  heap: List<List<F64>> =
    List.filled_by(100_000, i => [50.0 + F64(i % 317) / 1e3, 50.0 + F64(i / 317) / 1e3])
  time_full_box("a heap of placed points", Plan { ..cube(2, 100.0), placed: heap })

  endless = Plan { ..cube(2, 1e300), low: [-1e300, -1e300], placed: [[0.0, 0.0]] }
  time("a disk in a vast box", endless, at => at[0].hypot(at[1]) < 200.0, _ => 1.0)
}
