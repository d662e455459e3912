// Measures how far growth gets along a narrow passage, for the table in README.md. It takes a few
// minutes.

import math
import poisson { Plan }
import random

const length = 500.0

// How far along the box's main diagonal a position is.
fn along(at: [F64]) -> F64 { math.sum(at) / F64(at.size).sqrt() }

// The passage is round, and follows the diagonal.
fn is_in_passage(at: [F64], width: F64) -> Bool {
  gone = along(at)
  gone >= 0.0 and math.dot(at, at) - gone * gone <= width * width / 4.0
}

// Grows from one end of the passage, and returns how far it got.
fn run(dimensions: Size, width: F64, attempts: Size, seed: Int) -> F64 {
  var rng = random.new(seed)
  plan = Plan {
    low: List.filled(dimensions, -20.0),
    high: List.filled(dimensions, length / F64(dimensions).sqrt() + 20.0),
    min_spacing: 1.0,
    max_spacing: 1.0,
    placed: [List.filled(dimensions, 0.0)],
    attempts,
    start_attempts: 0,
  }

  points = poisson.scatter(plan, at => is_in_passage(at, width), _ => 1.0, () => rng.float())

  min(points.map(point => along(point.position)).max() else 0.0, length)
}

// Goes on until growth has stopped 200 times, or has gone far enough.
fn report(dimensions: Size, width: F64, attempts: Size, enough: F64) {
  var total = 0.0, stops = 0, seed = 0
  while total < enough and stops < 200 {
    seed += 1
    reached = run(dimensions, width, attempts, seed)
    total += reached
    if reached < length { stops += 1 }
  }

  Console.print(
    "{dimensions} dimensions, {width} wide, {attempts} attempts: "
      + "{stops} stops in {total.to_fixed(0)} spacings"
  )
}

fn main() {
  for (dimensions, enough) in [(2, 3e6), (3, 1e6), (4, 2e5), (6, 3e4)] {
    for width in [1.0, 1.5, 2.0, 3.0] { report(dimensions, width, 30, enough) }
  }

  report(2, 1.0, 150, 3e6)
}
