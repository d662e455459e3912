// Compares whole scatters with Bridson's method as a textbook gives it, on the same random numbers.
// The model has no tree and no blockers, so this shows that those turn down no try that would fit.
//
// It covers a plane with a spacing of 1, in a square that's at least four spacings wide. A change
// to the order in which random numbers are used has to be made here too.

import math { tau }
import random
import ./helpers { cube, distance }
import /poisson { Plan, scatter }

// Two parts, with a gap between them that's too wide for a move, and a round hole in each.
fn is_land(at: [F64]) -> Bool {
  at[0].floor_mod(10.0) < 7.0 and (at[0].floor_mod(10.0) - 3.0).hypot(at[1] - 4.0) > 1.5
}

type Model { plan: Plan, rng: random.Rng, points: List<List<F64>> = [], active: List<Size> = [] }

fn Model.run(edit self) {
  for position in @plan.placed {
    if @active.all(id => distance(@points[id], position) > 0.25) { @active.push(@points.size) }
    @points.push(position)
  }

  @spread()
  for _ in 0..@plan.start_attempts {
    _ = @try_add([@rng.float() * @plan.high[0], @rng.float() * @plan.high[1]])
    @spread()
  }
}

fn Model.spread(edit self) {
  while not @active.is_empty() {
    turn = (@rng.float() * F64(@active.size)).floor().to_int_clamped()
    parent = copy @points[@active.swap_remove(turn)]
    var misses = 0
    while misses < @plan.attempts {
      angle = tau * @rng.float()
      radius = 1.0 + @rng.float()
      x = @move(parent[0], radius * angle.cos())
      y = @move(parent[1], radius * angle.sin())
      misses = if @try_add([x, y]) { 0 } else { misses + 1 }
    }
  }
}

fn Model.move(self, from: F64, offset: F64) -> F64 {
  if 0.0 <= from + offset <= @plan.high[0] { from + offset } else { from - offset }
}

fn Model.try_add(edit self, position: [F64]) -> Bool {
  if position.any(x => x < 0.0 or x > @plan.high[0]) or not is_land(position) { return false }
  if @points.any(point => distance(point, position) <= 1.0) { return false }
  @active.push(@points.size)
  @points.push(position)
  true
}

test "a scatter is the one that plain Bridson's method gives" (seed: u32) {
  var rng = random.new(seed)
  side = 4.0 + 11.0 * rng.float()

  // Some of these are outside the region or the box.
  placed =
    List.filled_by(rng.below(5), _ => List.filled_by(2, _ => (side + 2.0) * rng.float() - 1.0))
  plan = Plan { ..cube(2, side), placed, attempts: rng.below(40), start_attempts: rng.below(40) }

  var model = Model { plan, rng }
  model.run()
  points = scatter(plan, is_land, _ => 1.0, () => rng.float())
  expect points.size == model.points.size
  for id, point in points { expect distance(point.position, model.points[id]) < 1e-9 }
  expect rng.next() == model.rng.next()
}
