// Growth on coarse steps. Rounding would take most of Bridson's tries back to their parent, so a
// parent also hops along each such axis, to the next multiple that's clear of it.

part of growth

// A hop goes on past at most this many multiples that placed points take up, as rule 5 says.
const max_passed_per_hop = 64

// Whether rounding to this step spoils enough tries that growth could stop. A step of four spacings
// or more would spoil them all.
fn needs_hops(step: F64, spacing: F64) -> Bool { 4.0 * step >= spacing }

// Carries growth to the next multiples that are clear of the parent, both ways on each axis whose
// step needs that.
fn Growth.hop_around<E>(
  edit self,
  parent_id: Size,
  parent: Point,
  is_inside: fn([F64]) -> Bool fails E,
  spacing_at: fn([F64]) -> F64 fails E,
  random: fn() -> F64 fails E,
) fails Problem | E {
  claim if succeeds and (old self).agrees_with(is_inside, spacing_at) {
    @agrees_with(is_inside, spacing_at)
  }

  claim if fails Problem(problem) { (old @plan).has_cause_for(problem, spacing_at) }

  if @plan.attempts == 0 or not @grid.steps.any(step => needs_hops(step, parent.spacing)) { return }
  var from = @grid.inner.origin_of_moves(parent).position
  @grid.round(edit from)

  // A placed point may be clear of its own nearest multiples.
  if from != parent.position { _ = @try_add(from, is_inside, spacing_at) }

  // Axes and signs share a loop, since each level of loops multiplies the time of proved.stet.
  for way in 0..2 * from.size {
    (axis, sign) = (way / 2, if way % 2 == 0 { -1.0 } else { 1.0 })
    if needs_hops(@grid.steps[axis], parent.spacing) {
      hop = Hop { from, axis, sign, step: @grid.steps[axis], spacing: parent.spacing }
      @hop(parent_id, parent, hop, is_inside, spacing_at, random)
    }
  }
}

// Tries a hop until it adds a point, meets one that it stops at, or has used up its attempts.
fn Growth.hop<E>(
  edit self,
  parent_id: Size,
  parent: Point,
  hop: Hop,
  is_inside: fn([F64]) -> Bool fails E,
  spacing_at: fn([F64]) -> F64 fails E,
  random: fn() -> F64 fails E,
) fails Problem | E {
  claim if succeeds and (old self).agrees_with(is_inside, spacing_at) {
    @agrees_with(is_inside, spacing_at)
  }

  claim if fails Problem(problem) { (old @plan).has_cause_for(problem, spacing_at) }

  var position = copy hop.from, progress = Progress.new(hop)
  hop.land(edit position, hop.least_distance(), @grid)
  if not @grid.bounds.spans(hop.axis, position[hop.axis]) { return }

  // Tries and their moves share a loop, for the sake of proved.stet again.
  while progress.misses < @plan.attempts {
    stray = hop.stray(progress.misses, @plan.attempts)
    draws.near(edit position, hop.from, stray, @grid.inner, () => check_random(random()))
    hop.land(edit position, progress.distance, @grid)
    match @try_add(position, is_inside, spacing_at) {
      :crowded(_, spacing) if is_too_close(@grid, parent, position, spacing) =>
        progress.move_out(hop, spacing, () => check_random(random()))
      :crowded(id, _) => {
        if not (progress.can_pass() and goes_past(id, parent_id, @plan.placed.size, @is_parent)) {
          return
        }

        progress.pass(hop)
      }
      :outside => progress.miss(hop)
      :added(_) | :overflows | :full => return
    }
  }
}

// Whether a hop goes on past the point that's in its way. A new point will carry growth on by
// itself, but a placed one may not be grown from, or may round to another row. Placed parents do
// stop at each other, or each would cross all the rest.
//
// This takes fields, since proved.stet proves all of a Growth's claims again wherever one is
// passed.
fn goes_past(id: Size, parent_id: Size, placed_count: Size, is_parent: [Bool]) -> Bool {
  id < placed_count and (parent_id >= placed_count or not is_parent[id])
}

// The way from a parent's rounded position along one axis. The sign is 1 or -1, the step is the
// axis's, and the spacing is the parent's.
data Hop { from: [F64], axis: Size, sign: F64, step: F64, spacing: F64 }

// How far it is to the first multiple that's clear of the parent's spacing.
fn Hop.least_distance(self) -> F64 { @step * ((@spacing / @step).floor() + 1.0) }

// How far a try may stray on the other axes. The first strays a little, so that no row copies the
// last. The second goes straight, as a narrow passage may. The rest stray ever farther, in search
// of one that slants.
fn Hop.stray(self, misses: Size, attempts: Size) -> F64 {
  if misses == 0 { @spacing / 2.0 } else { 1.5 * F64(misses - 1) / F64(attempts) * @step }
}

// Puts `position` this far along the hop's axis, and rounds it.
fn Hop.land(self, edit position: [F64], distance: F64, grid: Grid) {
  position[@axis] = @from[@axis] + @sign * distance
  grid.round(edit position)
}

// How far a hop has got.
data Progress {
  // Of the try that's under way.
  distance: F64,
  radius: F64 = 1.0,
  moves: Size = 0,
  // Of the whole hop.
  misses: Size = 0,
  passed: Size = 0,
}

fn Progress.new(hop: Hop) -> Progress { Progress { distance: hop.least_distance() } }

// Goes farther out, after landing where the spacing is so large that the parent is in the way.
fn Progress.move_out<E>(edit self, hop: Hop, spacing: F64, random: fn() -> F64 fails E) fails E {
  // A try keeps one radius. Fresh ones would average out, too small for the worst slope.
  if @moves == 0 { @radius = 1.0 + random() }
  @distance = max(@distance + hop.step, spacing * @radius)
  @moves += 1
  if @moves == max_moves_per_try { @miss(hop) }
}

fn Progress.can_pass(self) -> Bool { @passed < max_passed_per_hop }

// Goes on to the next multiple.
fn Progress.pass(edit self, hop: Hop) {
  @distance += hop.step
  @passed += 1
}

// Ends this try, and begins the next.
fn Progress.miss(edit self, hop: Hop) {
  self = Progress { ..Progress.new(hop), misses: @misses + 1, passed: @passed }
}
