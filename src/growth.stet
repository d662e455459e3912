// Bridson's method: each point tries to add others around it, until it runs out of room. Coarse
// steps need a second way of growing, which is in hops.stet.
//
// A try is one attempt by a parent. It makes a move, which goes some distance along a heading. The
// try's radius is that distance in spacings, and is random. A step is only ever the plan's step,
// which positions are rounded to, and a stretch is only ever the scale of an exact count.

part hops

import ./blockers { Blockers }
import ./crowding { find_too_close, is_too_close }
import ./draws
import ./grid { Grid, is_on_steps }
import ./index { Index, is_clear_of }
import ./plan { Plan, Problem, check_random }
import ./site
import ./space { Bounds, Point, is_in_box }
import ./stretch { Stretch }

// A try may land where the spacing is so large that its own parent is in the way. It then moves out
// along its heading, since growth could otherwise never cross from a dense area to a sparse one.
// On the worst slope each move goes only one to two times as far as the last, and this many are
// enough for spacings that differ by a factor of a trillion.
const max_moves_per_try = 64

// What came of trying a position. If it was crowded, this has the id of a point that's in the way,
// and the spacing at the position. It overflows if a stretched spacing would be infinite.
pub type Outcome = added(Size) | outside | crowded(Size, F64) | overflows | full

pub type Growth {
  pub readonly plan: Plan,
  // Each point's spacing is the caller's, stretched by this.
  pub readonly stretch: Stretch,
  // Growth stops once it has this many new points.
  pub readonly limit: Size?,
  // Tries fall in a ring around their parent, which begins one spacing out and is this many wide.
  ring_width: F64,
  grid: Grid,
  pub readonly index: Index,
  // The ids of the points that haven't yet been grown from.
  active: List<Size>,
  // For each placed point, whether it's grown from.
  is_parent: List<Bool>,
  // This is false if the stretch overflows a placed point's spacing, which leaves room for nothing.
  is_finite: Bool,
}
  claim @is_finite == every point in @index.points { point.spacing.is_finite() }
  claim @is_finite or @index.points.size == @plan.placed.size
  claim @plan.makes_sense()
  claim identical(@grid.bounds.low, @plan.low) and identical(@grid.bounds.high, @plan.high)
  claim identical(@grid.steps, @plan.steps)
  claim every point in @index.points { point.position.size == @plan.low.size }

  // The placed points come first, as they were given.
  claim @plan.placed.size <= @index.points.size
  claim every id, position in @plan.placed { identical(@index.points[id].position, position) }

  claim if @limit is some(limit) { @index.points.size <= @plan.placed.size + limit }

  // Each new point is on the steps, in the box, and clear of all that came before it.
  claim every id in @plan.placed.size..@index.points.size {
    is_on_steps(@index.points[id].position, @plan.steps)
  }
  claim every id in @plan.placed.size..@index.points.size {
    is_in_box(@index.points[id].position, @plan.low, @plan.high)
  }
  claim every id in @plan.placed.size..@index.points.size {
    every earlier in 0..id {
      is_clear_of(@index.points[earlier], @index.points[id].position, @index.points[id].spacing)
    }
  }

// Begins with the plan's placed points.
pub fn Growth.new<E>(
  plan: Plan,
  spacing_at: fn([F64]) -> F64 fails E,
  limit: Size? = none,
  stretch: Stretch = Stretch {},
  ring_width: F64 = 1.0,
) -> Growth fails Problem | E {
  claim if succeeds { result.limit == limit and identical(result.stretch, stretch) }
  claim if succeeds {
    identical(result.plan, plan) and result.index.points.size == plan.placed.size
  }

  claim if succeeds {
    every point in result.index.points { has_its_spacing(point, plan, stretch, spacing_at) }
  }

  claim if fails Problem(problem) { plan.has_cause_for(problem, spacing_at) }
  claim if fails Problem(problem) { problem is not :bad_random_number(_) }

  bounds = plan.check()
  var extent = copy bounds
  for position in plan.placed { extent.enclose(position) }
  var index = Index.new(extent)
  for done, position in plan.placed {
    invariant index.points.size == done

    spacing = stretch.apply(plan.check_spacing(position, spacing_at(position)))
    index.add(Point { position, spacing })
  }

  active = worth_growing(index.points, extent)
  var is_parent = List.filled(plan.placed.size, false)
  for id in active { is_parent[id] = true }
  is_finite = index.points.all(point => point.spacing.is_finite())
  grid = Grid.new(plan.steps, bounds)
  Growth { plan, stretch, limit, ring_width, grid, index, active, is_parent, is_finite }
}

// Returns the ids of the placed points to grow from. It leaves out one that's well inside the
// spacing of a chosen one, which would reach nearly the same ground. Otherwise each point in a heap
// would search the whole heap.
fn worth_growing(placed: [Point], extent: Bounds) -> List<Size> {
  var ids: List<Size> = List.filled_by(placed.size, id => id), chosen = Index.new(extent)
  ids.sort_by(id => -placed[id].spacing)
  ids.retain(id => {
    core = Point { ..placed[id], spacing: placed[id].spacing / 4.0 }
    is_apart = chosen.find_within_spacing(core.position, core.spacing) is none
    if is_apart { chosen.add(core) }
    is_apart
  })

  ids
}

pub fn Growth.new_count(self) -> Size { @index.points.size - @plan.placed.size }

pub fn Growth.new_points(self) -> [Point] { @index.points[@plan.placed.size..] }

pub fn Growth.is_full(self) -> Bool { @limit is some(limit) and @new_count() == limit }

pub fn Growth.into_points(take self) -> List<Point> { @index.into_points() }

// Tries to add a point at a random position in the box.
pub fn Growth.try_start<E>(
  edit self,
  is_inside: fn([F64]) -> Bool fails E,
  spacing_at: fn([F64]) -> F64 fails E,
  random: fn() -> F64 fails E,
) fails Problem | E {
  claim if succeeds and (old self).agrees_with(is_inside, spacing_at) {
    @agrees_with(is_inside, spacing_at)
  }

  claim if fails Problem(problem) { (old @plan).has_cause_for(problem, spacing_at) }
  claim if succeeds { Growth.try_add.calls.size == 1 }

  var position = List.filled(@grid.bounds.dimensions(), 0.0)
  site.draw_start(edit position, @grid, random)
  _ = @try_add(position, is_inside, spacing_at)
}

// Grows from the active points, in random order, until there are none or the scatter is full.
pub fn Growth.spread<E>(
  edit self,
  is_inside: fn([F64]) -> Bool fails E,
  spacing_at: fn([F64]) -> F64 fails E,
  random: fn() -> F64 fails E,
) fails Problem | E {
  claim if succeeds and (old self).agrees_with(is_inside, spacing_at) {
    @agrees_with(is_inside, spacing_at)
  }

  claim if fails Problem(problem) { (old @plan).has_cause_for(problem, spacing_at) }

  while not @active.is_empty() and not @is_full() {
    // The proofs in proved.stet get stuck without these.
    invariant @is_finite == every point in @index.points { point.spacing.is_finite() }
    invariant every point in @index.points { point.position.size == @plan.low.size }

    id = @active.swap_remove(draws.choice(@active.size, check_random(random())))
    parent = copy @index.points[id]
    @surround(parent, is_inside, spacing_at, random)
    if @grid.has_steps { @hop_around(id, parent, is_inside, spacing_at, random) }
  }
}

// Adds points in the ring around the parent, until too many tries in a row miss.
fn Growth.surround<E>(
  edit self,
  parent: Point,
  is_inside: fn([F64]) -> Bool fails E,
  spacing_at: fn([F64]) -> F64 fails E,
  random: fn() -> F64 fails E,
) fails Problem | E {
  claim if succeeds and (old self).agrees_with(is_inside, spacing_at) {
    @agrees_with(is_inside, spacing_at)
  }

  claim if fails Problem(problem) { (old @plan).has_cause_for(problem, spacing_at) }

  // The parent gets all of its attempts, and all of them again after each point that it adds.
  claim if succeeds and not @is_full() { draws.direction.calls.size >= @plan.attempts }
  claim if succeeds and not @is_full() {
    after Growth.try_add returned :added(_) { draws.direction.calls.size >= @plan.attempts }
  }

  origin = @grid.inner.origin_of_moves(parent)
  var heading = List.filled(@grid.bounds.dimensions(), 0.0)
  var position = List.filled(@grid.bounds.dimensions(), 0.0)
  var blockers = Blockers.new(), misses = 0
  while misses < @plan.attempts and not @is_full() {
    invariant draws.direction.calls.size >= misses
    invariant after Growth.try_add returned :added(_) { draws.direction.calls.size >= misses }

    misses += 1
    draws.direction(edit heading, () => check_random(random()))
    @grid.flatten(edit heading, parent.spacing)
    if not draws.normalize(edit heading) { continue }

    // Every distance is as likely. Even chances by volume would, in many dimensions, put nearly all
    // tries at the far edge, and leave the scatter loose.
    radius = 1.0 + check_random(random()) * @ring_width
    var distance = parent.spacing * origin.rest_of(radius)
    for _ in 0..max_moves_per_try {
      @grid.inner.move(edit position, origin.position, heading, distance)
      if @grid.has_steps { @grid.round(edit position) }
      if blockers.cover(position) { break }
      match @try_add(position, is_inside, spacing_at) {
        :added(id) => {
          blockers.add(@index.points[id])
          misses = 0
          break
        }
        :crowded(_, spacing)
          if spacing * radius > distance and is_too_close(@grid, parent, position, spacing) =>
            distance = spacing * radius
        :crowded(id, _) => {
          blockers.add(@index.points[id])
          break
        }
        :outside | :overflows | :full => break
      }
    }
  }
}

// Adds a point at this position if the rules allow it.
pub fn Growth.try_add<E>(
  edit self,
  position: [F64],
  is_inside: fn([F64]) -> Bool fails E,
  spacing_at: fn([F64]) -> F64 fails E,
) -> Outcome fails Problem | E {
  claim if succeeds and (old self).agrees_with(is_inside, spacing_at) {
    @agrees_with(is_inside, spacing_at)
  }

  claim if fails Problem(problem) { (old @plan).has_cause_for(problem, spacing_at) }

  // A position is only turned down for a reason.
  claim if succeeds and result is :full { @is_full() }
  claim if succeeds and result is :outside {
    not (is_in_box(position, @plan.low, @plan.high)
      and is_on_steps(position, @plan.steps)
      and is_inside(position))
  }

  claim if succeeds and result is :crowded(id, _) {
    id < @index.points.size
      and is_too_close(@grid, @index.points[id], position, @stretch.apply(spacing_at(position)))
  }

  claim if succeeds and result is :overflows {
    not @stretch.apply(spacing_at(position)).is_finite()
      or not every point in @index.points { point.spacing.is_finite() }
  }

  claim if succeeds and result is :added(id) {
    id == (old @index).points.size
      and id < @index.points.size
      and identical(@index.points[id].position, position)
      and @active.has(id)
  }

  if @is_full() { return :full }
  given = site.admit(position, @plan, @grid, is_inside, spacing_at) else return :outside
  spacing = @stretch.apply(given)
  if not (@is_finite and spacing.is_finite()) { return :overflows }
  if find_too_close(@grid, @index, position, spacing) is some(other) {
    return :crowded(other, spacing)
  }

  id = @index.points.size
  @active.push(id)
  @index.add(Point { position, spacing })
  :added(id)
}

// Whether each point has the caller's spacing, and each new one is in the caller's region.
pub spec fn Growth.agrees_with<E>(
  self,
  is_inside: fn([F64]) -> Bool fails E,
  spacing_at: fn([F64]) -> F64 fails E,
) -> Bool {
  every id, point in @index.points {
    has_its_spacing(point, @plan, @stretch, spacing_at)
      and (id < @plan.placed.size or is_inside(point.position) returns true)
  }
}

// Whether the caller's spacing at the point is within the limits, and stretches to the point's own.
spec fn has_its_spacing<E>(
  point: Point,
  plan: Plan,
  stretch: Stretch,
  spacing_at: fn([F64]) -> F64 fails E,
) -> Bool {
  spacing_at(point.position) returns given
    and plan.min_spacing <= given <= plan.max_spacing
    and identical(point.spacing, stretch.apply(given))
}
