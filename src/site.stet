// Where a new point could stand, before any other point is looked at. Growth and the search for
// starts both draw and admit positions here.

import ./draws
import ./grid { Grid }
import ./plan { Plan, Problem, check_random }

// Moves `position` to anywhere in the box, and rounds it to the steps.
pub fn draw_start<E>(edit position: [F64], grid: Grid, random: fn() -> F64 fails E)
    fails Problem | E {
  draws.anywhere(edit position, grid.bounds, () => check_random(random()))
  grid.round(edit position)
}

// Returns the caller's spacing at a position that's in the box, on the steps and in the region, and
// none at any other.
pub fn admit<E>(
  position: [F64],
  plan: Plan,
  grid: Grid,
  is_inside: fn([F64]) -> Bool fails E,
  spacing_at: fn([F64]) -> F64 fails E,
) -> F64? fails Problem | E {
  if not (grid.bounds.contains(position) and grid.contains(position) and is_inside(position)) {
    return none
  }

  plan.check_spacing(position, spacing_at(position))
}
