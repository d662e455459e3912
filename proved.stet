// The claims of a function that takes functions are proved for those that something passes it. This
// passes any that a program could store. The package's users can't import it.

import ./poisson { Plan, Point, scatter }

pub data Caller {
  is_inside: fn([F64]) -> Bool,
  spacing_at: fn([F64]) -> F64,
  draw: fn(edit List<Int>) -> F64,
}

pub fn scatter_for(caller: Caller, plan: Plan, edit state: List<Int>) -> List<Point> {
  scatter(
    plan,
    at => caller.is_inside(at),
    at => caller.spacing_at(at),
    () => caller.draw(edit state),
  )
}
