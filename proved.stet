// The claims of a function that takes functions are proved for those that something passes it. This
// passes any that a program could store, which may fail. The package's users can't import it.

import ./poisson { Plan, Point, Problem, Scaled, scatter, scatter_exactly }
import ./src/grid { is_on_steps }
import ./src/space { is_in_box }

pub data Stop { reason: Int }

pub data Caller {
  is_inside: fn([F64]) -> Bool fails Stop,
  spacing_at: fn([F64]) -> F64 fails Stop,
  draw: fn(edit List<Int>) -> F64 fails Stop,
}

pub fn scatter_for(caller: Caller, plan: Plan, edit state: List<Int>) -> List<Point> {
  // The region is only asked about rounded positions in the box, and the spacing about the region
  // and the placed points.
  claim before ask_region(_, at) {
    is_in_box(at, plan.low, plan.high) and is_on_steps(at, plan.steps)
  }

  claim before ask_spacing(_, at) {
    (any position in plan.placed { identical(position, at) })
      or (is_in_box(at, plan.low, plan.high) and caller.is_inside(at) returns true)
  }

  scatter(
    plan,
    at => ask_region(caller, at),
    at => ask_spacing(caller, at),
    () => ask_random(caller, edit state),
  )
}

// The same holds for an exact count.
pub fn scatter_exactly_for(
  caller: Caller,
  plan: Plan,
  count: Size,
  edit state: List<Int>,
) -> Scaled {
  claim before ask_region(_, at) {
    is_in_box(at, plan.low, plan.high) and is_on_steps(at, plan.steps)
  }

  claim before ask_spacing(_, at) {
    (any position in plan.placed { identical(position, at) })
      or (is_in_box(at, plan.low, plan.high) and caller.is_inside(at) returns true)
  }

  scatter_exactly(
    plan,
    count,
    at => ask_region(caller, at),
    at => ask_spacing(caller, at),
    () => ask_random(caller, edit state),
  )
}

// A random number is only blamed if it was really drawn. This has a function of its own, since it
// takes many times as long to prove beside the claims above.
pub fn blame_in_scatter(caller: Caller, plan: Plan, edit state: List<Int>) -> List<Point> {
  claim if fails Problem.bad_random_number(number) {
    last ask_random(_, _) returned drawn and identical(drawn, number)
  }

  scatter(
    plan,
    at => ask_region(caller, at),
    at => ask_spacing(caller, at),
    () => ask_random(caller, edit state),
  )
}

pub fn blame_in_scatter_exactly(
  caller: Caller,
  plan: Plan,
  count: Size,
  edit state: List<Int>,
) -> Scaled {
  claim if fails Problem.bad_random_number(number) {
    last ask_random(_, _) returned drawn and identical(drawn, number)
  }

  scatter_exactly(
    plan,
    count,
    at => ask_region(caller, at),
    at => ask_spacing(caller, at),
    () => ask_random(caller, edit state),
  )
}

// A claim can only name the calls of a function that has a name.
fn ask_region(caller: Caller, at: [F64]) -> Bool { caller.is_inside(at) }

fn ask_spacing(caller: Caller, at: [F64]) -> F64 { caller.spacing_at(at) }

fn ask_random(caller: Caller, edit state: List<Int>) -> F64 { caller.draw(edit state) }
