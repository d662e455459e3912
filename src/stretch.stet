// The factors that every spacing can be stretched by. They form a ladder, whose rungs are about
// 3.5% apart. Rung 0 is a factor of 1.

pub const rungs_per_doubling = 20

// The highest rung whose factor is a finite float.
pub const top_rung = 1024 * rungs_per_doubling - 1

pub type Scale = F64 where 1.0 <= it <= F64.max_value()

// The factor is the scale, doubled this many times. There are only doublings above the top rung,
// which it takes to stretch a spacing such as 1e-320 across a box.
pub data Stretch { scale: Scale = 1.0, doublings: Size = 0 }

pub fn Stretch.at(rung: Size) -> Stretch {
  doublings = max(rung - top_rung, 0).ceil_div(rungs_per_doubling)
  exponent = F64(rung - doublings * rungs_per_doubling) / F64(rungs_per_doubling)
  Stretch { scale: exponent.exp2(), doublings }
}

// Returns the stretched spacing, which may be infinite.
pub fn Stretch.apply(self, spacing: F64) -> F64 {
  claim if spacing > 0.0 and @doublings == 0 { result >= spacing }
  claim if spacing > 0.0 and @doublings == 0 and @scale == 1.0 { result == spacing }

  if @doublings == 0 { @scale * spacing } else { (@scale * spacing).ldexp(@doublings) }
}
