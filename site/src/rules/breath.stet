// How hard the oxen work, and what that does to their breath.
import ./motion { ticks_per_second }

// Effort is in hundredths of a percent.
const percent = 100
pub const flat_out = 100 * percent
pub type Effort = Int where 0 <= it <= flat_out

// An effort that a team could keep up all day.
const steady = 40 * percent

// Five percent of effort are worth one point of breath a second. In these units a tick's change
// needs no division, so nothing is lost to rounding.
pub const point = 5 * percent * ticks_per_second
pub const full = 100 * point
pub type Breath = Int where 0 <= it <= full

// The share of their strength that the helpers are giving. Both are in newtons.
pub fn effort(pull: Size, strength: Size) -> Effort {
  require pull <= strength
  claim if pull == 0 { result == 0 }
  claim if pull > 0 { result * strength <= pull * 10_000 < (result + 1) * strength }

  if pull == 0 { 0 } else { pull * flat_out / strength }
}

pub fn after_tick(before: Breath, given: Effort) -> Breath {
  // At this rate, a second changes it by one point for each five percent of effort from 40.
  claim if 0 < result < full { (result - before) * 60 * 500 == (4000 - given) * point }

  // It never comes back faster than 8 a second, or goes faster than 12.
  claim -12 * point <= (result - before) * 60 <= 8 * point

  // Rest always does its whole good, and only hard work does any harm.
  claim if given == 0 { result == min(before + 8 * point / 60, full) }
  claim if given <= 4000 { result >= before } else { result < before or result == 0 }

  (before + steady - given).clamp(0, full)
}

// From 0 to 100.
pub fn points(left: Breath) -> F32 { F32(left) / F32(point) }

// These two are for the panel, to the nearest whole number from 0 to 100.
pub fn whole_points(left: Breath) -> Int { (left + point / 2) / point }
pub fn whole_percent(given: Effort) -> Int { (given + percent / 2) / percent }
