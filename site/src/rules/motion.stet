// How far the house has come, and how fast it's going. Only forces can change either.
import ./bearing { house_kg }

pub const ticks_per_second = 60

// All in newtons. Forward is toward the house's new home. Resistance has no direction of its own,
// since it works against any motion.
pub data Forces { pull: Size = 0, slope: Int = 0, current: Int = 0, resistance: Size = 0 }

// `momentum` is the sum of the net force over all ticks, and `travel` is the sum of that. In these
// units Newton's law needs no division, so no rounding can make the house creep.
pub type Motion { pub readonly momentum: Int, pub readonly travel: Int }

pub fn Motion.new() -> Motion {
  claim result.momentum == 0 and result.travel == 0

  Motion { momentum: 0, travel: 0 }
}

pub fn Motion.tick(edit self, forces: Forces) {
  spec drive = forces.pull + forces.slope + forces.current

  // The house never jumps.
  claim @travel == old @travel + @momentum

  // It gains no more speed, in either direction, than pulling, slope and current give it.
  claim @momentum <= max(old @momentum + drive, 0) and @momentum >= min(old @momentum + drive, 0)

  // From rest, it starts exactly when they overcome the resistance.
  claim if old @momentum == 0 {
    (@momentum > 0) == (drive > forces.resistance)
      and (@momentum < 0) == (-drive > forces.resistance)
  }

  // Without them it slows by the whole resistance, until it stops.
  claim if drive == 0 {
    @momentum.abs() == max((old @momentum).abs() - forces.resistance, 0)
  }

  driven = @momentum + forces.pull + forces.slope + forces.current
  @momentum = driven - driven.clamp(-forces.resistance, forces.resistance)
  @travel += @momentum
}

pub fn Motion.millimeters_per_second(self) -> Int {
  @momentum * 1000 / (house_kg * ticks_per_second)
}

pub fn Motion.meters_per_second(self) -> F32 { F32(@momentum) / F32(house_kg * ticks_per_second) }

pub fn Motion.meters(self) -> F32 {
  F32(F64(@travel) / F64(house_kg * ticks_per_second * ticks_per_second))
}
