// The tide, which comes and goes when the minga needs it to, unless the viewer holds it.
part of minga

// The tide runs hundreds of times too fast. So the flood waits for anyone who's wading this deep,
// and the ebb for a boat in water this shallow.
const deepest_wading: F32 = 0.9
const shallowest_boating: F32 = 0.6

fn Minga.tide_goal(self) -> F32 {
  if @settings.tide is some(level) { return level }

  match @stage {
    :launching if @is_on_the_flat() => high_water
    :crossing | :home => high_water
    else => low_water
  }
}

pub fn Minga.is_tide_turning(self) -> Bool { (@tide_goal() - @sea.level).abs() > 0.05 }
pub fn Minga.is_tide_falling(self) -> Bool { @is_tide_turning() and @tide_goal() < @sea.level }

// Where the sea will be once any ebb is over.
pub fn Minga.level_after_ebb(self) -> F32 { min(@sea.level, @tide_goal()) }

fn Minga.move_tide(edit self) {
  claim identical(self, Minga {
    ..old self,
    sea: @sea,
    near: Party { ..old @near, reach: @near.reach },
    far: Party { ..old @far, reach: @far.reach },
  })

  goal = @tide_goal()
  lowest_feet = (@near.walkers() + @far.walkers()).map(feet => @land.height(feet.x)).min() else goal
  highest_bed = @fleet.map(boat => @land.height(boat.x)).max() else goal
  ceiling = max(lowest_feet + deepest_wading, @sea.level)
  floor = min(highest_bed + shallowest_boating, @sea.level)
  @sea.time = F32(@ticks) * tick_seconds

  // It lingers while the weight is changing hands.
  seconds = if 0 < @house.water_share() < 1 { tick_seconds / 2 } else { tick_seconds }
  @sea.step(seconds, goal.clamp(floor, ceiling), @settings.rain)

  // People and oxen look ahead to where the water is going to be.
  @near.reach = Reach(@land, :near, max(goal, @sea.level))
  @far.reach = Reach(@land, :far, max(goal, @sea.level))
}
