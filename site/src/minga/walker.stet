// Anyone who goes about on foot, whether a neighbour or a team of oxen.
import shading { clamp, mix, sign }
import ../land/coast { Coast, Shore }
import ./house { tick_seconds }

// Nobody chooses to go deeper than this, in meters.
pub const wading: F32 = 0.6

// `lane` runs from 0 at the cut to 1 at the back of the strip of land, and a second file of oxen
// goes beyond that, at 2. `facing` is 1 for right and -1 for left, and is in between during a turn.
// `walked` is the distance so far, which times the legs.
pub data Walker { x: F32, lane: F32 = 0, facing: F32 = 1, speed: F32 = 0, walked: F32 = 0 }

// Takes a step toward a place, and turns to `facing` on getting there.
pub fn Walker.walk(edit self, to: F32, top_speed: F32, facing: F32) {
  @speed = mix(@speed, clamp((to - @x) * 4, -top_speed, top_speed), 0.2)
  @x += @speed * tick_seconds
  @walked += @speed.abs() * tick_seconds
  wanted = if (to - @x).abs() > 0.6 { sign(to - @x) } else { facing }
  @facing = toward(@facing, wanted, 7)
}

pub fn Walker.is_at(self, x: F32) -> Bool { (@x - x).abs() < 0.5 }

// One tick's change toward a goal, at so much a second.
pub fn toward(value: F32, goal: F32, rate: F32) -> F32 {
  clamp(goal, value - rate * tick_seconds, value + rate * tick_seconds)
}

// How far down one shore it's dry, where the water begins, and how far it's shallow enough to wade.
pub data Reach { shore: Shore, dry_to: F32, waters_edge: F32, shallow_to: F32 }

pub fn Reach.new(land: Coast, shore: Shore, level: F32) -> Reach {
  Reach {
    shore,
    dry_to: land.contour(shore, level + 0.15),
    waters_edge: land.contour(shore, level),
    shallow_to: land.contour(shore, level - wading),
  }
}

// The direction of the channel.
pub fn Reach.seaward(self) -> F32 {
  if @shore == :near { 1 } else { -1 }
}

// The nearest place to x that's at least this far up from where any tide can reach.
pub fn Reach.above_the_tide(self, x: F32, inland: F32) -> F32 {
  @short_of((if @shore == :near { 69 } else { 176 }) - inland * @seaward(), x)
}

fn Reach.short_of(self, limit: F32, x: F32) -> F32 {
  if @shore == :near { min(x, limit) } else { max(x, limit) }
}

// The nearest place to x that can be waded to.
pub fn Reach.shallow(self, x: F32) -> F32 { @short_of(@shallow_to, x) }

// The nearest place to x that's at least this far up from the water.
pub fn Reach.ashore(self, x: F32, inland: F32) -> F32 {
  @short_of(@dry_to - inland * @seaward(), x)
}
