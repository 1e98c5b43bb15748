// The tide, the swell and the current in the channel.
import shading { clamp, mix, sin }

pub const low_water: F32 = -1.3
pub const high_water: F32 = 1.3

// In meters a second. Six hours of tide pass in half a minute.
const fastest_tide: F32 = 0.085

// `flow` is the current, in meters a second, and `swell` is the height of the waves.
pub data Sea { level: F32 = low_water, flow: F32 = 0, swell: F32 = 0.04, time: F32 = 0 }

// The flood sets toward the near shore and the ebb away from it, on top of a slight steady drift.
pub fn Sea.step(edit self, seconds: F32, goal: F32, rain: F32) {
  rise = clamp(goal - @level, -fastest_tide, fastest_tide)
  @level += rise * seconds
  @flow = mix(@flow, 0.1 - rise * 2.5, seconds * 0.5)
  @swell = mix(@swell, 0.035 + rain * 0.075, seconds * 0.3)
}

pub fn Sea.surface(self, x: F32) -> F32 {
  waves = sin(x * 0.5 + @time * 1.3)
    + sin(x * 1.3 - @time * 1.9) * 0.5
    + sin(x * 2.9 + @time * 2.8) * 0.22
  @level + waves * @swell
}
