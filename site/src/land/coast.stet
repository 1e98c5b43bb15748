// The seeded coastline, in meters, with y running up from the mean level of the sea. From left to
// right it has a hill, a bog, a tidal flat, a channel, and the far shore.
import shading { Vec2, exp, noise, random, smoothstep, vec2 }

pub const length: F32 = 224

// The middle of the house at its old site, where it waits for the flood, where it waits for the
// ebb, and at its new site.
pub const old_site: F32 = 19
pub const launching_place: F32 = 84
pub const landing_place: F32 = 155
pub const new_site: F32 = 188

pub const mid_channel: F32 = 129

// Where the closing meal is cooked and served.
pub const hearth: F32 = 198.5
pub const dining_table: F32 = 204

// The pit and the table are in the middle of the strip of land. From here to there, a team and its
// drover couldn't cross the strip without walking into them.
pub const feast_from: F32 = hearth - 6
pub const feast_to: F32 = dining_table + 3.6

pub type Shore = near | far

pub data Coast {
  grain: F32,  // Where this coast reads the noise, so that its bumps and trees are its own.
  hill: F32,
  bog_at: F32,
  bog_width: F32,
  channel_depth: F32,
  far_rise: F32,
}

pub fn Coast.new(seed: u16) -> Coast {
  first = Int(seed) * 16
  Coast {
    grain: random(first) * 200,
    hill: 3.3 + random(first + 1) * 1.1,
    bog_at: 51 + random(first + 2) * 6,
    bog_width: 7 + random(first + 3) * 3,
    channel_depth: 3.2 + random(first + 4) * 0.7,
    far_rise: 3.3 + random(first + 5) * 0.7,
  }
}

const flat_level: F32 = -1
const beach_rise: F32 = 3.7

pub fn Coast.height(self, x: F32) -> F32 {
  near_land = @hill * smoothstep(51, 22, x) + beach_rise * smoothstep(86, 60, x)
  channel = @channel_depth * smoothstep(106, 128, x) * smoothstep(152, 130, x)
  far_land = @far_rise * smoothstep(155, 184, x)
  bumps = (noise(vec2(x * 0.13, @grain)) - 0.5) * 0.24
  flat_level + near_land - channel + far_land + bumps - @bog(x) * 0.22
}

pub fn Coast.ground_at(self, x: F32) -> Vec2 { vec2(x, @height(x)) }

pub fn Coast.grade(self, x: F32) -> F32 { @height(x + 0.5) - @height(x - 0.5) }

// How boggy and how sandy the ground is, each from 0 to 1. The rest is turf.
pub fn Coast.bog(self, x: F32) -> F32 { exp(-((x - @bog_at) / @bog_width).powi(4)) }

pub fn sandiness(x: F32) -> F32 { smoothstep(66, 72, x) * smoothstep(178, 172, x) }

// How readily the ground gives way, from 0 to 1. Rain turns turf to mud, but drains through sand.
pub fn Coast.softness(self, x: F32, wetness: F32) -> F32 {
  earth = 0.04 + wetness * 0.36 + @bog(x) * (0.25 + wetness * 0.35)
  shading.mix(earth, 0.16, sandiness(x))
}

// Where a shore passes this height on its way down to the channel.
pub fn Coast.contour(self, shore: Shore, level: F32) -> F32 {
  var high: F32 = if shore == :near { 0 } else { length }, low = mid_channel
  for _ in 0..14 {
    middle = (high + low) / 2
    if @height(middle) > level { high = middle } else { low = middle }
  }

  high
}
