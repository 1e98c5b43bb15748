// The sledge that the house rides on, with its barrels, the logs and their chock.
import shading { Vec2, direction, mix, rgb, vec2 }
import ../land/coast { Coast }
import ../minga/house { House, half_length, log_radius }
import ../minga/rollers { Roller }
import ./shingles { floor_height }
import ./sketch { Sketch }

pub const wood = rgb(0.25, 0.13, 0.055)
pub const bark = rgb(0.085, 0.045, 0.025)
pub const sawn = rgb(0.62, 0.4, 0.19)
const alerce = rgb(0.66, 0.17, 0.04)
pub const hemp = rgb(0.78, 0.66, 0.42)

// Where the ropes are made fast to the sledge.
pub const bow_ring = vec2(half_length, 0.4)
pub const tow_ring = vec2(3.5, 1.1)

// How far a hauling rope sags, in meters.
pub fn slack(load: House) -> F32 { 0.03 + 0.3 * shading.exp(F32(-load.forces.pull) / 4000) }

pub fn sledge(edit sketch: Sketch, load: House) {
  sketch.place(load.point(Vec2.zero()), tilt: load.tilt)
  for bay in 0..4 { barrel(edit sketch, vec2(F32(bay) * 1.64 - 2.46, 0.66)) }
  for post in 0..5 {
    x = F32(post) * 1.64 - 3.28
    sketch.box(vec2(x - 0.1, 0.2), vec2(x + 0.1, floor_height), wood * 0.8)
  }

  sketch.box(vec2(-4.2, floor_height - 0.12), vec2(3.6, floor_height + 0.04), wood)
  sketch.line(vec2(-4.17, 0.4), vec2(-4.17, 3.3), 0.05, wood)
  sketch.line(vec2(-3.7, 0.14), vec2(3.7, 0.14), 0.14, wood)
  for end in [F32(-1), 1] {
    sketch.limb(vec2(3.7 * end, 0.14), vec2(half_length * end, 0.36), 0.14, 0.11, wood)
  }
}

fn barrel(edit sketch: Sketch, at: Vec2) {
  stave = rgb(0.07, 0.13, 0.2)
  sketch.line(at - vec2(0.3, 0), at + vec2(0.3, 0), 0.38, stave * 0.6)
  sketch.line(at + vec2(-0.34, 0.1), at + vec2(0.34, 0.1), 0.25, stave)
  for hoop in [F32(-0.33), 0.33] {
    sketch.line(at + vec2(hoop, -0.35), at + vec2(hoop, 0.35), 0.035, hemp * 0.5)
  }
}

// A log that lies across the way is seen from its end. Porters swing it round to carry it, and
// `swung` runs from 0 to 1 as its length comes into view.
pub fn log(edit sketch: Sketch, roller: Roller, swung: F32, tilt: F32) {
  radius = log_radius * (if roller.place == :stowed { 0.72 } else { mix(1, 0.62, swung) })
  end = vec2(swung * 1.15, 0)
  sketch.place(roller.at, tilt: tilt)
  sketch.line(-end, end, radius, bark.mix(sawn, swung * 0.7))
  sketch.dot(end, radius * 0.82, sawn)
  sketch.dot(end, radius * 0.54, sawn * 0.66)
  sketch.dot(end, radius * 0.4, sawn)
  sketch.limb(end, end + direction(roller.turn) * (radius * 0.78), 0.012, 0.035, bark)
}

pub fn lashing(edit sketch: Sketch, roller: Roller) {
  sketch.place(roller.at)
  for side in [F32(-0.1), 0.1] {
    sketch.line(vec2(side, -log_radius * 0.9), vec2(-side, log_radius + 0.26), 0.022, hemp)
  }
}

// A wedge with its thick end against the back of the log at x. Its red wood shows up on the sand.
pub fn chock(edit sketch: Sketch, land: Coast, x: F32) {
  (tip, foot) = (land.ground_at(x - 0.9), land.ground_at(x - 0.15))
  corners = [tip, tip + vec2(0, 0.07), foot + vec2(-0.1, 0.38), foot]
  sketch.place(Vec2.zero())
  for at, corner in corners { sketch.line(corner, corners[(at + 1) % 4], 0.035, bark) }
  sketch.plate(corners[0], corners[1], corners[2], corners[3], alerce)
}
