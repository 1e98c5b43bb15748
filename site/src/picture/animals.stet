// How the oxen and the other animals look.
import shading { Rgb, Vec2, direction, random, rgb, saturate, sin, vec2 }
import ../minga/walker { Walker }
import ./people
import ./sketch { Sketch }
import ./timber

const coats: [Rgb; _] = [
  rgb(0.36, 0.11, 0.035), rgb(0.035, 0.03, 0.03), rgb(0.56, 0.3, 0.1), rgb(0.17, 0.07, 0.035),
]

const cream = rgb(0.85, 0.8, 0.68)
const enamel = rgb(0.03, 0.3, 0.95)
const vapor = rgb(1.15, 1.2, 1.25)
const dark = rgb(0.015, 0.012, 0.012)

const farther_ox = vec2(0.38, 0.13)

// `stoop` runs from 0 to 1 as a head goes down to the ground.
fn poll_at(stoop: F32) -> Vec2 { vec2(1.24, 1.36).mix(vec2(1.22, 0.62), stoop) }
fn face(stoop: F32) -> Vec2 { vec2(0.32, -0.28).mix(vec2(0.16, -0.42), stoop) }
pub fn muzzle_at(stoop: F32) -> Vec2 { poll_at(stoop) + face(stoop) * 1.08 }

// Where the rope is made fast to a working team.
pub fn yoke_at(stoop: F32) -> Vec2 { vec2(1.12, 1.5 - stoop * 0.6) }

// Two oxen side by side. They wear the yoke, with its flowers, only while they work. Both heads and
// the yoke go down by `stoop`, and it's mostly the nearer ox that goes on `grazing`.
pub fn team(
  edit sketch: Sketch,
  who: Int,
  feet: Walker,
  is_yoked: Bool,
  stoop: F32,
  grazing: F32,
  time: F32,
) {
  ox(edit sketch, who * 2 + 1, farther_ox, feet, max(stoop, grazing * 0.3), time)
  ox(edit sketch, who * 2, Vec2.zero(), feet, max(stoop, grazing), time)
  if not is_yoked { return }

  yoke = yoke_at(stoop)
  sketch.line(yoke - vec2(0.1, 0.04), yoke + vec2(0.42, 0.15), 0.075, timber.sawn)
  for flower in 0..6 {
    along = F32(flower) / 5
    sketch.dot(
      yoke + vec2(-0.1 - sin(along * 3) * 0.1, -0.08 - along * 0.6),
      0.068,
      people.wool(flower % 3 * 3 + flower / 3 % 2) * 1.2,
    )
  }
}

// A team's breath, in puffs that swell and fade as they rise. `weariness` runs from 0 to 1.
pub fn steam(edit sketch: Sketch, who: Int, stoop: F32, weariness: F32, time: F32) {
  for puff in 0..8 {
    age = shading.fract(time * 0.8 + F32(puff) / 8 + random(who))
    drift = vec2(age.sqrt() * 0.45, age * (0.4 + age * 0.8)) * (0.5 + weariness * 0.5)
    at = muzzle_at(stoop) + farther_ox * F32(puff % 2) + vec2(0.1, 0) + drift
    radius = (0.09 + age * 0.26) * (0.65 + weariness * 0.35)
    sketch.limb(at, at, radius, radius, vapor, alpha: weariness.sqrt() * (1 - age) * 0.8)
  }
}

// A pail is wide enough for both muzzles. This is half its width.
pub const pail_radius: F32 = 0.38

// Where the middle of its rim has to be, for a team to drink.
pub fn pail_at(stoop: F32) -> Vec2 { muzzle_at(stoop) + farther_ox / 2 + vec2(0, 0.02) }

pub fn pail(edit sketch: Sketch) {
  (rim, foot) = (vec2(pail_radius, 0), vec2(pail_radius * 0.72, -0.5))
  sketch.plate(-rim, rim, foot, foot * vec2(-1, 1), enamel)
  sketch.line(-rim, rim, 0.04, shading.white)
}

// An odd `who` is the farther ox, which is in its partner's shade.
fn ox(edit sketch: Sketch, who: Int, at: Vec2, feet: Walker, stoop: F32, time: F32) {
  shade = 1 - F32(who % 2) * 0.4
  (coat, patch) = (coats[(who / 2 + who % 2) % coats.size] * shade, cream * shade)
  (stride, pace) = (feet.walked * 4.4 + F32(who) * 1.3, saturate(feet.speed.abs() * 2))
  sketch.shadow(1)
  leg(edit sketch, at + vec2(-0.6, 0.95), stride + 3.1, pace, -1, coat * 0.6, patch * 0.6)
  leg(edit sketch, at + vec2(0.62, 0.95), stride + 1.6, pace, 1, coat * 0.6, patch * 0.6)
  leg(edit sketch, at + vec2(-0.74, 0.95), stride, pace, -1, coat, patch)
  leg(edit sketch, at + vec2(0.48, 0.95), stride + 4.7, pace, 1, coat, patch)

  tuft = at + vec2(-1.14 + sin(time * 1.7 + F32(who)) * 0.1, 0.72)
  sketch.limb(at + vec2(-0.98, 1.36), tuft, 0.04, 0.022, coat)
  sketch.limb(tuft, tuft - vec2(0, 0.16), 0.035, 0.06, patch)
  sketch.line(at + vec2(-0.8, 1.28), at + vec2(0.5, 1.36), 0.22, coat)
  sketch.limb(at + vec2(-0.58, 1.1), at + vec2(0.42, 1.08), 0.42, 0.47, coat)
  for spot in 0..5 {
    chance = vec2(random(who * 9 + spot), random(who * 11 + spot + 70))
    sketch.dot(at + vec2(-0.7, 0.92) + chance * vec2(1.2, 0.4), 0.22 - F32(spot) * 0.025, patch)
  }

  poll = at + poll_at(stoop) + vec2(0, sin(stride * 2) * pace * 0.02)
  sketch.limb(at + vec2(0.62, 1.14), poll - vec2(0.08, 0.04), 0.38, 0.21, coat)
  head(edit sketch, poll, face(stoop), coat, patch)
}

fn leg(edit sketch: Sketch, top: Vec2, stride: F32, pace: F32, bend: F32, coat: Rgb, sock: Rgb) {
  cycle = direction(stride) * pace
  hoof = top + vec2(cycle.y * 0.26, max(cycle.x, 0) * 0.1 - 0.89)
  knee = people.joint(top, hoof, 0.455, bend)
  sketch.limb(knee, hoof, 0.08, 0.06, sock)
  sketch.limb(top, knee, 0.21, 0.085, coat)
  sketch.line(hoof, hoof + vec2(0.04, 0), 0.065, dark)
}

fn head(edit sketch: Sketch, poll: Vec2, to_muzzle: Vec2, coat: Rgb, blaze: Rgb) {
  sketch.limb(poll, poll + to_muzzle, 0.2, 0.12, coat * 1.15)
  sketch.limb(poll + vec2(0.12, 0.06), poll + to_muzzle + vec2(0.05, 0.05), 0.07, 0.05, blaze)
  sketch.dot(poll + to_muzzle * 1.08, 0.105, blaze * rgb(0.75, 0.48, 0.45))
  sketch.dot(poll + vec2(0.07, -0.03), 0.042, blaze)
  sketch.dot(poll + vec2(0.075, -0.03), 0.03, dark)
  sketch.limb(poll - vec2(0.12, 0), poll - vec2(0.3, 0.05), 0.06, 0.03, coat * 0.6)
  sketch.limb(poll + vec2(0, 0.17), poll + vec2(0.2, 0.27), 0.05, 0.035, blaze)
  sketch.limb(poll + vec2(0.2, 0.27), poll + vec2(0.25, 0.45), 0.035, 0.01, blaze)
}

pub fn dog(edit sketch: Sketch, feet: Walker, time: F32) {
  coat = rgb(0.55, 0.3, 0.09)
  for paw in 0..4 {
    top = vec2(F32(paw / 2) * 0.42 - 0.21, 0.36)
    swing = sin(feet.walked * 9 + F32(paw + paw / 2) * 3.1) * saturate(feet.speed.abs() * 2)
    sketch.limb(top, vec2(top.x + swing * 0.14, 0.03), 0.055, 0.03, coat * 0.8)
  }

  sketch.limb(vec2(-0.28, 0.46), vec2(-0.42 + sin(time * 12) * 0.07, 0.68), 0.04, 0.025, coat)
  sketch.limb(vec2(-0.2, 0.41), vec2(0.18, 0.41), 0.1, 0.13, coat)
  sketch.limb(vec2(0.23, 0.42), vec2(0.32, 0.6), 0.09, 0.08, cream)
  sketch.limb(vec2(0.33, 0.63), vec2(0.5, 0.59), 0.095, 0.045, coat)
  sketch.limb(vec2(0.29, 0.7), vec2(0.25, 0.58), 0.045, 0.03, dark)
  sketch.dot(vec2(0.54, 0.6), 0.025, dark)
}
