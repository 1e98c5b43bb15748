// How a neighbour looks. Each is drawn at the sketch's present place, facing along x.
import shading { Rgb, Vec2, cos, direction, random, rgb, saturate, sin, vec2 }
import ./sketch { Sketch }

// `lean` is in radians forward, `crouch` runs from 0 to 1, and the hands are measured from the
// shoulders. `stride` is the angle that the legs have reached in their cycle, and `pace`, from 0 to
// 1, is how far they swing.
pub data Pose {
  lean: F32 = 0,
  crouch: F32 = 0,
  near_hand: Vec2 = vec2(0.04, -0.56),
  far_hand: Vec2 = vec2(0.1, -0.55),
  stride: F32 = 0,
  pace: F32 = 0,
}

pub fn walking(walked: F32, speed: F32) -> Pose {
  (stride, pace) =
    (walked * 4.6, saturate(speed.abs() * 1.5) * 0.7 + saturate(speed.abs() - 1) * 0.3)
  swing = sin(stride) * pace * 0.25
  Pose {
    lean: pace * 0.08,
    near_hand: vec2(0.05 - swing, -0.53),
    far_hand: vec2(0.08 + swing, -0.53),
    stride,
    pace,
  }
}

pub fn Pose.waving(self, time: F32) -> Pose {
  Pose { ..self, near_hand: vec2(0.3 + sin(time * 6) * 0.14, 0.48) }
}

const wools: [Rgb; _] = [
  rgb(0.6, 0.05, 0.04),
  rgb(0.78, 0.72, 0.58),
  rgb(0.04, 0.17, 0.5),
  rgb(0.85, 0.45, 0.04),
  rgb(0.3, 0.08, 0.32),
  rgb(0.02, 0.3, 0.36),
  rgb(0.75, 0.18, 0.2),
]

const skins: [Rgb; _] = [rgb(0.55, 0.29, 0.16), rgb(0.42, 0.2, 0.1), rgb(0.66, 0.39, 0.25)]
const navy = rgb(0.03, 0.04, 0.08)
const boot = rgb(0.012, 0.012, 0.014)
const undyed = rgb(0.8, 0.76, 0.66)

pub fn wool(number: Int) -> Rgb { wools[number % wools.size] }

fn Pose.hips(self) -> Vec2 {
  vec2(@lean * 0.3 - @crouch * 0.3, 0.88 - @crouch * 0.38 + (cos(@stride * 2) - 1) * @pace * 0.025)
}

fn Pose.spine(self) -> Vec2 { vec2(sin(@lean), cos(@lean)) }
pub fn Pose.shoulders(self) -> Vec2 { @hips() + @spine() * 0.5 }

// `who` picks the clothes, so a neighbour looks the same in every frame.
pub fn person(edit sketch: Sketch, who: Int, pose: Pose) {
  sketch.shadow(0.25)
  arm(edit sketch, who, pose, pose.far_hand, 0.6)
  leg(edit sketch, pose, -1, navy * 0.6)
  leg(edit sketch, pose, 1, navy)
  clothes(edit sketch, who, pose)
  head(edit sketch, who, pose.shoulders() + (pose.spine() + vec2(0.1, 1)) * 0.135)
  arm(edit sketch, who, pose, pose.near_hand, 0.8)
}

// Where the knee or elbow is, between two bones of this length. `bend` is 1 or -1, for the side.
pub fn joint(from: Vec2, to: Vec2, bone: F32, bend: F32) -> Vec2 {
  out = max(bone * bone - (to - from).length_squared() / 4, 0).sqrt()
  (from + to) / 2 + (to - from).normalize_or_zero().perpendicular() * (out * bend)
}

fn leg(edit sketch: Sketch, pose: Pose, side: F32, color: Rgb) {
  cycle = direction(pose.stride) * (side * pose.pace)
  foot = vec2(cycle.y * 0.38 + side * 0.07 * (1 - pose.pace), 0.06 + max(cycle.x, 0) * 0.14)
  knee = joint(pose.hips(), foot, 0.42, 1)
  sketch.limb(pose.hips(), knee, 0.1, 0.075, color)
  sketch.limb(knee, foot, 0.075, 0.06, color)
  sketch.line(knee.mix(foot, 0.45), foot, 0.07, boot)
  sketch.limb(foot, foot + vec2(0.13, -0.01), 0.06, 0.045, boot)
}

fn arm(edit sketch: Sketch, who: Int, pose: Pose, reach: Vec2, shade: F32) {
  hand = pose.shoulders() + reach
  elbow = joint(pose.shoulders(), hand, 0.29, -1)
  sketch.limb(pose.shoulders(), elbow, 0.075, 0.06, wool(who) * shade)
  sketch.limb(elbow, hand, 0.06, 0.045, wool(who) * shade)
  sketch.dot(hand, 0.055, skins[who % skins.size])
}

fn wears_skirt(who: Int) -> Bool { who % 4 == 1 }

// A knitted jersey, with a skirt under it or a striped poncho over it for some.
fn clothes(edit sketch: Sketch, who: Int, pose: Pose) {
  (hips, neck) = (pose.hips(), pose.shoulders() + pose.spine() * 0.1)
  across = -pose.spine().perpendicular()
  if wears_skirt(who) {
    hem = hips + vec2(sin(pose.stride) * pose.pace * 0.06, -0.5)
    flare(edit sketch, hips, hem, vec2(0.16, 0), vec2(0.32, 0), wool(who + 2) * 0.55)
  }

  sketch.limb(hips + pose.spine() * 0.08, hips.mix(neck, 0.75), 0.17, 0.165, wool(who))
  if who % 2 == 0 {
    flare(edit sketch, neck, hips - vec2(0, 0.1), across * 0.13, across * 0.33, wool(who))
    flare(edit sketch, hips.mix(neck, 0.12), hips, across * 0.28, across * 0.3, wool(who + 1))
  } else {
    chest = hips.mix(neck, 0.58)
    sketch.line(chest - across * 0.14, chest + across * 0.14, 0.035, undyed)
  }
}

fn flare(edit sketch: Sketch, top: Vec2, hem: Vec2, top_reach: Vec2, hem_reach: Vec2, color: Rgb) {
  sketch.plate(top - top_reach, top + top_reach, hem + hem_reach, hem - hem_reach, color)
}

fn head(edit sketch: Sketch, who: Int, at: Vec2) {
  hair = if random(who + 50) < 0.25 { rgb(0.5, 0.5, 0.5) } else { rgb(0.02, 0.012, 0.01) }
  if who % 4 is 1 | 2 {
    sketch.limb(at + vec2(-0.11, 0), at + vec2(-0.2, -0.36), 0.06, 0.03, hair)
  }

  sketch.dot(at + vec2(-0.025, 0.02), 0.14, hair)
  sketch.dot(at + vec2(0.025, -0.015), 0.115, skins[who % skins.size])
  sketch.dot(at + vec2(0.135, -0.02), 0.028, skins[who % skins.size])
  sketch.dot(at + vec2(0.08, 0.01), 0.016, boot)
  if who % 4 == 0 {
    sketch.line(at + vec2(-0.05, 0.14), at + vec2(0.05, 0.14), 0.075, navy)
    sketch.line(at + vec2(-0.23, 0.08), at + vec2(0.25, 0.09), 0.022, navy)
  } else if not wears_skirt(who) {
    // This is the island's knitted cap, with its pompom.
    sketch.limb(at + vec2(-0.015, 0.14), at + vec2(-0.06, 0.21), 0.1, 0.06, undyed)
    sketch.line(at + vec2(-0.11, 0.06), at + vec2(0.09, 0.1), 0.04, wool(who + 3))
    sketch.dot(at + vec2(-0.09, 0.3), 0.05, wool(who + 3))
  }
}

pub fn accordionist(edit sketch: Sketch, who: Int, legs: Pose, time: F32) {
  open = 0.48 + sin(time * 3.5) * 0.1
  pose = Pose { ..legs, near_hand: vec2(0.1, -0.26), far_hand: vec2(open + 0.06, -0.22) }
  person(edit sketch, who, pose)
  for fold in 0..7 {
    at = pose.shoulders() + vec2(shading.mix(0.18, open, F32(fold) / 6), -0.22)
    color = if fold % 6 == 0 { wool(0) } else if fold % 2 == 0 { boot } else { undyed }
    sketch.line(at - vec2(0, 0.15), at + vec2(0, 0.15), 0.045, color)
  }
}
