// The three dolphins that keep the tow company.
import shading { cos, mix, rgb, sin, vec2 }
import ../land/coast
import ../land/sea { high_water, low_water }
import ./scene { Scene }
import ./sketch { Sketch }

const belly_white = rgb(0.85, 0.84, 0.78)

// A dolphin's middle stays this far above the bed, which leaves room for its tail at any tilt, over
// the channel's steepest side.
const dolphin_room: F32 = 1.25

// They swim round and round the deep part of the channel, and come up in turn. As the tide falls
// their laps draw in toward the middle, and they dive only as far as there's room.
pub fn add(edit sketch: Sketch, scene: Scene) {
  level = scene.sea.level
  half_lap = mix(9, 15, (level - low_water) / (high_water - low_water))
  for number in 0..3 {
    lap = scene.sea.time * 0.16 - F32(number) * 0.24
    dive = scene.sea.time * 0.9 + F32(number) * 1.9
    x = coast.mid_channel + sin(lap) * half_lap
    deepest = max(level - 2.25, scene.coast.height(x) + dolphin_room)
    at = vec2(x, mix(deepest, level + 0.15, (1 + sin(dive)) / 2))
    sketch.place(at, facing: (cos(lap) * 5).clamp(-1, 1), tilt: cos(dive) * cos(lap) * 0.5)
    dolphin(edit sketch, sin(dive * 5) * 0.1)
  }
}

fn dolphin(edit sketch: Sketch, beat: F32) {
  slate = rgb(0.16, 0.2, 0.25)
  sketch.limb(vec2(-0.05, 0.15), vec2(-0.25, 0.38), 0.13, 0.04, slate * 0.6)
  sketch.limb(vec2(0, 0), vec2(-0.85, beat), 0.23, 0.05, slate)
  sketch.limb(vec2(0, 0), vec2(0.45, -0.02), 0.23, 0.17, slate)
  sketch.limb(vec2(0.45, -0.02), vec2(0.74, -0.09), 0.16, 0.05, slate)
  sketch.limb(vec2(-0.15, -0.14), vec2(0.55, -0.13), 0.08, 0.05, belly_white)
  sketch.limb(vec2(-0.85, beat), vec2(-1.1, beat * 2.2), 0.04, 0.09, slate * 0.6)
  sketch.limb(vec2(0.25, -0.12), vec2(0.05, -0.34), 0.07, 0.03, slate * 0.6)
}
