// How the boats look, with their crews and towlines.
import shading { Rgb, Vec2, mix, rgb, saturate, sin, vec2 }
import ../minga/boats { Boat }
import ../minga/house { House }
import ../rules/haul { most_boats }
import ./flag
import ./people { Pose }
import ./scene { Scene }
import ./sketch { Sketch }
import ./timber

const paints: [Rgb; _] = [rgb(0.9, 0.55, 0.03), rgb(0.04, 0.35, 0.3), rgb(0.7, 0.1, 0.04)]

// Boats have to pass each other, so each keeps to a lane of its own. These are their waterlines,
// above the cut's. The farther off a boat is, the smaller it looks.
const waterlines: [F32; most_boats] = [0, 1.65, 2.9]

const whitewash = rgb(0.85, 0.84, 0.78)
const tow_post = vec2(-1.95, 0.9)

pub fn fleet(edit sketch: Sketch, scene: Scene, all: [Boat], load: House) {
  for number, boat in reverse all {
    tilt =
      (scene.sea.surface(boat.x + 1.5) - scene.sea.surface(boat.x - 1.5)) / 3 + boat.speed * 0.015
    waterline = waterlines[number]
    scale = 1 - waterline * 0.21
    at = vec2(boat.x, mix(scene.sea.level, scene.sea.surface(boat.x), scale) + waterline)
    sketch.place(at, scale: scale, facing: boat.facing, tilt: tilt, waterline: waterline)
    launch(edit sketch, number, scene.sea.time)
    wash(edit sketch, saturate(boat.speed.abs()), scene.sea.time)
    if boat.is_towing {
      post = sketch.point(tow_post)
      sketch.place(Vec2.zero())
      sketch.rope(load.point(timber.tow_ring), post, timber.slack(load) * 2, timber.hemp)
    }
  }
}

fn launch(edit sketch: Sketch, number: Int, time: F32) {
  paint = paints[number % paints.size]
  sketch.line(vec2(tow_post.x, 0), tow_post, 0.07, timber.wood)
  flag.add(edit sketch, vec2(0.4, 1.8), 1.1, time + F32(number))
  sketch.box(vec2(-0.45, 0.4), vec2(0.75, 1.8), whitewash)
  sketch.box(vec2(-0.3, 1.2), vec2(0.1, 1.6), rgb(0.03, 0.08, 0.12))
  sketch.box(vec2(0.22, 1.2), vec2(0.62, 1.6), rgb(0.03, 0.08, 0.12))
  sketch.line(vec2(-0.55, 1.82), vec2(0.9, 1.85), 0.06, paint)

  sketch.shift(vec2(-1.2, 0))
  people.person(edit sketch, 60 + number, Pose { near_hand: vec2(-0.4, -0.35), lean: -0.1 })
  sketch.shift(vec2(2.5, 0))
  people.person(edit sketch, 70 + number, Pose {}.waving(time * 0.7 + F32(number)))
  sketch.shift(vec2(-1.3, 0))

  sketch.plate(vec2(-2.25, 0.58), vec2(0.4, 0.55), vec2(0.4, -0.38), vec2(-1.9, -0.32), paint)
  sketch.plate(vec2(0.3, 0.55), vec2(2.4, 0.9), vec2(1.65, -0.3), vec2(0.3, -0.38), paint)
  for (drop, color) in [(F32(0), whitewash), (F32(0.24), paint * 0.3)] {
    sketch.line(vec2(-2.22 + drop * 0.4, 0.58 - drop), vec2(0.35, 0.55 - drop), 0.045, color)
    sketch.line(vec2(0.35, 0.55 - drop), vec2(2.38 - drop * 0.8, 0.9 - drop), 0.045, color)
  }
}

fn wash(edit sketch: Sketch, strength: F32, time: F32) {
  for bubble in 0..12 {
    age = shading.fract(time * 0.8 + F32(bubble) / 12)
    at = vec2(-2 - age * 2, sin(F32(bubble) * 2.4) * 0.12)
    sketch.limb(at, at - vec2(0.2, 0), 0.08, 0.04, shading.white, alpha: strength * (1 - age))
  }
}
