// What stands in the pastures and flies over them: trees, nalca, sheep, a church and gulls.
import shading { Rgb, Vec2, direction, random, rgb, sin, vec2 }
import ../land/coast
import ./backdrop
import ./people
import ./scene { Scene }
import ./sketch { Sketch }
import ./timber

// The coast is divided into plots this wide, and the seed decides what grows in each.
const plot_width: F32 = 1.6
const plots = 140

const leaf = rgb(0.03, 0.12, 0.04)
const sunlit_leaf = rgb(0.13, 0.29, 0.06)
const fleece = rgb(0.8, 0.77, 0.68)
const slate = rgb(0.06, 0.07, 0.09)

pub fn add(edit sketch: Sketch, scene: Scene) {
  for plot in 0..plots {
    chance = plot * 64 + scene.coast.grain.to_int_clamped(0, 200) * 9001
    x = (F32(plot) + random(chance)) * plot_width
    if scene.shows(x, 4) and coast.sandiness(x) < 0.05 { grow(edit sketch, scene, x, chance) }
  }

  village(edit sketch, scene)
  gulls(edit sketch, scene)
}

// Begins a figure on the pasture. `back` runs from 0 at the strip to 1 on the skyline.
fn plant(edit sketch: Sketch, scene: Scene, x: F32, back: F32, scale: F32, facing: F32 = 1) {
  ground = scene.coast.height(x)
  top = max(backdrop.meadow_height(scene, x, ground), backdrop.strip) - 0.15
  sketch.place(
    vec2(x, ground + shading.mix(backdrop.strip, top, back)),
    scale: scale,
    facing: facing,
  )
}

fn grow(edit sketch: Sketch, scene: Scene, x: F32, chance: Int) {
  (kind, back) = (random(chance + 1), random(chance + 2))
  breeze = sin(scene.sea.time * 1.3 + x) * (0.03 + scene.rain * 0.07)
  plant(edit sketch, scene, x, back, 1 - back * 0.4, facing: shading.sign(random(chance + 3) - 0.5))
  if kind < 0.1 + scene.coast.bog(x) * 0.7 {
    nalca(edit sketch, breeze)
  } else if kind < 0.3 {
    tree(edit sketch, chance, breeze)
  } else if kind < 0.52 {
    sheep(edit sketch, sin(scene.sea.time * 0.6 + x))
  } else if kind < 0.7 {
    gorse(edit sketch, chance)
  }
}

// The arrayán has a cinnamon trunk. Its leaves are dabbed on from the shade up into the light.
fn tree(edit sketch: Sketch, chance: Int, breeze: F32) {
  crown = vec2(0.3, 2.7 + random(chance + 4) * 1.2)
  for bough in 0..3 {
    sketch.limb(
      vec2(0, 0.1),
      crown + vec2(F32(bough - 1) * 0.8, 0),
      0.14,
      0.04,
      rgb(0.3, 0.11, 0.04),
    )
  }

  for dab in 0..44 {
    rise = F32(dab) / 43
    at = crown + vec2(
      sin(F32(dab) * 2.4) * (1.05 - rise * rise).sqrt() * 1.45 + breeze * rise,
      rise * 1.6 - 0.5,
    )
    color = leaf.mix(sunlit_leaf, rise * 0.7 + random(chance + dab) * 0.3)
    sketch.line(at - vec2(0.14, 0), at + vec2(0.14, 0), 0.22 + random(chance - dab) * 0.2, color)
  }
}

// The giant rhubarb of wet ground.
fn nalca(edit sketch: Sketch, breeze: F32) {
  for stalk in 0..3 {
    top = vec2(F32(stalk - 1) * 0.55 + breeze, 0.6 + F32(stalk % 2) * 0.4)
    sketch.line(Vec2.zero(), top, 0.03, rgb(0.25, 0.1, 0.06))
    for lobe in 0..6 {
      tip = top + direction(F32(lobe) * 0.62) * vec2(0.6, 0.4)
      sketch.limb(top.mix(tip, 0.35), tip, 0.16, 0.03, leaf.mix(sunlit_leaf, F32(lobe % 2) * 0.3))
    }
  }
}

fn gorse(edit sketch: Sketch, chance: Int) {
  sketch.limb(vec2(-0.35, 0.3), vec2(0.4, 0.2), 0.45, 0.33, leaf)
  for flower in 0..12 {
    at = vec2(random(chance + flower + 8) * 1.2 - 0.65, random(chance + flower + 30) * 0.5 + 0.1)
    sketch.dot(at, 0.05, rgb(0.85, 0.6, 0.04))
  }
}

fn sheep(edit sketch: Sketch, nod: F32) {
  for x in [F32(-0.22), 0.2] { sketch.line(vec2(x, 0), vec2(x, 0.3), 0.035, slate) }
  sketch.line(vec2(-0.17, 0.42), vec2(0.17, 0.42), 0.23, fleece)
  sketch.limb(vec2(0.42, 0.4 + nod * 0.12), vec2(0.55, 0.28 + nod * 0.16), 0.09, 0.055, slate)
}

fn village(edit sketch: Sketch, scene: Scene) {
  for number, x in [F32(197), 201.5, 213, 219] {
    plant(edit sketch, scene, x, 0.85, 0.55)
    building(edit sketch, people.wool(number + 2).mix(fleece, 0.2))
  }

  plant(edit sketch, scene, 207.5, 0.85, 0.85)
  ochre = rgb(0.8, 0.55, 0.14)
  sketch.box(vec2(-0.55, 2), vec2(0.55, 4.6), ochre * 0.85)
  sketch.line(vec2(0, 3.9), vec2(0, 4.15), 0.17, slate)
  sketch.plate(vec2(-0.7, 4.6), vec2(0.7, 4.6), vec2(0.03, 6.2), vec2(-0.03, 6.2), people.wool(4))
  sketch.line(vec2(0, 6.2), vec2(0, 6.75), 0.03, fleece)
  sketch.line(vec2(-0.16, 6.55), vec2(0.16, 6.55), 0.03, fleece)
  building(edit sketch, ochre)
}

fn building(edit sketch: Sketch, color: Rgb) {
  sketch.box(vec2(-2, -0.2), vec2(2, 2.05), color)
  sketch.plate(vec2(-2, 2), vec2(2, 2), vec2(0.02, 3.4), vec2(-0.02, 3.4), color)
  for side in [F32(-1), 1] {
    sketch.line(vec2(side * 2.25, 1.85), vec2(0, 3.42), 0.09, timber.wood)
  }

  for arch in -1..=1 {
    sketch.line(vec2(F32(arch) * 1.2, 0.6), vec2(F32(arch) * 1.2, 1.2), 0.3, slate)
  }
}

fn gulls(edit sketch: Sketch, scene: Scene) {
  for number in 0..16 {
    time = scene.sea.time + F32(number) * 37
    at = vec2(66 + F32(number) * 7, 7.5 + random(number) * 4)
      + direction(time * 0.17) * vec2(9, 1.2)
    beat = sin(time * 6) * shading.saturate(sin(time * 0.6) * 3)
    sketch.place(at, tilt: sin(time * 0.17) * 0.3)
    for side in [F32(-1), 1] {
      wrist = vec2(side * 0.2, 0.1 + beat * 0.08)
      sketch.limb(Vec2.zero(), wrist, 0.045, 0.035, shading.white)
      sketch.limb(wrist, vec2(side * 0.48, 0.04 + beat * 0.22), 0.035, 0.01, slate)
    }
  }
}
