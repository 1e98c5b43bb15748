// The closing meal. Shellfish and potatoes steam on hot stones in a pit, under nalca leaves, and
// are served at a long table. It's been cooking all day.
import shading { Vec2, fract, random, rgb, sin, vec2 }
import ../land/coast
import ../minga/house { House }
import ./people
import ./scene { Scene }
import ./shingles
import ./sketch { Sketch, hanging }
import ./timber

const linen = rgb(0.85, 0.82, 0.72)
const ember = rgb(3, 0.7, 0.08)

fn set_down(edit sketch: Sketch, scene: Scene, x: F32) {
  sketch.place(scene.coast.ground_at(x) + vec2(0, 0.5))
}

// The leaves are drawn back when the house is home.
pub fn pit(edit sketch: Sketch, scene: Scene, opened: F32) {
  set_down(edit sketch, scene, coast.hearth)
  sketch.line(
    vec2(-0.9, 0.05),
    vec2(0.9, 0.05),
    0.15,
    ember * (0.8 + sin(scene.sea.time * 5) * 0.15),
  )
  heap(edit sketch, vec2(0, 0.2), vec2(0.95, 0.5), 60)
  for stone in 0..8 {
    sketch.dot(vec2(F32(stone) * 0.32 - 1.12, -0.03), 0.13, shading.gray(0.1 + random(stone) * 0.1))
  }

  for side in [F32(-1), 1] {
    tip = vec2(side * 0.1, 0.6).mix(vec2(side * 1.6, 0.1), opened)
    sketch.limb(vec2(side * 1.0, 0.22), tip, 0.15, 0.28 - opened * 0.14, rgb(0.05, 0.2, 0.04))
  }

  steam(edit sketch, vec2(0, 0.8), 0.5 + opened * 0.5, scene.sea.time)
}

// Mussels in their dark shells, clams, and potatoes both yellow and purple.
fn heap(edit sketch: Sketch, base: Vec2, size: Vec2, pieces: Int) {
  for piece in 0..pieces {
    rise = 1 - F32(piece) / F32(pieces)
    at = base + vec2(sin(F32(piece) * 2.4) * (1.05 - rise).sqrt(), rise) * size
    match piece % 5 {
      0 | 2 => {
        sketch.limb(at, at + vec2(0.1, 0.04), 0.07, 0.035, rgb(0.015, 0.02, 0.05))
        sketch.dot(at, 0.035, rgb(0.9, 0.3, 0.04))
      }
      1 => sketch.dot(at, 0.07, rgb(0.8, 0.58, 0.16))
      3 => sketch.dot(at, 0.065, rgb(0.28, 0.07, 0.25))
      else => sketch.dot(at, 0.06, linen)
    }
  }
}

fn steam(edit sketch: Sketch, from: Vec2, amount: F32, time: F32) {
  for puff in 0..30 {
    age = fract(time * 0.12 + F32(puff) / 30)
    at = from + vec2(
      sin(F32(puff) * 2.4 + age * 4) * (0.15 + age * 0.4) * amount - age * age * 1.5,
      age * 4,
    )
    radius = (0.2 + age * 0.55) * amount
    sketch.limb(
      at,
      at + vec2(0, 0.15),
      radius,
      radius,
      shading.white,
      alpha: min(age * 8, 1 - age) * 0.1 * amount,
    )
  }
}

pub fn long_table(edit sketch: Sketch, scene: Scene) {
  set_down(edit sketch, scene, coast.dining_table)
  for x in [F32(-2), 2] { sketch.line(vec2(x, 0), vec2(x, 0.7), 0.06, timber.wood) }
  sketch.box(vec2(-2.4, 0.55), vec2(2.4, 0.88), linen)
  sketch.line(vec2(-2.38, 0.62), vec2(2.38, 0.62), 0.025, people.wool(0))
  for place in 0..4 {
    dish = vec2(F32(place) * 1.15 - 1.85, 0.92)
    heap(edit sketch, dish, vec2(0.26, 0.2), 9)
    sketch.line(dish - vec2(0.3, 0), dish + vec2(0.3, 0), 0.05, rgb(0.4, 0.13, 0.05))
    sketch.limb(dish + vec2(0.57, 0.05), dish + vec2(0.57, 0.3), 0.09, 0.03, rgb(0.1, 0.25, 0.06))
  }
}

// Once the house is home its stove is lit, and lamps are strung from its eaves to a pole.
pub fn lamps(edit sketch: Sketch, scene: Scene, load: House, strung: F32) {
  foot = scene.coast.ground_at(coast.dining_table + 3) + vec2(0, 0.6)
  top = foot + vec2(0, 3.8)
  sketch.place(Vec2.zero())
  sketch.line(foot, top, 0.05, timber.wood)
  if strung == 0 { return }

  end = top.mix(load.point(vec2(3.7, 3.8)), strung)
  sketch.rope(top, end, 0.9, timber.bark)
  for lamp in 1..14 {
    color = people.wool(lamp).mix(rgb(1, 0.7, 0.3), 0.5)
    sketch.dot(
      hanging(top, end, 0.9, F32(lamp) / 14) - vec2(0, 0.12),
      0.11,
      color * (1 + scene.dusk() * 9),
    )
  }

  steam(edit sketch, load.point(shingles.chimney_top), strung * 0.6, scene.sea.time)
}

// There's a heap of hay for each team of oxen.
pub fn hay(edit sketch: Sketch, scene: Scene, x: F32) {
  set_down(edit sketch, scene, x)
  for wisp in 0..14 {
    foot = vec2(F32(wisp) * 0.08 - 0.52, 0.25)
    sketch.line(
      foot,
      vec2(foot.x * 0.4, 0.5 + random(wisp) * 0.25),
      0.045,
      rgb(0.7, 0.52, 0.14) * (0.7 + random(-wisp) * 0.4),
    )
  }
}
