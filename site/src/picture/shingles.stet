// The house itself, clad in shingles whose colors and cut come from the seed. A place on it is
// measured from the middle of the skids.
import gpu
import graphics { RenderPass }
import shading { Quad, Rgb, Rgba, Vec2, abs, floor, fract, noise, rgb, sin, smoothstep, srgb, vec2 }
import ../minga/house { House }
import ./scene { Scene }

pub const floor_height: F32 = 1.15
const eaves: F32 = 3.75
const ridge: F32 = 5.7
const half_width: F32 = 3.4
pub const chimney_top = vec2(-2.2, 6.45)

const trim = rgb(0.86, 0.82, 0.7)

// `cut` shapes a shingle's end, from 1 for a point to 4 for nearly square.
pub data Paint { wall: Rgb, gable: Rgb, roof: Rgb, cut: F32 }

const schemes: List<(u32, u32, u32)> = [
  (0x2f9a9a, 0xf0c24b, 0xa8442f),
  (0xc8452f, 0xf0c24b, 0x3f6670),
  (0xe9b23a, 0x3b8f8a, 0x9c3d2e),
  (0x3f74b5, 0xf1e3c0, 0xb5532f),
  (0xd9738a, 0xf3dfb0, 0x40695a),
  (0x8a63ad, 0xf0b54b, 0x4b5c6b),
  (0xe07b33, 0x4e9ab5, 0x52605c),
]

pub fn Paint.new(seed: u16) -> Paint {
  (wall, gable, roof) = schemes[Int(seed) % schemes.size]
  Paint { wall: srgb(wall), gable: srgb(gable), roof: srgb(roof), cut: F32(1 << Int(seed % 3)) }
}

pub fn draw(edit pass: RenderPass, scene: Scene, load: House, paint: Paint) {
  (origin, untilt) = (load.point(Vec2.zero()), shading.direction(-load.tilt))
  pass.draw_quads(
    gpu.Buffer.of([Quad.rectangle(load.point(vec2(0, 3.8)), vec2(8, 5.6), load.tilt)]),
    :premultiplied,
    quad => quad,
    (pixel, _) => {
      at = pixel.position_2d()
      color_at(scene, paint, (at - origin).rotate(untilt), scene.light_at(at))
    },
  )
}

// Each part is painted over the ones before it.
fn color_at(scene: Scene, paint: Paint, at: Vec2, light: Rgb) -> Rgba {
  wall = box(at - vec2(0, (floor_height + eaves) / 2), vec2(half_width, (eaves - floor_height) / 2))
  roof = max(
    abs(at.y - (eaves + ridge) / 2) - (ridge - eaves) / 2,
    abs(at.x) - 3.75 + (at.y - eaves) * 0.3,
  )
  gable = max((abs(at.x) * 1.15 + at.y - 6.05) * 0.66, eaves - 0.1 - at.y)
  chimney = min(
    box(at - chimney_top + vec2(0, 0.5), vec2(0.1, 0.5)),
    box(at - chimney_top, vec2(0.2, 0.04)),
  )
  under_eaves = 1 - smoothstep(eaves - 0.5, eaves, at.y) * 0.5

  shading.transparent
    .mix(rgb(0.07, 0.07, 0.08).opaque(), scene.cover(chimney))
    .mix((trim * under_eaves).opaque(), scene.cover(wall))
    .mix((shingled(paint.wall, at, paint.cut) * under_eaves).opaque(), scene.cover(wall + 0.11))
    .mix(tin(paint.roof, at).opaque(), scene.cover(roof))
    .mix(trim.opaque(), scene.cover(gable))
    .mix(shingled(paint.gable, at, 5 - paint.cut).opaque(), scene.cover(gable + 0.13))
    .mix(trim.opaque(), scene.cover(doorway(at) - 0.1))
    .mix(door(paint.roof, at).opaque(), scene.cover(doorway(at)))
    .mix(trim.opaque(), scene.cover(windows(at) - 0.1))
    .times(light.opaque())
    .mix(glass(scene, at).opaque(), scene.cover(max(windows(at), -glazing_bars(at))))
}

fn box(at: Vec2, half: Vec2) -> F32 { max(abs(at.x) - half.x, abs(at.y) - half.y) }

// Each row hangs over the one below, and shades it.
fn shingled(color: Rgb, at: Vec2, cut: F32) -> Rgb {
  row = floor(at.y / 0.27)
  across = at.x / 0.25 + row / 2
  above_end = fract(at.y / 0.27) - max(abs(fract(across) * 2 - 1), 0.001).pow(cut) * 0.45
  shingle = if above_end > 0 {
    vec2(floor(across), row)
  } else {
    vec2(floor(across - 0.5), row - 1)
  }

  color * (0.8 + noise(shingle) * 0.4) * (if above_end > 0 { 1.15 - above_end * 0.4 } else { 0.55 })
}

fn tin(color: Rgb, at: Vec2) -> Rgb {
  weathered = color.mix(rgb(0.3, 0.16, 0.09), noise(at * vec2(2.2, 0.6)).powi(3) * 0.6)
  weathered * (0.82 + sin(at.x * 26) * 0.13 + (at.y - eaves) * 0.2)
}

fn doorway(at: Vec2) -> F32 { box(at - vec2(0, 2.22), vec2(0.42, 0.96)) }

fn door(color: Rgb, at: Vec2) -> Rgb {
  panels = box(vec2(at.x, abs(at.y - 2.22) - 0.45), vec2(0.26, 0.33))
  (color * (0.7 + smoothstep(0, 0.05, abs(panels)) * 0.4)).mix(
    trim,
    smoothstep(0.06, 0.03, (at - vec2(0.32, 2.2)).length()),
  )
}

// Measured from the middle of the nearer of the two large windows.
fn in_window(at: Vec2) -> Vec2 { vec2(abs(at.x) - 1.95, at.y - 2.55) }

const attic_window = vec2(0, 4.6)

fn windows(at: Vec2) -> F32 {
  min(box(in_window(at), vec2(0.56, 0.54)), (at - attic_window).length() - 0.33)
}

fn glazing_bars(at: Vec2) -> F32 {
  from_middle = (if at.y > eaves { at - attic_window } else { in_window(at) }).abs()
  min(from_middle.x, from_middle.y) - 0.025
}

// The curtains stay up for the journey, and the lamps are lit at dusk.
fn glass(scene: Scene, at: Vec2) -> Rgb {
  pane = in_window(at)
  curtain = smoothstep(0, 0.04, abs(pane.x) - 0.42 + max(pane.y + 0.2, 0).powi(2) * 0.7)
    * shading.step(at.y, eaves)
  by_day = rgb(0.03, 0.07, 0.11) * (1.3 + sin((at.x + at.y) * 5) * 0.5)
  unlit = by_day.mix(rgb(0.6, 0.6, 0.56), curtain) * scene.light()
  unlit.mix(rgb(2.4, 1.25, 0.35) * (1 - curtain * 0.6), scene.dusk())
}
