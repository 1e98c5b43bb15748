// All that lies behind the cut: the Andes, the islands, the open sea and the top of the land.
import shading {
  Rgb, Vec2, abs, exp, floor, fract, mix, noise, rgb, saturate, sin, smoothstep, vec2,
}
import ../land/coast
import ./scene { Scene }
import ./sky { rough }
import ./water

// The land is seen from a little above, so its top shows as a strip this high, where people walk.
pub const strip: F32 = 1.1

// The strip falls away a little toward the back, so the tide creeps over it at a slant.
pub const strip_fall: F32 = 0.16

pub const bedrock = rgb(0.006, 0.005, 0.007)

pub fn color_at(scene: Scene, at: Vec2) -> Rgb {
  ground = scene.coast.height(at.x)
  if at.y < ground - 0.4 { return bedrock }

  surface = scene.sea.surface(at.x)
  if at.y < surface {
    return water.body(scene, at, surface - at.y) * smoothstep(-0.3, 0, at.y - ground)
  }

  view_at = vec2(at.x - scene.center.x, at.y - scene.horizon)
  far = if view_at.y > 0 { distance(scene, view_at) } else { open_sea(scene, view_at) }
  near = with_land(scene, at, ground, surface, with_meadow(scene, at, ground, far))
  near.mix(bedrock, smoothstep(0, -0.3, at.y - ground))
}

// Each layer slides past more slowly than the one in front of it.
fn distance(scene: Scene, at: Vec2) -> Rgb {
  above = sky.color_at(scene, at)
  if at.y > 6 { return above }

  travel = vec2(scene.center.x, 0)
  andes = with_andes(scene, at + travel * 0.04, above)
  outer = with_island(scene, (at + travel * 0.12) * 1.5 + vec2(70, 0), 0.55, andes)
  with_island(scene, at + travel * 0.25, 0.26, outer)
}

fn with_andes(scene: Scene, at: Vec2, behind: Rgb) -> Rgb {
  volcano = min(exp(-abs(at.x - 11) * 0.36) * 3.7, 3.3)
  ridge = 0.7 + rough(vec2(at.x * 0.35, 3)) * 1.7 + volcano
  gullies = noise(vec2((at.x - 11) / (6.2 - at.y) * 7, at.y * 0.8))
  snow = smoothstep(2.5, 2.7, at.y + gullies * 1.3 - 0.8)
  rock = rgb(0.17, 0.26, 0.42).mix(rgb(1.15, 1.1, 1.1), snow) * (0.8 + gullies * 0.25)
  mist = saturate(0.12 + exp(-at.y * 0.7) * 0.55 + scene.rain * scene.rain * 0.6)
  behind.mix(
    (rock * scene.light()).mix(sky.haze(scene) * (0.85 - scene.dusk() * 0.5), mist),
    scene.cover(at.y - ridge),
  )
}

// Chiloé's hills are a patchwork of small fields, with dark hedges and woods between them.
fn with_island(scene: Scene, at: Vec2, mist: F32, behind: Rgb) -> Rgb {
  hill = noise(vec2(at.x * 0.085, scene.coast.grain)) * 4.2 - 1.1
  leaves = noise(at * 7)
  woods = smoothstep(0.58, 0.6, noise(vec2(at.x * 0.45, at.y * 1.3 + 9)) + leaves * 0.08)
  plot = vec2(at.x * 0.55 + at.y * 0.7, (at.y - hill * 0.6) * 2.2)
  crop = noise(plot.map(floor))
  hedge = smoothstep(0.14, 0.06, min(fract(plot.x) * 2, fract(plot.y)) - leaves * 0.1)
  field = rgb(0.08, 0.24, 0.06).mix(rgb(0.42, 0.44, 0.1), crop * crop)
  land = field.mix(rgb(0.02, 0.08, 0.05) * (0.7 + leaves), max(hedge * 0.7, woods)) * scene.light()
  air = sky.haze(scene) * rgb(0.62, 0.76, 0.9) * (1 - scene.dusk() * 0.6)
  seen = land.mix(air, mist + scene.rain * scene.rain * 0.3)
  behind.mix(seen, scene.cover(at.y - hill - woods * leaves * 0.2))
}

fn open_sea(scene: Scene, at: Vec2) -> Rgb {
  nearness = saturate(-at.y / 3.2)
  along = (at.x + scene.center.x * 0.6) * 0.7
  row = shading.ln(0.4 - at.y) * 16
  ripples = noise(vec2(along + scene.sea.time * 0.3, row))
    * noise(vec2(along * 2.3 - scene.sea.time * 0.5, row * 1.7))
  mirrored = sky.haze(scene) * 0.6 + rgb(0, 0.06, 0.2) * scene.light()
  water = mirrored.mix(rgb(0.03, 0.19, 0.33) * scene.light(), 0.2 + nearness.sqrt() * 0.7)
  water + (mirrored * 0.16 + sky.glitter(scene, at.x)) * smoothstep(0.3, 0.55, ripples)
}

// How far the pasture behind the strip rises above the ground. It dwindles toward the beach.
pub fn meadow_height(scene: Scene, x: F32, ground: F32) -> F32 {
  smoothstep(1.1, 2.5, ground) * (1.7 + noise(vec2(x * 0.08, scene.coast.grain + 7)) * 1.3)
}

fn with_meadow(scene: Scene, at: Vec2, ground: F32, behind: Rgb) -> Rgb {
  top = ground + meadow_height(scene, at.x, ground)
  if at.y > top + scene.pixel { return behind }

  tussocks = rough(vec2(at.x * 0.5, (at.y - ground) * 3.5))
  grass = rgb(0.05, 0.17, 0.045)
    .mix(rgb(0.22, 0.38, 0.08), saturate(tussocks + (at.y - top) * 0.35 + 0.25))
  behind.mix(grass * scene.light_at(at), scene.cover(at.y - top))
}

// It's wider down the near beach, where the oxen may go in two files.
fn strip_at(x: F32) -> F32 { strip + smoothstep(48, 60, x) * smoothstep(96, 84, x) }

fn with_land(scene: Scene, at: Vec2, ground: F32, surface: F32, behind: Rgb) -> Rgb {
  back = at.y - max(ground, surface)
  top = strip_at(at.x)
  if back > top + 0.3 { return behind }

  patches = rough(vec2(at.x * 0.7, back * 5))
  flecks = noise(vec2(at.x * 9, back * 22))
  dry = ground
    - mix(surface, scene.sea.level, 0.5)
    - back * strip_fall
    + (patches - 0.5) * 0.3 * saturate(back * 3)
  sand = rgb(0.24, 0.2, 0.14).mix(rgb(0.56, 0.45, 0.27), smoothstep(0, 1.2, dry))
  turf = rgb(0.11, 0.27, 0.04).mix(rgb(0.27, 0.42, 0.07), patches)
  churned = scene.coast.softness(at.x, scene.rain) + (patches - 0.5) * 0.7 - back * 0.2
  earth = turf.mix(rgb(0.12, 0.07, 0.035), smoothstep(0.26, 0.34, churned))
  land = earth.mix(sand, smoothstep(0.4, 0.6, coast.sandiness(at.x) + (patches - 0.5) * 0.7))
  lit = land.mix(rgb(0.8, 0.85, 0.85), smoothstep(0.04, 0.01, dry) * 0.7) * scene.light_at(at)
    * (0.88 + flecks * 0.24)
  puddle =
    sky.haze(scene) * (0.42 + sin(at.x * 9 + back * 50 + scene.sea.time * 4) * scene.rain * 0.05)
  edge = scene.cover(back - top - (patches - 0.5) * 0.4) * smoothstep(-0.01, 0.01, dry)
  behind.mix(
    lit.mix(
      puddle,
      smoothstep(0.5, 0.54, churned) * smoothstep(0.58, 0.62, patches * saturate(back * 5)),
    ),
    edge,
  )
}
