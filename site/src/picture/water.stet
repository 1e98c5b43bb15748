// The sea, cut open. Water can't carry a load in chains as the ground does, so the house's weight
// shows in it as one broad glow.
import gpu
import graphics { RenderPass }
import math { pi }
import shading {
  Quad, Rgb, Rgba, Vec2, cos, exp, fract, noise, random, rgb, saturate, sin, smoothstep, vec2,
}
import vectors
import ../land/coast { Coast }
import ../land/sea { high_water }
import ../minga/house { House, half_length }
import ./patches { corners_each }
import ./scene { Scene }

pub const grain_count = 16_000

pub const blue = rgb(0.015, 0.3, 1)

// A grain drifts away from its `home` as its `age` goes from 0 to 1, and then starts again, which
// keeps them evenly spread. Places are measured from the sea's level, so all rise with the tide.
data Grain { home: Vec2, at: Vec2, velocity: Vec2 = Vec2.zero(), age: F32, size: F32 }

// What the water feels of the house. `share` is the part of its weight that's afloat.
pub data Hull { at: Vec2, speed: F32, share: F32 }

pub fn Hull.new(load: House) -> Hull {
  Hull { at: load.point(Vec2.zero()), speed: load.speed(), share: load.water_share() }
}

pub type Water { grains: gpu.Buffer<Grain> }

// Steps of these two irrational sizes cover a rectangle evenly, with no pattern to see.
const scatter = vectors.vec2(0.7548776662, 0.5698402910)

pub fn Water.new(land: Coast) -> Water {
  var grains = List<Grain>(), tried = 0
  while grains.size < grain_count {
    tried += 1
    home = (scatter * F64(tried)).map(each => each - each.floor()).to_f32() * vec2(coast.length, -7)
    if high_water + home.y > land.height(home.x) {
      grains.push(Grain { home, at: home, age: random(tried), size: random(-tried) })
    }
  }

  Water { grains: gpu.Buffer.of(grains) }
}

pub fn Water.step(edit self, scene: Scene, hull: Hull, seconds: F32) {
  @grains.each((_, edit grain) => {
    grain.velocity = flow(scene, hull, grain.at).mix(grain.velocity, exp(-seconds * 2.5))
    grain.at += grain.velocity * seconds
    grain.age += seconds / 6
    if grain.age > 1 { (grain.at, grain.age) = (grain.home, fract(grain.age)) }
  })
}

// The current, the circling under the swell, and the parting of the water round the moving house.
fn flow(scene: Scene, hull: Hull, at: Vec2) -> Vec2 {
  phase = at.x * 0.5 + scene.sea.time * 1.3
  circling = vec2(-sin(phase), cos(phase)) * (scene.sea.swell * 4 * exp(min(at.y, 0) * 0.4))
  away = (at - vec2(hull.at.x, 0)) / vec2(half_length, 1.6)
  parting =
    vec2(away.x * away.x - away.y * away.y, away.x * away.y) / (away.length_squared() + 0.4).powi(2)
  stirring = scene.touch.stir(at + vec2(0, scene.sea.level))
  vec2(scene.sea.flow, 0) + stirring + circling + parting * (hull.speed * hull.share)
}

// How strongly the house's weight shows at a place, from 0 to 1. It goes by how wide the house
// looks from there.
pub fn pressure(scene: Scene, hull: Hull, at: Vec2) -> F32 {
  away = at - hull.at
  depth = max(-away.y, 0) + 2.6
  spread = ((away.x + half_length).atan2(depth) - (away.x - half_length).atan2(depth)) / pi
  rings = 1 + sin(spread * 42 + scene.sea.time * 1.6) * 0.09
  smoothstep(0.05, 0.75, spread) * rings * hull.share
}

// The water is laid over whatever stands in it.
pub fn Water.draw(self, edit pass: RenderPass, scene: Scene, hull: Hull) {
  pass.fill_with_alpha(:premultiplied, pixel => color_at(scene, hull, pixel.position_2d()))
  camera = scene.camera()
  pass.draw(
    :triangles,
    grain_count * corners_each,
    1,
    :add,
    (number, _) => {
      grain = try @grains.items().get(number / corners_each)
      at = grain.at + vec2(0, scene.sea.level)
      if not scene.shows(at.x, 1) { return none }

      patches.corner(
        camera,
        number,
        Quad.square(at, 0.04 + grain.size * 0.035),
        grain.sparkle(scene, hull, at),
      )
    },
    (_, patch, _) => patch.color.rgb()
      .with_alpha(patch.color.a * smoothstep(1, 0.5, patch.within.length())),
  )
}

fn Grain.sparkle(self, scene: Scene, hull: Hull, at: Vec2) -> Rgba {
  inside = min(scene.sea.surface(at.x) - at.y, at.y - scene.coast.height(at.x))
  stirred = saturate(@velocity.length() - 0.4)
  color = rgb(0.012, 0.06, 0.075)
    + rgb(0.1, 0.4, 0.7) * pressure(scene, hull, at)
    + rgb(0.2, 0.4, 0.42) * stirred
  color.with_alpha(smoothstep(0, 0.1, inside) * saturate(sin(@age * pi) * 2) * (0.5 + @size * 0.7))
}

fn color_at(scene: Scene, hull: Hull, at: Vec2) -> Rgba {
  depth = scene.sea.surface(at.x) - at.y
  if depth < -0.2 { return shading.transparent }

  buried = scene.coast.height(at.x) - at.y
  glow = blue * (pressure(scene, hull, at) * smoothstep(2.5, -0.6, buried) * 0.75)
  wet = scene.cover(-depth) * smoothstep(0.12, -0.05, buried)
  foam = smoothstep(0.07, 0.02, depth)
  tint = body(scene, at, depth).mix(rgb(0.75, 0.9, 0.9) * scene.light(), foam)
  tint.opaque() * (wet * (0.74 + foam * 0.22)) + (glow * scene.cover(-depth)).with_alpha(0)
}

// The water's own color, with the shafts of daylight that slant down through it.
pub fn body(scene: Scene, at: Vec2, depth: F32) -> Rgb {
  shafts = noise(vec2(at.x * 0.9 + depth * 0.3, scene.sea.time * 0.35)).powi(2)
  rgb(0.002, 0.014, 0.04)
    + rgb(0.008, 0.13, 0.15) * scene.light() * (exp(-depth * 0.55) * (0.7 + shafts * 0.7))
}
