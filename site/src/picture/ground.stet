// The ground, cut open. Its grains live on the GPU.
import gpu
import graphics { RenderPass }
import shading { Quad, Rgb, Vec2, exp, mix, noise, random, rgb, saturate, smoothstep, vec2 }
import ../land/coast { Coast }
import ../land/lattice { grain_width, layer_height, layers }
import ./backdrop
import ./patches { Patch, corners_each }
import ./pressing { Pressing }
import ./scene { Scene }
import ./water { Hull }

// `wet` runs from 0 to 1, and `depth` is in meters under the surface. `load` is the tonnes that it
// has lately passed down to its left and right, so that light fades from a chain and doesn't snap
// off.
data Grain {
  home: Vec2,
  at: Vec2,
  depth: F32,
  radius: F32,
  color: Rgb,
  wet: F32 = 0,
  load: Vec2 = Vec2.zero(),
  glow: F32 = 0,  // The seabed bears the water, and so the floating house too.
}

// The grains are kept column by column, so that those in view are next to each other.
pub type Ground { grains: gpu.Buffer<Grain> }

pub fn Ground.new(land: Coast) -> Ground {
  Ground { grains: gpu.Buffer.filled_by(lattice.grain_count, number => Grain.new(land, number)) }
}

fn Grain.new(land: Coast, number: Size) -> Grain {
  (column, layer) = (number / layers, number % layers)
  packed = vec2((F32(column) + F32(layer % 2) / 2) * grain_width, (F32(layer) + 0.3) * layer_height)

  // Bending the layers and shaking each grain hides how regular the packing is.
  bend =
    vec2(noise(packed * 1.1) - 0.5, noise(packed * 0.9 + 31) - 0.5) * (saturate(packed.y) * 0.42)
  shake = vec2(random(number * 4) - 0.5, random(number * 4 + 1) - 0.5) * 0.075
  loose = packed + bend + shake
  home = vec2(loose.x, land.height(loose.x) - loose.y)
  Grain {
    home,
    at: home,
    depth: loose.y,
    radius: grain_width * (0.42 + random(number * 4 + 2).powi(3) * 0.24),
    color: stratum(land, home, loose.y, random(number * 4 + 3)),
  }
}

// Turf, peat or sand lies on top, then red volcanic loam, a seam of ash, and glacial gravel.
fn stratum(land: Coast, at: Vec2, depth: F32, chance: F32) -> Rgb {
  down = depth + (noise(vec2(at.x * 0.12, at.y * 0.3)) - 0.5) * 1.6 + (chance - 0.5) * 0.4
  soil = rgb(0.105, 0.056, 0.028).mix(rgb(0.055, 0.036, 0.026), land.bog(at.x))
  turf = soil.mix(rgb(0.09, 0.2, 0.03), smoothstep(0.3, 0.1, depth) * (1 - land.bog(at.x)))
  sand = rgb(0.13, 0.1, 0.062).mix(rgb(0.36, 0.28, 0.17), exp(-depth * 2.5))
  color = turf
    .mix(sand, smoothstep(-0.2, 0.2, coast.sandiness(at.x) * 1.4 - 0.2 - chance))
    .mix(rgb(0.115, 0.044, 0.024), smoothstep(1.7, 2.1, down))
    .mix(rgb(0.12, 0.09, 0.07), smoothstep(3.5, 3.7, down))
    .mix(rgb(0.045, 0.045, 0.06), smoothstep(3.9, 4.2, down))
  color * (0.7 + shading.fract(chance * 37).powi(2) * 0.7)
}

pub fn Ground.step(edit self, scene: Scene, pressing: Pressing, hull: Hull, seconds: F32) {
  @grains.each((number, edit grain) => {
    grain.soak(scene, seconds)
    grain.glow = water.pressure(scene, hull, grain.at)
    grain.give_way(pressing.dent(number), scene.touch.shove(grain.home), seconds)
    grain.load = pressing.load(number).mix(grain.load, exp(-seconds * 9))
  })
}

// A grain is pushed aside quickly and creeps back, the more slowly the wetter it is.
fn Grain.give_way(edit self, dent: F32, shove: Vec2, seconds: F32) {
  pushed = shove + vec2(0, -dent * exp(-@depth * 1.1))
  is_yielding = pushed.length_squared() > (@at - @home).length_squared()
  rate: F32 = if is_yielding { 14 } else { mix(4, 1.2, @wet) }
  @at = (@home + pushed).mix(@at, exp(-seconds * rate))
}

// Rain reaches the deeper grains later, and the sea soaks all that lies under its level.
fn Grain.soak(edit self, scene: Scene, seconds: F32) {
  reach = scene.rain * (1.2 + noise(vec2(@home.x * 1.5, 0)) * 2)
  goal = max(saturate(reach - @depth), smoothstep(0.2, -0.2, @home.y - scene.sea.level) * 0.7)
  @wet = mix(goal, @wet, exp(-seconds * 2 / (1 + @depth)))
}

fn Grain.shade(self, scene: Scene) -> Rgb {
  damp = @color.mix(@color * rgb(0.5, 0.56, 0.7), @wet)
  lit = damp * scene.light().mix(shading.gray(0.85), 0.45)
  glowing = lit.mix(water.blue * (@radius * 11 * @glow), saturate(@glow * 3))
  glowing.mix(backdrop.bedrock, smoothstep(3.5, 7.9, @depth))
}

pub fn Ground.draw(self, edit pass: RenderPass, scene: Scene) {
  first = lattice.column_at(scene.left() - 1) * layers
  count = max((lattice.column_at(scene.right() + 1) + 1) * layers - first, 0)
  camera = scene.camera()
  pass.draw(
    :triangles,
    count * corners_each,
    1,
    :alpha,
    (number, _) => {
      grain = try @grains.items().get(first + number / corners_each)
      patches.corner(
        camera,
        number,
        Quad.square(grain.at, grain.radius),
        grain.shade(scene).opaque(),
      )
    },
    (_, patch, _) => pebble(patch),
  )
}

fn pebble(patch: Patch) -> shading.Rgba {
  (patch.color.rgb() * (1 + patch.within.y * 0.3)).with_alpha(
    smoothstep(1.05, 0.75, patch.within.length())
  )
}

// Draws a stroke of light from each loaded grain to the two that it rests on. As `melt` goes from 0
// to 1 the strokes grow wide, faint and blue.
pub fn Ground.draw_roots(self, edit pass: RenderPass, scene: Scene, x: F32, melt: F32) {
  first = lattice.column_at(x - 11) * layers
  count = max(lattice.column_at(x + 11) * layers - first, 0)
  camera = scene.camera()
  pass.draw(
    :triangles,
    count * 2 * corners_each,
    1,
    :add,
    (number, _) => {
      (from, side) = (first + number / corners_each / 2, number / corners_each % 2)
      grain = try @grains.items().get(from)
      tonnes = if side == 0 { grain.load.x } else { grain.load.y }
      if tonnes < 0.004 { return none }

      below = try @grains.items().get(try lattice.beneath(from, side))
      (quad, color) = ray(grain, below.at, tonnes, melt, scene.pixel)
      patches.corner(camera, number, quad, color)
    },
    (_, patch, _) => gleam(patch),
  )
}

// A stroke's ends fade, so that it isn't brighter where it overlaps the next.
fn gleam(patch: Patch) -> shading.Rgba {
  core = saturate(1 - patch.within.y.powi(2)).powi(2)
  patch.color.rgb().with_alpha(patch.color.a * core * smoothstep(1, 0.4, patch.within.x.abs()))
}

fn ray(grain: Grain, to: Vec2, tonnes: F32, melt: F32, pixel: F32) -> (Quad, shading.Rgba) {
  sharp = 0.018 + tonnes.sqrt() * 0.07
  width = max(sharp + melt * melt * (0.25 + grain.depth * 0.14), pixel)
  along = (to - grain.at) * (0.72 + melt * melt * 1.5)
  quad = Quad {
    center: (grain.at + to) / 2,
    across: along,
    down: along.normalize_or_zero().perpendicular() * width,
  }

  color = rgb(1, 0.4 + melt * 0.25, (0.05 + tonnes * 0.06) * (1 - melt))
    .mix(rgb(0.03, 0.55, 1), smoothstep(0.55, 0.85, melt * (0.8 + grain.depth * 0.2)))
  brightness = tonnes.sqrt() * 3.3 * smoothstep(7.6, 0.5, grain.depth)
  (quad, (color * brightness).with_alpha(sharp / width))
}
