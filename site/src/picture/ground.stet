// The ground, cut open. Its grains live on the GPU.
import gpu
import graphics { RenderPass }
import shading { Quad, Rgb, Vec2, exp, mix, noise, random, rgb, saturate, smoothstep, vec2 }
import ../land/coast { Coast }
import ../land/lattice { grain_width, layer_height, layers }
import ./backdrop
import ./patches { Patch, corners_each }
import ./scene { Scene }

// `wet` runs from 0 to 1, and `depth` is in meters under the surface.
data Grain { home: Vec2, at: Vec2, depth: F32, radius: F32, color: Rgb, wet: F32 = 0 }

// The grains are kept column by column, so that those in view are next to each other.
pub type Ground { grains: gpu.Buffer<Grain> }

pub fn Ground.new(land: Coast) -> Ground {
  Ground { grains: gpu.Buffer.filled_by(lattice.grain_count, number => Grain.new(land, number)) }
}

fn Grain.new(land: Coast, number: Size) -> Grain {
  (column, layer) = (number / layers, number % layers)
  packed = vec2((F32(column) + F32(layer % 2) / 2) * grain_width, (F32(layer) + 0.3) * layer_height)

  // Bending the layers and shaking each grain hides how regular the packing is.
  bend =
    vec2(noise(packed * 1.1) - 0.5, noise(packed * 0.9 + 31) - 0.5) * (saturate(packed.y) * 0.42)
  shake = vec2(random(number * 4) - 0.5, random(number * 4 + 1) - 0.5) * 0.075
  loose = packed + bend + shake
  home = vec2(loose.x, land.height(loose.x) - loose.y)
  Grain {
    home,
    at: home,
    depth: loose.y,
    radius: grain_width * (0.42 + random(number * 4 + 2).powi(3) * 0.24),
    color: stratum(land, home, loose.y, random(number * 4 + 3)),
  }
}

// Turf, peat or sand lies on top, then red volcanic loam, a seam of ash, and glacial gravel.
fn stratum(land: Coast, at: Vec2, depth: F32, chance: F32) -> Rgb {
  down = depth + (noise(vec2(at.x * 0.12, at.y * 0.3)) - 0.5) * 1.6 + (chance - 0.5) * 0.4
  soil = rgb(0.105, 0.056, 0.028).mix(rgb(0.055, 0.036, 0.026), land.bog(at.x))
  turf = soil.mix(rgb(0.09, 0.2, 0.03), smoothstep(0.3, 0.1, depth) * (1 - land.bog(at.x)))
  sand = rgb(0.13, 0.1, 0.062).mix(rgb(0.36, 0.28, 0.17), exp(-depth * 2.5))
  color = turf
    .mix(sand, smoothstep(-0.2, 0.2, coast.sandiness(at.x) * 1.4 - 0.2 - chance))
    .mix(rgb(0.115, 0.044, 0.024), smoothstep(1.7, 2.1, down))
    .mix(rgb(0.12, 0.09, 0.07), smoothstep(3.5, 3.7, down))
    .mix(rgb(0.045, 0.045, 0.06), smoothstep(3.9, 4.2, down))
  color * (0.7 + shading.fract(chance * 37).powi(2) * 0.7)
}

pub fn Ground.step(edit self, scene: Scene, seconds: F32) {
  @grains.each((_, edit grain) => grain.soak(scene, seconds))
}

// Rain reaches the deeper grains later, and the sea soaks all that lies under its level.
fn Grain.soak(edit self, scene: Scene, seconds: F32) {
  reach = scene.rain * (1.2 + noise(vec2(@home.x * 1.5, 0)) * 2)
  goal = max(saturate(reach - @depth), smoothstep(0.2, -0.2, @home.y - scene.sea.level) * 0.7)
  @wet = mix(goal, @wet, exp(-seconds * 2 / (1 + @depth)))
}

fn Grain.shade(self, scene: Scene) -> Rgb {
  damp = @color.mix(@color * rgb(0.5, 0.56, 0.7), @wet)
  lit = damp * scene.light().mix(shading.gray(0.85), 0.45)
  lit.mix(backdrop.bedrock, smoothstep(3.5, 7.9, @depth))
}

pub fn Ground.draw(self, edit pass: RenderPass, scene: Scene) {
  first = lattice.column_at(scene.left() - 1) * layers
  count = max((lattice.column_at(scene.right() + 1) + 1) * layers - first, 0)
  camera = scene.camera()
  pass.draw(
    :triangles,
    count * corners_each,
    1,
    :alpha,
    (number, _) => {
      grain = try @grains.items().get(first + number / corners_each)
      patches.corner(
        camera,
        number,
        Quad.square(grain.at, grain.radius),
        grain.shade(scene).opaque(),
      )
    },
    (_, patch, _) => pebble(patch),
  )
}

fn pebble(patch: Patch) -> shading.Rgba {
  (patch.color.rgb() * (1 + patch.within.y * 0.3)).with_alpha(
    smoothstep(1.05, 0.75, patch.within.length())
  )
}
