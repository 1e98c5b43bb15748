// The sky, with its clouds, sun, rainbow and stars. A place in it is measured from the point of the
// horizon that's in the middle of the view.
import shading { Rgb, Vec2, exp, floor, fract, mix, noise, rgb, saturate, sin, smoothstep, vec2 }
import ./scene { Scene }

// Noise with finer noise on top, from 0 to 1.
pub fn rough(at: Vec2) -> F32 {
  noise(at) * 0.56 + noise(at * 2.1 + 17) * 0.29 + noise(at * 4.7 + 5) * 0.15
}

// The color of the air at the horizon, which distant things fade into.
pub fn haze(scene: Scene) -> Rgb {
  clear = scene.by_hour(rgb(0.78, 0.82, 0.74), rgb(1, 0.55, 0.25), rgb(0.5, 0.17, 0.14))
  clear.mix(rgb(0.6, 0.64, 0.62) * scene.light(), scene.rain * scene.rain * 0.85)
}

fn sun(scene: Scene) -> Vec2 {
  vec2(mix(-9, 18, scene.hour), 11.5 - 14 * smoothstep(0.25, 1.2, scene.hour))
}

// The light on the sea under the sun.
pub fn glitter(scene: Scene, x: F32) -> Rgb {
  rgb(1, 0.7, 0.36)
    * (exp(-((x - sun(scene).x) / 3).powi(2)) * (1 - scene.rain) * (1 - scene.dusk()))
}

pub fn color_at(scene: Scene, at: Vec2) -> Rgb {
  blue = scene.by_hour(rgb(0.13, 0.38, 0.6), rgb(0.1, 0.24, 0.56), rgb(0.008, 0.016, 0.07))
  zenith = blue.mix(rgb(0.2, 0.26, 0.3) * scene.light(), scene.rain * scene.rain)
  from_sun = (at - sun(scene)).length()
  sunshine = smoothstep(0.75, 0.65, from_sun) * 1.6 + exp(-from_sun * 0.4) * 0.5
  open = zenith.mix(haze(scene), exp(-max(at.y, 0) * mix(0.24, 0.34, scene.dusk())))
    + rgb(1, 0.78, 0.45) * (sunshine * (1 - scene.rain))
    + rgb(0.8, 0.85, 1) * stars(scene, at)
  with_clouds(scene, at, open) + rainbow(scene, at)
}

// A cloud is bright where it thins toward the top, and gray underneath.
fn with_clouds(scene: Scene, at: Vec2, behind: Rgb) -> Rgb {
  drifted = vec2(at.x + scene.center.x * 0.08 + scene.sea.time * 0.12, at.y) * vec2(0.11, 0.33)
    + scene.coast.grain
  thickness = rough(drifted) + (noise(drifted * vec2(22, 9)) - 0.5) * 0.035
  edge = mix(0.62, 0.22, scene.rain) + smoothstep(5.5, 1, at.y) * 0.25
  lit = saturate(0.55 + (thickness - rough(drifted + vec2(0.05, 0.22))) * 4.5)
  bright = scene.by_hour(rgb(0.95, 0.94, 0.88), rgb(1, 0.7, 0.48), rgb(0.05, 0.045, 0.11))
  shaded = scene.by_hour(rgb(0.42, 0.52, 0.62), rgb(0.42, 0.33, 0.42), rgb(0.17, 0.07, 0.12))
  cloud = shaded.mix(bright, lit) * (1 - scene.rain * scene.rain * 0.62)
  behind.mix(cloud, smoothstep(edge, edge + 0.04, thickness) * 0.92)
}

fn stars(scene: Scene, at: Vec2) -> F32 {
  cell = (at * 1.4).map(floor)
  chance = noise(cell)
  away = (at * 1.4).map(fract) - vec2(noise(cell + 40), noise(cell + 80)) * 0.8 - 0.1
  twinkle = 0.7 + sin(scene.sea.time * 2 + chance * 90) * 0.3
  smoothstep(0.07, 0.01, away.length()) * chance.powi(3) * twinkle * scene.dusk()
    * smoothstep(3, 8, at.y)
}

// It takes both sun and rain.
fn rainbow(scene: Scene, at: Vec2) -> Rgb {
  across = ((at - vec2(9, -5)).length() - 13.5) * 2.6
  bands = rgb(across - 0.9, across, across + 0.9).map(off => exp(-off * off * 1.3))
  showers = smoothstep(0.15, 0.4, scene.rain) * smoothstep(0.85, 0.55, scene.rain)
  passing = smoothstep(-0.3, 0.7, shading.cos(scene.sea.time * 0.05))
  bands * (passing * showers * (1 - scene.evening()) * 0.2)
}
