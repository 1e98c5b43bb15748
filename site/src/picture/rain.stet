// The rain, which falls in front of everything, and stops at the ground and the sea.
import shading { Rgba, Vec2, abs, floor, fract, noise, rgb, smoothstep, step, vec2 }
import ./scene { Scene }

pub fn color_at(scene: Scene, at: Vec2) -> Rgba {
  if at.y < max(scene.coast.height(at.x), scene.sea.surface(at.x)) { return shading.transparent }

  streaks = sheet(scene, at, 2.2) * 0.45 + sheet(scene, at, 4.3) * 0.3
  (rgb(0.85, 0.92, 1) * scene.light()).with_alpha(streaks * (0.5 + scene.rain * 0.3))
}

// A sheet of rain is a slanted grid that slides down. Harder rain puts drops in more of its cells.
fn sheet(scene: Scene, at: Vec2, columns_per_meter: F32) -> F32 {
  across = (at.x + at.y * 0.22) * columns_per_meter

  // Each column falls at its own speed, or a downpour would repeat itself.
  down =
    at.y * columns_per_meter * 0.2 + (scene.sea.time + 9) * (5 + noise(vec2(floor(across), 0)) * 2)
  has_drop = step(noise(vec2(floor(across), floor(down))), scene.rain * scene.rain - 0.005)
  line = smoothstep(0.012 + scene.pixel, 0, abs(fract(across) - 0.5) / columns_per_meter)
  has_drop * line * smoothstep(0.45, 0, fract(down))
}
