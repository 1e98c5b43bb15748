// What every shader needs to know: the place, the weather, the light and the part that's in view.
import shading { Camera2d, Rgb, Vec2, gray, rgb, smoothstep, vec2 }
import ../land/coast { Coast }
import ../land/sea { Sea }
import ./touch { Touch }

// `hour` runs from 0 in the morning to 1 at dusk. `center`, `size` and `pixel` are in meters, and
// `horizon` is the height at which the distant sea meets the sky.
pub data Scene {
  coast: Coast,
  sea: Sea,
  rain: F32,
  hour: F32,
  center: Vec2,
  size: Vec2,
  pixel: F32,
  horizon: F32,
  touch: Touch = Touch {},
}

// The height is negative so that y runs up.
pub fn Scene.camera(self) -> Camera2d {
  Camera2d { top_left: @center + @size * vec2(-0.5, 0.5), size: @size * vec2(1, -1) }
}

// The place that's drawn at a point of the window, which runs from (0, 0) to (1, 1).
pub fn Scene.under(self, point: Vec2) -> Vec2 { @camera().top_left + point * @camera().size }

pub fn Scene.left(self) -> F32 { @center.x - @size.x / 2 }
pub fn Scene.right(self) -> F32 { @center.x + @size.x / 2 }

// Whether any of a thing is in view, if it reaches this far to each side of x.
pub fn Scene.shows(self, x: F32, reach: F32) -> Bool { @left() - reach < x < @right() + reach }

// How much of a pixel is inside a shape, given how far its middle is outside.
pub fn Scene.cover(self, distance: F32) -> F32 { shading.saturate(0.5 - distance / @pixel) }

pub fn Scene.evening(self) -> F32 { smoothstep(0.3, 0.75, @hour) }
pub fn Scene.dusk(self) -> F32 { smoothstep(0.72, 1, @hour) }

// Chooses between three colors by the time of day.
pub fn Scene.by_hour(self, day: Rgb, evening: Rgb, dusk: Rgb) -> Rgb {
  day.mix(evening, @evening()).mix(dusk, @dusk())
}

// Everything above the ground is tinted by this, which makes the parts look like one place.
pub fn Scene.light(self) -> Rgb {
  @by_hour(rgb(1, 1, 0.96), rgb(1.05, 0.86, 0.68), rgb(0.26, 0.25, 0.42))
    * gray(1).mix(rgb(0.6, 0.68, 0.78), @rain * @rain)
}

// The same with the warm light of the feast, for things that are near enough to catch it.
pub fn Scene.light_at(self, at: Vec2) -> Rgb {
  away = (at - vec2(coast.hearth, @coast.far_rise)) / vec2(13, 3.6)
  @light() + rgb(0.9, 0.5, 0.14) * (@dusk() * shading.exp(-away.length_squared()))
}
