// The last passes, which let bright light spill over what's around it.
import graphics { Frame, Texture }
import shading { Rgb, Vec2, black, exp, smoothstep, transparent, vec2 }

pub fn finish(take frame: Frame, sharp: Texture) {
  reach = 0.028 * vec2(F32(frame.height) / F32(frame.width), 1)
  bright = blur(edit frame, sharp, reach * vec2(1, 0), true)
  halo = blur(edit frame, bright, reach * vec2(0, 1), false)
  frame.render_to_screen(black, (edit pass) => pass.fill(pixel => {
    vignette = 1.04 - (pixel.uv - 0.5).length_squared() * 0.4
    (
      (pixel.sample(sharp, pixel.uv).rgb() + pixel.sample(halo, pixel.uv).rgb() * 0.6) * vignette
    ).map(soften)
  }))
}

const taps = 8

fn blur(edit frame: Frame, source: Texture, reach: Vec2, only_bright: Bool) -> Texture {
  frame.render_to_texture(
    frame.width / 4 + 1,
    frame.height / 4 + 1,
    transparent,
    (edit pass) => pass.fill(pixel => {
      var sum = black
      for tap in -taps..=taps {
        away = F32(tap) / F32(taps)
        color = source.sample(pixel.uv + reach * away).rgb()
        sum += (if only_bright { highlights(color) } else { color }) * exp(-away * away * 3)
      }

      sum / F32(taps)
    }),
  )
}

fn highlights(color: Rgb) -> Rgb { color * smoothstep(0.95, 1.6, max(color.r, color.b)) }

// Light that's brighter than the screen can show eases toward white, and isn't cut off.
fn soften(amount: F32) -> F32 {
  if amount < 0.7 { amount } else { 1 - 0.3 * exp((0.7 - amount) / 0.3) }
}
