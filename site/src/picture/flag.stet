// Chile's flag, which flies from the house and from each boat.
import shading { Vec2, rgb, sin, vec2 }
import ./sketch { Sketch }

const pole = rgb(0.8, 0.76, 0.66)

pub fn add(edit sketch: Sketch, foot: Vec2, height: F32, time: F32) {
  (top, size) = (foot + vec2(0, height), height * 0.2)
  sketch.line(foot, top, 0.02, pole)
  for panel in 0..3 {
    from = top + vec2(-F32(panel), sin(time * 5 - F32(panel) * 1.5) * F32(panel) * 0.1) * size
    to = top
      + vec2(-F32(panel + 1), sin(time * 5 - F32(panel + 1) * 1.5) * F32(panel + 1) * 0.1) * size
      - vec2(0.02, 0)
    drop = vec2(0, -size)
    sketch.plate(from, to, to + drop * 2, from + drop * 2, rgb(0.7, 0.03, 0.03))
    sketch.plate(
      from,
      to,
      to + drop,
      from + drop,
      if panel == 0 { rgb(0.01, 0.06, 0.4) } else { shading.white },
    )
  }

  sketch.dot(top - vec2(size, size) / 2, size * 0.2, shading.white)
}
