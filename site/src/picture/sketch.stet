// People, animals and things are put together on the CPU from two kinds of shape, and then drawn
// all at once.
import gpu
import graphics { RenderPass }
import shading { Quad, Rgb, Rgba, Vec2, direction, mix, noise, saturate, vec2 }
import ./scene { Scene }

// A limb runs from a to b, and tapers from `radius` to `end_radius`. A plate has the corners a to
// d.
data Shape {
  is_plate: Bool,
  a: Vec2,
  b: Vec2,
  c: Vec2,
  d: Vec2,
  radius: F32,
  end_radius: F32,
  color: Rgba,
  waterline: F32,
}

// Shapes are given in a figure's own terms, with x forward and y up from its feet.
pub type Sketch {
  shapes: List<Shape> = [],
  origin: Vec2 = Vec2.zero(),
  forward: Vec2 = vec2(1, 0),
  up: Vec2 = vec2(0, 1),
  scale: F32 = 1,
  waterline: F32 = 0,
}

pub fn Sketch.new() -> Sketch { Sketch {} }

// Begins a figure. One that's turning looks narrower, but never vanishes. If it's farther off than
// the cut, its `waterline` is that much above the sea's level.
pub fn Sketch.place(
  edit self,
  at: Vec2,
  scale: F32 = 1,
  facing: F32 = 1,
  tilt: F32 = 0,
  waterline: F32 = 0,
) {
  @origin = at
  @forward = direction(tilt) * (scale * max(facing.abs(), 0.2).copysign(facing))
  @up = direction(tilt).perpendicular() * scale
  @scale = scale
  @waterline = waterline
}

// Moves on to another part of the same figure, such as a boat's passenger.
pub fn Sketch.shift(edit self, by: Vec2) { @origin = @point(by) }

// Where a point of the present figure is in the world.
pub fn Sketch.point(self, at: Vec2) -> Vec2 { @origin + @forward * at.x + @up * at.y }

// The reverse: which point of the present figure is at this place.
pub fn Sketch.part_at(self, place: Vec2) -> Vec2 {
  away = place - @origin
  vec2(away.dot(@forward) / @forward.length_squared(), away.dot(@up) / @up.length_squared())
}

pub fn Sketch.limb(
  edit self,
  from: Vec2,
  to: Vec2,
  radius: F32,
  end_radius: F32,
  color: Rgb,
  alpha: F32 = 1,
) {
  (a, b) = (@point(from), @point(to))
  @shapes.push(Shape {
    is_plate: false,
    a,
    b,
    c: b,
    d: a,
    radius: radius * @scale,
    end_radius: end_radius * @scale,
    color: color.with_alpha(alpha),
    waterline: @waterline,
  })
}

pub fn Sketch.line(edit self, from: Vec2, to: Vec2, radius: F32, color: Rgb) {
  @limb(from, to, radius, radius, color)
}

pub fn Sketch.dot(edit self, at: Vec2, radius: F32, color: Rgb) { @line(at, at, radius, color) }

// The corners go round a convex shape, in either direction.
pub fn Sketch.plate(edit self, a: Vec2, b: Vec2, c: Vec2, d: Vec2, color: Rgb) {
  @shapes.push(Shape {
    is_plate: true,
    a: @point(a),
    b: @point(b),
    c: @point(c),
    d: @point(d),
    radius: 0,
    end_radius: 0,
    color: color.opaque(),
    waterline: @waterline,
  })
}

pub fn Sketch.box(edit self, low: Vec2, high: Vec2, color: Rgb) {
  @plate(low, vec2(high.x, low.y), high, vec2(low.x, high.y), color)
}

pub fn Sketch.shadow(edit self, reach: F32) {
  @limb(vec2(-reach, 0), vec2(reach, 0), 0.07, 0.07, shading.black, alpha: 0.3)
}

pub fn Sketch.rope(edit self, from: Vec2, to: Vec2, sag: F32, color: Rgb) {
  pieces = 10
  for piece in 0..pieces {
    (start, end) = (F32(piece) / F32(pieces), F32(piece + 1) / F32(pieces))
    @line(hanging(from, to, sag, start), hanging(from, to, sag, end), 0.028, color)
  }
}

// The point that's this far along a rope, from 0 to 1.
pub fn hanging(from: Vec2, to: Vec2, sag: F32, along: F32) -> Vec2 {
  from.mix(to, along) - vec2(0, sag * 4 * along * (1 - along))
}

pub fn Sketch.draw(self, edit pass: RenderPass, scene: Scene) {
  pass.draw_quads(
    gpu.Buffer.of(@shapes),
    :alpha,
    shape => shape.bounds(scene.pixel),
    (pixel, shape) => {
      at = pixel.position_2d()
      brushwork = 0.9 + noise((at - shape.a) * vec2(7, 12)) * 0.2
      (shape.color.rgb() * scene.light_at(at) * brushwork).with_alpha(
        shape.color.a * scene.cover(shape.distance(at)) * shape.visibility(scene, at)
      )
    },
  )
}

fn Shape.bounds(self, margin: F32) -> Quad {
  (low, high) = (@a.min(@b).min(@c).min(@d), @a.max(@b).max(@c).max(@d))
  Quad.rectangle((low + high) / 2, high - low + (max(@radius, @end_radius) + margin) * 2, 0)
}

// What's under water can be seen through the cut, but the open sea above that hides it.
fn Shape.visibility(self, scene: Scene, at: Vec2) -> F32 {
  height = at.y - scene.sea.level
  1 - scene.cover(height - @waterline) + scene.cover(height)
}

fn Shape.distance(self, at: Vec2) -> F32 {
  if @is_plate {
    winding = shading.sign((@c - @a).cross(@d - @b))
    first = max(beyond(at, @a, @b) * winding, beyond(at, @b, @c) * winding)
    return max(first, max(beyond(at, @c, @d) * winding, beyond(at, @d, @a) * winding))
  }

  along = saturate((at - @a).dot(@b - @a) / max((@b - @a).length_squared(), 0.000001))
  (at - @a.mix(@b, along)).length() - mix(@radius, @end_radius, along)
}

// How far a point is to the right of the line from one corner to the next.
fn beyond(at: Vec2, from: Vec2, to: Vec2) -> F32 {
  (at - from).cross((to - from).normalize_or_zero())
}
