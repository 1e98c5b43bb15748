// Grains are drawn as one long run of triangles, so that a draw can leave out those not in view.
import shading { Camera2d, Quad, Rgba, Vec2, Vec4, vec2 }

pub const corners_each = 6

// `within` runs from -1 to 1 across a patch, each way.
pub data Patch { within: Vec2, color: Rgba }

// A corner of one of the two triangles that make a quad.
pub fn corner(camera: Camera2d, number: Size, quad: Quad, color: Rgba) -> (Vec4, Patch) {
  which = number % corners_each
  within = vec2(if which is 1 | 4 | 5 { 1 } else { -1 }, if which is 2 | 3 | 5 { 1 } else { -1 })
  at = quad.center + quad.across * within.x + quad.down * within.y
  (camera.project(at), Patch { within, color })
}
