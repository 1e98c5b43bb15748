// What the viewer's pointers are doing to the picture. One touches the grains, and two of them, or
// the wheel, zoom.
import shading { Vec2, vec2 }
import extra/gestures { Motion, Placement, Pointers }
import ./picture/camera { Gaze }

pub var has_tried = false

var pointers = Pointers.new()
var pressed_at: Vec2? = none

// This is in window widths and heights, so that it's still right after a resize.
var placement = Placement {}

pub fn gaze() -> Gaze {
  (x, y) = @placement.point_under(0.5, 0.5)
  Gaze { middle: vec2(F32(x), F32(y)), zoom: F32(@placement.scale), finger: @pressed_at }
}

pub fn press(event: PointerEvent) {
  @has_tried = true
  @pointers.press(event)
  track(event)
}

pub fn move(event: PointerEvent) {
  if @pointers.move(event) is some(motion) and motion.pointer_count > 1 { zoom(motion, event) }
  track(event)
}

pub fn lift(event: PointerEvent) {
  @pointers.cancel(event)
  @pressed_at = none
}

pub fn turn_wheel(event: PointerEvent) { zoom(gestures.wheel(event, always_zooms: true), event) }

fn track(event: PointerEvent) {
  at = vec2(F32(event.x / max(event.width, 1.0)), F32(event.y / max(event.height, 1.0)))
  @pressed_at = if @pointers.count() == 1 { at } else { none }
}

// Zooming in stays within the usual view, and zooming out keeps that in the middle.
fn zoom(motion: Motion, event: PointerEvent) {
  (width, height) = (max(event.width, 1.0), max(event.height, 1.0))
  scaled = Motion {
    x: motion.x / width,
    y: motion.y / height,
    dx: motion.dx / width,
    dy: motion.dy / height,
    scale: motion.scale,
  }

  @placement.follow(scaled, min_scale: 0.4, max_scale: 4.0)
  spare = 1.0 - @placement.scale
  (low, high) = if spare < 0.0 { (spare, 0.0) } else { (spare / 2.0, spare / 2.0) }
  @placement.x = @placement.x.clamp(low, high)
  @placement.y = @placement.y.clamp(low, high)
}
