// What the viewer's pointers are doing to the picture. One touches the grains, and two of them, or
// the wheel, zoom. The keyboard can do the same.
import shading { Vec2, vec2 }
import extra/gestures { Motion, Placement, Pointers }
import ./picture/camera { Gaze }

pub var has_tried = false

var pointers = Pointers.new()
var pressed_at: Vec2? = none

// A finger and a pen's tip are given the number of a mouse's main button. `down` has the id of each
// pointer that's pressing with that, and the others are ignored.
const main_button = 0
var down = Set<Int>()

// The space bar puts a finger down here, just under the surface, and then the arrows move it.
const below_the_house = vec2(0.5, 0.67)
var keyed_at: Vec2? = none

// This is in window widths and heights, so that it's still right after a resize.
var placement = Placement {}

pub fn gaze() -> Gaze {
  (x, y) = @placement.point_under(0.5, 0.5)
  finger = if @pressed_at is none { @keyed_at } else { @pressed_at }
  Gaze { middle: vec2(F32(x), F32(y)), zoom: F32(@placement.scale), finger }
}

pub fn press(event: PointerEvent) {
  if event.button != main_button { return }

  @has_tried = true
  @down.add(event.id)
  @pointers.press(event)
  track(event)
}

pub fn move(event: PointerEvent) {
  if not @down.has(event.id) { return }

  if @pointers.move(event) is some(motion) and motion.pointer_count > 1 { zoom(motion, event) }
  track(event)
}

pub fn lift(event: PointerEvent) {
  if not @down.has(event.id) { return }

  @down.swap_remove(event.id)
  @pointers.cancel(event)
  @pressed_at = none
}

pub fn turn_wheel(event: PointerEvent) { zoom(gestures.wheel(event, always_zooms: true), event) }

pub fn press_key(event: KeyEvent) {
  if event.key == " " {
    @keyed_at = @keyed_at else below_the_house
  } else {
    motion = gestures.key(event, 1.0, 1.0) else return
    if @keyed_at is some(at) and motion.scale == 1.0 {
      @keyed_at = (at - vec2(F32(motion.dx), F32(motion.dy)) / 2).map(shading.saturate)
    } else {
      follow(motion)
    }
  }

  @has_tried = true
  event.prevent_default()
}

pub fn lift_key() { @keyed_at = none }

fn track(event: PointerEvent) {
  at = vec2(F32(event.x / max(event.width, 1.0)), F32(event.y / max(event.height, 1.0)))
  @pressed_at = if @pointers.count() == 1 { at } else { none }
}

fn zoom(motion: Motion, event: PointerEvent) {
  (width, height) = (max(event.width, 1.0), max(event.height, 1.0))
  follow(Motion {
    x: motion.x / width,
    y: motion.y / height,
    dx: motion.dx / width,
    dy: motion.dy / height,
    scale: motion.scale,
  })
}

// Zooming in stays within the usual view, and zooming out keeps that in the middle.
fn follow(motion: Motion) {
  @placement.follow(motion, min_scale: 0.4, max_scale: 4.0)
  spare = 1.0 - @placement.scale
  (low, high) = if spare < 0.0 { (spare, 0.0) } else { (spare / 2.0, spare / 2.0) }
  @placement.x = @placement.x.clamp(low, high)
  @placement.y = @placement.y.clamp(low, high)
}
