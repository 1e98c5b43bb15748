// The viewer's finger among the grains. It moves them about, but never the house.
import shading { Vec2, exp, mix, smoothstep }

// `strength` rises to 1 while the finger is down, and fades after it's lifted.
pub data Touch {
  at: Vec2 = Vec2.zero(),
  velocity: Vec2 = Vec2.zero(),
  strength: F32 = 0,
  is_down: Bool = false,
}

pub fn Touch.follow(edit self, finger: Vec2?, seconds: F32) {
  at = finger else @at
  @velocity = if @is_down { (at - @at) / max(seconds, 0.01) } else { Vec2.zero() }
  (@at, @is_down) = (at, finger is not none)
  @strength =
    mix(if @is_down { 1 } else { 0 }, @strength, exp(-seconds * (if @is_down { 12 } else { 3 })))
}

// How far a grain of the ground is shoved aside, to open a hole.
pub fn Touch.shove(self, grain: Vec2) -> Vec2 {
  distance = (grain - @at).length()
  opening = (distance * distance + @strength * 0.8).sqrt() - distance
  (grain - @at).normalize_or_zero() * (opening * smoothstep(3, 0.5, distance))
}

// The speed that it gives the water, which it drags along and spins into an eddy.
pub fn Touch.stir(self, grain: Vec2) -> Vec2 {
  away = grain - @at
  dragged = @velocity / (1 + @velocity.length() * 0.12)
  (dragged + away.perpendicular() * 4 - away) * (exp(-away.length_squared() * 0.3) * @strength)
}
