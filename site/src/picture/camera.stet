// The view, which follows the house and leaves room for whoever has the ropes.
import shading { Vec2, clamp, exp, mix, vec2 }
import ../land/coast
import ../minga/minga { Minga }
import ./scene { Scene }

// The viewer's part in it. `middle` is the point of the usual view that they've zoomed in on, and
// `finger` is where they're pressing. Both run from (0, 0) to (1, 1) across the window.
pub data Gaze { middle: Vec2 = vec2(0.5, 0.5), zoom: F32 = 1, finger: Vec2? = none }

// It shows at least `span` meters of the coast, around a point that's `lead` ahead of the house.
// `level` is the height of what the house stands on. `concern` runs from 0 to 1 as it makes room
// for tired oxen.
pub type Camera { lead: F32, span: F32, level: F32, concern: F32 }

// How far ahead of the house the first team's steam, pail and drover reach.
const first_drover: F32 = 12

pub fn Camera.new(minga: Minga) -> Camera {
  (behind, usually_ahead) = room_needed(minga)
  ahead = max(usually_ahead, farthest_helper(minga) + 4 - minga.house.x())
  level = max(minga.land.height(minga.house.x() + 1), minga.sea.level)
  are_tired =
    (minga.near.herd + minga.far.herd).any(team => team.is_hitched and team.weariness() > 0)
  concern: F32 = if are_tired or minga.is_halted() { 1 } else { 0 }
  Camera { lead: (ahead - behind) / 2, span: ahead + behind, level, concern }
}

fn room_needed(minga: Minga) -> (F32, F32) {
  match minga.stage {
    :hauling | :climbing => (16, 9.5 + F32(max(minga.settings.teams, 3)) * 3.3)
    :launching => (19, 17)
    :crossing => (13, 13 + F32(max(minga.settings.boats, 2)) * 5)
    :landing => (11, 27)
    :home => (8, 26)
  }
}

// Oxen that pull from the shallows, and boats that pull from the channel, may be a long way off.
// Boats that only wait for the flood don't count, so that it's seen from close by.
fn farthest_helper(minga: Minga) -> F32 {
  oxen = minga.far.herd.filter(team => team.is_hitched).map(team => team.feet.x)
  are_under_way = minga.help().pace > 0 or minga.house.forces.pull > 0
  boats = minga.fleet.filter(boat => boat.is_towing and are_under_way).map(boat => boat.x)
  (oxen + boats).max() else minga.house.x()
}

pub fn Camera.follow(edit self, minga: Minga, seconds: F32) {
  (goal, lag) = (Camera(minga), exp(-seconds * 0.6))
  @lead = mix(goal.lead, @lead, lag)
  @span = mix(goal.span, @span, lag)
  @concern = mix(goal.concern, @concern, lag)
  @level = mix(goal.level, @level, lag.powi(3))
}

pub fn Camera.scene(self, minga: Minga, width: F32, height: F32, gaze: Gaze = Gaze {}) -> Scene {
  // A narrow window gives up some of the procession, so that the house isn't tiny.
  aspect = width / height
  narrowed = max(@span * clamp(aspect, 0.55, 1), 20 * aspect)
  lead = @lead * min(narrowed / @span, 1)

  // But it keeps the first team's heads in view while they're tired or drinking.
  extra = max(first_drover - lead - narrowed / 2, 0) * @concern
  across = narrowed + extra
  usual = vec2(minga.house.x() + lead + extra / 2, @level + 1.2)
  size = vec2(1, 1 / aspect) * min(across / gaze.zoom, coast.length)

  // Zooming out adds more sky than bedrock.
  skyward = vec2(0, max(size.y - across / aspect, 0) * 0.25)
  center = usual + skyward + (gaze.middle - 0.5) * vec2(across, -across / aspect)
  Scene {
    coast: minga.land,
    sea: minga.sea,
    rain: minga.wetness,
    hour: minga.progress() * 0.78 + min(minga.seconds_home / 80, 0.22),
    center: vec2(clamp(center.x, size.x / 2, coast.length - size.x / 2), center.y),
    size,
    pixel: size.x / width,
    horizon: mix(minga.sea.level, @level, 0.85) + 3.2,
  }
}
