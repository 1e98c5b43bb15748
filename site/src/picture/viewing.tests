// Helpers for tests that look at the shapes that are drawn.
import ../minga/minga { Minga }
import ./camera { Camera, Gaze }
import ./cast
import ./scene { Scene }
import ./sketch { Sketch }

// What a 1600 by 900 window shows, once the camera has caught up.
pub fn wide_scene(minga: Minga, gaze: Gaze = Gaze {}) -> Scene {
  Camera(minga).scene(minga, 1600, 900, gaze)
}

// All that's sketched in that window: first what's behind the house, and then what's before it.
pub fn layers(minga: Minga) -> List<Sketch> {
  scene = wide_scene(minga)
  [cast.behind_house(minga, scene), cast.before_house(minga, scene)]
}
