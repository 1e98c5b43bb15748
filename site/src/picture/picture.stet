// The picture of a minga. It only watches, so it can be made again if the GPU is lost.
import browser
import graphics { Frame, RenderPass }
import shading
import ../minga/minga { Minga }
import ./backdrop
import ./camera { Camera, Gaze }
import ./cast
import ./glow
import ./ground { Ground }
import ./pressing { Pressing }
import ./rain
import ./scene { Scene }
import ./shingles { Paint }
import ./touch { Touch }
import ./water { Hull, Water }

pub type Picture {
  camera: Camera,
  paint: Paint,
  ground: Ground,
  water: Water,
  touch: Touch = Touch {},
}

pub fn Picture.new(minga: Minga) -> Picture {
  Picture {
    camera: Camera(minga),
    paint: Paint(minga.seed),
    ground: Ground(minga.land),
    water: Water(minga.land),
  }
}

// Moves the grains on by the time since the last frame, and draws the next.
pub fn Picture.show(edit self, canvas: HTMLCanvasElement, minga: Minga, gaze: Gaze, seconds: F32) {
  var frame = Frame.new(canvas)
  @camera.follow(minga, seconds)
  var scene = @camera.scene(minga, F32(frame.width), F32(frame.height), gaze)
  @touch.follow(gaze.finger.map(point => scene.under(point)), seconds)
  scene.touch = @touch

  @ground.step(scene, Pressing(minga.house, scene), Hull(minga.house), seconds)
  @water.step(scene, Hull(minga.house), seconds)
  sharp = frame.render_to_texture(
    frame.width,
    frame.height,
    shading.transparent,
    (edit pass) => @draw(edit pass, minga, scene),
  )
  glow.finish(frame, sharp)
}

fn Picture.draw(self, edit pass: RenderPass, minga: Minga, scene: Scene) {
  pass.camera = scene.camera()
  pass.fill(pixel => backdrop.color_at(scene, pixel.position_2d()))
  @ground.draw(edit pass, scene)
  @ground.draw_roots(edit pass, scene, minga.house.x(), minga.house.water_share())
  cast.behind_house(minga, scene).draw(edit pass, scene)
  shingles.draw(edit pass, scene, minga.house, @paint)
  cast.before_house(minga, scene).draw(edit pass, scene)
  @water.draw(edit pass, scene, Hull(minga.house))
  pass.fill_with_alpha(:alpha, pixel => rain.color_at(scene, pixel.position_2d()))
}
