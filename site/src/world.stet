// The whole world, which the page steps and draws.
import browser
import graphics { Frame }
import shading { vec2 }
import ./land/coast { Coast }
import ./land/sea { Sea }
import ./picture/backdrop
import ./picture/ground { Ground }
import ./picture/scene { Scene }

pub type World { coast: Coast, sea: Sea = Sea {}, ground: Ground }

pub fn World.new(seed: u16) -> World { World { coast: Coast(seed), ground: Ground(Coast(seed)) } }

pub fn World.show(edit self, canvas: HTMLCanvasElement, seconds: F32) {
  @sea.time += seconds
  frame = Frame.new(canvas)
  center = @coast.ground_at(24)
  scene = Scene {
    coast: @coast,
    sea: @sea,
    rain: 0.3,
    wetness: 0.3,
    hour: 0,
    center: center + vec2(0, 2),
    size: vec2(F32(frame.width) / F32(frame.height), 1) * 21,
    pixel: 21 / F32(frame.height),
    horizon: center.y + 2,
  }

  @ground.step(scene, seconds)
  frame.render_to_screen(shading.black, (edit pass) => {
    pass.camera = scene.camera()
    pass.fill(pixel => backdrop.color_at(scene, pixel.position_2d()))
    @ground.draw(edit pass, scene)
  })
}
