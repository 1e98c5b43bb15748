// The page: it finds a GPU, and has the world move and draw itself on each frame.
import browser
import gpu
import graphics
import widgets/tooltips { Tooltips }
import ./hand
import ./panel { Heading, Panel }
import ./picture/picture { Picture }
import ./session

var screen: HTMLCanvasElement? = none
var has_gpu: Bool? = none

// A browser may take its GPU away, as after a long sleep, and then have none for a while.
task find_gpu {
  loop {
    @has_gpu = await gpu.start()
    if @has_gpu == true {
      await gpu.lost()
      @has_gpu = none
    }

    await sleep(2s)
  }
}

task play {
  run while @has_gpu == true and @screen is some(canvas)
  restart on session.cuts

  var picture = Picture(session.current)
  var last_frame = await Window.next_frame()
  loop {
    now = await Window.next_frame()

    // A hidden tab gets no frames, so the gap is limited.
    seconds = F32(min((now - last_frame) / 1000.0, 0.25))
    last_frame = now
    graphics.resize_to_display(canvas, most_pixels: 3_000_000)
    session.advance(seconds)
    picture.show(canvas, session.current, hand.gaze(), seconds)
  }
}

view Page() {
  <main class="dark">
    <canvas
      role="img"
      tabindex="0"
      aria-label="Neighbours and oxen move a house over a coast that's cut open. Its weight shows as golden roots in the ground, and as a blue glow in the sea."
      on.mount={@screen = element}
      on.pointerdown={hand.press(event)}
      on.pointermove={hand.move(event)}
      on.pointerup={hand.lift(event)}
      on.pointercancel={hand.lift(event)}
      on.wheel.prevent={hand.turn_wheel(event)}
      on.keydown={hand.press_key(event)}
      on.keyup={if event.key == " " { hand.lift_key() }}
      on.blur={hand.lift_key()}
    ></canvas>
    if @has_gpu == false {
      <p class="no-gpu">"This page needs a browser that has WebGPU."</p>
    } else {
      <Heading/>
      <Panel/>
    }
    <Tooltips/>
  </main>
}
