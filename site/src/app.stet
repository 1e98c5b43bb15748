// The page: it finds a GPU, and has the world move and draw itself on each frame.
import browser
import gpu
import graphics
import widgets/tooltips { Tooltips }
import ./panel { Heading, Panel }
import ./picture/picture { Picture }
import ./session

var screen: HTMLCanvasElement? = none
var has_gpu: Bool? = none

// A browser may take its GPU away, as after a long sleep, and then have none for a while.
task find_gpu {
  loop {
    @has_gpu = await gpu.start()
    if @has_gpu == true {
      await gpu.lost()
      @has_gpu = none
    }

    await sleep(2s)
  }
}

task play {
  run while @has_gpu == true and @screen is some(canvas)
  restart on session.cuts

  var picture = Picture(session.current)
  var last_frame = await Window.next_frame()
  loop {
    now = await Window.next_frame()

    // A hidden tab gets no frames, so the gap is limited.
    seconds = F32(min((now - last_frame) / 1000.0, 0.25))
    last_frame = now
    graphics.resize_to_display(canvas)
    session.advance(seconds)
    picture.show(canvas, session.current, seconds)
  }
}

view Page() {
  <main class="dark">
    <canvas
      role="img"
      aria-label="A coast in Chiloé, cut open"
      on.mount={@screen = element}
    ></canvas>
    if @has_gpu == false {
      <p class="no-gpu">"This page needs a browser that has WebGPU."</p>
    } else {
      <Heading/>
      <Panel/>
    }
    <Tooltips/>
  </main>
}
