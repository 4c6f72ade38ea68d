// The page: it moves the world on and draws it at each frame.
import browser
import gpu
import graphics
import shading { vec2 }
import ./game/banks
import ./picture/camera
import ./picture/scene { Scene }

// A hidden tab gets no frames, so the time between two is limited.
const longest_frame_ms = 100.0

var screen: HTMLCanvasElement? = none
var has_gpu: Bool? = none

// A browser may take its GPU away, as after a long sleep, and then have none for a while.
task find_gpu {
  loop {
    @has_gpu = await gpu.start()
    if @has_gpu == true {
      await gpu.lost()
      @has_gpu = none
    }

    await sleep(2s)
  }
}

task play {
  run while @has_gpu == true and @screen is some(canvas)

  heap = banks.all[0].lay_down()
  var picture = Scene(heap)
  var last_frame = await Window.next_frame()
  loop {
    now = await Window.next_frame()
    seconds = F32(min(now - last_frame, longest_frame_ms) / 1000.0)
    last_frame = now
    graphics.resize_to_display(canvas)
    picture.follow(heap, seconds)
    picture.draw(
      canvas,
      camera.fit(vec2(F32(canvas.width), F32(canvas.height))),
      banks.all[0].height,
    )
  }
}

view Page() {
  <main>
    <canvas
      role="img"
      aria-label="A bank of grains that glow by the load they bear."
      on.mount={@screen = element}
    ></canvas>
    if @has_gpu == false { <p>"This page needs WebGPU."</p> }
  </main>
}
