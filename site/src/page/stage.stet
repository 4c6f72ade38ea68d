// The canvas: it draws the excavation at each frame, and passes the pointer on to the session.
import browser
import gpu
import graphics
import shading { Vec2, vec2 }
import ../picture/camera
import ../picture/guides { Aim }
import ../picture/scene { Scene }
import ./session
import ./sound

// A hidden tab gets no frames, so the time between two is limited.
const longest_frame_ms = 100.0

var screen: HTMLCanvasElement? = none
pub var has_gpu: Bool? = none

// A browser may take its GPU away, as after a long sleep, and then have none for a while.
task find_gpu {
  loop {
    @has_gpu = await gpu.start()
    if @has_gpu == true {
      await gpu.lost()
      @has_gpu = none
    }

    await sleep(2s)
  }
}

task play {
  run while @has_gpu == true and @screen is some(canvas)
  restart on session.bank_index

  var picture = Scene(session.work)
  var last_frame = await Window.next_frame()
  loop {
    now = await Window.next_frame()
    seconds = F32(min(now - last_frame, longest_frame_ms) / 1000.0)
    last_frame = now
    session.pass_time(seconds)
    events = session.take_events()
    sound.play(events)
    picture.follow(session.work, events, seconds)
    graphics.resize_to_display(canvas)
    picture.draw(
      canvas,
      camera.fit(vec2(F32(canvas.width), F32(canvas.height))),
      session.work,
      aim(),
    )
  }
}

fn aim() -> Aim? {
  at = try session.pointer
  match session.tool {
    :dig => Aim.dig(at)
    :prop => Aim.prop(at)
    :scoop | :pour => Aim.brush(at)
  }
}

fn point_of(event: PointerEvent) -> Vec2 {
  size = vec2(F32(max(event.width, 1.0)), F32(max(event.height, 1.0)))
  shown = camera.fit(size)
  shown.top_left + shown.size * vec2(F32(event.x), F32(event.y)) / size
}

fn press(event: PointerEvent) {
  if event.button == 0 { session.press(point_of(event)) }
  if event.button == 2 { session.move_prop(point_of(event)) }
}

pub view Stage() {
  <canvas
    role="img"
    aria-label="A bank of grains that glow by the load they bear."
    on.mount={@screen = element}
    on.pointerdown={press(event)}
    on.contextmenu={event.prevent_default()}
    on.pointermove={session.move(point_of(event))}
    on.pointerup={session.release()}
    on.pointercancel={session.leave()}
    on.pointerleave={session.leave()}
  ></canvas>
}
