// The canvas: it draws the excavation at each frame, and passes its input on to pointer.stet. The
// keys move the same pointer.
import browser
import gpu
import graphics
import shading { Vec2, vec2 }
import extra/gestures { Motion }
import ../game/excavation
import ../picture/camera { Framing }
import ../picture/guides { Aim }
import ../picture/scene { Scene }
import ./pointer
import ./session
import ./sound
import ./sums
import ./ticks

// A hidden tab gets no frames, so the time between two is limited.
const longest_frame_ms = 100.0

// When the view is zoomed in, it looks this far ahead of the student.
const lead = vec2(7, -3)

// An arrow key moves the pointer by a grain, or with Shift by this many.
const stride: F32 = 5

pub type PointerKind = mouse | finger | keys

var framing = Framing(vec2(1, 1), excavation.camp + lead)
var fingers = gestures.Pointers.new()
pub var hovered_pixel = Vec2.zero()
pub var pointer_kind = PointerKind.mouse
var screen: HTMLCanvasElement? = none
pub var has_gpu: Bool? = none

// What shows at the pointer. If the view moves in mid-press this follows it, and the tool doesn't.
pub live pointed: Vec2? = pointer.position.map(_ => @framing.point_under(@hovered_pixel))

// A browser may take its GPU away, as after a long sleep, and then have none for a while.
task find_gpu {
  loop {
    @has_gpu = await gpu.start()
    if @has_gpu == true {
      await gpu.lost()
      @has_gpu = none
    }

    await sleep(2s)
  }
}

task play {
  run while @has_gpu == true and @screen is some(canvas)
  restart on session.bank_name

  var picture = Scene(session.work)
  var last_frame = await Window.next_frame()
  loop {
    now = await Window.next_frame()
    seconds = F32(min(now - last_frame, longest_frame_ms) / 1000.0)
    last_frame = now
    ticks.pass_time(seconds)
    events = session.take_events()
    sound.play(events)
    picture.follow(session.work, events, seconds)
    frame_the_student(canvas, seconds)
    graphics.resize_to_display(canvas)
    picture.draw(canvas, @framing.camera(), session.work, aim(), @pointed, sums.chalked)
  }
}

fn aim() -> Aim? {
  at = try pointer.position
  match session.tool {
    :dig => Aim.dig(at)
    :prop => Aim.prop(at)
    :scoop | :pour => Aim.brush(at)
  }
}

// The view holds still under a pressed pointer, or a drag would chase its own tail.
fn frame_the_student(canvas: HTMLCanvasElement, seconds: F32) {
  @framing.resize(vec2(F32(max(canvas.client_width, 1)), F32(max(canvas.client_height, 1))))
  if session.work.student.plan is not none and not pointer.is_using_tool {
    @framing.drift_toward(session.work.student.chest() + lead, seconds * 2)
  }

  // The view may have moved under a pointer that's keeping still.
  if pointer.position is not none and not pointer.is_using_tool {
    pointer.move(@framing.point_under(@hovered_pixel))
  }
}

fn pixel_of(event: PointerEvent) -> Vec2 { vec2(F32(event.x), F32(event.y)) }
fn point_of(event: PointerEvent) -> Vec2 { @framing.point_under(pixel_of(event)) }

fn hover(event: PointerEvent) {
  @hovered_pixel = pixel_of(event)
  @pointer_kind = if event.touch or event.pen { :finger } else { :mouse }
}

fn press(event: PointerEvent) {
  if event.button == 2 { pointer.move_prop(point_of(event)) }
  if event.button != 0 { return }
  hover(event)
  @fingers.press(event)
  if @fingers.count() == 1 {
    pointer.press(point_of(event), event.time_stamp)
  } else {
    pointer.begin_pinch(event.time_stamp)
  }
}

fn move(event: PointerEvent) {
  hover(event)
  motion = @fingers.move(event)
  if @fingers.count() < 2 { return pointer.move(point_of(event)) }
  if motion is some(pinch) { reframe(pinch) }
}

fn reframe(motion: Motion) {
  to = vec2(F32(motion.x), F32(motion.y))
  @framing.drag(to - vec2(F32(motion.dx), F32(motion.dy)), to, F32(motion.scale))
}

table direction_of(key: Str) -> Vec2? {
  "ArrowLeft"  => vec2(-1, 0)
  "ArrowRight" => vec2(1, 0)
  "ArrowUp"    => vec2(0, -1)
  "ArrowDown"  => vec2(0, 1)
  else         => none
}

// gestures ignores a key that was pressed on another element, so each is passed as the canvas's
// own.
fn zoom_of(event: KeyEvent) -> F32? {
  motion = try gestures.key(KeyEvent { ..event, target_is_self: true }, 1.0, 1.0)
  if motion.scale == 1.0 { none } else { F32(motion.scale) }
}

// The arrows and the zoom keys work wherever the focus is, and bring it to the canvas.
pub fn steer(event: KeyEvent) {
  if event.ctrl or event.alt or event.meta { return }
  if direction_of(event.key) is some(way) {
    _ = nudge(if event.shift { way * stride } else { way })
  } else {
    scale = zoom_of(event) else return
    _ = nudge(Vec2.zero())
    @framing.drag(@hovered_pixel, @hovered_pixel, scale)
  }

  event.prevent_default()
  Window.focus("stage")
}

// Returns where the pointer is now. It starts at the student.
fn nudge(step: Vec2) -> Vec2 {
  from = pointer.position else session.work.student.chest()
  (@hovered_pixel, @pointer_kind) = (@framing.bring_into_view(from + step), :keys)
  to = @framing.point_under(@hovered_pixel)
  pointer.move(to)
  to
}

fn is_button(event: KeyEvent) -> Bool { event.key is " " | "Enter" }

fn press_key(event: KeyEvent) {
  if is_button(event) and not event.repeat {
    // A nudge may round the point, and the click has to be at the very one that was forecast.
    aimed = pointer.position
    shown = nudge(Vec2.zero())
    pointer.press(aimed else shown, event.time_stamp)
  }
}

pub view Stage() {
  <canvas
    id="stage"
    tabindex="0"
    role="application"
    aria-label="A student tunnels into a bank of grains, which glow by the load they bear."
    on.mount={@screen = element}
    on.pointerdown={press(event)}
    on.pointermove={move(event)}
    on.pointerup={
      @fingers.lift(event)
      pointer.release()
    }
    on.pointercancel={
      @fingers.cancel(event)
      pointer.leave()
    }
    on.pointerleave={pointer.leave()}
    on.wheel.prevent={reframe(gestures.wheel(event, always_zooms: true))}
    on.contextmenu={event.prevent_default()}
    on.keydown={press_key(event)}
    on.keyup={if is_button(event) { pointer.release() }}
    on.blur={pointer.end_press()}
  ></canvas>
  if @pointer_kind == :keys and pointer.position is not none {
    <div class="crosshair" style.left="{@hovered_pixel.x}px" style.top="{@hovered_pixel.y}px"></div>
  }
}
