// The pointer, and what a press of it does with the tool in hand.
//
// A press may turn out to be the start of a pinch. So at first it's tentative: it changes the dig,
// but all that it does can be rolled back. It's committed when it ends, or by a right click.
import shading { Vec2 }
import widgets/toasts
import ../game/excavation { Excavation }
import ./history
import ./session
import ./ticks
import ./watch

// The two fingers of a pinch land less than this many milliseconds apart.
const pinch_delay_ms = 300.0

// `rollback` is none once the press is committed. A new warning can stop it from using its tool.
data Press { rollback: Rollback?, uses_tool: Bool = true }

// The moment when a press began.
data Rollback { time_ms: F64, tick: Int, work: Excavation }

// Where the pointer is in the world, while it's over the picture.
pub var position: Vec2? = none

var current: Press? = none
pub live is_pressed = @current is not none
pub live is_using_tool = @current?.uses_tool == true

// Whether the press will be a step of Undo once it's committed. With Prop it changes nothing until
// `move_prop`, which makes its own step.
pub live has_pending_step = @current?.rollback is not none and session.tool != :prop

// ## A press

pub fn press(at: Vec2, time_ms: F64) {
  end_press()
  @current = Press { rollback: Rollback { time_ms, tick: ticks.count, work: session.work } }
  @position = at
  use_tool(at, at)
}

pub fn move(to: Vec2) {
  if @is_using_tool { use_tool(@position else to, to) }
  @position = to
}

// A prop waits for the release, so that a finger can slide it into place.
pub fn release() {
  if @is_using_tool and session.tool == :prop and @position is some(at) { move_prop(at) }
  end_press()
}

pub fn end_press() {
  if not @is_pressed { return }
  commit_press()
  watch.take_over()
  @current = none
}

fn commit_press() {
  is_step = @has_pending_step
  if edit @current is some(pressed) and pressed.rollback.take() is some(start) and is_step {
    history.record(start.work)
  }
}

// A second finger ends the press. If that was only the start of this pinch, the dig goes back to
// before it, and makes up the time.
pub fn begin_pinch(time_ms: F64) {
  if @current?.rollback is some(start) and time_ms - start.time_ms < pinch_delay_ms {
    missed = ticks.count - start.tick
    session.roll_back(start.work)
    @current = none
    for _ in 0..missed { ticks.pass_one() }
  }

  leave()
}

pub fn leave() {
  end_press()
  @position = none
}

// ## The tools

fn use_tool(from: Vec2, to: Vec2) {
  match session.tool {
    :dig => session.change((edit work) => work.send_student(to))
    :prop => return
    :scoop => session.change((edit work) => work.scoop(from, to))
    :pour => session.change((edit work) => work.pour(to))
  }
}

// Scoop and Pour go on working under a pointer that keeps still.
pub fn tick() {
  if @is_using_tool and session.tool is :scoop | :pour and @position is some(at) {
    use_tool(at, at)
  }
}

// Overruling her takes a new press, or a drag would do it before the warning could be read.
pub fn heed_new_warning() {
  if session.tool == :dig and edit @current is some(pressed) { pressed.uses_tool = false }
}

// Sets a prop, or takes one back.
pub fn move_prop(at: Vec2) {
  commit_press()
  watch.take_over()
  before = session.work
  if session.change((edit work) => work.take_prop(at) or work.set_prop(at)) {
    return history.record(before)
  }

  toasts.show(
    if session.work.spare_props == 0 {
      "No props are left. Click one to take it back."
    } else {
      "A prop needs a floor, and a roof not far above it."
    }
  )
}
