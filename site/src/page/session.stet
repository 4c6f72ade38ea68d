// The page's state: the excavation, the tool in hand and the pointer.
import shading { Vec2 }
import extra/undo { History }
import widgets/toasts
import ../game/banks
import ../game/excavation { Excavation }

pub table Tool | label: Str | hint: Str {
  dig          | "Dig"      | "Click or drag, and the student digs her way there."
  prop         | "Prop"     | "Click in a tunnel to set a prop, or on a prop to take it back."
  scoop        | "Scoop"    | "Drag anywhere in the bank to lift grains out."
  pour         | "Pour"     | "Hold in the open to pour the spoil back."
}

pub var work = Excavation(banks.all[0])
pub var history = History<Excavation>.new(max_steps: 40)
pub var tool = Tool.dig

// Where the pointer is in the world, while it's over the picture.
pub var pointer: Vec2? = none
var is_pressed = false

// The part of a tick that has passed since the last one.
var unspent: F32 = 0

pub fn choose(chosen: Tool) { @tool = chosen }

pub fn press(at: Vec2) {
  @history.record(@work)
  (@pointer, @is_pressed) = (at, true)
  if @tool == :prop { move_prop(at) } else { use_tool(at, at) }
}

pub fn move(to: Vec2) {
  if @is_pressed { use_tool(@pointer else to, to) }
  @pointer = to
}

pub fn release() { @is_pressed = false }

pub fn leave() { (@pointer, @is_pressed) = (none, false) }

fn use_tool(from: Vec2, to: Vec2) {
  match @tool {
    :dig => @work.send_student(to)
    :prop => return
    :scoop => @work.scoop(from, to)
    :pour => @work.pour(to)
  }
}

fn move_prop(at: Vec2) {
  if @work.take_prop(at) or @work.set_prop(at) { return }
  toasts.show(
    if @work.spare_props == 0 {
      "No props are left. Click one to take it back."
    } else {
      "A prop needs a floor, and a roof not far above it."
    }
  )
}

pub fn take_back() { @history.undo(edit @work) }

pub fn start_over() { @history.record(replace(edit @work, Excavation(@work.bank))) }

pub fn pass_time(seconds: F32) {
  @unspent += seconds * excavation.ticks_a_second
  while @unspent >= 1 {
    @unspent -= 1
    if @is_pressed and @tool is :scoop | :pour and @pointer is some(at) { use_tool(at, at) }
    @work.tick()
  }
}
