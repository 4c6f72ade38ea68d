// The page's state: the excavation, the tool in hand, the unit for loads and the pointer.
import shading { Vec2 }
import widgets/toasts
import ../game/banks { Bank }
import ../game/excavation { Excavation }
import ./history
import ./units { Unit }
import ./watch

pub table Tool | hint: Str {
  dig          | "Click or drag, and the student digs her way there."
  prop         | "Click in a tunnel to set a prop, or on a prop to take it back. Point first for a forecast. A right click does this with any tool."
  scoop        | "Drag anywhere in the bank to lift grains out. Before the verdict, that makes the dig practice, which earns no marks."
  pour         | "Hold in the open to pour the spoil back. Before the verdict, that makes the dig practice, which earns no marks."
}

// The two fingers of a pinch land less than this many milliseconds apart.
const pinch_delay_ms = 300.0

pub var work = Excavation(banks.all[0])
pub live can_undo = history.has_steps or (@held is not none and @tool != :prop)
pub var tool = Tool.dig
pub var unit = Unit.newtons
pub live bank_name = @work.bank.name

// The stamp changes with every send, Undo, fresh bank and change to the heap. A pinch that undoes
// a press puts it back. Undo and a fresh bank each begin an era, since they set the revision back.
pub data Stamp { era: Int, revision: Int }
var era = 0
pub live stamp = Stamp { era: @era, revision: @work.revision }

pub live is_held = @held is not none

// Where the pointer is in the world, while it's over the picture.
pub var pointer: Vec2? = none
pub var is_pressed = false

// A press may turn out to be the start of a pinch. So while it's held it only changes the dig, and
// pauses Watch. It takes over, and becomes a step of Undo, when it ends.
data Press { time_ms: F64, before: Excavation }
var held: Press? = none
var ticks_since_press = 0

// The part of a tick that has passed since the last one.
var unspent: F32 = 0

// Carries the dig on. This alone makes no step of Undo.
pub fn change<T>(deed: fn(edit Excavation) -> T) -> T { deed(edit @work) }

// Goes to another dig, or to an earlier moment of this one.
pub fn jump<T>(deed: fn(edit Excavation) -> T) -> T {
  @era += 1
  change(deed)
}

// Goes to a fresh bank, and returns the dig that was left.
pub fn open(bank: Bank) -> ignorable Excavation {
  jump((edit it) => replace(edit it, Excavation(bank)))
}

pub fn choose(chosen: Tool) { @tool = chosen }

pub fn switch_units() {
  @unit = if @unit == :newtons { :kilonewtons } else { :newtons }
}

pub fn press(at: Vec2, time_ms: F64) {
  end_press()
  (@held, @ticks_since_press) = (Press { time_ms, before: @work }, 0)
  (@pointer, @is_pressed) = (at, true)
  use_tool(at, at)
}

pub fn move(to: Vec2) {
  if @is_pressed { use_tool(@pointer else to, to) }
  @pointer = to
}

// A prop waits for the release, so that a finger can slide it into place.
pub fn release() {
  if @is_pressed and @tool == :prop and @pointer is some(at) { move_prop(at) }
  end_press()
}

fn commit_press() {
  if @held.take() is some(ended) and @tool != :prop { history.record(ended.before) }
  watch.take_over()
}

pub fn end_press() {
  if @held is not none { commit_press() }
  @is_pressed = false
}

// A second finger ends the press. If that was only the start of this pinch, the dig goes back to
// before it, and makes up the time.
pub fn begin_pinch(time_ms: F64) {
  if @held is some(first) and time_ms - first.time_ms < pinch_delay_ms {
    missed = @ticks_since_press
    (@work, @held, @is_pressed) = (first.before, none, false)
    for _ in 0..missed { tick() }
  }

  leave()
}

pub fn leave() {
  end_press()
  @pointer = none
}

fn use_tool(from: Vec2, to: Vec2) {
  match @tool {
    :dig => @work.send_student(to)
    :prop => return
    :scoop => @work.scoop(from, to)
    :pour => @work.pour(to)
  }
}

pub fn move_prop(at: Vec2) {
  commit_press()
  before = @work
  if @work.take_prop(at) or @work.set_prop(at) { return history.record(before) }
  toasts.show(
    if @work.spare_props == 0 {
      "No props are left. Click one to take it back."
    } else {
      "A prop needs a floor, and a roof not far above it."
    }
  )
}

pub fn pass_time(seconds: F32) {
  @unspent += seconds * excavation.ticks_a_second
  while @unspent >= 1 {
    @unspent -= 1
    tick()
  }
}

fn tick() {
  @ticks_since_press += 1
  if @is_pressed and @tool is :scoop | :pour and @pointer is some(at) { use_tool(at, at) }
  watch.tick()
  warned_of = @work.warning?.grain
  @work.tick()

  // Overruling her takes a new press, or a drag would do it before the warning could be read.
  if @work.warning is some(warning) and warned_of != warning.grain and @tool == :dig {
    @is_pressed = false
  }
}

pub fn take_events() -> List<excavation.Event> { @work.take_events() }
