// Who is digging: the player, or under Watch the student by herself.
import ../game/autopilot { Autopilot }
import ../game/banks
import ./history
import ./pointer
import ./session

// Left alone for this long at first, she starts by herself.
const patience = 12s

// While she's digging by herself, she admires a finished bank for this long.
const rest = 6s

// Each Watch has an autopilot of its own, so that none takes up where another left off.
type Digger = nobody_yet | player | autopilot(Autopilot)

var digger = Digger.nobody_yet

// A press only pauses Watch until it ends, since it may turn out to be the start of a pinch.
pub live is_on = @digger is :autopilot(_) and not pointer.is_pressed

task start_alone {
  run while @digger is :nobody_yet

  await sleep(patience)
  @digger = :autopilot(Autopilot())
}

// This needs no step of its own, since Undo goes back to when Watch was pressed.
task go_on_alone {
  run while @digger is :autopilot(_) and session.work.stage == :finished

  await sleep(rest)
  await until @is_on
  session.open(banks.after(session.work.bank))
}

pub fn toggle() {
  if @is_on { return take_over() }
  history.record(session.work)
  @digger = :autopilot(Autopilot())
}

pub fn take_over() { @digger = :player }

// She won't start by herself, but a Watch that has begun goes on.
pub fn call_off_her_start() {
  if @digger is :nobody_yet { take_over() }
}

pub fn tick() {
  if @is_on and edit @digger is :autopilot(pilot) {
    session.change((edit work) => pilot.tick(edit work))
  }
}
