// The game's clock, which turns the time between frames into ticks.
import ../game/excavation
import ./pointer
import ./session
import ./watch

// How many ticks have been played since the page loaded.
pub var count = 0

// The part of a tick that has passed since the last one.
var unspent: F32 = 0

pub fn pass_time(seconds: F32) {
  @unspent += seconds * excavation.ticks_a_second
  while @unspent >= 1 {
    @unspent -= 1
    pass_one()
  }
}

pub fn pass_one() {
  @count += 1
  pointer.tick()
  watch.tick()
  warned_of = session.work.warning?.grain
  session.change((edit work) => work.tick())
  if session.work.warning is some(warning) and warning.grain != warned_of {
    pointer.heed_new_warning()
  }
}
