// Her sums: the forecast for the pointer, and the hint. They're done on a copy of the dig, in a
// worker, or else here if none can be loaded. An answer only shows while the dig has the stamp that
// it was worked out for.
import worker
import ../game/excavation { Excavation }
import ../game/forecast { Forecast, Move }
import ../game/hint { Hint }
import ../rules/props { Prop }
import ./history
import ./pointer
import ./session { Stamp }
import ./watch

// ## The forecast

data Question { stamp: Stamp, move: Move }

live question: Question? = if session.tool == :prop and pointer.position is some(at) {
  forecast.move_at(session.work, at).map(move => Question { stamp: session.stamp, move })
} else {
  none
}

var answer: (Question, Forecast)? = none

pub live pointed: Forecast? = if @answer is some((asked, foretold)) and asked == @question {
  foretold
} else {
  none
}

task foretell {
  run while @question is some(asked)
  restart on @question

  work = session.work
  foretold =
    await worker.run(() => forecast.of(work, asked.move)) else forecast.of(work, asked.move)
  @answer = (asked, foretold)
}

// ## The hint

pub type Hinting = unasked | thinking | chalked(Hint) | no_prop

var latest_hint: (Stamp, Hinting)? = none

pub live hinting: Hinting = if @latest_hint is some((stamp, state)) and stamp == session.stamp {
  state
} else {
  :unasked
}

pub live chalked: Prop? = if @hinting is :chalked(best) { best.prop } else { none }

// Asks for a hint, or sets the prop that's chalked.
pub fn take_hint() {
  if @chalked is some(prop) { return set_it(prop) }
  if not hint.is_offered(session.work) { return }
  watch.take_over()
  if @hinting == :unasked { @latest_hint = (session.stamp, :thinking) }
}

fn set_it(prop: Prop) {
  watch.take_over()
  history.change((edit work) => work.put_up(prop))
}

task find_hint {
  run while @hinting == :thinking
  restart on session.stamp

  (stamp, work) = (session.stamp, session.work)
  @latest_hint = (stamp, await worker.run(() => hint_for(work)) else hint_for(work))
}

fn hint_for(work: Excavation) -> Hinting { :chalked(hint.best(work) else return :no_prop) }
