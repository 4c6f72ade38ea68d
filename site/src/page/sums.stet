// Her sums: the forecast for the pointer. They're done on a copy of the dig, off the page's thread,
// and an answer only shows while the dig has the stamp that it was worked out for.
import worker
import ../game/forecast { Forecast, Move }
import ./session { Stamp }

data Question { stamp: Stamp, move: Move }

live question: Question? = if session.tool == :prop and session.pointer is some(at) {
  forecast.move_at(session.work, at).map(move => Question { stamp: session.stamp, move })
} else {
  none
}

var answer: (Question, Forecast)? = none

pub live pointed: Forecast? =
  if @answer is some((asked, foretold)) and asked == @question { foretold } else { none }

task foretell {
  run while @question is some(asked)
  restart on @question

  work = session.work

  // If no worker can be loaded, a pause is better than no answer.
  foretold = await worker.run(() => forecast.of(work, asked.move)) else forecast.of(work, asked.move)
  @answer = (asked, foretold)
}
