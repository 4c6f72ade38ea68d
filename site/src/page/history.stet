// Undo. Each step is the whole dig, as it was before something was done to it.
import extra/undo { History }
import ../game/excavation { Excavation }
import ./session

var steps = History<Excavation>.new(max_steps: 40)
pub live has_steps = @steps.can_undo()

pub fn record(take before: Excavation) { @steps.record(before) }

// Changes the dig, as one step.
pub fn change(deed: fn(edit Excavation)) {
  record(session.work)
  session.change(deed)
}

// She's left standing, even if she was on her way when the step was recorded.
pub fn undo_last() {
  if not @has_steps { return }
  session.jump((edit work) => {
    @steps.undo(edit work)
    work.halt_student()
  })
}
