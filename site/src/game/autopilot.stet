// The student's own judgment, for someone who'd rather watch. She makes for each fossil in turn,
// and props the roof when she must. She can do nothing that a player can't.
import shading { Vec2 }
import ../rules/heap { Heap }
import ../rules/lattice { Place }
import ../rules/props { Prop }
import ./excavation { Excavation }
import ./warnings
import ./space
import ./student

const thinking_ticks = excavation.ticks_a_second

// How far behind her she looks for somewhere to set a prop.
const prop_range: F32 = 12

const safe_strain: F32 = 0.93

// Her order of work. Each job is due once she has been idle for so many ticks. She walks back just
// once, as Watch begins, and then props and sets out by turns.
table Job   | due_at: Int {
  walk_back | 1
  prop_roof | thinking_ticks
  set_out   | 2 * thinking_ticks
}

pub type Autopilot { next_job: Job = :walk_back, idle_ticks: Int = 0 }

pub fn Autopilot.new() -> Autopilot { Autopilot {} }

pub fn Autopilot.tick(edit self, edit work: Excavation) {
  if work.student.plan is none and work.stage != :finished {
    @idle_ticks += 1
    if @idle_ticks == @next_job.due_at { @do_next_job(edit work) }
  } else {
    @wait_for_next_stop()
  }

  if is_about_to_risk_it(work) { prop_as_last_resort(edit work) }
}

fn Autopilot.do_next_job(edit self, edit work: Excavation) {
  match @next_job {
    :walk_back => {
      walk_back(edit work)
      @next_job = :prop_roof
    }
    :prop_roof => {
      prop_before_setting_out(edit work)
      @next_job = :set_out
    }
    :set_out => {
      work.send_student(next_goal(work))
      @wait_for_next_stop()
    }
  }
}

// Whoever sent her, she looks at the roof again wherever she stops.
fn Autopilot.wait_for_next_stop(edit self) {
  @idle_ticks = 0
  if @next_job == :set_out { @next_job = :prop_roof }
}

fn next_goal(work: Excavation) -> Vec2 { work.buried_fossils().first()?.at else excavation.camp }

// If she has been sent away from a warning, she goes back before she digs on. From anywhere else
// she'd find no prop for it, or might cut a second tunnel beside the first.
fn walk_back(edit work: Excavation) {
  warning = work.warning else return
  if work.student.setback == :warned { return }
  spot = student.chest_at(warning.stood_at)
  if work.plan_for(spot).cut is none and work.plan_for(next_goal(work)).cut is not none {
    work.send_student(spot)
  }
}

// ## Her first choice of prop

fn prop_before_setting_out(edit work: Excavation) {
  grain = work.warning?.grain else return
  if nearest_safe_prop(work, grain) is some(prop) { work.put_up(prop) }
}

// Of the props near her that leave a margin of safety, she takes the nearest, so that they go as
// far as they can. It's none unless a click on its base would set it.
fn nearest_safe_prop(work: Excavation, grain: Place) -> Prop? {
  chest = work.student.chest()
  nearby = space.places_along(chest, chest, prop_range).sorted_by(it => space.distance(it, chest))
  base = try nearby.first_where(it => is_safe_base(work.heap, it, grain))
  work.prop_to_set(space.center(base))
}

fn is_safe_base(heap: Heap, base: Place, grain: Place) -> Bool {
  // She'd soon undermine a prop that stood right at the face.
  is_at_face = (space.center(base).x - space.center(grain).x).abs() < 2
  if is_at_face or props.fit(heap.cells, base)?.base != base { return false }
  var trial = copy heap
  trial.set_prop(base) and warnings.weak_without(trial, grain, safe_strain).is_empty()
}

// ## Her last resort

// Whether the next tick would have her take the grain that she warned of, with a prop in hand.
fn is_about_to_risk_it(work: Excavation) -> Bool {
  grain = work.warning?.grain else return false
  if work.student.plan is none { return false }
  var trial = copy work
  trial.tick()
  trial.spare_props > 0
    and trial.heap.spoil.size > work.heap.spoil.size
    and trial.heap.cells[grain] is :air
}

// Whoever sent her, any prop that ends her warning is better than none, even if it leaves no margin
// of safety. She can't tell which would while grains are falling, so she waits.
fn prop_as_last_resort(edit work: Excavation) {
  // She only carries on with her warning still up if all is at rest, and no prop would end it.
  claim if work.student.plan is not none and work.warning is not none {
    (old work).heap.is_at_rest() and every prop in props.all_that_fit((old work).heap.cells) {
      not ends_warning(old work, prop)
    }
  }

  if not work.heap.is_at_rest() { return work.halt_student() }
  grain = work.warning?.grain else panic("only a warning calls for a last resort")
  if best_prop_that_ends_warning(work, grain) is some(prop) { work.put_up(prop) }
}

// Of all the props in the bank that end her warning, a safe one comes first, and then the nearest.
fn best_prop_that_ends_warning(work: Excavation, grain: Place) -> Prop? {
  chest = work.student.chest()
  remedies = props.all_that_fit(work.heap.cells).filter(it => ends_warning(copy work, it))
  remedies.min_by(it => {
    (not is_safe_base(work.heap, it.base, grain), space.distance(it.base, chest))
  })
}

fn ends_warning(take trial: Excavation, prop: Prop) -> Bool {
  trial.put_up(prop)
  trial.warning is none and trial.heap.is_at_rest()
}
