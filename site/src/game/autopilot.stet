// The student's own judgment, for someone who'd rather watch. She makes for each fossil in turn,
// and props the roof when she must. She can do nothing that a player can't.
import shading { Vec2 }
import ../rules/heap { Heap }
import ../rules/lattice { Place }
import ../rules/props { Prop }
import ./excavation { Excavation }
import ./warnings
import ./space
import ./student

const thinking_ticks = excavation.ticks_a_second

// How far behind her she looks for somewhere to set a prop.
const prop_range: F32 = 12

const safe_strain: F32 = 0.93

pub type Autopilot { idle_ticks: Int = 0, has_begun: Bool = false }

pub fn Autopilot.new() -> Autopilot { Autopilot {} }

pub fn Autopilot.tick(edit self, edit work: Excavation) {
  @idle_ticks = if work.student.plan is none and work.stage != :finished {
    @idle_ticks + 1
  } else {
    0
  }

  if @idle_ticks > 0 and not @has_begun {
    walk_back(edit work)
    @has_begun = true
  }

  if @idle_ticks == thinking_ticks { prop_up(edit work) }
  if @idle_ticks == 2 * thinking_ticks {
    work.send_student(next_goal(work))
    @idle_ticks = 0
  }

  if is_about_to_risk_it(work) { think_again(edit work) }
}

fn next_goal(work: Excavation) -> Vec2 { work.buried_fossils().first()?.at else excavation.camp }

// If she has been sent away from a warning, she goes back before she digs on. From anywhere else
// she'd find no prop for it, or might cut a second tunnel beside the first.
fn walk_back(edit work: Excavation) {
  warning = work.warning else return
  if work.student.setback == :warned { return }
  spot = student.chest_at(warning.stood_at)
  if work.plan_for(spot).cut is none and work.plan_for(next_goal(work)).cut is not none {
    work.send_student(spot)
  }
}

// She sets the nearest prop that leaves a margin of safety, so that they go as far as they can.
fn prop_up(edit work: Excavation) {
  grain = work.warning?.grain else return
  chest = work.student.chest()
  nearby = space.places_along(chest, chest, prop_range).sorted_by(it => space.distance(it, chest))
  base = nearby.first_where(it => is_good_base(work.heap, it, grain)) else return
  _ = work.set_prop(space.center(base))
}

fn is_good_base(heap: Heap, base: Place, grain: Place) -> Bool {
  // She'd soon undermine a prop that stood right at the face.
  is_at_face = (space.center(base).x - space.center(grain).x).abs() < 2
  if is_at_face or props.fit(heap.cells, base)?.base != base { return false }
  var trial = copy heap
  trial.set_prop(base) and warnings.weak_without(trial, grain, safe_strain).is_empty()
}

// Whether the next tick would have her take the grain that she warned of, with a prop in hand.
fn is_about_to_risk_it(work: Excavation) -> Bool {
  grain = work.warning?.grain else return false
  if work.student.plan is none { return false }
  var trial = copy work
  trial.tick()
  trial.spare_props > 0
    and trial.heap.spoil.size > work.heap.spoil.size
    and trial.heap.cells[grain] is :air
}

// Whoever sent her, any prop that ends her warning is better than none, even if it leaves no margin
// of safety. She can't tell which would while grains are falling, so she waits.
fn think_again(edit work: Excavation) {
  // She only carries on with her warning still up if all is at rest, and no prop would end it.
  claim if work.student.plan is not none and work.warning is not none {
    (old work).heap.is_at_rest() and every prop in props.all_that_fit((old work).heap.cells) {
      not ends_warning(old work, prop)
    }
  }

  if not work.heap.is_at_rest() { return work.halt_student() }
  grain = work.warning?.grain else panic("she only thinks again about a warning")
  chest = work.student.chest()
  remedies = props.all_that_fit(work.heap.cells).filter(it => ends_warning(copy work, it))
  best = remedies.min_by(it => {
    (not is_good_base(work.heap, it.base, grain), space.distance(it.base, chest))
  })

  if best is some(prop) { work.put_up(prop) }
}

fn ends_warning(take trial: Excavation, prop: Prop) -> Bool {
  trial.put_up(prop)
  trial.warning is none and trial.heap.is_at_rest()
}
