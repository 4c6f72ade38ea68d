// Marks that help a player: what a click would do, what's about to give way, and where the weight
// of the grain under the pointer goes.
import math { tau }
import shading { Rgb, Vec2, direction, fract, rgb }
import ../game/excavation { Excavation }
import ../game/plans { Plan }
import ../game/space
import ../game/tracer
import ../rules/heap { Heap }
import ../rules/props { Prop }
import ./paint
import ./seats { seat }
import ./strokes { Stroke, dot, line }
import ./timber

const chalk = rgb(1.3, 1.3, 1.2)
const dye = rgb(0.1, 2.2, 3)

// What the pointer is poised to do, and where.
pub type Aim = dig(Vec2) | prop(Vec2) | brush(Vec2)

pub fn traced(heap: Heap, from: Vec2) -> List<Stroke> {
  tracer.follow(heap, seats.nearest(from)).map(flow => {
    strength = flow.part.sqrt()
    Stroke {
      ..line(seat(flow.from), seat(flow.to), 0.04 + strength * 0.15, dye),
      opacity: min(strength * 1.6, 1),
    }
  })
}

pub fn marks(work: Excavation, aim: Aim?, time: F32) -> List<Stroke> {
  var all = if aim is some(poised) { preview(work, poised, time) } else { List<Stroke>() }
  if work.student.plan is some(plan) { all.append(ring(plan.goal, 0.6, chalk, time)) }
  if work.warning is some(warning) {
    for place in warning.weak {
      all.append(ring(seat(place), 0.9 + fract(time) * 0.7, paint.alarm_light, 0))
    }
  }

  all
}

// The hinted prop is drawn in thin, bright lines, unlike the faint one that follows the pointer.
pub fn chalked(prop: Prop, time: F32) -> List<Stroke> {
  timber.strokes_of(prop).map(it => line(it.from, it.to, 0.12, chalk))
    + ring(seat(prop.base), 1.3, chalk, time)
}

fn preview(work: Excavation, aim: Aim, time: F32) -> List<Stroke> {
  match aim {
    :dig(at) => dotted_cut(work.plan_for(at), time)
    :brush(at) => ring(at, excavation.scoop_radius, chalk, time * 0.5)
    :prop(at) => {
      prop = work.prop_to_take(at) else work.prop_to_set(at) else return []
      timber.strokes_of(prop).map(it => Stroke { ..it, color: chalk, opacity: 0.25 })
    }
  }
}

// Dots that march along the line that she would dig.
fn dotted_cut(plan: Plan, time: F32) -> List<Stroke> {
  cut = plan.cut else return []
  (from, way) =
    (space.center(cut.from) + plans.to_chest, space.center(cut.to) - space.center(cut.from))
  List.filled_by(
    way.length().to_int_clamped(0, 200),
    k => dot(from + way.normalize_or_zero() * (F32(k) + fract(time * 1.5)), 0.13, chalk),
  )
}

fn ring(center: Vec2, radius: F32, color: Rgb, turn: F32) -> List<Stroke> {
  List.filled_by(12, k => {
    angle = turn + F32(k) * tau / 12
    line(center + direction(angle) * radius, center + direction(angle + 0.3) * radius, 0.07, color)
  })
}
