// The student as she's seen.
import shading { Vec2, direction, mix, rgb, vec2 }
import ../game/space
import ../game/student { Student }
import ./paint { Lamp }
import ./strokes { Stroke, dot, line, taper }

const skin = rgb(0.62, 0.33, 0.2)
const hair = rgb(0.16, 0.05, 0.02)
const shirt = rgb(0.6, 0.66, 0.7)
const vest = rgb(1.3, 0.22, 0.02)
const jeans = rgb(0.07, 0.2, 0.5)
const helmet = rgb(1.5, 1.05, 0.05)
const leather = rgb(0.3, 0.15, 0.06)
const steel = rgb(0.6, 0.7, 0.85)

// `facing` goes from -1 for left to 1 for right. `pace` and `toil` go from 0 to 1 as she starts to
// walk or to dig.
pub type Figure { pub readonly feet: Vec2, facing: F32 = 1, pace: F32 = 0, toil: F32 = 0 }

pub fn Figure.new(her: Student) -> Figure { Figure { feet: soles_of(her) } }

fn soles_of(her: Student) -> Vec2 { space.center(her.place) + vec2(0, 0.4) }

pub fn Figure.follow(edit self, her: Student, seconds: F32) {
  ease = paint.easing(9, seconds)
  way = soles_of(her) - @feet
  @feet += way * ease
  @pace = mix(@pace, min(way.length() * 1.5, 1), ease)
  @toil = mix(@toil, if her.activity == :digging { 1 } else { 0 }, ease)

  ahead = if her.activity == :digging and her.plan is some(plan) {
    plan.goal.x - @feet.x
  } else {
    way.x
  }

  @facing = mix(@facing, shading.sign(if ahead.abs() > 0.5 { ahead } else { @facing }), ease)
}

pub fn Figure.lamp(self) -> Lamp {
  Lamp { at: @feet + vec2(0.5 * @facing, -3.05), facing: @facing }
}

pub fn Figure.strokes(self, time: F32) -> List<Stroke> {
  gait = (time * 15).sin() * @pace
  swing = (time * 16).sin() * @toil
  hip = vec2(0, -1.4 + gait.abs() * 0.1)
  shoulder = hip + vec2(0.2 * @pace + 0.12 * swing, -0.85 + (time * 2).sin() * 0.02)
  parts = leg(hip, -gait - 0.2)
    + leg(hip, gait + 0.25)
    + torso(hip, shoulder)
    + head(shoulder + vec2(0.06, -0.55))
    + arm_and_pick(shoulder, mix(-2.5, -0.6, @toil) + swing * 0.85)

  // The parts are built facing right, with her feet at the origin.
  flip = vec2(@facing, 1)
  parts.map(it => Stroke { ..it, from: @feet + it.from * flip, to: @feet + it.to * flip })
}

fn leg(hip: Vec2, forward: F32) -> List<Stroke> {
  knee = hip + direction(1.45 - forward * 0.7) * 0.66
  ankle = knee + direction(1.8 - forward * 0.5) * 0.64
  [
    taper(hip, knee, 0.22, 0.17, jeans),
    taper(knee, ankle, 0.17, 0.13, jeans),
    line(ankle, ankle + vec2(0.24, 0.02), 0.14, leather),
  ]
}

fn torso(hip: Vec2, shoulder: Vec2) -> List<Stroke> {
  waist = hip.mix(shoulder, 0.35)
  [
    taper(hip.mix(shoulder, 0.15), hip.mix(shoulder, 0.88), 0.32, 0.34, vest),
    line(waist - vec2(0.27, 0), waist + vec2(0.27, 0), 0.06, shirt * 2.5),
  ]
}

fn head(at: Vec2) -> List<Stroke> {
  [
    taper(at + vec2(-0.3, 0), at + vec2(-0.62, 0.5), 0.18, 0.07, hair),
    dot(at + vec2(0, -0.2), 0.37, helmet),
    dot(at + vec2(0.02, 0.08), 0.29, skin),
    dot(at + vec2(0.17, 0.06), 0.045, shading.black),
    line(at + vec2(-0.38, -0.12), at + vec2(0.5, -0.12), 0.075, helmet),
    dot(at + vec2(0.36, -0.3), 0.11, rgb(9, 8, 6)),
  ]
}

// `angle` is the way that the pick's handle points.
fn arm_and_pick(shoulder: Vec2, angle: F32) -> List<Stroke> {
  along = direction(angle)
  elbow = shoulder + vec2(0.15, 0.55)
  hand = elbow + direction(angle * 0.3) * 0.48
  eye = hand + along * 1.35
  [
    line(hand - along * 0.2, eye, 0.06, leather * 1.6),
    taper(eye, eye + along.perpendicular() * 0.65 - along * 0.2, 0.1, 0.02, steel),
    taper(eye, eye - along.perpendicular() * 0.55 - along * 0.16, 0.1, 0.02, steel),
    line(shoulder + vec2(0, 0.1), elbow, 0.14, shirt),
    line(elbow, hand, 0.11, skin),
  ]
}
