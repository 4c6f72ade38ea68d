// Ways for a test to play a bank as a person would, and the digs that tests start from.
import random
import shading { Vec2, vec2 }
import ./autopilot { Autopilot }
import ./banks { Bank, Fossil }
import ./excavation { Excavation, Stage }
import ./space

// The point under a pixel, in a window of 950 by 520.
pub fn pixel(x: F32, y: F32) -> Vec2 { vec2(x - 25, y - 4.7) / 10 }

// A click lands on a whole pixel.
pub fn clicked(at: Vec2) -> Vec2 { pixel((at.x * 10 + 25).round(), (at.y * 10 + 4.7).round()) }

// A point on The Gravel Pit's first fossil.
pub const first_errand = vec2(37.7, 29.8)

// A point far inside The Gravel Pit, on the level of the camp. Her tunnel to it is level, unlike
// the one to the first fossil, so a test can aim anywhere along it at one height.
pub const far_inside = vec2(60, 30.5)

// ## Playing

// Lets one tick pass, and says whether she and the grains kept still.
pub fn keeps_still(edit work: Excavation) -> Bool {
  place = work.student.place
  work.tick()
  work.student.plan is none and work.student.place == place and work.heap.is_at_rest()
}

pub fn settle(edit work: Excavation) {
  for _ in 0..300 * excavation.ticks_a_second {
    if keeps_still(edit work) { return }
  }

  panic("she and the grains are never still")
}

pub fn send(edit work: Excavation, goal: Vec2) {
  work.send_student(goal)
  settle(edit work)
}

pub fn go_on(edit work: Excavation) {
  expect work.can_go_on()
  work.go_on()
  settle(edit work)
}

pub fn scoop(edit work: Excavation, at: Vec2) {
  work.scoop(at, at)
  settle(edit work)
}

// Fills the air around a point with spoil, all at once.
pub fn dump(edit work: Excavation, at: Vec2, radius: F32) {
  for place in space.places_along(at, at, radius) { work.pour(space.center(place)) }
}

pub fn just_tick(edit work: Excavation) { work.tick() }

// Lets her dig by herself until the dig is at a stage, and returns false if the time runs out
// first. A test that looks at each of the dig's ticks passes them itself.
pub fn watch_until(
  edit work: Excavation,
  stage: Stage,
  seconds: Int = 300,
  pass_tick: fn(edit Excavation) = just_tick,
) -> Bool {
  var pilot = Autopilot()
  for _ in 0..seconds * excavation.ticks_a_second {
    if work.stage == stage { return true }
    pilot.tick(edit work)
    pass_tick(edit work)
  }

  false
}

// Lets her dig by herself until she's home.
pub fn watch(edit work: Excavation) { expect watch_until(edit work, :finished) }

// Sends her on at every warning, until she has the last fossil.
pub fn dig_heedlessly(edit work: Excavation) {
  while work.buried_fossils().first() is some(fossil) {
    if keeps_still(edit work) { work.send_student(clicked(fossil.at)) }
  }
}

// Scoops away whatever has fallen into the tunnel, and whatever falls after it.
pub fn clear_rubble(edit work: Excavation) {
  while work.percent_standing() < 100 {
    for y in 24..=34 by 2 { work.scoop(vec2(20, F32(y)), vec2(72, F32(y))) }
    settle(edit work)
  }
}

// ## Digs to start from

// The Gravel Pit.
pub fn first_bank() -> Excavation { Excavation(banks.all[0]) }

pub fn with_no_props() -> Excavation { Excavation(Bank { ..banks.all[0], props: 0 }) }

// The Gravel Pit, with one fern in place of its fossils.
pub fn with_fossil_at(at: Vec2) -> Excavation {
  Excavation(Bank { ..banks.all[0], fossils: [Fossil { species: :fern, at }] })
}

// The moment when she has the only fossil, which was too near the camp to need a prop.
pub fn turning_for_home() -> Excavation {
  var work = with_fossil_at(vec2(30, 30))
  work.send_student(vec2(30, 30))
  while work.stage == :searching { work.tick() }
  work
}

// The Gravel Pit, once she has walked up its slope.
pub fn up_the_slope() -> Excavation {
  var work = first_bank()
  send(edit work, pixel(385, 145))
  work
}

// The Gravel Pit, once she has stopped on her way in.
pub fn first_warning(errand: Vec2 = first_errand) -> Excavation {
  var work = first_bank()
  send(edit work, errand)
  expect work.warning is not none and work.student.setback == :warned
  work
}

// The same, once one prop has got her there, and she has stopped on her way to the second.
pub fn second_warning() -> Excavation {
  var work = first_warning()
  expect work.set_prop(vec2(35, 29.4))
  go_on(edit work)
  send(edit work, vec2(52.7, 27.8))
  expect work.warning is not none
  work
}

// Any bank, once she has been sent into it, and all is still. Some have had a cave-in, a scoop or
// a prop. A dig with one fossil is quicker to finish.
pub fn drawn_dig(edit chance: random.Rng, has_one_fossil: Bool = false) -> Excavation {
  var bank = copy banks.all[chance.below(banks.all.size)]
  if has_one_fossil { bank.fossils.truncate(1) }
  var work = Excavation(bank)
  send(edit work, vec2(F32(34 + chance.below(26)), F32(20 + chance.below(20))))
  behind = work.student.chest() - vec2(F32(chance.below(8)), 0)
  match chance.below(6) {
    0 => if work.can_go_on() { go_on(edit work) }
    1 => scoop(edit work, behind + vec2(0, F32(chance.below(7) - 3)))
    2 => _ = work.set_prop(behind)
    else => return work
  }

  settle(edit work)
  work
}

// The Gravel Pit, dug with just one prop, at the moment when she has the last fossil.
pub fn caved_in() -> Excavation {
  var work = first_bank()
  send(edit work, clicked(work.bank.fossils[0].at))
  expect work.warning is not none and work.set_prop(pixel(345, 305))
  dig_heedlessly(edit work)
  work
}
