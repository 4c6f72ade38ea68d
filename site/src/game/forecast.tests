import random
import shading { vec2 }
import ./playing { first_bank, first_warning, go_on, second_warning, send, settle, with_fossil_at }

fn at_point(work: Excavation, x: F32, y: F32) -> Forecast? {
  of(work, try move_at(work, vec2(x, y)))
}

fn there(grains: Int) -> Outlook { :trip(Trip { gets_there: true, grains }) }
fn short(grains: Int) -> Outlook { :trip(Trip { gets_there: false, grains }) }

test "a prop's load and her trip are forecast, and with no errand just the load" {
  var work = first_warning()
  expect at_point(work, 35, 29.4) == :bears(6788, there(15)) and work.heap.weight() == 255_650
  expect at_point(work, 10, 20) is none and at_point(work, 60, 30) is none

  expect work.set_prop(vec2(35, 29.4))
  go_on(edit work)
  expect at_point(work, 30, 29.4) == :bears(3636, :no_errand)
  expect at_point(work, 35, 29.4) == :leaves(13)
  expect work.take_prop(vec2(35, 29.4))
  settle(edit work)
  expect work.percent_standing() == 13
}

test "a prop may not end her warning, or may only get her part of the way" {
  var work = second_warning()
  expect at_point(work, 30, 29.4) == :bears(3636, :still_warned)
  expect at_point(work, 41.5, 28.6) == :bears(8953, short(27)) and work.heap.weight() == 250_250
  expect work.set_prop(vec2(41.5, 28.6))
  go_on(edit work)
  expect work.student.setback == :warned and work.heap.weight() == 247_550
}

test "a prop that nothing needs can be taken back with no grain moving" {
  var work = first_warning()
  expect work.set_prop(vec2(35, 29.4)) and work.set_prop(vec2(30, 29.4))
  go_on(edit work)
  expect at_point(work, 30, 29.4) == :nothing_falls
  expect work.take_prop(vec2(30, 29.4)) and work.heap.is_at_rest()
}

test "there's no forecast while the roof is falling, while she's on her way, or with no prop to set" {
  var work = first_warning()
  work.go_on()
  expect work.heap.is_at_rest() and at_point(work, 28, 30) is none
  while work.heap.is_at_rest() { work.tick() }
  work.halt_student()
  expect work.prop_to_set(vec2(28, 30)) is not none and at_point(work, 28, 30) is none

  var without = playing.with_no_props()
  send(edit without, playing.first_errand)
  expect at_point(without, 35, 29.4) is none
}

test "turning for home with the last fossil is getting there, however far she was sent" {
  var work = with_fossil_at(vec2(38, 30))
  send(edit work, vec2(80, 30))
  foretold = at_point(work, 35, 29.4)
  spoil = work.heap.spoil.size
  expect work.set_prop(vec2(35, 29.4))
  go_on(edit work)
  expect work.stage == :finished
  expect foretold is some(:bears(_, outlook)) and outlook == there(work.heap.spoil.size - spoil)
}

test "being cut off is stopping" {
  var work = first_bank()
  send(edit work, vec2(30, 30.5))
  send(edit work, vec2(2, 30.5))
  work.send_student(vec2(30, 30.5))
  work.halt_student()

  // These block the tunnel's mouth after she has set out.
  playing.dump(edit work, vec2(22, 18), 3)
  expect trip_of(work) == Trip { gets_there: false, grains: 0 }
  go_on(edit work)
  expect work.student.setback == :cut_off
}

// Clicks a point with Prop, and goes on if she can, waiting before each. It reports what a person
// would see happen.
fn seen_after_click(edit work: Excavation, at: Vec2, ticks_to_wait: Int) -> Forecast? {
  for _ in 0..ticks_to_wait { work.tick() }
  before = props.standing(work.heap.cells)
  is_taken = work.take_prop(at)
  if not is_taken and not work.set_prop(at) { return none }
  added = props.standing(work.heap.cells).first_where(it => not before.has(it))
  (load, cells) = (added.map(it => work.heap.bearings[it.head].load), copy work.heap.cells)
  work.tick()
  has_slipped = work.heap.cells != cells
  while not work.heap.is_at_rest() { work.tick() }
  newtons = load
    else return if has_slipped {
      Forecast.leaves(work.percent_standing())
    } else {
      Forecast.nothing_falls
    }

  if has_slipped { return Forecast.bears(newtons, :gives_way) }
  if not work.can_go_on() { return Forecast.bears(newtons, :no_errand) }
  if work.warning is not none { return Forecast.bears(newtons, :still_warned) }
  for _ in 0..ticks_to_wait { work.tick() }
  _ = work.take_events()
  buried = work.buried_fossils().size
  work.go_on()
  while work.student.plan is not none and not (buried > 0 and work.buried_fossils().is_empty()) {
    work.tick()
  }

  grains = work.take_events().count(it => it.what == :dug)
  Forecast.bears(newtons, :trip(Trip { gets_there: work.student.setback is none, grains }))
}

test "in any dig, what's forecast is what happens, however long the wait" (seed: u64) {
  set_time_limit(10m)
  var chance = random.new(seed), work = playing.drawn_dig(edit chance)
  for _ in 0..4 {
    at = work.student.chest() + vec2(F32(chance.below(120) - 100), F32(chance.below(40) - 20)) / 10
    foretold = move_at(work, at).map(move => of(work, move))
    expect seen_after_click(edit work, at, chance.below(3) * 10) == foretold
    settle(edit work)
  }
}
