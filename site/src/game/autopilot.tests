import random
import shading { Vec2, vec2 }
import ./banks { Bank }
import ./playing { send, settle, watch, watch_until }

test "every bank can be dug with its props, and left standing" {
  set_time_limit(3m)
  var work = Excavation(banks.all[each(0..banks.all.size)])
  expect watch_until(edit work, :finished, seconds: 180) and work.percent_standing() == 100
}

test "the same digging with no props brings the roof down" {
  set_time_limit(3m)
  var work = Excavation(Bank { ..banks.all[each(0..banks.all.size)], props: 0 })
  _ = watch_until(edit work, :finished, seconds: 60)
  expect work.percent_standing() < 95
}

// ## At a warning

const tent = vec2(13.5, 30.4)

test "she earns full marks from a warning, whether or not she has walked to the tent" {
  set_time_limit(3m)
  (bank, goals) = each(
    (0, [playing.first_errand].list()),
    (1, [vec2(42.3, 30.4), vec2(60.3, 30.4)].list()),
    (2, [vec2(39, 29)].list()),
  )

  var work = Excavation(banks.all[bank])
  for goal in goals { send(edit work, goal) }
  if each(false, true) { send(edit work, tent) }
  expect work.warning is not none
  watch(edit work)
  expect work.verdict == :marks(100)
}

// A point that she can get to without digging.
fn draw_stroll(edit chance: random.Rng, work: Excavation) -> Vec2 {
  loop {
    goal = vec2(F32(2 + chance.below(86)), F32(chance.below(36)))
    if work.plan_for(goal).cut is none { return goal }
  }
}

test "in any dig, wherever she has walked from her warning, she does as well as if she hadn't" (
  seed: u64,
) {
  set_time_limit(10m)
  var chance = random.new(seed), stayed = playing.drawn_dig(edit chance, has_one_fossil: true)
  if stayed.student.setback != :warned or stayed.warning is none { return }
  var strolled = copy stayed
  send(edit strolled, draw_stroll(edit chance, stayed))
  watch(edit stayed)
  watch(edit strolled)
  expect strolled.percent_standing() >= stayed.percent_standing()
}

// Whether some spare prop, if it were really set once all was still, would end her warning with
// nothing slipping.
fn could_be_propped(take work: Excavation) -> Bool {
  work.halt_student()
  settle(edit work)
  if work.warning is none or work.spare_props == 0 { return false }
  props.all_that_fit(work.heap.cells).any(prop => {
    var trial = copy work
    trial.put_up(prop)
    trial.warning is none and trial.heap.is_at_rest()
  })
}

fn tick_with_no_needless_risk(edit work: Excavation) {
  warning = work.warning else return work.tick()
  _ = work.take_events()
  before = copy work
  work.tick()
  is_taken = work.take_events().any(it => it.what == :dug and it.at == space.center(warning.grain))
  expect not (is_taken and work.spare_props > 0 and could_be_propped(before))
}

fn watch_for_needless_risks(take work: Excavation) {
  expect watch_until(edit work, :finished, pass_tick: tick_with_no_needless_risk)
}

test "from any moment of any dig, she gets home, and takes no warned grain that a prop could spare" (
  seed: u64,
) {
  set_time_limit(10m)
  var chance = random.new(seed), work = playing.drawn_dig(edit chance, has_one_fossil: true)
  errand = work.student.errand else return
  if chance.below(2) == 0 { send(edit work, draw_stroll(edit chance, work)) }

  // She may be on her way back to the grain, and grains may be falling somewhere else.
  if chance.below(2) == 0 { work.send_student(errand) }
  if chance.below(3) == 0 { work.pour(vec2(5, 2)) }
  watch_for_needless_risks(work)
}

test "already sent at the grain, she props it first, and waits for any fall to end" {
  set_time_limit(3m)
  var work = playing.first_warning()
  work.go_on()
  if each(false, true) { work.pour(vec2(5, 2)) }
  watch(edit work)
  expect work.percent_standing() == 100
}

test "where no prop leaves her a margin of safety, she sets one that just ends her warning" {
  set_time_limit(3m)
  (bank, goal) = each((3, vec2(48, 40)), (4, vec2(60, 22)))
  var work = Excavation(banks.all[bank])
  send(edit work, goal)
  prop_before_setting_out(edit work)
  playing.go_on(edit work)
  prop_before_setting_out(edit work)
  expect could_be_propped(work)
  work.go_on()
  watch_for_needless_risks(work)
}
