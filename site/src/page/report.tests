import random
import shading { Vec2, vec2 }
import ../game/banks { Bank }
import ../game/playing {
  clear_rubble, dig_heedlessly, dump, far_inside, first_bank, first_warning, scoop, send, settle,
  watch, with_fossil_at,
}
import ../game/space
import ../rules/props
import ../rules/sketches { sketch, spot }

expect describe(Heap(sketch([" o o", ". . ."])), spot(1, 1), :newtons)
  == "This packed gravel bears 200 N, and its limit is 4,500 N."

expect describe(Heap(sketch(["o"])), spot(4, 0), :newtons) is none

test "a prop's reading gives its load and its limit" {
  var heap = Heap(sketch([" . . o", ". . . .", " . . . .", ". . . ."]))
  expect heap.set_prop(spot(4, 0))
  expect describe(heap, spot(4, 2), :newtons) == "This prop bears 100 N, and its limit is 75,000 N."
  expect describe(heap, spot(4, 2), :kilonewtons)
    == "This prop bears 0.1 kN, and its limit is 75.0 kN."
}

test foretell {
  :nothing_falls, :newtons                 => "Without it, nothing would fall."
  :leaves(13), :newtons                    => "Without it, 13% of the tunnel would be left standing."
  :bears(3636, :no_errand), :newtons       => "A prop here would bear 3,636 N."
  :bears(3636, :still_warned), :newtons    => "A prop here would bear 3,636 N. It wouldn't end her warning."
  :bears(41_261, :gives_way), :newtons     => "A prop here would bear 41,261 N, and something would give way."
  :bears(41_261, :gives_way), :kilonewtons => "A prop here would bear 41.3 kN, and something would give way."
}

test tell_of {
  Trip { gets_there: true, grains: 0 }  => "She'd dig no more grains and get there."
  Trip { gets_there: false, grains: 1 } => "She'd dig 1 more grain and stop again."
  Trip { gets_there: true, grains: 2 }  => "She'd dig 2 more grains and get there."
}

expect remark(95) == "Full marks!" and remark(94) == "Some of the roof came down."
expect remark(70) == "Some of the roof came down." and remark(69) == "It was a ruin."

pub const full_marks = "She came home with 100% of the tunnel standing. Full marks!"
const no_marks = "Every fossil is home. Scoop or Pour was used, so this dig earns no marks."

// ## Saying why she has stopped

pub const warning = "One more grain will bring it down. Try a prop behind her, or ask for a hint."

pub const warning_without_hint =
  "One more grain will bring it down. Set a prop before you send her back."

const lapsed_warning = "She stopped for fear of the roof. Send her again."
const cut_off = "Falling grains have cut her off. Send her again, and she'll dig through."
const buried = "She's buried! Dig her out, or undo."
const call_home = "That's every fossil. Now bring her back to camp."
const still_stands = "Her warning still stands: one more grain will bring it down."

test "the page says when falling grains cut her off, until she's sent again" {
  var work = first_bank()
  send(edit work, vec2(21.5, 40))
  work.send_student(excavation.camp)
  dump(edit work, vec2(21.5, 34), 2)
  for _ in 0..20 {
    if work.student.plan is not none { work.tick() }
  }

  expect advice(work) == cut_off
  settle(edit work)
  send(edit work, excavation.camp)
  expect advice(work) == work.bank.advice
}

test "with no props left, her warning doesn't ask for one" {
  var work = playing.with_no_props()
  for goal in [far_inside, vec2(30, 30)] {
    send(edit work, goal)
    expect advice(work)
      == "One more grain will bring it down, and no props are left. Move one, or risk it."
  }
}

test "if she walks off from a warning, the call home and the verdict still come first" {
  set_time_limit(2m)
  var work = playing.turning_for_home()
  send(edit work, far_inside)
  for (goal, said) in [(vec2(30, 30), call_home), (excavation.camp, full_marks)] {
    send(edit work, goal)
    expect work.student.errand is none and advice(work) == "{said} {still_stands}"
  }
}

test "the page says when she's buried" {
  var work = first_bank()
  work.scoop(vec2(70, 10), vec2(70, 38))
  send(edit work, vec2(12, 39))
  dump(edit work, vec2(12, 38), 4)
  settle(edit work)
  expect advice(work) == buried
}

test "a warning on her way home is shown" {
  set_time_limit(2m)
  var work = playing.turning_for_home()
  send(edit work, far_inside)
  expect work.stage == :returning and advice(work) == warning

  work.send_student(excavation.camp)
  expect advice(work) == "{call_home} {still_stands}"
  settle(edit work)
  expect advice(work) == "{full_marks} {still_stands}"
}

test "a warning after the verdict is shown, until a prop answers it" {
  set_time_limit(2m)
  var work = with_fossil_at(vec2(30, 30))
  send(edit work, vec2(30, 30))
  send(edit work, far_inside)
  expect work.stage == :finished and advice(work) == "{full_marks} {warning}"
  expect work.set_prop(vec2(30, 30))
  expect advice(work) == full_marks
}

test "the page still says why she stopped, once a fall somewhere else has ended her warning" {
  set_time_limit(2m)
  var work = first_warning(far_inside)
  work.scoop(vec2(60, 30), vec2(80, 30))
  settle(edit work)
  expect work.warning is none and advice(work) == lapsed_warning
}

test "the page stops foretelling a cave-in once the load has been scooped off the roof" {
  set_time_limit(2m)
  var work = first_warning(far_inside)
  expect advice(work) == warning
  for y in 14..27 { work.scoop(vec2(24, F32(y)), vec2(40, F32(y))) }
  settle(edit work)
  expect advice(work) == lapsed_warning
}

test "cut off inside the camp, she gets her verdict, with a reason if she was going elsewhere" {
  (goal, reason) = each((vec2(18, 30.5), ""), (vec2(17, 30.5), " {cut_off}"))
  var work = at_stage(:returning)
  work.send_student(goal)
  dump(edit work, goal, 3)
  settle(edit work)
  expect advice(work) == "{no_marks}{reason}"
}

// She's at the camp, at any stage of the dig, with some spoil to pour.
fn at_stage(stage: excavation.Stage) -> Excavation {
  var work = with_fossil_at(if stage == :searching { vec2(80, 30) } else { excavation.camp })
  work.scoop(vec2(3, 33), vec2(3, 41))
  while work.stage != stage { work.tick() }
  work
}

fn draw_point(edit chance: random.Rng, bank: Bank) -> Vec2 {
  (across, down) = chance.float32_pair()
  x = shading.mix(10, 42, across)
  vec2(x, shading.mix(bank.surface_y(x) - 1, 38, down))
}

fn without_reminder(said: Str) -> Text { said.strip_suffix(" {still_stands}") else said }

// The advice to set a prop also shows for an old warning that she has walked away from. So it's
// only a reason if she has stopped for that warning, and still has her errand.
fn says_why_she_stopped(work: Excavation) -> Bool {
  said = without_reminder(advice(work))
  is_held_up = work.student.errand is not none and work.student.setback == :warned
  [warning, lapsed_warning, cut_off, buried].any(it => said.ends_with(it))
    or (is_held_up and said.ends_with(warning_without_hint))
}

test "the advice to set a prop says why she stopped at a warning, but not once she has left it" {
  var trickling = first_warning(), away = first_warning()
  trickling.pour(vec2(5, 5))
  send(edit away, vec2(10, 30))
  expect advice(trickling) == warning_without_hint and says_why_she_stopped(trickling)
  expect advice(away) == warning_without_hint and not says_why_she_stopped(away)
}

test "whatever happens on the way, she gets where she's sent or the page says why not" (
  seed: u64,
  stage: excavation.Stage,
) {
  set_time_limit(10m)
  var chance = random.new(seed), work = at_stage(stage)
  for goal in [
    draw_point(edit chance, work.bank),
    draw_point(edit chance, work.bank),
    excavation.camp,
  ] {
    is_homeward = work.stage == :returning and (goal - excavation.camp).length() < 4
    work.send_student(goal)
    for _ in 0..300 * excavation.ticks_a_second {
      if work.student.plan is none { break }
      ahead = work.student.chest().mix(goal, F32(chance.float()))
      if chance.below(60) == 0 { work.scoop(ahead, draw_point(edit chance, work.bank)) }
      if chance.below(60) == 0 { dump(edit work, ahead, 2) }
      work.tick()
    }

    chest = work.student.chest()
    expect (chest - goal).length() < 2.6
      or (is_homeward and (chest - excavation.camp).length() < 4)
      or says_why_she_stopped(work)
  }
}

// ## A warning that's still up

test "the call home and the verdict go on to say that her warning stands, until a prop ends it" {
  set_time_limit(3m)
  (stage, said) = each<(excavation.Stage, Str)>((:returning, call_home), (:finished, full_marks))
  var work = first_bank()
  expect playing.watch_until(edit work, stage)
  send(edit work, vec2(86, 31))
  expect advice(work) == if stage == :finished { "{full_marks} {warning}" } else { warning }
  var answered = copy work
  send(edit work, vec2(60, 29.5))
  expect advice(work) == "{said} {still_stands}"

  answered.put_up(hint.best(answered)?.prop else panic("no one prop would do"))
  send(edit answered, vec2(60, 29.5))
  expect advice(answered) == said
}

test "being buried doesn't hide a warning" {
  set_time_limit(3m)
  var work = Excavation(banks.all[2])
  send(edit work, playing.pixel(465, 304))
  for _ in 0..3 { playing.go_on(edit work) }
  expect advice(work) == buried
  playing.go_on(edit work)
  expect hint.is_offered(work) and advice(work) == "{buried} {still_stands}"
}

// ## The verdict

test "full marks outlast taking the props back and letting the roof fall" {
  set_time_limit(3m)
  var work = first_bank()
  watch(edit work)
  (said, standing) = (advice(work), props.standing(work.heap.cells))
  expect said == full_marks and standing.size == 3

  for prop in standing { expect work.take_prop(space.center(prop.base)) }
  settle(edit work)
  expect work.percent_standing() < 70
  expect advice(work) == said
}

test "a ruin is still a ruin once the rubble is scooped out" {
  set_time_limit(3m)
  var work = first_bank()
  dig_heedlessly(edit work)
  watch(edit work)
  said = advice(work)
  expect work.percent_standing() < 70
  expect said
    == "She came home with {work.percent_standing()}% of the tunnel standing. It was a ruin."

  clear_rubble(edit work)
  expect advice(work) == said and not work.is_practice
}

type Deed = send | move_prop | scoop | pour | scoop_the_sky | pour_into_rock

// Does something in or near the tunnel that leads to the first fossil.
fn play(edit work: Excavation, edit chance: random.Rng, deed: Deed) {
  at = vec2(F32(20 + chance.below(22)), F32(24 + chance.below(10)))
  match deed {
    :send => work.send_student(at)
    :move_prop => _ = work.take_prop(vec2(at.x, 30)) or work.set_prop(vec2(at.x, 30))
    :scoop => work.scoop(at, at + vec2(F32(chance.below(9)), 0))
    :pour => dump(edit work, at, 2)
    :scoop_the_sky => work.scoop(vec2(at.x, 5), vec2(10, 10))
    :pour_into_rock => work.pour(vec2(at.x, 40))
  }
}

test "whatever is done after the verdict, the page goes on giving it word for word" (seed: u64) {
  set_time_limit(10m)
  var chance = random.new(seed), work = with_fossil_at(vec2(38, 30))
  if chance.below(2) == 0 { dig_heedlessly(edit work) }
  watch(edit work)
  said = without_reminder(advice(work))
  for _ in 0..10 {
    play(edit work, edit chance, Deed.all[chance.below(Deed.all.size)])
    for _ in 0..chance.below(30) { work.tick() }
    reason = words_for_topic(most_pressing_topic(work), work)
    expect without_reminder(advice(work))
      == if work.student.setback is none { said } else { "{said} {reason}" }
  }
}

test "at any stage of any play, the advice tells of just a warning that's up, and a hint on offer" (
  seed: u64,
  stage: excavation.Stage,
) {
  set_time_limit(10m)
  var chance = random.new(seed), work = at_stage(stage)
  send(edit work, far_inside)
  for _ in 0..8 {
    play(edit work, edit chance, Deed.all[chance.below(Deed.all.size)])
    for _ in 0..=chance.below(12) {
      said = advice(work).lower_ascii()
      expect said.contains("one more grain will bring it down") == (work.warning is not none)
      expect hint.is_offered(work) or not said.contains("hint")
      work.tick()
    }
  }
}

// ## Practice

test "scooping the whole hill away earns no marks" {
  set_time_limit(3m)
  var work = first_bank()
  for y in 0..=32 by 2 { work.scoop(vec2(20, F32(y)), vec2(90, F32(y))) }
  watch(edit work)
  expect advice(work) == no_marks
}

test "scooping the rubble out just before she's home earns no marks" {
  set_time_limit(3m)
  var work = first_bank()
  dig_heedlessly(edit work)
  work.halt_student()
  expect not work.is_practice
  clear_rubble(edit work)
  expect work.is_practice and work.stage == :returning
  watch(edit work)
  expect advice(work) == no_marks
}

test "pouring some of her own spoil earns no marks" {
  set_time_limit(3m)
  var work = first_bank()
  send(edit work, vec2(38, 30))
  expect not work.is_practice
  work.pour(vec2(10, 10))
  expect work.is_practice
  watch(edit work)
  expect advice(work) == no_marks
}

test "in any play, a dig earns marks just when neither Scoop nor Pour moved a grain before its verdict" (
  seed: u64,
) {
  set_time_limit(10m)
  var chance = random.new(seed), work = with_fossil_at(vec2(30, 30)), has_meddled = false
  for _ in 0..4 {
    if chance.below(2) == 0 { work.send_student(vec2(30, 30)) }
    for _ in 0..chance.below(90) { work.tick() }
    (deed, before) = (Deed.all[chance.below(Deed.all.size)], copy work.heap.cells)
    play(edit work, edit chance, deed)
    has_moved_grain = deed is not :send | :move_prop and work.heap.cells != before
    if has_moved_grain and work.stage != :finished { has_meddled = true }
  }

  watch(edit work)
  expect work.is_practice == has_meddled
  expect advice(work).starts_with(if has_meddled { no_marks } else { "She came home with" })
}
