import random
import shading { Vec2, vec2 }
import ./banks
import ./playing { first_bank, first_warning, go_on, second_warning, send, settle, with_fossil_at }
import ./space

fn hinted(work: Excavation) -> Hint {
  expect is_offered(work)
  best(work) else panic("no one prop would do")
}

fn Hint.stands_at(self, x: F32, y: F32) -> Bool { space.distance(@prop.base, vec2(x, y)) < 0.05 }

test "at the second warning in the gravel, the hinted prop gets her to the fish" {
  var work = second_warning()
  hint = hinted(work)
  expect hint.stands_at(45.5, 30.3) and hint.load == 11_456
  expect hint.trip == Trip { gets_there: true, grains: 40 }
  work.put_up(hint.prop)
  go_on(edit work)
  expect work.found.size == 2 and work.heap.weight() == 246_250
}

test "under the ironstone, the hint passes over a prop that would make something give way" {
  set_time_limit(3m)
  var work = Excavation(banks.all[1])
  send(edit work, vec2(42.3, 30.4))
  send(edit work, vec2(60.3, 30.4))
  first = hinted(work)
  expect first.stands_at(42.5, 32.04) and first.load == 27_118
  expect first.trip == Trip { gets_there: true, grains: 90 }
  work.put_up(first.prop)
  go_on(edit work)

  send(edit work, vec2(80.3, 30.4))
  expect forecast.move_at(work, vec2(66.5, 30.2)).map(it => forecast.of(work, it))
    == :bears(41_261, :gives_way)
  second = hinted(work)
  expect second.stands_at(65.5, 32.04) and second.load == 35_834
}

test "following the hints brings her home from every bank with full marks" {
  set_time_limit(5m)
  var work = Excavation(banks.all[each(0..banks.all.size)])
  for fossil in work.bank.fossils.sorted_by(it => it.at.x.to_int_clamped()) {
    send(edit work, fossil.at)
    while work.warning is not none {
      work.put_up(hinted(work).prop)
      go_on(edit work)
    }
  }

  expect work.verdict == :marks(100)
}

test "deep under the clay, there's a warning that no one prop would end" {
  set_time_limit(3m)
  var work = Excavation(banks.all[3])
  send(edit work, vec2(48, 40))
  for _ in 0..2 {
    work.put_up(hinted(work).prop)
    go_on(edit work)
  }

  expect is_offered(work) and best(work) is none
}

test "hints and going on work after the verdict, and leave it as it was" {
  set_time_limit(3m)
  var work = with_fossil_at(vec2(30, 30))
  send(edit work, vec2(30, 30))
  send(edit work, playing.first_errand)
  expect work.verdict == :marks(100)
  (hint, spoil) = (hinted(work), work.heap.spoil.size)
  work.put_up(hint.prop)
  go_on(edit work)
  expect hint.trip == Trip { gets_there: true, grains: work.heap.spoil.size - spoil }
  expect work.student.errand is none and work.verdict == :marks(100)
}

test "a hint needs a warning, an errand, a spare prop, and all to be still" {
  expect is_offered(first_warning()) and not is_offered(first_bank())

  var answered = first_warning()
  expect answered.set_prop(vec2(35, 29.4)) and answered.can_go_on() and not is_offered(answered)

  var away = first_warning()
  away.send_student(vec2(10, 30))
  expect not is_offered(away)
  settle(edit away)
  expect away.warning is not none and not is_offered(away)

  var trickling = first_warning()
  trickling.pour(vec2(5, 5))
  expect trickling.warning is not none and trickling.can_go_on() and not is_offered(trickling)

  var without = playing.with_no_props()
  send(edit without, playing.first_errand)
  expect without.warning is not none and not is_offered(without)
}

test "ties go to the nearest base, then the leftmost, then the highest" {
  grain = lattice.place_at(40, 30)
  in_order = [(40, 31), (40, 28), (40, 32), (37, 30), (43, 30), (37, 28), (37, 32), (43, 28)].map(
    ((column, row)) => lattice.place_at(column, row)
  )
  expect in_order.reversed().sorted_by(it => precedence(it, grain)) == in_order
}

// How well a prop does when it's really set, with the best scoring highest. It's none if the prop
// isn't in the running.
fn score_by_playing(take work: Excavation, prop: Prop) -> Int? {
  work.put_up(prop)
  if work.warning is not none or not work.heap.is_at_rest() { return none }
  spoil = work.heap.spoil.size
  work.go_on()
  while work.student.plan is not none { work.tick() }
  if work.student.setback is none { lattice.place_count } else { work.heap.spoil.size - spoil }
}

// Whether the first point wins a tie with the second.
fn wins_tie(first: Vec2, second: Vec2, grain: Vec2) -> Bool {
  lead = (second - grain).length_squared() - (first - grain).length_squared()
  if lead.abs() > 0.00004 * (first - grain).length() { return lead > 0 }
  first.x < second.x or (first.x == second.x and first.y <= second.y)
}

test "in any dig, no prop does better than the hinted one, or wins a tie with it" (seed: u64) {
  set_time_limit(10m)
  var chance = random.new(seed)
  work = playing.drawn_dig(edit chance)
  if not is_offered(work) { return }
  (hint, grain) = (best(work), space.center(work.warning?.grain else panic("it has no warning")))
  top = hint.map(it => score_by_playing(work, it.prop) else panic("it isn't in the running"))
  for base in 0..lattice.place_count {
    rival = props.fit(work.heap.cells, base) else continue
    if rival.base != base { continue }
    score = score_by_playing(work, rival) else continue
    expect hint is some(winner)
      and top is some(most)
      and score <= most
      and (score < most or wins_tie(space.center(winner.prop.base), space.center(base), grain))
  }
}
