import random
import ../rules/footing
import ../rules/sketches { ids }
import ./playing {
  far_inside, first_bank, first_warning, pixel, scoop, send, settle, with_fossil_at,
}

fn Excavation.run_for(edit self, seconds: Int) {
  for _ in 0..seconds * ticks_a_second { @tick() }
}

fn Excavation.is_open_at(self, x: F32, y: F32) -> Bool {
  @heap.cells[space.place_near(vec2(x, y))] is :air
}

test "a scoop takes the grains all along its stroke, and no others" {
  var work = first_bank()
  work.scoop(vec2(60, 20), vec2(60, 30))
  expect work.is_open_at(60, 20) and work.is_open_at(60, 25) and work.is_open_at(60, 30)
  expect not work.is_open_at(63, 25) and not work.is_open_at(60, 33)
}

test "pouring all the spoil back restores the weight" {
  var work = first_bank()
  weight = work.heap.weight()
  work.scoop(vec2(60, 20), vec2(60, 30))
  for _ in 0..100 {
    work.pour(vec2(10, 20))
    work.tick()
  }

  work.run_for(2)
  expect work.heap.spoil.is_empty() and not work.is_open_at(10, 31)
  expect work.heap.floor_load() + work.heap.wall_load() == weight
}

test "there are only so many props, and one that's taken back can be set again" {
  var work = first_bank()
  work.scoop(vec2(50, 30), vec2(70, 30))
  for k in 0..work.bank.props { expect work.set_prop(vec2(52 + F32(k) * 3, 30)) }
  expect not work.set_prop(vec2(69, 30))
  expect not work.take_prop(vec2(69, 30))
  expect work.take_prop(vec2(52, 30))
  expect work.set_prop(vec2(69, 30))
}

test "a click on the roof sets a prop, and only a click on its post takes it back" {
  var work = first_bank()
  work.scoop(vec2(58, 30), vec2(62, 30))
  expect not work.is_open_at(60, 27.7) and work.set_prop(vec2(60, 27.7))
  expect not work.take_prop(vec2(62, 30))
  expect work.take_prop(vec2(60, 30)) and work.spare_props == 5
}

test "a second click takes back the prop that the first set, in a small hole or from the roof" {
  (length, at) = each((F32(0), vec2(35, 30.3)), (F32(4), vec2(37, 27.3)))
  var work = first_bank()
  work.scoop(vec2(35, 30.3), vec2(35 + length, 30.3))
  expect work.set_prop(at)
  expect work.take_prop(at) and work.spare_props == 5
}

test "in any cave, clicking a spot again takes back just the prop that it set" (seed: u64) {
  set_time_limit(5m)
  var chance = random.new(seed), work = first_bank()
  for _ in 0..4 {
    at = vec2(F32(55 + chance.below(10)), F32(25 + chance.below(10)))
    work.scoop(at, at + vec2(F32(chance.below(6)), F32(chance.below(4))))
  }

  for _ in 0..60 {
    (across, down) = chance.float32_pair()
    at = vec2(53 + across * 18, 22 + down * 16)
    before = props.standing(work.heap.cells)
    if work.take_prop(at) or not work.set_prop(at) { continue }
    expect work.take_prop(at) and props.standing(work.heap.cells) == before

    // Some are left standing, to get in the way of the rest.
    if chance.below(3) == 0 { expect work.set_prop(at) }
  }
}

test "an undermined prop goes back to the spares" {
  var work = first_bank()
  work.scoop(vec2(58, 30), vec2(62, 30))
  expect work.set_prop(vec2(60, 30))
  work.scoop(vec2(60, 32), vec2(60, 32))
  work.run_for(1)
  expect work.spare_props == work.bank.props
}

test "an undermined prop goes back even if a grain falls under it at the same moment" {
  var work = first_bank()
  for at in [pixel(425, 225), pixel(445, 225)] { scoop(edit work, at) }
  expect work.set_prop(pixel(435, 225))
  expect props.standing(work.heap.cells).map(it => work.heap.bearings[it.head].load) == [2583]
  scoop(edit work, pixel(445, 245))
  expect props.standing(work.heap.cells).is_empty() and work.spare_props == 5
}

// A gallery so long and deep that its one prop is about to be crushed.
fn overloaded_gallery() -> (Excavation, Prop) {
  var work = Excavation(banks.all[4])
  work.scoop(vec2(52, 37), vec2(88, 37))
  expect work.set_prop(vec2(70, 37))
  prop = props.standing(work.heap.cells)[0]
  expect work.heap.bearings[prop.head].load > 75_000
  (work, prop)
}

test "a crushed prop is lost, and can't be taken back" {
  var (work, _) = overloaded_gallery()
  work.tick()
  expect props.standing(work.heap.cells).is_empty() and not work.take_prop(vec2(70, 37))
  expect work.take_events().count(it => it.what == :prop_lost) == 1
  work.run_for(1)
  expect work.spare_props == 4
}

test "a crushed prop is lost even if its floor falls away at the same moment" {
  var (work, prop) = overloaded_gallery()
  floor = lattice.Side.all.map(side => lattice.below(prop.base, side))
  work.scoop(vec2(70.5, 39.5), vec2(70.5, 39.5))
  expect floor.any(it => work.heap.cells[it] is not :air)
  work.tick()
  expect floor.all(it => work.heap.cells[it] is :air)
  expect props.standing(work.heap.cells).is_empty() and work.spare_props == 4
}

// Lets time pass, and expects of each prop what README.md says. It returns how many were crushed.
fn Excavation.run_watching_props(edit self, ticks: Int) -> Int {
  var crushed = 0
  for _ in 0..ticks {
    var staying = List<Prop>(), in_hand: Int = @spare_props
    for prop in props.standing(@heap.cells) {
      if lattice.Side.all.all(side => @heap.cells[lattice.below(prop.base, side)] is :air) {
        in_hand += 1
      } else if @heap.bearings[prop.head].load > 75_000 {
        crushed += 1
      } else {
        staying.push(prop)
      }
    }

    @tick()
    expect props.standing(@heap.cells) == staying and @spare_props == in_hand
  }

  crushed
}

test "in galleries that are propped and dug under, every prop stands, is in hand or was crushed" (
  seed: u64,
) {
  set_time_limit(5m)
  var chance = random.new(seed), crushed = 0
  var work = Excavation(banks.all[chance.below(banks.all.size)])
  for _ in 0..6 {
    at = vec2(F32(40 + chance.below(40)), F32(20 + chance.below(20)))
    reach = vec2(F32(chance.below(20)), 0)
    work.scoop(at - reach, at + reach)
    _ = work.set_prop(at)
    crushed += work.run_watching_props(chance.below(2))
    under = at + vec2(F32(chance.below(3) - 1), F32(2 + chance.below(3)))
    if chance.below(4) == 0 { _ = work.take_prop(at) } else { work.scoop(under, under) }
    crushed += work.run_watching_props(3)
    expect props.standing(work.heap.cells).size + work.spare_props + crushed == work.bank.props
  }
}

fn Excavation.is_student_at(self, x: F32, y: F32) -> Bool {
  (@student.chest() - vec2(x, y)).length() < 1
}

test "the student walks over open ground without digging, even if she's sent to the sky" {
  var work = first_bank()
  work.send_student(vec2(6, each(F32(31), F32(10))))
  work.run_for(3)
  expect work.is_student_at(6, 30.5) and work.heap.spoil.is_empty()
}

test "she digs to where she's sent, and walks back without digging more" {
  var work = first_bank()
  work.send_student(vec2(30, 30.5))
  work.run_for(8)
  expect work.is_student_at(30, 30.5) and work.is_open_at(27, 30)

  dug = work.heap.spoil.size
  work.send_student(camp)
  work.run_for(2)
  expect work.is_student_at(camp.x, camp.y) and work.heap.spoil.size == dug
}

test "she climbs out of a shaft by a ladder" {
  var work = first_bank()
  work.send_student(vec2(19, 39))
  work.run_for(10)
  expect work.is_student_at(19, 39)
  work.send_student(vec2(10, 30.5))
  work.run_for(3)
  expect work.is_student_at(10, 30.5) and work.student.ladders.size > 4
}

test "halted on a ladder, she stays there" {
  var work = first_bank()
  send(edit work, vec2(19, 39))
  work.send_student(vec2(10, 30.5))
  while work.student.chest().y > 35 { work.tick() }
  work.halt_student()
  rung = work.student.place
  expect footing.is_over_air(work.heap.cells, rung)
  work.run_for(1)
  expect work.student.place == rung
}

test "she stops before the roof would fall, and brings it down if she's sent on without a prop" {
  var work = first_bank()
  work.send_student(far_inside)
  work.run_for(30)
  expect work.warning is not none and work.student.plan is none and work.is_open_at(30, 32)

  work.send_student(far_inside)
  work.run_for(10)
  expect not work.is_open_at(30, 32) and work.percent_standing() < 90
}

test "a fossil is found when the student reaches it, and with the last one she walks home" {
  var work = with_fossil_at(vec2(30, 30))
  work.scoop(vec2(30, 30), vec2(30, 30))
  work.run_for(1)
  expect work.found.is_empty() and work.stage == :searching

  work.send_student(vec2(30, 30))
  work.run_for(8)
  expect work.found == work.bank.fossils and work.is_student_at(camp.x, camp.y)
  expect work.stage == :finished and work.percent_standing() == 100
}

test "each event is reported once" {
  var work = first_bank()
  work.scoop(vec2(60, 20), vec2(60, 20))
  expect work.take_events().count(it => it.what == :dug) == work.heap.spoil.size
  work.tick()
  expect work.take_events().is_empty()
}

test "she still stops in time while grains are trickling somewhere else" {
  var work = first_bank()
  work.scoop(vec2(80, 12), vec2(80, 38))
  work.send_student(far_inside)
  for _ in 0..15 * ticks_a_second {
    work.pour(vec2(5, 5))
    work.tick()
  }

  expect work.warning is not none and work.is_open_at(30, 32)
}

test "when she's buried she waits, and digs herself out when she's sent" {
  var work = first_bank()
  work.scoop(vec2(70, 10), vec2(70, 38))
  work.send_student(vec2(12, 39))
  work.run_for(12)
  for y in 34..42 {
    for x in 9..16 { work.pour(vec2(F32(x), F32(y))) }
  }

  work.run_for(3)
  expect work.student.activity == :buried
  work.send_student(camp)
  work.run_for(30)
  expect work.student.activity == :resting and work.student.chest().y < 36
}

// These reach a little beyond the walls, the floor and the top.
type Across = Int where -5 <= it <= 95
type Down = Int where -5 <= it <= 47
type Deed = send | scoop | pour | set_prop | take_prop

test "any play keeps the student inside the walls, and accounts for every grain and prop" (
  deeds: [(Deed, Across, Down); 8],
) {
  set_time_limit(5m)
  var work = first_bank(), crushed = 0
  grains = ids(work.heap)
  for (deed, x, y) in deeds {
    at = vec2(F32(x), F32(y))
    match deed {
      :send => work.send_student(at)
      :scoop => work.scoop(work.student.chest(), at)
      :pour => work.pour(at)
      :set_prop => _ = work.set_prop(at)
      :take_prop => _ = work.take_prop(at)
    }

    crushed += work.run_watching_props(ticks_a_second)
    expect lattice.is_inside(work.student.place)
  }

  expect ids(work.heap) == grains
  expect props.standing(work.heap.cells).size + work.spare_props + crushed == work.bank.props
}

test "her warning is dropped once the roof has come down anyway" {
  var work = first_bank()
  work.send_student(far_inside)
  work.run_for(15)
  expect work.warning is not none
  work.scoop(vec2(33, 29), vec2(40, 29))
  work.run_for(2)
  expect work.warning is none
}

// ## Warnings

test "her warning outlasts a scoop and a prop somewhere else" {
  var work = first_warning(far_inside)
  warning = work.warning
  work.scoop(vec2(78, 30), vec2(82, 30))
  expect work.set_prop(vec2(80, 30))
  settle(edit work)
  expect work.warning == warning and work.student.setback == :warned
}

test "she warns of a grain whose loss would crush a prop" {
  var work = Excavation(banks.all[4])
  work.scoop(vec2(54, 37), vec2(88, 37))
  expect work.set_prop(vec2(70, 37))
  head = props.standing(work.heap.cells)[0].head
  grain = space.place_near(vec2(56, 34.6))
  expect warning_about(work.heap, grain, work.student.place) is some(it) and it.weak.has(head)
}

test "she stops before she undermines the prop that's holding the roof up" {
  set_time_limit(2m)
  var work = first_warning(far_inside)
  expect work.set_prop(vec2(32, 30))
  send(edit work, vec2(39, 30.5))
  send(edit work, vec2(31, 34))
  expect work.student.setback == :warned
    and work.spare_props == 4
    and work.percent_standing() == 100
}

fn overloaded_places(heap: Heap) -> List<Place> {
  List
    .filled_by(heap.cells.size, it => it)
    .filter(it => heap.limit(it) is some(limit) and heap.bearings[it].load > limit)
}

test "she stops at just those grains that would overload something, unless she's sent at one again" (
  seed: u64,
) {
  set_time_limit(10m)
  var chance = random.new(seed), work = first_warning(far_inside)
  _ = work.take_events()
  for _ in 0..4 {
    work.send_student(vec2(F32(36 + chance.below(20)), F32(20 + chance.below(20))))
    for _ in 0..3 * ticks_a_second {
      if not work.heap.is_at_rest() { return }
      (warned_of, spoil) = (work.warning?.grain, work.heap.spoil.size)
      work.tick()
      for event in work.take_events() {
        grain = space.place_near(event.at)
        if event.what == :warned and work.warning is some(warning) {
          var trial = copy work.heap
          trial.dig([grain])
          while overloaded_places(trial).is_empty() and not trial.is_at_rest() { _ = trial.step() }
          expect warned_of != grain and work.heap.spoil.size == spoil
          expect warning
              == Warning { grain, stood_at: work.student.place, weak: overloaded_places(trial) }
            and not warning.weak.is_empty()
        }

        if event.what == :dug and warned_of != grain {
          expect overloaded_places(work.heap).is_empty()
        }
      }
    }
  }
}

test "if her warnings are heeded, nothing that she digs ever leads to an overload" (seed: u64) {
  set_time_limit(10m)
  var chance = random.new(seed)
  var work = Excavation(banks.all[chance.below(banks.all.size)])
  for _ in 0..5 {
    work.send_student(vec2(F32(24 + chance.below(30)), F32(18 + chance.below(22))))
    while not playing.keeps_still(edit work) { expect overloaded_places(work.heap).is_empty() }
    if work.warning is none { continue }
    _ = work.set_prop(work.student.chest() - vec2(F32(2 + chance.below(3)), 0))
    if work.warning is not none or not work.heap.is_at_rest() { return }
  }
}

test "whatever is done while she waits, a warning that's still up is true of the heap as it is" (
  seed: u64,
) {
  set_time_limit(10m)
  var chance = random.new(seed), work = first_warning(far_inside)
  stood_at = work.student.place
  for _ in 0..6 {
    at = vec2(F32(26 + chance.below(12)), F32(15 + chance.below(16)))
    match chance.below(5) {
      0 | 1 => work.scoop(at, at + vec2(F32(chance.below(9)), 0))
      2 => playing.dump(edit work, at, 1)
      3 => _ = work.set_prop(vec2(at.x, 30))
      else => _ = work.take_prop(vec2(at.x, 30))
    }

    while not work.heap.is_at_rest() { work.tick() }
    warning = work.warning else return
    expect warning_about(work.heap, warning.grain, stood_at) == warning
  }
}

// ## Getting down

fn Excavation.distance_to(self, point: Vec2) -> F32 { (@student.chest() - point).length() }

test "she comes down from the lip above the mouth to the camp or the tent, and moves no grain" {
  (goal, within) = each((pixel(240, 310), F32(1)), (pixel(160, 315), F32(2)))
  var work = playing.up_the_slope()
  scoop(edit work, pixel(270, 310))
  send(edit work, goal)
  expect work.distance_to(goal) < within
  expect not footing.is_over_air(work.heap.cells, work.student.place)
  expect work.heap.floor_load() == 255_575 and work.heap.wall_load() == 5475
  expect work.heap.falling_load() == 0 and work.heap.weight() == 261_050
  expect work.heap.spoil.size == 5 and work.percent_standing() == 100 and work.spare_props == 5
}

test "she comes down into the hollow under a lip" {
  var work = playing.up_the_slope()
  for at in [pixel(265, 315), pixel(275, 295), pixel(285, 315), pixel(295, 295)] {
    scoop(edit work, at)
  }

  send(edit work, pixel(285, 315))
  expect work.distance_to(pixel(285, 315)) < 2 and work.heap.spoil.size == 20
}

test "with the tunnel fallen in behind her, she goes home over the top by herself" {
  set_time_limit(2m)
  var work = playing.caved_in()
  settle(edit work)
  expect work.percent_standing() == 44
  expect work.stage == :finished and work.distance_to(camp) < 2
}

test "sent to the sky, she walks to the ground beneath it" {
  var work = first_bank()
  send(edit work, pixel(85, 105))
  expect work.distance_to(pixel(85, 310)) < 1 and work.heap.spoil.is_empty()
}

test "if grains fall in her way but another is open, she takes that" {
  var work = first_bank()
  work.scoop(vec2(80, 30), vec2(80, 30))
  work.send_student(vec2(6, 30.5))
  playing.dump(edit work, vec2(14, 31), 2)
  settle(edit work)
  expect work.is_student_at(6, 30.5) and work.heap.spoil.is_empty()
}

test "a slide that buries the camp cuts her off, and once it's over she can get there" {
  set_time_limit(2m)
  var work = first_bank()
  work.scoop(vec2(80, 5), vec2(80, 38))
  send(edit work, vec2(each(F32(28), F32(36), F32(50)), 3))
  playing.dump(edit work, work.student.chest(), 5)
  send(edit work, camp)
  expect work.student.setback == :cut_off
  work.send_student(camp)
  while work.student.plan is not none { work.tick() }
  expect work.distance_to(camp) < 2
}

// ## Her errand

test "her errand outlasts a warning and a prop, and ends when she gets there" {
  expect first_bank().student.errand is none and not first_bank().can_go_on()
  var work = playing.first_warning()
  expect work.student.errand == playing.first_errand and work.set_prop(vec2(35, 29.4))
  playing.go_on(edit work)
  expect work.found.size == 1 and work.heap.weight() == 254_150
  expect work.student.errand is none and not work.can_go_on()
}

test "going on with no prop takes the grain and brings the roof down, and isn't practice" {
  var work = playing.first_warning()
  playing.go_on(edit work)
  expect work.percent_standing() == 43 and not work.is_practice
}

test "she can't go on while she's on her way, and can once she's halted" {
  var work = first_bank()
  work.send_student(vec2(6, 10))
  work.tick()
  expect not work.can_go_on()
  work.halt_student()
  playing.go_on(edit work)
  expect work.is_student_at(6, 30.5) and work.student.errand is none
}

test "halting her where she has already stopped doesn't hide why" {
  var work = first_warning(far_inside)
  work.halt_student()
  expect work.student.setback == :warned
}

test "she can't go on while she's dropping, and can once she has landed" {
  var work = first_warning(far_inside)
  feet = space.center(work.student.place)
  work.scoop(feet, feet + vec2(0, 4))
  expect not work.can_go_on()
  settle(edit work)
  expect work.can_go_on() and space.center(work.student.place).y > feet.y + 3
}

test "turning for home is an errand, and being halted inside the camp ends it" {
  var work = playing.turning_for_home()
  work.halt_student()
  expect work.student.errand == camp and work.can_go_on()

  work.go_on()
  while not is_in_camp(work.student.chest()) { work.tick() }
  expect work.student.errand == camp
  work.halt_student()
  expect work.student.errand is none
}
