import shading { vec2 }
import ./banks { Bank }
import ./playing { send, watch }

fn played(bank: Bank, seconds: Int) -> Excavation {
  var work = Excavation(bank), pilot = Autopilot()
  for _ in 0..seconds * excavation.ticks_a_second {
    pilot.tick(edit work)
    work.tick()
    if work.stage == :finished { break }
  }

  work
}

test "every bank can be dug with its props, and left standing" {
  set_time_limit(3m)
  work = played(banks.all[each(0..banks.all.size)], 180)
  expect work.stage == :finished and work.percent_standing() == 100
}

test "the same digging with no props brings the roof down" {
  set_time_limit(3m)
  work = played(Bank { ..banks.all[each(0..banks.all.size)], props: 0 }, 60)
  expect work.percent_standing() < 95
}

// ## At a warning

const tent = vec2(13.5, 30.4)

test "she earns full marks from a warning, whether or not she has walked to the tent" {
  set_time_limit(3m)
  (bank, goals) = each(
    (0, [vec2(37.7, 29.8)].list()),
    (1, [vec2(42.3, 30.4), vec2(60.3, 30.4)].list()),
    (2, [vec2(39, 29)].list()),
  )

  var work = Excavation(banks.all[bank])
  for goal in goals { send(edit work, goal) }
  if each(false, true) { send(edit work, tent) }
  expect work.doubt is not none
  watch(edit work)
  expect work.verdict == :marks(100)
}
