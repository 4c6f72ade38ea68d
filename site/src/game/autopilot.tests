import ./banks { Bank }

fn played(bank: Bank, seconds: Int) -> Excavation {
  var work = Excavation(bank), pilot = Autopilot()
  for _ in 0..seconds * excavation.ticks_a_second {
    pilot.tick(edit work)
    work.tick()
    if work.stage == :finished { break }
  }

  work
}

test "every bank can be dug with its props, and left standing" {
  set_time_limit(3m)
  work = played(banks.all[each(0..banks.all.size)], 180)
  expect work.stage == :finished and work.percent_standing() == 100
}

test "the same digging with no props brings the roof down" {
  set_time_limit(3m)
  work = played(Bank { ..banks.all[each(0..banks.all.size)], props: 0 }, 60)
  expect work.percent_standing() < 95
}
