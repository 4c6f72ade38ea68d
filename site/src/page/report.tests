import random
import shading { Vec2, vec2 }
import ../game/banks { Bank, Fossil }
import ../game/playing { dump, scoop, send, settle }
import ../rules/sketches { sketch, spot }

expect describe(Heap(sketch([" o o", ". . ."])), spot(1, 1))
  == "This packed gravel bears 200 N, and its limit is 4,500 N."

expect describe(Heap(sketch(["o"])), spot(4, 0)) is none

expect verdict(95).contains("the tunnel stands") and verdict(94).contains("came down")
expect verdict(70).contains("came down") and verdict(69).contains("a ruin")

// ## Saying why she has stopped

const warning = "One more grain will bring it down. Set a prop where it's red."
const lapsed_warning = "She stopped for fear of the roof. Send her again."
const cut_off = "Falling grains have cut her off. Send her again, and she'll dig through."

fn with_fossil_at(at: Vec2) -> Excavation {
  Excavation(Bank { ..banks.all[0], fossils: [Fossil { species: :fern, at }] })
}

test "the page says when falling grains cut her off, until she's sent again" {
  var work = Excavation(banks.all[0])
  send(edit work, vec2(21.5, 40))
  work.send_student(excavation.camp)
  dump(edit work, vec2(21.5, 34), 2)
  for _ in 0..20 {
    if work.student.plan is not none { work.tick() }
  }

  expect advice(work) == cut_off
  settle(edit work)
  send(edit work, excavation.camp)
  expect advice(work) == work.bank.advice
}

test "a warning on her way home is shown" {
  set_time_limit(2m)
  var work = with_fossil_at(vec2(30, 30))
  work.send_student(vec2(30, 30))
  while work.stage == :searching { work.tick() }
  send(edit work, vec2(60, 30.5))
  expect work.stage == :returning and advice(work) == warning

  work.send_student(excavation.camp)
  expect advice(work) == "That's every fossil. Now bring her back to camp."
  settle(edit work)
  expect advice(work) == verdict(100)
}

test "a warning after the verdict is shown, until a prop answers it" {
  set_time_limit(2m)
  var work = with_fossil_at(vec2(30, 30))
  send(edit work, vec2(30, 30))
  send(edit work, vec2(60, 30.5))
  expect work.stage == :finished and advice(work) == warning
  expect work.set_prop(vec2(30, 30))
  expect advice(work) == verdict(100)
}

test "the page still says why she stopped, once a fall somewhere else has ended her warning" {
  set_time_limit(2m)
  var work = Excavation(banks.all[0])
  send(edit work, vec2(60, 30.5))
  work.scoop(vec2(60, 30), vec2(80, 30))
  settle(edit work)
  expect work.doubt is none and advice(work) == lapsed_warning
}
