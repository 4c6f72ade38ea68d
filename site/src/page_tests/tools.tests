// Dig, Go on, Prop, Scoop and Pour.
import shading { Vec2, vec2 }
import test_tabs { BrowserTab, becomes_true, wait }
import ../game/banks
import ../game/playing { first_errand, pixel }
import ../page/report { warning }
import ./colors { color, count_around, look, shows_buried_fossil, shows_student }
import ./doing { dig_until_warned, open_page, point, right_click, use }
import ./words {
  Books, Figures, adds_up, advice, books, is_watching, progress, props_in_hand, state_of,
  weight_at_first_warning, weight_of,
}

with test_tabs

// The brightest red along a level line that's one or more grains long.
fn reddest_along(tab: BrowserTab, from: Vec2, length: Int) -> F32 {
  var most: F32 = 0
  for step in 0..length * 10 {
    most = max(most, color(tab, from + vec2(F32(step) / 10, 0)).r)
  }

  most
}

test "the student leaves her tent, and digs to where the bank is clicked" {
  set_time_limit(5m)
  tab = open_page()
  look(tab)
  expect shows_student(tab, 21.5) and not shows_student(tab, 30.5)
  (tent, woodpile) = (color(tab, vec2(12, 31.7)), color(tab, vec2(17.3, 31.5)))
  expect tent.g > tent.r + 20 and woodpile.r > woodpile.b + 50

  use(tab, "Dig", vec2(30.5, 30.4))
  wait(7s)
  look(tab)
  expect shows_student(tab, 30.5) and not shows_student(tab, 21.5)
}

test "she comes down from the lip above the mouth by a ladder, and the readings don't change" {
  set_time_limit(5m)
  tab = open_page()
  use(tab, "Dig", pixel(385, 145))
  wait(3s)
  use(tab, "Scoop", pixel(270, 310))
  use(tab, "Dig", pixel(240, 310))
  wait(4s)
  look(tab)
  expect shows_student(tab, 21.5)
  expect reddest_along(tab, pixel(255, 297), 1) > 100
  expect books(tab) == Books { floor: 255_575, walls: 5475, falling: 0, weight: 261_050 }
  expect progress(tab).tunnel == "100% standing" and props_in_hand(tab) == "5"
}

test "with a prop when she asks for one, she reaches a fossil, and it rises into the sky" {
  set_time_limit(5m)
  tab = open_page()
  ammonite = banks.all[0].fossils[0].at
  expect advice(tab) == "Click a fossil, and the student will dig toward it."
  use(tab, "Dig", ammonite)
  wait(12s)
  expect advice(tab) == warning

  use(tab, "Prop", vec2(30, 30))
  use(tab, "Dig", ammonite)
  wait(9s)
  expect progress(tab)
    == Figures { bank: "The Gravel Pit", fossils: "1 of 3", tunnel: "100% standing" }
  look(tab)
  expect banks.all[0].fossils.map(it => shows_buried_fossil(tab, it.at)) == [false, true, true]
  expect count_around(tab, vec2(3, 18.5), it => it.r > 200 and it.g > 200) >= 5
}

test "a drag doesn't overrule her warning, and a new press does" {
  set_time_limit(5m)
  tab = open_page()
  tab.click("Dig")
  point(tab, vec2(60, 30.5))
  tab.pointer_down()
  expect becomes_true(15s, () => advice(tab).starts_with("One more grain"))
  before = books(tab)
  point(tab, vec2(61, 30.5))
  wait(2s)
  tab.pointer_up()
  expect books(tab) == before

  use(tab, "Dig", vec2(60, 30.5))
  wait(1s)
  expect weight_of(tab) < before.weight
}

test "Go on is offered while she stands with an errand, works with any tool, and is one step of Undo" {
  set_time_limit(10m)
  tab = open_page()
  tab.press("g")
  expect tab.is_disabled("Go on") and tab.is_disabled("Undo")
  dig_until_warned(tab, first_errand)
  tab.click("Scoop")
  tab.click("Watch")
  tab.click("Go on")
  expect tab.is_disabled("Go on") and not is_watching(tab)
  wait(500ms)
  expect weight_of(tab) < weight_at_first_warning and not progress(tab).is_practice

  tab.press("ctrl+z")
  expect weight_of(tab) == weight_at_first_warning and advice(tab).starts_with("One more grain")
  expect tab.is_enabled("Go on")
  tab.press("r")
  expect tab.is_disabled("Go on")
  tab.press("ctrl+z")
  tab.press("g")
  expect becomes_true(1s, () => weight_of(tab) < weight_at_first_warning)
}

test "an undermined prop goes back to hand" {
  set_time_limit(5m)
  tab = open_page()
  for at in [pixel(425, 225), pixel(445, 225)] {
    use(tab, "Scoop", at)
    wait(1s)
  }

  use(tab, "Prop", pixel(435, 225))
  expect props_in_hand(tab) == "4"
  expect tab.is_visible("This prop bears 2,583 N, and its limit is 75,000 N.")
  use(tab, "Scoop", pixel(445, 245))
  wait(1s)
  expect props_in_hand(tab) == "5"
}

test "a right click sets and takes props with any tool, until none is left" {
  set_time_limit(5m)
  tab = open_page()
  spots = List.filled_by(6, k => vec2(35 + F32(k) * 8, 30.3))
  for at in spots { use(tab, "Scoop", at) }
  weight = weight_of(tab)
  for at in spots { right_click(tab, at) }
  expect props_in_hand(tab) == "0" and weight_of(tab) == weight
  expect tab.is_visible("No props are left. Click one to take it back.")

  right_click(tab, spots[0])
  expect props_in_hand(tab) == "1"
  tab.click("Undo")
  expect props_in_hand(tab) == "0"
}

test "holding Pour puts back all that was scooped, and no more" {
  set_time_limit(5m)
  tab = open_page()
  weight = weight_of(tab)
  use(tab, "Scoop", vec2(60, 25))
  tab.click("Pour")
  expect weight_of(tab) < weight
  point(tab, vec2(10, 25))
  tab.pointer_down()
  wait(3s)
  tab.pointer_up()
  after = books(tab)
  expect after.falling == 0 and adds_up(after) and after.weight == weight
}

test "a key that changes the tool in the middle of a press doesn't start scooping" {
  set_time_limit(5m)
  tab = open_page()
  untouched = state_of(tab)
  tab.click("Prop")
  point(tab, vec2(60, 20))
  tab.pointer_down()
  tab.press("3")
  wait(200ms)
  tab.pointer_up()
  expect state_of(tab) == untouched
}
