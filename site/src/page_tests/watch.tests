// Watch, and her start by herself.
import shading { vec2 }
import test_tabs { BrowserTab, becomes_true, wait }
import ../game/banks
import ../game/playing { clicked, first_errand, pixel }
import ../page/report { full_marks, warning }
import ./colors { look, shows_buried_fossil }
import ./doing { dig_until_warned, open_page, press_all, right_click, use }
import ./words {
  Figures, advice, fresh_weight, is_watching, progress, props_in_hand, state_of,
  weight_at_first_warning, weight_of,
}

with test_tabs

// Presses Watch, and expects her to set a prop before she digs on, and to earn full marks.
fn watch_her_prop_and_finish(tab: BrowserTab) {
  (weight, in_hand) = (weight_of(tab), props_in_hand(tab))
  tab.click("Watch")
  expect becomes_true(20s, () => props_in_hand(tab) != in_hand or weight_of(tab) != weight)
  expect weight_of(tab) == weight
  expect becomes_true(120s, () => advice(tab).starts_with("She came home"))
  expect advice(tab) == full_marks
}

// Presses Watch, and gives the dig's state after each of her first two thoughts.
fn opening_of_watch(tab: BrowserTab) -> List<(Text, Int, Text)> {
  tab.press("w")
  [1.4s, 1.2s].map(pause => {
    wait(pause)
    state_of(tab)
  })
}

test "left alone, she digs the whole bank and goes on to the next, until someone takes over" {
  set_time_limit(5m)
  tab = open_page()
  expect becomes_true(90s, () => advice(tab) == full_marks)
  expect progress(tab)
    == Figures { bank: "The Gravel Pit", fossils: "3 of 3", tunnel: "100% standing" }
  wait(7s)
  expect progress(tab)
    == Figures { bank: "Ironstone Ledge", fossils: "0 of 3", tunnel: "100% standing" }
  look(tab)
  expect banks.all[1].fossils.all(it => shows_buried_fossil(tab, it.at))

  expect is_watching(tab)
  tab.click("Dig")
  expect not is_watching(tab)
}

test "after a cave-in, Watch sees her home to a verdict and the next bank, and Undo comes back" {
  set_time_limit(20m)
  tab = open_page()
  use(tab, "Dig", clicked(banks.all[0].fossils[0].at))
  wait(12s)
  use(tab, "Prop", pixel(345, 305))
  for found, fossil in banks.all[0].fossils {
    for _ in 0..20 {
      use(tab, "Dig", clicked(fossil.at))
      if becomes_true(8s, () => tab.is_visible("{found + 1} of 3")) { break }
    }
  }

  expect advice(tab) == "That's every fossil. Now bring her back to camp."
  tab.click("Watch")
  expect becomes_true(30s, () => advice(tab).starts_with("She came home"))
  figure = progress(tab).tunnel.replace(" standing", "")
  expect advice(tab) == "She came home with {figure} of the tunnel standing. It was a ruin."
  wait(7s)
  expect progress(tab)
    == Figures { bank: "Ironstone Ledge", fossils: "0 of 3", tunnel: "100% standing" }

  tab.press("ctrl+z")
  expect progress(tab).bank == "The Gravel Pit" and progress(tab).fossils == "3 of 3"
}

test "Watch props the roof again, after it was undone" {
  set_time_limit(10m)
  tab = open_page()
  dig_until_warned(tab, first_errand)
  tab.click("Watch")
  wait(1.5s)
  tab.click("Undo")
  watch_her_prop_and_finish(tab)
}

test "Watch props the roof, though someone took over just after she started by herself" {
  set_time_limit(10m)
  tab = open_page()
  wait(12.5s)
  expect is_watching(tab)
  use(tab, "Dig", first_errand)
  wait(20s)
  watch_her_prop_and_finish(tab)
}

test "however and whenever Watch was interrupted, it begins the same way from the same dig" {
  set_time_limit(15m)
  tab = open_page()
  dig_until_warned(tab, first_errand)
  opening = opening_of_watch(tab)
  expect opening[0] == ("The Gravel Pit", weight_at_first_warning, "4")
    and opening[1].1 < weight_at_first_warning
  tab.press("ctrl+z")
  for (keys, steps) in [("w", 1), ("2 1", 1), ("ctrl+z", 0), ("r", 2), ("right space", 2)] {
    for delay in [600ms, 1.8s] {
      tab.press("w")
      wait(delay)
      press_all(tab, keys)
      for _ in 0..steps { tab.press("ctrl+z") }
      expect opening_of_watch(tab) == opening
      tab.press("ctrl+z")
    }
  }
}

test "Watch props the roof, though she has walked from her warning to the tent" {
  set_time_limit(10m)
  tab = open_page()
  dig_until_warned(tab, first_errand)
  use(tab, "Dig", vec2(13.5, 30.4))
  wait(4s)
  expect tab.is_disabled("Go on")
  watch_her_prop_and_finish(tab)
}

test "Watch goes on through Start over and Next bank" {
  set_time_limit(15m)
  tab = open_page()
  for button in ["Watch", "Start over", "Next bank"] {
    tab.click(button)
    expect is_watching(tab)
    wait(5s)
  }

  expect becomes_true(180s, () => advice(tab) == full_marks) and is_watching(tab)
  expect state_of(tab) == ("Ironstone Ledge", 251_500, "1")
}

test "she starts by herself after a switch of units, Sound and pointing, even while Help is open" {
  set_time_limit(5m)
  tab = open_page()
  press_all(tab, "u s right ?")
  wait(19s)
  expect tab.is_visible("Close")
  tab.click("Close")
  tab.press("u")
  expect is_watching(tab) and weight_of(tab) < fresh_weight
}

test "she doesn't start by herself after Start over, or once a tool is chosen" {
  set_time_limit(5m)
  tab = open_page()
  tab.press(each("r", "2"))
  wait(19s)
  expect not is_watching(tab) and weight_of(tab) == fresh_weight
}

test "a right click that misses takes over from Watch, lets her finish her trip, and is no step" {
  set_time_limit(5m)
  tab = open_page()
  tab.click("Watch")
  wait(5s)
  right_click(tab, vec2(10, 20))
  expect tab.is_visible("A prop needs a floor, and a roof not far above it.")
    and not is_watching(tab)
  expect becomes_true(20s, () => advice(tab) == warning)
  wait(3s)
  expect props_in_hand(tab) == "5" and weight_of(tab) == weight_at_first_warning
  tab.click("Undo")
  expect weight_of(tab) == fresh_weight and tab.is_disabled("Undo")
}
