// Undo, which has to come back from everything.
import shading { vec2 }
import test_tabs { BrowserTab, css, wait }
import ../game/banks
import ../page/commands { Action }
import ./colors { color, grain_near, look, shows_buried_fossil }
import ./doing { click_here, hold, open_page, point, use }
import ./words { books, fresh_weight, progress, props_in_hand, state_of, weight_of }

with test_tabs

fn key_for(chosen: Action) -> Text { chosen.keys.replace("mod", "ctrl") }

// Closes Help, or goes back to newtons, so that the dig can be read exactly.
fn restore_page(tab: BrowserTab, after: Action) {
  if tab.is_visible("Close") { tab.click("Close") }
  if after == :units { tab.press("u") }
}

test "a scoop leaves a hole, and Undo fills it again" {
  set_time_limit(5m)
  tab = open_page()
  sand = grain_near(70, banks.all[0].surface_y(70) + 0.6)
  use(tab, "Scoop", sand)
  wait(2s)
  look(tab)
  expect color(tab, sand).r < 70

  tab.click("Undo")
  wait(1s)
  look(tab)
  expect color(tab, sand).r > 100
  expect tab.is_disabled("Undo")
}

test "Undo leaves her standing, even if she was digging at the time" {
  set_time_limit(5m)
  tab = open_page()
  use(tab, "Dig", vec2(60, 30.5))
  wait(2s)
  use(tab, "Scoop", vec2(80, 25))
  tab.click("Undo")
  before = books(tab)
  wait(2s)
  expect books(tab) == before
}

test "Undo comes back from the next bank to the dig, and draws it" {
  set_time_limit(5m)
  tab = open_page()
  use(tab, "Scoop", vec2(60, 20))
  dig = state_of(tab)
  tab.click("Next bank")
  wait(300ms)
  tab.press("ctrl+z")
  expect state_of(tab) == dig
  wait(300ms)
  look(tab)
  expect banks.all[0].fossils.all(it => shows_buried_fossil(tab, it.at))

  tab.click("Next bank")
  expect state_of(tab).0 == "Ironstone Ledge"
}

test "holding R doesn't push the dig out of Undo's reach" {
  set_time_limit(5m)
  tab = open_page()
  use(tab, "Scoop", vec2(60, 20))
  dig = state_of(tab)
  hold(tab, "r", 45)
  tab.click("Undo")
  expect state_of(tab) == dig
}

test "whichever key is pressed or held, the dig is either still there or one Undo away" {
  set_time_limit(10m)
  tab = open_page()
  use(tab, "Scoop", vec2(60, 20))
  dig = state_of(tab)
  for chosen in Action.all.filter(it => it != :undo) {
    for repeats in [0, 3] {
      hold(tab, key_for(chosen), repeats)
      restore_page(tab, chosen)
      if state_of(tab) != dig { tab.press("ctrl+z") }
      expect state_of(tab) == dig
    }
  }
}

test "whichever key is pressed in the middle of a press, Undo gets back to the untouched bank" {
  set_time_limit(10m)
  tab = open_page()
  untouched = state_of(tab)
  for tool in [Action.prop, Action.scoop] {
    for chosen in Action.all {
      tab.press(key_for(tool))
      point(tab, vec2(60, 20))
      tab.pointer_down()
      tab.press(key_for(chosen))
      wait(200ms)
      tab.pointer_up()
      restore_page(tab, chosen)
      while tab.is_enabled("Undo") { tab.press("ctrl+z") }
      expect state_of(tab) == untouched
    }
  }
}

test "every click with Dig is a step, so forty put a scoop out of Undo's reach" {
  set_time_limit(10m)
  tab = open_page()
  use(tab, "Scoop", vec2(60, 25))
  use(tab, "Dig", vec2(10, 30))
  for _ in 1..40 { click_here(tab) }
  for _ in 0..39 { tab.press("ctrl+z") }
  expect tab.is_enabled("Undo")
  tab.click("Undo")
  expect tab.is_disabled("Undo") and weight_of(tab) == 260_750 and progress(tab).is_practice
}

test "holding Ctrl+Z undoes another step each time that it repeats" {
  set_time_limit(5m)
  tab = open_page()
  for x in [50, 60, 70] { use(tab, "Scoop", vec2(F32(x), 25)) }
  expect weight_of(tab) == 259_150
  tab.key_down("ctrl")
  hold(tab, "z", 1)
  tab.key_up("ctrl")
  expect weight_of(tab) == 260_750 and tab.is_enabled("Undo")
}

test "a right click ends a press that it interrupts, and each of the two is a step" {
  set_time_limit(5m)
  tab = open_page()
  tab.click("Scoop")
  point(tab, vec2(60, 25))
  tab.focus(css("canvas"))
  tab.key_down("space")
  weight = weight_of(tab)
  tab.right_click(css("canvas"))
  expect props_in_hand(tab) == "4"
  tab.press("shift+right")
  tab.key_up("space")
  expect weight_of(tab) == weight

  tab.click("Undo")
  expect weight_of(tab) == weight and props_in_hand(tab) == "5"
  tab.click("Undo")
  expect weight_of(tab) == fresh_weight and tab.is_disabled("Undo")
}
