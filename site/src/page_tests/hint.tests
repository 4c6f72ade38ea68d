// Hint and Set it.
import shading { Vec2, vec2 }
import test_tabs { BrowserTab, becomes_true, wait }
import ../game/playing { first_errand }
import ../page/report { full_marks, warning }
import ./colors { color, look }
import ./doing {
  ask_for_hint, dig_until_warned, drag, go_on_to, open_page, pinch, point, press_all, use,
}
import ./words {
  Books, advice, books, hint_note, is_watching, progress, props_in_hand, weight_at_first_warning,
  weight_of,
}

with test_tabs

fn is_rubbed_out(tab: BrowserTab) -> Bool { not tab.is_visible("Set it") and hint_note(tab) == "" }

// Whether there's a white line down the middle of the tunnel here.
fn shows_chalk(tab: BrowserTab, at: Vec2) -> Bool {
  look(tab)
  seen = color(tab, at)
  min(seen.r, min(seen.g, seen.b)) > 190
}

test "H chalks the best prop and then sets it, G gets her there, and two Undos bring it all back" {
  set_time_limit(15m)
  tab = open_page()
  tab.press("h")
  expect tab.is_disabled("Hint") and hint_note(tab) == ""
  dig_until_warned(tab, first_errand)
  expect tab.is_enabled("Hint")
  use(tab, "Prop", vec2(35, 29.4))
  expect tab.is_disabled("Hint")
  go_on_to(tab, 1)

  dig_until_warned(tab, vec2(52.7, 27.8))
  post = vec2(45.5, 28.6)
  point(tab, vec2(10, 20))
  ask_for_hint(tab)
  expect hint_note(tab)
    == "A prop here would bear 11,456 N. She'd dig 40 more grains and get there."
  expect props_in_hand(tab) == "4" and weight_of(tab) == 250_250 and advice(tab) == warning
  expect shows_chalk(tab, post)

  tab.press("h")
  expect props_in_hand(tab) == "3" and is_rubbed_out(tab)
  go_on_to(tab, 2)
  expect weight_of(tab) == 246_250 and not progress(tab).is_practice

  press_all(tab, "ctrl+z ctrl+z")
  expect advice(tab) == warning and props_in_hand(tab) == "4" and is_rubbed_out(tab)
  expect tab.is_enabled("Go on") and tab.is_enabled("Hint") and not shows_chalk(tab, post)
}

test "a hint is rubbed out by a send, Undo or a change to the heap, even in the middle of the sums" {
  set_time_limit(15m)
  tab = open_page()
  dig_until_warned(tab, first_errand)
  for is_ready in [true, false] {
    for deed in ["Go on", "Dig", "Scoop", "Pour", "Prop", "Start over", "Undo"] {
      // A scoop of the sky changes nothing, but it's a step for Undo.
      if deed == "Undo" { use(tab, "Scoop", vec2(10, 20)) }
      if is_ready { ask_for_hint(tab) } else { tab.press("h") }
      expect is_ready or hint_note(tab) == "She's doing the sums…"
      match deed {
        "Dig" | "Pour" => use(tab, deed, vec2(10, 29))
        "Scoop" => use(tab, deed, vec2(80, 30))
        "Prop" => use(tab, deed, vec2(28, 30))
        else => tab.click(deed)
      }

      expect is_rubbed_out(tab)
      wait(100ms)
      if deed != "Undo" { tab.press("ctrl+z") }
      wait(100ms)
      expect is_rubbed_out(tab)
        and tab.is_enabled("Hint")
        and weight_of(tab) == weight_at_first_warning
    }
  }
}

test "a hint takes over from Watch, and its chalk outlasts a pinch and what changes nothing" {
  set_time_limit(10m)
  tab = open_page(has_touch: true)
  dig_until_warned(tab, first_errand)
  tab.tap("Watch")
  tab.tap("Hint")
  expect not is_watching(tab)
  wait(100ms)
  said = hint_note(tab)
  use(tab, "Scoop", vec2(10, 20))
  use(tab, "Prop", vec2(10, 20))
  tab.tap("Dig")
  pinch(tab, 400.0, 300.0, 0s)
  wait(1s)
  expect hint_note(tab) == said

  tab.tap("Watch")
  tab.tap("Set it")
  expect not is_watching(tab) and props_in_hand(tab) == "4"
  tab.tap("Undo")
  expect props_in_hand(tab) == "5" and tab.is_enabled("Hint")
}

test "with the floor scooped too deep for a prop, the hint says that none would do" {
  set_time_limit(10m)
  tab = open_page()
  dig_until_warned(tab, first_errand)
  tab.click("Scoop")
  for y in 32..=38 by 2 { drag(tab, vec2(23, F32(y)), vec2(35, F32(y))) }

  wait(3s)
  tab.click("Hint")
  wait(100ms)
  expect hint_note(tab) == "No one prop would end her warning." and tab.is_enabled("Hint")
}

// This is the example in README.md.
test "a click on each fossil, and H, H and G at each warning, earn full marks on the first bank" {
  set_time_limit(15m)
  tab = open_page()
  for found, (fossil, load, grains) in [
    (vec2(38, 30), "6,788", 15), (vec2(53, 28), "11,456", 40), (vec2(68, 31), "13,665", 40),
  ] {
    dig_until_warned(tab, fossil)
    ask_for_hint(tab)
    expect hint_note(tab)
      == "A prop here would bear {load} N. She'd dig {grains} more grains and get there."
    tab.press("h")
    go_on_to(tab, found + 1)
  }

  expect becomes_true(30s, () => advice(tab) == full_marks) and props_in_hand(tab) == "2"
  expect books(tab) == Books { floor: 233_275, walls: 5475, falling: 0, weight: 238_750 }
}
