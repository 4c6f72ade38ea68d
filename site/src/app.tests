import shading { Vec2, vec2 }
import test_tabs { BrowserTab, becomes_true, css, wait }
import ./game/banks
import ./game/playing { first_errand }
import ./page/report { full_marks, warning }
import ./page_tests/colors { color, look, shows_student }
import ./page_tests/doing {
  ask_for_hint, click_here, dig_until_warned, drag, forecast_at, go_on_to, on_screen, open_page,
  pinch, point, press_all, start_cave_in, use,
}
import ./page_tests/words {
  Books, adds_up, advice, books, callout, first_forecast, hint_note, is_in_kilonewtons, is_watching,
  progress, props_in_hand, read_books, readings_of, state_of, weight_at_first_warning, weight_of,
}

with test_tabs

test "the ledger adds up before, during and after a collapse" {
  set_time_limit(5m)
  tab = open_page()
  heap = banks.all[0].lay_down()
  expect books(tab) == Books {
    floor: heap.floor_load(),
    walls: heap.wall_load(),
    falling: 0,
    weight: heap.weight(),
  }

  start_cave_in(tab)
  wait(500ms)
  during = books(tab)
  expect during.falling > 0 and adds_up(during) and during.weight < heap.weight()

  wait(8s)
  after = books(tab)
  expect after.falling == 0 and adds_up(after) and after.weight == during.weight
}

test "a forecast comes true a minute later, and so does one for taking the prop back" {
  set_time_limit(10m)
  tab = open_page()
  dig_until_warned(tab, first_errand)
  expect forecast_at(tab, 35, 29.4).is_empty()
  tab.click("Prop")
  expect forecast_at(tab, 35, 29.4) == [first_forecast]
    and weight_of(tab) == weight_at_first_warning
  click_here(tab)
  prop_reading = "This prop bears 6,788 N, and its limit is 75,000 N."
  expect callout(tab) == [prop_reading]

  tab.set_frame_rate(1)
  wait(1m)
  tab.set_frame_rate(10)
  go_on_to(tab, 1)
  expect weight_of(tab) == 254_150 and tab.is_disabled("Go on")

  expect forecast_at(tab, 30, 29.4) == ["A prop here would bear 3,636 N."]
  expect forecast_at(tab, 35, 29.4) == ["Without it, 13% of the tunnel would be left standing."]
  expect callout(tab).size == 2 and callout(tab)[0].starts_with("This prop bears")
  click_here(tab)
  expect forecast_at(tab, 28, 30).is_empty()
  expect becomes_true(20s, () => books(tab).falling == 0 and tab.is_visible("13% standing"))
}

test "no outdated forecast shows, after a move of the pointer, a prop, an Undo or a send" {
  set_time_limit(10m)
  tab = open_page()
  dig_until_warned(tab, first_errand)
  tab.click("Prop")
  expect forecast_at(tab, 35, 29.4) == [first_forecast]
  point(tab, vec2(30, 29.4))
  expect tab.count(css(".forecast")) == 0

  // Undo and another prop lead to a dig with the same revision, and a different answer.
  click_here(tab)
  with_one = forecast_at(tab, 35, 29.4)
  tab.press("ctrl+z")
  expect with_one.size == 1 and with_one != [first_forecast] and tab.count(css(".forecast")) == 0
  point(tab, vec2(33, 29.4))
  click_here(tab)
  point(tab, vec2(35, 29.4))
  expect tab.count(css(".forecast")) == 0
  wait(200ms)
  expect tab.count(css(".forecast")) == 1 and tab.texts(css(".forecast")) != with_one

  tab.press("g")
  expect forecast_at(tab, 35, 29.4).is_empty()
}

test "the keys and a sliding finger get the forecast for the very prop that they then set" {
  set_time_limit(10m)
  tab = open_page(has_touch: true)
  dig_until_warned(tab, first_errand)
  tab.click("Prop")
  (x, y) = on_screen(vec2(35, 29.4))
  tab.finger_down(css("canvas"), x - 60.0, y)
  tab.finger_move(css("canvas"), x, y)
  wait(200ms)
  expect callout(tab) == [first_forecast]
  tab.finger_up()
  expect props_in_hand(tab) == "4" and not advice(tab).starts_with("One more grain")
  tab.press("ctrl+z")

  // These points are midway between two places, so the least rounding could choose the other.
  point(tab, vec2(35.5, 29.4))
  for _ in 0..8 {
    tab.press("left")
    wait(200ms)
    foretold = tab.texts(css(".forecast"))[0]
    tab.press("space")
    load = callout(tab)[0].split(' ').list()[3]
    expect foretold.starts_with("A prop here would bear {load} N")
    tab.press("ctrl+z")
  }
}

fn is_rubbed_out(tab: BrowserTab) -> Bool { not tab.is_visible("Set it") and hint_note(tab) == "" }

// Whether there's a white line down the middle of the tunnel here.
fn shows_chalk(tab: BrowserTab, at: Vec2) -> Bool {
  look(tab)
  seen = color(tab, at)
  min(seen.r, min(seen.g, seen.b)) > 190
}

test "H chalks the best prop and then sets it, G gets her there, and two Undos bring it all back" {
  set_time_limit(15m)
  tab = open_page()
  tab.press("h")
  expect tab.is_disabled("Hint") and hint_note(tab) == ""
  dig_until_warned(tab, first_errand)
  expect tab.is_enabled("Hint")
  use(tab, "Prop", vec2(35, 29.4))
  expect tab.is_disabled("Hint")
  go_on_to(tab, 1)

  dig_until_warned(tab, vec2(52.7, 27.8))
  post = vec2(45.5, 28.6)
  point(tab, vec2(10, 20))
  ask_for_hint(tab)
  expect hint_note(tab)
    == "A prop here would bear 11,456 N. She'd dig 40 more grains and get there."
  expect props_in_hand(tab) == "4" and weight_of(tab) == 250_250 and advice(tab) == warning
  expect shows_chalk(tab, post)

  tab.press("h")
  expect props_in_hand(tab) == "3" and is_rubbed_out(tab)
  go_on_to(tab, 2)
  expect weight_of(tab) == 246_250 and not progress(tab).is_practice

  press_all(tab, "ctrl+z ctrl+z")
  expect advice(tab) == warning and props_in_hand(tab) == "4" and is_rubbed_out(tab)
  expect tab.is_enabled("Go on") and tab.is_enabled("Hint") and not shows_chalk(tab, post)
}

test "a hint is rubbed out by a send, Undo or a change to the heap, even in the middle of the sums" {
  set_time_limit(15m)
  tab = open_page()
  dig_until_warned(tab, first_errand)
  for is_ready in [true, false] {
    for deed in ["Go on", "Dig", "Scoop", "Pour", "Prop", "Start over", "Undo"] {
      // A scoop of the sky changes nothing, but it's a step for Undo.
      if deed == "Undo" { use(tab, "Scoop", vec2(10, 20)) }
      if is_ready { ask_for_hint(tab) } else { tab.press("h") }
      expect is_ready or hint_note(tab) == "She's doing the sums…"
      match deed {
        "Dig" | "Pour" => use(tab, deed, vec2(10, 29))
        "Scoop" => use(tab, deed, vec2(80, 30))
        "Prop" => use(tab, deed, vec2(28, 30))
        else => tab.click(deed)
      }

      expect is_rubbed_out(tab)
      wait(100ms)
      if deed != "Undo" { tab.press("ctrl+z") }
      wait(100ms)
      expect is_rubbed_out(tab)
        and tab.is_enabled("Hint")
        and weight_of(tab) == weight_at_first_warning
    }
  }
}

test "a hint takes over from Watch, and its chalk outlasts a pinch and what changes nothing" {
  set_time_limit(10m)
  tab = open_page(has_touch: true)
  dig_until_warned(tab, first_errand)
  tab.tap("Watch")
  tab.tap("Hint")
  expect not is_watching(tab)
  wait(100ms)
  said = hint_note(tab)
  use(tab, "Scoop", vec2(10, 20))
  use(tab, "Prop", vec2(10, 20))
  tab.tap("Dig")
  pinch(tab, 400.0, 300.0, 0s)
  wait(1s)
  expect hint_note(tab) == said

  tab.tap("Watch")
  tab.tap("Set it")
  expect not is_watching(tab) and props_in_hand(tab) == "4"
  tab.tap("Undo")
  expect props_in_hand(tab) == "5" and tab.is_enabled("Hint")
}

test "with the floor scooped too deep for a prop, the hint says that none would do" {
  set_time_limit(10m)
  tab = open_page()
  dig_until_warned(tab, first_errand)
  tab.click("Scoop")
  for y in 32..=38 by 2 { drag(tab, vec2(23, F32(y)), vec2(35, F32(y))) }

  wait(3s)
  tab.click("Hint")
  wait(100ms)
  expect hint_note(tab) == "No one prop would end her warning." and tab.is_enabled("Hint")
}

fn ledger(tab: BrowserTab) -> Text { tab.texts(css(".ledger dd")).join(" | ") }

const ledge_in_newtons = "276,314 N | 6,286 N | 0 N | 282,600 N"

const ledge_in_kilonewtons = "276.3 kN | 6.3 kN | 0.0 kN | 282.6 kN"

test "U turns kilonewtons on, and the button turns them off without using the tool in hand" {
  set_time_limit(5m)
  tab = open_page()
  tab.click("Next bank")
  expect ledger(tab) == ledge_in_newtons and not is_in_kilonewtons(tab)
  tab.press("u")
  expect ledger(tab) == ledge_in_kilonewtons and is_in_kilonewtons(tab)

  tab.click("kN")
  wait(3s)
  look(tab)
  expect ledger(tab) == ledge_in_newtons and not is_in_kilonewtons(tab)
  expect shows_student(tab, 21.5)
  tab.click("Undo")
  expect tab.is_visible("The Gravel Pit") and tab.is_disabled("Undo")
}

test "kilonewtons last through Next bank, Undo and Start over, but not over a reload" {
  set_time_limit(5m)
  tab = open_page()
  press_all(tab, "n u n n")
  expect ledger(tab) == "268.3 kN | 6.4 kN | 0.0 kN | 274.7 kN"
  press_all(tab, "ctrl+z ctrl+z")
  expect tab.is_visible("Ironstone Ledge") and ledger(tab) == ledge_in_kilonewtons
  tab.click("Start over")
  expect ledger(tab) == ledge_in_kilonewtons

  tab.reload()
  expect ledger(tab) == "256,075 N | 5,475 N | 0 N | 261,550 N" and not is_in_kilonewtons(tab)
}

test "the forecast and the reading are in kilonewtons, and switch at once under a still pointer" {
  set_time_limit(10m)
  tab = open_page()
  tab.press("u")
  dig_until_warned(tab, first_errand)
  tab.click("Prop")
  expect forecast_at(tab, 35, 29.4)
    == ["A prop here would bear 6.8 kN. She'd dig 15 more grains and get there."]
  tab.press("u")
  expect callout(tab) == [first_forecast]
  tab.press("u")

  click_here(tab)
  go_on_to(tab, 1)
  expect callout(tab) == [
    "This prop bears 9.0 kN, and its limit is 75.0 kN.",
    "Without it, 13% of the tunnel would be left standing.",
  ]

  tab.click("Dig")
  point(tab, vec2(33, 26.8))
  expect callout(tab) == ["This packed gravel bears 3.0 kN, and its limit is 4.5 kN."]
  tab.press("u")
  expect callout(tab) == ["This packed gravel bears 2,993 N, and its limit is 4,500 N."]
}

test "a chalked hint switches to kilonewtons, and stays chalked" {
  set_time_limit(10m)
  tab = open_page()
  tab.click("Next bank")
  use(tab, "Dig", vec2(42.3, 30.4))
  expect becomes_true(20s, () => tab.is_visible("1 of 3"))
  wait(3s)
  dig_until_warned(tab, vec2(60.3, 30.4))
  ask_for_hint(tab)
  tab.press("u")
  expect tab.is_enabled("Set it") and ledger(tab).ends_with("| 271.8 kN")
  expect hint_note(tab) == "A prop here would bear 27.1 kN. She'd dig 90 more grains and get there."
}

test "switching units doesn't take over from Watch" {
  set_time_limit(10m)
  tab = open_page()
  tab.click("Watch")
  wait(10s)
  tab.press("u")
  expect is_in_kilonewtons(tab) and is_watching(tab)
  expect becomes_true(90s, () => advice(tab) == full_marks)
}

test "with every tool, a drag does the same whether or not the units are switched in the middle" {
  set_time_limit(10m)
  (plain, switched) = (open_page(), open_page())
  for (tool, from, to) in [
    ("Scoop", vec2(41, 29.4), vec2(43, 29.4)),
    ("Prop", vec2(41, 29.4), vec2(42, 29.4)),
    ("Pour", vec2(10, 25), vec2(14, 25)),
    ("Dig", vec2(20, 30.4), vec2(27, 30.4)),
  ] {
    before = state_of(plain)
    for tab in [plain, switched] {
      tab.click(tool)
      point(tab, from)
      tab.pointer_down()
    }

    press_all(switched, "u u")
    for tab in [plain, switched] {
      point(tab, to)
      tab.pointer_up()
    }

    wait(3s)
    expect state_of(plain) != before and readings_of(switched) == readings_of(plain)
  }
}

// The ledger's figures, in tenths of a kilonewton.
fn tenths(tab: BrowserTab) -> Books { read_books(tab, ".", " kN") }

fn figures_of(shown: Books) -> List<Int> { [shown.floor, shown.walls, shown.falling, shown.weight] }

test "in kilonewtons the ledger adds up, at rest and all through a collapse" {
  set_time_limit(5m)
  tab = open_page()
  press_all(tab, "u n n n n")
  expect ledger(tab) == "284.4 kN | 6.6 kN | 0.0 kN | 291.0 kN"

  start_cave_in(tab)
  var has_fallen = false
  for _ in 0..20 {
    wait(100ms)
    shown = tenths(tab)
    tab.press("u")
    expect adds_up(shown)
    for k, exact in figures_of(books(tab)) {
      expect (figures_of(shown)[k] * 100 - exact).abs() < 100
    }

    has_fallen = has_fallen or shown.falling > 0
    tab.press("u")
  }

  expect has_fallen
}
