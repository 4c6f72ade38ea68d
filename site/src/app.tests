import random
import shading { Vec2, vec2 }
import test_tabs { BrowserTab, becomes_true, css, wait }
import ./game/banks
import ./game/playing { first_errand }
import ./game/space
import ./game/tracer
import ./page/report { full_marks, warning }
import ./picture/camera { Framing }
import ./picture/seats
import ./rules/heap { Heap }
import ./rules/lattice
import ./page_tests/colors { color, count_around, look, shows_buried_fossil, shows_student }
import ./page_tests/doing {
  ask_for_hint, click_here, dig_until_warned, drag, forecast_at, go_on_to, on_screen, open_page,
  open_phone, pinch, point, press_all, start_cave_in, use,
}
import ./page_tests/words {
  Books, adds_up, advice, books, callout, crosshair_of, first_forecast, gravel_reading, hint_note,
  is_in_kilonewtons, is_watching, progress, props_in_hand, read_books, reading, readings_of,
  state_of, weight_at_first_warning, weight_of,
}

with test_tabs

test "the ledger adds up before, during and after a collapse" {
  set_time_limit(5m)
  tab = open_page()
  heap = banks.all[0].lay_down()
  expect books(tab) == Books {
    floor: heap.floor_load(),
    walls: heap.wall_load(),
    falling: 0,
    weight: heap.weight(),
  }

  start_cave_in(tab)
  wait(500ms)
  during = books(tab)
  expect during.falling > 0 and adds_up(during) and during.weight < heap.weight()

  wait(8s)
  after = books(tab)
  expect after.falling == 0 and adds_up(after) and after.weight == during.weight
}

test "keys choose a tool, start over and open the help" {
  set_time_limit(5m)
  tab = open_page()
  weight = weight_of(tab)
  use(tab, "Scoop", vec2(60, 25))
  expect weight_of(tab) < weight
  tab.press("r")
  expect weight_of(tab) == weight
  tab.press("2")
  expect tab.attribute("Prop", "aria-pressed") == "true"
  tab.press("?")
  expect tab.is_visible("Reach every fossil, and leave the tunnel standing")
}

test "pointing at a grain gives its load, and dyes the way that its weight goes" {
  set_time_limit(5m)
  tab = open_page()
  (heap, place) = (banks.all[0].lay_down(), space.place_near(vec2(80, 24)))
  tab.click("Prop")
  point(tab, space.center(place))
  look(tab)
  expect tab.is_visible("This packed gravel bears {heap.bearings[place].load.with_commas()} N.")
  last =
    tracer.follow(heap, place).last_where(it => it.part > 0.5) else panic("it has no main path")
  for dyed in [place, last.to] {
    seen = color(tab, seats.seat(dyed))
    expect seen.b > 220 and seen.b > seen.r + 20
  }
}

test "on a phone the controls fit" {
  set_time_limit(5m)
  tab = open_phone()
  for part in [".ledger", ".progress", ".tools:first-child", ".tools:last-child"] {
    box = tab.bounding_box(css(part))
    expect box.x >= 0 and box.x + box.width <= 390
  }
}

// Whether the buttons are all in the window, and below the place where a point of the bank shows.
fn has_buttons_below(tab: BrowserTab, width: Int, height: Int, y: F32) -> Bool {
  tab.resize(width, height)
  shown = Framing(vec2(F32(width), F32(height)), vec2(45, 50)).camera()
  line = F64((y - shown.top_left.y) / shown.size.y) * F64(height)
  tab.bounding_boxes(css(".tools"))
    .all(it => { it.y >= line and it.x >= 0 and it.x + it.width <= F64(width) })
}

test "on a phone that's turned sideways, the buttons don't cover the deepest fossil" {
  set_time_limit(5m)
  expect has_buttons_below(open_phone(), 740, 360, banks.all[4].fossils[2].at.y)
}

test "on phones, tablets and small windows, either way up, the buttons leave every grain clear" {
  set_time_limit(5m)
  tab = open_phone()
  lowest = space.center(lattice.place_at(1, lattice.floor_row - 1)).y
  for (short, long) in [
    (320, 568), (360, 640), (360, 740), (375, 667), (375, 812), (390, 844), (430, 932), (768, 1024),
  ] {
    expect has_buttons_below(tab, long, short, lowest)
      and has_buttons_below(tab, short, long, lowest)
  }
}

test "the wheel zooms in, and the dig outlasts a lost GPU" {
  set_time_limit(5m)
  tab = open_page()
  use(tab, "Scoop", vec2(60, 25))
  before = books(tab)
  point(tab, vec2(68, 31))
  tab.scroll_by(css("canvas"), 0.0, -600.0)
  tab.lose_gpu(missing_for: 1s)
  wait(4s)
  look(tab)
  expect books(tab) == before

  // A test's wheel turns in the middle of the canvas, so the trilobite moves outward.
  expect shows_buried_fossil(tab, vec2(76, 32.8))

  // The pointer hasn't moved, and the dye still starts under it.
  expect count_around(tab, vec2(68, 31.5), it => it.b > 220 and it.b > it.r + 20) > 0
}

test "on the narrowest phone, Practice fits beside the Tunnel figure of every bank" {
  set_time_limit(5m)
  tab = open_phone()
  tab.resize(320, 568)
  tab.tap("Scoop")
  for _ in banks.all {
    wait(300ms)
    tab.finger_down(css("canvas"), 280.0, 350.0)
    tab.finger_up()
    [_, _, tunnel, practice] =
      tab.bounding_boxes(css(".progress dd")) else panic("Practice is missing")
    expect progress(tab).is_practice
      and practice.x >= tunnel.x + tunnel.width
      and practice.x + practice.width <= 320
    tab.tap("Next bank")
  }
}

test "the keys alone can send her to a fossil, prop the roof when she asks, and reach it" {
  set_time_limit(5m)
  tab = open_page()
  press_all(tab, "shift+right shift+right shift+right right space")
  expect becomes_true(12s, () => advice(tab).starts_with("One more grain"))
  press_all(tab, "shift+left left left 2 enter 1 shift+right right right space")
  expect becomes_true(9s, () => tab.is_visible("1 of 3"))
  expect props_in_hand(tab) == "4" and tab.is_visible("100% standing")
}

test "with every tool, a press, a drag and a look by the keys do just what the mouse's do" {
  set_time_limit(10m)
  (by_mouse, by_keys) = (open_page(), open_page())

  // The keys start at her chest, and move by a grain, or by five with Shift.
  var at = vec2(21.5, 30.442)
  for (tool, keys, way) in [
    ("3", "shift+right shift+right shift+right shift+right up", vec2(20, -1)),
    ("2", "left", vec2(-1, 0)),
    ("4", "shift+left shift+left shift+left shift+left shift+left shift+up", vec2(-25, -5)),
    ("1", "shift+right shift+right shift+down down", vec2(10, 6)),
  ] {
    before = state_of(by_mouse)
    at += way
    by_mouse.press(tool)
    drag(by_mouse, at, at + vec2(1, 0))
    at += vec2(1, 0)

    press_all(by_keys, "{tool} {keys}")
    by_keys.key_down("space")
    by_keys.press("right")
    by_keys.key_up("space")
    wait(3s)
    expect state_of(by_mouse) != before and readings_of(by_keys) == readings_of(by_mouse)
  }
}

test "the keys show where they point, read the grain there, and zoom" {
  set_time_limit(5m)
  tab = open_page()
  expect tab.count(css(".crosshair")) == 0
  press_all(tab, "shift+right shift+right")
  first = reading(tab)
  box = tab.bounding_box(css(".crosshair"))
  expect first.size == 1 and (box.x + box.width / 2.0).round() == on_screen(vec2(31.5, 0)).0

  // Zoomed in, it's the same grain, and the next one is more pixels away.
  for (key, is_zoomed) in [("+", true), ("-", false)] {
    tab.press(key)
    wait(200ms)
    expect reading(tab) == first
    tab.press("right")
    expect (tab.bounding_box(css(".crosshair")).x - box.x > 11.0) == is_zoomed
    tab.press("left")
  }
}

fn is_dyed(tab: BrowserTab, at: Vec2) -> Bool {
  seen = color(tab, at)
  seen.b > 220 and seen.g > 200 and seen.b > seen.r + 20
}

test "a bright pebble and the dim one beside it each give their own load, and start the dye" {
  set_time_limit(5m)
  tab = open_page()
  tab.click("Prop")
  (bright, dim) = (vec2(43.44, 32.78), vec2(42.7, 32.86))
  for (at, load, other) in [(bright, "7,180", dim), (dim, "945", bright)] {
    point(tab, at)
    look(tab)
    expect reading(tab) == gravel_reading(load)
    expect is_dyed(tab, at) and not is_dyed(tab, other)
  }
}

test "two pebbles that are drawn close together give their own loads, zoomed in too" {
  set_time_limit(5m)
  (at, load) = each((vec2(66.54, 29.57), "8,357"), (vec2(67.17, 29.57), "307"))
  tab = open_page()
  point(tab, at)
  expect reading(tab) == gravel_reading(load)

  tab.focus(css("canvas"))
  press_all(tab, "+ + + +")
  wait(200ms)
  expect reading(tab) == gravel_reading(load)
}

// Whether the page gives the load of the pebble that's drawn nearest, or nothing for an empty
// place.
fn reads_nearest(tab: BrowserTab, heap: Heap, at: Vec2) -> Bool {
  (place, said) = (seats.nearest_of_all(at), reading(tab))
  if heap.cells[place] is :air { return said.is_empty() }
  said.any(it => it.contains(" bears {heap.bearings[place].load.with_commas()} N"))
}

// Points at a drawn pixel of the bank, and returns the point that's there when zoomed out. A point
// can be all but midway between two pebbles, so `on_screen` isn't exact enough.
fn point_anywhere(tab: BrowserTab, edit chance: random.Rng) -> Vec2 {
  (across, down) = chance.float32_pair()
  chosen = vec2(325 + across * 400, 125 + down * 220)
  tab.point_at(css("canvas"), F64(chosen.x), F64(chosen.y))
  when_zoomed_out(chosen)
}

fn when_zoomed_out(seen: Vec2) -> Vec2 { Framing(vec2(950, 520), Vec2.zero()).point_under(seen) }

test "at any zoom, the mouse, the keys and a finger all read the pebble that's drawn nearest" {
  set_time_limit(10m)
  (tab, heap) = (open_page(has_touch: true), banks.all[0].lay_down())
  var chance = random.new(1)

  // With no spoil to pour, a finger changes nothing.
  tab.click("Pour")
  tab.focus(css("canvas"))
  for round in 0..24 {
    at = point_anywhere(tab, edit chance)
    expect reads_nearest(tab, heap, at)

    // Zooming in keeps the point still, and an arrow then moves it by a grain.
    for _ in 0..round % 8 { tab.press("+") }
    tab.press("right")
    beside = at + vec2(1, 0)
    expect reads_nearest(tab, heap, beside)

    (x, y) = crosshair_of(tab)
    tab.point_at(css("canvas"), x, y)
    expect reads_nearest(tab, heap, beside)
    tab.finger_down(css("canvas"), x, y)
    expect reads_nearest(tab, heap, beside)
    tab.finger_up()
    for _ in 0..round % 8 { tab.press("-") }
  }
}

test "zooming out in the middle of a press reads the pebble that's then under the pointer" {
  set_time_limit(5m)
  (tab, bright) = (open_page(), vec2(43.44, 32.78))
  tab.click("Pour")
  tab.scroll_by(css("canvas"), 0.0, -600.0)
  point(tab, bright)
  tab.pointer_down()
  tab.scroll_by(css("canvas"), 0.0, 900.0)
  look(tab)
  expect reading(tab) == gravel_reading("7,180") and is_dyed(tab, bright)
}

type Held = nothing | button | space
type WayOut = wheel | keys | window

test "however the view is moved, under a press or not, the reading is of what's now at the pointer" {
  set_time_limit(10m)
  (tab, heap) = (open_page(), banks.all[0].lay_down())
  var chance = random.new(2)
  tab.click("Pour")
  tab.focus(css("canvas"))
  for held in Held.all {
    for way_out in WayOut.all {
      _ = point_anywhere(tab, edit chance)
      press_all(tab, "+ + + +")
      var at = point_anywhere(tab, edit chance)
      if held == :button { tab.pointer_down() }
      if held == :space { tab.key_down("space") }
      match way_out {
        :wheel => for _ in 0..12 { tab.scroll_by(css("canvas"), 0.0, 900.0) }
        :keys => {
          // These hand the pointer to the crosshair.
          press_all(tab, "- - - -")
          (x, y) = crosshair_of(tab)
          at = when_zoomed_out(vec2(F32(x), F32(y)))
        }
        :window => for height in [600, 520] {
          tab.resize(950, height)
          wait(200ms)
        }
      }

      wait(200ms)
      expect reads_nearest(tab, heap, at)
      if held == :button { tab.pointer_up() }
      if held == :space { tab.key_up("space") }
    }
  }
}

// How many pixels the callout is from a point. It has to be inside the window.
fn callout_gap(tab: BrowserTab, x: F64, y: F64, width: F64, height: F64) -> F64 {
  box = tab.bounding_box(css("#callout"))
  expect box.x >= 0 and box.y >= 0 and box.x + box.width <= width and box.y + box.height <= height
  max(max(box.x - x, x - box.x - box.width), max(box.y - y, y - box.y - box.height))
}

test "the reading follows the mouse and the keys, and stays in the window without taking clicks" {
  set_time_limit(5m)
  tab = open_page()
  for (x, y) in [(405.0, 305.0), (405.0, 260.0), (40.0, 400.0), (910.0, 400.0), (900.0, 75.0)] {
    tab.point_at(css("canvas"), x, y)
    expect 16.0 <= callout_gap(tab, x, y, 950.0, 520.0) <= 40.0
  }

  press_all(tab, "shift+down shift+left")
  (x, y) = crosshair_of(tab)
  expect 16.0 <= callout_gap(tab, x, y, 950.0, 520.0) <= 40.0
  point(tab, vec2(10, 20))
  expect tab.count(css("#callout")) == 0
}

test "on a phone, the reading keeps clear of a finger, even at the window's edges" {
  set_time_limit(5m)
  tab = open_phone()
  tab.resize(568, 320)
  wait(200ms)
  tab.tap("Pour")
  tab.finger_down(css("canvas"), 300.0, 200.0)
  for (x, y) in [(300.0, 190.0), (25.0, 240.0), (545.0, 240.0), (500.0, 55.0)] {
    tab.finger_move(css("canvas"), x, y)
    expect 48.0 <= callout_gap(tab, x, y, 568.0, 320.0) <= 64.0
  }
}

test "a forecast comes true a minute later, and so does one for taking the prop back" {
  set_time_limit(10m)
  tab = open_page()
  dig_until_warned(tab, first_errand)
  expect forecast_at(tab, 35, 29.4).is_empty()
  tab.click("Prop")
  expect forecast_at(tab, 35, 29.4) == [first_forecast]
    and weight_of(tab) == weight_at_first_warning
  click_here(tab)
  prop_reading = "This prop bears 6,788 N, and its limit is 75,000 N."
  expect callout(tab) == [prop_reading]

  tab.set_frame_rate(1)
  wait(1m)
  tab.set_frame_rate(10)
  go_on_to(tab, 1)
  expect weight_of(tab) == 254_150 and tab.is_disabled("Go on")

  expect forecast_at(tab, 30, 29.4) == ["A prop here would bear 3,636 N."]
  expect forecast_at(tab, 35, 29.4) == ["Without it, 13% of the tunnel would be left standing."]
  expect callout(tab).size == 2 and callout(tab)[0].starts_with("This prop bears")
  click_here(tab)
  expect forecast_at(tab, 28, 30).is_empty()
  expect becomes_true(20s, () => books(tab).falling == 0 and tab.is_visible("13% standing"))
}

test "no outdated forecast shows, after a move of the pointer, a prop, an Undo or a send" {
  set_time_limit(10m)
  tab = open_page()
  dig_until_warned(tab, first_errand)
  tab.click("Prop")
  expect forecast_at(tab, 35, 29.4) == [first_forecast]
  point(tab, vec2(30, 29.4))
  expect tab.count(css(".forecast")) == 0

  // Undo and another prop lead to a dig with the same revision, and a different answer.
  click_here(tab)
  with_one = forecast_at(tab, 35, 29.4)
  tab.press("ctrl+z")
  expect with_one.size == 1 and with_one != [first_forecast] and tab.count(css(".forecast")) == 0
  point(tab, vec2(33, 29.4))
  click_here(tab)
  point(tab, vec2(35, 29.4))
  expect tab.count(css(".forecast")) == 0
  wait(200ms)
  expect tab.count(css(".forecast")) == 1 and tab.texts(css(".forecast")) != with_one

  tab.press("g")
  expect forecast_at(tab, 35, 29.4).is_empty()
}

test "the keys and a sliding finger get the forecast for the very prop that they then set" {
  set_time_limit(10m)
  tab = open_page(has_touch: true)
  dig_until_warned(tab, first_errand)
  tab.click("Prop")
  (x, y) = on_screen(vec2(35, 29.4))
  tab.finger_down(css("canvas"), x - 60.0, y)
  tab.finger_move(css("canvas"), x, y)
  wait(200ms)
  expect callout(tab) == [first_forecast]
  tab.finger_up()
  expect props_in_hand(tab) == "4" and not advice(tab).starts_with("One more grain")
  tab.press("ctrl+z")

  // These points are midway between two places, so the least rounding could choose the other.
  point(tab, vec2(35.5, 29.4))
  for _ in 0..8 {
    tab.press("left")
    wait(200ms)
    foretold = tab.texts(css(".forecast"))[0]
    tab.press("space")
    load = callout(tab)[0].split(' ').list()[3]
    expect foretold.starts_with("A prop here would bear {load} N")
    tab.press("ctrl+z")
  }
}

fn is_rubbed_out(tab: BrowserTab) -> Bool { not tab.is_visible("Set it") and hint_note(tab) == "" }

// Whether there's a white line down the middle of the tunnel here.
fn shows_chalk(tab: BrowserTab, at: Vec2) -> Bool {
  look(tab)
  seen = color(tab, at)
  min(seen.r, min(seen.g, seen.b)) > 190
}

test "H chalks the best prop and then sets it, G gets her there, and two Undos bring it all back" {
  set_time_limit(15m)
  tab = open_page()
  tab.press("h")
  expect tab.is_disabled("Hint") and hint_note(tab) == ""
  dig_until_warned(tab, first_errand)
  expect tab.is_enabled("Hint")
  use(tab, "Prop", vec2(35, 29.4))
  expect tab.is_disabled("Hint")
  go_on_to(tab, 1)

  dig_until_warned(tab, vec2(52.7, 27.8))
  post = vec2(45.5, 28.6)
  point(tab, vec2(10, 20))
  ask_for_hint(tab)
  expect hint_note(tab)
    == "A prop here would bear 11,456 N. She'd dig 40 more grains and get there."
  expect props_in_hand(tab) == "4" and weight_of(tab) == 250_250 and advice(tab) == warning
  expect shows_chalk(tab, post)

  tab.press("h")
  expect props_in_hand(tab) == "3" and is_rubbed_out(tab)
  go_on_to(tab, 2)
  expect weight_of(tab) == 246_250 and not progress(tab).is_practice

  press_all(tab, "ctrl+z ctrl+z")
  expect advice(tab) == warning and props_in_hand(tab) == "4" and is_rubbed_out(tab)
  expect tab.is_enabled("Go on") and tab.is_enabled("Hint") and not shows_chalk(tab, post)
}

test "a hint is rubbed out by a send, Undo or a change to the heap, even in the middle of the sums" {
  set_time_limit(15m)
  tab = open_page()
  dig_until_warned(tab, first_errand)
  for is_ready in [true, false] {
    for deed in ["Go on", "Dig", "Scoop", "Pour", "Prop", "Start over", "Undo"] {
      // A scoop of the sky changes nothing, but it's a step for Undo.
      if deed == "Undo" { use(tab, "Scoop", vec2(10, 20)) }
      if is_ready { ask_for_hint(tab) } else { tab.press("h") }
      expect is_ready or hint_note(tab) == "She's doing the sums…"
      match deed {
        "Dig" | "Pour" => use(tab, deed, vec2(10, 29))
        "Scoop" => use(tab, deed, vec2(80, 30))
        "Prop" => use(tab, deed, vec2(28, 30))
        else => tab.click(deed)
      }

      expect is_rubbed_out(tab)
      wait(100ms)
      if deed != "Undo" { tab.press("ctrl+z") }
      wait(100ms)
      expect is_rubbed_out(tab)
        and tab.is_enabled("Hint")
        and weight_of(tab) == weight_at_first_warning
    }
  }
}

test "a hint takes over from Watch, and its chalk outlasts a pinch and what changes nothing" {
  set_time_limit(10m)
  tab = open_page(has_touch: true)
  dig_until_warned(tab, first_errand)
  tab.tap("Watch")
  tab.tap("Hint")
  expect not is_watching(tab)
  wait(100ms)
  said = hint_note(tab)
  use(tab, "Scoop", vec2(10, 20))
  use(tab, "Prop", vec2(10, 20))
  tab.tap("Dig")
  pinch(tab, 400.0, 300.0, 0s)
  wait(1s)
  expect hint_note(tab) == said

  tab.tap("Watch")
  tab.tap("Set it")
  expect not is_watching(tab) and props_in_hand(tab) == "4"
  tab.tap("Undo")
  expect props_in_hand(tab) == "5" and tab.is_enabled("Hint")
}

test "with the floor scooped too deep for a prop, the hint says that none would do" {
  set_time_limit(10m)
  tab = open_page()
  dig_until_warned(tab, first_errand)
  tab.click("Scoop")
  for y in 32..=38 by 2 { drag(tab, vec2(23, F32(y)), vec2(35, F32(y))) }

  wait(3s)
  tab.click("Hint")
  wait(100ms)
  expect hint_note(tab) == "No one prop would end her warning." and tab.is_enabled("Hint")
}

test "at 950 by 520, the advice and the hint are off the gauges, the header and the buttons" {
  set_time_limit(5m)
  tab = open_page(has_touch: each(false, true))
  dig_until_warned(tab, first_errand)
  ask_for_hint(tab)

  // No gauge reaches more than 4.3 grains below the floor.
  (top, bottom) = (on_screen(vec2(0, space.floor_y)).1, on_screen(vec2(0, space.floor_y + 4.3)).1)
  notes = tab.bounding_boxes(css("footer [role=status], .hint-note"))
  others = tab.bounding_boxes(css("h1, header dl > div, .tools"))
  expect notes.size == 2 and not notes[0].overlaps(notes[1])
  for box in notes {
    expect box.y + box.height <= top or box.y >= bottom
    expect not others.any(it => it.overlaps(box))
  }
}

fn ledger(tab: BrowserTab) -> Text { tab.texts(css(".ledger dd")).join(" | ") }

const ledge_in_newtons = "276,314 N | 6,286 N | 0 N | 282,600 N"

const ledge_in_kilonewtons = "276.3 kN | 6.3 kN | 0.0 kN | 282.6 kN"

test "U turns kilonewtons on, and the button turns them off without using the tool in hand" {
  set_time_limit(5m)
  tab = open_page()
  tab.click("Next bank")
  expect ledger(tab) == ledge_in_newtons and not is_in_kilonewtons(tab)
  tab.press("u")
  expect ledger(tab) == ledge_in_kilonewtons and is_in_kilonewtons(tab)

  tab.click("kN")
  wait(3s)
  look(tab)
  expect ledger(tab) == ledge_in_newtons and not is_in_kilonewtons(tab)
  expect shows_student(tab, 21.5)
  tab.click("Undo")
  expect tab.is_visible("The Gravel Pit") and tab.is_disabled("Undo")
}

test "kilonewtons last through Next bank, Undo and Start over, but not over a reload" {
  set_time_limit(5m)
  tab = open_page()
  press_all(tab, "n u n n")
  expect ledger(tab) == "268.3 kN | 6.4 kN | 0.0 kN | 274.7 kN"
  press_all(tab, "ctrl+z ctrl+z")
  expect tab.is_visible("Ironstone Ledge") and ledger(tab) == ledge_in_kilonewtons
  tab.click("Start over")
  expect ledger(tab) == ledge_in_kilonewtons

  tab.reload()
  expect ledger(tab) == "256,075 N | 5,475 N | 0 N | 261,550 N" and not is_in_kilonewtons(tab)
}

test "the forecast and the reading are in kilonewtons, and switch at once under a still pointer" {
  set_time_limit(10m)
  tab = open_page()
  tab.press("u")
  dig_until_warned(tab, first_errand)
  tab.click("Prop")
  expect forecast_at(tab, 35, 29.4)
    == ["A prop here would bear 6.8 kN. She'd dig 15 more grains and get there."]
  tab.press("u")
  expect callout(tab) == [first_forecast]
  tab.press("u")

  click_here(tab)
  go_on_to(tab, 1)
  expect callout(tab) == [
    "This prop bears 9.0 kN, and its limit is 75.0 kN.",
    "Without it, 13% of the tunnel would be left standing.",
  ]

  tab.click("Dig")
  point(tab, vec2(33, 26.8))
  expect callout(tab) == ["This packed gravel bears 3.0 kN, and its limit is 4.5 kN."]
  tab.press("u")
  expect callout(tab) == ["This packed gravel bears 2,993 N, and its limit is 4,500 N."]
}

test "a chalked hint switches to kilonewtons, and stays chalked" {
  set_time_limit(10m)
  tab = open_page()
  tab.click("Next bank")
  use(tab, "Dig", vec2(42.3, 30.4))
  expect becomes_true(20s, () => tab.is_visible("1 of 3"))
  wait(3s)
  dig_until_warned(tab, vec2(60.3, 30.4))
  ask_for_hint(tab)
  tab.press("u")
  expect tab.is_enabled("Set it") and ledger(tab).ends_with("| 271.8 kN")
  expect hint_note(tab) == "A prop here would bear 27.1 kN. She'd dig 90 more grains and get there."
}

test "switching units doesn't take over from Watch" {
  set_time_limit(10m)
  tab = open_page()
  tab.click("Watch")
  wait(10s)
  tab.press("u")
  expect is_in_kilonewtons(tab) and is_watching(tab)
  expect becomes_true(90s, () => advice(tab) == full_marks)
}

test "with every tool, a drag does the same whether or not the units are switched in the middle" {
  set_time_limit(10m)
  (plain, switched) = (open_page(), open_page())
  for (tool, from, to) in [
    ("Scoop", vec2(41, 29.4), vec2(43, 29.4)),
    ("Prop", vec2(41, 29.4), vec2(42, 29.4)),
    ("Pour", vec2(10, 25), vec2(14, 25)),
    ("Dig", vec2(20, 30.4), vec2(27, 30.4)),
  ] {
    before = state_of(plain)
    for tab in [plain, switched] {
      tab.click(tool)
      point(tab, from)
      tab.pointer_down()
    }

    press_all(switched, "u u")
    for tab in [plain, switched] {
      point(tab, to)
      tab.pointer_up()
    }

    wait(3s)
    expect state_of(plain) != before and readings_of(switched) == readings_of(plain)
  }
}

// The ledger's figures, in tenths of a kilonewton.
fn tenths(tab: BrowserTab) -> Books { read_books(tab, ".", " kN") }

fn figures_of(shown: Books) -> List<Int> { [shown.floor, shown.walls, shown.falling, shown.weight] }

test "in kilonewtons the ledger adds up, at rest and all through a collapse" {
  set_time_limit(5m)
  tab = open_page()
  press_all(tab, "u n n n n")
  expect ledger(tab) == "284.4 kN | 6.6 kN | 0.0 kN | 291.0 kN"

  start_cave_in(tab)
  var has_fallen = false
  for _ in 0..20 {
    wait(100ms)
    shown = tenths(tab)
    tab.press("u")
    expect adds_up(shown)
    for k, exact in figures_of(books(tab)) {
      expect (figures_of(shown)[k] * 100 - exact).abs() < 100
    }

    has_fallen = has_fallen or shown.falling > 0
    tab.press("u")
  }

  expect has_fallen
}

// The kN button has to be in the window, next to the Weight, and off the words and the grains.
fn expect_clear_button(tab: BrowserTab, width: Int, height: Int, heap: Heap) {
  box = tab.bounding_box("kN")
  weight = tab.bounding_box(css(".ledger > :last-child"))
  expect box.x >= 0 and box.y >= 0 and box.x + box.width <= F64(width)
  expect weight.x < box.x < weight.x + weight.width + 8.0
  expect weight.y - 4.0 < box.y + box.height <= weight.y + weight.height
  words = tab.bounding_boxes(css("h1, header dl > div, footer p, .tools"))
  expect not words.any(it => it.overlaps(box))

  // An upright window pans, so this tries it at the highest end of the bank.
  framing = Framing(vec2(F32(width), F32(height)), vec2(space.width, 0))
  corner = framing.point_under(vec2(F32(box.x + box.width), F32(box.y + box.height)))
  for place, content in heap.cells {
    rim = seats.seat(place) - 0.6
    expect content is not :grain(_, _) or rim.x > corner.x or rim.y > corner.y
  }
}

test "in any window, either way up, the kN button fits and covers no grain or words" {
  set_time_limit(10m)
  tab = open_phone()
  for bank in banks.all {
    heap = bank.lay_down()
    for (short, long) in [
      (320, 568), (331, 667), (360, 640), (360, 740), (375, 667), (375, 812), (390, 844),
      (430, 932), (520, 950), (768, 1024),
    ] {
      for (width, height) in [(short, long), (long, short)] {
        tab.resize(width, height)
        expect_clear_button(tab, width, height, heap)
      }
    }

    tab.tap("Next bank")
  }
}

test "on the narrowest phone, the kN button keeps still through a switch and a great fall" {
  set_time_limit(10m)
  tab = open_page(has_touch: true)
  press_all(tab, "n n n n 3")
  for y in [38, 40] { drag(tab, vec2(2, F32(y)), vec2(88, F32(y))) }

  tab.resize(320, 568)
  box = tab.bounding_box("kN")
  var most = 0
  for _ in 0..20 {
    wait(100ms)
    most = max(most, books(tab).falling)
    for is_on in [true, false] {
      tab.tap("kN")
      expect is_in_kilonewtons(tab) == is_on and (tab.bounding_box("kN").x - box.x).abs() < 1.0
    }
  }

  expect most >= 100_000 and box.x + box.width <= 320
}

fn reading_at(tab: BrowserTab, x: F64, y: F64) -> List<Text> {
  tab.point_at(css("canvas"), x, y)
  reading(tab)
}

const ironstone_reading = "This packed ironstone bears 2,232 N."

test "+ zooms in on a fresh page, and − zooms out after a click on a button" {
  set_time_limit(5m)
  tab = open_page()
  expect reading_at(tab, 725.0, 405.0) == [ironstone_reading]
  tab.point_at(css("canvas"), 625.0, 355.0)
  press_all(tab, "+ +")
  expect reading_at(tab, 725.0, 405.0) == gravel_reading("6,323")

  tab.click("Prop")
  tab.point_at(css("canvas"), 725.0, 405.0)
  press_all(tab, "- -")
  expect reading(tab) == [ironstone_reading] and tab.is_disabled("Undo")
}

// Whether a key, pressed with the mouse on the bank, brings another pebble under a second pixel.
fn zooms(tab: BrowserTab, key: Str) -> Bool {
  before = reading_at(tab, 725.0, 405.0)
  tab.point_at(css("canvas"), 625.0, 355.0)
  tab.press(key)
  reading_at(tab, 725.0, 405.0) != before
}

test "wherever the focus is, + and − zoom as the arrows point, unless Ctrl, Alt or ⌘ is held" {
  set_time_limit(10m)
  tab = open_page()
  for button in ["Help", "Dig", "Prop", "Sound", "Start over", "Undo", "kN"] {
    for key in ["+", "-", "right"] {
      // Undo is left disabled, and Help is closed, so each of those loses the focus.
      if button == "Undo" and tab.is_disabled("Undo") { tab.press("r") }
      tab.click(button)
      if button == "Undo" {
        while tab.is_enabled("Undo") { tab.click("Undo") }
      }

      if button == "Help" { tab.click("Close") }
      for held in ["ctrl", "alt", "meta"] { expect not zooms(tab, "{held}+{key}") }
      expect not tab.is_focused(css("canvas"))
      expect zooms(tab, key) == (key != "right") and tab.is_focused(css("canvas"))
    }
  }
}
