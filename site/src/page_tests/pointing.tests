// The reading and the dye, which are for the grain under the pointer.
import random
import shading { Vec2, vec2 }
import test_tabs { BrowserTab, css, wait }
import ../game/banks
import ../game/space
import ../game/tracer
import ../picture/camera { Framing }
import ../picture/seats
import ../rules/heap { Heap }
import ./colors { color, look }
import ./doing { open_page, point, press_all }
import ./words { crosshair_of, gravel_reading, reading }

with test_tabs

fn is_dyed(tab: BrowserTab, at: Vec2) -> Bool {
  seen = color(tab, at)
  seen.b > 220 and seen.g > 200 and seen.b > seen.r + 20
}

// Whether the page gives the load of the pebble that's drawn nearest, or nothing for an empty
// place.
fn reads_nearest(tab: BrowserTab, heap: Heap, at: Vec2) -> Bool {
  (place, said) = (seats.nearest_of_all(at), reading(tab))
  if heap.cells[place] is :air { return said.is_empty() }
  said.any(it => it.contains(" bears {heap.bearings[place].load.with_commas()} N"))
}

// Points at a drawn pixel of the bank, and returns the point that's there when zoomed out. A point
// can be all but midway between two pebbles, so `on_screen` isn't exact enough.
fn point_anywhere(tab: BrowserTab, edit chance: random.Rng) -> Vec2 {
  (across, down) = chance.float32_pair()
  chosen = vec2(325 + across * 400, 125 + down * 220)
  tab.point_at(css("canvas"), F64(chosen.x), F64(chosen.y))
  when_zoomed_out(chosen)
}

fn when_zoomed_out(seen: Vec2) -> Vec2 { Framing(vec2(950, 520), Vec2.zero()).point_under(seen) }

type Held = nothing | button | space
type WayOut = wheel | keys | window

test "pointing at a grain gives its load, and dyes the way that its weight goes" {
  set_time_limit(5m)
  tab = open_page()
  (heap, place) = (banks.all[0].lay_down(), space.place_near(vec2(80, 24)))
  tab.click("Prop")
  point(tab, space.center(place))
  look(tab)
  expect tab.is_visible("This packed gravel bears {heap.bearings[place].load.with_commas()} N.")
  last =
    tracer.follow(heap, place).last_where(it => it.part > 0.5) else panic("it has no main path")
  for dyed in [place, last.to] {
    seen = color(tab, seats.seat(dyed))
    expect seen.b > 220 and seen.b > seen.r + 20
  }
}

test "a bright pebble and the dim one beside it each give their own load, and start the dye" {
  set_time_limit(5m)
  tab = open_page()
  tab.click("Prop")
  (bright, dim) = (vec2(43.44, 32.78), vec2(42.7, 32.86))
  for (at, load, other) in [(bright, "7,180", dim), (dim, "945", bright)] {
    point(tab, at)
    look(tab)
    expect reading(tab) == gravel_reading(load)
    expect is_dyed(tab, at) and not is_dyed(tab, other)
  }
}

test "two pebbles that are drawn close together give their own loads, zoomed in too" {
  set_time_limit(5m)
  (at, load) = each((vec2(66.54, 29.57), "8,357"), (vec2(67.17, 29.57), "307"))
  tab = open_page()
  point(tab, at)
  expect reading(tab) == gravel_reading(load)

  tab.focus(css("canvas"))
  press_all(tab, "+ + + +")
  wait(200ms)
  expect reading(tab) == gravel_reading(load)
}

test "at any zoom, the mouse, the keys and a finger all read the pebble that's drawn nearest" {
  set_time_limit(10m)
  (tab, heap) = (open_page(has_touch: true), banks.all[0].lay_down())
  var chance = random.new(1)

  // With no spoil to pour, a finger changes nothing.
  tab.click("Pour")
  tab.focus(css("canvas"))
  for round in 0..24 {
    at = point_anywhere(tab, edit chance)
    expect reads_nearest(tab, heap, at)

    // Zooming in keeps the point still, and an arrow then moves it by a grain.
    for _ in 0..round % 8 { tab.press("+") }
    tab.press("right")
    beside = at + vec2(1, 0)
    expect reads_nearest(tab, heap, beside)

    (x, y) = crosshair_of(tab)
    tab.point_at(css("canvas"), x, y)
    expect reads_nearest(tab, heap, beside)
    tab.finger_down(css("canvas"), x, y)
    expect reads_nearest(tab, heap, beside)
    tab.finger_up()
    for _ in 0..round % 8 { tab.press("-") }
  }
}

test "zooming out in the middle of a press reads the pebble that's then under the pointer" {
  set_time_limit(5m)
  (tab, bright) = (open_page(), vec2(43.44, 32.78))
  tab.click("Pour")
  tab.scroll_by(css("canvas"), 0.0, -600.0)
  point(tab, bright)
  tab.pointer_down()
  tab.scroll_by(css("canvas"), 0.0, 900.0)
  look(tab)
  expect reading(tab) == gravel_reading("7,180") and is_dyed(tab, bright)
}

test "however the view is moved, under a press or not, the reading is of what's now at the pointer" {
  set_time_limit(10m)
  (tab, heap) = (open_page(), banks.all[0].lay_down())
  var chance = random.new(2)
  tab.click("Pour")
  tab.focus(css("canvas"))
  for held in Held.all {
    for way_out in WayOut.all {
      _ = point_anywhere(tab, edit chance)
      press_all(tab, "+ + + +")
      var at = point_anywhere(tab, edit chance)
      if held == :button { tab.pointer_down() }
      if held == :space { tab.key_down("space") }
      match way_out {
        :wheel => for _ in 0..12 { tab.scroll_by(css("canvas"), 0.0, 900.0) }
        :keys => {
          // These hand the pointer to the crosshair.
          press_all(tab, "- - - -")
          (x, y) = crosshair_of(tab)
          at = when_zoomed_out(vec2(F32(x), F32(y)))
        }
        :window => for height in [600, 520] {
          tab.resize(950, height)
          wait(200ms)
        }
      }

      wait(200ms)
      expect reads_nearest(tab, heap, at)
      if held == :button { tab.pointer_up() }
      if held == :space { tab.key_up("space") }
    }
  }
}
