// What the picture shows.
import shading { Vec2, vec2 }
import test_tabs { BrowserTab, open_tab, wait }
import ../game/banks
import ../game/space
import ../picture/seats
import ../rules/lattice
import ./colors { color, count_around, grain_near, look }
import ./doing { open_page, point, start_cave_in, use }
import ./words { props_in_hand }

with test_tabs

// The reddest of the grains along a roof, as its red less its green.
fn redness(tab: BrowserTab, from_x: Int, to_x: Int, y: F32) -> F32 {
  var most: F32 = 0
  for x in from_x..=to_x {
    seen = color(tab, grain_near(F32(x), y) + vec2(0, 0.25))
    most = max(most, seen.r - seen.g)
  }

  most
}

// The brightest red along a level line that's one or more grains long.
fn reddest_along(tab: BrowserTab, from: Vec2, length: Int) -> F32 {
  var most: F32 = 0
  for step in 0..length * 10 {
    most = max(most, color(tab, from + vec2(F32(step) / 10, 0)).r)
  }

  most
}

test "the first screen has an evening sky, and a bank with pale sand on top" {
  set_time_limit(5m)
  tab = open_page()
  look(tab)
  (zenith, horizon) = (color(tab, vec2(30, 8)), color(tab, vec2(9, 22)))
  expect zenith.b > zenith.r and horizon.r > horizon.b
  sand = color(tab, grain_near(70, banks.all[0].surface_y(70) + 1.5))
  expect sand.r > 100 and sand.r > sand.b + 20
}

test "a browser with no GPU is told so" {
  tab = open_tab("/")
  wait(1s)
  expect tab.is_visible("This page needs WebGPU.")
}

test "the grain that bears most is bright, one that bears little is dim, and the floor has gauges" {
  set_time_limit(5m)
  tab = open_page()
  look(tab)
  bearings = banks.all[0].lay_down().bearings
  row = List.filled_by(50, k => lattice.place_at(35 + k, 44)).sorted_by(it => bearings[it].load)
  expect color(tab, seats.seat(row[49])).r > 220
  expect color(tab, seats.seat(row[0])).r < 130

  // The grains themselves glow too, beside the chains that cross them.
  expect row[40..].sum(it => color(tab, seats.seat(it) + vec2(0.33, 0)).r.to_int_clamped()) > 1250

  floor = List
    .filled_by(80, k => lattice.place_at(5 + k, lattice.floor_row))
    .sorted_by(it => bearings[it].load)
  expect color(tab, space.center(floor[79]) + vec2(0, 2)).r > 150
  expect color(tab, space.center(floor[0]) + vec2(0, 2)).r < 70
}

test "a strained roof glows red until a prop is set under it" {
  set_time_limit(5m)
  tab = open_page()
  for x in 55..=64 { use(tab, "Scoop", vec2(F32(x), 30.3)) }
  wait(1s)
  look(tab)
  expect redness(tab, 55, 58, 28.6) > 100
  expect color(tab, vec2(60, 30.6)).r < 100

  use(tab, "Prop", vec2(60, 31.2))
  point(tab, vec2(10, 20))
  wait(1s)
  look(tab)
  expect redness(tab, 55, 58, 28.6) < 70
  expect color(tab, vec2(60, 30.6)).r > 180
  cap = color(tab, vec2(60.9, grain_near(60, 29.4).y - 0.25))
  expect cap.r > 150 and cap.r > cap.b + 50
  expect props_in_hand(tab) == "4"

  use(tab, "Prop", vec2(10, 20))
  expect tab.is_visible("A prop needs a floor, and a roof not far above it.")
}

test "a collapse raises dust that clears, and what's scooped lands on the spoil heap" {
  set_time_limit(5m)
  tab = open_page()
  tab.click("Sound")
  start_cave_in(tab)
  wait(1s)
  look(tab)
  expect count_around(tab, vec2(58, 26), it => it.r > 95) >= 20
  expect count_around(tab, vec2(7, 31.2), it => it.b < 35) == 0

  wait(10s)
  look(tab)
  expect count_around(tab, vec2(58, 26), it => it.r > 95) <= 10
  expect count_around(tab, vec2(7, 31.2), it => it.b < 35) >= 3
}

test "dots show where she would dig, and she leaves a ladder in a shaft" {
  set_time_limit(5m)
  tab = open_page()
  use(tab, "Dig", vec2(21.5, 39))
  wait(10s)
  use(tab, "Dig", vec2(8, 30.4))
  wait(3s)
  look(tab)
  expect reddest_along(tab, vec2(20.3, 36), 2) > 110
  expect reddest_along(tab, vec2(25, 30.4), 1) < 130

  point(tab, vec2(33, 30.4))
  look(tab)
  expect reddest_along(tab, vec2(25, 30.4), 1) > 190
}
