// Where things are, in windows of all sizes.
import shading { vec2 }
import test_tabs { BrowserTab, css, wait }
import ../game/banks
import ../game/playing { first_errand }
import ../game/space
import ../picture/camera { Framing }
import ../picture/seats
import ../rules/heap { Heap }
import ../rules/lattice
import ./doing {
  ask_for_hint, dig_until_warned, drag, on_screen, open_page, open_phone, point, press_all,
}
import ./words { books, crosshair_of, is_in_kilonewtons, progress }

with test_tabs

// Whether the buttons are all in the window, and below the place where a point of the bank shows.
fn has_buttons_below(tab: BrowserTab, width: Int, height: Int, y: F32) -> Bool {
  tab.resize(width, height)
  shown = Framing(vec2(F32(width), F32(height)), vec2(45, 50)).camera()
  line = F64((y - shown.top_left.y) / shown.size.y) * F64(height)
  tab.bounding_boxes(css(".tools"))
    .all(it => { it.y >= line and it.x >= 0 and it.x + it.width <= F64(width) })
}

// How many pixels the callout is from a point. It has to be inside the window.
fn callout_gap(tab: BrowserTab, x: F64, y: F64, width: F64, height: F64) -> F64 {
  box = tab.bounding_box(css("#callout"))
  expect box.x >= 0 and box.y >= 0 and box.x + box.width <= width and box.y + box.height <= height
  max(max(box.x - x, x - box.x - box.width), max(box.y - y, y - box.y - box.height))
}

// The kN button has to be in the window, next to the Weight, and off the words and the grains.
fn expect_clear_button(tab: BrowserTab, width: Int, height: Int, heap: Heap) {
  box = tab.bounding_box("kN")
  weight = tab.bounding_box(css(".ledger > :last-child"))
  expect box.x >= 0 and box.y >= 0 and box.x + box.width <= F64(width)
  expect weight.x < box.x < weight.x + weight.width + 8.0
  expect weight.y - 4.0 < box.y + box.height <= weight.y + weight.height
  words = tab.bounding_boxes(css("h1, header dl > div, footer p, .tools"))
  expect not words.any(it => it.overlaps(box))

  // An upright window pans, so this tries it at the highest end of the bank.
  framing = Framing(vec2(F32(width), F32(height)), vec2(space.width, 0))
  corner = framing.point_under(vec2(F32(box.x + box.width), F32(box.y + box.height)))
  for place, content in heap.cells {
    rim = seats.seat(place) - 0.6
    expect content is not :grain(_, _) or rim.x > corner.x or rim.y > corner.y
  }
}

test "on a phone the controls fit" {
  set_time_limit(5m)
  tab = open_phone()
  for part in [".ledger", ".progress", ".tools:first-child", ".tools:last-child"] {
    box = tab.bounding_box(css(part))
    expect box.x >= 0 and box.x + box.width <= 390
  }
}

test "on a phone that's turned sideways, the buttons don't cover the deepest fossil" {
  set_time_limit(5m)
  expect has_buttons_below(open_phone(), 740, 360, banks.all[4].fossils[2].at.y)
}

test "on phones, tablets and small windows, either way up, the buttons leave every grain clear" {
  set_time_limit(5m)
  tab = open_phone()
  lowest = space.center(lattice.place_at(1, lattice.floor_row - 1)).y
  for (short, long) in [
    (320, 568), (360, 640), (360, 740), (375, 667), (375, 812), (390, 844), (430, 932), (768, 1024),
  ] {
    expect has_buttons_below(tab, long, short, lowest)
      and has_buttons_below(tab, short, long, lowest)
  }
}

test "on the narrowest phone, Practice fits beside the Tunnel figure of every bank" {
  set_time_limit(5m)
  tab = open_phone()
  tab.resize(320, 568)
  tab.tap("Scoop")
  for _ in banks.all {
    wait(300ms)
    tab.finger_down(css("canvas"), 280.0, 350.0)
    tab.finger_up()
    [_, _, tunnel, practice] =
      tab.bounding_boxes(css(".progress dd")) else panic("Practice is missing")
    expect progress(tab).is_practice
      and practice.x >= tunnel.x + tunnel.width
      and practice.x + practice.width <= 320
    tab.tap("Next bank")
  }
}

test "at 950 by 520, the advice and the hint are off the gauges, the header and the buttons" {
  set_time_limit(5m)
  tab = open_page(has_touch: each(false, true))
  dig_until_warned(tab, first_errand)
  ask_for_hint(tab)

  // No gauge reaches more than 4.3 grains below the floor.
  (top, bottom) = (on_screen(vec2(0, space.floor_y)).1, on_screen(vec2(0, space.floor_y + 4.3)).1)
  notes = tab.bounding_boxes(css("footer [role=status], .hint-note"))
  others = tab.bounding_boxes(css("h1, header dl > div, .tools"))
  expect notes.size == 2 and not notes[0].overlaps(notes[1])
  for box in notes {
    expect box.y + box.height <= top or box.y >= bottom
    expect not others.any(it => it.overlaps(box))
  }
}

test "the reading follows the mouse and the keys, and stays in the window without taking clicks" {
  set_time_limit(5m)
  tab = open_page()
  for (x, y) in [(405.0, 305.0), (405.0, 260.0), (40.0, 400.0), (910.0, 400.0), (900.0, 75.0)] {
    tab.point_at(css("canvas"), x, y)
    expect 16.0 <= callout_gap(tab, x, y, 950.0, 520.0) <= 40.0
  }

  press_all(tab, "shift+down shift+left")
  (x, y) = crosshair_of(tab)
  expect 16.0 <= callout_gap(tab, x, y, 950.0, 520.0) <= 40.0
  point(tab, vec2(10, 20))
  expect tab.count(css("#callout")) == 0
}

test "on a phone, the reading keeps clear of a finger, even at the window's edges" {
  set_time_limit(5m)
  tab = open_phone()
  tab.resize(568, 320)
  wait(200ms)
  tab.tap("Pour")
  tab.finger_down(css("canvas"), 300.0, 200.0)
  for (x, y) in [(300.0, 190.0), (25.0, 240.0), (545.0, 240.0), (500.0, 55.0)] {
    tab.finger_move(css("canvas"), x, y)
    expect 48.0 <= callout_gap(tab, x, y, 568.0, 320.0) <= 64.0
  }
}

test "in any window, either way up, the kN button fits and covers no grain or words" {
  set_time_limit(10m)
  tab = open_phone()
  for bank in banks.all {
    heap = bank.lay_down()
    for (short, long) in [
      (320, 568), (331, 667), (360, 640), (360, 740), (375, 667), (375, 812), (390, 844),
      (430, 932), (520, 950), (768, 1024),
    ] {
      for (width, height) in [(short, long), (long, short)] {
        tab.resize(width, height)
        expect_clear_button(tab, width, height, heap)
      }
    }

    tab.tap("Next bank")
  }
}

test "on the narrowest phone, the kN button keeps still through a switch and a great fall" {
  set_time_limit(10m)
  tab = open_page(has_touch: true)
  press_all(tab, "n n n n 3")
  for y in [38, 40] { drag(tab, vec2(2, F32(y)), vec2(88, F32(y))) }

  tab.resize(320, 568)
  box = tab.bounding_box("kN")
  var most = 0
  for _ in 0..20 {
    wait(100ms)
    most = max(most, books(tab).falling)
    for is_on in [true, false] {
      tab.tap("kN")
      expect is_in_kilonewtons(tab) == is_on and (tab.bounding_box("kN").x - box.x).abs() < 1.0
    }
  }

  expect most >= 100_000 and box.x + box.width <= 320
}
