// Zooming, by the wheel and by + and −.
import shading { vec2 }
import test_tabs { BrowserTab, css, wait }
import ./colors { count_around, look, shows_buried_fossil }
import ./doing { on_screen, open_page, point, press_all, use }
import ./words { books, gravel_reading, reading }

with test_tabs

fn reading_at(tab: BrowserTab, x: F64, y: F64) -> List<Text> {
  tab.point_at(css("canvas"), x, y)
  reading(tab)
}

const ironstone_reading = "This packed ironstone bears 2,232 N."

// Whether a key, pressed with the mouse on the bank, brings another pebble under a second pixel.
fn zooms(tab: BrowserTab, key: Str) -> Bool {
  before = reading_at(tab, 725.0, 405.0)
  tab.point_at(css("canvas"), 625.0, 355.0)
  tab.press(key)
  reading_at(tab, 725.0, 405.0) != before
}

test "the wheel zooms in, and the dig outlasts a lost GPU" {
  set_time_limit(5m)
  tab = open_page()
  use(tab, "Scoop", vec2(60, 25))
  before = books(tab)
  point(tab, vec2(68, 31))
  tab.scroll_by(css("canvas"), 0.0, -600.0)
  tab.lose_gpu(missing_for: 1s)
  wait(4s)
  look(tab)
  expect books(tab) == before

  // A test's wheel turns in the middle of the canvas, so the trilobite moves outward.
  expect shows_buried_fossil(tab, vec2(76, 32.8))

  // The pointer hasn't moved, and the dye still starts under it.
  expect count_around(tab, vec2(68, 31.5), it => it.b > 220 and it.b > it.r + 20) > 0
}

test "the keys show where they point, read the grain there, and zoom" {
  set_time_limit(5m)
  tab = open_page()
  expect tab.count(css(".crosshair")) == 0
  press_all(tab, "shift+right shift+right")
  first = reading(tab)
  box = tab.bounding_box(css(".crosshair"))
  expect first.size == 1 and (box.x + box.width / 2.0).round() == on_screen(vec2(31.5, 0)).0

  // Zoomed in, it's the same grain, and the next one is more pixels away.
  for (key, is_zoomed) in [("+", true), ("-", false)] {
    tab.press(key)
    wait(200ms)
    expect reading(tab) == first
    tab.press("right")
    expect (tab.bounding_box(css(".crosshair")).x - box.x > 11.0) == is_zoomed
    tab.press("left")
  }
}

test "+ zooms in on a fresh page, and − zooms out after a click on a button" {
  set_time_limit(5m)
  tab = open_page()
  expect reading_at(tab, 725.0, 405.0) == [ironstone_reading]
  tab.point_at(css("canvas"), 625.0, 355.0)
  press_all(tab, "+ +")
  expect reading_at(tab, 725.0, 405.0) == gravel_reading("6,323")

  tab.click("Prop")
  tab.point_at(css("canvas"), 725.0, 405.0)
  press_all(tab, "- -")
  expect reading(tab) == [ironstone_reading] and tab.is_disabled("Undo")
}

test "wherever the focus is, + and − zoom as the arrows point, unless Ctrl, Alt or ⌘ is held" {
  set_time_limit(10m)
  tab = open_page()
  for button in ["Help", "Dig", "Prop", "Sound", "Start over", "Undo", "kN"] {
    for key in ["+", "-", "right"] {
      // Undo is left disabled, and Help is closed, so each of those loses the focus.
      if button == "Undo" and tab.is_disabled("Undo") { tab.press("r") }
      tab.click(button)
      if button == "Undo" {
        while tab.is_enabled("Undo") { tab.click("Undo") }
      }

      if button == "Help" { tab.click("Close") }
      for held in ["ctrl", "alt", "meta"] { expect not zooms(tab, "{held}+{key}") }
      expect not tab.is_focused(css("canvas"))
      expect zooms(tab, key) == (key != "right") and tab.is_focused(css("canvas"))
    }
  }
}
