// The ledger, and the switch to kilonewtons.
import shading { vec2 }
import test_tabs { BrowserTab, becomes_true, css, wait }
import ../game/banks
import ../game/playing { first_errand }
import ../page/report { full_marks }
import ./colors { look, shows_student }
import ./doing {
  ask_for_hint, click_here, dig_until_warned, forecast_at, go_on_to, open_page, point, press_all,
  start_cave_in, use,
}
import ./words {
  Books, adds_up, advice, books, callout, first_forecast, hint_note, is_in_kilonewtons, is_watching,
  read_books, readings_of, state_of,
}

with test_tabs

fn ledger(tab: BrowserTab) -> Text { tab.texts(css(".ledger dd")).join(" | ") }

const ledge_in_newtons = "276,314 N | 6,286 N | 0 N | 282,600 N"

const ledge_in_kilonewtons = "276.3 kN | 6.3 kN | 0.0 kN | 282.6 kN"

// The ledger's figures, in tenths of a kilonewton.
fn tenths(tab: BrowserTab) -> Books { read_books(tab, ".", " kN") }

fn figures_of(shown: Books) -> List<Int> { [shown.floor, shown.walls, shown.falling, shown.weight] }

test "the ledger adds up before, during and after a collapse" {
  set_time_limit(5m)
  tab = open_page()
  heap = banks.all[0].lay_down()
  expect books(tab) == Books {
    floor: heap.floor_load(),
    walls: heap.wall_load(),
    falling: 0,
    weight: heap.weight(),
  }

  start_cave_in(tab)
  wait(500ms)
  during = books(tab)
  expect during.falling > 0 and adds_up(during) and during.weight < heap.weight()

  wait(8s)
  after = books(tab)
  expect after.falling == 0 and adds_up(after) and after.weight == during.weight
}

test "in kilonewtons the ledger adds up, at rest and all through a collapse" {
  set_time_limit(5m)
  tab = open_page()
  press_all(tab, "u n n n n")
  expect ledger(tab) == "284.4 kN | 6.6 kN | 0.0 kN | 291.0 kN"

  start_cave_in(tab)
  var has_fallen = false
  for _ in 0..20 {
    wait(100ms)
    shown = tenths(tab)
    tab.press("u")
    expect adds_up(shown)
    for k, exact in figures_of(books(tab)) {
      expect (figures_of(shown)[k] * 100 - exact).abs() < 100
    }

    has_fallen = has_fallen or shown.falling > 0
    tab.press("u")
  }

  expect has_fallen
}

test "U turns kilonewtons on, and the button turns them off without using the tool in hand" {
  set_time_limit(5m)
  tab = open_page()
  tab.click("Next bank")
  expect ledger(tab) == ledge_in_newtons and not is_in_kilonewtons(tab)
  tab.press("u")
  expect ledger(tab) == ledge_in_kilonewtons and is_in_kilonewtons(tab)

  tab.click("kN")
  wait(3s)
  look(tab)
  expect ledger(tab) == ledge_in_newtons and not is_in_kilonewtons(tab)
  expect shows_student(tab, 21.5)
  tab.click("Undo")
  expect tab.is_visible("The Gravel Pit") and tab.is_disabled("Undo")
}

test "kilonewtons last through Next bank, Undo and Start over, but not over a reload" {
  set_time_limit(5m)
  tab = open_page()
  press_all(tab, "n u n n")
  expect ledger(tab) == "268.3 kN | 6.4 kN | 0.0 kN | 274.7 kN"
  press_all(tab, "ctrl+z ctrl+z")
  expect tab.is_visible("Ironstone Ledge") and ledger(tab) == ledge_in_kilonewtons
  tab.click("Start over")
  expect ledger(tab) == ledge_in_kilonewtons

  tab.reload()
  expect ledger(tab) == "256,075 N | 5,475 N | 0 N | 261,550 N" and not is_in_kilonewtons(tab)
}

test "the forecast and the reading are in kilonewtons, and switch at once under a still pointer" {
  set_time_limit(10m)
  tab = open_page()
  tab.press("u")
  dig_until_warned(tab, first_errand)
  tab.click("Prop")
  expect forecast_at(tab, 35, 29.4)
    == ["A prop here would bear 6.8 kN. She'd dig 15 more grains and get there."]
  tab.press("u")
  expect callout(tab) == [first_forecast]
  tab.press("u")

  click_here(tab)
  go_on_to(tab, 1)
  expect callout(tab) == [
    "This prop bears 9.0 kN, and its limit is 75.0 kN.",
    "Without it, 13% of the tunnel would be left standing.",
  ]

  tab.click("Dig")
  point(tab, vec2(33, 26.8))
  expect callout(tab) == ["This packed gravel bears 3.0 kN, and its limit is 4.5 kN."]
  tab.press("u")
  expect callout(tab) == ["This packed gravel bears 2,993 N, and its limit is 4,500 N."]
}

test "a chalked hint switches to kilonewtons, and stays chalked" {
  set_time_limit(10m)
  tab = open_page()
  tab.click("Next bank")
  use(tab, "Dig", vec2(42.3, 30.4))
  expect becomes_true(20s, () => tab.is_visible("1 of 3"))
  wait(3s)
  dig_until_warned(tab, vec2(60.3, 30.4))
  ask_for_hint(tab)
  tab.press("u")
  expect tab.is_enabled("Set it") and ledger(tab).ends_with("| 271.8 kN")
  expect hint_note(tab) == "A prop here would bear 27.1 kN. She'd dig 90 more grains and get there."
}

test "switching units doesn't take over from Watch" {
  set_time_limit(10m)
  tab = open_page()
  tab.click("Watch")
  wait(10s)
  tab.press("u")
  expect is_in_kilonewtons(tab) and is_watching(tab)
  expect becomes_true(90s, () => advice(tab) == full_marks)
}

test "with every tool, a drag does the same whether or not the units are switched in the middle" {
  set_time_limit(10m)
  (plain, switched) = (open_page(), open_page())
  for (tool, from, to) in [
    ("Scoop", vec2(41, 29.4), vec2(43, 29.4)),
    ("Prop", vec2(41, 29.4), vec2(42, 29.4)),
    ("Pour", vec2(10, 25), vec2(14, 25)),
    ("Dig", vec2(20, 30.4), vec2(27, 30.4)),
  ] {
    before = state_of(plain)
    for tab in [plain, switched] {
      tab.click(tool)
      point(tab, from)
      tab.pointer_down()
    }

    press_all(switched, "u u")
    for tab in [plain, switched] {
      point(tab, to)
      tab.pointer_up()
    }

    wait(3s)
    expect state_of(plain) != before and readings_of(switched) == readings_of(plain)
  }
}
