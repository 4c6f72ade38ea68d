// Playing by the keyboard alone.
import shading { vec2 }
import test_tabs { becomes_true, wait }
import ./doing { drag, open_page, press_all, use }
import ./words { advice, props_in_hand, readings_of, state_of, weight_of }

with test_tabs

test "keys choose a tool, start over and open the help" {
  set_time_limit(5m)
  tab = open_page()
  weight = weight_of(tab)
  use(tab, "Scoop", vec2(60, 25))
  expect weight_of(tab) < weight
  tab.press("r")
  expect weight_of(tab) == weight
  tab.press("2")
  expect tab.attribute("Prop", "aria-pressed") == "true"
  tab.press("?")
  expect tab.is_visible("Reach every fossil, and leave the tunnel standing")
}

test "the keys alone can send her to a fossil, prop the roof when she asks, and reach it" {
  set_time_limit(5m)
  tab = open_page()
  press_all(tab, "shift+right shift+right shift+right right space")
  expect becomes_true(12s, () => advice(tab).starts_with("One more grain"))
  press_all(tab, "shift+left left left 2 enter 1 shift+right right right space")
  expect becomes_true(9s, () => tab.is_visible("1 of 3"))
  expect props_in_hand(tab) == "4" and tab.is_visible("100% standing")
}

test "with every tool, a press, a drag and a look by the keys do just what the mouse's do" {
  set_time_limit(10m)
  (by_mouse, by_keys) = (open_page(), open_page())

  // The keys start at her chest, and move by a grain, or by five with Shift.
  var at = vec2(21.5, 30.442)
  for (tool, keys, way) in [
    ("3", "shift+right shift+right shift+right shift+right up", vec2(20, -1)),
    ("2", "left", vec2(-1, 0)),
    ("4", "shift+left shift+left shift+left shift+left shift+left shift+up", vec2(-25, -5)),
    ("1", "shift+right shift+right shift+down down", vec2(10, 6)),
  ] {
    before = state_of(by_mouse)
    at += way
    by_mouse.press(tool)
    drag(by_mouse, at, at + vec2(1, 0))
    at += vec2(1, 0)

    press_all(by_keys, "{tool} {keys}")
    by_keys.key_down("space")
    by_keys.press("right")
    by_keys.key_up("space")
    wait(3s)
    expect state_of(by_mouse) != before and readings_of(by_keys) == readings_of(by_mouse)
  }
}
