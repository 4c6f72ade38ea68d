// The verdict, and practice.
import shading { vec2 }
import test_tabs { becomes_true, wait }
import ../page/report { full_marks }
import ./doing { open_page, point, use }
import ./words { advice, progress, weight_of }

with test_tabs

test "Practice shows from the first grain that's scooped, until a fresh bank or an Undo" {
  set_time_limit(5m)
  tab = open_page()
  weight = weight_of(tab)
  for tool in ["Scoop", "Pour"] { use(tab, tool, vec2(10, 10)) }
  expect not progress(tab).is_practice
  use(tab, "Scoop", vec2(60, 15))
  expect progress(tab).is_practice

  tab.click("Pour")
  point(tab, vec2(10, 10))
  tab.pointer_down()
  expect becomes_true(5s, () => weight_of(tab) == weight)
  tab.pointer_up()
  expect progress(tab).is_practice

  for fresh in ["Start over", "Next bank"] {
    tab.click(fresh)
    expect not progress(tab).is_practice
    tab.click("Undo")
    expect progress(tab).is_practice
  }
}

test "a scoop that's undone costs no marks, and only Undo to before the verdict takes them away" {
  set_time_limit(10m)
  tab = open_page()
  use(tab, "Scoop", vec2(60, 15))
  tab.click("Undo")
  tab.click("Watch")
  expect becomes_true(90s, () => advice(tab) == full_marks)

  use(tab, "Scoop", vec2(45, 27))
  wait(3s)
  expect advice(tab) == full_marks and not progress(tab).is_practice
  expect progress(tab).tunnel != "100% standing"

  tab.click("Undo")
  expect advice(tab) == full_marks
  tab.click("Undo")
  expect advice(tab) == "Click a fossil, and the student will dig toward it."
}
