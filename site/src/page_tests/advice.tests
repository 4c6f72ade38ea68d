// The advice, as the page shows it. page/report.tests has more on its words.
import shading { vec2 }
import test_tabs { becomes_true, wait }
import ../game/banks
import ../game/playing { first_errand, pixel }
import ../page/report { warning, warning_without_hint }
import ./doing { dig_until_warned, open_page, start_cave_in, use }
import ./words { advice, weight_at_first_warning, weight_of }

with test_tabs

test "the page goes on saying why she has stopped, until she's sent again" {
  set_time_limit(5m)
  tab = open_page()
  use(tab, "Dig", banks.all[0].fossils[0].at)
  wait(12s)
  start_cave_in(tab)
  wait(1s)
  expect advice(tab) == "She stopped for fear of the roof. Send her again."
  use(tab, "Dig", pixel(240, 310))
  expect advice(tab) == banks.all[0].advice
}

test "once she has walked off from a warning, the advice asks for a prop and not for a hint" {
  set_time_limit(5m)
  tab = open_page()
  dig_until_warned(tab, first_errand)
  expect advice(tab) == warning

  use(tab, "Dig", vec2(30, 30))
  wait(3s)
  expect tab.is_disabled("Hint")
  expect advice(tab) == warning_without_hint
  use(tab, "Prop", vec2(35, 29.4))
  expect advice(tab) == "When the roof glows red, set a prop under it."
}

test "the advice stops mentioning a hint as soon as she's sent away, and Undo brings that back" {
  set_time_limit(5m)
  tab = open_page()
  dig_until_warned(tab, first_errand)
  use(tab, "Dig", vec2(10, 30))
  for _ in 0..15 {
    expect advice(tab) == warning_without_hint
    wait(200ms)
  }

  tab.click("Undo")
  expect advice(tab) == warning
}

test "a prop that's set and taken back ends her warning, and she warns again before she digs on" {
  set_time_limit(5m)
  tab = open_page()
  dig_until_warned(tab, first_errand)
  for _ in 0..2 { use(tab, "Prop", vec2(35, 29.4)) }
  expect advice(tab) == "When the roof glows red, set a prop under it."
  expect tab.is_enabled("Go on") and tab.is_disabled("Hint")
  tab.press("g")
  expect becomes_true(5s, () => tab.is_enabled("Hint"))
    and weight_of(tab) == weight_at_first_warning
}
