// The forecast beside the pointer.
import shading { vec2 }
import test_tabs { becomes_true, css, wait }
import ../game/playing { first_errand }
import ./doing { click_here, dig_until_warned, forecast_at, go_on_to, on_screen, open_page, point }
import ./words {
  advice, books, callout, first_forecast, props_in_hand, weight_at_first_warning, weight_of,
}

with test_tabs

test "a forecast comes true a minute later, and so does one for taking the prop back" {
  set_time_limit(10m)
  tab = open_page()
  dig_until_warned(tab, first_errand)
  expect forecast_at(tab, 35, 29.4).is_empty()
  tab.click("Prop")
  expect forecast_at(tab, 35, 29.4) == [first_forecast]
    and weight_of(tab) == weight_at_first_warning
  click_here(tab)
  prop_reading = "This prop bears 6,788 N, and its limit is 75,000 N."
  expect callout(tab) == [prop_reading]

  tab.set_frame_rate(1)
  wait(1m)
  tab.set_frame_rate(10)
  go_on_to(tab, 1)
  expect weight_of(tab) == 254_150 and tab.is_disabled("Go on")

  expect forecast_at(tab, 30, 29.4) == ["A prop here would bear 3,636 N."]
  expect forecast_at(tab, 35, 29.4) == ["Without it, 13% of the tunnel would be left standing."]
  expect callout(tab).size == 2 and callout(tab)[0].starts_with("This prop bears")
  click_here(tab)
  expect forecast_at(tab, 28, 30).is_empty()
  expect becomes_true(20s, () => books(tab).falling == 0 and tab.is_visible("13% standing"))
}

test "no outdated forecast shows, after a move of the pointer, a prop, an Undo or a send" {
  set_time_limit(10m)
  tab = open_page()
  dig_until_warned(tab, first_errand)
  tab.click("Prop")
  expect forecast_at(tab, 35, 29.4) == [first_forecast]
  point(tab, vec2(30, 29.4))
  expect tab.count(css(".forecast")) == 0

  // Undo and another prop lead to a dig with the same revision, and a different answer.
  click_here(tab)
  with_one = forecast_at(tab, 35, 29.4)
  tab.press("ctrl+z")
  expect with_one.size == 1 and with_one != [first_forecast] and tab.count(css(".forecast")) == 0
  point(tab, vec2(33, 29.4))
  click_here(tab)
  point(tab, vec2(35, 29.4))
  expect tab.count(css(".forecast")) == 0
  wait(200ms)
  expect tab.count(css(".forecast")) == 1 and tab.texts(css(".forecast")) != with_one

  tab.press("g")
  expect forecast_at(tab, 35, 29.4).is_empty()
}

test "the keys and a sliding finger get the forecast for the very prop that they then set" {
  set_time_limit(10m)
  tab = open_page(has_touch: true)
  dig_until_warned(tab, first_errand)
  tab.click("Prop")
  (x, y) = on_screen(vec2(35, 29.4))
  tab.finger_down(css("canvas"), x - 60.0, y)
  tab.finger_move(css("canvas"), x, y)
  wait(200ms)
  expect callout(tab) == [first_forecast]
  tab.finger_up()
  expect props_in_hand(tab) == "4" and not advice(tab).starts_with("One more grain")
  tab.press("ctrl+z")

  // These points are midway between two places, so the least rounding could choose the other.
  point(tab, vec2(35.5, 29.4))
  for _ in 0..8 {
    tab.press("left")
    wait(200ms)
    foretold = tab.texts(css(".forecast"))[0]
    tab.press("space")
    load = callout(tab)[0].split(' ').list()[3]
    expect foretold.starts_with("A prop here would bear {load} N")
    tab.press("ctrl+z")
  }
}
