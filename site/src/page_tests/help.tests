// What Help and the tooltips say.
import test_tabs { css, open_tab }

with test_tabs

test "the hints for Scoop and Pour, and Help, say what they cost" {
  set_time_limit(5m)
  tab = open_tab("/")
  for tool in ["Scoop", "Pour"] {
    expect tab.attribute(tool, "data-tip") is some(hint) and hint.contains("earns no marks")
  }

  tab.click("Help")
  expect tab.has_text(css("dialog"), "the dig is practice, and earns no marks")
}

test "Help explains her errand, the forecast and the hint, and lists their keys" {
  set_time_limit(5m)
  tab = open_tab("/")
  tab.click("Help")
  for words in ["Her errand is", "point for a forecast", "Hint chalks the best prop, and Set it"] {
    expect tab.has_text(css("dialog"), words)
  }

  expect tab.has_text(css("dl.shortcuts"), "Go on") and tab.has_text(css("dl.shortcuts"), "Hint")
}

test "Help lists the key for kilonewtons" {
  set_time_limit(5m)
  tab = open_tab("/")
  tab.click("Help")
  expect tab.has_text(css("dialog"), "in kilonewtons")
  expect tab.texts(css("dl.shortcuts > div")).has("kN U")
}
