// A pinch changes only the view.
import random
import shading { vec2 }
import test_tabs { BrowserTab, css, wait }
import ../game/playing { first_errand }
import ./doing {
  click_here, dig_until_warned, land_fingers, lift_fingers, load_page, open_page, open_phone, pinch,
  use,
}
import ./words { first_forecast, fresh_weight, hint_note, is_watching, state_of, weight_of }

with test_tabs

fn controls_of(tab: BrowserTab) -> (List<Text>, Bool) {
  (tab.texts(css("[aria-pressed=true]")), tab.is_enabled("Undo"))
}

// Two pages that are the same age, so that she does the same on both.
fn open_twins() -> (BrowserTab, BrowserTab) {
  twins = (load_page(true), load_page(true))
  wait(1s)
  twins
}

// All that the page says about the dig, and which of its buttons are on and offered.
fn all_but_the_view(tab: BrowserTab) -> List<Text> {
  tab.texts(css("header dd, [role=status], .count, [aria-pressed=true], .tools :enabled"))
}

test "on a phone a tap scoops, and a pinch doesn't" {
  set_time_limit(5m)
  tab = open_phone()
  weight = weight_of(tab)
  tab.tap("Scoop")
  land_fingers(tab, 300.0, 450.0, () => { expect weight_of(tab) < weight })

  expect weight_of(tab) == weight
}

test "a late pinch doesn't take back what the first finger has been doing" {
  set_time_limit(5m)
  tab = open_phone()
  untouched = state_of(tab)
  var dug = untouched
  land_fingers(tab, 300.0, 450.0, () => {
    wait(3s)
    dug = state_of(tab)
    expect dug != untouched
  })

  expect state_of(tab) == dug
}

test "a pinch doesn't stop her digging by herself" {
  set_time_limit(5m)
  tab = open_phone()
  tab.tap("Watch")
  pinch(tab, 300.0, 450.0, 0s)
  expect is_watching(tab)
}

test "with any tool or Watch, a pinch changes nothing but the view, and a late one keeps the press" {
  set_time_limit(10m)
  tab = open_phone()
  for is_late in [false, true] {
    for chosen in ["Dig", "Prop", "Scoop", "Pour", "Watch"] {
      tab.tap(chosen)
      var before = (state_of(tab), controls_of(tab))
      land_fingers(tab, 300.0, 450.0, () => {
        wait(if is_late { 1s } else { 100ms })
        if is_late { before = (state_of(tab), controls_of(tab)) }
      })

      lift_fingers(tab)
      expect (state_of(tab), controls_of(tab)) == before
    }
  }
}

test "a pinch at a warning leaves the chalk, her errand and Undo, though she warns again meanwhile" {
  set_time_limit(10m)
  tab = open_page(has_touch: true)
  dig_until_warned(tab, first_errand)
  tab.tap("Hint")
  wait(100ms)
  pinch(tab, 550.0, 270.0, 250ms)
  wait(1s)
  expect tab.is_visible("Set it") and hint_note(tab) == first_forecast
  tab.tap("Undo")
  expect weight_of(tab) == fresh_weight and tab.is_disabled("Undo")
}

test "left alone, she starts, digs and goes on to the next bank just the same, pinched or not" {
  set_time_limit(20m)
  (plain, pinched) = open_twins()
  var chance = random.new(3)
  for _ in 0..60 {
    wait(1.3s)
    gap = Duration.from_ms([0, 120, 299][chance.below(3)])
    pinch(pinched, F64(300 + chance.below(400)), F64(200 + chance.below(180)), gap)
    expect all_but_the_view(pinched) == all_but_the_view(plain)
    if plain.is_visible("Ironstone Ledge") { break }
  }

  expect pinched.is_visible("Ironstone Ledge")
}

test "with any tool, pinches on her way to a warning change nothing, nor does one cost a step of Undo" {
  set_time_limit(20m)
  (plain, pinched) = open_twins()
  for tab in [plain, pinched] {
    // With these, Undo has all the 40 steps that it can hold.
    use(tab, "Scoop", vec2(80, 25))
    use(tab, "Dig", first_errand)
    for _ in 0..38 { click_here(tab) }
  }

  for round in 0..32 {
    for tab in [plain, pinched] { tab.press("{round % 4 + 1}") }
    pinch(pinched, 550.0, if round % 4 == 3 { 40.0 } else { 270.0 }, 290ms)
    expect all_but_the_view(pinched) == all_but_the_view(plain)
  }

  expect pinched.is_enabled("Hint")
  for _ in 0..40 { pinched.press("ctrl+z") }
  expect weight_of(pinched) == fresh_weight and pinched.is_disabled("Undo")
}

test "a press that's held through her start, or joined after 0.3 seconds, takes over as one step" {
  set_time_limit(5m)
  tab = open_page(has_touch: true)
  wait(10.8s)
  land_fingers(tab, 400.0, 300.0, () => {
    wait(each(300ms, 3s))
    expect tab.is_enabled("Undo") and not is_watching(tab)
  })

  lift_fingers(tab)
  wait(1s)
  expect weight_of(tab) < fresh_weight and not is_watching(tab)
  tab.tap("Undo")
  expect weight_of(tab) == fresh_weight and tab.is_disabled("Undo")
}
