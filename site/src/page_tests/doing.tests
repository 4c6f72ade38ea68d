// Ways for a test to open the page and use it, as a person would.
import shading { Vec2, vec2 }
import test_tabs { BrowserTab, becomes_true, css, open_blank_tab, wait }
import ./words { advice, hint_note }

// ## Opening the page

pub fn load_page(has_touch: Bool, width: Int = 950, height: Int = 520) -> BrowserTab {
  tab = open_blank_tab()
  tab.add_gpu()
  if has_touch { tab.add_touch_screen() }
  tab.resize(width, height)
  tab.set_frame_rate(10)
  tab.visit("/")
  tab.set_gpu_drawing(false)
  tab
}

// In a window of this size, a grain is ten pixels wide.
pub fn open_page(has_touch: Bool = false) -> BrowserTab {
  tab = load_page(has_touch)
  wait(1s)
  tab
}

pub fn open_phone() -> BrowserTab {
  tab = load_page(true, width: 390, height: 800)
  wait(300ms)
  tab
}

// ## The mouse

pub fn on_screen(point: Vec2) -> (F64, F64) {
  (F64(point.x) * 10.0 + 25.0, F64(point.y) * 10.0 + 4.7)
}

pub fn point(tab: BrowserTab, at: Vec2) {
  (x, y) = on_screen(at)
  tab.point_at(css("canvas"), x, y)
}

pub fn click_here(tab: BrowserTab) {
  tab.pointer_down()
  tab.pointer_up()
}

pub fn use(tab: BrowserTab, tool: Str, at: Vec2) {
  tab.click(tool)
  point(tab, at)
  click_here(tab)
}

pub fn right_click(tab: BrowserTab, at: Vec2) {
  point(tab, at)
  tab.right_click(css("canvas"))
}

pub fn drag(tab: BrowserTab, from: Vec2, to: Vec2) {
  point(tab, from)
  tab.pointer_down()
  point(tab, to)
  tab.pointer_up()
}

// ## The keys

pub fn press_all(tab: BrowserTab, keys: Str) {
  for key in keys.split(' ') { tab.press(key) }
}

pub fn hold(tab: BrowserTab, key: Str, repeats: Int) {
  tab.key_down(key)
  for _ in 0..repeats { tab.key_repeat(key) }
  tab.key_up(key)
}

// ## Fingers

// Lands one finger on a pixel, and then a second beside it.
pub fn land_fingers(tab: BrowserTab, x: F64, y: F64, in_between: fn()) {
  tab.finger_down(css("canvas"), x, y)
  in_between()
  tab.finger_down(css("canvas"), x + 50.0, y, finger: 2)
}

pub fn lift_fingers(tab: BrowserTab) {
  tab.finger_up(finger: 2)
  tab.finger_up()
}

pub fn pinch(tab: BrowserTab, x: F64, y: F64, gap: Duration) {
  land_fingers(tab, x, y, () => wait(gap))
  lift_fingers(tab)
}

// ## Digging

// Scoops a gallery that's too wide for its roof.
pub fn start_cave_in(tab: BrowserTab) {
  for x in 50..=66 by 2 { use(tab, "Scoop", vec2(F32(x), 30.3)) }
}

// Clicks a point with Dig, and waits for her to stop short.
pub fn dig_until_warned(tab: BrowserTab, at: Vec2) {
  use(tab, "Dig", at)
  expect becomes_true(20s, () => tab.is_enabled("Go on"))
  expect advice(tab).contains("One more grain")
}

pub fn ask_for_hint(tab: BrowserTab) {
  tab.press("h")
  wait(100ms)
  expect tab.is_enabled("Set it") and hint_note(tab).starts_with("A prop here")
}

// Presses G, and waits until she has this many fossils and has finished digging.
pub fn go_on_to(tab: BrowserTab, fossils: Int) {
  tab.press("g")
  expect becomes_true(20s, () => tab.is_visible("{fossils} of 3"))
  wait(3s)
}

// Points somewhere, and gives her time for the sums.
pub fn forecast_at(tab: BrowserTab, x: F32, y: F32) -> List<Text> {
  point(tab, vec2(x, y))
  wait(200ms)
  tab.texts(css(".forecast"))
}
