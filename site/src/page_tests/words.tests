// Ways for a test to read what the page says, and what it says of The Gravel Pit.
import test_tabs { BrowserTab, css }

pub const fresh_weight = 261_550

pub const weight_at_first_warning = 255_650

pub const first_forecast = "A prop here would bear 6,788 N. She'd dig 15 more grains and get there."

// ## The ledger

pub data Books { floor: Int, walls: Int, falling: Int, weight: Int }

pub fn adds_up(shown: Books) -> Bool { shown.floor + shown.walls + shown.falling == shown.weight }

// The ledger's figures as whole numbers, once their separator and their unit are left out.
pub fn read_books(tab: BrowserTab, separator: Str, unit: Str) -> Books {
  figures = tab.texts(css(".ledger dd"))
    .filter_map(it => it.replace(separator, "").replace(unit, "").to_int())
  [floor, walls, falling, weight] =
    figures else panic("the ledger doesn't have four figures in that unit")
  Books { floor, walls, falling, weight }
}

pub fn books(tab: BrowserTab) -> Books { read_books(tab, ",", " N") }

pub fn weight_of(tab: BrowserTab) -> Int { books(tab).weight }

pub fn is_in_kilonewtons(tab: BrowserTab) -> Bool { tab.attribute("kN", "aria-pressed") == "true" }

// ## The dig

pub data Figures { bank: Text, fossils: Text, tunnel: Text, is_practice: Bool = false }

pub fn progress(tab: BrowserTab) -> Figures {
  match tab.texts(css(".progress dd")) {
    [bank, fossils, tunnel] => Figures { bank, fossils, tunnel }
    [bank, fossils, tunnel, "Practice"] => Figures { bank, fossils, tunnel, is_practice: true }
    else => panic("the page has other figures than these")
  }
}

pub fn props_in_hand(tab: BrowserTab) -> Text { tab.texts(css(".count")).join(" ") }

pub fn is_watching(tab: BrowserTab) -> Bool {
  pressed = tab.attribute("Watch", "aria-pressed")
  expect pressed == "true" or pressed == "false"
  pressed == "true"
}

pub fn advice(tab: BrowserTab) -> Text { tab.texts(css("footer [role=status]"))[0] }

pub fn hint_note(tab: BrowserTab) -> Text { tab.texts(css(".hint-note")).join("") }

// Which bank it is, what it weighs, and how many props are in hand.
pub fn state_of(tab: BrowserTab) -> (Text, Int, Text) {
  (progress(tab).bank, weight_of(tab), props_in_hand(tab))
}

// ## At the pointer

pub fn callout(tab: BrowserTab) -> List<Text> { tab.texts(css("#callout p")) }

// It's empty if there's no reading.
pub fn reading(tab: BrowserTab) -> List<Text> { tab.texts(css(".reading")) }

pub fn gravel_reading(load: Str) -> List<Text> { ["This packed gravel bears {load} N."] }

// All that the page says about the dig and the grain under the pointer.
pub fn readings_of(tab: BrowserTab) -> List<Text> { tab.texts(css("header dd, .reading, .count")) }

pub fn crosshair_of(tab: BrowserTab) -> (F64, F64) {
  box = tab.bounding_box(css(".crosshair"))
  (box.x + box.width / 2.0, box.y + box.height / 2.0)
}
