// Steps that the page tests share. Their coordinates are the sea's, and not the screen's.
import test_tabs { BrowserTab, css, open_blank_tab, wait }
import ./pixels { pixel_of }

// Frames are slow to draw without a GPU, so the tests ask for few.
pub fn open_page(address: Str) -> BrowserTab {
  tab = open_blank_tab()
  tab.set_frame_rate(2)
  tab.resize(1200, 720)
  tab.visit(address)
  tab
}

pub fn open_dive() -> BrowserTab {
  tab = open_page("/?sea=1")
  tab.click("Dive")
  tab
}

pub fn point_at(tab: BrowserTab, x: F64, y: F64) {
  (across, down) = pixel_of(tab, x, y)
  tab.point_at(css("#sea"), across, down)
}

pub fn press_at(tab: BrowserTab, x: F64, y: F64) {
  point_at(tab, x, y)
  tab.pointer_down()
  tab.pointer_up()
}

pub fn press_keys(tab: BrowserTab, keys: Str) {
  for key in keys.words() { tab.press(key) }
}

// A new dive against the glass squid, after one press on the water.
pub fn open_pressed(sea: Int, x: F64, y: F64) -> BrowserTab {
  tab = open_page("/?sea={sea}")
  tab.click("Dive")
  press_at(tab, x, y)
  tab
}

// In sea 1, sweeps here light D, E, E, M, N and T in the middle shoal, and spend the whole lamp.
pub const shoal_places: List<(F64, F64)> = [(530.0, 200.0), (570.0, 240.0)]

pub const meted_places: List<(F64, F64)> = [
  (474.0, 175.0), (512.0, 221.0), (557.0, 266.0), (556.0, 197.0), (604.0, 287.0),
]

pub fn light_shoal(tab: BrowserTab) {
  for (x, y) in shoal_places { press_at(tab, x, y) }
}

pub fn spell_meted(tab: BrowserTab) {
  for (x, y) in meted_places { press_at(tab, x, y) }
}

// A whole first turn in sea 1. The squid will answer with LOPING.
pub fn eat_meted(tab: BrowserTab) {
  light_shoal(tab)
  spell_meted(tab)
  tab.click("Eat for 17")
}

pub fn rack(tab: BrowserTab) -> Text { tab.texts(css(".rack button")).join("") }

pub fn spelled(tab: BrowserTab) -> Text { tab.texts(css(".slots span")).join("") }

pub fn scores(tab: BrowserTab) -> List<Text> { tab.texts(css(".score b")) }

pub fn prompt(tab: BrowserTab) -> Text { tab.texts(css(".prompt")).join("") }

pub fn verdict(tab: BrowserTab) -> Text { tab.texts(css(".verdict")).join("") }

// The first sentence of the verdict on a word that's ready.
pub fn flash_shows(count: Str) -> Text { "The flash will show the squid {count}." }

pub fn stay_dark(tab: BrowserTab, turns: Int) {
  for _ in 0..turns {
    tab.click("Stay dark")
    wait(2500ms)
    if prompt(tab).starts_with("The squid searched") { wait(1500ms) }
  }
}

pub fn open_phone(address: Str, width: Int, height: Int) -> BrowserTab {
  tab = open_blank_tab()
  tab.add_touch_screen()
  tab.set_frame_rate(2)
  tab.resize(width, height)
  tab.visit(address)
  tab
}

pub fn touch(tab: BrowserTab, places: [(F64, F64)]) {
  for (x, y) in places {
    (across, down) = pixel_of(tab, x, y)
    tab.finger_down(css("#sea"), across, down)
    tab.finger_up()
  }
}
