// Steps that the page tests share. Their coordinates are the sea's, and not the screen's.
import math { tau }
import test_tabs { BrowserTab, TestColor, css, open_blank_tab, wait }

// Frames are slow to draw without a GPU, so the tests ask for few.
pub fn open_page(address: Str) -> BrowserTab {
  tab = open_blank_tab()
  tab.set_frame_rate(2)
  tab.resize(1200, 720)
  tab.visit(address)
  tab
}

pub fn open_dive() -> BrowserTab {
  tab = open_page("/?sea=1")
  tab.click("Dive")
  tab
}

pub fn point_at(tab: BrowserTab, x: F64, y: F64) {
  (across, down) = pixel_of(tab, x, y)
  tab.point_at(css("#sea"), across, down)
}

pub fn press_at(tab: BrowserTab, x: F64, y: F64) {
  point_at(tab, x, y)
  tab.pointer_down()
  tab.pointer_up()
}

pub fn press_keys(tab: BrowserTab, keys: Str) {
  for key in keys.words() { tab.press(key) }
}

// A new dive against the glass squid, after one press on the water.
pub fn open_pressed(sea: Int, x: F64, y: F64) -> BrowserTab {
  tab = open_page("/?sea={sea}")
  tab.click("Dive")
  press_at(tab, x, y)
  tab
}

pub type Light = dark | red | blue

// The light around a letter, read from just beside its glyph.
pub fn light_at(tab: BrowserTab, canvas: Str, x: F64, y: F64) -> Light {
  scale = tab.bounding_box(css(canvas)).width / 1080.0
  color = tab.color_at(css(canvas), x * scale, (y - 25.0) * scale)
  if color.r > color.b + 5 { :red } else if color.b > 44 { :blue } else { :dark }
}

// In sea 1, sweeps here light D, E, E, M, N and T in the middle shoal, and spend the whole lamp.
pub const shoal_places: List<(F64, F64)> = [(530.0, 200.0), (570.0, 240.0)]

pub const meted_places: List<(F64, F64)> = [
  (474.0, 175.0), (512.0, 221.0), (557.0, 266.0), (556.0, 197.0), (604.0, 287.0),
]

pub fn light_shoal(tab: BrowserTab) {
  for (x, y) in shoal_places { press_at(tab, x, y) }
}

pub fn spell_meted(tab: BrowserTab) {
  for (x, y) in meted_places { press_at(tab, x, y) }
}

// A whole first turn in sea 1. The squid will answer with LOPING.
pub fn eat_meted(tab: BrowserTab) {
  light_shoal(tab)
  spell_meted(tab)
  tab.click("Eat for 17")
}

pub fn rack(tab: BrowserTab) -> Text { tab.texts(css(".rack button")).join("") }

pub fn spelled(tab: BrowserTab) -> Text { tab.texts(css(".slots span")).join("") }

pub fn scores(tab: BrowserTab) -> List<Text> { tab.texts(css(".score b")) }

pub fn prompt(tab: BrowserTab) -> Text { tab.texts(css(".prompt")).join("") }

pub fn verdict(tab: BrowserTab) -> Text { tab.texts(css(".verdict")).join("") }

// The first sentence of the verdict on a word that's ready.
pub fn flash_shows(count: Str) -> Text { "The flash will show the squid {count}." }

pub fn stay_dark(tab: BrowserTab, turns: Int) {
  for _ in 0..turns {
    tab.click("Stay dark")
    wait(2500ms)
    if prompt(tab).starts_with("The squid searched") { wait(1500ms) }
  }
}

pub fn open_phone(address: Str, width: Int, height: Int) -> BrowserTab {
  tab = open_blank_tab()
  tab.add_touch_screen()
  tab.set_frame_rate(2)
  tab.resize(width, height)
  tab.visit(address)
  tab
}

// A place's pixel in the canvas. On an upright screen, the sea lies on its side.
pub fn pixel_of(tab: BrowserTab, x: F64, y: F64) -> (F64, F64) {
  box = tab.bounding_box(css("#sea"))
  scale = max(box.width, box.height) / 1080.0
  if box.height > box.width { (y * scale, x * scale) } else { (x * scale, y * scale) }
}

pub fn touch(tab: BrowserTab, places: [(F64, F64)]) {
  for (x, y) in places {
    (across, down) = pixel_of(tab, x, y)
    tab.finger_down(css("#sea"), across, down)
    tab.finger_up()
  }
}

// The colors at this many places on a circle in a picture, whichever way up it is.
fn colors_around(
  tab: BrowserTab,
  canvas: Str,
  x: Int,
  y: Int,
  radius: Int,
  count: Size,
) -> List<TestColor> {
  box = tab.bounding_box(css(canvas))
  scale = max(box.width, box.height) / 1080.0
  (across, down) = if box.height > box.width { (y, x) } else { (x, y) }
  List
    .filled_by(count, step => {
      angle = tau * F64(step) / F64(count)
      (
        scale * (F64(across) + F64(radius) * angle.cos()),
        scale * (F64(down) + F64(radius) * angle.sin()),
      )
    })
    .filter(((left, top)) => 1.0 < left < box.width - 1.0 and 1.0 < top < box.height - 1.0)
    .map(((left, top)) => tab.color_at(css(canvas), left, top))
}

// How much of the rim of a search is plainly blue, in percent. A solid ring has gaps only at known
// letters, and a dotted one is mostly gaps. The usual radius is the glass squid's.
pub fn ring_share(tab: BrowserTab, x: Int, y: Int, canvas: Str = "#sea", radius: Int = 155) -> Int {
  colors = colors_around(tab, canvas, x, y, radius, 24)
  100 * colors.count(it => it.b > 190 and it.b > it.r + 70) / colors.size
}

// Which of the four corner posts have a solid circle around them.
pub fn circles(tab: BrowserTab, radius: Int = 155) -> List<(Int, Int)> {
  wait(1500ms)
  corners = [(140, 150), (940, 150), (140, 550), (940, 550)]
  corners.filter(((x, y)) => ring_share(tab, x, y, radius: radius) > 70)
}

// The squid's two pale eyes are on opposite sides of its place.
pub fn has_squid_at(tab: BrowserTab, x: Int, y: Int, canvas: Str = "#sea") -> Bool {
  pale = colors_around(tab, canvas, x, y, 7, 12).map(it => it.r > 100 and it.b > 150)
  [0, 1, 2, 3, 4, 5].any(at => pale[at] and pale[at + 6])
}
