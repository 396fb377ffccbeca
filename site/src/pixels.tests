// How the page tests find a place of the sea in a canvas, and read the colors there. It shares no
// code with picture/camera.stet, which it checks.
import math { tau }
import test_tabs { BoundingBox, BrowserTab, TestColor, css, wait }

// The pixel that's this far to the right of a place on the screen, and this far down. All four
// numbers are in the sea's units. On an upright screen, the sea lies on its side.
fn pixel_in(box: BoundingBox, x: F64, y: F64, right: F64 = 0.0, down: F64 = 0.0) -> (F64, F64) {
  scale = max(box.width, box.height) / 1080.0
  (left, top) = if box.height > box.width { (y, x) } else { (x, y) }
  ((left + right) * scale, (top + down) * scale)
}

pub fn pixel_of(tab: BrowserTab, x: F64, y: F64) -> (F64, F64) {
  pixel_in(tab.bounding_box(css("#sea")), x, y)
}

// The colors at these offsets from a place, leaving out any that's off the canvas.
fn colors_near(
  tab: BrowserTab,
  canvas: Str,
  x: F64,
  y: F64,
  offsets: [(F64, F64)],
) -> List<TestColor> {
  box = tab.bounding_box(css(canvas))
  offsets
    .map(((right, down)) => pixel_in(box, x, y, right: right, down: down))
    .filter(((left, top)) => 1.0 < left < box.width - 1.0 and 1.0 < top < box.height - 1.0)
    .map(((left, top)) => tab.color_at(css(canvas), left, top))
}

// The colors along a level line, for this far on each side of a place.
pub fn colors_across(
  tab: BrowserTab,
  canvas: Str,
  x: F64,
  y: F64,
  reach: Size,
  stride: Int = 1,
) -> List<TestColor> {
  line = List.filled_by(2 * reach / stride + 1, step => (F64(stride * step - reach), 0.0))
  colors_near(tab, canvas, x, y, line)
}

// This many offsets, evenly spaced around a circle.
fn circle(radius: Int, count: Size) -> List<(F64, F64)> {
  List.filled_by(count, step => {
    angle = tau * F64(step) / F64(count)
    (F64(radius) * angle.cos(), F64(radius) * angle.sin())
  })
}

pub type Light = dark | red | blue

// The light around a letter, read from just above its glyph.
pub fn light_at(tab: BrowserTab, canvas: Str, x: F64, y: F64) -> Light {
  color = colors_near(tab, canvas, x, y, [(0.0, -25.0)])[0]
  if color.r > color.b + 5 { :red } else if color.b > 44 { :blue } else { :dark }
}

// How much of the rim of a search is plainly blue, in percent. A solid ring has gaps only at known
// letters, and a dotted one is mostly gaps. The usual radius is the glass squid's.
pub fn ring_share(tab: BrowserTab, x: Int, y: Int, canvas: Str = "#sea", radius: Int = 155) -> Int {
  colors = colors_near(tab, canvas, F64(x), F64(y), circle(radius, 24))
  100 * colors.count(it => it.b > 190 and it.b > it.r + 70) / colors.size
}

// Which of the four corner posts have a solid circle around them.
pub fn circles(tab: BrowserTab, radius: Int = 155) -> List<(Int, Int)> {
  wait(1500ms)
  corners = [(140, 150), (940, 150), (140, 550), (940, 550)]
  corners.filter(((x, y)) => ring_share(tab, x, y, radius: radius) > 70)
}

// The squid's two pale eyes are on opposite sides of its place.
pub fn has_squid_at(tab: BrowserTab, x: Int, y: Int, canvas: Str = "#sea") -> Bool {
  colors = colors_near(tab, canvas, F64(x), F64(y), circle(7, 12))
  pale = colors.map(it => it.r > 100 and it.b > 150)
  [0, 1, 2, 3, 4, 5].any(at => pale[at] and pale[at + 6])
}
