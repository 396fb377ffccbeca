// The letters: specks in the dark, and glowing glyphs once a light has found them.
import browser
import vectors { vec2 }
import ../rules/sea { Capital, Letter }
import ../rules/sight { Mark }
import ./camera { Camera, Point }
import ./motion { Motion }
import ./paint { Color, Pen, dashed_ring, disc, glow, ring, write }
import ./scene { Scene }

const letter_radius = 20.0

pub fn draw(pen: Pen, scene: Scene, camera: Camera, motion: Motion) {
  for mark in scene.marks { draw_halo(pen, mark, position(mark, camera, motion), motion) }
  draw_thread(pen, scene.picked, camera)
  for mark in scene.marks {
    at = position(mark, camera, motion)
    match mark.look {
      :speck => draw_speck(pen, mark, at, motion.seconds)
      :red(symbol) | :blue(symbol) if scene.picked.any(it => it.id == mark.id) =>
        draw_picked(pen, symbol, at)
      :red(symbol) | :blue(symbol) => draw_glyph(pen, mark, symbol, at, camera, motion)
      :eaten(hunter) => ring(pen, at, 4.0, 1.2, Color.of_hunter(hunter).at(0.3))
    }

    if scene.exposed.has(mark.id) { draw_exposed_ring(pen, at, camera) }
  }
}

// The dots lie on a dark band, so they look the same in red light as in open water. In a small
// picture they're bolder, and further out to clear its larger glyphs.
fn draw_exposed_ring(pen: Pen, at: Point, camera: Camera) {
  (radius, width) = if camera.is_small() { (23.0, 4.0) } else { (letter_radius, 2.0) }
  ring(pen, at, radius, width + 2.0, Color.ink.at(0.8))
  dashed_ring(pen, at, radius, width, Color.blue.at(1.0))
}

// Each letter bobs a little in the current.
fn position(mark: Mark, camera: Camera, motion: Motion) -> Point {
  phase = F64(mark.id) * 2.4
  bob = vec2((motion.seconds * 0.6 + phase).sin(), (motion.seconds * 0.8 + phase * 1.3).cos())
  camera.place(mark.spot) + bob * 1.6
}

fn draw_speck(pen: Pen, mark: Mark, at: Point, seconds: F64) {
  twinkle = 0.85 + 0.15 * (seconds * 1.3 + F64(mark.id) * 1.7).sin()
  color = if mark.is_rich { Color.gold } else { Color.mist }
  glow(pen, at, if mark.is_rich { 22.0 } else { 15.0 }, color, 0.2 * twinkle)
  disc(pen, at, if mark.is_rich { 3.8 } else { 2.8 }, color.at(0.62 * twinkle))
}

fn draw_halo(pen: Pen, mark: Mark, at: Point, motion: Motion) {
  brightness = motion.brightness_of(mark.id)
  if brightness == 0.0 { return }

  // A letter flares as it's found, and then settles.
  flare = 4.0 * brightness * (1.0 - brightness)
  color = if mark.look is :blue(_) { Color.blue } else { Color.red }
  glow(pen, at, 44.0 + 22.0 * flare, color, 0.42 * brightness + 0.4 * flare)
}

// Only a letter that the squid knows has a rim, so the two lights differ by more than their color.
fn draw_glyph(pen: Pen, mark: Mark, symbol: Capital, at: Point, camera: Camera, motion: Motion) {
  brightness = motion.brightness_of(mark.id)
  is_blue = mark.look is :blue(_)
  disc(pen, at, letter_radius, Color.ink.at(0.45 * brightness))
  if is_blue {
    ring(pen, at, letter_radius, 1.4, Color.blue.at(0.85 * brightness))
  }

  color = if mark.is_rich { Color.gold } else if is_blue { Color.ice } else { Color.rose }
  size = if camera.is_small() { 33.0 } else { 27.0 }
  write(pen, "{Char(symbol)}", at, size, color.at(brightness))
  if mark.is_rich {
    for offset in [-6.0, 0.0, 6.0] {
      disc(pen, at + vec2(offset, size * 0.54), 1.7, Color.gold.at(brightness))
    }
  }
}

fn draw_thread(pen: Pen, picked: [Letter], camera: Camera) {
  pen.begin_path()
  for letter in picked {
    at = camera.place(letter.spot)
    pen.line_to(at.x, at.y)
  }

  pen.stroke_style = Color.rose.at(0.6)
  pen.line_width = 2.5
  pen.stroke()
}

fn draw_picked(pen: Pen, symbol: Capital, at: Point) {
  disc(pen, at, letter_radius, "#fff1ec")
  write(pen, "{Char(symbol)}", at, 29.0, Color.ink.at(1.0))
}
