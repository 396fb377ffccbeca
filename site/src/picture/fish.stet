// The dragonfish. It's drawn facing right, with its snout at the origin, and then put in place.
import browser
import vectors { vec2 }
import ./camera { Point }
import ./paint { Color, Pen, disc, glow }

const length = 190.0
const rib_count = 24
const skin = "#1a121c"

// `facing` runs from 1, for right, to -1, for left, and the fish is edge on as it passes 0.
pub fn draw(pen: Pen, snout: Point, facing: F64, seconds: F64) {
  pen.save()
  pen.translate(snout.x, snout.y)
  pen.scale(facing, 1)
  pen.stroke_style = "rgb(200 84 84 / 0.55)"
  pen.fill_style = skin
  pen.line_width = 1.2
  pen.line_join = :round
  draw_fins(pen, seconds)
  draw_body(pen, seconds)
  draw_jaw(pen, seconds)
  draw_barbel(pen, seconds)
  draw_lights(pen, seconds)
  pen.restore()
}

// `along` runs from 0 at the snout to 1 at the tail, where the swimming wave is widest.
fn spine(along: F64, seconds: F64) -> Point {
  vec2(-length * along, 11.0 * along * (along * 6.0 - seconds * 3.0).sin())
}

fn girth(along: F64) -> F64 {
  2.0 + 15.0 * min(along / 0.14, 1.0).sqrt() * (1.0 - along).pow(0.7)
}

fn draw_body(pen: Pen, seconds: F64) {
  pen.begin_path()
  for step in -rib_count..=rib_count {
    along = F64(step.abs()) / rib_count
    at = spine(along, seconds)
    pen.line_to(at.x, at.y + girth(along) * (if step < 0 { -1.0 } else { 0.8 }))
  }

  fill_outline(pen)
}

fn draw_fins(pen: Pen, seconds: F64) {
  (root, tail) = (spine(0.78, seconds), spine(0.98, seconds))
  for side in [-1.0, 1.0] {
    polygon(pen, [root + vec2(14.0, 0.0), root + vec2(-10.0, side * 22.0), root + vec2(-22.0, 0.0)])
    polygon(pen, [tail + vec2(4.0, 0.0), tail + vec2(-24.0, side * 17.0), tail + vec2(-13.0, 0.0)])
  }
}

fn draw_jaw(pen: Pen, seconds: F64) {
  gape = 22.0 + 2.5 * (seconds * 1.7).sin()
  polygon(pen, [vec2(-40.0, 8.0), vec2(5.0, gape), vec2(-2.0, gape + 5.0), vec2(-38.0, 17.0)])
  pen.stroke_style = Color.rose.at(0.85)
  pen.begin_path()
  for tooth in 0..4 {
    x = 3.0 - 7.0 * F64(tooth)
    gum = gape - (gape - 8.0) * (5.0 - x) / 45.0
    pen.move_to(x, gum)
    pen.line_to(x + 1.0, gum - 10.0 + 2.0 * F64(tooth))
  }

  pen.stroke()
}

fn draw_barbel(pen: Pen, seconds: F64) {
  tip = vec2(-44.0 + 7.0 * (seconds * 1.4).sin(), 62.0)
  pen.stroke_style = Color.rose.at(0.3)
  pen.begin_path()
  pen.move_to(-14, 23)
  pen.quadratic_curve_to(-12, 54, tip.x, tip.y)
  pen.stroke()
  glow(pen, tip, 10.0, :red, 0.7)
  disc(pen, tip, 2.0, Color.rose.at(0.9))
}

fn draw_lights(pen: Pen, seconds: F64) {
  for light in 0..13 {
    along = 0.26 + 0.05 * F64(light)
    pulse = 0.55 + 0.35 * (seconds * 2.0 - F64(light) * 0.6).sin()
    disc(pen, spine(along, seconds) + vec2(0.0, girth(along) * 0.4), 1.4, Color.red.at(pulse))
  }

  disc(pen, vec2(-16.0, -6.0), 3.8, Color.rose.at(0.9))
  disc(pen, vec2(-15.4, -6.0), 2.4, skin)

  // The lamp itself is just under the eye.
  glow(pen, vec2(-12.0, 2.0), 26.0, :red, 0.9)
  disc(pen, vec2(-12.0, 2.0), 3.0, "#ff8a7a")
}

fn polygon(pen: Pen, corners: [Point]) {
  pen.begin_path()
  for corner in corners { pen.line_to(corner.x, corner.y) }
  fill_outline(pen)
}

fn fill_outline(pen: Pen) {
  pen.close_path()
  pen.fill()
  pen.stroke()
}
