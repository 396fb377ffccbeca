// The dark behind everything, and the marine snow that sinks through it.
import browser
import vectors { vec2 }
import ./camera { Point }
import ./paint { Color, Pen, disc }

const flake_count = 90

pub fn draw(pen: Pen, size: Point, seconds: F64) {
  depth = pen.create_linear_gradient(0, 0, 0, size.y)
  depth.add_color_stop(0, "#07142a")
  depth.add_color_stop(0.55, "#040a18")
  depth.add_color_stop(1, "#02040b")
  pen.fill_style = depth
  pen.fill_rect(0, 0, size.x + 2.0, size.y + 2.0)
  for flake in 0..flake_count { draw_flake(pen, F64(flake), size, seconds) }
}

fn draw_flake(pen: Pen, flake: F64, size: Point, seconds: F64) {
  nearness = scramble(flake + 0.3)
  x = scramble(flake) * size.x + 9.0 * (seconds * 0.3 + flake).sin()
  y = fraction(scramble(flake + 0.6) + seconds * (0.003 + 0.009 * nearness)) * size.y
  disc(pen, vec2(x, y), 0.5 + 0.7 * nearness, Color.mist.at(0.08 + 0.14 * nearness))
}

// A number from 0 to 1 that looks random, and is always the same for the same seed.
fn scramble(seed: F64) -> F64 { fraction((seed * 12.9898).sin() * 43758.5453) }

fn fraction(number: F64) -> F64 { number - number.floor() }
