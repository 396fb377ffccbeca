// The squid. It's drawn with its head at the origin and its mantle to the right, and then turned.
import browser
import math { tau }
import vectors { vec2 }
import ../rules/squid { Rival }
import ./camera { Point }
import ./paint { Color, Pen, disc, glow }

const arm_count = 8
const skin = "rgb(22 44 92 / 0.72)"

pub table size_of(rival: Rival) -> F64 {
  :bobtail => 0.7
  :glass   => 0.95
  :giant   => 1.35
}

pub fn draw(pen: Pen, head: Point, heading: F64, size: F64, seconds: F64) {
  glow(pen, head, 110.0 * size, :blue, 0.1)
  pen.save()
  pen.translate(head.x, head.y)
  pen.rotate(heading)
  pen.scale(size, size)
  pen.line_cap = :round
  for arm in 0..arm_count {
    draw_arm(pen, F64(arm) / (arm_count - 1) * 2.0 - 1.0, 62.0, seconds)
  }

  for side in [-0.3, 0.3] { draw_arm(pen, side, 112.0, seconds + 2.0) }
  draw_mantle(pen, 1.0 + 0.06 * (seconds * 2.2).sin())
  draw_markings(pen, seconds)
  pen.restore()
}

// `side` runs from -1 to 1 across the crown of arms.
fn draw_arm(pen: Pen, side: F64, length: F64, seconds: F64) {
  sway = (seconds * 1.6 + side * 5.0).sin()
  tip = vec2(-length, side * 32.0 + 9.0 * sway)
  pen.stroke_style = "rgb(84 140 220 / 0.42)"
  pen.line_width = if length > 100.0 { 1.4 } else { 3.0 }
  pen.begin_path()
  pen.move_to(-8, side * 8.0)
  pen.bezier_curve_to(
    -length * 0.4,
    side * 24.0,
    -length * 0.6,
    side * 14.0 - 12.0 * sway,
    tip.x,
    tip.y,
  )
  pen.stroke()
  if length > 100.0 { disc(pen, tip, 3.2, Color.blue.at(0.6)) }
}

fn draw_mantle(pen: Pen, breath: F64) {
  pen.fill_style = skin
  pen.stroke_style = Color.blue.at(0.5)
  pen.line_width = 1.2
  pen.begin_path()
  pen.ellipse(0, 0, 14, 13, 0, 0, tau)
  for side in [-breath, breath] {
    pen.move_to(11, 0)
    pen.line_to(9, side * 16.0)
    pen.quadratic_curve_to(40, side * 22.0, 66, side * 11.0)
    pen.quadratic_curve_to(70, side * 30.0, 82, side * 24.0)
    pen.quadratic_curve_to(94, side * 12.0, 106, 0)
  }

  pen.fill()
  pen.stroke()
}

fn draw_markings(pen: Pen, seconds: F64) {
  for spot in 0..12 {
    at = vec2(20.0 + 5.5 * F64(spot), (11.0 - 0.7 * F64(spot)) * (F64(spot) * 2.3).sin())
    disc(pen, at, 1.4, Color.ice.at(0.4 + 0.3 * (seconds * 2.4 + F64(spot)).sin()))
  }

  for side in [-1.0, 1.0] {
    disc(pen, vec2(0.0, side * 11.0), 5.2, Color.ice.at(0.8))
    disc(pen, vec2(-0.8, side * 11.6), 3.2, Color.ink.at(1.0))
  }
}
