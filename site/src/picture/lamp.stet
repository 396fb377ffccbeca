// The pool of red light, and the circle that the fish can reach from it.
import browser
import vectors { vec2 }
import ../rules/dive { beam_radius, fish_reach }
import ./camera { Point }
import ./motion { Motion }
import ./paint { Color, Pen, dashed_ring, glow, ring }
import ./scene { Scene }

pub fn draw(pen: Pen, scene: Scene, motion: Motion) {
  if scene.lamp is none { return }
  glow(pen, motion.lamp, fish_reach * 1.25, :red, if scene.has_charge { 0.3 } else { 0.12 })
  if scene.has_charge {
    draw_beam(pen, motion.fish - vec2(12.0 * motion.facing, -2.0), motion.lamp)
    glow(pen, motion.lamp, beam_radius * 1.2, :red, 0.3)
    ring(pen, motion.lamp, beam_radius, 1.0, Color.red.at(0.3))
  }

  if scene.shows_reach {
    dashed_ring(pen, motion.lamp, fish_reach, 1.6, Color.rose.at(0.5))
  }
}

fn draw_beam(pen: Pen, from: Point, to: Point) {
  spread = (to - from).normalize_or_zero().perpendicular() * F64(beam_radius)
  light = pen.create_linear_gradient(from.x, from.y, to.x, to.y)
  light.add_color_stop(0, Color.red.at(0.5))
  light.add_color_stop(1, Color.red.at(0.0))
  pen.fill_style = light
  pen.begin_path()
  for corner in [from, to + spread, to - spread] { pen.line_to(corner.x, corner.y) }
  pen.fill()
}
