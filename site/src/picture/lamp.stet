// The pool of red light, and the circle that the fish can reach from it.
import ../rules/dive { beam_radius, fish_reach }
import ./motion { Motion }
import ./paint { Color, Pen, dashed_ring, glow, ring }
import ./scene { Scene }

pub fn draw(pen: Pen, scene: Scene, motion: Motion) {
  if scene.lamp is none { return }
  glow(pen, motion.lamp, fish_reach * 1.25, :red, if scene.has_charge { 0.3 } else { 0.12 })
  if scene.has_charge {
    glow(pen, motion.lamp, beam_radius * 1.2, :red, 0.3)
    ring(pen, motion.lamp, beam_radius, 1.0, Color.red.at(0.3))
  }

  if scene.shows_reach {
    dashed_ring(pen, motion.lamp, fish_reach, 1.6, Color.rose.at(0.5))
  }
}
