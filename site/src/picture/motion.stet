// What a picture remembers from frame to frame, so that it can ease from one scene to the next.
import vectors { vec2 }
import ./camera { Camera, Point }
import ./scene { Scene }

pub data Motion {
  // This stands still for someone who has asked for less motion.
  seconds: F64 = 0.0,
  lamp: Point = vec2(0.0, 0.0),
  // How far each letter has brightened, from 0 to 1, by its id.
  brightness: Map<Int, F64> = Map(),
  has_begun: Bool = false,
}

pub fn Motion.advance(edit self, scene: Scene, camera: Camera, elapsed: F64, is_calm: Bool) {
  if not is_calm { @seconds += elapsed }

  // A step that's endlessly long arrives at once.
  step = if is_calm or not @has_begun { 1000.0 } else { elapsed }
  @has_begun = true
  if scene.lamp is some(lamp) { @lamp = @lamp.mix(camera.place(lamp), share(step, 18.0)) }
  @brighten(scene, step)
}

fn Motion.brighten(edit self, scene: Scene, step: F64) {
  lit = scene.marks.filter(mark => mark.look is :red(_) | :blue(_))
  @brightness = Map.of(lit, mark => (mark.id, min(@brightness_of(mark.id) + 3.0 * step, 1.0)))
}

pub fn Motion.brightness_of(self, id: Int) -> F64 { @brightness.get(id) else 0.0 }

// The share of the remaining way to go in this step, which gives the same path at any frame rate.
fn share(step: F64, rate: F64) -> F64 { 1.0 - (-rate * step).exp() }
