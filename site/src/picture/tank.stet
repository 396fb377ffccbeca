// A canvas that keeps drawing a scene.
import browser
import ./camera { Camera }
import ./fish
import ./flash
import ./label { Label }
import ./lamp
import ./letters
import ./motion { Motion }
import ./paint { Pen }
import ./scene { Scene }
import ./searchlight
import ./squid
import ./water

pub view Tank(scene: Scene, ...canvas) {
  var is_upright = false
  live latest = scene

  // The search for the label's place can rest while the lamp only moves.
  live marks = scene.marks
  live meal = scene.latest_meal
  live label = if @meal is some(meal) { Label.of(meal, @marks, @is_upright) } else { none }

  fn animate(element: HTMLCanvasElement) {
    pen = element.get_context("2d") else return
    var motion = Motion {}
    var last_frame = await Window.next_frame()
    loop {
      now = await Window.next_frame()
      camera = fit(element, pen)
      @is_upright = camera.is_upright

      // A hidden tab gets no frames, so a long gap counts as a short one.
      elapsed = min(now - last_frame, 250.0) / 1000.0
      motion.advance(@latest, camera, elapsed, Window.matches_media("(prefers-reduced-motion)"))
      draw(pen, @latest, @label, camera, motion)
      last_frame = now
    }
  }

  <canvas on.mount={await animate(element)} ...></canvas>
}

// Gives the canvas a pixel for each of the screen's, and has the pen work in the sea's units.
fn fit(canvas: HTMLCanvasElement, pen: Pen) -> Camera {
  (width, height) = (F64(canvas.client_width), F64(canvas.client_height))
  density = min(window.device_pixel_ratio, 2.0)
  columns = (width * density).to_int_clamped(1, 8192)
  rows = (height * density).to_int_clamped(1, 8192)
  if canvas.width != columns or canvas.height != rows {
    canvas.width = columns
    canvas.height = rows
  }

  camera = Camera.fitting(width, height)
  pen.set_transform(camera.scale * density, 0, 0, camera.scale * density, 0, 0)
  camera
}

fn draw(pen: Pen, scene: Scene, label: Label?, camera: Camera, motion: Motion) {
  water.draw(pen, camera.size(), motion.seconds)
  squid.draw(pen, motion.squid, motion.squid_heading, squid.size_of(scene.rival), motion.seconds)
  lamp.draw(pen, scene, motion)
  if scene.lamp is not none {
    fish.draw(pen, motion.snout(), motion.facing, motion.seconds)
  }

  if motion.search is some(search) {
    searchlight.draw(pen, search, scene.marks, motion.search_age, camera)
  }

  if scene.search_warning is some(search) {
    searchlight.draw_warning(pen, search, scene.marks, camera)
  }

  flash.draw_forecast(pen, scene.picked, camera)
  letters.draw(pen, scene, camera, motion)
  meal = motion.meal else return
  flash.draw(pen, meal, scene.marks, motion.meal_age, camera)
  if label is some(shown) {
    flash.draw_label(pen, shown, meal.hunter, motion.meal_age, camera)
  }
}
