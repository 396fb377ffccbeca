// The screen on which a dive is played.
import ./keys
import ./pacing
import ./panel { Panel }
import ./picture/camera { Camera }
import ./picture/scene { Scene }
import ./picture/tank { Tank }
import ./rules/dive { squid_spot }
import ./rules/sea { Letter }
import ./rules/sight
import ./rules/spot { Spot }
import ./session
import ./spelling

// How far from a letter a press may land, and how far it may then slip, and still pick the letter.
// The slip is in pixels, since a finger rolls just as far however small the sea is drawn.
const tap_radius = 30
const slip_pixels = 12.0

live marks = sight.marks(session.sea, :fish)

live scene = Scene {
  marks: @marks,
  rival: session.dive.rival,
  squid: pacing.squid_goal else squid_spot(session.dive.steps),
  lamp: session.dive.lamp,
  has_charge: session.is_my_turn and session.dive.charges > 0,
  shows_reach: session.is_my_turn,
  picked: spelling.picked,
  exposed: spelling.exposed.map(it => it.id),
  latest_meal: session.dive.steps.last()?.meal,
  search: session.dive.search,
  search_warning: spelling.forecast.search(),
}

pub view Hunt() {
  <main class="stage hunt">
    <Water/>
    <Panel/>
  </main>
}

// A press on a letter in reach picks it, unless it turns into a drag. Any other press sweeps.
data Gesture { pointer: Int, start_x: F64, start_y: F64, tapped: Letter? }

view Water() {
  var gesture: Gesture? = none

  fn press(event: PointerEvent) {
    if event.button != 0 or not session.is_my_turn { return }
    spot = spot_of(event)
    tapped = letter_at(spot)
    @gesture = Gesture { pointer: event.id, start_x: event.x, start_y: event.y, tapped }
    if tapped is none { session.sweep(spot) }
  }

  fn drag(event: PointerEvent) {
    held = @gesture else return
    if held.pointer != event.id { return }
    slip = (event.x - held.start_x).hypot(event.y - held.start_y)
    if held.tapped is not none and slip <= slip_pixels { return }
    @gesture = Gesture { ..held, tapped: none }
    session.sweep(spot_of(event))
  }

  fn release(event: PointerEvent) {
    held = @gesture else return
    if held.pointer != event.id { return }
    if held.tapped is some(letter) { spelling.tap(letter) }
    @gesture = none
  }

  <div class="water">
    <Tank
      id="sea"
      scene={@scene}
      role="application"
      aria-label="The sea. Arrows swim, or inch with Shift. Space shines the lamp, letters spell and Enter eats."
      tabindex="0"
      autofocus
      on.keydown={keys.command(event)}
      on.pointerdown={press(event)}
      on.pointermove={drag(event)}
      on.pointerup={release(event)}
      on.pointercancel={@gesture = none}
    />
  </div>
}

fn spot_of(event: PointerEvent) -> Spot {
  Camera.fitting(event.width, event.height).spot_at(event.x, event.y)
}

fn letter_at(spot: Spot) -> Letter? {
  near = session.in_reach.filter(it => it.spot.is_within(tap_radius, spot))
  near.min_by(it => it.spot.distance_squared(spot))
}
