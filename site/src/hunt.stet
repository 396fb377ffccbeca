// The screen on which a dive is played.
import ./picture/camera { Camera }
import ./picture/scene { Scene }
import ./picture/tank { Tank }
import ./rules/dive { lamp_charges, squid_spot }
import ./rules/sight
import ./rules/spot { Spot }
import ./session

live scene = Scene {
  marks: sight.marks(session.dive.sea, :fish),
  rival: session.dive.rival,
  squid: squid_spot(session.dive.steps),
  lamp: session.dive.lamp,
  has_charge: session.is_my_turn and session.dive.charges > 0,
  shows_reach: session.is_my_turn,
}

pub view Hunt() {
  <main class="stage">
    <Water/>
    <section class="panel" aria-label="Your turn">
      <Lamp/>
    </section>
  </main>
}

view Water() {
  // The pointer that's dragging the lamp, if one is.
  var sweeper: Int? = none

  fn press(event: PointerEvent) {
    if event.button != 0 { return }
    @sweeper = event.id
    session.sweep(spot_of(event))
  }

  <div class="water">
    <Tank
      id="sea"
      scene={@scene}
      role="application"
      aria-label="The sea"
      on.pointerdown={press(event)}
      on.pointermove={if @sweeper == event.id { session.sweep(spot_of(event)) }}
      on.pointerup={@sweeper = none}
      on.pointercancel={@sweeper = none}
    />
  </div>
}

fn spot_of(event: PointerEvent) -> Spot {
  Camera.fitting(event.width, event.height).spot_at(event.x, event.y)
}

view Lamp() {
  live charges = session.dive.charges

  <div class="lamp">
    <h2>"Lamp"</h2>
    <span class="charges" aria-hidden="true">
      for charge in 0..lamp_charges { <i class.lit={charge < @charges}></i> }
    </span>
    <span class="charges-left">"{@charges} left"</span>
  </div>
}
