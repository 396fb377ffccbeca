// When a press brings a new screen, the second half of a double click or tap would land on whatever
// is now in that place. Stet drops it for a button, but the sea would be swept, or lose the focus.
// So for a moment, an unseen patch there takes it instead.
import ./session { Screen }

// This is longer than a double click usually may take, and well short of a second.
const shield_time = 700ms

data Press { x: F64, y: F64, screen: Screen }

var latest: Press? = none

// A pointer comes up before its click, so this sees the screen that was pressed.
pub action note_release(x: F64, y: F64) {
  restart if running

  @latest = Press { x, y, screen: session.screen }
  await sleep(shield_time)
  @latest = none
}

// A press on it leaves the focus where it is, and isn't noted.
pub view Shield() {
  if @latest is some(press) and press.screen != session.screen {
    <div
      class="shield"
      style.left="{press.x}px"
      style.top="{press.y}px"
      on.mousedown={event.prevent_default()}
      on.pointerup={event.stop_propagation()}
    ></div>
  }
}
