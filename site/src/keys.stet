// Playing by the keyboard.
import page
import widgets/shortcuts { Command }
import ./rules/spot { Spot }
import ./session

const stride = 35

type Move = left | right | up | down | shine | eat | erase | clear

pub const commands: List<Command<Move>> = [
  Command { id: :left, label: "Swim left", keys: "left" },
  Command { id: :right, label: "Swim right", keys: "right" },
  Command { id: :up, label: "Swim up", keys: "up" },
  Command { id: :down, label: "Swim down", keys: "down" },
  Command { id: :shine, label: "Shine the lamp", keys: "space" },
  Command { id: :eat, label: "Eat the word", keys: "enter" },
  Command { id: :erase, label: "Put a letter back", keys: "backspace" },
  Command { id: :clear, label: "Clear the word", keys: "escape" },
]

var listener = shortcuts.Listener()

// These keys work while the sea has the focus. Elsewhere, buttons and tabs need them.
pub fn command(event: KeyEvent) {
  move = @listener.press(event, commands) else return
  match move {
    :left => swim(-stride, 0)
    :right => swim(stride, 0)
    :up => swim(0, -stride)
    :down => swim(0, stride)
    :shine => session.sweep(session.dive.lamp)
    :eat => session.eat()
    :erase => session.erase()
    :clear => session.clear()
  }
}

// The arrows follow the screen, on which the sea may be lying on its side.
fn swim(right: Int, down: Int) {
  box = page.rect("#sea") else return
  (x, y) = if box.height > box.width { (down, right) } else { (right, down) }
  session.swim(Spot.clamped(session.dive.lamp.x + x, session.dive.lamp.y + y))
}

// Letters can be typed wherever the focus is. That brings it back to the sea, so Enter will eat.
pub fn type_letter(event: KeyEvent) {
  if event.ctrl or event.meta or event.alt or event.key.size != 1 { return }
  symbol = event.key.upper_ascii()[0]
  if symbol is not 'A'..='Z' { return }
  event.prevent_default()
  session.pick(symbol)
  focus_sea()
}

pub fn focus_sea() { Window.focus("sea") }

// After a mouse has pressed a button, Enter should eat, and not press that button again.
pub fn leave_button(event: PointerEvent) {
  if event.click_count > 0 and not event.touch { focus_sea() }
}
