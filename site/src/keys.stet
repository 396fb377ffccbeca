// Playing by the keyboard.
import browser
import page
import widgets/shortcuts { Command }
import ./rules/spot { Spot }
import ./session
import ./spelling

const stride = 35

type Offset = Int where -stride <= it <= stride
type Move = swim(right: Offset, down: Offset) | shine | eat | erase | clear

pub const commands: List<Command<Move>> = [
  Command { id: :swim(-stride, 0), label: "Swim left", keys: "left" },
  Command { id: :swim(stride, 0), label: "Swim right", keys: "right" },
  Command { id: :swim(0, -stride), label: "Swim up", keys: "up" },
  Command { id: :swim(0, stride), label: "Swim down", keys: "down" },
  Command { id: :swim(-1, 0), label: "Inch left", keys: "shift+left" },
  Command { id: :swim(1, 0), label: "Inch right", keys: "shift+right" },
  Command { id: :swim(0, -1), label: "Inch up", keys: "shift+up" },
  Command { id: :swim(0, 1), label: "Inch down", keys: "shift+down" },
  Command { id: :shine, label: "Shine the lamp", keys: "space" },
  Command { id: :eat, label: "Eat the word", keys: "enter" },
  Command { id: :erase, label: "Put a letter back", keys: "backspace" },
  Command { id: :clear, label: "Clear the word", keys: "escape" },
]

var listener = shortcuts.Listener()

// These keys work while the sea has the focus. Elsewhere, buttons and tabs need them.
pub fn command(event: KeyEvent) {
  move = @listener.press(event, commands) else return
  match move {
    :swim(right, down) => swim(right, down)
    :shine => session.sweep(session.dive.lamp)
    :eat => session.eat()
    :erase => spelling.erase()
    :clear => spelling.clear()
  }
}

fn swim(right: Offset, down: Offset) {
  box = page.rect("#sea") else return
  session.swim(steered(session.dive.lamp, right, down, box.height > box.width))
}

// The arrows follow the screen, on which the sea may be lying on its side.
fn steered(lamp: Spot, right: Offset, down: Offset, is_upright: Bool) -> Spot {
  (x, y) = if is_upright { (down, right) } else { (right, down) }
  Spot.clamped(lamp.x + x, lamp.y + y)
}

// Letters can be typed wherever the focus is. That brings it back to the sea, so Enter will eat.
pub fn type_letter(event: KeyEvent) {
  if event.ctrl or event.meta or event.alt or event.key.size != 1 { return }
  symbol = event.key.upper_ascii()[0]
  if symbol is not 'A'..='Z' { return }
  event.prevent_default()
  spelling.type_letter(symbol)
  focus_sea()
}

// This also scrolls to the sea.
pub fn focus_sea() { Window.focus("sea") }

// While words are being tried, a scroll would put some other control under the next click.
pub fn focus_sea_in_place() { document.element("canvas#sea").focus(prevent_scroll: true) }

// After a mouse has pressed a button, Enter should eat, and not press that button again.
pub fn leave_button(event: PointerEvent) {
  if event.click_count > 0 and not event.touch { focus_sea_in_place() }
}

// Some key always brings the lamp nearer, so the keys can take it wherever a pointer can.
pub proof fn keys_reach_every_spot(lamp: Spot, goal: Spot, is_upright: Bool) {
  require lamp != goal
  claim any it in commands {
    it.id is :swim(right, down)
      and steps_apart(steered(lamp, right, down, is_upright), goal) < steps_apart(lamp, goal)
  }
}

// The rest says what the claims' terms mean. None of it runs.

spec fn steps_apart(one: Spot, other: Spot) -> Int {
  (one.x - other.x).abs() + (one.y - other.y).abs()
}
