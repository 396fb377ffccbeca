// A few quiet notes, made in the browser.
import browser
import storage
import ./rules/meal { Meal }

// A five-note scale, so that any run of notes sounds well together.
const scale = [0, 3, 5, 7, 10, 12, 15]

live muted = storage.slot("muted", false)
pub live is_muted = @muted.value

// A browser allows sound only after a click or a key press, so this is made for the first note.
var audio: AudioContext? = none

pub fn toggle() { @muted.set(not @is_muted) }

// The pitch falls as the lamp runs down.
pub fn lamp(charges: Int) { play(440.0, charges, 0.0, 0.5, 0.05) }

pub fn pick(count: Int) { play(220.0, count, 0.0, 0.25, 0.07) }

// A meal is a note for each letter, which rises for the fish and sinks for the squid.
pub fn flash(meal: Meal) {
  for index in 0..meal.letters.size {
    (root, degree) = if meal.hunter == :fish { (330.0, index) } else { (165.0, 5 - index) }
    play(root, degree, 0.07 * F64(index), 1.1, 0.06)
  }
}

fn play(root: F64, degree: Int, delay: F64, seconds: F64, loudness: F64) {
  if @is_muted { return }
  if @audio is none and window.supports("AudioContext") { @audio = AudioContext() }
  context = @audio else return
  start = context.current_time + delay
  tone = OscillatorNode(context, frequency: root * (F64(scale[degree]) / 12.0).exp2(), type: :sine)
  volume = GainNode(context, gain: 0.0)
  volume.gain.set_value_at_time(0.0, start)
  volume.gain.linear_ramp_to_value_at_time(loudness, start + 0.015)
  volume.gain.exponential_ramp_to_value_at_time(0.0005, start + seconds)
  tone.connect(volume)
  volume.connect(context.destination)
  tone.start(start)
  tone.stop(start + seconds)
}
