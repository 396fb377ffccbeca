// The dive that's being played, the player's moves in it, and which screen is up.
import ./next_dive
import ./pacing
import ./rules/journal { Journal }
import ./rules/lexicon
import ./rules/menu
import ./rules/scatter { SeaNumber }
import ./rules/sea { Letter }
import ./rules/spot { Spot }
import ./rules/squid { Rival }
import ./saves
import ./sound
import ./spelling

pub live words = lexicon.built_in()

pub type Screen = title | hunt | debrief

pub var screen = Screen.title

pub var journal = Journal(1, :glass)

// The dive as it's shown, which is behind the journal's during the squid's turn.
pub live dive = pacing.unanswered else @journal.dive
pub live sea_number = @journal.logbook.sea

// What's worked out from the sea alone can rest while the lamp only moves.
pub live sea = @dive.sea
pub live steps = @dive.steps
pub live rival = @dive.rival
pub live is_my_turn = @dive.is_turn_of(:fish)
pub live in_reach = menu.in_reach(@dive)

// This drops the word's missing letters even if the lamp stays where it is, and so does a sweep.
pub fn swim(to: Spot) {
  if not @is_my_turn { return }
  @journal.swim(to)
  spelling.keep_in_reach()
}

pub fn sweep(to: Spot) {
  if not @is_my_turn { return }
  swim(to)
  charges = @dive.charges
  @journal.sweep(to)
  if @dive.charges == charges { return }
  saves.keep(@journal.logbook)
  sound.lamp(@dive.charges)
}

pub fn eat() {
  if spelling.is_ready { end_turn(spelling.ready) }
}

pub fn stay_dark() {
  if @is_my_turn { end_turn([]) }
}

fn end_turn(letters: [Letter]) {
  ids = letters.map(it => it.id)
  between = @journal.end_turn(ids, @words) else panic("the fish's meal was checked already")
  if not between.is_over() { pacing.hold_answer(between) }
  saves.keep(@journal.logbook)
  spelling.clear()
  sound_latest_meal()
}

pub fn sound_latest_meal() {
  if @screen == :hunt and @dive.steps.last() is some(step) { sound.flash(step.meal) }
}

task surface {
  run while @screen == :hunt and @dive.is_over()

  await sleep(2200ms)
  @screen = :debrief
}

pub fn start(number: SeaNumber, rival: Rival) { open(Journal(number, rival)) }

pub fn resume() {
  yours = saves.offer(@words).yours else return
  saves.keep_in_tab(yours.logbook)
  open(yours)
}

// This tab's own dive is kept until a move is made in the other.
pub fn open_another() {
  if saves.offer(@words).another is some(another) { open(another) }
}

fn open(take opened: Journal) {
  @screen = if opened.dive.is_over() { :debrief } else { :hunt }
  @journal = opened
  pacing.stop()
  spelling.clear()
}

pub fn show_title() {
  next_dive.choose_random_sea()
  @screen = :title
}
