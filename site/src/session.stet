// The dive that's being played, and what the player can do to it.
import ./next_dive
import ./pacing
import ./rules/choice { Pick, respell }
import ./rules/draft { Draft }
import ./rules/journal { Journal }
import ./rules/lexicon { longest_word }
import ./rules/meal { Meal }
import ./rules/menu
import ./rules/scatter { SeaNumber }
import ./rules/sea { Capital, Letter }
import ./rules/spot { Spot }
import ./rules/squid { Rival }
import ./rules/warning { Warning }
import ./saves
import ./sound

pub live words = lexicon.built_in()

pub type Screen = title | hunt | debrief

pub var screen = Screen.title

pub var journal = Journal(1, :glass)

// The dive as it's shown, which is behind the journal's during the squid's turn.
pub live dive = pacing.unanswered else @journal.dive
pub live sea_number = @journal.logbook.sea

// To make it anew from its picks is to drop its missing letters.
pub var draft = Draft([])
pub live picked = @draft.picks.map(it => it.letter)
live mouthful = @draft.mouthful()

// What's worked out from the sea alone can rest while the lamp only moves.
pub live sea = @dive.sea
live steps = @dive.steps
live rival = @dive.rival
pub live is_my_turn = @dive.is_turn_of(:fish)
pub live in_reach = menu.in_reach(@dive)
pub live exposed = @sea.exposed_by(@picked)

pub live objection =
  @dive.objection(Meal { hunter: :fish, spot: @dive.lamp, letters: @mouthful }, @words)

pub live can_eat = not @mouthful.is_empty() and @objection is none
live ready = if @can_eat { @mouthful } else { [] }
pub live warning = Warning.of(@sea, @steps, @rival, @ready, @words)

pub fn swim(to: Spot) {
  if not @is_my_turn { return }
  @journal.swim(to)
  @draft = Draft(@draft.picks.filter(it => @in_reach.has(it.letter)))
}

pub fn sweep(to: Spot) {
  if not @is_my_turn { return }
  swim(to)
  charges = @dive.charges
  @journal.sweep(to)
  if @dive.charges == charges { return }
  saves.keep(@journal.logbook)
  sound.lamp(@dive.charges)
}

pub fn toggle(letter: Letter) {
  if @picked.has(letter) {
    @draft = Draft(@draft.picks.filter(it => it.letter != letter))
  } else if @is_my_turn and @picked.size < longest_word and @in_reach.has(letter) {
    @draft = Draft(@draft.picks + [Pick { letter, is_tapped: true }])
    sound.pick(@picked.size)
  }
}

pub fn pick(symbol: Capital) {
  if not @is_my_turn { return }
  count = @picked.size
  @draft.add(symbol, @in_reach, @sea)
  if @picked.size > count { sound.pick(@picked.size) }
}

pub fn erase() { @draft.erase(@in_reach, @sea) }

pub fn spell(word: Str) {
  if @is_my_turn { @draft = Draft(respell(word, [], @in_reach, @sea) else []) }
}

pub fn clear() { @draft = Draft([]) }

pub fn eat() {
  if @can_eat { end_turn(@mouthful) }
}

pub fn skip() {
  if @is_my_turn { end_turn([]) }
}

fn end_turn(letters: [Letter]) {
  ids = letters.map(it => it.id)
  between = @journal.end_turn(ids, @words) else panic("the fish's meal was checked already")
  if not between.is_over() { pacing.hold_answer(between) }
  saves.keep(@journal.logbook)
  clear()
  sound_latest_meal()
}

pub fn sound_latest_meal() {
  if @screen == :hunt and @dive.steps.last() is some(step) { sound.flash(step.meal) }
}

task surface {
  run while @screen == :hunt and @dive.is_over()

  await sleep(2200ms)
  @screen = :debrief
}

pub fn start(number: SeaNumber, rival: Rival) { open(Journal(number, rival)) }

pub fn resume() {
  yours = saves.offer(@words).yours else return
  saves.keep_in_tab(yours.logbook)
  open(yours)
}

// This tab's own dive is kept until a move is made in the other.
pub fn open_another() {
  if saves.offer(@words).another is some(another) { open(another) }
}

fn open(take opened: Journal) {
  @screen = if opened.dive.is_over() { :debrief } else { :hunt }
  @journal = opened
  pacing.stop()
  clear()
}

pub fn show_title() {
  next_dive.choose_random_sea()
  @screen = :title
}
