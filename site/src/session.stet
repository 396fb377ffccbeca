// The dive that's being played, and what the player can do to it.
import router
import storage
import ./rules/choice { Pick, respell }
import ./rules/dive { Dive, squid_spot }
import ./rules/draft { Draft }
import ./rules/journal { Journal }
import ./rules/lexicon { longest_word }
import ./rules/logbook { Logbook, searched }
import ./rules/meal { Meal }
import ./rules/menu
import ./rules/offer { Offer, Save }
import ./rules/scatter { SeaNumber, last_sea_number }
import ./rules/sea { Capital, Letter }
import ./rules/spot { Spot }
import ./rules/squid { Rival }
import ./rules/warning { Warning }
import ./sound

pub live words = lexicon.built_in()

pub type Screen = title | hunt | debrief

pub var screen = Screen.title

// What the first screen offers. A friend's link can name both.
pub var next_sea = linked_sea() else random_sea()
pub var next_rival = Rival.from_name(router.query("rival") else "") else Rival.glass

var journal = Journal(1, :glass)

// The journal has the squid's answer at once. Until that's been shown, this is the dive without it.
var unanswered: Dive? = none

pub live dive = @unanswered else @journal.dive
pub live sea_number = @journal.logbook.sea

// To make it anew from its picks is to drop its missing letters.
pub var draft = Draft([])
pub live picked = @draft.picks.map(it => it.letter)
live mouthful = @draft.mouthful()

// Where the squid is heading, in the moment before it searches or eats.
pub var squid_goal: Spot? = none

// Any tab's move replaces the dive that the browser keeps, so each tab keeps its own as well.
live saved = storage.slot<Logbook?>("dive", none)
live saved_here = storage.slot<Logbook?>("tab-dive", none, area: :session, shows_notice: false)

// What's worked out from the sea alone can rest while the lamp only moves.
pub live sea = @dive.sea
live steps = @dive.steps
live rival = @dive.rival
pub live is_my_turn = @dive.is_turn_of(:fish)
pub live in_reach = menu.in_reach(@dive)
pub live exposed = @sea.exposed_by(@picked)

pub live objection =
  @dive.objection(Meal { hunter: :fish, spot: @dive.lamp, letters: @mouthful }, @words)

pub live can_eat = not @mouthful.is_empty() and @objection is none
live ready = if @can_eat { @mouthful } else { [] }
pub live warning = Warning.of(@sea, @steps, @rival, @ready, @words)

pub fn swim(to: Spot) {
  if not @is_my_turn { return }
  @journal.swim(to)
  @draft = Draft(@draft.picks.filter(it => @in_reach.has(it.letter)))
}

pub fn sweep(to: Spot) {
  if not @is_my_turn { return }
  swim(to)
  charges = @dive.charges
  @journal.sweep(to)
  if @dive.charges == charges { return }
  save()
  sound.lamp(@dive.charges)
}

pub fn toggle(letter: Letter) {
  if @picked.has(letter) {
    @draft = Draft(@draft.picks.filter(it => it.letter != letter))
  } else if @is_my_turn and @picked.size < longest_word and @in_reach.has(letter) {
    @draft = Draft(@draft.picks + [Pick { letter, is_tapped: true }])
    sound.pick(@picked.size)
  }
}

pub fn pick(symbol: Capital) {
  if not @is_my_turn { return }
  count = @picked.size
  @draft.add(symbol, @in_reach, @sea)
  if @picked.size > count { sound.pick(@picked.size) }
}

pub fn erase() { @draft.erase(@in_reach, @sea) }

pub fn spell(word: Str) {
  if @is_my_turn { @draft = Draft(respell(word, [], @in_reach, @sea) else []) }
}

pub fn clear() { @draft = Draft([]) }

pub fn eat() {
  if @can_eat { end_turn(@mouthful) }
}

pub fn skip() {
  if @is_my_turn { end_turn([]) }
}

fn end_turn(letters: [Letter]) {
  ids = letters.map(it => it.id)
  between = @journal.end_turn(ids, @words) else panic("the fish's meal was checked already")
  if not between.is_over() { @unanswered = between }
  save()
  clear()
  sound_latest_meal()
}

fn save() {
  @saved_here.set(@journal.logbook)
  @saved.set(@journal.logbook)
}

fn sound_latest_meal() {
  if @screen == :hunt and @dive.steps.last() is some(step) { sound.flash(step.meal) }
}

// The pauses let the player watch the flash, any search, and then the squid's dash to its meal.
task answer {
  run while @dive.is_turn_of(:squid)

  await sleep(1100ms)
  if searched(@dive, @words) is some(later) {
    @squid_goal = later.search?.post
    await sleep(800ms)
    @unanswered = later
    await sleep(1100ms)
  }

  @squid_goal = squid_spot(@journal.dive.steps)
  await sleep(800ms)
  @squid_goal = none
  @unanswered = none
  sound_latest_meal()
}

task surface {
  run while @screen == :hunt and @dive.is_over()

  await sleep(2200ms)
  @screen = :debrief
}

pub fn start(number: SeaNumber, rival: Rival) { open(Journal(number, rival)) }

pub fn offer() -> Offer {
  own = save_of(@saved_here.value, @saved_here.is_unreadable or @saved_here.found is not none)
  latest = save_of(@saved.value, @saved.is_unreadable or @saved.found is not none)
  Offer.from_saves(own, latest, @words)
}

fn save_of(logbook: Logbook?, is_there: Bool) -> Save {
  if logbook is some(read) { :written(read) } else if is_there { :unreadable } else { :missing }
}

pub fn resume() {
  yours = offer().yours else return
  @saved_here.set(yours.logbook)
  open(yours)
}

// This tab's own dive is kept until a move is made in the other.
pub fn open_another() {
  if offer().another is some(another) { open(another) }
}

fn open(take opened: Journal) {
  @screen = if opened.dive.is_over() { :debrief } else { :hunt }
  (@journal, @unanswered) = (opened, none)
  clear()
  @squid_goal = none
}

pub fn choose(rival: Rival) { @next_rival = rival }

pub fn show_title() {
  @next_sea = random_sea()
  @screen = :title
}

fn linked_sea() -> SeaNumber? { SeaNumber.of(try (try router.query("sea")).to_int()) }

fn random_sea() -> SeaNumber { 1 + Random.below(last_sea_number) }
