// The dive that's being played, and what the player can do to it.
import router
import storage
import ./rules/dive { Dive, squid_spot }
import ./rules/journal { Journal }
import ./rules/lexicon { longest_word }
import ./rules/logbook { Logbook }
import ./rules/meal { Meal }
import ./rules/menu
import ./rules/offer { Offer }
import ./rules/scatter { SeaNumber, last_sea_number }
import ./rules/sea { Letter }
import ./rules/spot { Spot }
import ./rules/squid { Rival }
import ./sound

pub live words = lexicon.built_in()

pub type Screen = title | hunt | debrief

pub var screen = Screen.title

// What the first screen offers. A friend's link can name both.
pub var next_sea = linked_sea() else random_sea()
pub var next_rival = Rival.from_name(router.query("rival") else "") else Rival.glass

var journal = Journal(1, :glass)

// The journal has the squid's answer at once. Until that's been shown, this is the dive without it.
var unanswered: Dive? = none

pub live dive = @unanswered else @journal.dive
pub live sea_number = @journal.logbook.sea

// The letters of the word that's being spelled, in order.
pub var picked: List<Letter> = []

// Where the squid is heading, in the moment before it eats.
pub var squid_goal: Spot? = none

// Any tab's move replaces the dive that the browser keeps, so each tab keeps its own as well.
live saved = storage.slot<Logbook?>("dive", none)
live saved_here = storage.slot<Logbook?>("tab-dive", none, area: :session, shows_notice: false)

// What's worked out from the sea alone can rest while the lamp only moves.
pub live sea = @dive.sea
pub live is_my_turn = @dive.is_turn_of(:fish)
pub live in_reach = menu.in_reach(@dive)
pub live exposed = @sea.exposed_by(@picked)

pub live objection =
  @dive.objection(Meal { hunter: :fish, spot: @dive.lamp, letters: @picked }, @words)

pub live can_eat = not @picked.is_empty() and @objection is none

pub fn swim(to: Spot) {
  if not @is_my_turn { return }
  @journal.swim(to)
  @picked = @picked.filter(letter => @in_reach.has(letter))
}

pub fn sweep(to: Spot) {
  if not @is_my_turn { return }
  swim(to)
  charges = @dive.charges
  @journal.sweep(to)
  if @dive.charges == charges { return }
  save()
  sound.lamp(@dive.charges)
}

pub fn toggle(letter: Letter) {
  if @picked.has(letter) {
    @picked.retain(other => other != letter)
  } else if @is_my_turn and @picked.size < longest_word and @in_reach.has(letter) {
    @picked.push(letter)
    sound.pick(@picked.size)
  }
}

pub fn pick(symbol: u8) {
  if meal.next_letter(symbol, @in_reach, @picked) is some(letter) { toggle(letter) }
}

pub fn erase() { _ = @picked.pop() }

pub fn spell(word: Str) {
  if @is_my_turn { @picked = meal.spell(word, @in_reach) else [] }
}

pub fn clear() { @picked.clear() }

pub fn eat() {
  if @can_eat { end_turn(@picked) }
}

pub fn skip() {
  if @is_my_turn { end_turn([]) }
}

fn end_turn(letters: [Letter]) {
  ids = letters.map(it => it.id)
  between = @journal.end_turn(ids, @words) else panic("the fish's meal was checked already")
  if not between.is_over() { @unanswered = between }
  save()
  @picked.clear()
  sound_latest_meal()
}

fn save() {
  @saved_here.set(@journal.logbook)
  @saved.set(@journal.logbook)
}

fn sound_latest_meal() {
  if @screen == :hunt and @dive.steps.last() is some(step) { sound.flash(step.meal) }
}

// The pauses let the player watch the flash, and then the squid's dash toward it.
task answer {
  run while @dive.is_turn_of(:squid)

  await sleep(1100ms)
  @squid_goal = squid_spot(@journal.dive.steps)
  await sleep(800ms)
  @squid_goal = none
  @unanswered = none
  sound_latest_meal()
}

task surface {
  run while @screen == :hunt and @dive.is_over()

  await sleep(2200ms)
  @screen = :debrief
}

pub fn start(number: SeaNumber, rival: Rival) { open(Journal(number, rival)) }

pub fn offer() -> Offer {
  Offer.of(reopened(@saved_here.value), reopened(@saved.value))
}

fn reopened(logbook: Logbook?) -> Journal? { Journal.open(try logbook, @words) }

pub fn resume() {
  yours = offer().yours else return
  @saved_here.set(yours.logbook)
  open(yours)
}

// This tab's own dive is kept until a move is made in the other.
pub fn open_another() {
  if offer().another is some(another) { open(another) }
}

fn open(take opened: Journal) {
  @screen = if opened.dive.is_over() { :debrief } else { :hunt }
  (@journal, @unanswered) = (opened, none)
  @picked.clear()
  @squid_goal = none
}

pub fn choose(rival: Rival) { @next_rival = rival }

pub fn show_title() {
  @next_sea = random_sea()
  @screen = :title
}

fn linked_sea() -> SeaNumber? { SeaNumber.of(try (try router.query("sea")).to_int()) }

fn random_sea() -> SeaNumber { 1 + Random.below(last_sea_number) }
