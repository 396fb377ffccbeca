// The dive that's being played, and what the player can do to it.
import router
import storage
import ./rules/dive { Dive, squid_spot }
import ./rules/lexicon { longest_word }
import ./rules/logbook { Logbook, Move }
import ./rules/meal { Meal }
import ./rules/menu
import ./rules/scatter { SeaNumber, last_sea_number, sea_numbered }
import ./rules/sea { Letter }
import ./rules/spot { Spot }
import ./rules/squid { Rival }
import ./sound

pub live words = lexicon.built_in()

pub type Screen = title | hunt | debrief

pub var screen = Screen.title

// What the first screen offers. A friend's link can name both.
pub var next_sea = linked_sea() else random_sea()
pub var next_rival = Rival.from_name(router.query("rival") else "") else Rival.glass

pub var logbook = Logbook { sea: 1, rival: :glass }
pub var dive = Dive(sea_numbered(1), :glass)

// The letters of the word that's being spelled, in order.
pub var picked: List<Letter> = []

// The dive as it will be once the squid's answer has been shown.
var answered = Dive(sea_numbered(1), :glass)

// Where the squid is heading, in the moment before it eats.
pub var squid_goal: Spot? = none

live saved = storage.slot<Logbook?>("dive", none)

// What's worked out from the sea alone can rest while the lamp only moves.
pub live sea = @dive.sea
pub live is_my_turn = @dive.is_turn_of(:fish)
pub live in_reach = menu.in_reach(@dive)
pub live exposed = @sea.exposed_by(@picked)

pub live objection =
  @dive.objection(Meal { hunter: :fish, spot: @dive.lamp, letters: @picked }, @words)

pub live can_eat = not @picked.is_empty() and @objection is none

pub fn swim(to: Spot) {
  @dive.swim(to)
  @picked = @picked.filter(letter => @in_reach.has(letter))
}

pub fn sweep(to: Spot) {
  swim(to)
  charges = @dive.charges
  @dive.shine()
  if @dive.charges == charges { return }
  record([:shine(to)])
  sound.lamp(@dive.charges)
}

pub fn toggle(letter: Letter) {
  if @picked.has(letter) {
    @picked.retain(other => other != letter)
  } else if @is_my_turn and @picked.size < longest_word and @in_reach.has(letter) {
    @picked.push(letter)
    sound.pick(@picked.size)
  }
}

pub fn pick(symbol: u8) {
  if meal.next_letter(symbol, @in_reach, @picked) is some(letter) { toggle(letter) }
}

pub fn erase() { _ = @picked.pop() }

pub fn spell(word: Str) {
  if @is_my_turn { @picked = meal.spell(word, @in_reach) else [] }
}

pub fn clear() { @picked.clear() }

pub fn eat() {
  if @can_eat { end_turn(@picked) }
}

pub fn skip() {
  if @is_my_turn { end_turn([]) }
}

// The squid's answer is settled at once, so that it's saved together with the fish's meal.
fn end_turn(take letters: List<Letter>) {
  steps_before = @dive.steps.size
  @dive.feed_fish(letters, @words) catch _ { panic("the fish's meal was checked already") }
  @answered = @dive
  if not @dive.is_over() {
    @answered.feed_squid(@words) catch _ { panic("the squid planned a meal that breaks the rules") }
  }

  record(@answered.steps[steps_before..].map(step => Move.of_meal(step.meal)))
  @picked.clear()
  sound_latest_meal()
}

fn sound_latest_meal() {
  if @screen == :hunt and @dive.steps.last() is some(step) { sound.flash(step.meal) }
}

fn record(take moves: List<Move>) {
  @logbook.moves.append(moves)
  @saved.set(@logbook)
}

// The pauses let the player watch the flash, and then the squid's dash toward it.
task answer {
  run while @dive.is_turn_of(:squid)

  await sleep(1100ms)
  @squid_goal = squid_spot(@answered.steps)
  await sleep(800ms)
  @squid_goal = none
  @dive = @answered
  sound_latest_meal()
}

task surface {
  run while @screen == :hunt and @dive.is_over()

  await sleep(2200ms)
  @screen = :debrief
}

pub fn start(number: SeaNumber, rival: Rival) {
  open(Logbook { sea: number, rival }, Dive(sea_numbered(number), rival))
}

// The last dive in which a move was made, in this tab or another.
pub fn saved_dive() -> Dive? { @saved.value?.dive(@words) }

pub fn resume() {
  if (@saved.value, saved_dive()) is (some(logbook), some(resumed)) { open(logbook, resumed) }
}

fn open(take moves: Logbook, take opened: Dive) {
  @screen = if opened.is_over() { :debrief } else { :hunt }
  (@logbook, @dive) = (moves, opened)
  @picked.clear()
  @squid_goal = none
}

pub fn choose(rival: Rival) { @next_rival = rival }

pub fn show_title() {
  @next_sea = random_sea()
  @screen = :title
}

fn linked_sea() -> SeaNumber? { SeaNumber.of(try (try router.query("sea")).to_int()) }

fn random_sea() -> SeaNumber { 1 + Random.below(last_sea_number) }
