// The word that the player is spelling, and what eating it would bring.
import ./rules/choice { respell }
import ./rules/draft { Draft }
import ./rules/forecast { Forecast }
import ./rules/lexicon { longest_word }
import ./rules/meal { Meal }
import ./rules/sea { Capital, Letter }
import ./session
import ./sound

pub var draft = Draft()

// The sea's letters that are in the slots, whether or not they make a word.
pub live picked = @draft.letters()

// The same letters if they can be eaten, and none if one is missing or the rules would refuse them.
pub live ready = if @objection is none { @draft.mouthful() } else { [] }
pub live is_ready = not @ready.is_empty()

pub live objection = session.dive.objection(
  Meal { hunter: :fish, spot: session.dive.lamp, letters: @draft.mouthful() },
  session.words,
)

// Neither of these reads the lamp, so they can rest while it only moves.
pub live exposed = session.sea.exposed_by(@picked)
pub live forecast = Forecast.of(session.sea, session.steps, session.rival, @ready, session.words)

// A tap on a letter of the word puts it back.
pub fn tap(letter: Letter) {
  if @picked.has(letter) {
    @draft.put_back(letter)
  } else if session.is_my_turn and @picked.size < longest_word and session.in_reach.has(letter) {
    @draft.tap(letter)
    sound.pick(@picked.size)
  }
}

pub fn type_letter(symbol: Capital) {
  if not session.is_my_turn { return }
  count = @picked.size
  @draft.add(symbol, session.in_reach, session.sea)
  if @picked.size > count { sound.pick(@picked.size) }
}

pub fn erase() { @draft.erase(session.in_reach, session.sea) }

pub fn choose_listed(word: Str) {
  if not session.is_my_turn { return }
  @draft = Draft.without_missing(respell(word, [], session.in_reach, session.sea) else [])
}

pub fn keep_in_reach() { @draft.keep_within(session.in_reach) }

pub fn clear() { @draft = Draft() }
