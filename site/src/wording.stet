// The sentences that describe a dive. The views choose where each goes, and its color.
import ./rules/dive { Dive, Refusal, turn_count }
import ./rules/draft { Draft }
import ./rules/forecast { Forecast }
import ./rules/meal { Meal, word_of }
import ./rules/replay { Frame }
import ./rules/sea { Capital, Hunter, Letter, Sea, rich_worth }

pub fn of_meal(meal: Meal) -> Text {
  who = if meal.hunter == :fish { "You" } else { "The squid" }
  if not meal.letters.is_empty() { return "{who} ate {meal.word()} for {meal.points()}." }
  if meal.hunter == :fish { "You stayed dark." } else { "The squid went hungry." }
}

pub fn of_search(found: [Letter]) -> Text { "The squid searched and saw {of_new(found)}." }

pub fn advice(dive: Dive) -> Text {
  if dive.is_over() { return "The dive is over." }
  if not dive.is_turn_of(:fish) { return "The squid is looking…" }
  if dive.turn() == turn_count { return "Last turn! The squid gets no reply, so feast." }
  if dive.charges > 0 { return "Drag the lamp over dark specks to read them." }
  "Spell a word from the letters in your circle, or drag it somewhere else."
}

// The message under the slots. It speaks of the word, and then of what the squid may do.
pub data Verdict { on_word: Text, on_squid: Text? }

pub fn verdict(
  draft: Draft,
  objection: Refusal?,
  exposed: [Letter],
  forecast: Forecast,
  turn: Int,
) -> Verdict {
  picked = draft.letters()
  on_squid = of_forecast(forecast)
  on_word = if draft.first_missing() is some(symbol) {
    of_missing(symbol, picked)
  } else if objection == :not_a_word {
    "{word_of(picked)} isn't in the word list."
  } else if picked.is_empty() or objection is not none {
    if on_squid is none {
      "Pick 3 to 6 letters, or stay dark and skip this meal."
    } else {
      "Pick 3 to 6 letters."
    }
  } else if turn == turn_count {
    "This flash will come too late to help the squid."
  } else {
    of_exposure(exposed)
  }

  Verdict { on_word, on_squid }
}

// No verdict takes more lines than one of these does, so the panel keeps room for both.
pub const longest_verdict_with_reply: Text =
  "{of_flash(of_count(88, 88))} {of_reply("WWWWWW", 88, true)}"

pub const longest_verdict_with_search: Text =
  "{of_flash(of_count(88, 88))} {may_find_word} {may_search}"

// `picked` has the letters that the word has used up.
fn of_missing(symbol: Capital, picked: [Letter]) -> Text {
  other = if picked.any(it => it.symbol == symbol) { "other " } else { "" }
  "There's no {other}lit {Char(symbol)} in reach."
}

fn of_exposure(exposed: [Letter]) -> Text { of_flash(of_new(exposed)) }

fn of_flash(shown: Str) -> Text { "The flash will show the squid {shown}." }

const may_find_word = "Unread letters may give it a word."
const may_search = "If it finds no word, it will search."

fn of_forecast(forecast: Forecast) -> Text? {
  Forecast { threat, shows_unread } = forecast
  match threat {
    some(:search_if_dark(_, count, gold)) =>
      "If you stay dark, the squid will search and see {of_count(count, gold)}."
    some(:search_if_no_word(_)) => if shows_unread {
      "{may_find_word} {may_search}"
    } else {
      may_search
    }
    some(:reply(meal)) => of_reply(meal.word(), meal.points(), shows_unread)
    none => if shows_unread { may_find_word } else { none }
  }
}

fn of_reply(word: Str, points: Int, shows_unread: Bool) -> Text {
  more = if shows_unread { " Unread letters may give it more." } else { "" }
  "It could then eat {word} for {points}.{more}"
}

fn of_new(letters: [Letter]) -> Text {
  of_count(letters.size, letters.count(it => it.worth == rich_worth))
}

fn of_count(count: Int, rich_count: Int) -> Text {
  if count == 0 { return "nothing new" }
  gold = if rich_count == 0 { "" } else { " ({rich_count} gold)" }
  "{count.with_noun("new letter", "new letters")}{gold}"
}

pub fn of_result(dive: Dive) -> Text {
  (yours, its) = (dive.score(:fish), dive.score(:squid))
  if yours > its { return "You win, {yours} to {its}" }
  if its > yours { "The squid wins, {its} to {yours}" } else { "A tie, at {yours} each" }
}

pub fn of_frame(frame: Frame) -> Text {
  if frame.search is not none { return "Turn {frame.turn}. {of_search(frame.found)}" }
  sweep = if frame.has_swept { "You swept the lamp." } else { "You lit no letters." }
  "Turn {frame.turn}. {frame.meal.map(of_meal) else sweep}"
}

pub fn of_knowledge(sea: Sea, viewer: Hunter) -> Text {
  count = sea.food_for(viewer).size
  letters = count.with_noun("letter", "letters")
  if viewer == :squid { letters } else { "{letters}, {count - sea.food_for(:squid).size} secret" }
}
