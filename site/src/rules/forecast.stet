// What the fish is told of the squid's next move.
import ./dive {
  Dive, follows, history_has_no_secret, is_legal, next_search, squid_spot, step_count,
}
import ./lexicon { Lexicon }
import ./meal { Meal }
import ./sea { Letter, Sea, rich_worth, squid_sees_only_blue }
import ./search { Search }
import ./squid { Rival }
import ./step {
  Step, forecast_comes_true, has_id, look_alike, old_lights, takes_just_its_meal, went_hungry,
}

part proofs/forecast

// `shows_unread` is whether the word's flash would show the squid a letter that the fish hasn't
// read. If it would, the squid may do better than the threat says.
pub data Forecast { threat: Threat? = none, shows_unread: Bool = false }

// The counts are of the letters that would be new to the squid, and of the gold among them.
pub type Threat =
  | search_if_dark(search: Search, count: Int, gold: Int)
  | search_if_no_word(search: Search)
  | reply(meal: Meal)

// The search that the fish is warned of.
pub fn Forecast.search(self) -> Search? {
  match try @threat {
    :search_if_dark(search, _, _) | :search_if_no_word(search) => search
    :reply(_) => none
  }
}

// `word` is the one that's ready to eat, and is empty if there's none. This is given a dive's parts
// and not its lamp, so it needn't be asked again while that only moves.
pub fn Forecast.of(
  sea: Sea,
  steps: [Step],
  rival: Rival,
  word: [Letter],
  lexicon: Lexicon,
) -> Forecast {
  // Nothing is said during the squid's turn, or on the last turn.
  claim if steps.size is not 0 | 2 | 4 | 6 | 8 | 10 | 12 {
    result.threat is none and not result.shows_unread
  }

  // Only a word brings a reply, or a sentence about unread letters.
  claim if word.is_empty() {
    result.threat is none | some(:search_if_dark(_, _, _)) and not result.shows_unread
  }

  if steps.size % 2 == 1 or steps.size >= step_count - 1 { return Forecast {} }
  search = next_search(steps, word, rival)

  // To say what the squid would make of all that a flash shows would tell of unread letters.
  if not word.is_empty() {
    shows_unread = exposes_unread(sea, word)
    if squid.plan(sea.left_open_by(word), rival, lexicon) is some(meal) {
      return Forecast { threat: :reply(meal), shows_unread }
    }

    if went_hungry(steps) {
      return Forecast { threat: :search_if_no_word(search), shows_unread }
    }

    return Forecast { shows_unread }
  }

  if squid.plan(sea.food_for(:squid), rival, lexicon) is not none { return Forecast {} }
  found = sea.found_by(search)
  Forecast {
    threat: :search_if_dark(search, found.size, found.count(it => it.worth == rich_worth)),
  }
}

fn exposes_unread(sea: Sea, word: [Letter]) -> Bool {
  sea.exposed_by(word).any(it => not sea.fates[it.id].is_known_to(:fish))
}

// The fish eats the word that's ready, or stays dark if there's none. The search that's then due is
// the one that it was warned of, and there's none without a warning.
pub proof fn warning_comes_true(dive: Dive, word: [Letter], later: Dive, lexicon: Lexicon) {
  spec meal = Meal { hunter: :fish, spot: dive.lamp, letters: word }

  require is_legal(dive, meal, lexicon) and follows(dive, meal, later)

  spec threat = Forecast.of(dive.sea, dive.steps, dive.rival, word, lexicon).threat
  spec due = later.due_search(lexicon)
  claim if threat is none { due is none }
  claim if threat is some(:search_if_dark(search, count, gold)) {
    found = later.sea.found_by(search)
    word.is_empty()
      and due == search
      and count == found.size
      and gold == found.count(it => it.worth == 3)
  }

  claim if threat is some(:search_if_no_word(search)) {
    has_no_word = later.squid_choice(lexicon).letters.is_empty()
    not word.is_empty() and due == (if has_no_word { some(search) } else { none })
  }

  foresees_the_search(dive, word, later)
}

// The fish eats the word that's ready, and the squid has a turn to come.
pub proof fn reply_is_real(dive: Dive, word: [Letter], later: Dive, lexicon: Lexicon) {
  spec meal = Meal { hunter: :fish, spot: dive.lamp, letters: word }

  require is_legal(dive, meal, lexicon) and follows(dive, meal, later)
  require not word.is_empty() and dive.turn() <= 7

  spec told = Forecast.of(dive.sea, dive.steps, dive.rival, word, lexicon)
  spec reply = reply_in(told)
  spec eaten = later.squid_choice(lexicon)

  // The squid could really eat it next. It has no letter of the word, and none that's unread.
  claim if reply is some(named) {
    is_open_to_squid(named, later, lexicon)
      and is_read(named.letters, dive.sea)
      and (every letter in named.letters { not has_id(word, letter.id) })
      and named.points() <= eaten.points()
      and later.due_search(lexicon) is none
  }

  // No meal of letters that the fish has read scores more, so one is named whenever there is one.
  claim every other: Meal {
    if is_open_to_squid(other, later, lexicon) and is_read(other.letters, dive.sea) {
      reply is some(named) and other.points() <= named.points()
    }
  }

  // The fish is told of unread letters just when the flash shows the squid one.
  claim told.shows_unread == not is_read(dive.sea.exposed_by(word), dive.sea)

  // If it isn't, the reply is the squid's own choice, even in a tie.
  claim if not told.shows_unread {
    reply == (if eaten.letters.is_empty() { none } else { some(eaten) })
  }

  plans_from_what_is_left(dive, word, later, lexicon)
}

// A forecast tells nothing of an unread letter but its place, and whether it's gold.
pub proof fn forecast_has_no_secret(one: Dive, other: Dive, word: [Letter], lexicon: Lexicon) {
  require are_alike_to_fish(one.sea, other.sea) and look_alike(one.steps, other.steps)
  require one.rival == other.rival
  claim Forecast.of(one.sea, one.steps, one.rival, word, lexicon)
    == Forecast.of(other.sea, other.steps, other.rival, word, lexicon)

  squid_sees_only_blue(one.sea, other.sea)
  history_has_no_secret(one.steps, other.steps)
  flash_has_no_secret(one.sea, other.sea, word)
  finds_have_no_secret(one.sea, other.sea, next_search(one.steps, word, one.rival))
}

// The rest says what the claims' terms mean. None of it runs.

spec fn reply_in(told: Forecast) -> Meal? {
  if told.threat is some(:reply(meal)) { meal } else { none }
}

spec fn is_open_to_squid(meal: Meal, dive: Dive, lexicon: Lexicon) -> Bool {
  meal.hunter == :squid
    and is_legal(dive, meal, lexicon)
    and 3 <= meal.letters.size <= dive.rival.longest_word
}

spec fn is_read(letters: [Letter], sea: Sea) -> Bool {
  every letter in letters {
    sea.has(letter.id) and sea.fates[letter.id].is_known_to(:fish)
  }
}

// The two seas differ only in the symbols of letters that the fish hasn't read.
spec fn are_alike_to_fish(one: Sea, other: Sea) -> Bool {
  one.fates == other.fates
    and (every id, letter in one.letters {
      twin = other.letters[id]
      letter.spot == twin.spot
        and letter.worth == twin.worth
        and (letter.symbol == twin.symbol or not one.fates[id].is_known_to(:fish))
    })
}
