// What the fish is told of the squid's next move.
import ./dive {
  Dive, follows, history_has_no_secret, is_legal, next_search, squid_spot, step_count,
}
import ./lexicon { Lexicon }
import ./meal { Meal }
import ./sea { Letter, Sea, rich_worth, squid_sees_only_blue }
import ./search { Search }
import ./squid { Rival }
import ./step { Step, look_alike, old_lights, takes_just_its_meal, went_hungry }

// The counts are of the letters that would be new to the squid, and of the gold among them.
pub type Warning =
  | if_dark(search: Search, count: Int, gold: Int)
  | if_no_word(search: Search)
  | reply(meal: Meal)

pub fn Warning.search(self) -> Search? {
  match self {
    :if_dark(search, _, _) | :if_no_word(search) => search
    :reply(_) => none
  }
}

// `word` is the one that's ready to eat, and is empty if there's none. This is given a dive's parts
// and not its lamp, so it needn't be asked again while that only moves.
pub fn Warning.of(
  sea: Sea,
  steps: [Step],
  rival: Rival,
  word: [Letter],
  lexicon: Lexicon,
) -> Warning? {
  // There's none during the squid's turn, or on the last turn.
  claim if steps.size is not 0 | 2 | 4 | 6 | 8 | 10 | 12 { result is none }

  if steps.size % 2 == 1 or steps.size >= step_count - 1 { return none }
  search = next_search(steps, word, rival)

  // To say what the squid would make of all that a flash shows would tell of unread letters.
  if not word.is_empty() {
    if squid.plan(sea.left_open_by(word), rival, lexicon) is some(meal) { return :reply(meal) }
    return if went_hungry(steps) { :if_no_word(search) } else { none }
  }

  if squid.plan(sea.food_for(:squid), rival, lexicon) is not none { return none }
  found = sea.found_by(search)
  :if_dark(search, found.size, found.count(it => it.worth == rich_worth))
}

// The fish eats the word that's ready, or stays dark if there's none. The search that's then due is
// the one that it was warned of, and there's none without a warning.
pub proof fn warning_comes_true(dive: Dive, word: [Letter], later: Dive, lexicon: Lexicon) {
  spec meal = Meal { hunter: :fish, spot: dive.lamp, letters: word }

  require is_legal(dive, meal, lexicon) and follows(dive, meal, later)

  spec warning = Warning.of(dive.sea, dive.steps, dive.rival, word, lexicon)
  spec due = later.due_search(lexicon)
  claim if warning is none { due is none }
  claim if warning is some(:if_dark(search, count, gold)) {
    found = later.sea.found_by(search)
    word.is_empty()
      and due == search
      and count == found.size
      and gold == found.count(it => it.worth == 3)
  }

  claim if warning is some(:if_no_word(search)) {
    has_no_word = later.squid_choice(lexicon).letters.is_empty()
    not word.is_empty() and due == (if has_no_word { some(search) } else { none })
  }

  // The meal adds its letters to the old lights, and staying dark leaves the sea as it was.
  spec count = dive.steps.size
  prove went_hungry(dive.steps) == (count > 0 and later.steps[count - 1].meal.letters.is_empty())
  prove squid_spot(later.steps) == squid_spot(dive.steps)
  prove old_lights(later.steps) == old_lights(dive.steps) + word.map(it => it.spot)
  prove next_search(later.steps, [], later.rival) == next_search(dive.steps, word, dive.rival)
  if word.is_empty() {
    prove takes_just_its_meal(later.steps[count])
    prove every id, fate in dive.sea.fates { later.sea.fates[id] == fate }
    prove later.sea == dive.sea
  }
}

// The two seas differ only in the symbols of letters that the fish hasn't read.
spec fn are_alike_to_fish(one: Sea, other: Sea) -> Bool {
  one.fates == other.fates
    and (every id, letter in one.letters {
      twin = other.letters[id]
      letter.spot == twin.spot
        and letter.worth == twin.worth
        and (letter.symbol == twin.symbol or not one.fates[id].is_known_to(:fish))
    })
}

// A warning tells nothing of an unread letter but its place, and whether it's gold.
pub proof fn warning_has_no_secret(one: Dive, other: Dive, word: [Letter], lexicon: Lexicon) {
  require are_alike_to_fish(one.sea, other.sea) and look_alike(one.steps, other.steps)
  require one.rival == other.rival
  claim Warning.of(one.sea, one.steps, one.rival, word, lexicon)
    == Warning.of(other.sea, other.steps, other.rival, word, lexicon)

  squid_sees_only_blue(one.sea, other.sea)
  history_has_no_secret(one.steps, other.steps)
  if next_search(one.steps, word, one.rival) returns search
      and next_search(other.steps, word, other.rival) returns twin {
    prove search == twin
    counts_have_no_secret(one.sea, other.sea, search, one.sea.letters.size)
    prove one.sea.found_by(search).size == other.sea.found_by(search).size
    prove one.sea.found_by(search).count(it => it.worth == rich_worth)
      == other.sea.found_by(search).count(it => it.worth == rich_worth)
  }
}

proof fn counts_have_no_secret(one: Sea, other: Sea, search: Search, count: Int) {
  require are_alike_to_fish(one, other) and 0 <= count <= one.letters.size

  spec ones =
    one.letters[..count].filter(it => not one.fates[it.id].is_flashed and search.covers(it.spot))
  spec others = other.letters[..count].filter(
    it => not other.fates[it.id].is_flashed and search.covers(it.spot)
  )
  claim ones.size == others.size
  claim ones.count(it => it.worth == rich_worth) == others.count(it => it.worth == rich_worth)

  if count > 0 { counts_have_no_secret(one, other, search, count - 1) }
}
