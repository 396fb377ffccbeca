// What the fish is told of the squid's next search.
import ./dive { Dive, follows, is_legal, next_search, step_count }
import ./lexicon { Lexicon }
import ./meal { Meal }
import ./sea { Letter, Sea, rich_worth }
import ./search { Search }
import ./squid { Rival }
import ./step { Step, went_hungry }

// The counts are of the letters that would be new to the squid, and of the gold among them.
pub type Warning = if_dark(search: Search, count: Int, gold: Int) | if_no_word(search: Search)

pub fn Warning.search(self) -> Search {
  match self {
    :if_dark(search, _, _) | :if_no_word(search) => search
  }
}

// `word` is the one that's ready to eat, and is empty if there's none. This is given a dive's parts
// and not its lamp, so it needn't be asked again while that only moves.
pub fn Warning.of(
  sea: Sea,
  steps: [Step],
  rival: Rival,
  word: [Letter],
  lexicon: Lexicon,
) -> Warning? {
  // There's none during the squid's turn, or on the last turn.
  claim if steps.size is not 0 | 2 | 4 | 6 | 8 | 10 | 12 { result is none }

  if steps.size % 2 == 1 or steps.size >= step_count - 1 { return none }
  search = next_search(steps, word, rival)

  // To say whether the squid would find a word after a flash would tell of unread letters.
  if not word.is_empty() {
    return if went_hungry(steps) { :if_no_word(search) } else { none }
  }

  if squid.plan(sea.food_for(:squid), rival, lexicon) is not none { return none }
  found = sea.found_by(search)
  :if_dark(search, found.size, found.count(it => it.worth == rich_worth))
}

// The fish eats the word that's ready, or stays dark if there's none. The search that's then due is
// the one that it was warned of, and there's none without a warning.
pub proof fn warning_comes_true(dive: Dive, word: [Letter], later: Dive, lexicon: Lexicon) {
  spec meal = Meal { hunter: :fish, spot: dive.lamp, letters: word }

  require is_legal(dive, meal, lexicon) and follows(dive, meal, later)

  spec warning = Warning.of(dive.sea, dive.steps, dive.rival, word, lexicon)
  spec due = later.due_search(lexicon)
  claim if warning is none { due is none }
  claim if warning is some(:if_dark(search, count, gold)) {
    found = later.sea.found_by(search)
    word.is_empty()
      and due == search
      and count == found.size
      and gold == found.count(it => it.worth == 3)
  }

  claim if warning is some(:if_no_word(search)) {
    has_no_word = later.squid_choice(lexicon).letters.is_empty()
    not word.is_empty() and due == (if has_no_word { some(search) } else { none })
  }
}
