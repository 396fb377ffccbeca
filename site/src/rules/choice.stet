// Which letters the fish's word uses, where there are twins in reach. Flashes overlap, so the
// letters have to be chosen together.
import ./meal { due_for, points_of, spells }
import ./sea { Letter, Sea, exposed_among, only_the_risk_counts, rich_worth }

// A letter of the word that's being spelled. The game chose it, unless it was tapped.
pub data Pick { letter: Letter, is_tapped: Bool }

// Spells the word afresh. A place that was tapped in `picks` keeps its letter.
pub fn respell(word: [u8], picks: [Pick], pool: [Letter], sea: Sea) -> List<Pick>? {
  claim if result is some(chosen) {
    letters = chosen.map(it => it.letter)
    spells(letters, word, pool)
      and keeps_taps(letters, picks)
      and (every at, pick in chosen { pick.is_tapped == (at < picks.size and picks[at].is_tapped) })
  }

  claim every other: List<Letter> {
    if spells(other, word, pool) and keeps_taps(other, picks) {
      result is some(chosen) and is_no_worse(chosen.map(it => it.letter), other, sea)
    }
  }

  letters = try best_spelling(word, picks, pool, sea, sea.at_risk_from(pool))
  List.filled_by(letters.size, at => {
    Pick { letter: letters[at], is_tapped: is_tapped_at(picks, at) }
  })
}

// A tie goes to the choice that's earliest in the pool. `at_risk` is passed in so that all the
// words in reach can share it.
pub fn best_spelling(
  word: [u8],
  picks: [Pick],
  pool: [Letter],
  sea: Sea,
  at_risk: [Letter],
) -> List<Letter>? {
  proved require at_risk == sea.at_risk_from(pool)
  claim if result is some(letters) { spells(letters, word, pool) and keeps_taps(letters, picks) }
  claim every other: List<Letter> {
    if spells(other, word, pool) and keeps_taps(other, picks) {
      result is some(letters) and is_no_worse(letters, other, sea)
    }
  }

  choices = spellings(word, picks, pool)
  prove every letters in choices { exposed_among(at_risk, letters) == sea.exposed_by(letters) } by {
    only_the_risk_counts(sea, pool, letters)
  }

  top = try choices.map(points_of).max()
  choices.filter(it => points_of(it) == top).min_by(letters => cost_of(letters, at_risk))
}

fn cost_of(letters: [Letter], at_risk: [Letter]) -> (Int, Int) {
  exposed = exposed_among(at_risk, letters)
  (exposed.size, exposed.count(it => it.worth == rich_worth))
}

fn spellings(word: [u8], picks: [Pick], pool: [Letter]) -> List<List<Letter>> {
  claim every letters: List<Letter> {
    result.has(letters) == (spells(letters, word, pool) and keeps_taps(letters, picks))
  }

  symbol = word.last() else return [[]]
  last = word.size - 1
  twins = pool.filter(it => {
    it.symbol == symbol and (not is_tapped_at(picks, last) or it == picks[last].letter)
  })

  starts = spellings(word[..last], picks, pool)
  found = starts.flat_map(start => extended(start, twins))
  prove every letters: List<Letter> {
    if spells(letters, word, pool) and keeps_taps(letters, picks) {
      starts.has(letters[..last]) and extended(letters[..last], twins).has(letters)
    }
  }

  prove every start in starts {
    every letters in extended(start, twins) {
      spells(letters, word, pool) and keeps_taps(letters, picks)
    }
  }

  found
}

fn extended(start: [Letter], twins: [Letter]) -> List<List<Letter>> {
  twins.filter(twin => not start.any(it => it.id == twin.id)).map(twin => start + [twin])
}

fn is_tapped_at(picks: [Pick], at: Size) -> Bool { at < picks.size and picks[at].is_tapped }

// The rest says what the claims' terms mean. None of it runs.

pub spec fn keeps_taps(letters: [Letter], picks: [Pick]) -> Bool {
  every at, letter in letters {
    if at < picks.size and picks[at].is_tapped { letter == picks[at].letter }
  }
}

// It scores more, or the same and gives away fewer letters, or as many and no more gold ones.
pub spec fn is_no_worse(one: [Letter], other: [Letter], sea: Sea) -> Bool {
  (shown, instead) = (sea.exposed_by(one), sea.exposed_by(other))
  if due_for(one) != due_for(other) { return due_for(one) > due_for(other) }
  if shown.size != instead.size { return shown.size < instead.size }
  shown.count(it => it.worth == 3) <= instead.count(it => it.worth == 3)
}
