// How the squid chooses a meal. It's never given the sea, only a list of letters that it knows.
import json { Json }
import ./lexicon { Lexicon }
import ./meal { Meal, points_of, spell, words_in }
import ./patch { Patch, whole_sea }
import ./sea { Letter }
import ./spot { Radius, Spot }

pub table Rival | title: Str    | reach: Radius | longest_word: Int {
  bobtail       | "Bobtail"     | 160           | 5
  glass         | "Glass squid" | 230           | 6
  giant         | "Giant squid" | 320           | 6
}

pub Rival is Json

// The squid can settle anywhere, and takes the word that scores most.
pub fn plan(known: [Letter], rival: Rival, lexicon: Lexicon) -> Meal? {
  claim if result is some(meal) {
    meal.hunter == :squid and (every letter in meal.letters { known.has(letter) })
  }

  richest_first = known.sorted_by(it => -Int(it.worth))
  words = words_in(known, lexicon).filter(word => word.size <= rival.longest_word)
  var best: Meal? = none
  improve(edit best, whole_sea, richest_first, words, rival.reach)
  best
}

// Replaces `best` if a spot in the patch has a better meal. No spot can beat the top word from all
// the letters that the patch reaches, so it's only split when that word is better but too spread
// out.
fn improve(edit best: Meal?, patch: Patch, known: [Letter], words: [Text], reach: Radius) {
  pool = known.filter(it => it.spot.is_within(reach, patch.nearest_to(it.spot)))
  to_beat = best?.points() else 0
  var better = List<Text>(), top = List<Letter>()
  for word in words {
    letters = spell(word, pool) else continue
    if points_of(letters) > to_beat { better.push(word) }
    if points_of(letters) > points_of(top) { top = letters }
  }

  if better.is_empty() { return }
  spot = patch.nearest_to(middle_of(top))
  if top.all(it => it.spot.is_within(reach, spot)) {
    best = Meal { hunter: :squid, spot, letters: top }
    return
  }

  (one, other) = patch.halves()
  improve(edit best, one, pool, better, reach)
  improve(edit best, other, pool, better, reach)
}

fn middle_of(letters: [Letter]) -> Spot {
  x = letters.sum(it => Int(it.spot.x)) / letters.size
  y = letters.sum(it => Int(it.spot.y)) / letters.size
  Spot.clamped(x, y)
}
