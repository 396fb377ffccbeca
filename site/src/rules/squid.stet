// How the squid chooses a meal. It's never given the sea, only a list of letters that it knows.
import json { Json }
import ./lexicon { Lexicon }
import ./meal { Meal, points_of, spell, words_in }
import ./sea { Letter }
import ./spot { Radius }

pub table Rival | title: Str    | reach: Radius | longest_word: Int {
  bobtail       | "Bobtail"     | 160           | 5
  glass         | "Glass squid" | 230           | 6
  giant         | "Giant squid" | 320           | 6
}

pub Rival is Json

// The squid can settle over any letter that it knows, and takes the word that scores most.
pub fn plan(known: [Letter], rival: Rival, lexicon: Lexicon) -> Meal? {
  claim if result is some(meal) {
    meal.hunter == :squid and (every letter in meal.letters { known.has(letter) })
  }

  richest_first = known.sorted_by(it => -Int(it.worth))
  var best: Meal? = none
  for perch in known {
    pool = richest_first.filter(it => it.spot.is_within(rival.reach, perch.spot))
    letters = best_word(pool, rival.longest_word, lexicon)
    if points_of(letters) > (best?.points() else 0) {
      best = Meal { hunter: :squid, spot: perch.spot, letters }
    }
  }

  best
}

// This is empty if the pool spells nothing.
fn best_word(pool: [Letter], longest: Int, lexicon: Lexicon) -> List<Letter> {
  claim every letter in result { pool.has(letter) }

  var best = List<Letter>()
  for word in words_in(pool, lexicon) {
    if word.size > longest { continue }
    letters = spell(word, pool) else continue
    if points_of(letters) > points_of(best) { best = letters }
  }

  best
}
