// How the squid chooses a meal. It's never given the sea, only a list of letters that it knows.
import json { Json }
import ./lexicon { Lexicon }
import ./meal {
  Meal, have_own_ids, is_richest_first, middle_of, points_of, spell, spells, word_of, words_in,
}
import ./patch { Patch, whole_sea }
import ./sea { Letter }
import ./spot { Radius }

pub table Rival | title: Str    | reach: Radius | longest_word: Int | search_radius: Radius {
  bobtail       | "Bobtail"     | 160           | 5                 | 130
  glass         | "Glass squid" | 230           | 6                 | 155
  giant         | "Giant squid" | 320           | 6                 | 180
}

pub Rival is Json

// The squid can settle anywhere, and takes the word that scores most.
pub fn plan(known: [Letter], rival: Rival, lexicon: Lexicon) -> Meal? {
  claim if result is some(meal) {
    meal.hunter == :squid and could_eat(meal, known, rival, lexicon)
  }

  claim if have_own_ids(known) {
    every other: Meal {
      if could_eat(other, known, rival, lexicon) { other.points() <= (result?.points() else 0) }
    }
  }

  // Each split halves a patch, so planning goes only about twenty calls deep.
  claim never panics except ["deep recursion"]
  claim terminates

  richest_first = known.sorted_by(it => -Int(it.worth))
  words = words_in(known, lexicon).filter(word => word.size <= rival.longest_word)
  var best: Meal? = none
  prove every other: Meal {
    if could_eat(other, known, rival, lexicon) {
      words.has(word_of(other.letters))
        and spells(other.letters, word_of(other.letters), richest_first)
    }
  }

  improve(edit best, whole_sea, richest_first, words, rival.reach)
  best
}

// Replaces `best` if a spot in the patch has a better meal. No spot there can beat the top word of
// all the letters that the patch reaches. So it's split only if that word is better, and may be too
// spread out to eat.
fn improve(edit best: Meal?, patch: Patch, known: [Letter], words: [Text], reach: Radius) {
  claim best == old best
    or (best is some(meal)
      and meal.hunter == :squid
      and (any word in words { spells(meal.letters, word, known) })
      and is_within(meal, whole_sea, reach))
  claim (best?.points() else 0) >= ((old best)?.points() else 0)
  claim if have_own_ids(known) and is_richest_first(known) {
    every word in words {
      every other: Meal {
        if spells(other.letters, word, known) and is_within(other, patch, reach) {
          other.points() <= (best?.points() else 0)
        }
      }
    }
  }

  decreases (patch.right - patch.left) + (patch.bottom - patch.top)

  pool = known.filter(it => it.spot.is_within(reach, patch.nearest_to(it.spot)))
  prove if is_richest_first(known) { is_richest_first(pool) }
  prove every word in words {
    every other: Meal {
      if spells(other.letters, word, known) and is_within(other, patch, reach) {
        spells(other.letters, word, pool)
      }
    }
  }

  (better, top) = weigh(words, pool, best?.points() else 0)
  if better.is_empty() { return }
  spot = patch.nearest_to(middle_of(top))
  if top.all(it => it.spot.is_within(reach, spot)) {
    best = Meal { hunter: :squid, spot, letters: top }
    return
  }

  (one, other) = patch.halves()
  improve(edit best, one, pool, better, reach)
  improve(edit best, other, pool, better, reach)
}

// Returns the words that the pool spells for more than `to_beat`, and the letters of its top word.
fn weigh(words: [Text], pool: [Letter], to_beat: Int) -> (List<Text>, List<Letter>) {
  var better = List<Text>(), top = List<Letter>()
  for at, word in words {
    invariant every kept in better { words.has(kept) }
    invariant top.is_empty() or (any spelled in words { spells(top, spelled, pool) })
    invariant if have_own_ids(pool) and is_richest_first(pool) {
      every done in words[..at] {
        every other: List<Letter> {
          if spells(other, done, pool) {
            points_of(other) <= points_of(top) and (points_of(other) <= to_beat or better.has(done))
          }
        }
      }
    }

    letters = spell(word, pool) else continue
    if points_of(letters) > to_beat { better.push(word) }
    if points_of(letters) > points_of(top) { top = letters }
  }

  (better, top)
}

// The rest says what the claims' terms mean. None of it runs.

pub spec fn could_eat(meal: Meal, known: [Letter], rival: Rival, lexicon: Lexicon) -> Bool {
  meal.letters.size <= rival.longest_word
    and lexicon.has(word_of(meal.letters))
    and spells(meal.letters, word_of(meal.letters), known)
    and is_within(meal, whole_sea, rival.reach)
}

// The meal is eaten in the patch, from a spot that reaches all of its letters.
spec fn is_within(meal: Meal, patch: Patch, reach: Radius) -> Bool {
  patch.has(meal.spot)
    and (every letter in meal.letters { letter.spot.distance_squared(meal.spot) <= reach * reach })
}
