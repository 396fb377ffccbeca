// What the fish could eat where it is, and what each meal would give away.
import ./choice { best_spelling, is_no_worse }
import ./dive { Dive, fish_reach, is_legal }
import ./lexicon { Lexicon }
import ./meal { Meal, due_for, is_richest_first, points_of, spell, spells, word_of, words_in }
import ./sea { Letter, Sea, exposed_among, only_the_risk_counts }

pub data Dish { word: Text, letters: List<Letter>, points: Int, exposed: Int }

// The rich letters come first, then those that give away least by themselves, and then the sea's
// own order. This order settles a tie between twins, since `best_spelling` takes the earliest, so a
// change to it changes which letters are eaten. The panel lists twins in the same order.
pub fn in_reach(dive: Dive) -> List<Letter> {
  claim every id, letter in dive.sea.letters {
    result.has(letter)
      == (dive.sea.is_food_for(:fish, id) and letter.spot.is_within(fish_reach, dive.lamp))
  }

  claim dive.sea.has_once_each(result) and is_richest_first(result)

  near = dive.sea.food_for(:fish).filter(it => it.spot.is_within(fish_reach, dive.lamp))
  near.sorted_by(it => (-Int(it.worth), dive.sea.exposed_by([it]).size))
}

// The dishes that score most come first, and the more discreet of those that tie.
pub fn dishes(pool: [Letter], sea: Sea, lexicon: Lexicon) -> List<Dish> {
  // Each dish is a word in the list that the pool spells, and its figures are true.
  claim every dish in result { is_served(dish, pool, sea, lexicon) }

  // No word is missing, or offered for less than some other choice of its letters would score.
  claim every letters: List<Letter> {
    if lexicon.has(word_of(letters)) and spells(letters, word_of(letters), pool) {
      any dish in result {
        dish.word == word_of(letters) and dish.points >= due_for(letters)
      }
    }
  }

  // Of the choices that score as much, none gives away fewer letters, or as few with less gold.
  claim every dish in result {
    every other: List<Letter> {
      if spells(other, dish.word, pool) { is_no_worse(dish.letters, other, sea) }
    }
  }

  claim every at in 1..result.size {
    (one, next) = (result[at - 1], result[at])
    one.points > next.points or (one.points == next.points and one.exposed <= next.exposed)
  }

  var found = List<Dish>()
  words = words_in(pool, lexicon)
  at_risk = sea.at_risk_from(pool)
  for at, word in words {
    invariant every dish in found { is_served(dish, pool, sea, lexicon) }
    invariant every done in words[..at] {
      any dish in found { dish.word == done }
    }

    invariant every dish in found {
      every other: List<Letter> {
        if spells(other, dish.word, pool) { is_no_worse(dish.letters, other, sea) }
      }
    }

    letters = best_spelling(word, [], pool, sea, at_risk)
      else panic("the pool can't spell one of its own words")
    proof only_the_risk_counts(sea, pool, letters)
    exposed = exposed_among(at_risk, letters).size
    found.push(Dish { word, letters, points: points_of(letters), exposed })
  }

  found.sorted_by(dish => (-dish.points, dish.exposed))
}

// The rules accept whatever is offered in reach, and accept no word that isn't spelled from there.
pub proof fn menu_is_fair(dive: Dive, letters: [Letter], lexicon: Lexicon) {
  require dive.is_turn_of(:fish) and not letters.is_empty()
  claim is_legal(dive, Meal { hunter: :fish, spot: dive.lamp, letters }, lexicon)
    == (lexicon.has(word_of(letters)) and spells(letters, word_of(letters), in_reach(dive)))
}

// So `dishes` doesn't panic, given the letters in reach.
pub proof fn words_in_reach_can_be_spelled(dive: Dive, lexicon: Lexicon) {
  spec pool = in_reach(dive)
  claim every word in words_in(pool, lexicon) {
    best_spelling(word, [], pool, dive.sea, dive.sea.at_risk_from(pool)) is not none
  }

  prove every word in words_in(pool, lexicon) {
    spell(word, pool) is some(letters) and spells(letters, word, pool)
  }
}

// The rest says what the claims' terms mean. None of it runs.

spec fn is_served(dish: Dish, pool: [Letter], sea: Sea, lexicon: Lexicon) -> Bool {
  lexicon.has(dish.word)
    and spells(dish.letters, dish.word, pool)
    and dish.points == due_for(dish.letters)
    and dish.exposed == sea.exposed_by(dish.letters).size
}
