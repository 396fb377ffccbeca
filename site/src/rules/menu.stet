// What the fish could eat where it is, and what each meal would give away.
import ./dive { Dive, fish_reach }
import ./lexicon { Lexicon }
import ./meal { points_of, spell, words_in }
import ./sea { Letter, Sea }

pub data Dish { word: Text, letters: List<Letter>, points: Int, exposed: Int }

// The rich letters come first, and then those that give away least. So where there are two of a
// letter, spelling picks the one that the player probably wants.
pub fn in_reach(dive: Dive) -> List<Letter> {
  claim every letter in result { dive.sea.is_food_for(:fish, letter.id) }

  near = dive.sea.food_for(:fish).filter(it => it.spot.is_within(fish_reach, dive.lamp))
  near.sorted_by(it => (-Int(it.worth), dive.sea.exposed_by([it]).size))
}

// The dishes that score most come first, and the more discreet of those that tie.
pub fn dishes(pool: [Letter], sea: Sea, lexicon: Lexicon) -> List<Dish> {
  var found = List<Dish>()
  for word in words_in(pool, lexicon) {
    letters = spell(word, pool) else panic("the pool can't spell one of its own words")
    exposed = sea.exposed_by(letters).size
    found.push(Dish { word, letters, points: points_of(letters), exposed })
  }

  found.sorted_by(dish => (-dish.points, dish.exposed))
}
