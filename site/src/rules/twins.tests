// A plain model of the choice between twins, which shares no code with the rules.
import ./choice { respell }
import ./dive { Dive }
import ./lexicon { Lexicon }
import ./logbook { swept }
import ./menu
import ./scatter { SeaNumber, sea_numbered }
import ./sea { Letter, Sea }
import ./spot { Spot }
import ./turns { cross_around, dish_in_reach, spot_of_letter }

pub fn all_choices(word: [u8], pool: [Letter]) -> List<List<Letter>> {
  if word.is_empty() { return [[]] }
  pool.filter(it => it.symbol == word[0]).flat_map(first => {
    all_choices(word[1..], pool.filter(it => it != first)).map(rest => [first] + rest)
  })
}

// The least of these is best: the worth that's forgone, the letters given away, and the gold ones.
pub fn figures(letters: [Letter], sea: Sea) -> (Int, Int, Int) {
  shown = sea.letters.filter(letter => {
    not sea.fates[letter.id].is_flashed and not letters.has(letter) and letters.any(it => {
      F64(it.spot.x - letter.spot.x).hypot(F64(it.spot.y - letter.spot.y)) <= 95.0
    })
  })

  (-letters.sum(it => Int(it.worth)), shown.size, shown.count(it => it.worth == 3))
}

// The fish lights up to 18 letters around one place. It may eat there once, so some are blue.
data Visit { sea: SeaNumber, letter: u8, dish: u8? }

// The squid is given no words, so it leaves all of them for the fish.
fn crowded_dive(visit: Visit, words: Lexicon) -> Dive {
  var dive = Dive(sea_numbered(visit.sea), :bobtail)
  center = spot_of_letter(visit.letter, dive.sea)
  for dish in [visit.dish, none, none] {
    for spot in cross_around(center, 70) { dive = swept(dive, spot) }
    dive.feed_fish(dish_in_reach(dive, dish, words), words)
    _ = dive.let_squid_search(Lexicon(""))
    dive.feed_squid(Lexicon(""))
  }

  dive
}

// Returns the number of choices that there were.
fn check_menu(pool: [Letter], sea: Sea, words: Lexicon) -> Int {
  var count = 0
  for dish in menu.dishes(pool, sea, words) {
    choices = all_choices(dish.word, pool)
    expect choices.has(dish.letters) and dish.exposed == figures(dish.letters, sea).1
    expect figures(dish.letters, sea) == choices.map(it => figures(it, sea)).min()
    expect respell(dish.word, [], pool, sea)?.map(it => it.letter) == dish.letters
    count += choices.size
  }

  count
}

test "no word in reach has a better choice of letters than the one that's offered" (visit: Visit) {
  set_time_limit(120s)
  words = lexicon.built_in()
  dive = crowded_dive(visit, words)
  _ = check_menu(menu.in_reach(dive), dive.sea, words)
}

// Of the fullest circles in all the seas, this has the most choices: ADDEEEEIMORRSSSTTW.
test "the menu is right where there are four of a letter" {
  set_time_limit(120s)
  sea = sea_numbered(29690)
  pool = sea.letters.filter(it => it.spot.is_within(145, Spot { x: 180, y: 165 }))
  expect check_menu(pool, sea, lexicon.built_in()) > 31_000
}
