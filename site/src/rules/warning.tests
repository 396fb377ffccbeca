import ./helpers { place, sea_of }
import ./spot { Spot }

fn warning_in(dive: Dive, word: [Letter], words: Lexicon) -> Warning? {
  Warning.of(dive.sea, dive.steps, dive.rival, word, words)
}

test "a squid that never finds a word brings a warning on the fish's first seven turns alone" {
  words = Lexicon("cat")
  var dive = Dive(sea_of(["xyz"]), :glass)
  while not dive.is_over() {
    is_warned = dive.is_turn_of(:fish) and dive.turn() <= 7
    expect (warning_in(dive, [], words) is not none) == is_warned
    _ = dive.let_squid_search(words)
    if dive.is_turn_of(:fish) { dive.feed_fish([], words) } else { dive.feed_squid(words) }
  }

  expect dive.sea.searches.size == 7 and warning_in(dive, [], words) is none
}

// The reply to eating the first three letters, with the lamp shone from this far down their column.
fn reply_to(rows: [Str], lamp_rows: [Int], words: Str) -> Text? {
  var dive = Dive(sea_of(rows), :glass)
  for row in lamp_rows {
    dive.swim(Spot { ..place(1, 0), y: 60 + 50 * row })
    dive.shine()
  }

  some(:reply(meal, _)) = warning_in(dive, dive.sea.letters[..3], Lexicon(words)) else return none
  "{meal.word()} {meal.points()}"
}

test "a reply is made of letters that the flash shows, and has none of the meal's" {
  expect reply_to(["CAT", "dog"], [0, 2], "cat cot dog") == "DOG 3"
  expect reply_to(["CAT", "dog"], [0, 2], "cat cot") is none
  expect reply_to(["CAT", "...", "dog"], [0, 3], "cat dog") is none
}

test "a reply has no letter that the fish hasn't read" {
  expect reply_to(["CAT", "dog"], [0], "cat dog") is none

  // The lamp is spent before it reaches the S.
  expect reply_to(["CAT", "dogS"], [0, 2], "cat dog dogs") == "DOG 3"
}
