import ./helpers { sea_of }

fn warning_in(dive: Dive, word: [Letter], words: Lexicon) -> Warning? {
  Warning.of(dive.sea, dive.steps, dive.rival, word, words)
}

test "a squid that never finds a word brings a warning on the fish's first seven turns alone" {
  words = Lexicon("cat")
  var dive = Dive(sea_of(["xyz"]), :glass)
  while not dive.is_over() {
    is_warned = dive.is_turn_of(:fish) and dive.turn() <= 7
    expect (warning_in(dive, [], words) is not none) == is_warned
    _ = dive.let_squid_search(words)
    if dive.is_turn_of(:fish) { dive.feed_fish([], words) } else { dive.feed_squid(words) }
  }

  expect dive.sea.searches.size == 7 and warning_in(dive, [], words) is none
}
