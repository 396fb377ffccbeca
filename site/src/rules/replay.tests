import ./helpers { place, sea_of }
import ./lexicon { Lexicon }
import ./meal { word_of }

fn summary(frame: Frame) -> Text {
  known = "{word_of(frame.sea.food_for(:fish))}/{word_of(frame.sea.food_for(:squid))}"
  "{frame.turn} {frame.meal?.word() else "-"} {known} {frame.fish_score}:{frame.squid_score}"
}

test "the frames show what each side knew, and the score, at the time" {
  words = Lexicon("cat dog")
  var dive = Dive(sea_of(["cat....x", "DOG", "eel"]), :glass)
  dive.swim(place(1, 0))
  dive.shine()
  dive.feed_fish(dive.sea.letters[..3].map(it => it), words)
  dive.feed_squid(words)
  dive.swim(place(7, 0))
  dive.shine()
  while not dive.is_over() {
    if dive.is_turn_of(:fish) { dive.feed_fish([], words) } else { dive.feed_squid(words) }
  }

  expect summary(frame(dive, 0)) == "1 - CATO/ 0:0"
  expect summary(frame(dive, 1)) == "1 CAT DOG/DOG 3:0"
  expect summary(frame(dive, 2)) == "1 DOG EEL/EEL 3:9"
  expect summary(frame(dive, 3)) == "2 - XEEL/EEL 3:9"
  expect summary(frame(dive, last_frame)) == "8  XEEL/EEL 3:9"
  expect frame(dive, 2).lamp == place(1, 0) and frame(dive, 3).lamp == place(7, 0)
}
