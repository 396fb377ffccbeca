import ./account { Glimpse, glimpses }
import ./lexicon { Lexicon }
import ./meal { word_of }
import ./samples { frames_of, lurked, place, sea_of }
import ./scatter { SeaNumber }
import ./squid { Rival }
import ./turns { Turn, play_dive }

fn summary(frame: Frame) -> Text {
  known = "{word_of(frame.sea.food_for(:fish))}/{word_of(frame.sea.food_for(:squid))}"
  "{frame.turn} {frame.meal?.word() else "-"} {known} {frame.fish_score}:{frame.squid_score}"
}

test "the frames show what each side knew, and the score, at the time" {
  words = Lexicon("cat dog")
  var dive = Dive(sea_of(["cat....x", "DOG", "eel"]), :glass)
  dive.swim(place(1, 0))
  dive.shine()
  dive.feed_fish(dive.sea.letters[..3].map(it => it), words)
  dive.feed_squid(words)
  dive.swim(place(7, 0))
  dive.shine()
  while not dive.is_over() {
    _ = dive.let_squid_search(words)
    if dive.is_turn_of(:fish) { dive.feed_fish([], words) } else { dive.feed_squid(words) }
  }

  frames = frames_of(dive)
  expect summary(frames[0]) == "1 - CATO/ 0:0"
  expect summary(frames[1]) == "1 CAT DOG/DOG 3:0"
  expect summary(frames[2]) == "1 DOG EEL/EEL 3:9"
  expect summary(frames[3]) == "2 - XEEL/EEL 3:9"
  expect summary(frames[frames.size - 1]) == "8  XEEL/EEL 3:9"
  expect frames[2].lamp == place(1, 0) and frames[3].lamp == place(7, 0)
}

test "a search has its own frame, and a turn still begins at its sweep" {
  dive = lurked(1, :glass, 8).dive(lexicon.built_in()) else panic("the dive doesn't open")
  frames = frames_of(dive)
  expect frames.size == 25
  expect [1, 2, 3, 4, 8].map(turn => first_frame_of(turn, dive)) == [0, 4, 7, 11, 23]
  expect frames[..4].map(it => it.found.size) == [0, 0, 9, 0]
  expect frames[9].squid == Spot { x: 140, y: 550 } and frames[9].found.size == 14
}

test "every frame of a whole dive agrees with a plain account of it" (
  number: SeaNumber,
  rival: Rival,
  turns: [Turn; 8],
) {
  set_time_limit(120s)
  journal = play_dive(number, rival, turns)
  expected = glimpses(journal.logbook)
  frames = frames_of(journal.dive)
  expect frames.size == expected.size == 23 + journal.logbook.moves.count(it => it is :search(_))
  for at, glimpse in expected {
    shown = frames[at]
    expect glimpse == Glimpse {
      fish_knows: shown.sea.food_for(:fish),
      squid_knows: shown.sea.food_for(:squid),
      scores: (shown.fish_score, shown.squid_score),
      lamp: shown.lamp,
      squid: shown.squid,
    }
  }
}
