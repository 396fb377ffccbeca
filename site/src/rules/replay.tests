import ./account { Glimpse, glimpses }
import ./helpers { place, sea_of }
import ./journal { Journal }
import ./lexicon { Lexicon }
import ./meal { word_of }
import ./menu
import ./scatter { SeaNumber }
import ./squid { Rival }

fn summary(frame: Frame) -> Text {
  known = "{word_of(frame.sea.food_for(:fish))}/{word_of(frame.sea.food_for(:squid))}"
  "{frame.turn} {frame.meal?.word() else "-"} {known} {frame.fish_score}:{frame.squid_score}"
}

test "the frames show what each side knew, and the score, at the time" {
  words = Lexicon("cat dog")
  var dive = Dive(sea_of(["cat....x", "DOG", "eel"]), :glass)
  dive.swim(place(1, 0))
  dive.shine()
  dive.feed_fish(dive.sea.letters[..3].map(it => it), words)
  dive.feed_squid(words)
  dive.swim(place(7, 0))
  dive.shine()
  while not dive.is_over() {
    _ = dive.let_squid_search(words)
    if dive.is_turn_of(:fish) { dive.feed_fish([], words) } else { dive.feed_squid(words) }
  }

  expect summary(frame(dive, 0)) == "1 - CATO/ 0:0"
  expect summary(frame(dive, 1)) == "1 CAT DOG/DOG 3:0"
  expect summary(frame(dive, 2)) == "1 DOG EEL/EEL 3:9"
  expect summary(frame(dive, 3)) == "2 - XEEL/EEL 3:9"
  expect summary(frame(dive, last_frame)) == "8  XEEL/EEL 3:9"
  expect frame(dive, 2).lamp == place(1, 0) and frame(dive, 3).lamp == place(7, 0)
}

// The fish sweeps around a letter, and eats one of the words there or stays dark.
pub data Turn { letter: u8, dish: u8? }

pub fn play(edit journal: Journal, turn: Turn, words: Lexicon) {
  center = copy journal.dive.sea.letters[turn.letter % journal.dive.sea.letters.size].spot
  for step in [-60, 60, 0] { journal.sweep(Spot.clamped(center.x + step, center.y)) }
  dishes = menu.dishes(menu.in_reach(journal.dive), journal.dive.sea, words)
  letters = if turn.dish is some(dish) and not dishes.is_empty() {
    dishes[dish % dishes.size].letters
  } else {
    []
  }

  expect journal.end_turn(letters.map(it => it.id), words) is not none
}

test "every frame of a whole dive agrees with a plain account of it" (
  number: SeaNumber,
  rival: Rival,
  turns: [Turn; 8],
) {
  set_time_limit(120s)
  words = lexicon.built_in()
  var journal = Journal(number, rival)
  for turn in turns { play(edit journal, turn, words) }

  expected = glimpses(journal.logbook)
  expect expected.size == last_frame + 1
  for at, glimpse in expected {
    shown = frame(journal.dive, FrameNumber(at))
    expect glimpse == Glimpse {
      fish_knows: shown.sea.food_for(:fish),
      squid_knows: shown.sea.food_for(:squid),
      scores: (shown.fish_score, shown.squid_score),
      lamp: shown.lamp,
      squid: shown.squid,
    }
  }
}
