import ./journal { Journal }
import ./samples { place, sea_of }
import ./scatter { SeaNumber }
import ./spot { Spot }
import ./squid_model { best_points, shown_in_blue }
import ./turns { play_turn }

fn forecast_in(dive: Dive, word: [Letter], words: Lexicon) -> Forecast {
  Forecast.of(dive.sea, dive.steps, dive.rival, word, words)
}

test "a squid that never finds a word brings a warning on the fish's first seven turns alone" {
  words = Lexicon("cat")
  var dive = Dive(sea_of(["xyz"]), :glass)
  while not dive.is_over() {
    is_warned = dive.is_turn_of(:fish) and dive.turn() <= 7
    expect (forecast_in(dive, [], words) != Forecast {}) == is_warned
    _ = dive.let_squid_search(words)
    if dive.is_turn_of(:fish) { dive.feed_fish([], words) } else { dive.feed_squid(words) }
  }

  expect dive.sea.searches.size == 7 and forecast_in(dive, [], words) == Forecast {}
}

// The reply to eating the first three letters, with the lamp shone from this far down their column.
fn reply_to(rows: [Str], lamp_rows: [Int], words: Str) -> Text? {
  var dive = Dive(sea_of(rows), :glass)
  for row in lamp_rows {
    dive.swim(Spot { ..place(1, 0), y: 60 + 50 * row })
    dive.shine()
  }

  told = forecast_in(dive, dive.sea.letters[..3], Lexicon(words))
  some(:reply(meal)) = told.threat else return none
  "{meal.word()} {meal.points()}"
}

test "a reply is made of letters that the flash shows, and has none of the meal's" {
  expect reply_to(["CAT", "dog"], [0, 2], "cat cot dog") == "DOG 3"
  expect reply_to(["CAT", "dog"], [0, 2], "cat cot") is none
  expect reply_to(["CAT", "...", "dog"], [0, 3], "cat dog") is none
}

test "a reply has no letter that the fish hasn't read" {
  expect reply_to(["CAT", "dog"], [0], "cat dog") is none

  // The lamp is spent before it reaches the S.
  expect reply_to(["CAT", "dogS"], [0, 2], "cat dog dogs") == "DOG 3"
}

// The rest play random dives in real seas, and compare what was said with the squid's plain model.
test "a meal gives away just the letters that were forecast" (
  number: SeaNumber,
  turns: [(Spot, u8); 4],
) {
  set_time_limit(120s)
  words = lexicon.built_in()
  var journal = Journal(number, :glass)
  for (center, dish) in turns {
    known_before = shown_in_blue(journal.dive)
    dive = play_turn(edit journal, center, dish, words)
    step = copy dive.steps[dive.steps.size - 1]
    newly_known = shown_in_blue(dive).filter(letter => not known_before.has(letter))
    expect step.before.exposed_by(step.meal.letters) == newly_known
  }
}

test "each search is the one that was warned of, and shows as many letters as was said" (
  number: SeaNumber,
  rival: Rival,
  turns: [(Spot, u8); 4],
) {
  set_time_limit(120s)
  words = lexicon.built_in()
  var journal = Journal(number, rival)
  for (center, dish) in turns {
    var dive = play_turn(edit journal, center, dish, words)
    last = dive.steps.size - 1
    step = copy dive.steps[last]
    told = Forecast.of(step.before, dive.steps[..last], rival, step.meal.letters, words)
    known = shown_in_blue(dive)
    shows_unread = known.any(it => not step.before.is_food_for(:fish, it.id))
    if dive.let_squid_search(words) {
      found = shown_in_blue(dive).filter(it => not known.has(it))
      search = dive.search else panic("it has just searched")
      gold = found.count(it => it.worth == 3)
      is_dark = step.meal.letters.is_empty()
      expect told
        == (if is_dark {
          Forecast { threat: :search_if_dark(search, found.size, gold) }
        } else {
          Forecast { threat: :search_if_no_word(search), shows_unread }
        })
    } else {
      expect told == Forecast { shows_unread }
        or (told.threat is some(:search_if_no_word(_) | :reply(_))
          and best_points(known, rival, words) > 0)
    }
  }
}

test "a reply is the best word that's left among the letters that the fish has read" (
  number: SeaNumber,
  rival: Rival,
  turns: [(Spot, u8); 4],
) {
  set_time_limit(120s)
  words = lexicon.built_in()
  var journal = Journal(number, rival)
  for (center, dish) in turns {
    known_before = shown_in_blue(journal.dive)
    dive = play_turn(edit journal, center, dish, words)
    last = dive.steps.size - 1
    step = copy dive.steps[last]
    known = shown_in_blue(dive)
    read_ones = known.filter(it => known_before.has(it) or step.before.fates[it.id].is_lamplit)
    best = if step.meal.letters.is_empty() { 0 } else { best_points(read_ones, rival, words) }
    told = Forecast.of(step.before, dive.steps[..last], rival, step.meal.letters, words)
    if told.threat is some(:reply(meal)) {
      expect told.shows_unread == (read_ones != known)
      expect meal.points() == best and meal.letters.all(it => read_ones.has(it))
      expect dive.objection(meal, words) is none
      if read_ones == known { expect meal == dive.squid_choice(words) }
    } else {
      expect best == 0
    }
  }
}
