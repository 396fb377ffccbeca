import ./rules/journal { Journal }
import ./rules/lexicon { Lexicon }
import ./rules/menu
import ./rules/replay { first_frame_of }
import ./rules/samples { frames_of, sea_of }
import ./rules/scatter { SeaNumber }
import ./rules/search { Search }
import ./rules/spot { Spot }
import ./rules/squid { Rival }
import ./rules/turns { Turn, cross_around, spot_of_letter }

test "the forecast counts the letters that would be shown, and the gold among them" {
  letters = sea_of(["aBc"]).letters
  expect of_exposure([]) == "The flash will show the squid nothing new."
  expect of_exposure(letters[..1]) == "The flash will show the squid 1 new letter."
  expect of_exposure(letters) == "The flash will show the squid 3 new letters (1 gold)."
}

test "a search's letters are counted in the same words" {
  expect of_search([]) == "The squid searched and saw nothing new."
  expect of_search(sea_of(["A"]).letters) == "The squid searched and saw 1 new letter (1 gold)."
}

test "so are a warning's" {
  search = Search { post: Spot { x: 140, y: 150 }, radius: 130 }
  start = "If you stay dark, the squid will search and see"
  expect of_forecast(Forecast { threat: :search_if_dark(search, 0, 0) }) == "{start} nothing new."
  expect of_forecast(Forecast { threat: :search_if_dark(search, 1, 0) }) == "{start} 1 new letter."
  expect of_forecast(Forecast { threat: :search_if_dark(search, 9, 4) })
    == "{start} 9 new letters (4 gold)."
}

test "a reply has its word and its points" {
  meal = Meal { hunter: :squid, spot: Spot { x: 150, y: 100 }, letters: sea_of(["cAts"]).letters }
  expect of_forecast(Forecast { threat: :reply(meal) }) == "It could then eat CATS for 7."
  expect of_forecast(Forecast { threat: :reply(meal), shows_unread: true })
    == "It could then eat CATS for 7. Unread letters may give it more."
}

// The fish lights the letters around one place, over several turns, and tries a few words there.
test "a forecast that doesn't speak of unread letters is the whole story" (
  number: SeaNumber,
  rival: Rival,
  letter: u8,
) {
  set_time_limit(120s)
  words = lexicon.built_in()
  var journal = Journal(number, rival)
  center = spot_of_letter(letter, journal.dive.sea)
  for _ in 1..=4 {
    for spot in [center] + cross_around(center, 90) { journal.sweep(spot) }
    dive = copy journal.dive
    dishes = menu.dishes(menu.in_reach(dive), dive.sea, words)
    for dish in dishes[max(dishes.size - 3, 0)..] {
      told = of_forecast(Forecast.of(dive.sea, dive.steps, rival, dish.letters, words)) else ""
      var later = copy dive
      later.feed_fish(dish.letters, words)
      meal = later.squid_choice(words)
      if told.contains("Unread letters") {
        expect later.sea.food_for(:squid).any(it => not dive.sea.is_food_for(:fish, it.id))
      } else if meal.letters.is_empty() {
        expect told == "" or told == "If it finds no word, it will search."
      } else {
        expect told == "It could then eat {meal.word()} for {meal.points()}."
      }
    }

    expect journal.end_turn([], words) is not none
  }
}

fn result_of(meal_size: Int) -> Text {
  words = Lexicon("cat")
  var dive = Dive(sea_of(["cat"]), :glass)
  dive.swim(Spot { x: 150, y: 100 })
  dive.shine()
  dive.feed_fish(dive.sea.letters[..meal_size].map(it => it), words)
  of_result(dive)
}

test "the result says when the fish has won, and when neither has" {
  expect result_of(3) == "You win, 3 to 0" and result_of(0) == "A tie, at 0 each"
}

test "the replay tells of a sweep in just the turns that spent a charge" (
  number: SeaNumber,
  sweeps: [Spot?; 8],
) {
  set_time_limit(120s)
  words = lexicon.built_in()
  var journal = Journal(number, :glass), expected = List<Text>()
  for index, sweep in sweeps {
    if sweep is some(at) { journal.sweep(at) }
    deed = if journal.dive.charges < 6 { "swept the lamp" } else { "lit no letters" }
    expected.push("Turn {index + 1}. You {deed}.")
    expect journal.end_turn([], words) is not none
  }

  frames = frames_of(journal.dive)
  for index, caption in expected {
    expect of_frame(frames[first_frame_of(index + 1, journal.dive)]) == caption
  }
}
