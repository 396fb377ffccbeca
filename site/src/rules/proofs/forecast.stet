// Why a forecast comes true, and holds no secret. Nothing here runs.
part of forecast

// The meal adds its letters to the old lights, and staying dark leaves the sea as it was.
proof fn foresees_the_search(dive: Dive, word: [Letter], later: Dive) {
  require dive.is_turn_of(:fish)
  require follows(dive, Meal { hunter: :fish, spot: dive.lamp, letters: word }, later)

  spec count = dive.steps.size
  claim went_hungry(dive.steps) == (count > 0 and later.steps[count - 1].meal.letters.is_empty())
  claim next_search(later.steps, [], later.rival) == next_search(dive.steps, word, dive.rival)
  claim if word.is_empty() { later.sea == dive.sea }

  prove squid_spot(later.steps) == squid_spot(dive.steps)
  prove old_lights(later.steps) == old_lights(dive.steps) + word.map(it => it.spot)
  if word.is_empty() {
    prove takes_just_its_meal(later.steps[count])
    prove every id, fate in dive.sea.fates { later.sea.fates[id] == fate }
  }
}

// The planner is given just the letters that the squid will have and the fish has read.
proof fn plans_from_what_is_left(dive: Dive, word: [Letter], later: Dive, lexicon: Lexicon) {
  spec meal = Meal { hunter: :fish, spot: dive.lamp, letters: word }

  require is_legal(dive, meal, lexicon) and follows(dive, meal, later)
  require not word.is_empty() and dive.turn() <= 7

  spec left = dive.sea.left_open_by(word)
  claim reply_in(Forecast.of(dive.sea, dive.steps, dive.rival, word, lexicon))
    == squid.plan(left, dive.rival, lexicon)
  claim if is_read(dive.sea.exposed_by(word), dive.sea) { left == later.sea.food_for(:squid) }
  claim every other: Meal {
    if other.hunter == :squid {
      squid.could_eat(other, left, dive.rival, lexicon)
        == (is_open_to_squid(other, later, lexicon) and is_read(other.letters, dive.sea))
    }
  }

  leaves_open(later.steps[dive.steps.size])
}

proof fn leaves_open(step: Step) {
  require takes_just_its_meal(step)

  spec left = step.before.left_open_by(step.meal.letters)
  claim every id, letter in step.before.letters {
    left.has(letter)
      == (step.after.is_food_for(:squid, id) and step.before.fates[id].is_known_to(:fish))
  }

  claim if is_read(step.before.exposed_by(step.meal.letters), step.before) {
    left == step.after.food_for(:squid)
  }

  forecast_comes_true(step)
  if is_read(step.before.exposed_by(step.meal.letters), step.before) {
    leaves_all_open(step, step.before.letters.size)
  }
}

// The lists have the same order too, which is what settles a tie.
proof fn leaves_all_open(step: Step, count: Int) {
  require step.after.letters == step.before.letters and 0 <= count <= step.before.letters.size
  require every id, letter in step.before.letters {
    step.before.is_left_open(letter, step.meal.letters) == step.after.is_food_for(:squid, id)
  }

  claim step.before.letters[..count].filter(it => step.before.is_left_open(it, step.meal.letters))
    == step.after.letters[..count].filter(it => step.after.is_food_for(:squid, it.id))

  if count > 0 { leaves_all_open(step, count - 1) }
}

proof fn flash_has_no_secret(one: Sea, other: Sea, word: [Letter]) {
  require are_alike_to_fish(one, other)
  claim one.left_open_by(word) == other.left_open_by(word)
  claim exposes_unread(one, word) == exposes_unread(other, word)

  reply_has_no_secret(one, other, word, one.letters.size)
  prove every id, letter in one.letters {
    one.exposed_by(word).has(letter) == other.exposed_by(word).has(other.letters[id])
  }
}

proof fn reply_has_no_secret(one: Sea, other: Sea, word: [Letter], count: Int) {
  require are_alike_to_fish(one, other) and 0 <= count <= one.letters.size
  claim one.letters[..count].filter(it => one.is_left_open(it, word))
    == other.letters[..count].filter(it => other.is_left_open(it, word))

  if count > 0 { reply_has_no_secret(one, other, word, count - 1) }
}

proof fn finds_have_no_secret(one: Sea, other: Sea, search: Search) {
  require are_alike_to_fish(one, other)
  claim one.found_by(search).size == other.found_by(search).size
  claim one.found_by(search).count(it => it.worth == rich_worth)
    == other.found_by(search).count(it => it.worth == rich_worth)

  counts_have_no_secret(one, other, search, one.letters.size)
}

proof fn counts_have_no_secret(one: Sea, other: Sea, search: Search, count: Int) {
  require are_alike_to_fish(one, other) and 0 <= count <= one.letters.size

  spec ones =
    one.letters[..count].filter(it => not one.fates[it.id].is_flashed and search.covers(it.spot))
  spec others = other.letters[..count].filter(
    it => not other.fates[it.id].is_flashed and search.covers(it.spot)
  )
  claim ones.size == others.size
  claim ones.count(it => it.worth == rich_worth) == others.count(it => it.worth == rich_worth)

  if count > 0 { counts_have_no_secret(one, other, search, count - 1) }
}
