// What makes a meal legal, for either hunter, and what eating it does to the dive.
part of dive

pub type Refusal = out_of_turn | too_short | too_long | not_food | repeated | too_far | not_a_word

// Both hunters' meals are judged here.
pub fn Dive.objection(self, meal: Meal, lexicon: Lexicon) -> Refusal? {
  claim (result is none) == is_legal(self, meal, lexicon)

  letters = meal.letters
  if not @is_turn_of(meal.hunter) { return :out_of_turn }
  if letters.is_empty() { return none }
  if letters.size < shortest_word { return :too_short }
  if letters.size > longest_word { return :too_long }
  if not letters.all(it => @sea.is_food_for(meal.hunter, it.id) and @sea.letters[it.id] == it) {
    return :not_food
  }

  if has_repeat(letters) { return :repeated }
  if not letters.all(it => it.spot.is_within(@reach(meal.hunter), meal.spot)) { return :too_far }
  if not lexicon.has(word_of(letters)) { return :not_a_word }
  none
}

fn Dive.reach(self, hunter: Hunter) -> Radius {
  if hunter == :fish { fish_reach } else { @rival.reach }
}

fn has_repeat(letters: [Letter]) -> Bool {
  claim result == not are_distinct(letters)

  for later, letter in letters {
    if letters[..later].any(it => it.id == letter.id) { return true }
  }

  false
}

// The fish eats these letters where its lamp is. With no letters, it lets the turn go by.
pub fn Dive.feed_fish(edit self, letters: [Letter], lexicon: Lexicon) {
  spec meal = Meal { hunter: :fish, spot: old @lamp, letters }
  claim succeeds == is_legal(old self, meal, lexicon)
  claim if succeeds { follows(old self, meal, self) } else { identical(self, old self) }

  // The forecast comes true.
  claim if succeeds { gives_away(old @sea, @sea, (old @sea).exposed_by(letters)) }

  @take_step(Meal { hunter: :fish, spot: @lamp, letters }, lexicon)
  proof forecast_comes_true(@steps[@steps.size - 1])
}

fn Dive.take_step(edit self, meal: Meal, lexicon: Lexicon) {
  claim succeeds == is_legal(old self, meal, lexicon)
  claim if succeeds { follows(old self, meal, self) } else { identical(self, old self) }

  // A meal adds its due to its eater's score, and nothing to the other's.
  claim every hunter: Hunter {
    gain = if succeeds and hunter == meal.hunter { due_for(meal.letters) } else { 0 }
    earned_in(@steps, hunter) == earned_in(old @steps, hunter) + gain
  }

  if @objection(meal, lexicon) is some(refusal) { fail refusal }
  before = copy @sea
  @sea.eat(meal.hunter, meal.letters.map(it => it.id))
  @steps.push(Step { meal, search: @search, before, after: @sea })
  @search = none
  if meal.hunter == :squid { @charges = lamp_charges }
}

// The rest says what the claims' terms mean. None of it runs.

pub spec fn is_legal(dive: Dive, meal: Meal, lexicon: Lexicon) -> Bool {
  reach = if meal.hunter == :fish { fish_reach } else { dive.rival.reach }
  is_word = 3 <= meal.letters.size <= 6 and lexicon.has(word_of(meal.letters))
  dive.is_turn_of(meal.hunter)
    and (meal.letters.is_empty() or is_word)
    and are_distinct(meal.letters)
    and (every letter in meal.letters {
      dive.sea.is_food_for(meal.hunter, letter.id)
        and dive.sea.letters[letter.id] == letter
        and letter.spot.distance_squared(meal.spot) <= reach * reach
    })
}

// All that a meal does to a dive. The record that the replay shows is the sea itself, and the lamp
// is recharged only as a new turn begins.
pub spec fn follows(earlier: Dive, meal: Meal, later: Dive) -> Bool {
  step = Step { meal, search: earlier.search, before: earlier.sea, after: later.sea }
  later.steps == earlier.steps + [step]
    and later.search is none
    and later.charges == (if meal.hunter == :squid { 6 } else { earlier.charges })
    and later.lamp == earlier.lamp
    and later.rival == earlier.rival
}
