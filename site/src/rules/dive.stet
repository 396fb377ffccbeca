// One game. The fish and the squid take steps in turn, and the fish has both the first and the
// last. This file has what's true of every dive, and dive/ has the moves that change one.
import ./lexicon { Lexicon, longest_word, shortest_word }
import ./meal { Meal, due_for, word_of }
import ./sea { Fate, Hunter, Letter, Sea, are_alike_in_blue, is_searched, squid_sees_only_blue }
import ./search { Search, darkest_post }
import ./spot { Radius, Spot, sea_height, sea_width }
import ./squid { Rival }
import ./step {
  Step, account_for, earned_in, forecast_comes_true, gives_away, look_alike, old_lights,
  takes_just_its_meal, went_hungry,
}

part dive/lamp, dive/eating, dive/squid_turn, proofs/dive

pub const turn_count = 8
pub const step_count = 2 * turn_count - 1
pub const lamp_charges = 6
pub const beam_radius = 70
pub const fish_reach = 145
pub const squid_start = Spot { x: sea_width - 190, y: 120 }

pub type Dive {
  pub readonly rival: Rival,
  pub readonly sea: Sea,
  pub readonly lamp: Spot,
  pub readonly charges: Int,
  pub readonly steps: List<Step>,
  // The search that the squid has just made, until it becomes part of its step.
  pub readonly search: Search?,
}
  claim 0 <= @charges <= lamp_charges and @steps.size <= step_count
  // The hunters take turns, and the fish begins.
  claim every index, step in @steps { (step.meal.hunter == :fish) == (index % 2 == 0) }
  // A step takes its meal out of the sea, and no letter goes in any other way.
  claim every step in @steps {
    takes_just_its_meal(step) and step.before.letters == @sea.letters
  }
  claim account_for(@steps, @sea)
  // The fish chooses from the sea that the squid left, with only that turn's sweep added. That's a
  // letter for each charge that it has spent.
  claim if @steps.size % 2 == 0 {
    is_swept(left_for(@steps.size, @steps, @sea), @sea.fates, 6 - @charges)
  }
  claim every index, step in @steps {
    if index % 2 == 0 {
      any count in 0..=6 {
        is_swept(left_for(index, @steps, @sea), step.before.fates, count)
      }
    }
  }
  // Nothing but one search changes the sea between the fish's meal and the squid's answer.
  claim every index in 1..@steps.size {
    if index % 2 == 1 {
      is_searched(@steps[index - 1].after, @steps[index].search, @steps[index].before)
    }
  }
  claim if @steps.size % 2 == 1 { is_searched(@steps[@steps.size - 1].after, @search, @sea) }
  // There's no search at any other time.
  claim @search is none or (@steps.size % 2 == 1 and @steps.size < step_count)
  claim if @steps.size % 2 == 0 { @sea.searches == searches_before(@steps.size, @steps) }
  claim every index, step in @steps {
    if index % 2 == 0 {
      step.search is none and step.before.searches == searches_before(index, @steps)
    }
  }
  // A hunter only ever eats letters that it knew, and they stay its own.
  claim every step in @steps {
    every letter in step.meal.letters {
      step.before.is_food_for(step.meal.hunter, letter.id)
        and @sea.has(letter.id)
        and @sea.fates[letter.id].eater == some(step.meal.hunter)
    }
  }
  // No letter is eaten twice, in one meal or in two.
  claim every step in @steps { are_distinct(step.meal.letters) }
  claim every later in 0..@steps.size {
    every earlier in 0..later { share_no_letter(@steps[earlier].meal, @steps[later].meal) }
  }
  // The past is never rewritten, and the rival stays the same.
  claim every method {
    @rival == old @rival
      and @steps.size >= old @steps.size
      and @steps[..old @steps.size] == old @steps
  }
  // Only shining lights a letter.
  claim every method except [shine] {
    every id, fate in old @sea.fates { @sea.fates[id].is_lamplit == fate.is_lamplit }
  }

pub fn Dive.new(sea: Sea, rival: Rival) -> Dive {
  proved require sea.is_untouched()
  claim result.sea == sea and result.rival == rival
  claim result.steps.is_empty() and result.charges == 6

  lamp = Spot { x: sea_width / 2, y: sea_height / 2 }
  Dive { rival, sea, lamp, charges: lamp_charges, steps: [], search: none }
}

// The fish has eight steps, and the squid the seven between them.
pub fn Dive.is_over(self) -> Bool {
  claim result == (@steps.size == 8 + 7)

  @steps.size == step_count
}

pub fn Dive.is_turn_of(self, hunter: Hunter) -> Bool {
  claim if hunter == :fish { result == (@steps.size is 0 | 2 | 4 | 6 | 8 | 10 | 12 | 14) }
  claim if hunter == :squid { result == (@steps.size is 1 | 3 | 5 | 7 | 9 | 11 | 13) }

  not @is_over() and (hunter == :fish) == (@steps.size % 2 == 0)
}

pub fn Dive.turn(self) -> Int {
  claim 1 <= result <= 8 and 2 * (result - 1) <= @steps.size < 2 * result

  @steps.size / 2 + 1
}

pub fn Dive.score(self, hunter: Hunter) -> Int {
  claim result == earned_in(@steps, hunter)

  score_in(@steps, hunter)
}

pub fn score_in(steps: [Step], hunter: Hunter) -> Int {
  claim result == earned_in(steps, hunter)

  steps.sum(step => if step.meal.hunter == hunter { step.meal.points() } else { 0 })
}

// The rest says what the claims' terms mean. None of it runs.

spec fn are_distinct(letters: [Letter]) -> Bool {
  every later in 0..letters.size {
    every earlier in 0..later { letters[earlier].id != letters[later].id }
  }
}

spec fn share_no_letter(one: Meal, other: Meal) -> Bool {
  every a in one.letters {
    every b in other.letters { a.id != b.id }
  }
}

// The sea as the step before this one left it. Before the first, it's all dark.
pub spec fn left_for(index: Int, steps: [Step], sea: Sea) -> [Fate] {
  require 0 <= index <= steps.size

  if index == 0 { sea.fates.map(_ => Fate {}) } else { steps[index - 1].after.fates }
}

// The searches that had been made by then, which no sweep changes.
pub spec fn searches_before(index: Int, steps: [Step]) -> [Search] {
  require 0 <= index <= steps.size

  if index == 0 { [] } else { steps[index - 1].after.searches }
}
