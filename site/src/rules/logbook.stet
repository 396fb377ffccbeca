// A dive as it's saved. The moves are played again through the rules, so no saved text can make a
// dive that breaks them.
import json { Json }
import ./dive { Dive }
import ./lexicon { Lexicon }
import ./meal { Meal }
import ./scatter { SeaNumber, sea_numbered }
import ./spot { Spot }
import ./squid { Rival }

// The fish shines and feeds, and the squid answers.
pub type Move = shine(at: Spot) | feed(at: Spot, ids: List<Int>) | answer(at: Spot, ids: List<Int>)
pub Move is Json

pub fn Move.of_meal(meal: Meal) -> Move {
  claim match result {
    :shine(_) => false
    :feed(at, ids) => meal.hunter == :fish and is_written_as(meal, at, ids)
    :answer(at, ids) => meal.hunter == :squid and is_written_as(meal, at, ids)
  }

  ids = meal.letters.map(it => it.id)
  if meal.hunter == :fish { :feed(meal.spot, ids) } else { :answer(meal.spot, ids) }
}

spec fn is_written_as(meal: Meal, at: Spot, ids: [Int]) -> Bool {
  at == meal.spot
    and ids.size == meal.letters.size
    and (every place, letter in meal.letters { ids[place] == letter.id })
}

pub data Logbook { sea: SeaNumber, rival: Rival, moves: List<Move> = [] }
pub Logbook is Json

// This is none if a move breaks the rules, or if today's squid wouldn't have answered as written.
pub fn Logbook.dive(self, lexicon: Lexicon) -> Dive? {
  // The dive has the meals that were written down, and no others. The squid doesn't owe one, which
  // it could now choose afresh.
  claim if result is some(dive) {
    dive.steps.map(step => Move.of_meal(step.meal)) == @moves.filter(move => move is not :shine(_))
      and not dive.is_turn_of(:squid)
  }

  var dive = Dive(sea_numbered(@sea), @rival)
  for index, move in @moves {
    invariant dive.steps.map(step => Move.of_meal(step.meal))
      == @moves[..index].filter(it => it is not :shine(_))

    match move {
      :shine(at) => {
        dive.swim(at)
        dive.shine()
      }
      :feed(at, ids) => {
        if not ids.all(id => dive.sea.has(id)) { return none }
        dive.swim(at)
        dive.feed_fish(ids.map(id => dive.sea.letters[id]), lexicon) catch _ { return none }
      }
      :answer(_, _) => {
        dive.feed_squid(lexicon) catch _ { return none }
        if Move.of_meal(dive.steps[dive.steps.size - 1].meal) != move { return none }
      }
    }
  }

  if dive.is_turn_of(:squid) { none } else { dive }
}
