// A dive as it's saved. Only the player's moves are kept, and they're played again through the
// rules, so no saved text can make a dive that breaks them.
import json { Json }
import ./dive { Dive }
import ./lexicon { Lexicon }
import ./meal { Meal }
import ./sea { Hunter }
import ./scatter { SeaNumber, sea_numbered }
import ./spot { Spot }
import ./squid { Rival }

pub type Move = shine(at: Spot) | feed(at: Spot, ids: List<Int>)
pub Move is Json

pub data Logbook { sea: SeaNumber, rival: Rival, moves: List<Move> = [] }
pub Logbook is Json

// This is none if a move breaks the rules.
pub fn Logbook.dive(self, lexicon: Lexicon) -> Dive? {
  // The dive has the meals that were written down, and no others.
  claim if result is some(dive) {
    dive.steps.map(step => bite_of(step.meal)) == @moves.filter_map(bite_in)
  }

  var dive = Dive(sea_numbered(@sea), @rival)
  for move in @moves {
    match move {
      :shine(at) => {
        dive.swim(at)
        dive.shine()
      }
      :feed(at, ids) => {
        if not ids.all(id => dive.sea.has(id)) { return none }
        dive.swim(at)
        dive.feed_fish(ids.map(id => dive.sea.letters[id]), lexicon) catch _ { return none }
        if not dive.is_over() {
          dive.feed_squid(lexicon) catch _ { return none }
        }
      }
    }
  }

  dive
}

spec data Bite { hunter: Hunter, spot: Spot, ids: [Int] }

spec fn bite_of(meal: Meal) -> Bite {
  Bite { hunter: meal.hunter, spot: meal.spot, ids: meal.letters.map(it => it.id) }
}

spec fn bite_in(move: Move) -> Bite? {
  match move {
    :shine(_) => none
    :feed(spot, ids) => Bite { hunter: :fish, spot, ids }
  }
}
