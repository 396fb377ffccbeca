// A dive as it's saved. The moves are played again through the rules, so no saved text can make a
// dive that breaks them.
import json { Json }
import ./dive { Dive, beam_radius, follows, follows_search, is_legal }
import ./lexicon { Lexicon }
import ./meal { Meal }
import ./scatter { SeaNumber, sea_numbered }
import ./spot { Spot }
import ./squid { Rival }

part proofs/logbook

// The fish shines and feeds, and the squid searches and answers.
pub type Move =
  | shine(at: Spot)
  | feed(at: Spot, ids: List<Int>)
  | search(at: Spot)
  | answer(at: Spot, ids: List<Int>)

pub Move is Json

pub fn Move.of_meal(meal: Meal) -> Move {
  claim match result {
    :shine(_) | :search(_) => false
    :feed(at, ids) => meal.hunter == :fish and is_written_as(meal, at, ids)
    :answer(at, ids) => meal.hunter == :squid and is_written_as(meal, at, ids)
  }

  ids = meal.letters.map(it => it.id)
  if meal.hunter == :fish { :feed(meal.spot, ids) } else { :answer(meal.spot, ids) }
}

pub data Logbook { sea: SeaNumber, rival: Rival, moves: List<Move> = [] }
pub Logbook is Json

// This is none if a move breaks the rules, or if today's squid wouldn't have done as written.
pub fn Logbook.dive(self, lexicon: Lexicon) -> Dive? {
  // The dive has the meals and searches that were written down, and no others. The squid doesn't
  // owe one, which it could now choose afresh.
  claim if result is some(dive) {
    dive.steps.map(step => Move.of_meal(step.meal)) == meals_among(@moves)
      and dive.sea.searches.map(it => Move.search(it.post)) == searches_among(@moves)
      and not dive.is_turn_of(:squid)
  }

  // Its lit letters and its charges are those that the moves leave, as is all else in it.
  claim result
    == (if played(@start(), @moves, lexicon) is some(dive) and not dive.is_turn_of(:squid) {
      some(dive)
    } else {
      none
    })

  var dive = @start()
  for index, move in @moves {
    invariant played(@start(), @moves[..index], lexicon) == some(dive)
    invariant dive.steps.map(step => Move.of_meal(step.meal)) == meals_among(@moves[..index])
    invariant dive.sea.searches.map(it => Move.search(it.post)) == searches_among(@moves[..index])

    proof stays_refused(@start(), @moves, index + 1, lexicon)
    dive = try after(dive, move, lexicon)
  }

  if dive.is_turn_of(:squid) { none } else { dive }
}

pub fn Logbook.start(self) -> Dive {
  claim result.sea == sea_numbered(@sea) and result.rival == @rival and result.steps.is_empty()

  Dive(sea_numbered(@sea), @rival)
}

// The dive after one more move, or none if the move can't be made as it's written.
pub fn after(take dive: Dive, move: Move, lexicon: Lexicon) -> Dive? {
  claim never panics except ["deep recursion"]
  claim terminates

  match move {
    :shine(at) => swept(dive, at)
    :feed(at, ids) => fed(swum(dive, at), ids, lexicon)
    :search(at) => {
      later = try searched(dive, lexicon)
      if later.search?.post == at { later } else { none }
    }
    :answer(_, _) => {
      later = try answered(dive, lexicon)
      if latest_move(later) == move { later } else { none }
    }
  }
}

// A dive that's played and one that's opened go through these same functions.
pub fn swum(take dive: Dive, to: Spot) -> Dive {
  claim result.lamp == (if (old dive).is_turn_of(:fish) { to } else { (old dive).lamp })
  claim result.sea == (old dive).sea and result.charges == (old dive).charges

  dive.swim(to)
  dive
}

pub fn swept(take dive: Dive, at: Spot) -> Dive {
  // The beam is at the place that was swept, and not where the lamp had been.
  claim every id, letter in result.sea.letters {
    if letter.spot.is_within(beam_radius, at) {
      result.sea.fates[id].is_known_to(:fish) or result.charges == 0 or not result.is_turn_of(:fish)
    } else {
      result.sea.fates[id] == (old dive).sea.fates[id]
    }
  }

  dive.swim(at)
  dive.shine()
  dive
}

pub fn fed(take dive: Dive, ids: [Int], lexicon: Lexicon) -> Dive? {
  claim (result is not none) == is_legal_pick(old dive, ids, lexicon)
  claim if result is some(later) { follows(old dive, meal_of(old dive, ids), later) }

  if not ids.all(id => dive.sea.has(id)) { return none }
  dive.feed_fish(ids.map(id => dive.sea.letters[id]), lexicon) catch _ { return none }
  dive
}

pub fn searched(take dive: Dive, lexicon: Lexicon) -> Dive? {
  spec due = (old dive).due_search(lexicon)
  claim (result is not none) == (due is not none)
  claim if result is some(later) and due is some(search) { follows_search(old dive, search, later) }

  if dive.let_squid_search(lexicon) { dive } else { none }
}

pub fn answered(take dive: Dive, lexicon: Lexicon) -> Dive? {
  claim (result is not none)
    == ((old dive).is_turn_of(:squid) and (old dive).due_search(lexicon) is none)
  claim if result is some(later) { follows(old dive, (old dive).squid_choice(lexicon), later) }

  dive.feed_squid(lexicon) catch _ { return none }
  dive
}

pub fn latest_move(dive: Dive) -> Move {
  require not dive.steps.is_empty()

  Move.of_meal(dive.steps[dive.steps.size - 1].meal)
}

// The rest says what the claims' terms mean. None of it runs.

spec fn is_written_as(meal: Meal, at: Spot, ids: [Int]) -> Bool {
  at == meal.spot
    and ids.size == meal.letters.size
    and (every place, letter in meal.letters { ids[place] == letter.id })
}

spec fn meals_among(moves: [Move]) -> [Move] {
  moves.filter(move => move is :feed(_, _) | :answer(_, _))
}

spec fn searches_among(moves: [Move]) -> [Move] { moves.filter(move => move is :search(_)) }

pub spec fn is_legal_pick(dive: Dive, ids: [Int], lexicon: Lexicon) -> Bool {
  (every id in ids { dive.sea.has(id) }) and is_legal(dive, meal_of(dive, ids), lexicon)
}

pub spec fn meal_of(dive: Dive, ids: [Int]) -> Meal {
  require every id in ids { dive.sea.has(id) }

  Meal { hunter: :fish, spot: dive.lamp, letters: ids.map(id => dive.sea.letters[id]) }
}

// The dive after all of these moves, even if the squid then owes an answer.
pub spec fn played(start: Dive, moves: [Move], lexicon: Lexicon) -> Dive? {
  last = moves.last() else return start
  after(try played(start, moves[..moves.size - 1], lexicon), last, lexicon)
}
