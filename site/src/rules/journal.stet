// A dive together with its logbook. Each move is written down as it's made, so the two agree.
import ./dive { Dive, follows }
import ./lexicon { Lexicon }
import ./logbook {
  Logbook, Move, after, answered, fed, is_legal_pick, latest_move, meal_of, played, searched, swept,
  swum,
}
import ./scatter { SeaNumber }
import ./spot { Spot }
import ./squid { Rival }
import ./step { takes_just_its_meal }

part proofs/journal

pub type Journal { pub readonly logbook: Logbook, pub readonly dive: Dive }
  claim not @dive.is_turn_of(:squid)
  // If the moves can be played again, even with some other list of words, they give this dive.
  claim every lexicon: Lexicon {
    if played(@logbook.start(), @logbook.moves, lexicon) is some(opened) {
      is_as_left(opened, @dive)
    }
  }

pub fn Journal.new(sea: SeaNumber, rival: Rival) -> Journal {
  claim result.logbook == Logbook { sea, rival, moves: [] }
  claim every lexicon: Lexicon { result.reopens(lexicon) }

  logbook = Logbook { sea, rival }
  Journal { dive: logbook.start(), logbook }
}

pub fn Journal.open(logbook: Logbook, lexicon: Lexicon) -> Journal? {
  claim result?.dive == logbook.dive(lexicon)
  claim if result is some(journal) { journal.logbook == logbook and journal.reopens(lexicon) }

  dive = try logbook.dive(lexicon)
  prove every other: Lexicon {
    if played(logbook.start(), logbook.moves, other) is some(opened) { opened == dive }
  } by {
    moves_decide(logbook.start(), logbook.moves, lexicon, other)
  }

  Journal { logbook, dive }
}

pub fn Journal.swim(edit self, to: Spot) {
  claim @dive == swum(old @dive, to) and @logbook == old @logbook

  @dive.swim(to)
}

pub fn Journal.sweep(edit self, to: Spot) {
  claim @dive == swept(old @dive, to)
  claim every lexicon: Lexicon {
    if (old self).reopens(lexicon) { @reopens(lexicon) }
  }

  charges = @dive.charges
  @dive = swept(@dive, to)
  if @dive.charges < charges { @logbook.moves.push(:shine(to)) }
}

// The fish eats these letters. The squid's search and answer are settled at once, so that all are
// saved together. This returns the dive as the fish left it, or none if the rules refuse the meal.
pub fn Journal.end_turn(edit self, ids: [Int], lexicon: Lexicon) -> Dive? {
  claim (result is not none) == is_legal_pick(old @dive, ids, lexicon)
  claim if result is none { identical(self, old self) }
  claim if result is some(between) {
    follows(old @dive, meal_of(old @dive, ids), between)
      and (if between.is_over() {
        @dive == between
      } else {
        ready = searched(between, lexicon) else between
        follows(ready, ready.squid_choice(lexicon), @dive)
      })
  }

  claim if (old self).reopens(lexicon) { @reopens(lexicon) }
  claim never panics except ["deep recursion"]

  between = try fed(@dive, ids, lexicon)
  proof feed_is_written(self, ids, between, lexicon)
  @logbook.moves.push(latest_move(between))
  @dive = between
  if between.is_over() { return between }

  if searched(between, lexicon) is some(later) and later.search is some(search) {
    @logbook.moves.push(:search(search.post))
    @dive = later
  }

  spec ready = @dive
  @dive = answered(@dive, lexicon) else panic("the squid always answers")
  proof answer_is_written(@logbook, ready, @dive, lexicon)
  @logbook.moves.push(latest_move(@dive))
  between
}

// A player who comes back gets the dive as it was left, or none.
pub proof fn opens_as_left(journal: Journal, lexicon: Lexicon) {
  claim (journal.logbook.dive(lexicon) is not none) == journal.reopens(lexicon)
  claim if journal.logbook.dive(lexicon) is some(opened) { is_as_left(opened, journal.dive) }
}

// The rest says what the claims' terms mean. None of it runs.

// Only the lamp's place may differ, since a swim that lights nothing isn't written down.
pub spec fn is_as_left(opened: Dive, left: Dive) -> Bool {
  opened.sea == left.sea
    and opened.charges == left.charges
    and opened.steps == left.steps
    and opened.rival == left.rival
}

// Every function of a Journal keeps this true, for the list of words that the dive is played with.
pub spec fn Journal.reopens(self, lexicon: Lexicon) -> Bool {
  played(@logbook.start(), @logbook.moves, lexicon) is not none
}
