// Why a logbook's dive is the one that its moves give. Nothing here runs.
part of logbook

proof fn stays_refused(start: Dive, moves: [Move], count: Int, lexicon: Lexicon) {
  require 0 <= count <= moves.size
  claim if played(start, moves[..count], lexicon) is none { played(start, moves, lexicon) is none }

  if count < moves.size {
    stays_refused(start, moves[..moves.size - 1], count, lexicon)
  }
}
