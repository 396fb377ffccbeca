fn scores_after(moves: List<Move>) -> (Int, Int)? {
  dive = try Logbook { sea: 1, rival: :glass, moves }.dive(lexicon.built_in())
  (dive.score(:fish), dive.score(:squid))
}

const shoal = Spot { x: 570, y: 240 }
const sweep: List<Move> = [:shine(Spot { x: 530, y: 200 }), :shine(shoal)]
const meted: Move = :feed(shoal, [17, 23, 21, 19, 16])

test "a dive is played again from its moves, with the squid's answers" {
  expect scores_after([]) == some((0, 0))
  expect scores_after(sweep + [meted]) == some((17, 22))
}

test "moves that break the rules give no dive" {
  expect scores_after([meted]) is none
  expect scores_after(sweep + [meted, meted]) is none
  expect scores_after([:feed(shoal, [-1, 2, 9000])]) is none
  expect scores_after(List.filled(9, Move.feed(shoal, []))) is none
}
