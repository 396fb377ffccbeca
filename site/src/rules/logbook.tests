fn scores_after(moves: List<Move>, words: Lexicon = lexicon.built_in()) -> (Int, Int)? {
  dive = try Logbook { sea: 1, rival: :glass, moves }.dive(words)
  (dive.score(:fish), dive.score(:squid))
}

const shoal = Spot { x: 570, y: 240 }
const sweep: List<Move> = [:shine(Spot { x: 530, y: 200 }), :shine(shoal)]
const meted: Move = :feed(shoal, [17, 23, 21, 19, 16])
const loping: Move = :answer(Spot { x: 536, y: 231 }, [15, 13, 22, 20, 12, 14])
const dark_turn: List<Move> = [:feed(shoal, []), :answer(Spot { x: 890, y: 120 }, [])]

test "a dive is played again from its moves, with the squid's answers" {
  expect scores_after([]) == some((0, 0))
  expect scores_after(dark_turn) == some((0, 0))
  expect scores_after(sweep + [meted, loping]) == some((17, 22))
}

test "moves that break the rules give no dive" {
  expect scores_after([meted, loping]) is none
  expect scores_after(sweep + [meted, loping, meted, loping]) is none
  expect scores_after([:feed(shoal, [-1, 2, 9000])]) is none
  expect scores_after([loping]) is none

  whole_dive = List.filled_by(15, step => dark_turn[step % 2])
  expect scores_after(whole_dive) == some((0, 0))
  for extra in dark_turn { expect scores_after(whole_dive + [extra]) is none }
}

test "a dive isn't given a meal in place of one that's missing, or that the squid wouldn't choose" {
  expect scores_after(sweep + [meted]) is none
  expect scores_after(sweep + [meted, dark_turn[1]]) is none
  expect scores_after(sweep + [meted, loping], words: Lexicon("meted loping")) == some((17, 22))
  expect scores_after(sweep + [meted, loping], words: Lexicon("meted toping loping")) is none
}
