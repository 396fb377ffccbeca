import ./samples { lurked }

fn scores_after(moves: List<Move>, words: Lexicon = lexicon.built_in()) -> (Int, Int)? {
  dive = try Logbook { sea: 1, rival: :glass, moves }.dive(words)
  (dive.score(:fish), dive.score(:squid))
}

const shoal = Spot { x: 570, y: 240 }
const sweep: List<Move> = [:shine(Spot { x: 530, y: 200 }), :shine(shoal)]
const meted: Move = :feed(shoal, [17, 23, 21, 19, 16])
const loping: Move = :answer(Spot { x: 536, y: 231 }, [15, 13, 22, 20, 12, 14])
const dark: Move = :feed(shoal, [])
const hungry: Move = :answer(Spot { x: 890, y: 120 }, [])
const search: Move = :search(Spot { x: 940, y: 150 })
const basses: Move = :answer(Spot { x: 944, y: 134 }, [37, 88, 55, 76, 56, 85])

test "a dive is played again from its moves, with the squid's answers" {
  expect scores_after([]) == some((0, 0))
  expect scores_after([dark, search, basses]) == some((0, 10))
  expect scores_after(sweep + [meted, loping]) == some((17, 22))
}

test "moves that break the rules give no dive" {
  expect scores_after([meted, loping]) is none
  expect scores_after(sweep + [meted, loping, meted, loping]) is none
  expect scores_after([:feed(shoal, [-1, 2, 9000])]) is none
  expect scores_after([loping]) is none

  whole_dive = lurked(1, :glass, 8).moves
  expect scores_after(whole_dive) == some((0, 78))
  for extra in [dark, search, hungry] { expect scores_after(whole_dive + [extra]) is none }
}

test "a dive isn't given a meal in place of one that's missing, or that the squid wouldn't choose" {
  expect scores_after(sweep + [meted]) is none
  expect scores_after(sweep + [meted, hungry]) is none
  expect scores_after(sweep + [meted, loping], words: Lexicon("meted loping")) == some((17, 22))
  expect scores_after(sweep + [meted, loping], words: Lexicon("meted toping loping")) is none
}

test "a dive isn't given a search that's missing, misplaced or not due" {
  for moves in [
    [dark, hungry].map(it => it),
    [dark, basses],
    [dark, search],
    [dark, :search(Spot { x: 740, y: 150 }), basses],
    [dark, search, search, basses],
    [search, dark, basses],
    sweep + [meted, :search(Spot { x: 140, y: 550 }), loping],
  ] {
    expect scores_after(moves) is none
  }
}

test "a search has to be written down even if it finds no word" {
  at_post: Move = :answer(Spot { x: 940, y: 150 }, [])
  expect scores_after([dark, search, at_post], words: Lexicon("zzz")) == some((0, 0))
  expect scores_after([dark, at_post], words: Lexicon("zzz")) is none
}
