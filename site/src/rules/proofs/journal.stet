// Why a journal's moves give its dive. Nothing here runs.
part of journal

proof fn feed_is_written(journal: Journal, ids: [Int], later: Dive, lexicon: Lexicon) {
  require fed(journal.dive, ids, lexicon) == some(later)

  spec start = journal.logbook.start()
  spec moves = journal.logbook.moves + [latest_move(later)]
  claim every other: Lexicon {
    if played(start, moves, other) is some(opened) { opened == later }
  }

  claim if journal.reopens(lexicon) { played(start, moves, lexicon) is not none }

  if played(start, journal.logbook.moves, lexicon) is some(reopened) {
    prove latest_move(later) == :feed(journal.dive.lamp, ids)
    prove swum(reopened, journal.dive.lamp) == journal.dive
  }

  prove every other: Lexicon {
    if played(start, moves, other) is some(opened) { opened == later }
  } by {
    if played(start, moves, other) is some(opened) { meal_decides(journal.dive, later, opened) }
  }
}

proof fn answer_is_written(logbook: Logbook, earlier: Dive, later: Dive, lexicon: Lexicon) {
  require answered(earlier, lexicon) == some(later)
  require every other: Lexicon {
    if played(logbook.start(), logbook.moves, other) is some(opened) { opened == earlier }
  }

  spec start = logbook.start()
  spec moves = logbook.moves + [latest_move(later)]
  claim every other: Lexicon {
    if played(start, moves, other) is some(opened) { opened == later }
  }

  claim if played(start, logbook.moves, lexicon) is not none {
    played(start, moves, lexicon) is not none
  }

  prove every other: Lexicon {
    if played(start, moves, other) is some(opened) { opened == later }
  } by {
    if played(start, moves, other) is some(opened) { meal_decides(earlier, later, opened) }
  }
}

// The list of words decides only whether moves can be played, and not what comes of them.
proof fn moves_decide(start: Dive, moves: [Move], one: Lexicon, other: Lexicon) {
  claim if played(start, moves, one) is some(first)
      and played(start, moves, other) is some(second) {
    first == second
  }

  move = moves.last() else return
  moves_decide(start, moves[..moves.size - 1], one, other)
  earlier = played(start, moves[..moves.size - 1], one) else return
  first = played(start, moves, one) else return
  second = played(start, moves, other) else return
  if move is :feed(at, _) { meal_decides(swum(earlier, at), first, second) }
  if move is :answer(_, _) { meal_decides(earlier, first, second) }
}

// What's written of a meal is enough to settle the whole dive after it.
proof fn meal_decides(earlier: Dive, one: Dive, other: Dive) {
  require one.steps.last() is some(step) and follows(earlier, step.meal, one)
  require other.steps.last() is some(step) and follows(earlier, step.meal, other)
  require latest_move(one) == latest_move(other)
  claim one == other

  last = earlier.steps.size
  prove takes_just_its_meal(one.steps[last]) and takes_just_its_meal(other.steps[last])
  prove one.steps[last].meal.letters == other.steps[last].meal.letters
  prove every id, fate in one.sea.fates { fate.eater == other.sea.fates[id].eater }
  prove every id, fate in one.sea.fates { fate.is_flashed == other.sea.fates[id].is_flashed }
  prove one.sea.fates == other.sea.fates
}
