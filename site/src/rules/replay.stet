// A dive as a row of frames. A turn has the sweep, the fish's meal, any search, and the squid's
// meal.
import ./dive { Dive, is_swept, left_for, score_in, squid_spot, squid_start }
import ./meal { Meal }
import ./sea { Letter, Sea, is_in_flash, is_searched }
import ./search { Search }
import ./spot { Spot }
import ./step { Step, account_for, earned_in, gives_away }

part proofs/replay

// A frame's place in the dive. It shows a step's meal, or else the sweep or search before that.
pub data Cue { step: Int, is_meal: Bool }

fn Cue.is_in(self, dive: Dive) -> Bool {
  0 <= @step < dive.steps.size
    and (@is_meal or @step % 2 == 0 or dive.steps[@step].search is not none)
}

// Every sweep, search and meal has one frame, in the order that they happened.
pub fn cues(dive: Dive) -> List<Cue> {
  claim every cue: Cue { result.has(cue) == cue.is_in(dive) }
  claim every at in 1..result.size {
    (result[at - 1].step, result[at - 1].is_meal) < (result[at].step, result[at].is_meal)
  }

  all = List.filled_by(2 * dive.steps.size, at => Cue { step: at / 2, is_meal: at % 2 == 1 })
  prove every cue: Cue {
    if cue.is_in(dive) {
      all[2 * cue.step + (if cue.is_meal { 1 } else { 0 })] == cue
    }
  }

  all.filter(it => it.is_in(dive))
}

pub fn first_frame_of(turn: Int, dive: Dive) -> Int {
  require dive.is_over() and 1 <= turn <= 8
  claim cues(dive).get(result) == Cue { step: 2 * (turn - 1), is_meal: false }
  claim never panics

  cues(dive).find(Cue { step: 2 * (turn - 1), is_meal: false }) else panic("each turn has a sweep")
}

// A sweep's frame has neither a meal nor a search. `found` is what was new to the search, and
// `has_swept` is whether the lamp lit anything that turn.
pub data Frame {
  turn: Int,
  sea: Sea,
  meal: Meal?,
  search: Search?,
  found: List<Letter>,
  has_swept: Bool,
  lamp: Spot,
  squid: Spot,
  fish_score: Int,
  squid_score: Int,
}

pub fn frame(dive: Dive, cue: Cue) -> Frame {
  require dive.is_over() and cue.is_in(dive)
  spec taken = dive.steps[cue.step]
  spec so_far = dive.steps[..cue.step + (if cue.is_meal { 1 } else { 0 })]
  spec is_sweep = not cue.is_meal and taken.meal.hunter == :fish
  spec is_search = not cue.is_meal and taken.meal.hunter == :squid
  claim result.turn == cue.step / 2 + 1

  // A turn's first frame is the sea from which the fish chose its meal.
  claim if is_sweep {
    result.sea == taken.before and result.meal is none and result.search is none
  }

  // That's the sea of the frame before, with up to six more letters lit, and no other change.
  claim if is_sweep {
    any count in 0..=6 {
      is_swept(left_for(cue.step, dive.steps, dive.sea), result.sea.fates, count)
    }
  }

  claim if is_sweep {
    result.has_swept == (result.sea.fates != left_for(cue.step, dive.steps, dive.sea))
  }

  // A search's is the sea from which the squid chose. Only the search has changed the frame before.
  claim if is_search {
    result.sea == taken.before and result.meal is none and result.search == taken.search
  }

  claim if is_search {
    is_searched(dive.steps[cue.step - 1].after, result.search, result.sea)
      and gives_away(dive.steps[cue.step - 1].after, result.sea, result.found)
      and result.sea.has_once_each(result.found)
  }

  // A meal's is the sea that it left. After the fish's, that's the one that the squid was given.
  claim if cue.is_meal {
    result.meal == taken.meal and result.sea == taken.after and result.search is none
  }

  claim if cue.is_meal and taken.meal.hunter == :fish {
    if dive.steps.get(cue.step + 1) is some(next) {
      is_searched(result.sea, next.search, next.before)
    } else {
      result.sea == dive.sea
    }
  }

  // No frame shows what a later meal or search took or gave away, or leaves out an earlier one's.
  claim result.sea.letters == dive.sea.letters
  claim lacks_just(so_far, result.sea)
  claim is_flashed_just_by(so_far, dive.steps[..cue.step + 1], result.sea)

  // The scores are those of the meals so far, and each hunter is where it last did something.
  claim result.fish_score == earned_in(so_far, :fish)
  claim result.squid_score == earned_in(so_far, :squid)
  claim if so_far.size == dive.steps.size {
    (result.fish_score, result.squid_score) == (dive.score(:fish), dive.score(:squid))
  }

  claim result.lamp == dive.steps[2 * (cue.step / 2)].meal.spot
  claim if is_search {
    result.squid == taken.search?.post
  } else {
    result.squid
      == (if so_far.size < 2 { squid_start } else { so_far[2 * (so_far.size / 2) - 1].meal.spot })
  }

  claim never panics

  turns_done = cue.step / 2
  (sweep, step) = (dive.steps[2 * turns_done], dive.steps[cue.step])
  done = dive.steps[..cue.step + (if cue.is_meal { 1 } else { 0 })]
  sea = if cue.is_meal { step.after } else { step.before }
  search = if cue.is_meal { none } else { step.search }
  prove done.size <= 15
  proof meals_add_up(dive, cue.step)
  proof searches_add_up(dive, cue.step)
  proof flashes_follow(done, dive.steps[..cue.step + 1], sea)
  Frame {
    turn: turns_done + 1,
    sea,
    meal: if cue.is_meal { step.meal } else { none },
    search,
    found: if search is some(made) { sweep.after.found_by(made) } else { [] },
    has_swept: if turns_done == 0 {
      sweep.before.fates.any(it => it.is_lamplit)
    } else {
      sweep.before.fates != dive.steps[2 * turns_done - 1].after.fates
    },
    lamp: sweep.meal.spot,
    squid: search?.post else squid_spot(done),
    fish_score: score_in(done, :fish),
    squid_score: score_in(done, :squid),
  }
}

// The rest says what the claims' terms mean. None of it runs.

// The letters that are gone from the sea are just those of these meals, and each went to its eater.
spec fn lacks_just(steps: [Step], sea: Sea) -> Bool {
  account_for(steps, sea)
    and (every step in steps {
      every bite in step.meal.letters {
        sea.has(bite.id)
          and sea.letters[bite.id] == bite
          and sea.fates[bite.id].eater == some(step.meal.hunter)
      }
    })
}

// Blue light has shown just what's around the finished steps' meals, or in the begun ones'
// searches.
spec fn is_flashed_just_by(finished: [Step], begun: [Step], sea: Sea) -> Bool {
  every id, letter in sea.letters {
    is_by_a_meal = any step in finished {
      any bite in step.meal.letters { is_in_flash(letter, bite) }
    }

    is_in_a_search = any step in begun {
      step.search is some(search) and search.covers(letter.spot)
    }

    sea.fates[id].is_flashed == (is_by_a_meal or is_in_a_search)
  }
}
