// A dive as a row of frames, three to a turn: the sweep, the fish's meal and the squid's.
import ./dive { Dive, score_in, squid_spot, squid_start, turn_count }
import ./meal { Meal }
import ./sea { Sea, is_in_flash }
import ./spot { Spot }
import ./step { Step, account_for, earned_in }
import ./sweep { is_swept, left_for }

// The last turn has no frame for the squid.
pub const last_frame = 3 * turn_count - 2

pub type FrameNumber = Int where 0 <= it <= last_frame

// `meal` is none in a sweep's frame, and `has_swept` is whether the lamp lit anything that turn.
pub data Frame {
  turn: Int,
  sea: Sea,
  meal: Meal?,
  has_swept: Bool,
  lamp: Spot,
  squid: Spot,
  fish_score: Int,
  squid_score: Int,
}

pub fn first_frame_of(turn: Int) -> Int {
  claim if turn >= 1 { result / 3 + 1 == turn and result % 3 == 0 }

  3 * (turn - 1)
}

pub fn frame(dive: Dive, number: FrameNumber) -> Frame {
  require dive.is_over()
  spec fish_step = dive.steps[2 * (number / 3)]
  spec so_far = dive.steps[..number - number / 3]
  claim result.turn == number / 3 + 1

  // A turn's first frame is the sea from which the fish chose its meal.
  claim if number % 3 == 0 { result.sea == fish_step.before and result.meal is none }

  // That's the sea of the frame before, with up to six more letters lit, and no other change.
  claim if number % 3 == 0 {
    any count in 0..=6 {
      is_swept(left_for(so_far.size, dive.steps, dive.sea), result.sea.fates, count)
    }
  }

  claim if number % 3 == 0 {
    result.has_swept == (result.sea.fates != left_for(so_far.size, dive.steps, dive.sea))
  }

  // Its second is the sea from which the squid chose its answer.
  claim if number % 3 == 1 {
    result.meal == fish_step.meal
      and result.sea
        == (if number == last_frame { dive.sea } else { dive.steps[2 * (number / 3) + 1].before })
  }

  claim if number % 3 == 2 {
    result.meal == dive.steps[2 * (number / 3) + 1].meal
      and result.sea == dive.steps[2 * (number / 3) + 1].after
  }

  // No frame shows what a later meal took or gave away, or leaves out what an earlier one did.
  claim result.sea.letters == dive.sea.letters
  claim lacks_just(so_far, result.sea) and is_flashed_just_by(so_far, result.sea)

  // The scores are those of the meals so far, and each hunter is where it took its step.
  claim result.fish_score == earned_in(so_far, :fish)
  claim result.squid_score == earned_in(so_far, :squid)
  claim if number == last_frame {
    (result.fish_score, result.squid_score) == (dive.score(:fish), dive.score(:squid))
  }

  claim result.lamp == fish_step.meal.spot
  claim result.squid
    == (if number < 2 { squid_start } else { dive.steps[2 * ((number + 1) / 3) - 1].meal.spot })

  claim never panics

  (turns_done, meals_done) = (number / 3, number % 3)
  sweep = dive.steps[2 * turns_done]
  done = dive.steps[..2 * turns_done + meals_done]
  step = if meals_done == 0 { sweep } else { done[done.size - 1] }
  proof meals_add_up(dive, done.size - (if meals_done == 0 { 0 } else { 1 }))
  proof flashes_follow_meals(done, if meals_done == 0 { step.before } else { step.after })
  Frame {
    turn: turns_done + 1,
    sea: if meals_done == 0 { step.before } else { step.after },
    meal: if meals_done == 0 { none } else { step.meal },
    has_swept: if turns_done == 0 {
      sweep.before.fates.any(it => it.is_lamplit)
    } else {
      sweep.before.fates != dive.steps[2 * turns_done - 1].after.fates
    },
    lamp: sweep.meal.spot,
    squid: squid_spot(done),
    fish_score: score_in(done, :fish),
    squid_score: score_in(done, :squid),
  }
}

// The letters that are gone from the sea are just those of these meals, and each went to its eater.
spec fn lacks_just(steps: [Step], sea: Sea) -> Bool {
  account_for(steps, sea)
    and (every step in steps {
      every bite in step.meal.letters {
        sea.has(bite.id)
          and sea.letters[bite.id] == bite
          and sea.fates[bite.id].eater == some(step.meal.hunter)
      }
    })
}

spec fn is_flashed_just_by(steps: [Step], sea: Sea) -> Bool {
  every id, letter in sea.letters {
    sea.fates[id].is_flashed == (any step in steps {
      any bite in step.meal.letters { is_in_flash(letter, bite) }
    })
  }
}

proof fn flashes_follow_meals(steps: [Step], sea: Sea) {
  require lacks_just(steps, sea)
  claim is_flashed_just_by(steps, sea)
}

proof fn meals_add_up(dive: Dive, index: Int) {
  require 0 <= index < dive.steps.size
  claim lacks_just(dive.steps[..index], dive.steps[index].before)
  claim lacks_just(dive.steps[..index + 1], dive.steps[index].after)

  if index > 0 { meals_add_up(dive, index - 1) }
}
