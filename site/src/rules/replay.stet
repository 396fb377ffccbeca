// A dive as a row of frames, three to a turn: the sweep, the fish's meal and the squid's.
import ./dive { Dive, score_in, squid_spot, turn_count }
import ./meal { Meal }
import ./sea { Sea }
import ./spot { Spot }

// The last turn has no frame for the squid.
pub const last_frame = 3 * turn_count - 2

pub type FrameNumber = Int where 0 <= it <= last_frame

// `meal` is none in a sweep's frame.
pub data Frame {
  turn: Int,
  sea: Sea,
  meal: Meal?,
  lamp: Spot,
  squid: Spot,
  fish_score: Int,
  squid_score: Int,
}

pub fn first_frame_of(turn: Int) -> Int { 3 * (turn - 1) }

pub fn frame(dive: Dive, number: FrameNumber) -> Frame {
  require dive.is_over()
  spec fish_step = dive.steps[2 * (number / 3)]
  claim result.turn == number / 3 + 1

  // A turn's first frame is the sea from which the fish chose its meal.
  claim if number % 3 == 0 { result.sea == fish_step.before and result.meal is none }

  // Its second is the sea from which the squid chose its answer.
  claim if number % 3 == 1 {
    result.meal == fish_step.meal
      and result.sea
        == (if number == last_frame { dive.sea } else { dive.steps[2 * (number / 3) + 1].before })
  }

  claim if number % 3 == 2 {
    result.meal == dive.steps[2 * (number / 3) + 1].meal
      and result.sea == dive.steps[2 * (number / 3) + 1].after
  }

  (turns_done, meals_done) = (number / 3, number % 3)
  sweep = dive.steps[2 * turns_done]
  done = dive.steps[..2 * turns_done + meals_done]
  step = if meals_done == 0 { sweep } else { done[done.size - 1] }
  Frame {
    turn: turns_done + 1,
    sea: if meals_done == 0 { step.before } else { step.after },
    meal: if meals_done == 0 { none } else { step.meal },
    lamp: sweep.meal.spot,
    squid: squid_spot(done),
    fish_score: score_in(done, :fish),
    squid_score: score_in(done, :squid),
  }
}
