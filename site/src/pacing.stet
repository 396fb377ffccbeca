// The squid's turn, as it's watched. The journal has the squid's answer at once, and this holds it
// back so that the player can follow it.
import ./rules/dive { Dive, squid_spot }
import ./rules/logbook { searched }
import ./rules/spot { Spot }
import ./session

// The dive without the squid's meal, until that has been shown.
pub var unanswered: Dive? = none

// Where the squid is heading, in the moment before it searches or eats.
pub var squid_goal: Spot? = none

// `between` is the dive as the fish left it.
pub fn hold_answer(take between: Dive) { @unanswered = between }

pub fn stop() { (@unanswered, @squid_goal) = (none, none) }

// The pauses let the player watch the flash, any search, and then the squid's dash to its meal.
task show_answer {
  run while session.dive.is_turn_of(:squid)

  await sleep(1100ms)
  if searched(session.dive, session.words) is some(later) {
    @squid_goal = later.search?.post
    await sleep(800ms)
    @unanswered = later
    await sleep(1100ms)
  }

  @squid_goal = squid_spot(session.journal.dive.steps)
  await sleep(800ms)
  stop()
  session.sound_latest_meal()
}
