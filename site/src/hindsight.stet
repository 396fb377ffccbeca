// Each side's picture of one frame of the replay.
import ./picture/scene { Scene }
import ./rules/meal { Meal }
import ./rules/replay { Frame }
import ./rules/sea { Hunter, are_alike_in_blue }
import ./rules/sight
import ./rules/squid { Rival }

pub fn scene_of(frame: Frame, viewer: Hunter, rival: Rival) -> Scene {
  claim result.marks == sight.marks(frame.sea, viewer) and result.squid == frame.squid
  claim result.lamp == (if viewer == :fish { some(frame.lamp) } else { none })

  // Both hunters see a search, and a meal's flash.
  claim result.search == frame.search
  claim (result.latest_meal?.letters else []) == (frame.meal?.letters else [])

  Scene {
    marks: sight.marks(frame.sea, viewer),
    rival,
    squid: frame.squid,
    lamp: if viewer == :fish { frame.lamp } else { none },
    has_charge: frame.meal is none and frame.search is none,
    latest_meal: if frame.meal is some(meal) { sight.meal_seen_by(viewer, meal) } else { none },
    search: frame.search,
  }
}

// Nothing in the squid's picture depends on the dark letters, on what the lamp has lit, or on where
// the fish was.
pub proof fn squid_picture_has_no_secret(one: Frame, other: Frame, rival: Rival) {
  require are_alike_in_blue(one.sea, other.sea) and one.squid == other.squid
  require one.search == other.search and flash_alike(one.meal, other.meal)
  claim scene_of(one, :squid, rival) == scene_of(other, :squid, rival)

  sight.squid_marks_only_blue(one.sea, other.sea)
}

// The rest says what the claims' terms mean. None of it runs.

// The squid knows where it ate, but of the fish's meal it sees only the letters.
spec fn flash_alike(one: Meal?, other: Meal?) -> Bool {
  one == other
    or (one?.hunter == some(:fish)
      and other?.hunter == some(:fish)
      and one?.letters == other?.letters)
}
