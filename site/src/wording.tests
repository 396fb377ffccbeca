import ./rules/helpers { sea_of }
import ./rules/journal { Journal }
import ./rules/lexicon
import ./rules/replay { FrameNumber }
import ./rules/scatter { SeaNumber }
import ./rules/spot { Spot }

test "the forecast counts the letters that would be shown, and the gold among them" {
  letters = sea_of(["aBc"]).letters
  expect of_exposure([]) == "The flash will show the squid nothing new."
  expect of_exposure(letters[..1]) == "The flash will show the squid 1 new letter."
  expect of_exposure(letters) == "The flash will show the squid 3 new letters (1 gold)."
}

test "the replay tells of a sweep in just the turns that spent a charge" (
  number: SeaNumber,
  sweeps: [Spot?; 8],
) {
  set_time_limit(120s)
  words = lexicon.built_in()
  var journal = Journal(number, :glass), expected = List<Text>()
  for index, sweep in sweeps {
    if sweep is some(at) { journal.sweep(at) }
    deed = if journal.dive.charges < 6 { "swept the lamp" } else { "lit no letters" }
    expected.push("Turn {index + 1}. You {deed}.")
    expect journal.end_turn([], words) is not none
  }

  for index, caption in expected {
    expect of_frame(replay.frame(journal.dive, FrameNumber(3 * index))) == caption
  }
}
