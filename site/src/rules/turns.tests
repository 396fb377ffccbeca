// How a test plays a turn from drawn numbers.
import ./dive { Dive }
import ./journal { Journal }
import ./lexicon { Lexicon }
import ./menu
import ./scatter { SeaNumber }
import ./sea { Letter, Sea }
import ./spot { Spot }
import ./squid { Rival }

// The fish sweeps across a place, and eats one of the words there or stays dark. The journal gets
// the squid's answer too, but this returns the dive as the fish left it.
pub fn play_turn(edit journal: Journal, center: Spot, dish: u8?, words: Lexicon) -> Dive {
  sweep_across(edit journal, center)
  ids = dish_in_reach(journal.dive, dish, words).map(it => it.id)
  journal.end_turn(ids, words) else panic("a word in reach was refused")
}

// A turn that's played at one of the sea's letters.
pub data Turn { letter: u8, dish: u8? }

pub fn play_dive(number: SeaNumber, rival: Rival, turns: [Turn]) -> Journal {
  words = lexicon.built_in()
  var journal = Journal(number, rival)
  for turn in turns {
    center = spot_of_letter(turn.letter, journal.dive.sea)
    _ = play_turn(edit journal, center, turn.dish, words)
  }

  journal
}

pub fn spot_of_letter(which: u8, sea: Sea) -> Spot { sea.letters[which % sea.letters.size].spot }

pub fn sweep_across(edit journal: Journal, center: Spot) {
  for step in [-60, 60, 0] { journal.sweep(Spot.clamped(center.x + step, center.y)) }
}

// A wider sweep than a turn's, to light all that's around one place. It ends at the center.
pub fn cross_around(center: Spot, arm: Int) -> List<Spot> {
  [(-arm, 0), (arm, 0), (0, -arm), (0, arm), (0, 0)].map(((right, down)) => {
    Spot.clamped(center.x + right, center.y + down)
  })
}

// The letters of one of the words in reach. With no word, or no number, the fish stays dark.
pub fn dish_in_reach(dive: Dive, dish: u8?, words: Lexicon) -> List<Letter> {
  which = dish else return []
  dishes = menu.dishes(menu.in_reach(dive), dive.sea, words)
  if dishes.is_empty() { [] } else { dishes[which % dishes.size].letters }
}
