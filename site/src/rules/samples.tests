// Seas, dives and replays that several files' tests start from.
import ./dive { Dive }
import ./journal { Journal }
import ./lexicon
import ./logbook { Logbook }
import ./replay { Frame }
import ./scatter { SeaNumber }
import ./sea { Capital, Letter, Sea }
import ./spot { Spot }
import ./squid { Rival }

// A sea drawn as text, with 50 units between rows and between columns, from (100, 100). So a flash
// reaches the eight neighbors of a letter, and no further. A dot is open water, a small letter is
// worth 1, and a capital is worth 3.
pub fn sea_of(rows: [Str]) -> Sea {
  var letters = List<Letter>()
  for row, text in rows {
    for column, byte in text.bytes {
      symbol = Capital.of(text.upper_ascii()[column]) else continue
      worth = if symbol == byte { 3 } else { 1 }
      letters.push(Letter { id: 0, spot: place(column, row), symbol, worth })
    }
  }

  Sea(letters)
}

// A sea of lean letters in a row, at these distances from its left edge.
pub fn row_of(word: Str, distances: [Int]) -> Sea {
  Sea(List.filled_by(word.size, id => {
    Letter { id, spot: Spot { x: distances[id], y: 100 }, symbol: word[id], worth: 1 }
  }))
}

pub fn place(column: Int, row: Int) -> Spot { Spot { x: 100 + 50 * column, y: 100 + 50 * row } }

// The moves of a dive in which the fish has only stayed dark.
pub fn lurked(number: SeaNumber, rival: Rival, turns: Int) -> Logbook {
  words = lexicon.built_in()
  var journal = Journal(number, rival)
  for _ in 0..turns { expect journal.end_turn([], words) is not none }
  journal.logbook
}

pub fn frames_of(dive: Dive) -> List<Frame> {
  replay.cues(dive).map(cue => replay.frame(dive, cue))
}
