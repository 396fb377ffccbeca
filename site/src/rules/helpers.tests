import ./sea { Capital, Letter, Sea }
import ./spot { Spot }

// A sea drawn as text, with 50 units between rows and between columns, from (100, 100). So a flash
// reaches the eight neighbors of a letter, and no further. A dot is open water, a small letter is
// worth 1, and a capital is worth 3.
pub fn sea_of(rows: [Str]) -> Sea {
  var letters = List<Letter>()
  for row, text in rows {
    for column, byte in text.bytes {
      symbol = Capital.of(text.upper_ascii()[column]) else continue
      worth = if symbol == byte { 3 } else { 1 }
      letters.push(Letter { id: 0, spot: place(column, row), symbol, worth })
    }
  }

  Sea(letters)
}

// A sea of lean letters in a row, at these distances from its left edge.
pub fn row_of(word: Str, distances: [Int]) -> Sea {
  Sea(List.filled_by(word.size, id => {
    Letter { id, spot: Spot { x: distances[id], y: 100 }, symbol: word[id], worth: 1 }
  }))
}

pub fn place(column: Int, row: Int) -> Spot { Spot { x: 100 + 50 * column, y: 100 + 50 * row } }
