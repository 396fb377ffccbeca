// Words made of particular letters in the sea, and what they score.
import ./lexicon { Lexicon }
import ./sea { Hunter, Letter }
import ./spot { Spot }

// `spot` is where the hunter was when it ate.
pub data Meal { hunter: Hunter, spot: Spot, letters: List<Letter> }

pub fn Meal.word(self) -> Text { word_of(@letters) }

pub fn Meal.points(self) -> Int { points_of(@letters) }

pub fn word_of(letters: [Letter]) -> Text { letters.map(it => "{Char(it.symbol)}").join("") }

pub fn points_of(letters: [Letter]) -> Int {
  letters.sum(it => Int(it.worth)) + length_bonus(letters.size)
}

pub table length_bonus(size: Int) -> Int {
  4    => 1
  5    => 2
  6    => 4
  else => 0
}

// Where the pool has a choice of letters for a place in the word, the earlier one is used.
pub fn spell(word: [u8], pool: [Letter]) -> List<Letter>? {
  claim if result is some(letters) {
    every letter in letters { pool.has(letter) }
  }

  var letters = List<Letter>()
  for symbol in word { letters.push(try next_letter(symbol, pool, letters)) }

  letters
}

pub fn next_letter(symbol: u8, pool: [Letter], used: [Letter]) -> Letter? {
  pool.first_where(letter => letter.symbol == symbol and not used.any(it => it.id == letter.id))
}

pub fn words_in(pool: [Letter], lexicon: Lexicon) -> List<Text> {
  lexicon.spelled_from(pool.map(it => u8(it.symbol)))
}
