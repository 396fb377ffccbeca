// Words made of particular letters in the sea, and what they score.
import ./lexicon { Lexicon, can_spell }
import ./sea { Hunter, Letter, rich_worth }
import ./spot { Spot }

part proofs/meal

// `spot` is where the hunter was when it ate.
pub data Meal { hunter: Hunter, spot: Spot, letters: List<Letter> }

pub fn Meal.word(self) -> Text {
  claim result.bytes == @letters.map(it => u8(it.symbol))

  word_of(@letters)
}

pub fn Meal.points(self) -> Int {
  claim result == due_for(@letters)

  points_of(@letters)
}

pub fn word_of(letters: [Letter]) -> Text {
  claim result.bytes == letters.map(it => u8(it.symbol))

  letters.map(it => "{Char(it.symbol)}").join("")
}

pub fn middle_of(letters: [Letter]) -> Spot {
  require not letters.is_empty()

  x = letters.sum(it => Int(it.spot.x)) / letters.size
  y = letters.sum(it => Int(it.spot.y)) / letters.size
  Spot.clamped(x, y)
}

pub fn points_of(letters: [Letter]) -> Int {
  claim result == due_for(letters)

  // Eating is never worth less than going without.
  claim result >= letters.size and (result == 0) == letters.is_empty()

  letters.sum(it => Int(it.worth)) + length_bonus(letters.size)
}

pub table length_bonus(size: Int) -> Int {
  4    => 1
  5    => 2
  6    => 4
  else => 0
}

// Where the pool has a choice of letters for a place in the word, the earlier one is used.
pub fn spell(word: [u8], pool: [Letter]) -> List<Letter>? {
  claim if result is some(letters) { spells(letters, word, pool) }
  claim if pool.all_distinct(it => it.id) and can_spell(word, pool.map(it => u8(it.symbol))) {
    result is not none
  }

  claim if have_own_ids(pool) and is_richest_first(pool) {
    every other: List<Letter> {
      if spells(other, word, pool) {
        result is some(letters) and worth_of(other) <= worth_of(letters)
      }
    }
  }

  var letters = List<Letter>()
  for symbol in word {
    // The first free letter is the richest, so no other spelling can go on where this one stops.
    invariant if is_richest_first(pool) { is_greedy(letters, word, pool) }

    prove every other: List<Letter> {
      if have_own_ids(pool) and is_richest_first(pool) and spells(other, word, pool) {
        any letter in pool { is_free(letter, symbol, letters) }
      }
    } by {
      greedy_is_best(letters, other, word, pool, 0)
    }

    proof if pool.all_distinct(it => it.id) and can_spell(word, pool.map(it => u8(it.symbol))) {
      has_one_more(letters, word, pool)
    }

    letters.push(try next_letter(symbol, pool, letters))
  }

  prove every other: List<Letter> {
    if have_own_ids(pool) and is_richest_first(pool) and spells(other, word, pool) {
      worth_of(other) <= worth_of(letters)
    }
  } by {
    greedy_is_best(letters, other, word, pool, 0)
  }

  letters
}

fn next_letter(symbol: u8, pool: [Letter], used: [Letter]) -> Letter? {
  pool.first_where(letter => letter.symbol == symbol and not used.any(it => it.id == letter.id))
}

pub fn words_in(pool: [Letter], lexicon: Lexicon) -> List<Text> {
  claim every word: Text {
    every letters: List<Letter> {
      if lexicon.has(word) and spells(letters, word, pool) { result.has(word) }
    }
  }

  claim every word in result {
    lexicon.has(word) and can_spell(word, pool.map(it => u8(it.symbol)))
  }

  symbols = pool.map(it => u8(it.symbol))
  prove every word: Text {
    every letters: List<Letter> {
      if spells(letters, word, pool) { can_spell(word, symbols) }
    }
  } by {
    prove every wanted in word.bytes {
      word.bytes.count(it => it == wanted) <= symbols.count(it => it == wanted)
    } by {
      has_enough(letters, word, pool, wanted)
    }
  }

  lexicon.spelled_from(symbols)
}

// The rest says what the claims' terms mean. None of it runs.

// Gold letters score 3 and the rest 1, and a word of 4, 5 or 6 letters earns 1, 2 or 4 more.
pub spec fn due_for(letters: [Letter]) -> Int {
  gold = letters.count(it => it.worth == rich_worth)
  bonus = if 4 <= letters.size <= 6 { [1, 2, 4][letters.size - 4] } else { 0 }
  3 * gold + (letters.size - gold) + bonus
}

// These are different letters of the pool, and they read as the word.
pub spec fn spells(letters: [Letter], word: [u8], pool: [Letter]) -> Bool {
  letters.size == word.size
    and letters.all_distinct(it => it.id)
    and (every at, letter in letters { letter.symbol == word[at] and pool.has(letter) })
}

spec fn worth_of(letters: [Letter]) -> Int { letters.sum(it => Int(it.worth)) }

pub spec fn have_own_ids(pool: [Letter]) -> Bool {
  every one in pool {
    every other in pool { one.id != other.id or one == other }
  }
}

pub spec fn is_richest_first(pool: [Letter]) -> Bool {
  every later in 0..pool.size {
    every earlier in 0..later { pool[earlier].worth >= pool[later].worth }
  }
}
