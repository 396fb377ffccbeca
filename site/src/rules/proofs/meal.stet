// Why no other choice of letters for a word is worth more than the one that `spell` makes from a
// pool that has its rich letters first. Nothing here runs.
part of meal

// Another spelling that agrees up to `at` can be turned into the greedy one, a place at a time, and
// never lose worth.
proof fn greedy_is_best(chosen: [Letter], other: [Letter], word: [u8], pool: [Letter], at: Int) {
  require have_own_ids(pool) and is_greedy(chosen, word, pool) and spells(other, word, pool)
  require 0 <= at <= chosen.size and other[..at] == chosen[..at]
  claim if chosen.size == word.size { worth_of(other) <= worth_of(chosen) }
  claim if chosen.size < word.size {
    any letter in pool { is_free(letter, word[chosen.size], chosen) }
  }

  decreases chosen.size - at

  if at == chosen.size { return }
  replaced = other.with_item_at(at, chosen[at])
  if other.find(chosen[at]) is some(place) {
    swapped = replaced.with_item_at(place, other[at])
    greedy_is_best(chosen, swapped, word, pool, at + 1)
  } else {
    greedy_is_best(chosen, replaced, word, pool, at + 1)
  }
}

// A pool that spells a word has at least as many of each symbol as the word does.
proof fn has_enough(letters: [Letter], word: [u8], pool: [Letter], symbol: u8) {
  require spells(letters, word, pool)
  claim word.count(it => it == symbol) <= pool.map(it => u8(it.symbol)).count(it => it == symbol)

  used = letters.filter(it => it.symbol == symbol)
  there = pool.filter(it => it.symbol == symbol)
  prove word == letters.map(it => u8(it.symbol))
  pigeonhole(used, it => it, there)
}

// A pool that has enough of each symbol still has a letter for the next place in the word.
proof fn has_one_more(chosen: [Letter], word: [u8], pool: [Letter]) {
  require chosen.size < word.size and spells(chosen, word[..chosen.size], pool)
  require pool.all_distinct(it => it.id) and can_spell(word, pool.map(it => u8(it.symbol)))
  claim any letter in pool { is_free(letter, word[chosen.size], chosen) }

  symbol = word[chosen.size]
  used = chosen.filter(it => it.symbol == symbol)
  there = pool.filter(it => it.symbol == symbol)
  prove used.size == word[..chosen.size].count(it => it == symbol)
  if every letter in there { used.has(letter) } { pigeonhole(there, it => it, used) }
}

// Each of these is the richest letter that was still free for its place in the word.
spec fn is_greedy(chosen: [Letter], word: [u8], pool: [Letter]) -> Bool {
  chosen.size <= word.size
    and (every at, letter in chosen {
      pool.has(letter)
        and is_free(letter, word[at], chosen[..at])
        and (every other in pool {
          if is_free(other, word[at], chosen[..at]) { other.worth <= letter.worth }
        })
    })
}

spec fn is_free(letter: Letter, symbol: u8, used: [Letter]) -> Bool {
  letter.symbol == symbol and (every other in used { other.id != letter.id })
}
