// The words that a hunter may eat.

part proofs/lexicon

pub const shortest_word = 3
pub const longest_word = 6

const word_list: Str = embed "words.txt"

// `alphabet` has a bit for each letter that the word uses, which rules most words out quickly.
data Entry { word: Text, alphabet: u32 }

pub type Lexicon { entries: List<Entry>, words: Set<Text> }
  claim every word in @words { @entries.has(Entry { word, alphabet: alphabet_of(word) }) }
  claim every entry in @entries { @words.has(entry.word) and 3 <= entry.word.size <= 6 }

// The words may be in either case, with any white space between them. One that's too short or too
// long to eat is left out, so that neither the squid nor the menu can choose it.
pub fn Lexicon.new(text: Str) -> Lexicon {
  claim every word: Text {
    result.has(word) == (3 <= word.size <= 6 and text.upper_ascii().words().list().has(word))
  }

  listed = text.upper_ascii().words().list().map(word => Text(word))
  words = listed.filter(word => shortest_word <= word.size <= longest_word)
  entries = words.map(word => Entry { word, alphabet: alphabet_of(word) })
  Lexicon { entries, words: Set.of(words) }
}

pub fn built_in() -> Lexicon { Lexicon(word_list) }

pub fn Lexicon.has(self, word: Str) -> Bool {
  claim if result { 3 <= word.size <= 6 }

  @words.has(word)
}

// The words that can be made from these capitals, using each at most once.
pub fn Lexicon.spelled_from(self, letters: [u8]) -> List<Text> {
  claim every word: Text {
    if @has(word) and can_spell(word, letters) { result.has(word) }
  }

  claim every word in result { @has(word) and can_spell(word, letters) }

  missing = ~alphabet_of(letters)
  var found = List<Text>()
  for at, entry in @entries {
    invariant every done in @entries[..at] {
      if done.alphabet & missing == 0 and can_spell(done.word, letters) { found.has(done.word) }
    }

    if entry.alphabet & missing == 0 and can_spell(entry.word, letters) { found.push(entry.word) }
  }

  prove every word in @words {
    if can_spell(word, letters) { alphabet_of(word) & missing == 0 }
  } by {
    alphabet_is_within(word, letters)
  }

  found
}

pub fn can_spell(word: [u8], letters: [u8]) -> Bool {
  word.all(wanted => word.count(it => it == wanted) <= letters.count(it => it == wanted))
}

fn alphabet_of(letters: [u8]) -> u32 {
  claim every letter in letters { result & bit_of(letter) != 0 }
  claim every mask: u32 {
    if every letter in letters { mask & bit_of(letter) != 0 } { result & ~mask == 0 }
  }

  var bits: u32 = 0
  for letter in letters { bits |= bit_of(letter) }

  bits
}

fn bit_of(letter: u8) -> u32 { u32(1) << (letter & 31) }
