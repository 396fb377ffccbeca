// The words that a hunter may eat.

pub const shortest_word = 3
pub const longest_word = 6

const word_list: Str = embed "words.txt"

// `alphabet` has a bit for each letter that the word uses, which rules most words out quickly.
data Entry { word: Text, alphabet: u32 }

pub type Lexicon { entries: List<Entry>, words: Set<Text> }

// The words may be in either case, with any white space between them.
pub fn Lexicon.new(text: Str) -> Lexicon {
  words = text.upper_ascii().words().list().map(word => Text(word))
  entries = words.map(word => Entry { word, alphabet: alphabet_of(word) })
  Lexicon { entries, words: Set.of(words) }
}

pub fn built_in() -> Lexicon { Lexicon(word_list) }

pub fn Lexicon.has(self, word: Str) -> Bool { @words.has(word) }

// The words that can be made from these capitals, using each at most once.
pub fn Lexicon.spelled_from(self, letters: [u8]) -> List<Text> {
  missing = ~alphabet_of(letters)
  var found = List<Text>()
  for entry in @entries {
    if entry.alphabet & missing == 0 and can_spell(entry.word, letters) { found.push(entry.word) }
  }

  found
}

fn can_spell(word: [u8], letters: [u8]) -> Bool {
  word.all(wanted => word.count(it => it == wanted) <= letters.count(it => it == wanted))
}

fn alphabet_of(letters: [u8]) -> u32 {
  var bits: u32 = 0
  for letter in letters { bits |= u32(1) << (letter & 31) }

  bits
}
