// Why no word that can be spelled is missed. Nothing here runs.
part of lexicon

// The quick test never rules out a word that can be spelled.
proof fn alphabet_is_within(word: [u8], letters: [u8]) {
  require can_spell(word, letters)
  claim alphabet_of(word) & ~alphabet_of(letters) == 0

  mask = alphabet_of(letters)
  prove every letter in word { mask & bit_of(letter) != 0 }
}
