test "every built-in word is three to six capitals, and is listed once" {
  lexicon = built_in()
  expect lexicon.entries.size > 12_000
  expect lexicon.entries.size == lexicon.words.size
  expect lexicon.entries.size == word_list.words().list().size
  for entry in lexicon.entries {
    expect 3 <= entry.word.size <= 6 and entry.word.bytes.all(letter => letter is 'A'..='Z')
  }
}

test "plurals and past tenses are words, and names and nonsense aren't" {
  lexicon = built_in()
  expect ["EEL", "LAMPS", "DIVED", "SQUID", "KRAKEN"].all(word => lexicon.has(word))
  expect not ["", "AT", "PARIS", "TSRN", "SWAPED", "LANTERN"].any(word => lexicon.has(word))
}

test "a letter spells only as many places as there are of it" {
  lexicon = Lexicon("eel lee led\nreel deer")
  expect lexicon.spelled_from("DLE") == ["LED"]
  expect lexicon.spelled_from("EDLE") == ["EEL", "LEE", "LED"]
  expect lexicon.spelled_from("").is_empty()
}

test "a word that's too short or too long to eat is left out" {
  expect Lexicon("at ate stable stables").spelled_from("STABLES") == ["ATE", "STABLE"]
}
