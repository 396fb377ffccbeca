test "every built-in word is three to six capitals, and is listed once" {
  lexicon = built_in()
  expect lexicon.entries.size > 12_000
  expect lexicon.entries.size == lexicon.words.size
  expect lexicon.entries.size == word_list.words().list().size
  for entry in lexicon.entries {
    expect 3 <= entry.word.size <= 6 and entry.word.bytes.all(letter => letter is 'A'..='Z')
  }
}

test "plurals and past tenses are words, and names and nonsense aren't" {
  lexicon = built_in()
  expect ["EEL", "LAMPS", "DIVED", "SQUID", "KRAKEN"].all(word => lexicon.has(word))
  expect not ["", "AT", "PARIS", "TSRN", "SWAPED", "LANTERN"].any(word => lexicon.has(word))
}

test "everyday words are in the list" {
  everyday = """
    ADORN ADORNS ADS CARB CARBS COLDS DEARS DECAF DETOX EMOJI GEEKY GRAD GRADS GRAYS GREYS INBOX
    INDIE NOSIER ODOUR ODOURS ONLINE PESO PESOS PREP PREPS PROM PROMS PROMO PROMOS RERAN RUPEE
    RUPEES TECH TEMP TEMPS WIPER WIPERS
    """
  lexicon = built_in()
  expect everyday.words().list().filter(word => not lexicon.has(word)) == []
}

fn is_vowel(letter: u8) -> Bool { "AEIOU".bytes.has(letter) }

// TAP doubles its last letter before an ending, and TRY turns it into an I. TAPED is TAPE's.
fn needs_a_change(stem: Str, ending: Str, lexicon: Lexicon) -> Bool {
  (before, last) = (stem[stem.size - 2], stem[stem.size - 1])
  if last == 'Y' { return not is_vowel(before) and ending != "ING" }
  is_short = stem.bytes.count(is_vowel) == 1 and is_vowel(before) and last is not 'W' | 'X'
  is_short and ending != "S" and not lexicon.has("{stem}E")
}

test "no built-in word is another with an ending stuck on against the rules of spelling" {
  lexicon = built_in()
  suspects = lexicon.entries.map(it => it.word).filter(word => {
    ["ED", "ING", "S"].any(ending => {
      word.strip_suffix(ending) is some(stem)
        and lexicon.has(stem)
        and needs_a_change(stem, ending, lexicon)
    })
  })

  // These two are right as they are.
  expect suspects == ["BATED", "BUSED"]
}

test "a letter spells only as many places as there are of it" {
  lexicon = Lexicon("eel lee led\nreel deer")
  expect lexicon.spelled_from("DLE") == ["LED"]
  expect lexicon.spelled_from("EDLE") == ["EEL", "LEE", "LED"]
  expect lexicon.spelled_from("").is_empty()
}

test "a word that's too short or too long to eat is left out" {
  expect Lexicon("at ate stable stables").spelled_from("STABLES") == ["ATE", "STABLE"]
}
