import ./helpers { sea_of }

fn choice(rows: [Str], rival: Rival, words: Str) -> Text? {
  meal = try plan(sea_of(rows).letters, rival, Lexicon(words))
  "{meal.word()} {meal.points()}"
}

test "the squid takes the most points, and not the longest word" {
  expect choice(["stone", "CAB"], :glass, "stone cab ton") == "CAB 9"
}

test "of two letters that would do, it takes the rich one" {
  expect choice(["ecaE", "..T"], :glass, "ate") == "ATE 7"
}

test "a bobtail can't swallow six letters" {
  expect choice(["sto", "nes"], :bobtail, "stones stone") == "STONE 7"
  expect choice(["sto", "nes"], :glass, "stones stone") == "STONES 10"
}

test "a bigger squid reaches further" {
  expect choice(["c...a...t"], :bobtail, "cat") is none
  expect choice(["c...a...t"], :glass, "cat") == "CAT 3"
  expect choice(["c.....a.....t"], :glass, "cat") is none
  expect choice(["c.....a.....t"], :giant, "cat") == "CAT 3"
}

test "it goes hungry when it knows no word" {
  expect choice([], :giant, "cat") is none
  expect choice(["ca"], :giant, "cat") is none
}
