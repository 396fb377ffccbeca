import ./meal { word_of }

test "a sea starts dark, with room between its letters and plenty to eat" (number: SeaNumber) {
  sea = sea_numbered(number)
  expect sea.food_for(:fish).is_empty()
  expect 80 <= sea.letters.size <= 120
  expect 27 <= sea.letters.count(it => it.worth == 3) <= 54
  vowel_count = sea.letters.count(it => "AEIOU".bytes.has(it.symbol))
  expect 30 <= 100 * vowel_count / sea.letters.size <= 50
  for letter in sea.letters {
    expect 40 <= letter.spot.x <= 1040 and 40 <= letter.spot.y <= 660
    expect sea.letters.count(other => other.spot.is_within(50, letter.spot)) == 1
  }
}

// Shared links and saved dives name a sea by its number alone, so it must never change.
test "a number always gives the same sea" {
  expect word_of(sea_numbered(1).letters[..12]) == "GABARNIPTEGD"
  expect sea_numbered(1) != sea_numbered(2)
}

// If this changes, so have the seas that players' links and saves name. Don't just update it.
test "every letter is where it was, in a hundred seas from across the whole range" {
  var fingerprint = 0
  for number in 1..=last_sea_number by 1009 {
    for letter in sea_numbered(SeaNumber(number)).letters {
      for part in [Int(letter.spot.x), Int(letter.spot.y), Int(letter.symbol), Int(letter.worth)] {
        fingerprint = (fingerprint * 2003 + part) % 1_000_000_007
      }
    }
  }

  expect fingerprint == 230372183
}

test "no sea has a J, Q, V, X or Z, and any other letter can be drawn" {
  bags = vowels + consonants
  expect "ABCDEFGHIJKLMNOPQRSTUVWXYZ".bytes.filter(it => not bags.bytes.has(it)) == "JQVXZ".bytes
}
