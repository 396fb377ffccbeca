import ./meal { word_of }
import ./samples { row_of, sea_of }

test "the lamp shows a letter to the fish alone" {
  var sea = sea_of(["abc"])
  expect sea.food_for(:fish).is_empty()
  sea.light(1)
  expect word_of(sea.food_for(:fish)) == "B"
  expect sea.food_for(:squid).is_empty()
}

test "a flash shows the surrounding letters to both, and the eaten ones are gone" {
  var sea = sea_of(["abcde", "fghij", "klmno"])
  for id in [0, 1, 14] { sea.light(id) }
  expect word_of(sea.exposed_by(sea.letters[..2])) == "CFGH"

  sea.eat(:fish, [0, 1])
  expect word_of(sea.food_for(:squid)) == "CFGH"
  expect word_of(sea.food_for(:fish)) == "CFGHO"
}

test "letters that the squid already knows aren't given away again" {
  var sea = sea_of(["abcde"])
  sea.light(1)
  sea.eat(:fish, [1])
  expect sea.exposed_by([sea.letters[0]]).is_empty()
  expect word_of(sea.exposed_by([sea.letters[3]])) == "E"
}

test "a flash reaches 95 units, and no further" {
  var sea = row_of("ABC", [5, 100, 196])
  sea.light(1)
  sea.eat(:fish, [1])
  expect word_of(sea.food_for(:squid)) == "A"
}

test "a search shows both hunters the letters in its circle, rim included" {
  var sea = row_of("ABCDE", [69, 70, 200, 330, 331])
  sea.search(Search { post: Spot { x: 200, y: 100 }, radius: 130 })
  expect word_of(sea.food_for(:squid)) == "BCD" and word_of(sea.food_for(:fish)) == "BCD"
}

test "a letter is new to a search if blue light hadn't shown it, even if the lamp had" {
  var sea = sea_of(["abcde"])
  for id in [0, 2] { sea.light(id) }
  sea.eat(:fish, [0])
  expect word_of(sea.found_by(Search { post: Spot { x: 100, y: 100 }, radius: 150 })) == "CD"
}
