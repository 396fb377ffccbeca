import ./helpers { row_of, sea_of }
import ./meal { word_of }

test "the lamp shows a letter to the fish alone" {
  var sea = sea_of(["abc"])
  expect sea.food_for(:fish).is_empty()
  sea.light(1)
  expect word_of(sea.food_for(:fish)) == "B"
  expect sea.food_for(:squid).is_empty()
}

test "a flash shows the surrounding letters to both, and the eaten ones are gone" {
  var sea = sea_of(["abcde", "fghij", "klmno"])
  for id in [0, 1, 14] { sea.light(id) }
  expect word_of(sea.exposed_by(sea.letters[..2])) == "CFGH"

  sea.eat(:fish, [0, 1])
  expect word_of(sea.food_for(:squid)) == "CFGH"
  expect word_of(sea.food_for(:fish)) == "CFGHO"
}

test "letters that the squid already knows aren't given away again" {
  var sea = sea_of(["abcde"])
  sea.light(1)
  sea.eat(:fish, [1])
  expect sea.exposed_by([sea.letters[0]]).is_empty()
  expect word_of(sea.exposed_by([sea.letters[3]])) == "E"
}

test "a flash reaches 95 units, and no further" {
  var sea = row_of("ABC", [5, 100, 196])
  sea.light(1)
  sea.eat(:fish, [1])
  expect word_of(sea.food_for(:squid)) == "A"
}
