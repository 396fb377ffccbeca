import ./samples { sea_of }

test "a word scores its letters, and a bonus for its length" {
  letters = sea_of(["stAble"]).letters
  expect [3, 4, 5, 6].map(size => points_of(letters[..size])) == [5, 7, 9, 12]
}

test "spelling takes the earliest letter that's still free" {
  pool = sea_of(["elele"]).letters
  expect spell("EEL", pool).map(letters => letters.map(it => it.id)) == some([0, 2, 1])
  expect spell("LULL", pool) is none
  expect spell("LLL", pool) is none
}
