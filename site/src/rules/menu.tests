import ./samples { place, sea_of }

fn lit_at(rows: [Str], columns: [Int]) -> Dive {
  var dive = Dive(sea_of(rows), :glass)
  for column in columns {
    dive.swim(place(column, 0))
    dive.shine()
  }

  dive
}

fn menu_of(dive: Dive) -> List<Text> {
  offered = dishes(in_reach(dive), dive.sea, Lexicon("ate eat tea teas sea zest"))
  offered.map(dish => "{dish.word} {dish.points} {dish.exposed}")
}

test "the menu has the words in reach, with their points and how many letters they'd expose" {
  dive = lit_at(["tEas.", "....z"], [1, 2])
  expect menu_of(dive) == ["TEAS 7 1", "ATE 5 1", "EAT 5 1", "TEA 5 1", "SEA 5 2"]
}

test "a known letter that's out of reach isn't offered" {
  expect menu_of(lit_at(["tEas."], [1, 3])) == ["SEA 5 1"]
}

test "of two lean letters, the one that gives away less is used" {
  dive = lit_at([".etae", "z....", "z...."], [2, 3])
  expect dishes(in_reach(dive), dive.sea, Lexicon("tea")).map(dish => dish.letters.map(it => it.id))
    == [[1, 3, 2]]
}
