import ./samples { sea_of }

test "the fish sees specks and both lights, and the squid sees only blue" {
  var sea = sea_of(["aBcD"])
  sea.light(0)
  sea.light(2)
  sea.eat(:fish, [0])
  expect marks(sea, :fish).map(it => it.look) == [:eaten(:fish), :blue('B'), :red('C'), :speck]
  expect marks(sea, :fish).map(it => it.is_rich) == [false, true, false, true]
  expect marks(sea, :squid).map(it => it.look) == [:eaten(:fish), :blue('B')]
}
