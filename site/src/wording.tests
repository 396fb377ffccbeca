import ./rules/helpers { sea_of }

test "the forecast counts the letters that would be shown, and the gold among them" {
  letters = sea_of(["aBc"]).letters
  expect of_exposure([]) == "The flash will show the squid nothing new."
  expect of_exposure(letters[..1]) == "The flash will show the squid 1 new letter."
  expect of_exposure(letters) == "The flash will show the squid 3 new letters (1 gold)."
}
