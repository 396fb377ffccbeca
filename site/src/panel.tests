import test_tabs { css, wait }
import ./helpers {
  light_shoal, open_dive, open_pressed, point_at, press_at, press_keys, rack, scores, spell_meted,
  spelled,
}

with test_tabs

// The figures in these tests were worked out apart from the game, from sea 1's list of letters.
test "a greedy meal in a shoal hands the squid a better one" {
  tab = open_dive()
  expect tab.is_visible("No lit letters in reach") and tab.is_disabled("Eat")
  light_shoal(tab)
  expect rack(tab) == "DEEMNT" and tab.is_visible("0 left")
  spell_meted(tab)
  expect spelled(tab) == "METED"
  expect tab.is_visible("The flash will show the squid 8 new letters (7 gold).")

  tab.click("Eat for 17")
  expect scores(tab) == ["17", "0"]
  expect tab.texts(css(".prompt")) == ["You ate METED for 17. The squid is looking…"]
  wait(2s)
  expect scores(tab) == ["17", "22"]
  expect tab.is_visible("The squid ate LOPING for 22.")
  expect tab.is_visible("Turn 2 of 8") and tab.is_visible("6 left")
  expect rack(tab) == "CT" and tab.is_visible("C, seen by the squid")
}

test "nonsense can't be eaten, and a letter can be put back" {
  tab = open_dive()
  light_shoal(tab)
  for name in ["T, gold", "M, gold", "N, gold"] { tab.click(name) }
  expect tab.is_visible("TMN isn't in the word list.") and tab.is_disabled("Eat")
  tab.click("M, gold")
  expect spelled(tab) == "TN" and tab.is_disabled("Eat")
  tab.click("Clear the word")
  expect spelled(tab) == ""
}

test "dragging from a letter moves the lamp, and drops the picks that it leaves behind" {
  tab = open_dive()
  light_shoal(tab)
  spell_meted(tab)
  point_at(tab, 557.0, 266.0)
  tab.pointer_down()
  point_at(tab, 610.0, 345.0)
  tab.pointer_up()
  expect rack(tab) == "DT" and spelled(tab) == "TD"
}

test "staying dark leaves the lit letters secret, and nothing can be done in the squid's turn" {
  tab = open_dive()
  light_shoal(tab)
  tab.click("T, gold")
  tab.click("Stay dark")
  expect tab.is_disabled("Stay dark") and spelled(tab) == ""
  press_at(tab, 1001.0, 649.0)
  press_at(tab, 557.0, 266.0)
  wait(2s)
  press_at(tab, 1001.0, 649.0)
  press_at(tab, 557.0, 266.0)
  wait(2s)
  expect tab.is_visible("The squid ate BASSES for 10.") and scores(tab) == ["0", "10"]
  expect tab.is_visible("Turn 2 of 8") and rack(tab) == "DEEMNT" and spelled(tab) == ""
  expect tab.count(css(".rack .flashed")) == 0
}

test "PESO can be eaten" {
  tab = open_pressed(1, 890.0, 400.0)
  press_keys(tab, "p e s o")
  tab.click("Eat for 13")
  expect scores(tab) == ["13", "0"]
}
