import test_tabs { role }
import ./helpers { light_shoal, open_dive, spelled }

with test_tabs

test "keys pressed over the rules don't reach the dive behind them" {
  tab = open_dive()
  light_shoal(tab)
  tab.press("m")
  tab.click("How to play")
  expect tab.is_visible("Shine the lamp")
  tab.press("e")
  tab.press("escape")
  expect tab.count(role(:dialog)) == 0 and spelled(tab) == "M"
  tab.press("e")
  expect spelled(tab) == "ME"
}

test "turning the sound off is remembered" {
  tab = open_dive()
  tab.click("Turn sound off")
  tab.reload()
  expect tab.is_visible("Turn sound on")
}
