import test_tabs { css, role, wait }
import ./helpers {
  light_shoal, meted_places, open_dive, open_page, open_phone, rack, scores, shoal_places, spelled,
  stay_dark, touch,
}

with test_tabs

test "keys pressed over the rules don't reach the dive behind them" {
  tab = open_dive()
  light_shoal(tab)
  tab.press("m")
  tab.click("How to play")
  expect tab.is_visible("Shine the lamp")
  tab.press("e")
  tab.press("escape")
  expect tab.count(role(:dialog)) == 0 and spelled(tab) == "M"
  tab.press("e")
  expect spelled(tab) == "ME"
}

test "turning the sound off is remembered" {
  tab = open_dive()
  tab.click("Turn sound off")
  tab.reload()
  expect tab.is_visible("Turn sound on")
}

test "on a phone, the sea lies on its side, and a dive can be played by touch" {
  set_time_limit(120s)
  tab = open_phone("/?sea=1", 390, 800)
  expect not tab.overflows_horizontally(css("html"))
  tab.tap("Dive")

  // Two touches sweep the shoal, and three more spell MET.
  touch(tab, shoal_places + meted_places[..3])
  expect rack(tab) == "DEEMNT" and spelled(tab) == "MET"
  button = tab.bounding_box("Eat for 9")
  expect button.y + button.height <= 800.0 and not tab.overflows_horizontally(css("html"))
  tab.tap("Eat for 9")
  expect scores(tab) == ["9", "0"]

  wait(2s)
  stay_dark(tab, 7)
  expect tab.is_visible("What the squid knew") and not tab.overflows_horizontally(css("html"))
}

test "nothing that's pressed at random breaks the page" {
  set_time_limit(120s)
  tab = open_dive()
  light_shoal(tab)
  tab.run_random_steps(80)
  expect tab.is_visible(css("h1"))
}

test "the first screen and the help both explain searching" {
  tab = open_page("/")
  expect tab.has_text(css(".primer"), "Lurk, and it searches with its own light.")
  tab.click("How to play")
  expect tab.has_text(role(:dialog), "A squid with no word searches, if you stayed dark this turn")
}

test "the help explains the reply, and what it leaves out" {
  tab = open_dive()
  tab.click("How to play")
  expect tab.has_text(role(:dialog), "the squid's best reply among the letters that you've read")
  expect tab.has_text(role(:dialog), "unread letters may give it more, or a word")
}

test "the help explains a missing letter, and names those that no sea has" {
  tab = open_dive()
  tab.click("How to play")
  expect tab.has_text(
    role(:dialog),
    "A typed letter with no lit match left in reach is crossed out",
  )
  expect tab.has_text(role(:dialog), "No sea has a J, Q, V, X or Z.")
}
