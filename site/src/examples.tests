// Worked examples of play from the first screen on, each in a window of 1280 by 720.
import test_tabs { BrowserTab, css, wait }
import ./helpers {
  open_page, press_at, press_keys, prompt, rack, scores, spelled, stay_dark, verdict,
}
import ./rules/turns { Turn }

with test_tabs

fn dive_at(address: Str) -> BrowserTab {
  tab = open_page(address)
  tab.resize(1280, 720)
  tab.click("Dive")
  tab
}

// README.md walks a newcomer through this turn.
test "the first turn in sea 1 goes as the README says" {
  tab = dive_at("/?sea=1")
  press_keys(tab, "up up space")
  expect rack(tab) == "DELOT"
  press_keys(tab, "t o l d")
  expect verdict(tab)
    == "The flash will show the squid 6 new letters (4 gold). Unread letters may give it a word."
  tab.press("enter")
  wait(2s)
  expect prompt(tab).starts_with("The squid ate EGRET for 13.") and scores(tab) == ["13", "13"]
}

test "a whole dive against the bobtail is won by two points, and can be played again" {
  set_time_limit(120s)
  tab = dive_at("/?sea=23&rival=bobtail")
  for (x, y, keys) in [
    (580.0, 420.0, "l i e n"),
    (380.0, 420.0, "y o k e"),
    (160.0, 200.0, "b o u t"),
    (320.0, 300.0, "f a d"),
    (480.0, 100.0, "a u t o s"),
    (700.0, 600.0, "o b e y"),
    (1000.0, 260.0, "a r c e d"),
    (660.0, 140.0, "h e a p"),
  ] {
    press_at(tab, x, y)
    press_keys(tab, "{keys} enter")
    wait(4s)
  }

  expect tab.is_visible("You win, 74 to 72")
  expect tab.texts(css(".turns .by-squid")).map(it => Text(it.cut_text(" +").0))
    == ["ASKED", "WOKE", "PIPED", "LORN", "went hungry", "searched, WHINE", "HOUR"]
  tab.click("Same sea again")
  expect tab.texts(css(".sea-number, .score .turn, .score .squid .label"))
    == ["Sea 23", "Turn 1 of 8", "Bobtail"]
}

test "a tapped letter outlasts a missing one that's typed and erased after it" {
  tab = dive_at("/?sea=13")
  press_at(tab, 860.0, 180.0)
  press_keys(tab, "o k")
  press_at(tab, 842.0, 118.0)
  press_keys(tab, "z y")
  expect spelled(tab) == "OKAZY" and tab.texts(css(".slots .missing")) == ["Z"]
  press_keys(tab, "backspace backspace y")
  expect verdict(tab)
    == "The flash will show the squid 9 new letters (8 gold). Unread letters may give it a word."
}

test "a press on a lit letter that's out of reach moves the circle, and a second picks it" {
  tab = dive_at("/?sea=1")
  press_at(tab, 490.0, 280.0)
  press_keys(tab, "g e t")
  press_at(tab, 800.0, 500.0)
  expect spelled(tab) == "" and tab.is_visible("Words in reach (0)")
  press_at(tab, 439.0, 242.0)
  expect spelled(tab) == "" and tab.is_visible("Words in reach (13)")
  press_at(tab, 439.0, 242.0)
  expect spelled(tab) == "G"
}

test "Enter on a tile that has the focus picks its letter, and eats nothing" {
  tab = dive_at("/?sea=1")
  press_at(tab, 490.0, 280.0)
  press_keys(tab, "t o t")
  expect tab.is_enabled("Eat for 7")
  tab.focus(css(".rack button", text: "E"))
  tab.press("enter")
  expect spelled(tab) == "TOTE" and tab.is_enabled("Eat for 11") and scores(tab) == ["0", "0"]
}

test "a right click lights nothing, capitals can be typed, and a digit is ignored" {
  tab = dive_at("/?sea=1")
  tab.right_click(css("#sea"))
  expect rack(tab) == "" and tab.is_visible("6 left")
  press_at(tab, 490.0, 280.0)
  press_keys(tab, "shift+g shift+e 1 shift+t")
  expect spelled(tab) == "GET" and tab.is_enabled("Eat for 9")
}

test "on the last turn, nothing is said of the squid while no word is ready" {
  set_time_limit(120s)
  tab = dive_at("/?sea=1")
  stay_dark(tab, 7)
  press_at(tab, 220.0, 260.0)
  press_keys(tab, "i r z")
  expect verdict(tab) == "There's no lit Z in reach."
  press_keys(tab, "backspace backspace")
  expect verdict(tab) == "Pick 3 to 6 letters, or stay dark and skip this meal."
}

test "in the last sea, the giant's search is warned of, and a tie of many words goes to AERIAL" {
  tab = dive_at("/?sea=99999&rival=giant")
  expect verdict(tab)
    == "Pick 3 to 6 letters. If you stay dark, the squid will search and see 10 new letters."
  stay_dark(tab, 1)
  expect tab.texts(css(".meals .by-squid")) == ["searched, AERIAL +10"]
}
