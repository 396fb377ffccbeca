import test_tabs { wait }
import ./helpers { light_shoal, open_dive, press_keys, rack, scores, spelled }

with test_tabs

// The lamp starts at (540, 350). Two strides up, its beam holds an O, a T, an L, a D and an E.
test "a turn can be played with the keyboard alone" {
  tab = open_dive()
  press_keys(tab, "up up left right up down")
  expect tab.is_visible("6 left")
  tab.press("space")
  expect rack(tab) == "DELOT" and tab.is_visible("1 left")

  press_keys(tab, "t o o x backspace backspace l e backspace d")
  expect spelled(tab) == "TOLD"
  press_keys(tab, "enter enter")
  expect scores(tab) == ["13", "0"]
  wait(2s)
  expect tab.is_visible("Turn 2 of 8")
}

// LUTE is in reach only from around (575, 190), which is between two strides.
test "a word that's only just in reach can be eaten with the keyboard alone" {
  tab = open_dive()
  press_keys(tab, "space right right up up up up up up up space left down down")
  for _ in 0..15 { tab.press("shift+down") }
  press_keys(tab, "l u t e")
  expect spelled(tab) == "LUTE"
  tab.press("enter")
  expect scores(tab) == ["9", "0"]
}

test "Enter doesn't end the turn without a word, and Escape clears one" {
  tab = open_dive()
  light_shoal(tab)
  press_keys(tab, "enter m t n enter")
  expect tab.is_enabled("Stay dark") and spelled(tab) == "MTN"
  press_keys(tab, "escape backspace control+t")
  expect spelled(tab) == ""
}

test "Enter eats a word that was spelled with the mouse" {
  tab = open_dive()
  light_shoal(tab)
  tab.click("Words in reach (19)")
  tab.click("MEET")
  tab.press("enter")
  expect scores(tab) == ["13", "0"]
}

test "the arrows follow the screen when the sea is on its side" {
  tab = open_dive()
  tab.resize(390, 800)
  press_keys(tab, "left left space")
  expect rack(tab) == "DELOT"
}

test "keys that are pressed while the squid is looking don't touch the next turn" {
  set_time_limit(120s)
  (restless, calm) = (open_dive(), open_dive())
  for tab in [restless, calm] { press_keys(tab, "up up space t o l d enter") }
  press_keys(restless, "down down down down space")
  expect restless.is_visible("1 left")
  wait(2s)
  expect restless.is_visible("Turn 2 of 8") and restless.is_visible("6 left")
  expect rack(restless) == rack(calm) and not rack(calm).is_empty()
}

test "the lamp doesn't shine while the squid is looking, though there's dark water in its beam" {
  tab = open_dive()
  press_keys(tab, "up up")
  tab.click("Stay dark")
  for _ in 0..2 {
    tab.press("space")
    wait(2s)
  }

  expect tab.is_visible("Turn 2 of 8") and tab.is_visible("6 left") and rack(tab) == ""
  tab.press("space")
  expect rack(tab) == "DELOT"
}
