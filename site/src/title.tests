import test_tabs { css, wait }
import ./helpers {
  eat_meted, light_shoal, open_dive, open_page, press_at, press_keys, rack, scores, spell_meted,
  stay_dark,
}

with test_tabs

test "the player picks a rival and a sea" {
  tab = open_page("/")
  expect tab.is_checked("Glass squid")
  tab.click("Giant squid")
  tab.type("Sea number", "0")
  expect tab.is_disabled("Dive")
  tab.type("Sea number", "1")
  tab.click("Dive")
  expect tab.is_visible("Sea 1") and tab.texts(css(".score .label")) == ["You", "Giant squid"]
  light_shoal(tab)
  expect rack(tab) == "DEEMNT"
}

test "a link that makes no sense offers some other sea" {
  tab = open_page("/?sea=100000&rival=kraken")
  expect tab.is_checked("Glass squid") and tab.is_enabled("Dive")
}

test "a challenge has the score, and a link to the same sea and rival" {
  set_time_limit(120s)
  tab = open_page("/?sea=1&rival=bobtail")
  tab.click("Dive")
  stay_dark(tab, 7)
  light_shoal(tab)
  spell_meted(tab)
  expect tab.is_visible("This flash will come too late to help the squid.")
  tab.click("Eat for 17")
  wait(3s)
  expect tab.is_visible("The squid wins, 87 to 17")
  tab.click("Challenge a friend")
  message = tab.copied() else ""
  expect message.starts_with("I scored 17 to the squid's 87 ")
  expect message.ends_with("/?sea=1&rival=bobtail")

  tab.click("Dive again")
  tab.click("Watch your last dive")
  expect tab.is_visible("The squid wins, 87 to 17")
}

test "a dive that's begun while the squid is answering the last one isn't touched by it" {
  tab = open_dive()
  eat_meted(tab)
  wait(1200ms)
  tab.click("New dive")
  tab.click("Dive")
  expect scores(tab) == ["0", "0"] and tab.is_enabled("Stay dark")
  wait(3s)
  expect tab.is_visible("Turn 1 of 8") and scores(tab) == ["0", "0"]
}

test "a dive survives a reload, even during the squid's turn or halfway through a sweep" {
  tab = open_dive()
  eat_meted(tab)
  tab.reload()
  tab.click("Go back to your dive, on turn 2")
  expect scores(tab) == ["17", "22"]

  press_at(tab, 1040.0, 680.0)
  tab.reload()
  tab.click("Go back to your dive, on turn 2")
  expect tab.is_visible("5 left") and rack(tab) == "B" and tab.is_visible("Sea 1")
}

test "a saved dive that's been tampered with isn't offered" {
  tab = open_dive()
  eat_meted(tab)
  saved = tab.stored(:local, "dive") else panic("nothing was saved")
  tab.click("New dive")
  expect tab.is_visible("Go back to your dive, on turn 2")
  tab.store(:local, "dive", saved.replace("[17,", "[0,"))
  tab.store(:session, "tab-dive", saved.replace("[17,", "[0,"))
  tab.reload()
  expect not tab.is_visible("Go back to your dive, on turn 2") and tab.is_enabled("Dive")
  expect tab.is_visible("A saved dive couldn't be opened. The game may have changed since.")
}

test "two tabs play their own dives, and the one that moved last is saved" {
  set_time_limit(120s)
  (first, second) = (open_dive(), open_dive())
  light_shoal(first)
  stay_dark(second, 2)
  spell_meted(first)
  first.click("Eat for 17")
  expect second.is_visible("Turn 3 of 8") and scores(second) == ["0", "15"]
  second.reload()
  second.click("Open another tab's dive, in sea 1")
  expect scores(second) == ["17", "22"]

  // Looking at it hasn't cost the second tab its own.
  second.reload()
  expect second.is_visible("Go back to your dive, on turn 3")
  expect open_page("/").texts(css(".panel button")) == ["Dive", "Go back to your dive, on turn 2"]
}

test "a dive isn't lost because a friend's link was tried in another tab" {
  set_time_limit(120s)
  tab = open_dive()
  stay_dark(tab, 4)
  friend = open_page("/?sea=2")
  friend.click("Dive")
  press_at(friend, 500.0, 300.0)
  tab.reload()
  tab.click("Go back to your dive, on turn 5")
  expect tab.is_visible("Sea 1") and tab.is_visible("Turn 5 of 8")
}

test "a dive can be played in a browser that won't save it" {
  tab = open_dive()
  tab.set_storage_full(true)
  light_shoal(tab)
  spell_meted(tab)
  tab.press("enter")
  wait(2s)
  expect scores(tab) == ["17", "22"]
}

test "the squid's best word is eaten on the page, and is still there after a reload" {
  tab = open_page("/?sea=2&rival=bobtail")
  tab.click("Dive")
  press_at(tab, 450.0, 250.0)
  press_keys(tab, "e a t enter")
  wait(2s)
  expect tab.is_visible("The squid ate FLIP for 5.") and scores(tab) == ["3", "5"]
  tab.reload()
  tab.click("Go back to your dive, on turn 2")
  expect tab.is_visible("The squid ate FLIP for 5.") and scores(tab) == ["3", "5"]
}

// When this was played, the squid went hungry. Today's would eat FLIP.
test "a saved dive that doesn't say what the squid ate isn't offered" {
  tab = open_page("/")
  moves = `[{"shine":{"x":450,"y":250}},{"feed":[{"x":450,"y":250},[75,38,84]]}]`
  tab.store(:local, "dive", `{"sea":2,"rival":"bobtail","moves":` + moves + "}")
  tab.reload()
  expect tab.texts(css(".panel button")) == ["Dive"]
}
