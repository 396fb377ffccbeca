// What the panel and the sea say of a search before it comes.
import test_tabs { BrowserTab, css, wait }
import ./helpers {
  open_dive, open_page, open_pressed, press_at, press_keys, prompt, stay_dark, verdict,
}
import ./pixels { circles }
import ./rules/turns { Turn }

with test_tabs

const no_warning = "Pick 3 to 6 letters, or stay dark and skip this meal."

fn warning(count: Str) -> Text { "If you stay dark, the squid will search and see {count}." }

test "a player who has no word ready is warned of just the searches that staying dark brings" {
  set_time_limit(180s)
  tab = open_dive()
  expect verdict(tab) == "Pick 3 to 6 letters. " + warning("9 new letters")
  expect circles(tab) == [(940, 150)]
  press_at(tab, 940.0, 150.0)
  expect tab.is_visible("5 left") and tab.is_visible(warning("9 new letters"))

  stay_dark(tab, 1)
  expect verdict(tab) == no_warning and circles(tab) == []
  stay_dark(tab, 1)
  expect tab.is_visible(warning("14 new letters (11 gold)")) and circles(tab) == [(140, 550)]
  for _ in 4..=8 {
    stay_dark(tab, 1)
    expect verdict(tab) == no_warning
  }

  expect tab.is_visible("Turn 8 of 8") and circles(tab) == []
}

test "each rival's warning has its own count, and a letter on the rim is among them" {
  set_time_limit(120s)
  for (address, count, meal) in [
    ("sea=1&rival=bobtail", "6 new letters", "BASES for 7"),
    ("sea=1&rival=giant", "10 new letters", "BARONS for 10"),
    ("sea=142", "12 new letters (9 gold)", "ABATED for 22"),
  ] {
    tab = open_page("/?{address}")
    tab.click("Dive")
    expect tab.is_visible(warning(count))
    stay_dark(tab, 1)
    expect prompt(tab).starts_with("The squid ate {meal}.")
    tab.close()
  }
}

// The squid goes hungry after IRE, without a search.
fn after_ire() -> BrowserTab {
  tab = open_pressed(1, 220.0, 260.0)
  press_keys(tab, "e r i")
  expect verdict(tab) == "ERI isn't in the word list. " + warning("9 new letters")
  press_keys(tab, "escape i r e")
  expect verdict(tab)
      == "The flash will show the squid 2 new letters. Unread letters may give it a word."
    and circles(tab) == []
  tab.press("enter")
  wait(2s)
  expect prompt(tab).starts_with("The squid went hungry.")
  expect tab.is_visible(warning("10 new letters (6 gold)")) and circles(tab) == [(940, 550)]
  tab
}

test "once the squid is hungry, a ready word's circle is where the search would be after it" {
  set_time_limit(120s)
  tab = after_ire()
  press_at(tab, 680.0, 580.0)
  press_keys(tab, "p o t")
  expect verdict(tab)
    == "The flash will show the squid 1 new letter. Unread letters may give it a word. If it finds no word, it will search."
  expect circles(tab) == [(940, 150)]
  tab.press("enter")
  expect verdict(tab) == no_warning
  wait(2s)
  expect prompt(tab).starts_with("The squid searched and saw 9 new letters.")
  wait(2s)
  expect tab.texts(css(".meals .by-squid")) == ["went hungry", "searched, BASSES +10"]
}

test "the warning is the same when unread letters will give the squid a word" {
  set_time_limit(120s)
  tab = after_ire()
  press_at(tab, 380.0, 440.0)
  press_keys(tab, "a c e")
  expect verdict(tab)
    == "The flash will show the squid 2 new letters (1 gold). Unread letters may give it a word. If it finds no word, it will search."
  expect circles(tab) == [(940, 150)]
  tab.press("enter")
  wait(2s)
  expect tab.texts(css(".meals .by-squid")) == ["went hungry", "BRIO +7"]
}
