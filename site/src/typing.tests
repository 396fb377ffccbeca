// Which letters a word uses, where there are two of one in reach.
import test_tabs { BrowserTab, css, wait }
import ./helpers {
  flash_shows, light_shoal, open_dive, open_pressed, press_at, press_keys, rack, spelled, verdict,
}

with test_tabs

const unread = "Unread letters may give it a word."

fn with_unread(count: Str) -> Text { "{flash_shows(count)} {unread}" }

// A tap on a letter of the word puts it back, which shows that it was the one in use.
fn left_after_tap(tab: BrowserTab, x: F64, y: F64) -> Text {
  press_at(tab, x, y)
  spelled(tab)
}

// Sea 13 has a gold A at (846, 245), and another at (842, 118).
fn open_two_as() -> BrowserTab { open_pressed(13, 860.0, 180.0) }

test "a typed word uses the twin that gives away least" {
  tab = open_two_as()
  press_keys(tab, "o k a y")
  expect verdict(tab) == with_unread("6 new letters (5 gold)") and tab.is_enabled("Eat for 13")
  expect left_after_tap(tab, 846.0, 245.0) == "OKY"
}

test "the words in reach have the figures of the best twins, and choosing one uses those" {
  tab = open_two_as()
  tab.click(css("[role=tab]", showing: "Words in reach"))
  rows = tab.texts(css("tbody tr"))
  for row in ["OKAY 13 6", "OAK 9 6", "OAT 9 7", "TOY 9 7", "YAK 9 7"] { expect rows.has(row) }
  tab.click("OAK")
  expect verdict(tab) == with_unread("6 new letters (5 gold)")
}

test "a letter that was tapped isn't swapped for its twin" {
  tab = open_two_as()
  press_keys(tab, "o k")
  press_at(tab, 842.0, 118.0)
  tab.press("y")
  expect spelled(tab) == "OKAY" and verdict(tab) == with_unread("9 new letters (8 gold)")
  expect left_after_tap(tab, 842.0, 118.0) == "OKY"
}

test "each typed letter or Backspace chooses all the typed letters afresh" {
  tab = open_pressed(15, 130.0, 510.0)
  for (keys, x, y, left, reply) in [
    ("e a t", 193.0, 540.0, "AT", unread),
    ("s e t", 77.0, 471.0, "ST", "It could then eat ALE for 9. Unread letters may give it more."),
    ("e a t s backspace", 193.0, 540.0, "AT", unread),
  ] {
    press_keys(tab, "escape {keys}")
    expect verdict(tab) == flash_shows("6 new letters (5 gold)") + " {reply}"
      and tab.is_enabled("Eat for 9")
    expect left_after_tap(tab, x, y) == left
  }
}

test "a gold letter is used, though its plain twin would give away less" {
  tab = open_pressed(1, 490.0, 280.0)
  press_keys(tab, "g e t")
  expect verdict(tab)
    == "The flash will show the squid 9 new letters (7 gold). It could then eat LOT for 7. Unread letters may give it more."
  expect tab.is_enabled("Eat for 9")
}

test "a tap in the panel holds too, until a word is chosen from the list" {
  tab = open_two_as()
  verdicts = [1, 2].map(twin => {
    press_keys(tab, "escape o k")
    tab.click(css(".rack button:nth-child({twin})"))
    press_keys(tab, "y t backspace")
    verdict(tab)
  })

  expect verdicts == [with_unread("9 new letters (8 gold)"), with_unread("6 new letters (5 gold)")]
  press_keys(tab, "escape o k")
  press_at(tab, 842.0, 118.0)
  tab.click(css("[role=tab]", showing: "Words in reach"))
  tab.click("OKAY")
  expect verdict(tab) == with_unread("6 new letters (5 gold)")
}

test "a tap changes only its own letter, though the others would now be chosen differently" {
  tab = open_pressed(15, 130.0, 510.0)
  press_keys(tab, "l s e t")
  tab.click("L, gold")
  tab.click("S, gold")
  tab.click("A, gold")
  expect spelled(tab) == "ETA" and verdict(tab) == with_unread("8 new letters (7 gold)")
  press_keys(tab, "s backspace")
  expect spelled(tab) == "ETA" and verdict(tab) == with_unread("6 new letters (5 gold)")
}

test "no letter can be typed while the squid is looking, and no word has more than six" {
  tab = open_dive()
  light_shoal(tab)
  tab.click("Stay dark")
  press_keys(tab, "m e backspace")
  expect spelled(tab) == ""
  wait(4s)
  press_at(tab, 590.0, 230.0)
  press_keys(tab, "d e m e n t")
  expect rack(tab).contains("P") and spelled(tab) == "DEMENT"
  tab.press("p")
  expect spelled(tab) == "DEMENT"
}
