// A typed letter that has no lit match left in reach.
import test_tabs { BrowserTab, css, wait }
import ./helpers { open_pressed, press_at, press_keys, scores, spelled, verdict }
import ./rules/turns { Turn }

with test_tabs

// This lights E, G, L, O, T and T. There's a dark A in the circle.
fn open_shoal() -> BrowserTab { open_pressed(1, 490.0, 280.0) }

fn marked(tab: BrowserTab) -> Text { tab.texts(css(".slots .missing")).join("") }

test "GOAT and Enter eat nothing where there's no lit A" {
  tab = open_shoal()
  press_keys(tab, "g o a t enter")
  expect scores(tab) == ["0", "0"]
  expect spelled(tab) == "GOAT" and marked(tab) == "A" and tab.is_disabled("Eat")
  expect verdict(tab)
    == "There's no lit A in reach. If you stay dark, the squid will search and see 9 new letters."
  press_keys(tab, "backspace backspace t")
  expect verdict(tab)
    == "The flash will show the squid 8 new letters (6 gold). It could then eat LET for 7. Unread letters may give it more."
  tab.press("enter")
  expect scores(tab) == ["9", "0"]
}

test "the panel names the first missing letter, and says when the word has used it up" {
  tab = open_shoal()
  press_keys(tab, "t o o l")
  expect spelled(tab) == "TOOL" and tab.name_of(css(".slots :nth-child(3)")) == "O, missing"
  expect marked(tab) == "O" and verdict(tab).starts_with("There's no other lit O in reach. ")
  press_keys(tab, "escape z e a l")
  expect marked(tab) == "ZA" and verdict(tab).starts_with("There's no lit Z in reach. ")
  press_keys(tab, "escape g l o a t left")
  expect spelled(tab) == "GLOT" and verdict(tab).starts_with("GLOT isn't in the word list. ")
}

test "missing letters count toward the six, and can be cleared when they're all there is" {
  tab = open_shoal()
  press_keys(tab, "z z z z z z g z")
  expect spelled(tab) == "ZZZZZZ" and marked(tab) == "ZZZZZZ"
  tab.click("Clear the word")
  expect spelled(tab) == "" and tab.is_disabled("Clear the word")
}

test "a tap, the lamp, a move, a listed word or the turn's end drops all missing letters" {
  set_time_limit(120s)
  tab = open_shoal()
  tab.click(css("[role=tab]", showing: "Words in reach"))
  for (deed, left) in [
    ("tap a tile", "GOTL"),
    ("put back a tile", "GT"),
    ("tap in the sea", "GO"),
    ("space", "GOT"),
    ("shift+up", "GOT"),
    ("press the water", "GOT"),
    ("choose", "LOG"),
    ("stay dark", ""),
  ] {
    press_keys(tab, "escape z g o a t z")
    expect marked(tab) == "ZAZ"
    match deed {
      "tap a tile" => tab.click("L, gold")
      "put back a tile" => tab.click("O, gold")
      "tap in the sea" => press_at(tab, 557.0, 266.0)
      "press the water" => press_at(tab, 470.0, 300.0)
      "choose" => tab.click("LOG")
      "stay dark" => tab.click("Stay dark")
      else => tab.press(deed)
    }

    expect spelled(tab) == left and marked(tab) == ""
  }

  tab.press("z")
  wait(4s)
  expect tab.is_visible("Turn 2 of 8") and spelled(tab) == ""
}
