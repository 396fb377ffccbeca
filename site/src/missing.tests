// A typed letter that has no lit match left in reach.
import test_tabs { BrowserTab, css }
import ./helpers { open_pressed, press_all, scores, spelled, verdict }

with test_tabs

// This lights E, E, G, L, O and T. There's a dark A in the circle.
fn open_shoal() -> BrowserTab { open_pressed(1, 490.0, 280.0) }

fn marked(tab: BrowserTab) -> Text { tab.texts(css(".slots .missing")).join("") }

test "GOAT and Enter eat nothing where there's no lit A" {
  tab = open_shoal()
  press_all(tab, "g o a t enter")
  expect scores(tab) == ["0", "0"]
  expect spelled(tab) == "GOAT" and marked(tab) == "A" and tab.is_disabled("Eat")
  expect verdict(tab)
    == "There's no lit A in reach. If you stay dark, the squid will search and see 9 new letters."
  press_all(tab, "backspace backspace t")
  expect verdict(tab)
    == "The flash will show the squid 8 new letters (6 gold). It could then eat LET for 7."
  tab.press("enter")
  expect scores(tab) == ["9", "0"]
}
