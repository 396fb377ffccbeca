// Trying words moves nothing, so the next click lands where it was aimed.
import test_tabs { BoundingBox, BrowserTab, css, wait }
import ./helpers { open_page, open_pressed, press_at, press_keys, scores, verdict }

with test_tabs

fn layout(tab: BrowserTab) -> List<BoundingBox> {
  tab.bounding_boxes(css("#sea, .panel button, tbody tr"))
}

test "comparing listed words in an upright window moves nothing and eats nothing, until Enter" {
  set_time_limit(120s)
  (width, height) = each((800, 900), (683, 700), (1080, 1800))
  tab = open_page("/?sea=1")
  tab.resize(width, height)
  tab.click("Dive")
  press_at(tab, 490.0, 280.0)
  tab.click(css("[role=tab]", showing: "Words in reach"))
  tab.scroll_by(css(".score"), 0.0, 2000.0)
  tab.hover("LOT")
  before = layout(tab)
  tab.click("LOG")
  expect layout(tab) == before
  expect verdict(tab)
    == "The flash will show the squid 6 new letters (4 gold). Unread letters may give it a word."
  tab.click("LOT")
  expect layout(tab) == before and scores(tab) == ["0", "0"]
  expect verdict(tab)
    == "The flash will show the squid 6 new letters (5 gold). It could then eat GET for 7. Unread letters may give it more."
  tab.press("enter")
  expect tab.has_text(css(".prompt"), "You ate LOT for 9.")
}

fn click_in_place(tab: BrowserTab, target: Str) {
  tab.hover(target)
  before = layout(tab)
  tab.click(target)
  expect layout(tab) == before
}

// The squid is hungry, so the forecast goes from one sentence to the longest that there is.
test "in a window of any shape, no click that changes the word moves anything" {
  set_time_limit(180s)
  tab = open_pressed(1, 220.0, 260.0)
  press_keys(tab, "i r e enter")
  wait(2s)
  press_at(tab, 380.0, 440.0)
  tab.click(css("[role=tab]", showing: "Words in reach"))
  words = tab.texts(css("tbody button"))
  expect words.has("ACE")
  for (width, height) in [
    (320, 568), (360, 640), (390, 664), (800, 900), (568, 320), (750, 340), (1366, 625),
    (1280, 720),
  ] {
    tab.resize(width, height)
    tab.scroll_by(css(".choices"), 0.0, 2000.0)
    for word in ["ACE", words[0]] { click_in_place(tab, word) }
    click_in_place(tab, "Clear the word")
    for tile in [1, 2, 3, 3] { click_in_place(tab, css(".rack button:nth-child({tile})")) }
    tab.press("escape")
  }
}
