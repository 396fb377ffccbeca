// Trying words moves nothing, so the next click lands where it was aimed.
import test_tabs { BoundingBox, BrowserTab, css }
import ./helpers { open_page, press, scores, verdict }

with test_tabs

fn layout(tab: BrowserTab) -> List<BoundingBox> {
  tab.bounding_boxes(css("#sea, .panel button, tbody tr"))
}

test "comparing listed words in an upright window moves nothing and eats nothing, until Enter" {
  set_time_limit(120s)
  (width, height) = each((800, 900), (683, 700), (1080, 1800))
  tab = open_page("/?sea=1")
  tab.resize(width, height)
  tab.click("Dive")
  press(tab, 490.0, 280.0)
  tab.click(css("[role=tab]", showing: "Words in reach"))
  tab.scroll_by(css(".score"), 0.0, 2000.0)
  tab.hover("LOT")
  before = layout(tab)
  tab.click("LOG")
  expect layout(tab) == before
  expect verdict(tab)
    == "The flash will show the squid 6 new letters (4 gold). Unread letters may give it a word."
  tab.click("LOT")
  expect layout(tab) == before and scores(tab) == ["0", "0"]
  expect verdict(tab)
    == "The flash will show the squid 6 new letters (5 gold). It could then eat GET for 7. Unread letters may give it more."
  tab.press("enter")
  expect tab.has_text(css(".prompt"), "You ate LOT for 9.")
}
