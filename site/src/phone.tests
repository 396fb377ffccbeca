// What a small screen shows without scrolling.
import test_tabs { BrowserTab, css, wait }
import ./helpers { open_phone, rack, stay_dark, touch }

with test_tabs

// Those of the things that every turn needs which aren't wholly in the window.
fn out_of_view(tab: BrowserTab, width: Int, height: Int) -> List<Str> {
  needed: List<Str> = ["#sea", ".score p", ".prompt", ".rack > *", ".choices button"]
  needed.filter(selector => {
    tab.bounding_boxes(css(selector)).any(box => {
      min(box.x, box.y) < 0.0 or box.x + box.width > F64(width) or box.y + box.height > F64(height)
    })
  })
}

fn prompt(tab: BrowserTab) -> Text { tab.texts(css(".prompt")).join("") }

test "an upright phone shows what to do, with the sea, the scores, the letters and the buttons" {
  set_time_limit(120s)
  tab = open_phone("/?sea=1", 390, 664)
  tab.tap("Dive")
  expect prompt(tab) == "Drag the lamp over dark specks to read them."
  expect out_of_view(tab, 390, 664) == []

  touch(tab, [(530.0, 200.0), (570.0, 240.0)])
  stay_dark(tab, 1)
  touch(tab, [(510.0, 300.0), (550.0, 120.0), (630.0, 205.0), (585.0, 232.0)])
  expect rack(tab).size == 12
  expect out_of_view(tab, 390, 664) == []

  for key in ["m", "e", "t", "e", "d"] { tab.press(key) }
  tab.tap("Eat for 17")
  wait(2s)
  expect prompt(tab).starts_with("The squid ate LOPING for 22.")
  expect out_of_view(tab, 390, 664) == []
}
