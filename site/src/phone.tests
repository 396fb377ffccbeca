// What a small screen shows without scrolling.
import json
import test_tabs { BrowserTab, css, wait }
import ./helpers { open_phone, press_keys, prompt, rack, shoal_places, stay_dark, touch, verdict }
import ./rules/journal { Journal }
import ./rules/lexicon
import ./rules/logbook { Logbook, Move }
import ./rules/spot { Spot }
import ./rules/squid { Rival }

with test_tabs

const for_a_turn: List<Text> = ["#sea", ".score p", ".prompt", ".rack > *", ".choices button"]

// Those of the needed things which aren't wholly in the window.
fn out_of_view(
  tab: BrowserTab,
  width: Int,
  height: Int,
  needed: [Text] = for_a_turn,
) -> List<Text> {
  needed.filter(selector => {
    tab.bounding_boxes(css(selector)).any(box => {
      min(box.x, box.y) < 0.0 or box.x + box.width > F64(width) or box.y + box.height > F64(height)
    })
  })
}

test "an upright phone shows what to do, with the sea, the scores, the letters and the buttons" {
  set_time_limit(120s)
  tab = open_phone("/?sea=1", 390, 664)
  tab.tap("Dive")
  expect prompt(tab) == "Drag the lamp over dark specks to read them."
  expect out_of_view(tab, 390, 664) == []

  touch(tab, shoal_places)
  stay_dark(tab, 1)
  touch(tab, [(510.0, 300.0), (560.0, 140.0), (660.0, 205.0), (580.0, 232.0)])
  expect rack(tab).size == 12
  expect out_of_view(tab, 390, 664) == []

  press_keys(tab, "m e t e d")
  tab.tap("Eat for 17")
  wait(2s)
  expect prompt(tab).starts_with("The squid ate LOPING for 22.")
  expect out_of_view(tab, 390, 664) == []
}

test "an upright phone shows the squid's reply, with the sea, the scores and the buttons" {
  set_time_limit(120s)
  tab = open_phone("/?sea=62", 390, 664)
  tab.tap("Dive")
  stay_dark(tab, 1)
  tab.scroll_by(css(".score"), 0.0, -1000.0)
  touch(tab, [(760.0, 320.0), (890.0, 380.0)])
  press_keys(tab, "t o n")
  expect verdict(tab)
    == "The flash will show the squid 2 new letters (2 gold). It could then eat PERISH for 16."
  expect out_of_view(tab, 390, 664, needed: for_a_turn + [".verdict", "h1"]) == []
}

// No place in the first 400 seas has more letters in reach than the 18 that are here, in sea 48.
const crowd = Spot { x: 876, y: 388 }

// A dive in which the fish has lit all of the crowd and eaten nothing. Its lamp is spent, which
// brings the longest advice. The bobtail leaves the crowd alone, and the glass squid eats one.
fn crowded_dive(rival: Rival, turn: Int) -> Logbook {
  var journal = Journal(48, rival)
  spots = journal.dive.sea.letters.map(it => it.spot)
  for _ in 1..turn {
    for spot in spots.filter(it => it.is_within(145, crowd)) { journal.sweep(spot) }
    expect journal.end_turn([], lexicon.built_in()) is not none
  }

  for spot in spots { journal.sweep(spot) }
  Logbook { ..journal.logbook, moves: journal.logbook.moves + [Move.shine(crowd)] }
}

test "a small screen of any shape shows all that a turn needs, with the fullest rack" {
  set_time_limit(180s)
  (width, height) =
    each((320, 568), (375, 553), (360, 640), (390, 664), (390, 844), (768, 950), (750, 340))
  tab = open_phone("/", width, height)
  tab.store(:local, "dive", json.encode(crowded_dive(:bobtail, 7)))
  tab.tap("Go back to your dive, on turn 7")
  tab.scroll_by(css(".score"), 0.0, -1000.0)
  sea = tab.bounding_box(css("#sea"))
  expect rack(tab).size == 18
  expect prompt(tab).ends_with("or drag it somewhere else.")
  expect out_of_view(tab, width, height) == []

  tab.tap("Stay dark")
  wait(2s)
  expect prompt(tab).contains("Last turn!")
  expect out_of_view(tab, width, height) == []

  // The sea stays put, or a drag would slip as letters came into reach.
  expect tab.bounding_box(css("#sea")) == sea
  expect not tab.overflows_horizontally(css("html"))
}

test "the longest warnings push nothing out of view, and don't move the sea" {
  set_time_limit(180s)
  (width, height) =
    each((320, 568), (375, 553), (360, 640), (390, 664), (390, 844), (768, 950), (750, 340))
  tab = open_phone("/?sea=1", width, height)
  needed = for_a_turn + [".verdict"]
  tab.store(:local, "dive", json.encode(crowded_dive(:glass, 6)))
  tab.tap("Go back to your dive, on turn 6")
  tab.scroll_by(css(".score"), 0.0, -1000.0)
  sea = tab.bounding_box(css("#sea"))
  expect rack(tab).size == 17 and out_of_view(tab, width, height, needed: needed) == []
  press_keys(tab, "c o o l c s")
  expect tab.has_text(css(".verdict"), "COOLCS isn't in the word list. If you stay dark, ")
  expect tab.has_text(css(".verdict"), " gold).")
  expect out_of_view(tab, width, height, needed: needed) == []
  expect tab.bounding_box(css("#sea")) == sea
  press_keys(tab, "escape l o b")
  expect verdict(tab).ends_with(
    "12 new letters (10 gold). It could then eat ACCESS for 22. Unread letters may give it more."
  )
  expect out_of_view(tab, width, height, needed: needed) == []
  expect tab.bounding_box(css("#sea")) == sea

  tab.tap("New dive")
  tab.type("Sea number", "1")
  tab.tap("Dive")
  tab.scroll_by(css(".score"), 0.0, -1000.0)
  touch(tab, [(220.0, 260.0)])
  press_keys(tab, "i r e enter")
  wait(2s)
  touch(tab, [(380.0, 440.0)])
  press_keys(tab, "a c e")
  expect verdict(tab)
    .ends_with("(1 gold). Unread letters may give it a word. If it finds no word, it will search.")
  expect out_of_view(tab, width, height, needed: needed) == []
}

test "the sea is still there in a window of 1280 by 1024 that's zoomed to 400%" {
  tab = open_phone("/?sea=1", 320, 256)
  tab.click("Dive")
  expect tab.bounding_boxes(css(".water")).all(box => box.width >= 180.0)
  touch(tab, shoal_places)
  expect rack(tab) == "DEEMNT"
}

// The windows in which this screen's pictures are too small to use, or something sticks out.
fn cramped_windows(tab: BrowserTab) -> List<(Int, Int)> {
  windows = [320, 420, 500, 560, 570, 700, 1000].flat_map(width => {
    [200, 300, 500, 800].map(height => (width, height))
  })

  windows.filter(((width, height)) => {
    tab.resize(width, height)
    sizes = tab.bounding_boxes(css(".water, .mind canvas")).map(box => max(box.width, box.height))
    sizes.any(size => size < 190.0) or tab.overflows_horizontally(css("html, main"))
  })
}

test "in a window of any shape, each screen has a sea that's large enough to use" {
  set_time_limit(180s)
  tab = open_phone("/?sea=1", 700, 500)
  expect cramped_windows(tab) == []
  tab.click("Dive")
  expect cramped_windows(tab) == []
  stay_dark(tab, 8)
  expect tab.is_visible("What the squid knew") and cramped_windows(tab) == []
}

test "on an upright screen, every frame has both pictures, the controls and the caption in view" {
  set_time_limit(180s)
  (width, height) = each((390, 664), (320, 568), (375, 553), (390, 844), (768, 950))
  tab = open_phone("/?sea=1", width, height)
  tab.tap("Dive")
  stay_dark(tab, 8)
  for number in 0..25 {
    tab.type("Moment in the dive", "{number}")
    expect out_of_view(tab, width, height, needed: [".mind canvas", ".transport > *"]) == []

    // The controls stick to the window's foot, where they could cover a picture.
    top = tab.bounding_box(css(".transport")).y
    pictures = tab.bounding_boxes(css(".mind canvas"))
    expect pictures.size == 2 and pictures.all(it => it.y + it.height <= top)
    if width == 390 { expect pictures.all(it => it.height >= 275.0) }
  }
}
