import test_tabs { BrowserTab, css, wait }
import ./helpers {
  eat_meted, light_shoal, open_dive, open_page, open_phone, press_at, spelled, stay_dark, touch,
}

with test_tabs

test "the words in reach are listed only when asked for, and one can be picked" {
  tab = open_dive()
  light_shoal(tab)
  expect not tab.is_visible("METED")
  tab.click("Words in reach (19)")
  expect tab.texts(css("tbody td"))[..6] == ["METED", "17", "8", "MEET", "13", "8"]
  tab.click("METED")
  expect spelled(tab) == "METED" and tab.is_enabled("Eat for 17")

  tab.click(css("th button", text: "Gives away"))
  expect tab.texts(css("tbody td"))[..3] == ["MEN", "9", "6"]
}

test "each hunter's meals are listed in order" {
  tab = open_dive()
  eat_meted(tab)
  wait(2s)
  stay_dark(tab, 3)
  expect tab.texts(css(".meals .by-fish"))
    == ["METED +17", "stayed dark", "stayed dark", "stayed dark"]
  expect tab.texts(css(".meals .by-squid"))
    == ["LOPING +22", "CARTE +9", "BUTTE +7", "searched, ABATED +22"]
}

test "a squid that finds no word is listed as hungry" {
  tab = open_page("/?sea=539&rival=bobtail")
  tab.click("Dive")
  stay_dark(tab, 2)
  expect tab.texts(css(".meals .by-squid")) == ["searched, went hungry", "searched, AIDES +17"]
}

// Scrolls to the list, and gives the rows that are wholly in it and in the window.
fn whole_rows(tab: BrowserTab, height: Int) -> List<Text> {
  tab.click(css("[role=tab]", showing: "Words in reach"))
  tab.scroll_by(css(".choices"), 0.0, 2000.0)
  list = tab.bounding_box(css("[role=tabpanel]"))
  boxes = tab.bounding_boxes(css("tbody tr"))
  count = boxes.count(it => {
    it.x + it.width <= list.x + list.width
      and it.y + it.height <= min(list.y + list.height, F64(height))
  })

  expect not tab.overflows_horizontally(css("html, [role=tabpanel], .data-table, th span, td"))
  tab.texts(css("tbody tr"))[..count]
}

test "a small laptop shows three whole words at once" {
  tab = open_page("/?sea=140")
  tab.resize(1366, 625)
  tab.click("Dive")
  press_at(tab, 840.0, 200.0)
  rows = whole_rows(tab, 625)
  expect rows.size >= 3 and rows[0] == "BONES 17 11"
}

test "the smallest phone cuts off no figure" {
  tab = open_phone("/?sea=1", 320, 568)
  tab.tap("Dive")
  touch(tab, [(490.0, 280.0)])
  rows = whole_rows(tab, 568)
  expect rows.size >= 3 and rows[0] == "OGLE 13 7"
}
