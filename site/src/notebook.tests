import test_tabs { css, wait }
import ./helpers { light_shoal, open_dive, open_page, spell_meted, spelled, stay_dark }

with test_tabs

test "the words in reach are listed only when asked for, and one can be picked" {
  tab = open_dive()
  light_shoal(tab)
  expect not tab.is_visible("METED")
  tab.click("Words in reach (19)")
  expect tab.texts(css("tbody td"))[..6] == ["METED", "17", "8", "MEET", "13", "8"]
  tab.click("METED")
  expect spelled(tab) == "METED" and tab.is_enabled("Eat for 17")

  tab.click(css("th button", text: "Gives away"))
  expect tab.texts(css("tbody td"))[..3] == ["MEN", "9", "6"]
}

test "each hunter's meals are listed in order" {
  tab = open_dive()
  light_shoal(tab)
  spell_meted(tab)
  tab.click("Eat for 17")
  wait(2s)
  stay_dark(tab, 3)
  expect tab.texts(css(".meals .by-fish"))
    == ["METED +17", "stayed dark", "stayed dark", "stayed dark"]
  expect tab.texts(css(".meals .by-squid"))
    == ["LOPING +22", "CARTE +9", "BUTTE +7", "searched, ABATED +22"]
}

test "a squid that finds no word is listed as hungry" {
  tab = open_page("/?sea=539&rival=bobtail")
  tab.click("Dive")
  stay_dark(tab, 2)
  expect tab.texts(css(".meals .by-squid")) == ["searched, went hungry", "searched, AIDES +17"]
}
