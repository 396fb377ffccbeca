import test_tabs { css, wait }
import ./helpers {
  eat_meted, light_shoal, open_dive, open_page, rack, scores, spell_meted, stay_dark,
}

with test_tabs

test "the player picks a rival and a sea" {
  tab = open_page("/")
  expect tab.is_checked("Glass squid")
  tab.click("Giant squid")
  tab.type("Sea number", "0")
  expect tab.is_disabled("Dive")
  tab.type("Sea number", "1")
  tab.click("Dive")
  expect tab.is_visible("Sea 1") and tab.texts(css(".score .label")) == ["You", "Giant squid"]
  light_shoal(tab)
  expect rack(tab) == "DEEMNT"
}

test "a link that makes no sense offers some other sea" {
  tab = open_page("/?sea=100000&rival=kraken")
  expect tab.is_checked("Glass squid") and tab.is_enabled("Dive")
}

test "a challenge has the score, and a link to the same sea and rival" {
  set_time_limit(120s)
  tab = open_page("/?sea=1&rival=bobtail")
  tab.click("Dive")
  stay_dark(tab, 7)
  light_shoal(tab)
  spell_meted(tab)
  expect tab.is_visible("This flash will come too late to help the squid.")
  tab.click("Eat for 17")
  wait(3s)
  expect tab.is_visible("The squid wins, 87 to 17")
  tab.click("Challenge a friend")
  message = tab.copied() else ""
  expect message.starts_with("I scored 17 to the squid's 87 ")
  expect message.ends_with("/?sea=1&rival=bobtail")

  tab.click("Dive again")
  tab.click("Watch your last dive")
  expect tab.is_visible("The squid wins, 87 to 17")
}

test "a dive that's begun while the squid is answering the last one isn't touched by it" {
  tab = open_dive()
  eat_meted(tab)
  wait(1200ms)
  tab.click("New dive")
  tab.click("Dive")
  expect scores(tab) == ["0", "0"] and tab.is_enabled("Stay dark")
  wait(3s)
  expect tab.is_visible("Turn 1 of 8") and scores(tab) == ["0", "0"]
}
