// The squid's search, as it's watched.
import test_tabs { BrowserTab, css, wait }
import ./helpers { open_dive, open_page, prompt, scores }
import ./pixels { has_squid_at, ring_share }

with test_tabs

const looking = "The squid is looking…"

test "the squid swims to its post and searches, and the player has time to see before it eats" {
  set_time_limit(120s)
  tab = open_dive()
  tab.set_reduced_motion(true)
  wait(1s)
  expect has_squid_at(tab, 890, 120) and not has_squid_at(tab, 940, 150)
  tab.click("Stay dark")
  wait(1800ms)
  expect prompt(tab) == "You stayed dark. {looking}"
  expect has_squid_at(tab, 940, 150) and ring_share(tab, 940, 150) == 0

  wait(200ms)
  expect prompt(tab) == "The squid searched and saw 9 new letters. {looking}"
  wait(1700ms)
  expect prompt(tab).starts_with("The squid searched") and scores(tab) == ["0", "0"]
  expect ring_share(tab, 940, 150) > 70 and tab.is_disabled("Stay dark")

  // A turn without a search takes 1.9 seconds.
  wait(200ms)
  expect prompt(tab).starts_with("The squid ate BASSES for 10.") and scores(tab) == ["0", "10"]
  wait(500ms)
  expect ring_share(tab, 940, 150) == 0
}

test "the light spreads from the post to the rim" {
  set_time_limit(120s)
  tab = open_dive()
  tab.click("Stay dark")
  wait(1500ms)
  tab.set_frame_rate(10)
  wait(600ms)
  expect prompt(tab).starts_with("The squid searched") and ring_share(tab, 940, 150) == 0
  wait(600ms)
  expect ring_share(tab, 940, 150) > 70
}

// Stays dark, and returns what the page says of the search and then of the meal.
fn watch(tab: BrowserTab) -> List<Text> {
  tab.click("Stay dark")
  [2s, 2s].map(time => {
    wait(time)
    tab.texts(css(".prompt strong")).join("")
  })
}

test "a squid that finds no word goes hungry, and searches somewhere else on the next turn" {
  tab = open_page("/?sea=539&rival=bobtail")
  tab.click("Dive")
  expect watch(tab) == ["The squid searched and saw 4 new letters.", "The squid went hungry."]
  expect watch(tab)
    == ["The squid searched and saw 10 new letters (7 gold).", "The squid ate AIDES for 17."]
}

test "a dive that's begun during a search isn't touched by it" {
  tab = open_dive()
  tab.click("Stay dark")
  wait(each(1500ms, 2500ms))
  tab.click("New dive")
  tab.click("Dive")
  wait(4s)
  expect prompt(tab) == "Drag the lamp over dark specks to read them."
  expect tab.is_enabled("Stay dark") and scores(tab) == ["0", "0"]
}
