// Which dives the first screen offers, when several tabs have been playing.
import test_tabs { BrowserTab, css }
import ./helpers { open_dive, open_page, press_at, stay_dark }

with test_tabs

// What tells the dives in these tests apart.
fn standing(tab: BrowserTab) -> List<Text> {
  tab.texts(css(".sea-number, .score .turn, .charges-left"))
}

fn go_back(tab: BrowserTab) { tab.click(css("button", showing: "Go back to your dive")) }

type Arrival = played_here | reopened_here
type Elsewhere = other_sea | same_sea_afresh | same_dive_from_earlier
type Leaving = reload | new_dive

test "whatever another tab plays, each goes back to its own dive" {
  set_time_limit(180s)
  (arrival, elsewhere, leaving) = (
    each(Arrival.played_here, Arrival.reopened_here),
    each(Elsewhere.other_sea, Elsewhere.same_sea_afresh, Elsewhere.same_dive_from_earlier),
    each(Leaving.reload, Leaving.new_dive),
  )
  var tab = open_dive()
  stay_dark(tab, 1)
  other = open_page(if elsewhere == :other_sea { "/?sea=2" } else { "/?sea=1" })
  if elsewhere == :same_dive_from_earlier { go_back(other) } else { other.click("Dive") }
  stay_dark(tab, 1)
  if arrival == :reopened_here {
    tab.close()
    tab = open_page("/")
    go_back(tab)
  }

  press_at(other, 500.0, 300.0)
  expect standing(tab) == ["Sea 1", "Turn 3 of 8", "6 left"]
  for player in [tab, other] {
    left = standing(player)
    if leaving == :reload { player.reload() } else { player.click("New dive") }
    go_back(player)
    expect standing(player) == left
  }
}
