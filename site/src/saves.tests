// What the first screen says about saved dives.
import json
import test_tabs { css, wait }
import ./helpers { open_page, open_phone, open_pressed, press_at, press_keys, scores, stay_dark }
import ./rules/samples { lurked }
import ./rules/scatter { SeaNumber }

with test_tabs

const warning = "Only one dive is kept. A move in a new one replaces it."
const apology = "A saved dive couldn't be opened. The game may have changed since."

test "a player who leaves a dive unfinished is warned that a new one replaces it" {
  set_time_limit(120s)
  tab = open_page("/?sea=1")
  expect not tab.is_visible(warning) and not tab.is_visible(apology)
  tab.click("Dive")
  stay_dark(tab, 4)
  tab.click("New dive")
  expect tab.is_visible("Go back to your dive, on turn 5") and tab.is_visible(warning)

  tab.click("Go back to your dive, on turn 5")
  stay_dark(tab, 4)
  tab.click("Dive again")
  expect tab.is_visible("Watch your last dive") and not tab.is_visible(warning)
}

// When this was played, the squid went hungry. Today's would eat FLIP.
const outdated = `{"sea":2,"rival":"bobtail","moves":[{"shine":{"x":450,"y":250}},`
  + `{"feed":[{"x":450,"y":250},[75,38,84]]},{"answer":[{"x":890,"y":120},[]]}]}`

test "a player is told that a save couldn't be opened, until a move has replaced it" {
  tab = open_page("/?sea=1")
  tab.store(:local, "dive", outdated)
  tab.reload()
  expect tab.is_visible(apology) and tab.texts(css(".panel button")) == ["Dive"]
  tab.click("Dive")
  tab.reload()
  expect tab.is_visible(apology)

  tab.click("Dive")
  press_at(tab, 500.0, 300.0)
  tab.click("New dive")
  expect not tab.is_visible(apology)
  tab.reload()
  expect not tab.is_visible(apology)
}

type Kept = nothing | unfinished | over | against_the_rules | cut_short | of_another_shape | null

fn text_of(kept: Kept, sea: SeaNumber) -> Text? {
  match kept {
    :nothing => none
    :unfinished => json.encode(lurked(sea, :glass, 1))
    :over => json.encode(lurked(sea, :glass, 8))
    :against_the_rules => outdated
    :cut_short => outdated.first_bytes(50)
    :of_another_shape => `{"sea":1,"rival":"kraken","moves":[]}`
    :null => "null"
  }
}

test "whatever the tab and the browser have kept, each save is offered or owned up to" {
  set_time_limit(180s)
  tab = open_page("/")
  for own in Kept.all {
    for latest in Kept.all {
      tab.store(:session, "tab-dive", text_of(own, 1))
      tab.store(:local, "dive", text_of(latest, 2))
      tab.reload()
      saves = [own, latest].filter(it => it != :nothing)
      opening = saves.count(it => it is :unfinished | :over)
      expect (own, latest, tab.count(css(".panel > button")), tab.is_visible(apology))
        == (own, latest, opening, opening < saves.size)
      expect (own, latest, tab.is_visible(warning)) == (own, latest, saves.has(:unfinished))

      // Nothing has been pushed out of the panel.
      panel = tab.bounding_box(css(".panel"))
      buttons = tab.bounding_boxes(css(".panel button"))
      expect buttons.all(it => it.y + it.height <= panel.y + panel.height)
    }
  }
}

test "on a phone, the warning is in view whenever the Dive button is" {
  tab = open_phone("/", 390, 664)
  tab.store(:local, "dive", text_of(:unfinished, 1))
  tab.reload()
  var seen = 0
  for _ in 0..12 {
    (button, note) = (tab.bounding_box("Dive"), tab.bounding_box(css(".save-note", text: warning)))
    if button.y < 664.0 {
      expect note.y >= 0.0 and note.y + note.height <= 664.0
      seen += 1
    }

    tab.scroll_by(css(".lead"), 0.0, 25.0)
  }

  expect 0 < seen < 12
}

test "an old tab is told of its own save until it has replaced it, whatever another tab plays" {
  old_tab = open_page("/")
  old_tab.store(:session, "tab-dive", outdated)
  old_tab.store(:local, "dive", outdated)
  old_tab.reload()
  fresh = open_page("/?sea=1")
  fresh.click("Dive")
  stay_dark(fresh, 1)
  expect old_tab.is_visible(apology) and old_tab.is_visible(warning)

  old_tab.click("Go back to your dive, on turn 2")
  stay_dark(old_tab, 1)
  old_tab.reload()
  expect not old_tab.is_visible(apology) and old_tab.is_visible("Go back to your dive, on turn 3")
}

test "a move replaces a save that can't even be read, and the first screen knows without a reload" {
  tab = open_page("/")
  tab.store(:session, "tab-dive", "")
  tab.store(:local, "dive", "?")
  tab.reload()
  expect tab.is_visible(apology)
  tab.click("Dive")
  stay_dark(tab, 1)
  tab.click("New dive")
  expect not tab.is_visible(apology) and tab.is_visible(warning)
}

// An earlier build wrote this, when the squid knew no TEMP and answered ALE with MET.
const before_temp = `{"sea":5,"rival":"glass","moves":[{"shine":{"x":1010,"y":230}},`
  + `{"feed":[{"x":1010,"y":230},[91,29,23]]},{"answer":[{"x":960,"y":204},[21,27,30]]}]}`

test "a dive in which the squid would now eat a new word isn't offered, and the player is told" {
  tab = open_page("/?sea=5")
  tab.store(:session, "tab-dive", before_temp)
  tab.store(:local, "dive", before_temp)
  tab.reload()
  expect tab.is_visible(apology) and tab.texts(css(".panel button")) == ["Dive"]

  tab.click("Dive")
  press_at(tab, 1010.0, 230.0)
  press_keys(tab, "a l e enter")
  wait(2s)
  expect tab.is_visible("The squid ate TEMP for 11.") and scores(tab) == ["7", "11"]
  tab.reload()
  expect not tab.is_visible(apology) and tab.is_visible("Go back to your dive, on turn 2")
}

// Before the game chose letters together, typing OKAY saved just this meal.
test "a saved meal keeps its own letters, though typing its word would now choose others" {
  tab = open_pressed(13, 860.0, 180.0)
  press_keys(tab, "o k")
  press_at(tab, 842.0, 118.0)
  press_keys(tab, "y enter")
  wait(2s)
  left = tab.texts(css(".rack button, .meals li"))
  tab.reload()
  tab.click("Go back to your dive, on turn 2")
  expect tab.texts(css(".rack button, .meals li")) == left
}

// An earlier build wrote these, when the squid never searched.
const dark_moves = `"moves":[{"feed":[{"x":540,"y":350},[]]},{"answer":[{"x":890,"y":120},[]]}]}`

const after_ire = `{"sea":1,"rival":"glass","moves":[{"shine":{"x":220,"y":260}},`
  + `{"feed":[{"x":220,"y":260},[41,60,43]]},{"answer":[{"x":890,"y":120},[]]}]}`

test "an older save that lacks a search isn't offered, even if the search would find no word" {
  tab = open_page("/")
  start = each(`{"sea":1,"rival":"glass",`, `{"sea":539,"rival":"bobtail",`)
  tab.store(:local, "dive", start + dark_moves)
  tab.reload()
  expect tab.is_visible(apology) and tab.texts(css(".panel button")) == ["Dive"]
}

test "an older save in which no search was due still opens, and its squid is still hungry" {
  tab = open_page("/")
  tab.store(:local, "dive", after_ire)
  tab.reload()
  expect not tab.is_visible(apology)
  tab.click("Go back to your dive, on turn 2")
  press_at(tab, 680.0, 580.0)
  press_keys(tab, "p o t enter")
  wait(4s)
  expect tab.is_visible("The squid ate BASSES for 10.")
}
