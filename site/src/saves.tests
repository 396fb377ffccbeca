// Saved dives: how they come back, in one tab or several, and what the first screen says of them.
import json
import test_tabs { BrowserTab, css, wait }
import ./helpers {
  eat_meted, light_shoal, open_dive, open_page, open_phone, open_pressed, press_at, press_keys,
  prompt, rack, scores, spell_meted, stay_dark,
}
import ./rules/samples { lurked }
import ./rules/scatter { SeaNumber }

with test_tabs

const replacing_note = "Only one dive is kept. A move in a new one replaces it."
const apology = "A saved dive couldn't be opened. The game may have changed since."

test "a dive survives a reload, even during the squid's turn or halfway through a sweep" {
  tab = open_dive()
  eat_meted(tab)
  tab.reload()
  tab.click("Go back to your dive, on turn 2")
  expect scores(tab) == ["17", "22"]

  press_at(tab, 1040.0, 680.0)
  tab.reload()
  tab.click("Go back to your dive, on turn 2")
  expect tab.is_visible("5 left") and rack(tab) == "B" and tab.is_visible("Sea 1")
}

test "a dive comes back with its search after a reload during it" {
  tab = open_dive()
  tab.click("Stay dark")
  wait(each(1500ms, 2500ms))
  tab.reload()
  tab.click("Go back to your dive, on turn 2")
  expect tab.texts(css(".meals li")) == ["stayed dark", "searched, BASSES +10"]
  stay_dark(tab, 1)
  expect prompt(tab).starts_with("The squid ate IRON for 5.") and scores(tab) == ["0", "15"]
}

test "a dive can be played in a browser that won't save it" {
  tab = open_dive()
  tab.set_storage_full(true)
  light_shoal(tab)
  spell_meted(tab)
  tab.press("enter")
  wait(2s)
  expect scores(tab) == ["17", "22"]
}

test "the squid's best word is eaten on the page, and is still there after a reload" {
  tab = open_page("/?sea=2&rival=bobtail")
  tab.click("Dive")
  press_at(tab, 450.0, 250.0)
  press_keys(tab, "e a t enter")
  wait(2s)
  expect tab.is_visible("The squid ate FLIP for 5.") and scores(tab) == ["3", "5"]
  tab.reload()
  tab.click("Go back to your dive, on turn 2")
  expect tab.is_visible("The squid ate FLIP for 5.") and scores(tab) == ["3", "5"]
}

// Before the game chose letters together, typing OKAY saved just this meal.
test "a saved meal keeps its own letters, though typing its word would now choose others" {
  tab = open_pressed(13, 860.0, 180.0)
  press_keys(tab, "o k")
  press_at(tab, 842.0, 118.0)
  press_keys(tab, "y enter")
  wait(2s)
  left = tab.texts(css(".rack button, .meals li"))
  tab.reload()
  tab.click("Go back to your dive, on turn 2")
  expect tab.texts(css(".rack button, .meals li")) == left
}

test "two tabs play their own dives, and the one that moved last is saved" {
  set_time_limit(120s)
  (first, second) = (open_dive(), open_dive())
  light_shoal(first)
  stay_dark(second, 2)
  spell_meted(first)
  first.click("Eat for 17")
  expect second.is_visible("Turn 3 of 8") and scores(second) == ["0", "15"]
  second.reload()
  second.click("Open another tab's dive, in sea 1")
  expect scores(second) == ["17", "22"]

  // Looking at it hasn't cost the second tab its own.
  second.reload()
  expect second.is_visible("Go back to your dive, on turn 3")
  expect open_page("/").texts(css(".panel button")) == ["Dive", "Go back to your dive, on turn 2"]
}

test "a dive isn't lost because a friend's link was tried in another tab" {
  set_time_limit(120s)
  tab = open_dive()
  stay_dark(tab, 4)
  friend = open_page("/?sea=2")
  friend.click("Dive")
  press_at(friend, 500.0, 300.0)
  tab.reload()
  tab.click("Go back to your dive, on turn 5")
  expect tab.is_visible("Sea 1") and tab.is_visible("Turn 5 of 8")
}

// What tells the dives in these tests apart.
fn standing(tab: BrowserTab) -> List<Text> {
  tab.texts(css(".sea-number, .score .turn, .charges-left"))
}

fn go_back(tab: BrowserTab) { tab.click(css("button", showing: "Go back to your dive")) }

type Arrival = played_here | reopened_here
type Elsewhere = other_sea | same_sea_afresh | same_dive_from_earlier
type Leaving = reload | new_dive

test "whatever another tab plays, each goes back to its own dive" {
  set_time_limit(180s)
  (arrival, elsewhere, leaving) = (
    each(Arrival.played_here, Arrival.reopened_here),
    each(Elsewhere.other_sea, Elsewhere.same_sea_afresh, Elsewhere.same_dive_from_earlier),
    each(Leaving.reload, Leaving.new_dive),
  )
  var tab = open_dive()
  stay_dark(tab, 1)
  other = open_page(if elsewhere == :other_sea { "/?sea=2" } else { "/?sea=1" })
  if elsewhere == :same_dive_from_earlier { go_back(other) } else { other.click("Dive") }
  stay_dark(tab, 1)
  if arrival == :reopened_here {
    tab.close()
    tab = open_page("/")
    go_back(tab)
  }

  press_at(other, 500.0, 300.0)
  expect standing(tab) == ["Sea 1", "Turn 3 of 8", "6 left"]
  for player in [tab, other] {
    left = standing(player)
    if leaving == :reload { player.reload() } else { player.click("New dive") }
    go_back(player)
    expect standing(player) == left
  }
}

test "a player who leaves a dive unfinished is warned that a new one replaces it" {
  set_time_limit(120s)
  tab = open_page("/?sea=1")
  expect not tab.is_visible(replacing_note) and not tab.is_visible(apology)
  tab.click("Dive")
  stay_dark(tab, 4)
  tab.click("New dive")
  expect tab.is_visible("Go back to your dive, on turn 5") and tab.is_visible(replacing_note)

  tab.click("Go back to your dive, on turn 5")
  stay_dark(tab, 4)
  tab.click("Dive again")
  expect tab.is_visible("Watch your last dive") and not tab.is_visible(replacing_note)
}

// When this was played, the squid went hungry. Today's would eat FLIP.
const outdated = `{"sea":2,"rival":"bobtail","moves":[{"shine":{"x":450,"y":250}},`
  + `{"feed":[{"x":450,"y":250},[75,38,84]]},{"answer":[{"x":890,"y":120},[]]}]}`

test "a player is told that a save couldn't be opened, until a move has replaced it" {
  tab = open_page("/?sea=1")
  tab.store(:local, "dive", outdated)
  tab.reload()
  expect tab.is_visible(apology) and tab.texts(css(".panel button")) == ["Dive"]
  tab.click("Dive")
  tab.reload()
  expect tab.is_visible(apology)

  tab.click("Dive")
  press_at(tab, 500.0, 300.0)
  tab.click("New dive")
  expect not tab.is_visible(apology)
  tab.reload()
  expect not tab.is_visible(apology)
}

test "a saved dive that's been tampered with isn't offered" {
  tab = open_dive()
  eat_meted(tab)
  saved = tab.stored(:local, "dive") else panic("nothing was saved")
  tab.click("New dive")
  expect tab.is_visible("Go back to your dive, on turn 2")
  tab.store(:local, "dive", saved.replace("[17,", "[0,"))
  tab.store(:session, "tab-dive", saved.replace("[17,", "[0,"))
  tab.reload()
  expect not tab.is_visible("Go back to your dive, on turn 2") and tab.is_enabled("Dive")
  expect tab.is_visible(apology)
}

// When this was played, the squid went hungry. Today's would eat FLIP.
test "a saved dive that doesn't say what the squid ate isn't offered" {
  tab = open_page("/")
  moves = `[{"shine":{"x":450,"y":250}},{"feed":[{"x":450,"y":250},[75,38,84]]}]`
  tab.store(:local, "dive", `{"sea":2,"rival":"bobtail","moves":` + moves + "}")
  tab.reload()
  expect tab.texts(css(".panel button")) == ["Dive"]
}

type Kept = nothing | unfinished | over | against_the_rules | cut_short | of_another_shape | null

fn text_of(kept: Kept, sea: SeaNumber) -> Text? {
  match kept {
    :nothing => none
    :unfinished => json.encode(lurked(sea, :glass, 1))
    :over => json.encode(lurked(sea, :glass, 8))
    :against_the_rules => outdated
    :cut_short => outdated.first_bytes(50)
    :of_another_shape => `{"sea":1,"rival":"kraken","moves":[]}`
    :null => "null"
  }
}

test "whatever the tab and the browser have kept, each save is offered or owned up to" {
  set_time_limit(180s)
  tab = open_page("/")
  for own in Kept.all {
    for latest in Kept.all {
      tab.store(:session, "tab-dive", text_of(own, 1))
      tab.store(:local, "dive", text_of(latest, 2))
      tab.reload()
      saves = [own, latest].filter(it => it != :nothing)
      opening = saves.count(it => it is :unfinished | :over)
      expect (own, latest, tab.count(css(".panel > button")), tab.is_visible(apology))
        == (own, latest, opening, opening < saves.size)
      expect (own, latest, tab.is_visible(replacing_note)) == (own, latest, saves.has(:unfinished))

      // Nothing has been pushed out of the panel.
      panel = tab.bounding_box(css(".panel"))
      buttons = tab.bounding_boxes(css(".panel button"))
      expect buttons.all(it => it.y + it.height <= panel.y + panel.height)
    }
  }
}

test "on a phone, the warning is in view whenever the Dive button is" {
  tab = open_phone("/", 390, 664)
  tab.store(:local, "dive", text_of(:unfinished, 1))
  tab.reload()
  var seen = 0
  for _ in 0..12 {
    (button, note) =
      (tab.bounding_box("Dive"), tab.bounding_box(css(".save-note", text: replacing_note)))
    if button.y < 664.0 {
      expect note.y >= 0.0 and note.y + note.height <= 664.0
      seen += 1
    }

    tab.scroll_by(css(".lead"), 0.0, 25.0)
  }

  expect 0 < seen < 12
}

test "an old tab is told of its own save until it has replaced it, whatever another tab plays" {
  old_tab = open_page("/")
  old_tab.store(:session, "tab-dive", outdated)
  old_tab.store(:local, "dive", outdated)
  old_tab.reload()
  fresh = open_page("/?sea=1")
  fresh.click("Dive")
  stay_dark(fresh, 1)
  expect old_tab.is_visible(apology) and old_tab.is_visible(replacing_note)

  old_tab.click("Go back to your dive, on turn 2")
  stay_dark(old_tab, 1)
  old_tab.reload()
  expect not old_tab.is_visible(apology) and old_tab.is_visible("Go back to your dive, on turn 3")
}

test "a move replaces a save that can't even be read, and the first screen knows without a reload" {
  tab = open_page("/")
  tab.store(:session, "tab-dive", "")
  tab.store(:local, "dive", "?")
  tab.reload()
  expect tab.is_visible(apology)
  tab.click("Dive")
  stay_dark(tab, 1)
  tab.click("New dive")
  expect not tab.is_visible(apology) and tab.is_visible(replacing_note)
}

// An earlier build wrote this, when the squid knew no TEMP and answered ALE with MET.
const before_temp = `{"sea":5,"rival":"glass","moves":[{"shine":{"x":1010,"y":230}},`
  + `{"feed":[{"x":1010,"y":230},[91,29,23]]},{"answer":[{"x":960,"y":204},[21,27,30]]}]}`

test "a dive in which the squid would now eat a new word isn't offered, and the player is told" {
  tab = open_page("/?sea=5")
  tab.store(:session, "tab-dive", before_temp)
  tab.store(:local, "dive", before_temp)
  tab.reload()
  expect tab.is_visible(apology) and tab.texts(css(".panel button")) == ["Dive"]

  tab.click("Dive")
  press_at(tab, 1010.0, 230.0)
  press_keys(tab, "a l e enter")
  wait(2s)
  expect tab.is_visible("The squid ate TEMP for 11.") and scores(tab) == ["7", "11"]
  tab.reload()
  expect not tab.is_visible(apology) and tab.is_visible("Go back to your dive, on turn 2")
}

// An earlier build wrote these, when the squid never searched.
const dark_moves = `"moves":[{"feed":[{"x":540,"y":350},[]]},{"answer":[{"x":890,"y":120},[]]}]}`

const after_ire = `{"sea":1,"rival":"glass","moves":[{"shine":{"x":220,"y":260}},`
  + `{"feed":[{"x":220,"y":260},[41,60,43]]},{"answer":[{"x":890,"y":120},[]]}]}`

test "an older save that lacks a search isn't offered, even if the search would find no word" {
  tab = open_page("/")
  start = each(`{"sea":1,"rival":"glass",`, `{"sea":539,"rival":"bobtail",`)
  tab.store(:local, "dive", start + dark_moves)
  tab.reload()
  expect tab.is_visible(apology) and tab.texts(css(".panel button")) == ["Dive"]
}

test "an older save in which no search was due still opens, and its squid is still hungry" {
  tab = open_page("/")
  tab.store(:local, "dive", after_ire)
  tab.reload()
  expect not tab.is_visible(apology)
  tab.click("Go back to your dive, on turn 2")
  press_at(tab, 680.0, 580.0)
  press_keys(tab, "p o t enter")
  wait(4s)
  expect tab.is_visible("The squid ate BASSES for 10.")
}
