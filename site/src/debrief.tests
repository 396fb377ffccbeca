import json
import test_tabs { BrowserTab, TestColor, css, wait }
import ./helpers { eat_meted, light_shoal, open_dive, open_page, press_at, spell_meted, stay_dark }
import ./pixels { has_squid_at, light_at, ring_share }
import ./rules/account { glimpses }
import ./rules/logbook { Logbook, Move }
import ./rules/meal { word_of }
import ./rules/samples { lurked }
import ./rules/sea { Letter }
import ./rules/spot { Spot }

with test_tabs

// The fish eats METED, sweeps this place on turn 2, and stays dark to the end.
fn finish_with_sweep(tab: BrowserTab, x: F64, y: F64) {
  eat_meted(tab)
  wait(2s)
  press_at(tab, x, y)
  stay_dark(tab, 7)
}

// The squid eats LOPING, CARTE and BUTTE before it has to search. The sweep lights a B.
fn finished_dive() -> BrowserTab {
  tab = open_dive()
  finish_with_sweep(tab, 1040.0, 680.0)
  tab
}

fn knowledge(tab: BrowserTab) -> List<Text> {
  [".fish", ".squid"].map(side => tab.texts(css("{side} .known span")).join(""))
}

fn caption(tab: BrowserTab) -> Text { tab.texts(css(".caption")).join("") }

test "the replay lists what each side knew at each moment" {
  set_time_limit(120s)
  tab = finished_dive()
  expect tab.is_visible("The squid wins, 92 to 17")
  tab.click("Pause")
  expect caption(tab) == "Turn 1. You swept the lamp."
  expect knowledge(tab) == ["DEEMNT", ""]
  expect tab.texts(css(".count")) == ["6 letters, 6 secret", "0 letters"]

  tab.click("Step forward")
  expect caption(tab) == "Turn 1. You ate METED for 17."
  expect knowledge(tab) == ["GILNOPRT", "GILNOPRT"] and tab.texts(css(".mind b")) == ["17", "0"]

  tab.click("Step forward")
  expect knowledge(tab) == ["ACERTT", "ACERTT"] and tab.texts(css(".mind b")) == ["17", "22"]

  tab.type("Moment in the dive", "3")
  expect knowledge(tab) == ["ABCERTT", "ACERTT"] and tab.texts(css(".known .secret")) == ["B"]
  expect tab.texts(css(".count")) == ["7 letters, 1 secret", "6 letters"]
  expect tab.texts(css(".turns li:first-child button > span"))
    == ["Turn 1", "METED +17", "LOPING +22"]
}

fn sorted_symbols(letters: [Letter]) -> Text { word_of(letters.sorted_by(it => it.symbol)) }

test "all the frames list what a plain account of the saved moves says that each side knew" {
  set_time_limit(120s)
  tab = open_dive()
  eat_meted(tab)
  wait(2s)
  for turn in 2..=8 {
    press_at(tab, 140.0 * F64(turn) - 100.0, 600.0)
    stay_dark(tab, 1)
  }

  logbook = json.decode<Logbook>(tab.stored(:local, "dive") else panic("nothing was saved"))
  tab.click("Pause")
  expect glimpses(logbook).size == 23 + 1
  for glimpse in glimpses(logbook) {
    secrets = glimpse.fish_knows.filter(it => not glimpse.squid_knows.has(it))
    expect knowledge(tab)
      == [sorted_symbols(glimpse.fish_knows), sorted_symbols(glimpse.squid_knows)]
    expect tab.texts(css(".known .secret")).join("") == sorted_symbols(secrets)
    expect tab.texts(css(".mind b")) == ["{glimpse.scores.0}", "{glimpse.scores.1}"]
    tab.click("Step forward")
  }
}

test "a letter that only the lamp lit is never in the squid's picture" {
  set_time_limit(120s)
  tab = finished_dive()
  tab.click(css(".turns li:nth-child(3) button"))
  wait(2s)
  expect caption(tab) == "Turn 3. You lit no letters."
  expect light_at(tab, ".fish canvas", 1001.0, 649.0) == :red
  expect light_at(tab, ".squid canvas", 1001.0, 649.0) == :dark
  expect light_at(tab, ".squid canvas", 611.0, 412.0) == :blue

  // Going back to the start takes away what was learned later.
  tab.click(css(".turns li:first-child button"))
  wait(2s)
  expect light_at(tab, ".fish canvas", 1001.0, 649.0) == :dark
  expect light_at(tab, ".squid canvas", 611.0, 412.0) == :dark
}

test "the replay's squid stays in its corner until its first meal" {
  set_time_limit(120s)
  tab = finished_dive()
  tab.set_reduced_motion(true)
  lights = [0, 1, 2].map(number => {
    tab.type("Moment in the dive", "{number}")
    wait(1s)
    light_at(tab, ".squid canvas", 930.0, 123.0)
  })

  expect lights == [:blue, :blue, :dark]
}

// The colors at a grid of points over one side's picture, once the replay is at this frame.
fn picture(tab: BrowserTab, side: Str, number: Int) -> List<TestColor> {
  tab.type("Moment in the dive", "{number}")
  wait(1s)
  canvas = css("{side} canvas")
  step = tab.bounding_box(canvas).width / 18.0
  List.filled_by(18 * 11, at => {
    tab.color_at(canvas, (F64(at % 18) + 0.5) * step, (F64(at / 18) + 0.5) * step)
  })
}

fn dive_that_sweeps(x: F64, y: F64) -> BrowserTab {
  tab = open_dive()
  tab.set_reduced_motion(true)
  finish_with_sweep(tab, x, y)
  tab
}

test "the squid's picture is the same wherever the lamp has been" {
  set_time_limit(180s)
  (one, other) = (dive_that_sweeps(1000.0, 620.0), dive_that_sweeps(120.0, 520.0))
  for number in [3, 4] {
    expect picture(one, ".squid", number) == picture(other, ".squid", number)
  }

  expect picture(one, ".fish", 3) != picture(other, ".fish", 3)
}

// The fish eats METED with its lamp at this place. The replay is then paused on its first frame.
fn replay_of_meal_from(x: F64, y: F64) -> BrowserTab {
  tab = open_dive()
  light_shoal(tab)
  press_at(tab, x, y)
  spell_meted(tab)
  tab.click("Eat for 17")
  wait(2s)
  stay_dark(tab, 7)
  tab.click("Pause")
  tab
}

test "the flash in the squid's picture doesn't show where the lamp was" {
  set_time_limit(180s)
  pictures = [(480.0, 280.0), (600.0, 190.0)].map(((x, y)) => {
    tab = replay_of_meal_from(x, y)
    flash = picture(tab, ".squid", 1)
    tab.close()
    flash
  })

  expect pictures[0].count(color => color.b > 150) >= 3
  expect pictures[0] == pictures[1]
}

test "the replay plays by itself, stops at each end, and can be played again" {
  set_time_limit(120s)
  tab = open_dive()
  stay_dark(tab, 8)
  expect tab.is_visible("The squid wins, 78 to 0")
  wait(2s)
  expect caption(tab) == "Turn 1. You stayed dark."
  tab.type("Moment in the dive", "23")
  tab.click("Play")
  wait(4s)
  tab.click("Step forward")
  expect caption(tab) == "Turn 8. You stayed dark."
  tab.click("Play")
  tab.click("Step back")
  expect caption(tab) == "Turn 1. You lit no letters."

  tab.click("Same sea again")
  expect tab.is_visible("Turn 1 of 8") and tab.is_visible("6 left")
}

test "a search has its own frame, with the squid, its circle and its letters in both pictures" {
  set_time_limit(180s)
  tab = open_dive()
  press_at(tab, 940.0, 150.0)
  stay_dark(tab, 8)
  tab.set_reduced_motion(true)
  tab.resize(1200, 720, pixel_ratio: 2.0)
  expect tab.is_visible("The squid wins, 78 to 0")
  for number, counts in [[1, 0], [1, 0], [9, 9], [5, 5]] {
    tab.type("Moment in the dive", "{number}")
    wait(1s)
    expect knowledge(tab).map(it => Int(it.size)) == counts
    for canvas in [".fish canvas", ".squid canvas"] {
      expect (ring_share(tab, 940, 150, canvas: canvas) > 70) == (number == 2)
      expect has_squid_at(tab, 940, 150, canvas: canvas) == (number == 2)
    }
  }

  tab.click("Step back")
  expect caption(tab) == "Turn 1. The squid searched and saw 9 new letters."
  expect knowledge(tab) == ["ABEENRSSS", "ABEENRSSS"] and tab.texts(css(".mind b")) == ["0", "0"]
}

// The replay of a dive in sea 1 in which the fish stays dark, after these moves.
fn lurking_replay(first: List<Move>) -> BrowserTab {
  logbook = lurked(1, :glass, 8)
  tab = open_page("/")
  tab.set_reduced_motion(true)
  tab.store(:local, "dive", json.encode(Logbook { ..logbook, moves: first + logbook.moves }))
  tab.click("Watch your last dive")
  tab
}

test "the replay's turns mark each search, and their buttons go to their first frames" {
  set_time_limit(120s)
  tab = lurking_replay([])
  expect tab.attribute("Moment in the dive", "max") == "24"
  expect tab.texts(css(".turns li:has(.searched) .label")) == ["Turn 1", "Turn 3"]
  tab.click(css(".turns li:nth-child(4) button"))
  expect tab.value("Moment in the dive") == "11" and caption(tab) == "Turn 4. You lit no letters."
  tab.type("Moment in the dive", "9")
  expect caption(tab) == "Turn 3. The squid searched and saw 14 new letters (11 gold)."
}

test "a sweep where the squid will search changes no frame of its picture" {
  set_time_limit(300s)
  sweep: List<Move> = [:shine(Spot { x: 940, y: 150 })]
  films = [[], sweep].map(first => {
    tab = lurking_replay(first)
    expect knowledge(tab)[0].size == first.size
    film = List.filled_by(25, number => picture(tab, ".squid", number))
    tab.close()
    film
  })

  expect films[0] == films[1] and films[0][1] != films[0][2]
}
