// What can still be read while a meal's label shows.
import json
import random
import test_tabs { BrowserTab, TestColor, css, wait }
import ./helpers { open_page, open_pressed, press_at, press_keys, stay_dark }
import ./hindsight
import ./picture/label { Label }
import ./picture/scene { Scene }
import ./pixels { colors_across }
import ./rules/account { glimpses }
import ./rules/lexicon
import ./rules/logbook { Logbook }
import ./rules/patch { Patch }
import ./rules/samples { frames_of }
import ./rules/scatter { SeaNumber, sea_numbered }
import ./rules/sea { Hunter, Letter, rich_worth }
import ./rules/sight
import ./rules/spot { Spot }
import ./rules/squid { Rival }
import ./rules/turns { Turn, play_dive }

with test_tabs

const gold = TestColor { r: 255, g: 200, b: 90 }
const rose = TestColor { r: 255, g: 205, b: 190 }
const ice = TestColor { r: 208, g: 238, b: 255 }

// Some of the line is in this ink, and some is dark enough to set it off.
fn has_writing(line: [TestColor], ink: TestColor) -> Bool {
  line.any(it => (it.r - ink.r).abs() + (it.g - ink.g).abs() + (it.b - ink.b).abs() < 110)
    and line.any(it => it.g < 110)
}

fn can_read(tab: BrowserTab, canvas: Str, spot: Spot, ink: TestColor) -> Bool {
  has_writing(colors_across(tab, canvas, F64(spot.x), F64(spot.y), 14, stride: 2), ink)
}

fn patch_of(scene: Scene, is_upright: Bool = false) -> Patch? {
  Label.of(try scene.latest_meal, scene.marks, is_upright)?.patch
}

// Each half of the label has writing in its hunter's color.
fn shows_label(tab: BrowserTab, canvas: Str, scene: Scene, is_upright: Bool = false) -> Bool {
  patch = patch_of(scene, is_upright) else return false
  middle = Spot.clamped((patch.left + patch.right) / 2, (patch.top + patch.bottom) / 2)
  line = colors_across(tab, canvas, F64(middle.x), F64(middle.y), 60, stride: 2)
  ink = if scene.latest_meal?.hunter == :fish { rose } else { ice }
  has_writing(line[..30], ink) and has_writing(line[30..], ink)
}

// The fish's scene after the latest of this many steps of the dive that the tab has saved.
fn scene_after(tab: BrowserTab, count: Int) -> Scene {
  logbook = json.decode<Logbook>(tab.stored(:local, "dive") else panic("nothing was saved"))
  dive = logbook.dive(lexicon.built_in()) else panic("the save doesn't open")
  step = dive.steps[count - 1]
  marks = sight.marks(if count == dive.steps.size { dive.sea } else { step.after }, :fish)
  Scene { marks, rival: dive.rival, squid: step.meal.spot, latest_meal: step.meal }
}

// After OKAY, the A is still a secret, and the flash has shown the E.
const red_a = Spot { x: 842, y: 118 }
const blue_e = Spot { x: 788, y: 122 }

fn eat_okay(width: Int, height: Int) -> BrowserTab {
  tab = open_pressed(13, 860.0, 180.0)
  tab.resize(width, height, pixel_ratio: 2.0)
  press_keys(tab, "o k a y enter")
  tab
}

test "the letters beside a meal can be read all the while that its label shows" {
  set_time_limit(120s)
  (width, height) = each((1200, 720), (390, 664))
  tab = eat_okay(width, height)
  tab.set_frame_rate(5)

  // The E takes a third of a second to appear, and the squid answers after 1.9.
  wait(400ms)
  for _ in 0..6 {
    wait(200ms)
    expect can_read(tab, "#sea", red_a, gold) and can_read(tab, "#sea", blue_e, gold)
    expect shows_label(tab, "#sea", scene_after(tab, 1), is_upright: height > width)
  }
}

test "the letters beside a meal can be read in its replay, in each picture that has them" {
  set_time_limit(120s)
  (width, height) = each((1200, 720), (390, 664))
  tab = eat_okay(width, height)
  wait(2s)
  stay_dark(tab, 7)
  tab.click("Pause")
  tab.set_frame_rate(5)
  tab.type("Moment in the dive", "1")
  wait(400ms)
  for _ in 0..8 {
    wait(200ms)
    expect can_read(tab, ".fish canvas", red_a, gold)
      and can_read(tab, ".fish canvas", blue_e, gold)
    expect can_read(tab, ".squid canvas", blue_e, gold)
    expect not can_read(tab, ".squid canvas", red_a, gold)
  }
}

test "the squid's label makes way for a letter that's lit beneath it" {
  set_time_limit(120s)
  tab = open_pressed(13, 860.0, 180.0)
  press_keys(tab, "o a k enter")
  wait(2s)
  speck = Spot { x: 927, y: 81 }
  expect patch_of(scene_after(tab, 2)) is some(patch)
    and speck.is_within(6, patch.nearest_to(speck))

  tab.resize(1200, 720, pixel_ratio: 2.0)
  tab.set_frame_rate(5)
  press_at(tab, 927.0, 81.0)
  wait(800ms)
  expect can_read(tab, "#sea", speck, gold) and shows_label(tab, "#sea", scene_after(tab, 2))
}

fn hidden_among(tab: BrowserTab, canvas: Str, known: [Letter], flashed: [Letter]) -> List<Letter> {
  known.filter(letter => {
    ink = if letter.worth == rich_worth { gold } else if flashed.has(letter) { ice } else { rose }
    not can_read(tab, canvas, letter.spot, ink)
  })
}

test "every letter that a search shows can be read while its light spreads, and until the meal" {
  set_time_limit(180s)
  (width, height) = each((1200, 720), (390, 664))
  tab = open_pressed(142, 940.0, 150.0)
  tab.resize(width, height, pixel_ratio: 2.0)
  shown = sea_numbered(142).letters.filter(it => it.spot.is_within(155, Spot { x: 940, y: 150 }))
  tab.click("Stay dark")
  wait(1500ms)
  tab.set_frame_rate(5)

  // The search begins after 1.9 seconds, and its letters take a third of a second to appear.
  wait(700ms)
  for _ in 0..7 {
    wait(200ms)
    expect shown.size == 12 and hidden_among(tab, "#sea", shown, shown) == []
  }
}

fn read_back(number: SeaNumber, rival: Rival, turns: [Turn]) {
  journal = play_dive(number, rival, turns)
  tab = open_page("/")
  tab.resize(1200, 720, pixel_ratio: 2.0)
  tab.store(:local, "dive", json.encode(journal.logbook))
  tab.click("Watch your last dive")
  tab.click("Pause")
  frames = frames_of(journal.dive)
  for at, glimpse in glimpses(journal.logbook) {
    frame = frames[at]
    if frame.meal is none and frame.search is none { continue }
    tab.type("Moment in the dive", "{at}")
    wait(1s)
    expect hidden_among(tab, ".fish canvas", glimpse.fish_knows, glimpse.squid_knows) == []
    expect hidden_among(tab, ".squid canvas", glimpse.squid_knows, glimpse.squid_knows) == []

    if (frame.meal?.letters else []).is_empty() { continue }
    for viewer in Hunter.all {
      expect shows_label(tab, ".{viewer.name} canvas", hindsight.scene_of(frame, viewer, rival))
    }
  }
}

// A dive takes half a minute to read back, so one is drawn for each rival.
test "no meal or search of a dive hides a known letter, in either picture of the replay" {
  set_time_limit(300s)
  rival = each(Rival.bobtail, Rival.glass, Rival.giant)
  var rng = random.new(Int(rival))
  turns = List.filled_by(8, _ => Turn { letter: u8(rng.below(256)), dish: u8(rng.below(256)) })
  read_back(SeaNumber(1 + rng.below(99_999)), rival, turns)
}

test "the label of BIG in sea 1 doesn't hide the O above it" {
  set_time_limit(300s)
  dark = List.filled(7, Turn { letter: 0, dish: none })
  read_back(1, :bobtail, [Turn { letter: 231, dish: 0 }] + dark)
}
