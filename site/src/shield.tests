// The second press of a double click, which lands on the screen that the first one opened.
import json
import test_tabs { BrowserTab, css, wait }
import ./helpers { open_page, open_phone, press_at, rack, stay_dark }
import ./rules/samples { lurked }

with test_tabs

fn double_press(tab: BrowserTab, label: Str, is_touch: Bool) {
  if not is_touch { return tab.double_click(label) }
  tab.hover(label)
  button = tab.bounding_box(label)
  (x, y) = (button.x + button.width / 2.0, button.y + button.height / 2.0)
  tab.tap(label)
  wait(200ms)

  // A finger doesn't come down in quite the same place twice.
  page = tab.bounding_box(css(".page"))
  tab.finger_down(css(".page"), x - page.x + 9.0, y - page.y + 9.0)
  tab.finger_up()
}

test "a double click or tap on Same sea again makes no move, and a later press sweeps" {
  set_time_limit(120s)
  is_touch = each(false, true)
  tab = if is_touch { open_phone("/?sea=1", 390, 664) } else { open_page("/?sea=1") }
  if not is_touch { tab.resize(1280, 720) }
  tab.click("Dive")
  stay_dark(tab, 8)
  double_press(tab, "Same sea again", is_touch)
  expect tab.texts(css(".charges-left")) == ["6 left"]
  tab.reload()
  tab.click("Watch your last dive")
  expect tab.is_visible("The squid wins, 78 to 0")
  wait(1s)
  double_press(tab, "Same sea again", is_touch)
  wait(1s)
  press_at(tab, 490.0, 280.0)
  expect rack(tab).size == 6 and tab.is_visible("0 left")
}

// This tab has finished a dive, and another has left one on turn 2.
fn outcome(tab: BrowserTab, labels: [Text], is_double: Bool, is_touch: Bool) -> List<Text> {
  (over, unfinished) = (json.encode(lurked(1, :glass, 8)), json.encode(lurked(2, :glass, 1)))
  tab.store(:local, "dive", unfinished)
  tab.store(:session, "tab-dive", if labels[0].starts_with("Go back") { none } else { over })
  tab.reload()
  for at, label in labels {
    wait(1s)
    if is_double and at == labels.size - 1 {
      double_press(tab, label, is_touch)
    } else {
      if is_touch { tab.tap(label) } else { tab.click(label) }
    }
  }

  // The first screen offers a sea at random.
  shown = tab.screen().lines().filter(it => not it.contains("Sea number")).map(it => Text(it))
  shown + [tab.stored(:local, "dive") else "", "{tab.count(css("#sea:focus"))} focused"]
}

test "twice is the same as once, on every button that opens a dive or leaves a replay" {
  set_time_limit(180s)
  (width, height, is_touch) = each((1366, 625, false), (800, 900, false), (390, 664, true))
  tab = if is_touch { open_phone("/?sea=1", width, height) } else { open_page("/?sea=1") }
  tab.resize(width, height)
  ways: List<List<Text>> = [
    ["Dive"],
    ["Go back to your dive, on turn 2"],
    ["Open another tab's dive, in sea 2"],
    ["Watch your last dive"],
    ["Watch your last dive", "Same sea again"],
    ["Watch your last dive", "Dive again"],
  ]
  expect ways.filter(it => outcome(tab, it, true, is_touch) != outcome(tab, it, false, is_touch))
    == []
}
