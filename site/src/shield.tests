// The second press of a double click, which lands on the screen that the first one opened.
import test_tabs { BrowserTab, css, wait }
import ./helpers { open_page, open_phone, press, rack, stay_dark }

with test_tabs

fn double_press(tab: BrowserTab, label: Str, is_touch: Bool) {
  if not is_touch { return tab.double_click(label) }
  tab.hover(label)
  button = tab.bounding_box(label)
  (x, y) = (button.x + button.width / 2.0, button.y + button.height / 2.0)
  tab.tap(label)
  wait(200ms)

  // A finger doesn't come down in quite the same place twice.
  page = tab.bounding_box(css(".page"))
  tab.finger_down(css(".page"), x - page.x + 9.0, y - page.y + 9.0)
  tab.finger_up()
}

test "a double click or tap on Same sea again makes no move, and a later press sweeps" {
  set_time_limit(120s)
  is_touch = each(false, true)
  tab = if is_touch { open_phone("/?sea=1", 390, 664) } else { open_page("/?sea=1") }
  if not is_touch { tab.resize(1280, 720) }
  tab.click("Dive")
  stay_dark(tab, 8)
  double_press(tab, "Same sea again", is_touch)
  expect tab.texts(css(".charges-left")) == ["6 left"]
  tab.reload()
  tab.click("Watch your last dive")
  expect tab.is_visible("The squid wins, 78 to 0")
  wait(1s)
  double_press(tab, "Same sea again", is_touch)
  wait(1s)
  press(tab, 490.0, 280.0)
  expect rack(tab).size == 6 and tab.is_visible("0 left")
}
