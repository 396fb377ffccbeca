import test_tabs { BrowserTab, css, wait }
import ./helpers {
  eat_meted, light_shoal, meted_places, open_dive, open_phone, point_at, press_at, press_keys, rack,
  shoal_places, spell_meted, spelled, stay_dark, touch,
}
import ./pixels { colors_across, light_at, pixel_of }

with test_tabs

// In sea 1, the bottom right corner has a B at (1001, 649), a D at (901, 653) and an E at (1028,
// 551).
test "dragging the lamp lights the letters that it passes, and they stay lit" {
  tab = open_dive()
  point_at(tab, 1040.0, 680.0)
  expect tab.is_visible("6 left")
  tab.pointer_down()
  expect tab.is_visible("5 left")
  point_at(tab, 900.0, 680.0)
  tab.pointer_up()
  point_at(tab, 1028.0, 551.0)
  expect tab.is_visible("4 left")

  press_at(tab, 30.0, 30.0)
  wait(1500ms)
  expect light_at(tab, "#sea", 1001.0, 649.0) == :red
  expect light_at(tab, "#sea", 901.0, 653.0) == :red
  expect light_at(tab, "#sea", 1028.0, 551.0) == :dark
}

test "a sweep that's interrupted stops spending the lamp" {
  tab = open_dive()
  tab.finger_down(css("#sea"), 800.0, 525.0)
  expect tab.is_visible("5 left")
  tab.cancel_touch()
  point_at(tab, 900.0, 680.0)
  expect tab.is_visible("5 left")
}

test "a press that slips a little still picks its letter, and spends no charge" {
  tab = open_dive()
  press_at(tab, 1040.0, 680.0)
  point_at(tab, 1001.0, 649.0)
  tab.pointer_down()
  point_at(tab, 992.0, 649.0)
  tab.pointer_up()
  expect spelled(tab) == "B" and tab.is_visible("5 left")
}

// The finger comes down on a place in the sea, and moves this many pixels before it lifts.
fn slide(tab: BrowserTab, from: (F64, F64), right: F64, down: F64) {
  (x, y) = pixel_of(tab, from.0, from.1)
  tab.finger_down(css("#sea"), x, y)
  tab.finger_move(css("#sea"), x + right, y + down)
  tab.finger_up()
}

// This lights an A, and the M at (474, 175), from which the beam would reach more dark letters.
fn phone_with_two_letters(width: Int, height: Int) -> BrowserTab {
  tab = open_phone("/?sea=1", width, height)
  tab.tap("Dive")
  touch(tab, [(430.0, 165.0)])
  expect rack(tab) == "AM" and tab.is_visible("4 left")
  tab
}

test "on a phone, a tap that rolls a little picks its letter, and spends no charge" {
  tab = phone_with_two_letters(390, 664)
  slide(tab, (474.0, 175.0), 0.0, 7.0)
  expect tab.texts(css(".charges-left")) == ["4 left"] and spelled(tab) == "M"
}

// Phones themselves count a touch as a tap until it has moved 8 to 10 pixels.
test "on a screen of any size, a tap may roll 10 pixels each way, and a drag of 20 sweeps" {
  set_time_limit(180s)
  (width, height) = each((320, 568), (568, 320), (768, 950), (1600, 900))
  tab = phone_with_two_letters(width, height)
  for (right, down) in [(10.0, 0.0), (-10.0, 0.0), (0.0, 10.0), (0.0, -10.0), (7.0, 7.0)] {
    slide(tab, (474.0, 175.0), right, down)
    expect tab.texts(css(".charges-left")) == ["4 left"] and spelled(tab) == "M"
    tab.press("escape")
  }

  slide(tab, (474.0, 175.0), 14.0, 14.0)
  expect tab.texts(css(".charges-left")) != ["4 left"] and spelled(tab) == ""
}

test "with two fingers down, only the later one moves the lamp" {
  tab = open_dive()
  (corner, d, e) =
    (pixel_of(tab, 1040.0, 680.0), pixel_of(tab, 900.0, 680.0), pixel_of(tab, 1040.0, 551.0))
  for finger in [1, 2] {
    tab.finger_down(css("#sea"), corner.0, corner.1, finger: finger)
  }

  tab.finger_move(css("#sea"), e.0, e.1, finger: 1)
  tab.finger_up(finger: 1)
  expect tab.is_visible("5 left")
  tab.finger_move(css("#sea"), d.0, d.1, finger: 2)
  expect tab.is_visible("4 left") and rack(tab) == "BD"
}

test "the water turns blue where the flash falls, and nowhere else" {
  tab = open_dive()
  eat_meted(tab)
  wait(6s)

  // The fish's flash shows the R, and the squid's shows the A. The K is far from both.
  expect light_at(tab, "#sea", 671.0, 345.0) == :blue
  expect light_at(tab, "#sea", 364.0, 289.0) == :blue
  expect light_at(tab, "#sea", 547.0, 624.0) == :dark
}

// A short line is read in place of a point, to allow for a letter's bobbing.
fn has_blue_dots(tab: BrowserTab, x: F64, y: F64) -> Bool {
  around = [-3.0, 0.0, 3.0].flat_map(down => colors_across(tab, "#sea", x - 20.0, y + down, 3))
  around.any(color => color.b > 150 and color.r < 110)
}

test "dotted rings mark the letters that a meal would give away" {
  tab = open_dive()
  light_shoal(tab)
  wait(1s)
  expect not has_blue_dots(tab, 671.0, 345.0)
  spell_meted(tab)
  wait(1s)

  // The R is 89 from the word's D, and the C is 130 from the nearest of its letters.
  expect has_blue_dots(tab, 671.0, 345.0)
  expect not has_blue_dots(tab, 685.0, 183.0)
}

// How many of the pixels in the upper half of a letter's forecast ring are plainly blue.
fn ring_strength(tab: BrowserTab, x: F64, y: F64) -> Int {
  (across, down) = pixel_of(tab, x, y)
  scale = pixel_of(tab, 1.0, 1.0).0
  var count = 0
  for row in -24..=0 {
    for column in -24..=24 {
      if not (16.0 <= F64(row).hypot(F64(column)) / scale <= 27.0) { continue }
      color = tab.color_at(css("#sea"), across + F64(column), down + F64(row))
      if color.b > 130 and color.b > color.r + 70 { count += 1 }
    }
  }

  count
}

test "on a phone, the rings are as plain on lit letters as on dark specks" {
  set_time_limit(120s)
  tab = open_phone("/?sea=1", 390, 664)
  tab.set_reduced_motion(true)
  tab.tap("Dive")
  touch(tab, shoal_places + meted_places[..3])
  wait(1s)
  specks = [(495.0, 270.0), (439.0, 242.0), (524.0, 322.0), (636.0, 237.0)].map(
    ((x, y)) => ring_strength(tab, x, y)
  )
  lit = [(510.0, 137.0), (556.0, 197.0), (604.0, 287.0)].map(((x, y)) => ring_strength(tab, x, y))
  faintest_speck = specks.min() else 0
  expect faintest_speck >= 4
  expect lit.filter(strength => strength < faintest_speck) == []
}

// The same letter is measured dark and then lit, so that nothing but the light differs.
test "lighting a letter never dims its ring, on a screen of any size" {
  set_time_limit(180s)
  (width, height) = each((320, 568), (750, 340), (1200, 720))
  tab = open_phone("/?sea=1", width, height)
  tab.set_reduced_motion(true)
  tab.tap("Dive")
  touch(tab, shoal_places)
  stay_dark(tab, 1)
  press_keys(tab, "m e t e d")
  wait(1s)

  // These are a gold P and a lean R.
  places = [(636.0, 237.0), (671.0, 345.0)]
  dark = places.map(((x, y)) => ring_strength(tab, x, y))
  touch(tab, places + [(590.0, 230.0)])
  tab.press("escape")
  press_keys(tab, "m e t e d")
  wait(1s)
  expect rack(tab).contains("PR") and spelled(tab) == "METED"
  for index, (x, y) in places {
    expect dark[index] >= 4 and ring_strength(tab, x, y) >= dark[index]
  }
}

test "each letter is drawn as itself, so an I has a stem where an O has a hole" {
  tab = open_dive()
  tab.set_reduced_motion(true)
  press_at(tab, 246.0, 165.0)
  press_at(tab, 900.0, 600.0)
  wait(1s)
  expect colors_across(tab, "#sea", 257.0, 204.0, 3).any(color => color.g > 150)
  expect not colors_across(tab, "#sea", 236.0, 127.0, 1).any(color => color.g > 150)
}
