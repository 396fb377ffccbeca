import test_tabs { css, wait }
import ./helpers { light_at, light_shoal, open_dive, point, press, spell_meted }

with test_tabs

// In sea 1, the bottom right corner has a B at (1001, 649), a D at (901, 653) and an E at (1028,
// 551).
test "dragging the lamp lights the letters that it passes, and they stay lit" {
  tab = open_dive()
  point(tab, 1040.0, 680.0)
  expect tab.is_visible("6 left")
  tab.pointer_down()
  expect tab.is_visible("5 left")
  point(tab, 900.0, 680.0)
  tab.pointer_up()
  point(tab, 1028.0, 551.0)
  expect tab.is_visible("4 left")

  press(tab, 30.0, 30.0)
  wait(1500ms)
  expect light_at(tab, "#sea", 1001.0, 649.0) == :red
  expect light_at(tab, "#sea", 901.0, 653.0) == :red
  expect light_at(tab, "#sea", 1028.0, 551.0) == :dark
}

test "a sweep that's interrupted stops spending the lamp" {
  tab = open_dive()
  tab.finger_down(css("#sea"), 800.0, 525.0)
  expect tab.is_visible("5 left")
  tab.cancel_touch()
  point(tab, 900.0, 680.0)
  expect tab.is_visible("5 left")
}

test "the water turns blue where the flash falls, and nowhere else" {
  tab = open_dive()
  light_shoal(tab)
  spell_meted(tab)
  tab.click("Eat for 17")
  wait(6s)

  // The fish's flash shows the R, and the squid's shows the A. The K is far from both.
  expect light_at(tab, "#sea", 671.0, 345.0) == :blue
  expect light_at(tab, "#sea", 364.0, 289.0) == :blue
  expect light_at(tab, "#sea", 547.0, 624.0) == :dark
}
