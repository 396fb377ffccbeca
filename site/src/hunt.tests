import test_tabs { css, wait }
import ./helpers { light_at, open_page, point, press }

with test_tabs

// In sea 1, the bottom right corner has a B at (1001, 649), a D at (901, 653) and an E at (1028,
// 551).
test "dragging the lamp lights the letters that it passes, and they stay lit" {
  tab = open_page("/")
  point(tab, 1040.0, 680.0)
  expect tab.is_visible("6 left")
  tab.pointer_down()
  expect tab.is_visible("5 left")
  point(tab, 900.0, 680.0)
  tab.pointer_up()
  point(tab, 1028.0, 551.0)
  expect tab.is_visible("4 left")

  press(tab, 30.0, 30.0)
  wait(1500ms)
  expect light_at(tab, "#sea", 1001.0, 649.0) == :red
  expect light_at(tab, "#sea", 901.0, 653.0) == :red
  expect light_at(tab, "#sea", 1028.0, 551.0) == :dark
}

test "a sweep that's interrupted stops spending the lamp" {
  tab = open_page("/")
  tab.finger_down(css("#sea"), 800.0, 525.0)
  expect tab.is_visible("5 left")
  tab.cancel_touch()
  point(tab, 900.0, 680.0)
  expect tab.is_visible("5 left")
}
