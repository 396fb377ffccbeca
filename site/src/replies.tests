// What the panel says of the squid's reply to the word that's ready.
import test_tabs { BrowserTab, css, wait }
import ./helpers {
  flash_shows, light_shoal, open_dive, open_page, open_pressed, point_at, press_at, press_keys,
  prompt, stay_dark, verdict,
}
import ./pixels { circles }

with test_tabs

const no_word = "Pick 3 to 6 letters, or stay dark and skip this meal."

fn with_reply(count: Str, meal: Str) -> Text { "{flash_shows(count)} It could then eat {meal}." }

// A dive on turn 2, after the fish has stayed dark and the squid has done this.
fn second_turn(address: Str, deed: Str) -> BrowserTab {
  tab = open_page("/?{address}")
  tab.click("Dive")
  stay_dark(tab, 1)
  expect prompt(tab).starts_with("The squid {deed}")
  tab
}

fn eat(tab: BrowserTab) {
  tab.press("enter")
  expect verdict(tab) == no_word
  wait(2s)
}

test "the forecast names the reply, and the squid then eats it" {
  tab = open_pressed(6, 160.0, 540.0)
  press_at(tab, 60.0, 600.0)
  press_keys(tab, "b e t")
  expect verdict(tab) == with_reply("3 new letters (3 gold)", "AIM for 9")
  eat(tab)
  expect prompt(tab).starts_with("The squid ate AIM for 9.")
}

test "a word that gives away less can cost more, and a word from the list has its reply too" {
  set_time_limit(120s)
  tab = second_turn("sea=62", "ate LAMEST")
  press_at(tab, 760.0, 320.0)
  press_at(tab, 890.0, 380.0)
  press_keys(tab, "t o n")
  expect verdict(tab) == with_reply("2 new letters (2 gold)", "PERISH for 16")
  tab.click("Clear the word")
  expect verdict(tab) == no_word
  tab.click(css("[role=tab]", showing: "Words in reach"))
  tab.click("ION")
  expect verdict(tab) == with_reply("3 new letters (2 gold)", "SPENT for 11")
  tab.click(css(".choices .primary"))
  wait(2s)
  expect prompt(tab).starts_with("The squid ate SPENT for 11.")
}

fn beside_cockle() -> BrowserTab {
  tab = second_turn("sea=88", "ate RADIAL")
  press_at(tab, 900.0, 110.0)
  tab
}

test "the reply follows the word as it's typed and erased" {
  set_time_limit(120s)
  tab = beside_cockle()
  press_keys(tab, "r u m")
  expect verdict(tab) == with_reply("nothing new", "COCKLE for 20")
  tab.press("k")
  expect verdict(tab) == "RUMK isn't in the word list."
  tab.press("backspace")
  expect verdict(tab) == with_reply("nothing new", "COCKLE for 20")
  tab.press("backspace")
  expect verdict(tab) == no_word
}

test "the reply follows a tap, and goes when a drag leaves the word behind" {
  set_time_limit(120s)
  tab = beside_cockle()
  press_keys(tab, "r u")
  tab.click(css(".rack button", text: "M"))
  expect verdict(tab) == with_reply("nothing new", "COCKLE for 20")
  point_at(tab, 900.0, 110.0)
  tab.pointer_down()
  point_at(tab, 200.0, 600.0)
  expect verdict(tab) == no_word
}

test "a tie goes as the squid's own does, and a meal may leave it no reply" {
  set_time_limit(120s)
  tab = beside_cockle()
  press_keys(tab, "o u r")
  expect verdict(tab) == with_reply("nothing new", "ELK for 7")
  press_keys(tab, "escape m u r k")
  expect verdict(tab) == flash_shows("nothing new") and circles(tab) == []
  eat(tab)
  expect prompt(tab).starts_with("The squid went hungry.")
}

test "the reply is no longer than this rival can eat" {
  set_time_limit(120s)
  tab = second_turn("sea=12&rival=bobtail", "ate DUCAT")
  press_at(tab, 990.0, 180.0)
  press_keys(tab, "a i d")
  expect verdict(tab) == with_reply("nothing new", "OKAPI for 15")
  eat(tab)
  expect prompt(tab).starts_with("The squid ate OKAPI for 15.")
}

test "a reply takes the place of the warning and its circle, and doesn't look ahead to a search" {
  set_time_limit(120s)
  tab = second_turn("sea=539&rival=bobtail", "went hungry.")
  press_at(tab, 1000.0, 290.0)
  press_at(tab, 990.0, 180.0)
  press_keys(tab, "f i e")
  expect verdict(tab) == with_reply("2 new letters", "HIM for 3")
  expect circles(tab, radius: 130) == []
  press_keys(tab, "escape h i m")
  expect verdict(tab) == flash_shows("1 new letter") + " If it finds no word, it will search."
  expect circles(tab, radius: 130) == [(140, 550)]
  eat(tab)
  expect prompt(tab).starts_with("The squid searched and saw 10 new letters (7 gold).")
  wait(2s)
  expect prompt(tab).starts_with("The squid ate AIDES for 17.")
}

test "there's no reply on the last turn" {
  set_time_limit(120s)
  tab = open_dive()
  stay_dark(tab, 7)
  press_at(tab, 220.0, 260.0)
  press_keys(tab, "i r e")
  expect verdict(tab) == "This flash will come too late to help the squid."
}

test "the reply leaves out letters that the player hasn't read, and the panel says so" {
  tab = open_pressed(1, 490.0, 280.0)
  press_keys(tab, "g e t")
  expect verdict(tab)
    == with_reply("9 new letters (7 gold)", "LOT for 7") + " Unread letters may give it more."
  eat(tab)
  expect prompt(tab).starts_with("The squid ate DOLMEN for 22.")
}

test "a word with no reply doesn't look safe if its flash would show unread letters" {
  tab = open_dive()
  light_shoal(tab)
  press_keys(tab, "m e t e d")
  expect verdict(tab)
    == flash_shows("8 new letters (7 gold)") + " Unread letters may give it a word."
  eat(tab)
  expect prompt(tab).starts_with("The squid ate LOPING for 22.")
}

test "trying words changes neither the save nor the dive" {
  set_time_limit(120s)
  saves = ["", "r u m escape m u r k escape"].map(tries => {
    tab = beside_cockle()
    before = tab.stored(:local, "dive")
    press_keys(tab, "{tries} o u r")
    expect before is not none and tab.stored(:local, "dive") == before
    eat(tab)
    expect prompt(tab).starts_with("The squid ate ELK for 7.")
    saved = tab.stored(:local, "dive")
    tab.close()
    saved
  })

  expect saves[0] == saves[1]
}
