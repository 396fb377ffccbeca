# Reviews

## 2027-01-09, at d8e50b6

One bug, in the layout. None was found in the rules, the replay's frames or the saves. Places are in
the sea's units, and each case begins a new dive against the glass squid.

### What was tried

All of it was on the built page, in headless Chromium, with no real phone.

- Sixty random dives, in seas 101 to 160 against all three rivals, by mouse, touch and keys, with
  reloads and "New dive" during the squid's turn. A separate model checked the letters in reach, the
  forecasts, replies, warnings and searches, the squid's best score, and each replay frame's
  caption, letters and scores. Nothing differed, and the longest stall was 82 ms.
- 4,000 random clicks and keys, double presses on the first screen, a drag released outside the sea,
  typing with the help open, odd sea numbers, and a list of 346 words in reach.
- Two tabs, replacing a saved dive, and storage that's full or blocked, of which the page warns.
- Windows from 320 by 568 to 1920 by 950, and long messages on nine small screens.

### Bugs

**1. "Words in reach" cuts off what each word gives away.**

- Input: a window of 1366 by 625, about what a small laptop leaves for a page, with scroll bars that
  take up room. In sea 140, press at (840, 200), open "Words in reach", and scroll the panel down.
- Right answer: BONES, 17 points, gives away 11. README.md says that each word is offered with that
  count, and it's the figure that the game is about.
- What it did: the heading reads "Gives aw", and the 11 is out of sight until the list is scrolled
  sideways. Two horizontal scroll bars lie one above the other, and one of the 37 words shows at a
  time. The figures are out of sight at 1280 by 600 too. At 1280 by 720 they show, but both bars are
  still there, and most of the list's vertical bar is cut off. On a touch screen of 320 by 568, half
  of each figure's last digit is cut off. To see those three, press at (490, 280) in sea 1.

### For the owner to decide

README.md names the first two gaps, and they look deliberate.

1. **The reply often understates what the squid will eat, and the panel doesn't say so.** It leaves
   out letters that you haven't read, though the ticket asks for "the best word that my meal leaves
   open". In sea 1, press at (490, 280) and type GET. The panel says "It could then eat LOT for 7.",
   and the squid eats DOLMEN for 22. Or press at (530, 200) and (570, 240), and type METED. No reply
   is named, just as for a safe word, and the squid eats LOPING for 22. In the random dives, whose
   player took no care, the squid beat 82 of the 162 named replies. It also ate after at least 31 of
   the 44 meals with none. Naming the true reply would spell out dark letters. Should the panel say
   when the squid may do better?
2. **An unfinished dive can be lost with no warning.** Finish a dive in one tab, and leave its
   replay open. In a second tab, play four turns of another, and close it. In the first, choose
   "Same sea again" and light a letter. The second tab's dive is gone for good. Only the first
   screen warns, and this way of starting a new dive skips it. Should it warn too?
3. **Enter and Backspace do nothing after a click on the panel's text.** In sea 1, press at
   (490, 280), type GET, click the forecast, and press either. Only letters work wherever the focus
   is. The buttons still work, but a click on the sea to get the keys back can spend the lamp.
4. **No sea has a J, Q, V, X or Z,** and neither the help nor README.md says so. So nobody can eat
   1,391 of the list's 12,700 words, among them DETOX, EMOJI and INBOX, which a ticket asked for.

## 2027-01-09, a second review, at 5c9f421

Two bugs, both in how the page takes a click. None was found in the scores, the squid's meals or the
saves. The program hasn't changed since the review above, so its findings stand. Places are in the
sea's units, and each case begins a new dive against the glass squid.

### What was tried

It was on the built page, in headless Chromium, with no real phone, except as noted.

- "Words in reach" against a separate model: 1,184 rows in 144 lists, some of them sorted, on turns
  1 to 7. Every figure agreed, and so did the 77 words that were chosen from the lists.
- Dives played so as to show the squid most, in which it knew up to 39 letters. No stall passed
  65 ms. Fifty new dives in a row left no canvas drawing behind.
- 23,735 replies on turn 2, each compared with the squid's real meal, by a test of the rules.
- Four dives saved by the build before the ticket, ten damaged saves, storage cleared during a dive,
  and the browser's Back and Forward buttons.
- The first screen, a new dive and the replay in 20 windows, from 280 by 600 to 2560 by 1300.
- Held keys, a mouse held through the squid's turn, turning a phone, a pinch, large text, forced
  colors, reduced motion, and a browser that won't copy the link.

### Bugs

**1. In an upright window, clicking a listed word scrolls the list away and puts Eat in its place.**

- Input: a window of 800 by 900, with a mouse. In sea 1, press at (490, 280), open "Words in reach",
  and scroll the page to its end. Click LOG, and then click where LOT was, one row lower.
- Right answer: the list stays put, as it does by touch or in a wide window, and the forecast goes
  from LOG to LOT. Comparing words is what the list is for, and trying one should change nothing.
- What it did: the first click scrolled the page by 223 pixels, which left no word of the list in
  view, and put Eat where LOT had been. The second click ate LOG, which can't be undone, and the
  squid ate MATED for 15. A player who notices the jump has to scroll down again for every word. The
  page also jumps at 683 by 700, 900 by 950 and 1080 by 1800.

**2. A double click on "Same sea again" makes a move in the new dive.**

- Input: finish a dive in sea 1, in a window of 1280 by 720, and double-click "Same sea again".
- Right answer: a new dive with six charges. The player hasn't chosen a place in the sea, and the
  finished dive should be kept until they do.
- What it did: the second press swept at (993, 7). The dive began with "5 left", and that move
  replaced the saved dive, so its replay was gone. It's the same at 1366 by 625, and with a double
  tap at 390 by 664.

### For the owner to decide

README.md allows the first two and the last.

1. **A tie can go to a word other than the reply, though you've read the letters of both.** In sea
   16, stay dark, press at (1000, 400) and type ION. The panel says "It could then eat SEEDED for
   10.", and the squid eats SEEDER for 10. The ticket says that a tie goes as it does for the
   squid's own meals, but README.md promises that only if the flash shows no dark letter. It
   happened to 64 of the 23,735 replies. Is that close enough?
2. **The Back button can lose a dive with no warning, in a single tab.** Stay dark once in sea 1.
   Open `?sea=2` in that tab, and play four turns. Go back, and sea 1 is there on turn 2. Light a
   letter, and load the page again. Only sea 1 is offered. README.md gives this limit for an old
   tab, but here no tab keeps the newer dive. Should a page warn before it replaces a newer save?
3. **A typed letter that isn't in reach is dropped without a word.** In sea 1, press at (490, 280),
   type GOAT and press Enter. You eat GOT. Type GLOAT, and the panel says "GLOT isn't in the word
   list." Should it say that there's no A in reach?
4. **On a phone, a near miss spends the lamp.** In sea 1, press at (530, 200), and tap just below
   the E at (556, 197). A miss by 10 pixels at 320 by 568, or by 14 at 390 by 664, spends the last
   two charges. A pinch on the sea zooms nothing, and spent all six. Should a tap have more room?
5. **On a phone on its side, the replay's pictures don't fit with its controls.** At 844 by 340,
   scrolling to the buttons and the caption hides over a quarter of both pictures. It's less at
   844 by 390 and 667 by 375. The ticket on searching asked this only of an upright phone.
6. **With reduced motion, no meal's label is ever drawn.** In sea 1, press at (490, 280) and eat
   GET. Neither "GET +9" nor "DOLMEN +22" shows, though a label doesn't move. The panel still names
   the meals.
7. **The replay can show the lamp sweeping where it never shone.** In sea 1, press at (490, 280),
   which spends it, and then at (200, 500), and stay dark to the end. The frame "Turn 1. You swept
   the lamp." has a full beam on dark specks at (200, 500), far from the six letters that it lit.
