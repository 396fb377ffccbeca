# Reviews

## 2027-01-09, at d8e50b6

One bug, in the layout. None was found in the rules, the replay's frames or the saves. Places are in
the sea's units, and each case begins a new dive against the glass squid.

### What was tried

All of it was on the built page, in headless Chromium, with no real phone.

- Sixty random dives, in seas 101 to 160 against all three rivals, by mouse, touch and keys, with
  reloads and "New dive" during the squid's turn. A separate model checked the letters in reach, the
  forecasts, replies, warnings and searches, the squid's best score, and each replay frame's
  caption, letters and scores. Nothing differed, and the longest stall was 82 ms.
- 4,000 random clicks and keys, double presses on the first screen, a drag released outside the sea,
  typing with the help open, odd sea numbers, and a list of 346 words in reach.
- Two tabs, replacing a saved dive, and storage that's full or blocked, of which the page warns.
- Windows from 320 by 568 to 1920 by 950, and long messages on nine small screens.

### Bugs

**1. "Words in reach" cuts off what each word gives away.**

- Input: a window of 1366 by 625, about what a small laptop leaves for a page, with scroll bars that
  take up room. In sea 140, press at (840, 200), open "Words in reach", and scroll the panel down.
- Right answer: BONES, 17 points, gives away 11. README.md says that each word is offered with that
  count, and it's the figure that the game is about.
- What it did: the heading reads "Gives aw", and the 11 is out of sight until the list is scrolled
  sideways. Two horizontal scroll bars lie one above the other, and one of the 37 words shows at a
  time. The figures are out of sight at 1280 by 600 too. At 1280 by 720 they show, but both bars are
  still there, and most of the list's vertical bar is cut off. On a touch screen of 320 by 568, half
  of each figure's last digit is cut off. To see those three, press at (490, 280) in sea 1.

### For the owner to decide

README.md names the first two gaps, and they look deliberate.

1. **The reply often understates what the squid will eat, and the panel doesn't say so.** It leaves
   out letters that you haven't read, though the ticket asks for "the best word that my meal leaves
   open". In sea 1, press at (490, 280) and type GET. The panel says "It could then eat LOT for 7.",
   and the squid eats DOLMEN for 22. Or press at (530, 200) and (570, 240), and type METED. No reply
   is named, just as for a safe word, and the squid eats LOPING for 22. In the random dives, whose
   player took no care, the squid beat 82 of the 162 named replies. It also ate after at least 31 of
   the 44 meals with none. Naming the true reply would spell out dark letters. Should the panel say
   when the squid may do better?
2. **An unfinished dive can be lost with no warning.** Finish a dive in one tab, and leave its
   replay open. In a second tab, play four turns of another, and close it. In the first, choose
   "Same sea again" and light a letter. The second tab's dive is gone for good. Only the first
   screen warns, and this way of starting a new dive skips it. Should it warn too?
3. **Enter and Backspace do nothing after a click on the panel's text.** In sea 1, press at
   (490, 280), type GET, click the forecast, and press either. Only letters work wherever the focus
   is. The buttons still work, but a click on the sea to get the keys back can spend the lamp.
4. **No sea has a J, Q, V, X or Z,** and neither the help nor README.md says so. So nobody can eat
   1,391 of the list's 12,700 words, among them DETOX, EMOJI and INBOX, which a ticket asked for.
