# The Secret Red Light

This is a word game for one player, in a web browser. You're a dragonfish in a dark sea of letters,
with a red lamp that only you can see by. You score by eating words, but each meal sets off a blue
flash that shows the letters around it to a rival squid. To beat it, choose meals that give away
little, and save the gold shoals for last.

## Run it

You need Stet, and Node 22.15 or later. Run this in the project's folder, and it serves the game at
http://127.0.0.1:8080.

    stet run --watch

Stet's pages are experimental, and this one has only been tried in Chromium.

## Play a first turn

1. In a window that's wider than it's tall, open http://127.0.0.1:8080/?sea=1 and choose Dive.
2. Press the up arrow twice, and then Space. Your lamp lights D, E, L, O and T.
3. Type TOLD. The panel says "The flash will show the squid 6 new letters (4 gold). Unread letters
   may give it a word." Dotted blue rings mark those six.
4. Press Enter. You eat TOLD for 13, and the squid eats EGRET for 13, from what your flash showed
   it.

Every turn goes that way: you sweep the lamp, you eat a word or stay dark, and the squid answers.
With a mouse or a finger, press or drag on the water to sweep, and tap letters to spell. If you
can't see a word, "Words in reach" lists your choices.

## What's proved, and what's only tested

Stet proves that meals are legal and rightly scored, that the squid plans only with what blue light
has shown it, that forecasts come true, and that the replay and a saved dive show what really
happened. Under "The rules" below, **every rule with a bullet is proved,** and the rest are only
tested.

The proofs stop at these places.

- They cover the rules, and not the page around them. That the page gives the rules the right taps,
  keys and pictures, and draws each canvas, list and message from the right answer, is only tested.
- They take the word list, the seas, the distances and each rival's longest word as given. Tests
  check the beam, the flash, each reach and each search at its rim, how seas are scattered, and
  every letter of a hundred seas.
- They cover a saved dive's list of moves, in one version of the game. Storing that as text is only
  tested, and so is opening a save from an earlier version.
- They suppose that the browser doesn't run out of memory or stack. The squid's planning goes about
  twenty calls deep.

Two things are checked on every call: that the page ends a turn only with a meal that the rules
accept, and that a word's unmarked letters can all be found in reach.

Tests compare random dives with three plain models, which share little with the rules or their
claims. One works out every frame of the replay, another the squid's searches and best scores, and a
third tries every choice of a word's letters. Page tests play by mouse, touch and keys, including
the turn above. They read back the scores, lists, saves and samples of the canvases' pixels, and
measure the layout in dozens of windows.

Tests also show that discretion pays. In seas 1 to 30 against the giant squid, a greedy player wins
5 dives, one that weighs what it gives away wins 16, and one that also saves the shoals wins 25. One
that stays dark until the last turn wins none, against any rival.

No test listens to the sound, or times a drag. By hand, a move in the fullest circles took about 2
ms, or 20 ms with "Words in reach" open. One that lights a letter or changes the ready word took
about 3 ms more, for the forecast.

## The rules

Each bullet here is proved.

A letter is *known* to the squid once blue light has shown it, and to you once either light has.
Until then it's *dark*, or *unread*. You can see where the dark letters are and which are gold, but
the squid can't. Both hunters can swim anywhere, and your reach is the dotted circle around your
lamp. The brief left those choices open.

### Turns and meals

The higher score wins the dive.

- You have eight turns, and the squid has the seven between them, so you have the last bite.
- A meal is accepted just when it's that hunter's turn and it's in the word list, made of 3 to 6
  letters that are known to it, uneaten and in reach. A refused meal changes nothing. A hunter may
  also go without, which for you is *staying dark*.
- Each score is the sum of that hunter's own meals. Gold letters score 3 and the rest 1, and a word
  of 4, 5 or 6 letters earns 1, 2 or 4 more.
- No letter is eaten twice, in one meal or in two. It stays with the hunter that ate it, and no
  letter leaves the sea in any other way.

Both hunters use the game's own list of about 12,700 words, which lacks some real ones. No sea has a
J, Q, V, X or Z. The same sea, rival and moves always give the same dive, and a link such as
`?sea=1&rival=giant` offers it to a friend.

### Light

- The lamp lights the dark letters in its beam, nearest first, until it has lit six that turn, and
  it lights no others.
- Blue light shows exactly the letters that are around one that either hunter ate, or inside a
  search.
- A hunter's list of letters has just the uneaten ones that it knows, once each. Its picture names
  no letter that it doesn't know, and the squid's doesn't even show where those are.

### The squid

There are three rivals. From the shortest reach to the longest, they're the bobtail, the glass squid
and the giant. The bobtail can't eat six letters.

- It knows only what blue light has shown it. Your lamp, the place that you ate from and the letters
  that it hasn't seen make no difference to its meal, to whether or where it searches, or to its
  picture in the replay.
- It always answers, with a legal meal that isn't too long for it. No other such meal, from any spot
  in the sea, scores more. So it goes hungry only when there's none.

### The squid's search

- A squid with no word searches just when you stayed dark this turn or it went hungry last turn, and
  once a turn at most. It then eats its best word, or goes hungry and stays at its post.
- There are 15 posts, whose x is 140, 340, 540, 740 or 940 and whose y is 150, 350 or 550. It takes
  the one whose nearest old light is farthest away. The old lights are the places of all eaten
  letters and the posts of earlier searches. A tie goes to the post nearest the squid, then the
  smallest y, then the smallest x.
- A search shows you both every letter within 130 of the post for the bobtail, 155 for the glass
  squid and 180 for the giant, rim included. It changes nothing else.

A search makes the squid's turn 1.9 seconds longer. The page counts the letters that were new to it,
and the gold among them, and marks the search in the list of meals and the replay's turns.

### Spelling a word

A word is *ready* when you could eat it.

- Each typed letter takes a slot until all six are full, and a seventh is ignored. Backspace takes
  away only the last slot.
- A typed letter is *missing* just when the word already has every match among the lit letters in
  reach.
- The letters that are offered for eating read just as the slots do, and there are none while a
  letter is missing.
- "Words in reach" has just the words that you could eat where the lamp is. Each has its best choice
  of letters, and a true count of the letters that it would give away.

A missing letter is crossed out in a dashed box. The panel names the first: "There's no lit A in
reach.", or "There's no other lit O in reach." if the word has used that letter up. Clearing the
word, choosing a listed one, tapping a letter, shining the lamp or moving the circle drops all
missing letters. Trying words changes no dive or save.

### Twin letters

Where there are two of a letter in reach, the game chooses for a word that you type.

- It takes the choice that scores most. Of those it takes one that gives away fewest letters, and
  then fewest gold ones.
- A letter that you tapped keeps its place, and is never swapped for its twin. If the word can be
  spelled with the tapped letters, the game spells it.

Any other tie always goes the same way. Each typed letter or Backspace chooses all the typed letters
afresh. A tap, in the sea or the panel, changes only its own letter, and moving the circle only
drops those that it leaves behind. A word from "Words in reach" replaces all that you'd spelled, as
if you'd typed it, so it has the list's figures.

### The forecast of a meal

Dotted blue rings show what your word's flash would give away. While a word is ready on turns 1 to
7, the panel may also name the squid's *reply*: "It could then eat PERISH for 16." It leaves out
unread letters, since it would otherwise read them for you. If your flash would show one, the panel
adds "Unread letters may give it more." after a reply, or "Unread letters may give it a word." if
none is named. That goes before any warning of a search.

- The forecast marks exactly the letters that your meal then gives away.
- A reply is a meal that the squid could really eat next, with no search first and no letter of your
  word. It's the squid's best among the letters that you know, and one is named whenever those give
  it a meal.
- The squid never scores less than the reply, but it may score more, or eat when none was named.
- You're told of unread letters just when your flash would show the squid one. If you aren't, a
  named reply is the very meal that it eats, even in a tie, and if none is named it eats nothing
  without searching.
- No reply, sentence about unread letters or warning of a search tells you what a dark letter is,
  and nor does the lack of one. Only its place, and whether it's gold, can make any difference.

### The warning of a search

On turns 1 to 7, a solid blue circle in the sea warns of a search. While no word is ready, it's the
search that staying dark would bring, and the panel counts the letters that would be new to the
squid, whether or not you've lit them. While a word is ready, it's the search after that meal, and
it's there just when the squid went hungry last turn and no reply is named. You can still stay dark
then, but to see what that would bring, clear the word first.

- After "If you stay dark", staying dark brings that search, with that circle and those counts.
- After "If it finds no word", eating brings the search in that circle just when the squid has no
  word.
- No search comes without a warning, unless you stay dark while a word is ready.

### The replay

After a dive, a replay shows side by side what each of you knew at each moment.

- There's one frame for each sweep, meal and search, in order. A sweep's frame is the sea from which
  you then chose your meal. A meal's or a search's is the sea just after it, and a search counts
  only the letters that were new to the squid.
- A frame's eaten letters, blue light and scores are those of the dive so far. The lamp is where you
  ended that turn, and the squid is where it last ate or searched.

### Saved dives

The browser keeps only the last dive in which you moved. A *move* is a sweep that lights a letter, a
meal, or staying dark. A move in a new dive replaces the kept one, and the first screen warns of
that whenever it offers an unfinished dive. Each open tab also keeps its own dive until it's closed.

- A saved dive comes back with the same meals, searches and lit letters, and as much left in the
  lamp. If the word list has changed since, you get that same dive or none.
- A save that lacks a search which is due doesn't open.
- The first screen offers both this tab's dive and the browser's, if they open. If another tab has
  played this one's dive further, it may offer that in its place.
- The first screen reports a save just when it doesn't open.

Telling whether two saves are the same dive is only tested, and so is telling one that can't be read
from one that isn't there. The report stays until a move has replaced that save, and going back to
the browser's dive also replaces the tab's own. A reload forgets the lamp's place and a half-spelled
word.

A saved dive is played again through today's rules. It isn't offered if it breaks them, lacks an
answer of the squid's, or has a search or an answer that the squid would no longer make, as can
happen when a word is added. One from before the squid could search opens like any other.

### Keys, clicks and taps

The arrow keys, Space and Enter work in place of a pointer, and with Shift an arrow takes the
smallest step.

- The keys can take the lamp to every spot in the sea.

The page takes no move of yours during the squid's turn. A tap on a letter may roll 10 pixels and
still pick it. Choosing a listed word, a tile or "Clear the word" scrolls nothing and moves no row
or button, and after any of those by mouse, Enter eats. A double click or tap on a button that
changes the screen does only what a single one does: for 0.7 seconds, the new screen takes no press
within 40 pixels of that one.

### What stays in view

A meal's label goes in the nearest clear water, and moves if you light a letter beneath it.

- A label covers no letter that can be read in its picture, though it may cover dark ones.

The label is smaller where the sea has no room for it. There's room for the longest even if every
letter is known, which was tried once in all 99,999 seas, both ways up. The glare of a flash or a
search passes behind the known letters, and a dotted ring is as plain on a lit letter as on a dark
one.

A small screen shows the advice, the sea, the scores, 18 letters in reach and both buttons together,
even with a long forecast. The sea is at least 190 pixels long in windows down to 320 by 200. From
320 by 568 up, "Words in reach" shows its three headings and at least three rows whole, and nothing
scrolls sideways. On an upright screen, the replay's two seas stand side by side above its controls
and caption, all in view.

## Known limits

- Enter and Backspace do nothing after a click on the panel's text.
- A move after Back or "Same sea again", or in an old tab that's still playing, can replace a newer
  unfinished dive with no warning.
- On a phone, a tap that misses a letter by 10 to 14 pixels sweeps, and so does a pinch.
- On a phone on its side, the replay's pictures don't fit with its controls.
- With reduced motion, no meal's label is drawn.
- A sweep's frame in the replay draws the beam where the turn ended, even if it never shone there.

## The code

    stet prove          # proves the claims
    stet test --scripts # runs the tests, and needs Chromium
    stet release        # writes the site to site/dist

| In site/src | What's there |
|-|-|
| rules/ | The game and its claims, with no vars or views. Begin with sea.stet and dive.stet. |
| rules/dive/ | The moves of a dive: the lamp, eating, and the squid's turn. |
| rules/squid.stet, rules/search.stet | Which word the squid chooses, and which post. |
| rules/draft.stet, rules/choice.stet, rules/menu.stet | The slots, the choice between twins, and what's in reach. The squid chooses twins its own way, in meal.stet. |
| rules/forecast.stet | What you're told of the squid's reply or search, and of unread letters. |
| rules/logbook.stet, rules/journal.stet, rules/offer.stet | A dive's saved moves, the two kept in step, and which saves are offered. |
| rules/replay.stet, hindsight.stet | The replay's frames, and each side's `Scene` for one. |
| rules/proofs/ | The lemmas, in a file named for the rules that they serve. |
| session.stet | The dive that's being played, the player's moves, and which screen is up. |
| spelling.stet, pacing.stet | The word that's being spelled, and the timing of the squid's turn. |
| saves.stet, next_dive.stet | Where dives are stored, and the first screen's sea and rival. |
| title.stet, hunt.stet, debrief.stet | The three screens. A dive's controls are in panel.stet and notebook.stet. |
| wording.stet | The sentences that describe a dive. |
| keys.stet, shield.stet | The keyboard, and what takes the second half of a double click. |
| picture/ | The canvas, which draws a `Scene` and knows nothing else of the dive. |
| helpers.tests, pixels.tests | How page tests play, and how they read a canvas. |
| rules/samples.tests, rules/turns.tests | Seas and dives to start from, and how a test plays a drawn turn. |
| rules/account.tests, rules/squid_model.tests, rules/twins.tests | The three plain models. |

The proved code is in rules/, hindsight.stet, keys.stet and picture/label.stet. Each such file has
its rules with their claims first, then any claim about several calls as a `pub proof fn`, and last
the spec functions that the claims name. A spec function or a plain model may look like a copy of
the code that it checks. Keep them apart, since one slip would otherwise change both.

A saved dive or a link names its sea by number, so a change to scatter.stet changes those seas. A
save says where the lamp shone and not what it lit, so a change to the beam changes saved dives too.

The page uses Stet's look, icons, data_table, dialog, tabs, toasts, tooltips and shortcuts. It
leaves out extra/gestures, since the sea never pans or zooms, and a drag moves the lamp. The meals
and the replay's turns are plain lists and not data tables, since their order is the story. A table
near the end of site/style.css says which layout each window gets.
