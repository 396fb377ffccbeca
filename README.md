# The Secret Red Light

A word game in dark water. You're a dragonfish, with a red lamp that only you can see by. Each word
that you eat sets off a blue flash, which shows the letters around it to a rival squid. If you lurk
instead, it searches with its own light.

    stet run --watch    # serves it at http://127.0.0.1:8080
    stet test --scripts # needs Node 22.15 or later, and Chromium
    stet release        # writes the site to site/dist

It's written in Stet, whose pages are experimental. It has only been tried in Chromium.

## How to play

A dive has eight turns, and the higher score wins.

1. **Sweep.** Press or drag on the water. The lamp reads up to six letters a turn.
2. **Eat,** or stay dark. Tap or type a word of 3 to 6 lit letters from inside your dotted circle.
   Gold letters score 3 and the rest 1, and a word of 4, 5 or 6 letters earns 1, 2 or 4 more. Dotted
   blue rings show what the flash would give away. "Words in reach" lists your choices, if you ask.
3. **The squid answers** with the best word that it can reach from any spot in the sea. If there's
   none it may search, and if there's still none it goes hungry. Its meals flash too.

Where there are two of a letter in reach, a word that you type uses those that score most. Of those
choices it takes the one that gives away fewest letters, and then fewest gold ones. Any other tie
always goes the same way. Each typed letter or Backspace chooses all the typed letters afresh, but a
letter that you tapped, in the sea or the panel, is never swapped for its twin. A tap changes only
its own letter, and moving the circle only drops those that it leaves behind. A word from "Words in
reach" replaces all that you'd spelled, as if you'd typed it, so it has the list's figures.
Choosing one scrolls nothing and moves no row or button, and nor does a click on a tile or on "Clear
the word". After any of those by mouse, Enter eats.

**A typed letter with no lit match left in reach is missing.** It takes its slot, crossed out in a
dashed box, and no word is ready while it's there. The panel names the first: "There's no lit A in
reach.", or "There's no other lit O in reach." if the word has used that letter up. Backspace erases
it like any letter. Clearing the word, choosing a listed one, tapping a letter, shining the lamp or
moving the circle drops all missing letters. A seventh letter is ignored.

**The forecast names the squid's reply** on turns 1 to 7, while a word is ready: "It could then eat
PERISH for 16." That's the best word that your meal leaves open to this rival, among the letters
that you've read by red light or blue. It doesn't look ahead to a search. It leaves out dark
specks, since it would otherwise read them for you without the lamp. So whenever the flash would
show the squid one, the panel adds "Unread letters may give it more." after a reply, or "Unread
letters may give it a word." if none is named. That goes before any warning of a search. With no
such sentence, a named reply is the very meal that the squid will eat.

You have the last bite, so save a gold shoal for it. A replay then shows, side by side, what each of
you knew at each moment. The arrow keys, Space and Enter work in place of a pointer, and with Shift
an arrow takes the smallest step.

**A squid with no word searches,** if you stayed dark this turn or it went hungry last turn. It does
so once a turn at most, at one of 15 posts, whose x is 140, 340, 540, 740 or 940 and whose y is 150,
350 or 550. It takes the post whose nearest old light is farthest away. The old lights are the
places of all eaten letters and the posts of earlier searches. A tie goes to the post nearest the
squid, then the smallest y, then the smallest x. Blue light shows you both every letter within 130
of the post for the bobtail, 155 for the glass squid and 180 for the giant, rim included. The squid
then eats its best word, or goes hungry and stays at the post.

**You're warned of a search** on turns 1 to 7, by a solid blue circle in the sea. While no word is
ready to eat, it's the search that staying dark would bring, and the panel counts the letters that
would be new to the squid, whether or not you've lit them. While a word is ready, there's a circle
only if the squid went hungry last turn and no reply is named. It's where the search would be after
that meal, and it's there whether or not letters that you haven't read would give the squid a word.
You can still stay dark with a word ready, but to see what that would bring, clear the word first.

A search makes the squid's turn 1.9 seconds longer. The page counts what it saw as a warning does,
gold included. It's marked in the list of meals and the replay's turns, and has its own frame in the
replay. On an upright screen, the replay's two seas stand side by side above its controls.

Both hunters use the game's own list of about 12,700 words, and not a published one, so it lacks
some real ones. A word that's added can change what the squid would have eaten, which ends a saved
dive that has that meal. No sea has a J, Q, V, X or Z, so nobody can eat a word with one of those.

A meal's label goes in the nearest water that's clear of the known letters in its picture, and moves
if you light one beneath it. It's smaller where the sea has no room for it. The flash's glare passes
behind the letters too, so each that's known can be read throughout.

There are three rivals, which differ in how far they reach, and the smallest can't eat six letters.
The same sea, rival and moves always give the same dive, and a link such as `?sea=1&rival=giant`
offers it to a friend.

**A double click or tap on a button that changes the screen does only what a single one does.** For
0.7 seconds, the new screen takes no press within 40 pixels of that one.

**The browser keeps only one dive,** the last in which you moved. A move is a sweep that lights a
letter, a meal, or staying dark. A move in a new dive replaces the kept one, and the first screen
warns of that whenever it offers an unfinished dive. Each open tab also keeps its own until it's
closed, and if the two differ, the first screen offers both. So an old tab can go on with its dive,
and one move there replaces the browser's newer one, with no warning if that tab is already playing.
A reload forgets the lamp's place and a half-spelled word.

A saved dive needn't outlast a change to the game. One from before the squid could search still
opens, unless it lacks a search that's now due. If a save is there but can't be opened, for any
reason, the first screen says so, and still offers any other that opens. It says so until a move has
replaced that save. Going back to the browser's dive also replaces the tab's own save.

The brief leaves some things open, and they were decided like this. Both hunters can swim anywhere,
and "nearby" means within a hunter's reach of where it is. You see blue light as well as red. You
can also see where the dark letters are and which are gold, but the squid can't.

## The rules that it keeps

### Proved

A letter is *known* to the squid once blue light has shown it, and to you once either light has.
Until you know it, it's *dark*.

#### Meals

- **No letter is eaten twice,** in one meal or in two. It stays with the hunter that ate it, and no
  letter leaves the sea in any other way.
- **A hunter eats only letters that it knows.** A meal is accepted just when it's that hunter's turn
  and it's a word in the list, made of 3 to 6 letters that are known, uneaten and in reach. A
  refused meal changes nothing. A hunter may also go without.
- **You have eight turns,** and the squid has the seven between them.
- **Each score** is the sum of that hunter's own meals, counted as "How to play" says.
- **"Words in reach"** has just the words that you could eat where the lamp is. Each has its best
  choice of letters, and a true count of the letters that it would give away.
- **When the game chooses between twin letters, there's no better choice.** No other choice in reach
  scores more, or scores the same and gives away fewer letters, or as many with fewer gold. Letters
  that you tapped keep their places, and if the word can be spelled with them, the game spells it.
- **No typed letter vanishes.** Each takes a slot until all six are full, and is marked as missing
  just when the word already has every match among the lit letters in reach. Backspace takes away
  only the last slot.
- **The letters that are offered for eating read just as the slots do,** and there are none while a
  letter is missing. What drops the missing letters is only tested.

#### Light

- **The lamp is secret and limited.** It lights the dark letters in its beam, nearest first, until
  it has lit six that turn, and it lights no others. That changes nothing that the squid knows.
- **Blue light shows exactly the letters that are around an eaten one, or inside a search.**
- **A hunter's list of letters has just the uneaten ones that it knows,** once each. Its picture
  names no letter that it doesn't know, and the squid's doesn't even show where those are.
- **The keys can take the lamp to every spot** in the sea.

#### The squid

- **It plans only with letters that blue light has shown it.** Neither your lamp nor the letters
  that it hasn't seen make any difference to its meal.
- **It always answers, with the best word that it can reach.** Its meal is legal, and is never too
  long for it. No other such meal, from any spot in the sea, scores more. So it goes hungry only
  when there's none.
- **It searches just when and where "How to play" says,** and as widely. A search changes nothing
  but what blue light has shown, and a squid that's still hungry stays at the post.
- **Whether and where it searches depends only on what it has seen.** Your lamp, the place that you
  ate from, and the letters that it hasn't seen make no difference.

#### What you're told before you move

- **The forecast** marks exactly the letters that your meal then gives away.
- **A warning of a search comes true.** After "If you stay dark", staying dark brings that search,
  with that circle and those counts. After "If it finds no word", eating brings the search in that
  circle just when the squid has no word. No search comes without a warning, unless you stay dark
  while a word is ready.
- **A named reply is a meal that the squid could really eat next,** with no search first and no
  letter of your word. It's the squid's best among the letters that you know, and on turns 1 to 7
  one is named whenever those letters give it a meal.
- **The squid never scores less than the reply, but it may score more,** or eat when none was named.
- **You're told of unread letters just when your flash would show the squid one,** on turns 1 to 7.
  If you aren't, a named reply is the very meal that it eats, even in a tie, and if none is named it
  eats nothing without searching.
- **No warning, reply or sentence about unread letters tells you what a dark letter is,** and nor
  does the lack of one. Only a dark letter's place, and whether it's gold, can make any difference
  to them.

#### The replay and the labels

- **The replay shows what really happened,** with one frame for each sweep, meal and search, in
  order. A sweep's frame is the sea from which you then chose your meal. A meal's or a search's is
  the sea just after it, and a search counts only the letters that were new to the squid.
- **No frame is ahead or behind.** Its eaten letters, blue light and scores are those of the dive so
  far. The lamp is where you ended that turn, and the squid is where it last ate or searched.
- **The squid's picture in the replay holds no secret.** It doesn't depend on the letters that the
  squid hadn't seen, on what your lamp had lit, or on the place that you ate from.
- **A meal's label covers no letter that can be read** in its picture, though it may cover dark
  ones. That there's room for it is only tested.

#### Saved dives

- **A saved dive comes back as you left it,** with the same meals, searches and lit letters, and as
  much left in the lamp. The lamp's place may differ. If the word list has changed since, you get
  that same dive or none. A save that lacks a search which is due doesn't open.
- **The first screen offers both this tab's dive and the browser's latest,** if they still open. If
  another tab has played this one's dive further, it may offer that in its place. Telling whether
  they're the same dive is only tested.
- **A save is reported just when it doesn't open.** Telling a save that can't be read from one that
  isn't there is only tested.

### Where the proofs stop

- They cover the rules, and not the page around them. That the page gives the rules the right taps,
  keys and pictures, and draws each canvas, list and message from the right answer, is only tested.
  The proved code is in rules/, hindsight.stet, keys.stet and picture/label.stet.
- They take the word list, the seas, the distances and each rival's longest word as given. Tests
  check the beam, the flash, each reach and each search at its rim, and every letter of a hundred
  seas.
- They cover a saved dive's list of moves, in one version of the game. Storing that as text is only
  tested, and so is opening a save from an earlier version.
- They suppose that the browser doesn't run out of memory or stack. The squid's planning goes about
  twenty calls deep.

That the page ends a turn only with a meal that the rules accept is checked on every call. So is
that a word's unmarked letters can all be found in reach.

### Only tested

- Random dives are compared with plain models, which share little with the rules or their claims.
  One works out every frame of the replay, another the squid's searches, its best score and each
  reply's, and a third tries every choice of a word's letters.
- How seas are scattered, and that a word gets the same letters from the keys as from the list.
- Discretion pays. In seas 1 to 30 against the giant squid, a greedy player wins 5 dives, one that
  weighs what it gives away wins 16, and one that also saves the shoals for last wins 25. One that
  stays dark until the last turn wins none, against any rival.
- All that's on the screen. Page tests play by mouse, touch and keys, and read back the scores, the
  lists, every frame of a replay and samples of the canvases' pixels. Those of the squid's picture
  are the same in two dives that differ only in a sweep, or in where the fish ate from. On seven
  small screens, the tests check that the advice, the sea, the scores, 18 letters in reach and both
  buttons are in view together. They also check that the forecast's rings are as plain on a lit
  letter as on a dark one, that a tap may roll 10 pixels, and that the sea is at least 190 pixels
  long in windows down to 320 by 200.
- In 36 windows from 320 by 568 up, with either kind of scroll bar, "Words in reach" shows its three
  headings and at least three rows whole, and nothing scrolls sideways. That's test/word-list.mjs.
- A search on the screen: its timing, and the squid and its circle in the pixels. On those seven
  screens a long warning or reply pushes nothing out of view. On five upright ones, each frame of a
  replay has both pictures, the controls and the caption in view together.
- That the reply follows the word as it's spelled, and that trying words changes no dive or save,
  and moves nothing in ten windows.
- Each known letter and each label is read back from the pixels, at every meal and search of four
  replays, and each letter during one search as it's played. There's room for the longest label even
  if every letter is known, which was tried once in all 99,999 seas, both ways up.
- That a double click or tap does what a single one does, on each button that opens a dive.
- The page saves each sweep and meal as it's played, and offers an undamaged dive again, whatever
  another tab has played while this one was open. It takes no move of yours during the squid's turn.
  The first screen's two notes are checked for 49 pairs of a tab's save and the browser's.

No test listens to the sound, or times a drag. Measured by hand in some of the fullest circles of
any sea, a move takes about 2 ms, or 20 ms while "Words in reach" is open. One that lights a
letter also works out the warning or the reply, which took about 3 ms more when the squid knew 26 to
33 letters. So does a change to the word that's ready. No other move works them out again.

## The code

| In site/src | What's there |
|-|-|
| rules/ | The game and its claims, with no vars or views. Begin with sea.stet and dive.stet. spelling.stet, sweep.stet and proofs/ are all proof. |
| picture/ | The canvas, which draws a `Scene` and knows nothing else of the dive. |
| rules/choice.stet | Which twins a typed word uses. The squid has its own way, in meal.stet. |
| rules/draft.stet | The word that's being spelled, with any letters that are missing. |
| rules/search.stet, rules/warning.stet | Which post the squid takes, and what you're told of its search or its reply. Whether it searches is in dive.stet. |
| rules/journal.stet | A dive and its saved moves, which only change together. |
| rules/offer.stet | Which saved dives the first screen offers, and whether one was lost. |
| session.stet | The dive that's being played, and what the player can do to it. |
| shield.stet | What takes the second half of a double click, once the first has changed the screen. |
| hindsight.stet | Each side's `Scene` for a frame of the replay. |
| title.stet, hunt.stet, debrief.stet | The three screens. |

A saved dive or a link names its sea by number, so a change to scatter.stet changes those seas. A
save says where the lamp shone and not what it lit, so a change to the beam changes saved dives too.
A saved dive is played again through the rules. It isn't offered if it breaks them, or if it lacks a
search or an answer of the squid's, or has one that a change to the words or the squid has made
different.

The page uses Stet's look, icons, data_table, dialog, tabs, toasts, tooltips and shortcuts. It
leaves out extra/gestures, since the sea never pans or zooms, and a drag moves the lamp. The meals
and the replay's turns are plain lists and not data tables, since their order is the story.
