# The Secret Red Light

A word game in dark water. You're a dragonfish, with a red lamp that only you can see by. Each word
that you eat sets off a blue flash, which shows the letters around it to a rival squid.

    stet run --watch    # serves it at http://127.0.0.1:8080
    stet test           # needs Node 22.15 or later, and Chromium
    stet release        # writes the site to site/dist

It's written in Stet, whose pages are experimental. It has only been tried in Chromium.

## How to play

A dive has eight turns, and the higher score wins.

1. **Sweep.** Press or drag on the water. The lamp reads up to six letters a turn.
2. **Eat,** or stay dark. Tap or type a word of 3 to 6 lit letters from inside your dotted circle.
   Gold letters score 3 and the rest 1, and a word of 4, 5 or 6 letters earns 1, 2 or 4 more. Dotted
   blue rings show what the flash would give away. "Words in reach" lists your choices, if you ask.
3. **The squid answers** with the best word that it can reach from any spot in the sea, and goes
   hungry only if there's none. Its meals flash too.

You have the last bite, so save a gold shoal for it. A replay then shows, side by side, what each of
you knew at each moment. The arrow keys, Space and Enter work in place of a pointer.

There are three rivals, which differ in how far they reach, and the smallest can't eat six letters.
The same sea, rival and moves always give the same dive, and a link such as `?sea=1&rival=giant`
offers it to a friend. The last dive in which you moved is kept in the browser.

The brief leaves some things open, and they were decided like this. Both hunters can swim anywhere,
and "nearby" means within a hunter's reach of where it is. You see blue light as well as red. You
can also see where the dark letters are and which are gold, but the squid can't.

## The rules that it keeps

### Proved

- **No letter is eaten twice,** in one meal or in two, and an eaten letter stays its eater's.
- **A hunter eats only letters that it knew.** A meal is accepted just when it's that hunter's turn
  and it's 3 to 6 different letters, known, uneaten and in reach, whose word is in the list. A hunter
  may also go without. A refused meal changes nothing.
- **Blue light has shown exactly the letters that are around an eaten one.**
- **The squid plans only with those.** Its meal is the planner's answer to the list of uneaten
  letters that blue light has shown. That list is the same for any two seas of one size that look
  alike in blue, whatever their dark letters are and whatever the lamp has lit.
- **The squid eats the best word that it can reach.** No meal that the rules would accept from it,
  at any spot in the sea and within its longest word, scores more than the one that it eats. So it
  goes hungry only when there's none. It never eats a word that's too long for it.
- **The lamp is secret and limited.** Shining it changes nothing that the squid knows. Each letter
  that it lights costs a charge, and the six charges come back only after the squid's move.
- **A saved dive opens with just the meals that were saved,** the squid's too, or isn't offered.
- **The replay has the real seas.** A turn's first frame is the sea from which you chose, its second
  the one from which the squid chose, and its third the one that the squid left.
- **A hunter's view has every letter that it knows, and names no other.** The squid's doesn't even
  have the dark letters' places. That each canvas is drawn from the right view is only tested.

These claims share a few small functions with the code, which are only tested. They measure a
distance, say whose turn it is and whether a letter is there to eat, look a word up, score it, and
write a meal down. That the squid's plan is a legal meal, with every letter in reach of its spot, is
checked on every call.

### Only tested

- The forecast names just the letters that the flash then shows. Random dives compare that, and the
  squid's score, with a plain model.
- The scores, which letters the lamp picks, the words in reach, and how seas are scattered.
- Discretion pays. In seas 1 to 30 against the giant squid, a greedy player wins 5 dives, one that
  weighs what it gives away wins 15, and one that also saves the shoals for last wins 28.
- All that's on the screen. Page tests play by mouse, touch and keys, and read back the scores, the
  lists, the replay and samples of the canvases' pixels. On seven small screens, they check that the
  advice, the sea, the scores, 18 letters in reach and both buttons are in view together. They also
  check that the forecast's rings are as plain on a lit letter as on a dark one.
- The page saves each meal as it's played, and offers an undamaged dive again.

No test listens to the sound. The list of about 12,600 words was written for this game, so it lacks
some real ones.

## The code

| In site/src | What's there |
|-|-|
| rules/ | The game and its claims, with no vars or views. Begin with sea.stet and dive.stet. spelling.stet is all proof. |
| picture/ | The canvas, which draws a `Scene` and knows nothing else of the dive. |
| session.stet | The dive that's being played, and what the player can do to it. |
| title.stet, hunt.stet, debrief.stet | The three screens. |

A saved dive or a link names its sea by number, so a change to scatter.stet changes those seas. A
saved dive is played again through the rules. It isn't offered if it breaks them, or if it lacks an
answer of the squid's, or has one that a change to the words or the squid has made different.

The page uses Stet's look, icons, data_table, dialog, tabs, toasts, tooltips and shortcuts. It
leaves out extra/gestures, since the sea never pans or zooms, and a drag moves the lamp. The meals
and the replay's turns are plain lists and not data tables, since their order is the story.
