@import "stet/look";

@palette { color: #e5383b; gray: cool }

:root {
  --abyss: #03060e;
  --panel: #0a1120;
  --line: #1c2942;
  --text: #dfe8f5;
  --faint: #93a4bd;
  --red: #ff6a5e;
  --blue: #62b6ff;
  --gold: #ffc85a;
  --background: var(--abyss);
  --font-heading: Georgia, "Liberation Serif", serif;
  --radius: 10px;
  color-scheme: dark;
}

body { background: var(--abyss); color: var(--text) }

.page {
  display: grid;
  grid-template-rows: auto minmax(0, 1fr);
  gap: 12px;
  height: 100dvh;
  max-width: 1800px;
  margin-inline: auto;
  padding: 10px 16px 16px;
  background: var(--abyss);
}

.bar { display: flex; align-items: center; gap: 8px; min-height: 44px }
.sea-number { color: var(--faint); font-size: 0.85rem; white-space: nowrap }
.bar h1 { margin: 0 auto 0 0; font-size: 1.35rem; font-weight: 400; letter-spacing: 0.02em }
.bar h1 em { color: var(--red); text-shadow: 0 0 18px #ff3e38aa }

/* It's wide enough for a finger's second tap, which may miss the first one's place. */
.shield { position: fixed; z-index: 10; width: 80px; height: 80px; margin: -40px; touch-action: none }

/* The sea, with a panel beside it */

main { container-type: size }

.stage {
  display: flex;
  justify-content: center;
  align-items: center;
  gap: 16px;
  --sea-width: min(100cqw - 336px, 100cqh * 1080 / 700);
}

canvas {
  display: block;
  aspect-ratio: 1080 / 700;
  border-radius: 14px;
  box-shadow: 0 0 0 1px var(--line);
}

.water { position: relative }
.water canvas { width: var(--sea-width); height: auto }

#sea { cursor: crosshair; touch-action: none; user-select: none }
#sea:focus-visible { outline: 1px solid #46597f; outline-offset: 0 }

.panel {
  display: flex;
  flex-direction: column;
  gap: 12px;
  width: 320px;
  height: max(var(--sea-width) * 700 / 1080, min(100cqh, 620px));
  padding: 16px;
  overflow-y: auto;
  border: 1px solid var(--line);
  border-radius: 14px;
  background: var(--panel);
}

.panel h2, .label {
  margin: 0;
  color: var(--faint);
  font: 600 0.72rem var(--font-sans);
  letter-spacing: 0.1em;
  text-transform: uppercase;
}

.lamp { display: flex; align-items: center; gap: 12px }
.charges { display: flex; gap: 7px }

.charges i {
  width: 13px;
  height: 13px;
  border-radius: 50%;
  background: var(--line);
  transition: 0.3s;
}

.charges .lit { background: var(--red); box-shadow: 0 0 10px #ff3e38 }
.charges-left { margin-left: auto; color: var(--faint); font-size: 0.85rem }

.panel > * { flex: none }
.panel p { margin: 0 }

.score { display: grid; grid-template-columns: 1fr auto 1fr; align-items: end }
.score p:not(.turn) { display: grid }
.score b { font: 700 2.2rem/1.1 var(--font-sans); font-variant-numeric: tabular-nums }
.score .squid { text-align: right }
.score .label { white-space: nowrap }
.score .turn { padding-bottom: 6px; color: var(--faint); font-size: 0.85rem }
.fish b, .by-fish { color: var(--red) }
.squid b, .by-squid { color: var(--blue) }

.prompt { min-height: 4.2em; font-size: 0.92rem; line-height: 1.4 }

.rack { display: flex; flex-wrap: wrap; align-content: start; gap: 6px; min-height: 35px }
.rack p { font-size: 0.85rem }

.tile {
  display: grid;
  place-items: center;
  width: 35px;
  height: 35px;
  border: 1.5px solid transparent;
  border-radius: 50%;
  background: #4a1720;
  color: #ffd9cf;
  font: 700 1.15rem var(--font-heading);
}

.tile.flashed { border-color: var(--blue); background: #102b52; color: #d0eeff }
.tile.rich { color: var(--gold); text-decoration: underline dotted 2px; text-underline-offset: 3px }
.tile[aria-pressed="true"] { background: #fff1ec; color: #1a0b10 }

.mouthful { display: grid; gap: 8px }
.slots { display: grid; grid-template-columns: repeat(6, 1fr) auto; align-items: center; gap: 6px }

.slots span {
  height: 40px;
  border-bottom: 2px solid #33456a;
  font: 700 1.7rem/40px var(--font-heading);
  text-align: center;
}

.slots .missing {
  border: 0;
  border-radius: 6px;
  outline: 2px dashed;
  outline-offset: -2px;
  background: linear-gradient(to top right, transparent 48%, var(--red) 49% 51%, transparent 52%);
  color: var(--faint);
}

.slots.edible span:not(:empty) { border-color: var(--red) }
.verdict { display: grid; color: var(--faint); font-size: 0.85rem; line-height: 1.35 }
.verdict.edible { color: var(--blue) }

/* The two longest verdicts lie unseen under the real one. So the box is as tall as any can need at
   this width, and trying a word moves nothing below it. */
.verdict > span, .verdict::before, .verdict::after { grid-area: 1 / 1 }
.verdict::before { content: attr(data-longest-with-reply); visibility: hidden }
.verdict::after { content: attr(data-longest-with-search); visibility: hidden }

.choices { display: flex; gap: 8px }
.choices .primary { flex: 1 }

.panel > .notebook {
  flex: 1;
  display: grid;
  grid-template-rows: auto minmax(0, 1fr);
  min-height: 11.5rem;
  font-size: 0.88rem;
}

.notebook [role="tabpanel"] {
  display: grid;
  grid-template-rows: minmax(0, 1fr);
  padding: 8px 0 0;
  overflow-y: auto;
}

/* The table keeps inside its box, and its columns close up where that's narrow. */
.notebook .data-table { max-height: 100%; margin: 0; padding: 0; --row-background: var(--panel) }
.notebook .data-table table { table-layout: auto; min-width: 0 }
.notebook .table-sort { margin: 0; padding: 0 }
.notebook :is(th, td) { padding: 4px 2px; height: auto }

/* A scroll bar that takes up no room would lie over the last digit. */
.notebook :is(th, td):last-child { padding-right: 10px }
.notebook .row-link { font-weight: 600; letter-spacing: 0.05em }

/* The hunters alternate, so each gets a column. */
.meals {
  display: grid;
  grid-template-columns: auto auto;
  align-content: start;
  gap: 3px 12px;
  margin: 0;
  padding: 0;
  list-style: none;
}

.meals li { margin: 0; font-weight: 600; letter-spacing: 0.05em }
.meals .by-squid { text-align: right }
.meals :is(.muted, .searched) { font-weight: 400; letter-spacing: 0 }

/* The replay */

.debrief {
  display: flex;
  flex-direction: column;
  justify-content: safe center;
  gap: 12px;
  overflow-y: auto;
}

.debrief > * {
  flex: none;
  width: min(100%, max(900px, (100cqh - 300px) * 2160 / 700));
  margin: 0 auto;
}

.debrief > header { display: flex; flex-wrap: wrap; align-items: center; gap: 8px }
.debrief h2 { margin: 0 auto 0 0; font: 400 2rem var(--font-heading); outline: none }

.minds { display: grid; grid-template-columns: 1fr 1fr; gap: 16px; padding-inline: 1px }
.mind { min-width: 0 }
.mind header { display: flex; align-items: baseline; gap: 10px; margin-bottom: 6px }
.mind h3 { margin: 0; font-size: 1.1rem }
.mind b { margin-left: auto; font-size: 1.4rem }
.mind .count { color: var(--faint); font-size: 0.85rem }
.mind canvas { width: 100%; height: auto }

.known {
  display: flex;
  flex-wrap: wrap;
  align-content: start;
  gap: 2px;
  min-height: 42px;
  margin: 8px 0 0;
}

.known span {
  width: 20px;
  border: 1px solid var(--blue);
  border-radius: 50%;
  background: #102b52;
  font: 700 12px/18px var(--font-heading);
  text-align: center;
}

.known .secret { border-color: transparent; background: #7a1f2a }
.known .rich { color: var(--gold) }

.transport { display: flex; flex-wrap: wrap; align-items: center; gap: 8px }
.transport input { flex: 1; width: auto; min-width: 120px; margin-inline: 8px }
.caption { width: 30em; margin: 0 }

.turns {
  display: grid;
  grid-template-columns: repeat(8, 1fr);
  gap: 8px;
  padding: 0;
  list-style: none;
}

/* Eight turns don't fit in a row here. A stacked window goes over this with its own count. */
@media (width <= 920px) { .turns { grid-template-columns: repeat(4, 1fr) } }

.turns li { margin: 0 }

.turns button {
  display: grid;
  align-content: start;
  gap: 1px;
  width: 100%;
  height: 100%;
  padding: 8px 10px;
  border: 1px solid var(--line);
  border-radius: 10px;
  background: var(--panel);
  font-size: 0.85rem;
  font-weight: 600;
  white-space: nowrap;
}

.turns button:hover { border-color: #46597f }
.turns button[aria-current] { border-color: var(--text) }
.turns :is(.muted, .searched) { font-weight: 400 }
.turns .searched { display: block }

/* The first screen */

.title .panel { gap: 16px; padding: 20px }
.lead { font: 1.3rem/1.3 var(--font-heading) }

.primer {
  display: grid;
  gap: 8px;
  margin: 0;
  padding-left: 1.2em;
  font-size: 0.92rem;
  line-height: 1.4;
}

.primer li { margin: 0 }
.gold { color: var(--gold) }

.title form { display: grid; gap: 14px; margin-top: auto }
.rivals { display: grid; gap: 6px; margin: 0; padding: 0; border: 0 }
.rivals legend { margin-bottom: 6px }

.rivals label {
  display: flex;
  align-items: center;
  gap: 10px;
  padding: 7px 12px;
  border: 1px solid var(--line);
  border-radius: 10px;
  cursor: pointer;
}

.rivals label:has(:checked) { border-color: var(--blue); background: #102142 }
.rivals span { display: grid; line-height: 1.3 }
.rivals small { color: var(--faint) }

.save-note { color: var(--gold); font-size: 0.85rem; line-height: 1.3 }

/* The panel closes up, so that no saved dive's button is pushed out of it. Its own spacing makes
   room for a second button, and a note needs the rest too. */
.title .panel:has(.save-note, > button + button) { gap: 8px; padding-block: 12px }
.title .panel:has(.save-note) .lead { font-size: 1.15rem }
.title .panel:has(.save-note) .primer { gap: 4px }
.title .panel:has(.save-note) form { gap: 8px }
.title .panel:has(.save-note) .rivals label { padding-block: 4px }

.launch { display: grid; grid-template-columns: 104px 1fr; align-items: end; gap: 10px }
.launch :is(input, button) { height: 42px }
.launch button { font-size: 1.05rem }

/* The rules in full */

dialog.help {
  width: min(700px, 100vw - 24px);
  max-width: none;
  gap: 0;
  background: var(--panel);
  font-size: 0.92rem;
}

.help h2 { margin: 0; font: 400 1.6rem var(--font-heading); outline: none }
.help h3 { margin: 14px 0 0; font-size: 1rem }
.help p { margin: 4px 0 0 }
.help dl { display: block; columns: 220px; column-gap: 32px; margin: 6px 0 16px }
.help dl > * { break-inside: avoid }

/* Windows of other shapes

   The rules above are for a roomy window. Each block below goes over those before it, and a window
   gets the ones in its row. A square window counts as upright.

   Window                                           Compact  Low  Stacked  Upright
   Landscape, over 560px each way (roomy)           -        -    -        -
   Landscape, over 560px wide but up to 560px high  yes      yes  -        -
   Landscape, up to 560px wide                      yes      -    yes      -
   Upright, of any size                             yes      -    yes      yes      */

/* Compact. What's needed on every turn is drawn smaller, so that it fits in with the sea. */
@media (orientation: portrait), (height <= 560px) {
  .panel, .title .panel { gap: 8px; padding: 10px 12px }
  .panel > .notebook { flex: none; height: 260px }
  .lead { font-size: 1.15rem }
  .score { display: flex; justify-content: space-between; align-items: center }
  .score p:not(.turn) { display: flex; align-items: baseline; gap: 6px }
  .score .squid { flex-direction: row-reverse }
  .score b { font-size: 1.4rem }
  .score .turn { padding: 0 }
  .prompt, .verdict { min-height: 2.4em; line-height: 1.2 }
  .prompt { font-size: 0.85rem }
  .rack { gap: 3px }
  .mouthful { gap: 3px }
  .slots button { margin-block: -6px }
  .slots span { height: 32px; font-size: 1.4rem; line-height: 32px }
  .verdict { font-size: 0.78rem }

  /* Smaller tiles keep a full rack in view on the smallest screens. */
  @media (width <= 370px), (height <= 640px) { .tile { width: 30px; height: 30px } }
}

/* Low. A phone on its side has little height to spare. */
@media (orientation: landscape) and (width > 560px) and (height <= 560px) {
  .page { gap: 0; padding-block: 0 6px }
  .hunt .panel { gap: 2px; padding-block: 4px }
}

/* Stacked. The panel goes under the sea, which in a dive is turned on its side. */
@media (orientation: portrait), (width <= 560px) {
  .page { display: block; height: auto; min-height: 100dvh; padding: 2px 10px 12px }
  .bar { gap: 0 }
  .bar h1 { font-size: 1.15rem }
  .sea-number { margin-right: 8px }
  main { container-type: inline-size }

  .stage { flex-direction: column; gap: 8px; --sea-width: 100cqw }
  .panel { width: min(100%, 560px); height: auto }

  /* The letters in reach go beside the sea, where twenty fit without moving anything else. */
  .hunt {
    /* The sea gets the height that these leave: 46px for the bar, 25 for the scores, 33 for two
       lines of advice, 100 for the slots, two lines of verdict and the buttons, 12 for the gaps
       between them, and 14 to spare. */
    --controls-height: calc(230px + var(--third-lines, 0px));
    --sea-height: max(100svh - var(--controls-height), 280px);
    display: grid;
    grid-template-columns: min(100% - 84px, var(--sea-height) * 700 / 1080) minmax(0, 150px);
    grid-template-rows: auto 1fr;
    align-items: start;
    gap: 4px 6px;
  }

  /* The verdict may need a third line, and on the narrowest screens so may the advice. */
  @media (370px < width < 390px) { .hunt { --third-lines: 15px } }
  @media (width <= 370px) { .hunt { --third-lines: 34px } }

  #sea { aspect-ratio: 700 / 1080; width: 100% }
  .hunt .water { grid-area: 1 / 1 / 3 }
  .hunt .panel { display: contents }
  .score, .prompt, .mouthful, .notebook { grid-column: 1 / -1 }
  .notebook { margin-top: 8px; padding: 0 12px 10px; border-radius: 14px; background: var(--panel) }
  .lamp { grid-area: 1 / 2; flex-wrap: wrap; gap: 2px 4px; padding-block: 2px }
  .charges { order: 1; gap: 4px; width: 100% }
  .charges i { width: 9px; height: 9px }
  .charges-left { font-size: 0.78rem }
  .rack { grid-area: 2 / 2 }

  .debrief { overflow: visible }
  .known { min-height: 20px }
  .debrief > * { width: min(100%, 720px) }
  .debrief h2 { width: 100%; font-size: 1.6rem }
  .debrief > header button { flex: auto; padding-inline: 8px; font-size: 0.8rem }
  .minds { grid-template-columns: 1fr; gap: 4px }
  .transport { position: sticky; bottom: 0; padding-block: 8px; background: var(--abyss) }
  .caption { width: 100% }
  .turns { grid-template-columns: repeat(auto-fill, minmax(110px, 1fr)) }
}

/* Upright. The replay's seas stand upright too, side by side, and leave room for the controls. */
@media (orientation: portrait) {
  .debrief { gap: 8px }

  .minds {
    grid-template-columns: repeat(2, minmax(0, calc(max(100svh - 336px, 200px) * 700 / 1080)));
    justify-content: center;
    gap: 6px;
  }

  .mind header { display: grid; grid-template-columns: 1fr auto; gap: 0; margin: 0 8px 4px 0 }
  .mind h3 { grid-column: 1 / -1; font-size: 0.85rem }
  .mind .count { font-size: 0.78rem }
  .mind b { font-size: 1.1rem; line-height: 1.2 }
  .mind canvas { aspect-ratio: 700 / 1080 }

  /* These leave room to grow, so that a button doesn't move from under a finger. */
  .known { min-height: 86px }
  .caption { min-height: 2.6em; line-height: 1.3 }
}
