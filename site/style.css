@import "stet/look";

@palette { color: #e5383b; gray: cool }

:root {
  --abyss: #03060e;
  --panel: #0a1120;
  --line: #1c2942;
  --text: #dfe8f5;
  --faint: #93a4bd;
  --red: #ff6a5e;
  --blue: #62b6ff;
  --gold: #ffc85a;
  --background: var(--abyss);
  --font-heading: Georgia, "Liberation Serif", serif;
  --radius: 10px;
  color-scheme: dark;
}

body { background: var(--abyss); color: var(--text) }

.page {
  display: grid;
  grid-template-rows: auto minmax(0, 1fr);
  gap: 12px;
  height: 100dvh;
  max-width: 1800px;
  margin-inline: auto;
  padding: 10px 16px 16px;
  background: var(--abyss);
}

.bar { display: flex; align-items: center; gap: 16px; min-height: 44px }
.bar h1 { margin: 0; font-size: 1.35rem; font-weight: 400; letter-spacing: 0.02em }
.bar h1 em { color: var(--red); text-shadow: 0 0 18px #ff3e38aa }

/* The sea, with a panel beside it */

main { container-type: size }

.stage { display: flex; justify-content: center; align-items: center; gap: 16px; --sea-width: min(100cqw - 336px, 100cqh * 1080 / 700) }

canvas { display: block; aspect-ratio: 1080 / 700; border-radius: 14px; box-shadow: 0 0 0 1px var(--line) }

.water { position: relative }
.water canvas { width: var(--sea-width); height: auto }

#sea { cursor: crosshair; touch-action: none; user-select: none }

.panel {
  display: flex;
  flex-direction: column;
  gap: 12px;
  width: 320px;
  height: max(var(--sea-width) * 700 / 1080, min(100cqh, 620px));
  padding: 16px;
  overflow-y: auto;
  border: 1px solid var(--line);
  border-radius: 14px;
  background: var(--panel);
}

.panel h2, .label {
  margin: 0;
  color: var(--faint);
  font: 600 0.72rem var(--font-sans);
  letter-spacing: 0.1em;
  text-transform: uppercase;
}

.lamp { display: flex; align-items: center; gap: 12px }
.charges { display: flex; gap: 7px }
.charges i { width: 13px; height: 13px; border-radius: 50%; background: var(--line); transition: 0.3s }
.charges .lit { background: var(--red); box-shadow: 0 0 10px #ff3e38 }
.charges-left { margin-left: auto; color: var(--faint); font-size: 0.85rem }
