@import "stet/look";

@palette { color: #ff5fb8 }

:root {
  color-scheme: dark;
  --radius: 10px;
  --night: #0b0719;
  --panel: #130c26;
  --raised: #2a1d4a;
  --faint: #b9a9d9;
  --ink: #1a1020;
}

body { margin: 0; background: var(--night) }

main {
  display: grid;
  grid-template: minmax(0, 1fr) auto / minmax(0, 1fr);
  height: 100dvh;
  background: var(--night);
  color: #f6f0ff;
}

/* The picture */

.picture { position: relative; overflow: hidden }
canvas { position: absolute; inset: 0; width: 100%; height: 100%; touch-action: none }

.cursor-drop { cursor: copy }
.cursor-grab { cursor: grab }
.cursor-grabbing { cursor: grabbing }
.cursor-brush { cursor: crosshair }

/* The words float over the picture, and let the pointer through to it. */
.picture header, .picture-foot {
  position: absolute;
  text-shadow: 0 1px 6px var(--night), 0 0 2px var(--night);
  pointer-events: none;
  user-select: none;
}

.picture header {
  inset: 0 0 auto;
  display: flex;
  justify-content: space-between;
  gap: 0.5rem 2rem;
  padding: 1.1rem 1.5rem 2.5rem;
  background: linear-gradient(#0b0719e6, #0b071999 55%, transparent);
}

h1 { margin: 0; font-size: 1.75rem; font-weight: 850; font-style: italic; letter-spacing: -0.02em }
hgroup p { margin: 0.1rem 0 0; color: #ffd83d; font-size: 1rem }

.figures { display: flex; gap: 1rem; margin: 0; text-align: right; white-space: nowrap }
.figures div { min-width: 5rem }
.figures dd { margin: 0; font-size: 1.5rem; font-weight: 750; font-variant-numeric: tabular-nums }

.figures dt, .group-title {
  color: var(--faint);
  font-size: 0.7rem;
  font-weight: 600;
  letter-spacing: 0.09em;
  text-transform: uppercase;
}

.picture-foot {
  inset: auto 0 0;
  display: grid;
  justify-items: center;
  gap: 0.4rem;
  padding: 0 1rem 0.6rem;
  background: linear-gradient(transparent, #0b0719dd);
}

.hint { margin: 0; color: #e4d9fa; font-size: 0.875rem; text-align: center }
.wait {
  border: 1px solid var(--faint);
  background-color: var(--raised);
  text-shadow: none;
  pointer-events: auto;
}

/* The controls */

.controls {
  display: flex;
  flex-wrap: wrap;
  justify-content: center;
  gap: 0.5rem 1.5rem;
  padding: 0.6rem 1rem 0.85rem;
  border-top: 1px solid #ffffff1c;
  background: var(--panel);
}

.group { display: grid; gap: 0.25rem }
.group-row { display: flex; align-items: center; gap: 0.4rem }

.controls select { width: auto; border-color: transparent }
.controls :is(select, .segmented), .group-row > button:not(.toss, .ghost) { background-color: var(--raised) }
.controls :is(.ghost, .segmented button) { color: #e4d9fa }
.controls .group-row button[aria-pressed="true"],
.picture button.wait[aria-pressed="true"] { background-color: #ff5fb8; color: var(--ink) }

.toss { border: 0; background: var(--color); color: var(--ink); font-weight: 700 }
.toss:hover { filter: brightness(1.12) }
.toss-surfer { --color: #ffd83d }
.toss-mattress { --color: #35e0e8 }
.toss-sofa { --color: #ff8a5c }

/* The help */

.help { width: min(40rem, 100vw - 2rem); max-width: none; background: #1c1236 }
.help h2 { outline: none }
.help p { color: inherit }
.help .fresh { color: #5ee7ff }
.help .tiring { color: #ffd83d }
.help .tired { color: #ff6675 }
.help dl.shortcuts { display: block; columns: 16rem; column-gap: 2rem }

/* Phones */

@media (max-width: 700px), (max-height: 500px) {
  .picture header { padding: 0.7rem 1rem 2rem }
  h1 { font-size: 1.3rem }
  hgroup p { font-size: 0.9rem }
  .figures { gap: 0.5rem }
  .figures div { min-width: 4.5rem }
  .figures dd { font-size: 1.15rem }
  .hint { font-size: 0.78rem }

  .controls { gap: 0.4rem; padding: 0.5rem }
  .group { flex-grow: 1 }
  .group-title { display: none }
  .group-row { gap: 0.3rem }
  .group-row > :not(.icon) { flex-grow: 1 }
  .controls button:not(.icon) { padding-inline: 0.55rem }
}

@media (max-width: 700px) {
  .picture header { flex-direction: column }
  hgroup { padding-right: 1.75rem }
  .figures { text-align: left }

  /* The last group moves up the side of the picture, which saves a row. */
  .group:last-child { position: fixed; top: 0.5rem; right: 0.25rem }
  .group:last-child .group-row { flex-direction: column; gap: 0 }
}
