@import "stet/look";

@palette { color: #ff5fb8 }

:root { color-scheme: dark; --radius: 10px; --night: #0b0719; --faint: #b9a9d9 }

body { margin: 0; background: var(--night) }

main {
  display: grid;
  grid-template: minmax(0, 1fr) auto / minmax(0, 1fr);
  height: 100dvh;
  background: var(--night);
  color: #f6f0ff;
}

.picture { position: relative; overflow: hidden }
canvas { position: absolute; inset: 0; width: 100%; height: 100% }

/* The heading and the figures float over the picture, and let the pointer through to it. */
.picture header {
  position: absolute;
  inset: 0 0 auto;
  display: flex;
  flex-wrap: wrap;
  justify-content: space-between;
  gap: 0.5rem 2rem;
  padding: 1.1rem 1.5rem 2.5rem;
  text-shadow: 0 1px 6px var(--night), 0 0 2px var(--night);
  background: linear-gradient(#0b0719cc, transparent);
  pointer-events: none;
  user-select: none;
}

h1 { margin: 0; font-size: 1.75rem; font-weight: 850; font-style: italic; letter-spacing: -0.02em }
hgroup p { margin: 0.1rem 0 0; color: #ffd83d; font-size: 1rem }

.figures { display: flex; gap: 1.25rem; margin: 0; text-align: right }
.figures div { min-width: 4.75rem }
.figures dd { margin: 0; font-size: 1.5rem; font-weight: 750; font-variant-numeric: tabular-nums }

.figures dt, .group-title {
  color: var(--faint);
  font-size: 0.7rem;
  font-weight: 600;
  letter-spacing: 0.09em;
  text-transform: uppercase;
}

.controls {
  display: flex;
  flex-wrap: wrap;
  justify-content: center;
  gap: 0.5rem 1.5rem;
  padding: 0.6rem 1rem 0.85rem;
  border-top: 1px solid #ffffff1c;
  background: #130c26;
}

.group { display: grid; gap: 0.25rem }
.group-row { display: flex; align-items: center; gap: 0.4rem }
.controls select { width: auto }

.toss { border: 0; background: var(--color); color: #1a1020; font-weight: 700 }
.toss:hover { filter: brightness(1.12) }
.toss-surfer { --color: #ffd83d }
.toss-mattress { --color: #35e0e8 }
.toss-sofa { --color: #ff8a5c }

canvas { touch-action: none }
.cursor-drop { cursor: copy }
.cursor-grab { cursor: grab }
.cursor-grabbing { cursor: grabbing }
.cursor-brush { cursor: crosshair }

.hint {
  position: absolute;
  inset: auto 0 0;
  margin: 0;
  padding: 1.75rem 1rem 0.6rem;
  background: linear-gradient(transparent, #0b0719dd);
  color: #e4d9fa;
  font-size: 0.875rem;
  text-align: center;
  pointer-events: none;
  user-select: none;
}

.controls button[aria-pressed="true"] { border-color: transparent; background: #ff5fb8; color: #1a1020 }
