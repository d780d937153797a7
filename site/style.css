@import "stet/look";

@palette { color: #e8b868; gray: cool }

:root {
  --font-heading: "Iowan Old Style", "Palatino Linotype", Palatino, Georgia, serif;
  --gold: #f0c274;
  --ice: #8fd3f0;
  --coral: #f29a8c;
  --hairline: #ffffff1c;
}

html, body, .room { background: #0b0e16; }

h1, h2 { font-family: var(--font-heading); font-weight: 400; letter-spacing: 0; }
h1 { font-size: 2rem; color: #f5ead3; }
h2 { font-size: 1.375rem; }

/* The window is as large as fits on the screen, with the rest beside it. */
.room {
  display: grid;
  grid-template-columns: minmax(0, max(26rem, (100dvh - 3rem) * 13 / 12)) 25rem;
  grid-template-rows: auto 1fr;
  justify-content: center;
  gap: 1rem 2rem;
  padding: 1.5rem;
}

.room > header p { margin: 0; }
.beside { display: grid; align-content: start; gap: 1rem; }

.unsaved { display: flex; align-items: center; gap: 0.75rem; scroll-margin: 0.75rem; }
.unsaved button { flex: none; }

.stage {
  grid-area: 1 / 1 / 3 / 2;
  align-self: start;
  display: grid;
  overflow: hidden;
  border-radius: 6px;
  box-shadow: 0 1rem 4rem #000;
}

.stage > * { grid-area: 1 / 1; position: relative; width: 100%; }
.stage .dusk { opacity: 0; transition: opacity 4s; }
.stage.at-dusk .dusk { opacity: 1; transition: none; }
.stage .portrait { animation: sunrise 2.5s; }

@keyframes sunrise { from { opacity: 0; } }

.panel {
  --gap: 0.75rem;
  padding: 1rem;
  border: 1px solid var(--hairline);
  border-radius: 12px;
  background: #131826;
  outline: none;
}

.lead { min-height: 2lh; color: #c3c9d8; }

.lead strong { color: var(--gold); font-weight: 600; white-space: nowrap; }

#window { cursor: crosshair; outline-offset: -3px; -webkit-tap-highlight-color: transparent; }

.at-dusk #window { touch-action: none; }

.stage .keys {
  display: none;
  align-self: end;
  margin: 0 0 0.4rem;
  font-size: 0.8125rem;
  text-align: center;
  pointer-events: none;
}

#window:focus-visible + .keys { display: block; }

.jar { display: grid; grid-template-columns: repeat(4, 1fr); gap: 0.5rem; }
.jar canvas { width: 2.75rem; }

.jar button {
  display: grid;
  justify-items: center;
  gap: 0;
  padding: 0.25rem;
  border: 1px solid var(--hairline);
  border-radius: 8px;
}

.jar button[aria-pressed="true"] { border-color: var(--gold); background: #f0c27418; }

/* Each kind of event has one color, wherever it's shown. */
.caught { --mark: var(--gold); }
.escaped { --mark: var(--ice); }
.tore { --mark: var(--coral); }
.mends { min-height: 1lh; color: var(--coral); }

.notes { margin: 0; padding: 0 0 0 1.1rem; list-style: disc; }
.notes:empty { position: absolute; }
.advice { color: var(--gold); }
.notes li { margin: 0; }
.notes li::marker { color: var(--mark, #778); }

.silk {
  display: flex;
  white-space: nowrap;
  align-items: center;
  gap: 0.75rem;
  color: var(--muted-foreground);
  font-variant-numeric: tabular-nums;
}

.lessons { display: grid; grid-template-columns: 9rem 1fr; align-items: center; gap: 0.5rem 1rem; }
.lessons > * { margin: 0; }
.lessons :is(h2, p, small) { grid-column: 1 / -1; }
.lessons p { color: #c3c9d8; font-size: 0.8125rem; }
.lessons dl { display: grid; grid-template-columns: 1fr; gap: 0.4rem; }
.lessons dl div { display: block; }
.lessons dd span { white-space: nowrap; }
.lessons dt { color: var(--mark); }
.lessons dd { margin: 0; color: #c3c9d8; font-size: 0.8125rem; }

.lessons :is(polygon, line) {
  fill: var(--mark, none);
  fill-opacity: 0.35;
  stroke: var(--mark, #59627a);
  vector-effect: non-scaling-stroke;
}

#collection { grid-column: 1 / -1; padding-block: 1.5rem; outline: none; }

.gallery {
  display: grid;
  grid-template-columns: repeat(auto-fill, minmax(min(14rem, 42vw), 1fr));
  gap: 1.5rem 1rem;
  padding: 0;
  list-style: none;
}

.gallery li { margin: 0; }
.gallery button { display: block; width: 100%; margin-bottom: 0.4rem; padding: 0; }
.gallery button:hover { filter: brightness(1.2); }
.portrait { display: block; width: 100%; height: auto; border-radius: 4px; }
.portrait.damaged { background: #ffffff0c; fill: var(--muted-foreground); font-size: 15px; text-anchor: middle; }

.viewer { width: min(100vw - 1rem, max(22rem, (100dvh - 16rem) * 13 / 12)); max-width: none; padding: 1rem; background: #131826; }
.viewer[open] { display: grid; gap: 0.5rem; }
.viewer > * { margin: 0; }
.viewer h2 { margin-inline-end: auto; }
.viewer input { width: 100%; }
.removal { flex-wrap: nowrap; }

/* It always takes up its room, so that the slider stays under the pointer. */
.removal small { flex: 1; visibility: hidden; }
.removal small.applies { visibility: visible; }

@media (max-width: 56rem) {
  .room { grid-template-columns: minmax(0, 40rem); grid-template-rows: none; padding: 0.75rem; }
  h1 { font-size: 1.5rem; }

  /* The window takes every touch at dusk, so it has to leave some of the screen to scroll by. */
  .stage { grid-area: auto; justify-self: center; width: min(100%, (100svh - 3rem) * 13 / 12); }
}
