@import "stet/look";

@palette { color: #5b3fa8; gray: warm }

:root {
  --font-heading: "Iowan Old Style", Palatino, "Palatino Linotype", Georgia, serif;
  --radius: 10px;
  --paper: #fffaf0;
  --ink: #2c2657;
  --ana: #c73e66;
  --kata: #2f6cbd;
  --gold: #ffbf1f;
}

.park { position: relative; height: 100dvh; overflow: hidden }

#park {
  position: absolute;
  inset: 0;
  width: 100%;
  height: 100%;
  outline: none;
  cursor: pointer;
  touch-action: none;
  -webkit-tap-highlight-color: transparent;
}

.panel {
  position: absolute;
  padding: 1rem;
  border-radius: 16px;
  background: var(--paper);
  box-shadow: 0 1px 2px #2c265730, 0 8px 28px #2c265730;
}

.panel h2 { margin: 0; font-size: 1.2rem }
.panel p { margin: 0 }

/* The fourth turn */

.turner { right: 1rem; bottom: 1rem; width: 17.5rem; display: grid; gap: 0.6rem }
.turner header { display: flex; justify-content: space-between; align-items: baseline }
.turner input { width: 100%; margin: 0 }
.angle { font-size: 1.2rem; font-weight: 600; font-variant-numeric: tabular-nums }
.turns { display: grid; grid-template-columns: 1fr auto 1fr; gap: 0.4rem }
.turns button { white-space: nowrap; padding-inline: 0.7rem }
.turns .ana, .turns .kata { color: white; border: none }
.turns .ana { background: var(--ana) }
.turns .kata { background: var(--kata) }
.turns button:hover { filter: brightness(1.1) }
.turner footer { display: grid; gap: 0.6rem }

.position {
  display: flex;
  justify-content: space-between;
  margin: 0;
  padding: 0;
  list-style: none;
  font-size: 0.75rem;
  font-variant-numeric: tabular-nums;
  white-space: nowrap;
  color: var(--muted-foreground);
}

.position li { margin: 0 }

/* The title, the prizes and the tools */

.title { top: 1rem; left: 1rem; padding-block: 0.7rem }
.title h1 { margin: 0 0 0.4rem; font-size: 1.5rem; color: var(--ink) }
.title .build { margin-top: 0.5rem }
.tools { top: 1rem; right: 1rem; display: flex; gap: 0.15rem; padding: 0.35rem }

.prizes { display: flex; align-items: center; gap: 0.3rem }
.prizes p { padding-left: 0.3rem; font-size: 0.8rem; color: var(--muted-foreground) }

.prizes button {
  display: grid;
  place-items: center;
  width: 1.8rem;
  height: 1.8rem;
  min-height: 0;
  border: 1px dashed #b3a58c;
  border-radius: 50%;
  font-size: 0.75rem;
  color: #7d705a;
}

.prizes button:hover { border-style: solid }

.prizes .taken {
  border: none;
  color: #6b4300;
  background: radial-gradient(circle at 35% 30%, #ffeaa8, var(--gold) 55%, #d98f00);
  animation: arrive 0.8s ease-out;
}

@keyframes arrive {
  from { scale: 1.8; box-shadow: 0 0 0 0 var(--gold) }
  to { box-shadow: 0 0 0 1.2rem transparent }
}

.tools .badge { animation: pop 0.4s ease-out }

@keyframes pop {
  from { scale: 1.4 }
}

@media (prefers-reduced-motion: reduce) {
  .prizes .taken, .tools .badge { animation: none }
}

/* The plaque */

.plaque {
  left: 1rem;
  bottom: 1rem;
  display: grid;
  gap: 0.5rem;
  width: 22rem;
  max-height: calc(100% - 10.25rem);
  overflow-y: auto;
}

.plaque footer { display: flex; flex-wrap: wrap; align-items: center; gap: 0.5rem; margin-top: 0.25rem }

.toasts { --toasts-inset: 5rem 1rem auto auto }

/* Building */

.given-name { white-space: pre-wrap; overflow-wrap: anywhere }

.workshop {
  left: 1rem;
  bottom: 1rem;
  display: grid;
  grid-template-columns: minmax(0, 1fr);
  grid-auto-rows: max-content;
  align-content: start;
  gap: 0.6rem;
  width: 22rem;
  height: calc(100% - 11rem);
  padding-top: 0;
  overflow-y: auto;
  font-size: 0.85rem;
  outline: none;
}

.workshop header {
  position: sticky;
  top: 0;
  z-index: 1;
  display: flex;
  align-items: center;
  gap: 0.4rem;
  padding-block: 0.6rem;
  border-bottom: 1px solid #e6dbc4;
  background: var(--paper);
}

.workshop h2 { flex: 1 }
.workshop [role=tabpanel] { margin: 0; padding: 0 }
.workshop form { display: grid; gap: 0.5rem; margin: 0 }
.workshop :is(input, select) { width: 100%; min-width: 0 }
.workshop .name { display: flex; align-items: center; gap: 0.6rem }
.actions, .copies, .wall-buttons { display: flex; flex-wrap: wrap; align-items: center; gap: 0.3rem }
.wall-buttons button { flex: 1; padding-inline: 0.5rem; white-space: nowrap }
.spans { display: grid; grid-template-columns: auto 1fr auto 1fr auto; align-items: center; gap: 0.3rem 0.5rem }

/* The sketchbook */

dialog { background: var(--paper) }
dialog header { display: flex; justify-content: space-between; align-items: center; gap: 1rem }
dialog header :is(h2, h3) { margin: 0; font-size: 1.4rem }
h1, h2, h3 { font-family: var(--font-heading); color: var(--ink) }

dialog.sketchbook {
  display: grid;
  grid-template: auto minmax(0, 1fr) / 13rem minmax(0, 1fr);
  gap: 0.75rem 1.25rem;
  width: min(66rem, 100vw - 1.5rem);
  max-width: none;
  height: min(44rem, 100dvh - 1.5rem);
}

.sketchbook > * { margin: 0 }
.sketchbook > header { grid-column: 1 / -1 }
.sketchbook [role=tablist] { gap: 2px; overflow: auto; border: none; box-shadow: none }

.sketchbook [role=tab] {
  flex: none;
  justify-content: space-between;
  padding-inline: 0.7rem;
  border: none;
  border-radius: var(--radius);
  box-shadow: none;
}

.sketchbook [role=tab][aria-selected=true] { background: #f0e5cd }
.sketchbook [role=tabpanel] p { margin-top: 0.5rem }

.sketchbook [role=tabpanel] {
  padding: 1.25rem;
  overflow: auto;
  border: 1px solid #e6dbc4;
  border-radius: var(--radius);
  background: radial-gradient(#e6dbc4 1px, transparent 1px) 0 0 / 18px 18px, #fffdf8;
}

.studies {
  display: grid;
  grid-template-columns: repeat(auto-fill, minmax(min(9.5rem, 45%), 1fr));
  gap: 0.5rem;
  margin: 1rem 0;
  padding: 0;
  list-style: none;
}

.studies li { margin: 0 }

.studies button {
  display: grid;
  grid-template-columns: 1fr;
  gap: 0;
  width: 100%;
  padding: 0.4rem;
  border-radius: var(--radius);
  font-family: var(--font-heading);
  font-style: italic;
  text-align: center;
}

.studies button:hover { background: #f3e9d480 }
.drawing { width: 100%; height: auto; overflow: visible; stroke: var(--ink); stroke-width: 0.6; stroke-linejoin: round }

/* In any layout, its list of pages goes above the page if the window is narrow: under 640 pixels at
   any font, or under 34 ems, which is the wider of the two once the font is 19 pixels. */

@media (width < 640px), (width < 34em) {
  dialog.sketchbook { grid-template: auto auto minmax(0, 1fr) / minmax(0, 1fr); padding: 1rem }
  .sketchbook [role=tablist] { flex-direction: row }
  .sketchbook [role=tabpanel] { padding: 0.75rem }
}

/* Help */

.hints {
  position: absolute;
  inset: auto 19rem 1rem 23.5rem;
  display: flex;
  flex-wrap: wrap;
  justify-content: center;
  gap: 0.25rem 1rem;
  width: fit-content;
  margin: 0 auto;
  padding: 0.4rem 0.9rem;
  border-radius: 16px;
  background: #fffaf0d0;
  font-size: 0.8rem;
  pointer-events: none;
}

.hints kbd { margin-right: 2px; background: white; color: var(--ink) }
.for-touch { display: none }

@media (pointer: coarse) {
  .for-keys { display: none }
  .for-touch { display: inline }
}

dialog.help { width: min(42rem, 100vw - 1.5rem); max-width: none }
.help .columns { --column-width: 15rem; align-items: start }
strong.ana { color: var(--ana) }
strong.kata { color: var(--kata) }

/* The four layouts

   A window gets the last one that it fits, and each changes only what differs from those before.

   Layout       The panels are                 In a window that's
   1. Floating  over the picture's corners     any size. These are all the rules above.
   2. Stacked   above and below the picture    under 56.25em wide, or under 35em high
   3. Sideways  to the right of the picture    under 35em high and at least 40em wide, or
                                               under 560px high and wider than it's high
   4. Column    one to a row, and it scrolls   under 22.5em wide, but at least 360px

   A bound in ems asks whether the panels fit, since they grow with the browser's font. At the usual
   16 pixels, 56.25em by 35em is 900 by 560, 40em is 640, and 22.5em is 360.

   A bound in pixels asks how large the window really is. Under 560px high it's a phone on its side,
   and 360px by 570px is the smallest window in which large fonts have to work. What's done for a
   large font stops at those bounds, since a smaller window has no room for it. */

/* The Sideways toolbar may grow with the count of sketches, except on a phone on its side. */
@media (height >= 560px) { .park { --tools-width: minmax(11rem, min-content) } }

/* With a large font, the Stacked or Column workshop still holds the whole plan below its heading. */
@media (height >= 570px) { .park { --least-workshop-height: 19.5rem } }

/* 2. Stacked. Its rows have fixed heights, so that the picture doesn't jump when the plaque's words
   change. */

@media (width < 56.25em), (height < 35em) {
  .park {
    display: grid;
    grid-template:
      "title tools" auto
      "stage stage" minmax(14rem, 1fr)
      "turner turner" auto
      "plaque plaque" 9.75rem / minmax(0, 1fr) auto;
    overflow-y: auto;
    background: var(--paper);
  }

  .panel { position: static; width: auto; padding: 0.5rem 0.75rem; border-radius: 0; box-shadow: none }
  .panel h2, .angle { font-size: 1.05rem }
  #park { grid-area: stage }
  .hints { grid-area: stage; inset: auto 0.5rem 0.5rem; font-size: 0.7rem; padding-block: 0.2rem }

  .title { grid-area: title; display: grid; grid-template-columns: minmax(0, 10.4rem) auto; justify-content: start; padding-right: 0 }
  .prizes { gap: 0.15rem; padding-right: 0.15rem }
  .prizes button { flex: 0 1 1.8rem; min-width: 0; height: auto; aspect-ratio: 1 }
  .title .build { width: 1.8rem; height: 1.8rem; min-height: 0; margin: 0; padding: 0 }
  .title h1 { grid-column: 1 / -1; min-width: 0; margin-bottom: 0.2rem; font-size: 1.1rem; white-space: nowrap }
  .tools { grid-area: tools; align-items: center; gap: 0; padding-inline: 0 0.25rem }
  .tools button { width: auto; min-width: 0; padding-inline: 0.5rem }
  .word, .prizes p, .legend { position: absolute; width: 1px; height: 1px; overflow: hidden; opacity: 0; pointer-events: none }

  .turner { grid-area: turner; grid-template-columns: 7.5rem minmax(0, 1fr); gap: 0.2rem 0.6rem; padding-block: 0.16rem }
  .turner .dial { grid-area: 1 / 1 / 4; align-self: center; --label-size: 150px }
  .turns button { padding-inline: 0.45rem; font-size: 0.85rem; gap: 0.2rem }
  .turner footer { grid-column: 1 / -1; grid-template-columns: 1fr auto; align-items: center; gap: 0.4rem }
  .turner footer button { height: 1.75rem; min-height: 0; padding: 0 0.45rem; font-size: 0.8rem; gap: 0.2rem }
  .position { flex-wrap: wrap; column-gap: 0.3rem; line-height: 1.15 }

  .plaque {
    grid-area: plaque;
    align-content: start;
    gap: 0.2rem;
    max-height: none;
    border-top: 1px solid #e6dbc4;
    font-size: 0.85rem;
  }

  /* The workshop needs the turner's room as well as the plaque's. */
  .workshop {
    grid-area: turner / turner / plaque / plaque;
    height: clamp(56dvh, 100dvh - 18.5rem, 63dvh);
    min-height: var(--least-workshop-height, auto);
    padding-top: 0;
  }

  .workshop header { padding-block: 0.2rem }
  .park:has(.workshop) .turner { display: none }

  /* There's room for one row above the plan. On an empty plot, that's the copies to start from. */
  .unbuilt header { order: -2 }
  .unbuilt .copies { order: -1; flex-wrap: nowrap; overflow-x: auto; white-space: nowrap }
  .unbuilt .copies > * { flex: none }
  .unbuilt .actions { order: 1 }
}

/* 3. Sideways */

@media (height < 35em) and (width >= 40em), (height < 560px) and (orientation: landscape) {
  .park {
    grid-template:
      "stage title tools" auto
      "stage turner turner" auto
      "stage plaque plaque" minmax(0, 1fr) / minmax(0, 1fr) 12rem var(--tools-width, 11rem);
  }

  .workshop { height: 0; min-height: 100% }
}

/* 4. Column. A large font on a phone leaves no room for things side by side. */

@media (width < 22.5em) and (width >= 360px) {
  .park {
    grid-template:
      "title" auto
      "tools" auto
      "stage" minmax(224px, 1fr)
      "hints" auto
      "turner" auto
      "plaque" 12rem / minmax(0, 1fr);
  }

  .title { padding-bottom: 0 }
  .tools { padding: 0 0.25rem }
  .hints { position: static; grid-area: hints; column-gap: 0.5rem; padding-inline: 0.5rem }

  .turner { grid-template-columns: 5.5rem minmax(0, 1fr) }
  .turner :is(header, .turns) { grid-column: 1 / -1 }
  .turner .dial { grid-area: 2 / 1 }
  .turner input { align-self: center }
  .turner footer { grid-template-columns: minmax(0, 1fr) }

  .workshop [role=tablist], .sketchbook header { flex-wrap: wrap; row-gap: 0 }
  .sketchbook [role=tablist] { scrollbar-width: thin }
}
