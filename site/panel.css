/* The column of text beside the map. */

.panel {
  grid-area: panel;
  display: grid;
  grid-template: minmax(0, 1fr) / minmax(0, 1fr);
  line-height: 1.4;
}
.panel > * { padding: 1rem 1.5rem 1.5rem; overflow-y: auto; scrollbar-width: thin }
.panel p { margin: 0 }

.eyebrow {
  color: var(--faint-ink);
  font-size: 0.75rem;
  font-weight: 400;
  letter-spacing: 0.14em;
  text-transform: uppercase;
}

.story > header {
  display: flex;
  justify-content: space-between;
  align-items: start;
  margin-bottom: 0.4rem;
}
.story h2 { margin: 0; outline: none; font-size: 1.7rem; font-weight: 400; line-height: 1.15 }
.panel .position { margin-bottom: 0.3rem; color: var(--faint-ink); font-size: 0.9375rem }

/* The year's line and the note on the scrap keep their heights, so that the chapters stay still. */
.now { min-height: 2lh; color: var(--country-ink); font-weight: 700; font-size: 0.9375rem }
.scrap-note {
  height: 5.6rem;
  margin-top: 0.7rem;
  padding: 0.3rem 0.6rem;
  overflow-y: auto;
  border: 1px solid var(--rule);
  outline: none;
  scrollbar-width: thin;
}

.summary { font-style: italic }

.ribbon { margin: 0.8rem 0 0 }
.ribbon svg { display: block; width: 100%; overflow: visible }
.ribbon .band {
  fill: color-mix(in srgb, var(--wash) 70%, var(--paper));
  shape-rendering: crispEdges;
}
.ribbon .needle { fill: var(--ink); stroke: var(--ink); stroke-width: 0.8 }
.ribbon figcaption { display: flex; justify-content: space-between; margin: 0; font-size: 0.875rem }
.ribbon figcaption span { color: var(--country-ink) }

.periods { display: grid; gap: 0.3rem; margin: 1rem 0 0; padding: 0; list-style: none }
.periods > li { margin: 0; border-left: 5px solid var(--wash, var(--water)) }
.periods > li.stranded { border-left-style: double }
button.period {
  display: grid;
  justify-content: stretch;
  gap: 0.1rem;
  width: 100%;
  padding: 0.5rem 0.7rem 0.6rem;
  border-radius: 0;
  line-height: 1.35;
  text-align: start;
}
button.period:hover { background: #fffaf080 }
button.period[aria-current] { background: var(--bright-paper); box-shadow: 0 1px 4px #3a2f2640 }
.period strong { color: var(--country-ink, var(--water-ink)) }
.years {
  color: var(--faint-ink);
  font-size: 0.875rem;
  font-variant-numeric: lining-nums tabular-nums;
  letter-spacing: 0.04em;
}

.panel h3 { margin: 1.2rem 0 0.35rem }

.names {
  display: flex;
  flex-wrap: wrap;
  gap: 0.3rem 0.85rem;
  margin: 0;
  padding: 0;
  list-style: none;
}
.names li { margin: 0 }
.names button {
  color: var(--country-ink, var(--ink));
  font-weight: inherit;
  text-decoration: underline dotted;
  text-underline-offset: 0.2em;
}
.lakes .names button { color: var(--water-ink); font-style: italic }

.front-page { outline: none }
.lead { font-size: 1.0625rem }
.lead b { color: var(--country-ink) }
.hint { color: var(--faint-ink); font-style: italic }
.panel .lead + .hint { margin-top: 0.5rem }
.actions { display: flex; gap: 0.5rem; margin: 0.9rem 0 0.7rem }
.actions button { flex: 1 }
.count { float: right; color: var(--ink); font-size: 1rem; line-height: 1; letter-spacing: 0 }
.scraps h3 { display: flex; justify-content: space-between; align-items: baseline; gap: 0.8rem }
.scraps .count { flex: none; text-transform: none }
.scraps .names { flex-direction: column }
.scraps .names button { text-align: start; white-space: normal }

/* It has room for two lines, so that the lists don't jump when it needs them. */
.panel .tally { min-height: 2lh; margin-top: 0.9rem; font-weight: 700 }
.panel [role=tabpanel] { margin: 0; padding: 0 }
.chronicle > .to-come { border-left-color: var(--rule) }

.key {
  display: grid;
  gap: 0.55rem;
  margin: 1rem 0 0;
  padding: 0;
  list-style: none;
  line-height: 1.2;
}
.key li { display: flex; align-items: center; gap: 0.8rem; margin: 0 }
.key svg { flex: none; width: 4.25rem; border: 1px solid var(--rule) }
.key .old-courses { stroke-opacity: 0.5 }

dialog.gazetteer { width: min(48rem, 100vw - 1.5rem); max-width: none; text-align: start }
.gazetteer > header {
  display: flex;
  flex-wrap: nowrap;
  align-items: center;
  gap: 0.75rem;
  margin-bottom: 0.5rem;
}
.gazetteer h2 { flex: 1; margin: 0; font-size: 1.7rem; font-weight: 400 }
.gazetteer .entries { height: 62dvh; overflow: auto }
