/* The map's inks and colors, which its key and the overview share. */

:root {
  --water: #6fa8c4;
  --deep-water: #93c3d8;
  --water-ink: #2f5f75;
  --border-ink: #8c1f2f;
}

.aldermark { --wash: #dd6b78; --country-ink: #962f40 }
.serrava { --wash: #c2b02c; --country-ink: #5f5a0c }

.scenery, .map { display: block; width: 100%; stroke-linejoin: round; user-select: none }
.scenery { position: absolute; background: var(--paper) }

/* This gives the map a layer of its own. Naming transform would too, but would blur it when zoomed. */
.map { position: relative; will-change: opacity }

.fields { fill: #efe0b6; stroke: #c2ab80; stroke-width: 0.7 }
.woods { fill: #b9cca0; stroke: #6f805c; stroke-width: 0.7 }
.hills { fill: var(--paper); stroke: #85735a; stroke-width: 1.1 }
.strokes { fill: none; stroke-width: 0.6 }

/* As in a hand-colored atlas, each country has a pale wash, and a stronger band along its border. */
.wash {
  fill: var(--wash);
  fill-opacity: 0.2;
  stroke: var(--wash);
  stroke-opacity: 0.32;
  stroke-width: 42;
}
.land { fill: color-mix(in srgb, var(--wash) 40%, var(--paper)) }
.hatch { stroke: var(--ink); stroke-opacity: 0.34; stroke-width: 1 }

.river { fill: none }
.river.banks { stroke: var(--water-ink) }
.river.shallows { stroke: var(--water) }
.river.deeps { stroke: var(--deep-water) }

.old-courses { fill: none; stroke: #6b5a3c; stroke-opacity: 0.2; stroke-width: 0.7 }
.bed { fill: none; stroke: #8fae8b; stroke-opacity: 0.5; stroke-linecap: round }
.pool { fill: #b0d6d2; stroke: var(--water-ink); stroke-width: 0.7 }

.lake:hover > .bed, .lake[aria-pressed=true] > .bed {
  stroke: var(--bright-paper);
  stroke-opacity: 0.9;
  stroke-width: 32;
}

.road { fill: none; stroke: #fbf5e4; stroke-width: 2.6 }
.road.verges { stroke: #7b6850; stroke-width: 3.8 }
.deck { fill: #fffaf0 }
.parapets { fill: none; stroke: var(--ink); stroke-width: 1.6 }
.ferry { fill: #fffaf0; stroke: var(--ink); stroke-width: 0.9 }

.map text {
  font-family: var(--serif);
  text-anchor: middle;
  dominant-baseline: central;
  text-rendering: geometricPrecision;
  paint-order: stroke;
  stroke: var(--paper);
  stroke-opacity: 0.75;
  stroke-width: 2.6;
}
.lake-name { fill: var(--water-ink); font-size: 14.5px; font-style: italic; letter-spacing: 0.6px }

.scrap-outline, .scrap-glow { fill: none }
.scrap-glow { stroke: var(--bright-paper); stroke-width: 9 }
.scrap-outline { stroke: var(--ink); stroke-width: 4.5 }

.border { fill: none; stroke: var(--border-ink); stroke-width: 1.5 }
.border.floating { stroke-dasharray: 7 3 1.5 3 }
.stones { fill: var(--paper); stroke: var(--border-ink); stroke-width: 1.1 }
.map .note { fill: var(--ink); font-size: 12px; font-style: italic }

.map [role=button] { outline: none; cursor: pointer }

.name-target { fill: none; stroke: transparent; stroke-linecap: round }
.target { fill: transparent }
[role=button]:hover > .target { fill: #fffaf080 }
.map [aria-pressed=true] > .target {
  fill: #fffaf040;
  stroke: var(--ink);
  stroke-width: 2.5;
  stroke-dasharray: 1 5;
  stroke-linecap: round;
}

.pin path { fill: var(--ink); stroke: var(--bright-paper); stroke-width: 1.4 }
.pin circle { fill: var(--bright-paper) }

.houses { fill: var(--country-ink); stroke: var(--paper); stroke-width: 1.6; paint-order: stroke }
.halo { fill: none }
.stranded > .halo { fill: #fffaf0; stroke: var(--country-ink); stroke-width: 1.4 }
.awash > .houses { fill-opacity: 0.35 }
.ripples { fill: #d9edf4; fill-opacity: 0.4; stroke: var(--water-ink); stroke-width: 0.8 }
.ripples > :first-child { stroke-dasharray: 9 3 }
.place text { fill: var(--ink); font-size: 14px }
.place.village text { font-size: 18px; font-weight: 700; letter-spacing: 0.6px }
.country-name {
  fill: var(--country-ink);
  font-size: 27px;
  letter-spacing: 11px;
  text-transform: uppercase;
}
