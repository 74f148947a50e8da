/* The controls for time, under the map. */

.timeline {
  grid-area: timeline;
  container-type: inline-size;
  display: flex;
  align-items: center;
  gap: 2%;
  height: 5.5rem;
  padding: 0 1rem 0 0.5rem;
}

.clock { display: flex; align-items: center }
.clock .play { width: 2.9rem; height: 2.9rem; margin-right: 0.5rem; border-radius: 50% }
.clock .play svg { fill: currentColor }
.year {
  min-width: 4.2ch;
  font-size: 2.5rem;
  font-variant-numeric: lining-nums tabular-nums;
  line-height: 1;
  text-align: center;
}

/* The chart and the ticks are inset by half a thumb, so that they line up with the slider's years. */
.centuries { --thumb: 22px; --axis: 44px; position: relative; flex: 1; height: 74px }
.centuries .chart, .ticks, .caption {
  position: absolute;
  left: calc(var(--thumb) / 2);
  width: calc(100% - var(--thumb));
}
.centuries .chart { top: 2px; height: calc(var(--axis) - 2px); fill: #d5b58a }

.caption {
  top: 0;
  display: flex;
  gap: 0.9rem;
  margin: 0;
  z-index: 1;
  color: var(--faint-ink);
  font-size: 0.8125rem;
  font-style: italic;
  pointer-events: none;
}
.caption span::before {
  content: "";
  display: inline-block;
  width: 8px;
  height: 8px;
  margin-right: 0.35em;
}
.stranded-sample::before { background: #d5b58a }
.cutoff-sample::before, .ticks i { border-radius: 50%; background: var(--water-ink) }

.ticks { top: var(--axis); border-top: 2px solid var(--ink) }
.ticks > * { position: absolute; translate: -50% }
.ticks i { top: -5px; width: 8px; height: 8px; outline: 1px solid var(--paper) }
.ticks span { top: 9px; color: var(--faint-ink); font-size: 0.8125rem }

.centuries input {
  position: absolute;
  top: 16px;
  width: 100%;
  height: 58px;
  margin: 0;
  padding: 0;
  appearance: none;
  background: none;
  cursor: ew-resize;
}
.centuries input::-webkit-slider-runnable-track {
  height: var(--thumb);
  background: none;
  box-shadow: none;
}
.centuries input::-moz-range-track, .centuries input::-moz-range-progress { background: none }
.centuries input::-webkit-slider-thumb {
  appearance: none;
  box-sizing: border-box;
  width: var(--thumb);
  height: var(--thumb);
  margin: 0;
  box-shadow: none;
  border: 6px solid var(--border-ink);
  border-radius: 50%;
  background: var(--bright-paper);
}
.centuries input::-moz-range-thumb {
  box-sizing: border-box;
  width: var(--thumb);
  height: var(--thumb);
  border: 6px solid var(--border-ink);
  border-radius: 50%;
  background: var(--bright-paper);
}

@container (max-width: 34rem) {
  .clock .play { width: 2.5rem; height: 2.5rem; margin: 0 }
  .clock .ghost { width: 1.6rem; min-width: 0; padding: 0 }
  .year { font-size: 1.5rem }
  .caption { flex-direction: column; gap: 0; font-size: 0.75rem; line-height: 1.15 }
  .ticks span:nth-of-type(even) { display: none }
}
