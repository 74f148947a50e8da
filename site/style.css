@import "stet/look";
@import "./map.css";
@import "./panel.css";
@import "./timeline.css";

@palette { color: #8c2f39; gray: warm }

:root {
  --paper: #f6eedb;
  --bright-paper: #fffaf0;
  --ink: #3a2f26;
  --faint-ink: #6e5f4f;
  --rule: #cdbd9e;
  --serif: "Iowan Old Style", "Palatino Linotype", Palatino, Georgia, "Liberation Serif", serif;
  --font-sans: var(--serif);
  --font-heading: var(--serif);
  --font-size: 1rem;
  --radius: 4px;
}

/* An atlas is on paper even in dark mode, so the look's colors are those of old paper and ink. */
.atlas.light {
  --background: var(--paper);
  --popover: var(--bright-paper);
  --card: var(--bright-paper);
  --muted: var(--paper);
  --secondary: #ebdfc3;
  --accent: #f2e9d3;
  --foreground: var(--ink);
  --muted-foreground: var(--faint-ink);
  --primary-text: var(--border-ink);
  --border: #ddd0b5;
}

.atlas {
  display: grid;
  grid-template:
    "masthead plate" auto
    "panel plate" minmax(0, 1fr)
    "panel timeline" auto
    / clamp(19rem, 27vw, 25rem) minmax(0, 1fr);
  height: 100dvh;
  background: var(--paper);
  color: var(--ink);
}

.masthead {
  margin: 0 1.5rem;
  padding: 1.1rem 0 0.6rem;
  border-bottom: 3px double var(--rule);
  text-align: center;
}
.masthead h1 {
  margin: 0;
  font-size: clamp(1.4rem, 2.1vw, 1.9rem);
  font-weight: 400;
  line-height: 1.15;
}
.links {
  display: flex;
  justify-content: center;
  align-items: center;
  gap: 1.25rem;
  min-height: 1.5rem;
  margin-top: 0.3rem;
}
.links > :is(a, button) {
  color: var(--border-ink);
  font-size: 0.8125rem;
  font-weight: 400;
  letter-spacing: 0.1em;
  text-decoration: underline;
  text-transform: uppercase;
  text-underline-offset: 0.25em;
}
.masthead > p { margin: 0.2rem 0 0; color: var(--faint-ink); font-style: italic }

.plate {
  grid-area: plate;
  position: relative;
  margin: 1rem 1rem 4px 4px;
  border: 1px solid var(--ink);
  outline: 2px solid var(--ink);
  outline-offset: 2px;
  background: #e6dcc4;
}

/* The picture has the sheet's shape and not the frame's, so that panning stops at the sheet's edges. */
.plate .zoomable { height: 100% }
.plate .zoomable > .zoomable-frame {
  display: flex;
  flex-direction: column;
  justify-content: center;
  height: 100%;
  border-radius: 0;
  background: none;
}
.plate .zoomable-picture { flex: none }
.plate .zoomable button { border: 1px solid var(--faint-ink); background: var(--paper) }

.surveying { display: grid; place-content: center; height: 100%; margin: 0; font-style: italic }

.overview {
  position: absolute;
  bottom: 0.5rem;
  left: 0.5rem;
  width: min(14rem, 38%, 36vh);
  border: 1px solid var(--ink);
  box-shadow: 0 0 0 3px var(--paper);
}
.overview:has(:focus-visible) { outline: 2px solid var(--border-ink); outline-offset: 3px }
.overview svg { display: block; width: 100% }
.overview .window {
  fill: #fff4;
  stroke: var(--ink);
  stroke-width: 2;
  vector-effect: non-scaling-stroke;
}
.overview input {
  position: absolute;
  inset: 0;
  width: 100%;
  height: 100%;
  margin: 0;
  opacity: 0;
  cursor: ew-resize;
}

.scale-bar {
  position: absolute;
  top: 0.7rem;
  right: 0.8rem;
  display: flex;
  justify-content: flex-end;
  margin: 0;
  font-size: 0.8125rem;
  text-align: center;
  line-height: 1.15;
  pointer-events: none;
}
.scale-bar::before {
  content: "";
  position: absolute;
  inset-inline: 0;
  height: 6px;
  border: 1px solid var(--ink);
  background: repeating-linear-gradient(90deg, var(--ink) 0 20%, var(--paper) 20% 40%);
}

/* The bar can be shorter than its label, which then juts out to the left, on its own paper. */
.scale-bar > span {
  flex: 1 0 auto;
  padding-top: 6px;
  white-space: nowrap;
  background: var(--paper);
  box-shadow: 0 0 0 4px var(--paper);
}

/* On a phone the text goes under the map, and both stay in view while a story is read. */
@media (max-width: 52rem) and (orientation: portrait), (max-width: 36rem) {
  .atlas {
    grid-template: "masthead" auto "plate" minmax(0, 4fr) "timeline" auto "panel" minmax(0, 3fr) / minmax(0, 1fr);
  }
  .masthead {
    display: flex;
    justify-content: space-between;
    align-items: center;
    gap: 0.5rem;
    margin: 0 0.6rem;
    padding: 0.5rem 0 0;
    border: 0;
    text-align: start;
  }
  .masthead h1 { font-size: 1.2rem }
  .masthead > p { display: none }
  .links { gap: 0.7rem; margin: 0 }
  .links > :is(a, button) {
    font-size: 0.875rem;
    letter-spacing: 0;
    text-transform: none;
    white-space: nowrap;
  }
  .plate { margin: 0.6rem 0.6rem 4px }
  .panel { border-top: 3px double var(--rule) }
  .panel > * { padding: 0.6rem 1rem 1rem }
}
