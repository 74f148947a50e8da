@import "stet/look";
@import "./map.css";

@palette { color: #8c2f39; gray: warm }

:root {
  --paper: #f6eedb;
  --ink: #3a2f26;
  --serif: "Iowan Old Style", "Palatino Linotype", Palatino, Georgia, "Liberation Serif", serif;
}

.atlas {
  display: grid;
  grid-template: "plate" minmax(0, 1fr) "timeline" auto / minmax(0, 1fr);
  height: 100dvh;
}

/* The picture has the sheet's shape and not the frame's, so that panning stops at the sheet's edges. */
.plate .zoomable { height: 100% }
.plate .zoomable > .zoomable-frame { display: flex; flex-direction: column; justify-content: center; height: 100% }
.plate .zoomable > .zoomable-frame > .zoomable-picture { flex: none; width: 100%; height: auto }
