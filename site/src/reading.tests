// Helpers that read the drawing back, without using the code that drew it.
import test_tabs { BrowserTab, css, open_tab, wait }

// Opens the page, and waits for the valley.
pub fn open_atlas(address: Str = "/") -> BrowserTab {
  tab = open_tab(address)
  wait(100ms)
  tab
}

pub type Spot = (F64, F64)

pub fn spot(text: Str) -> Spot {
  (x, some(y)) = text.cut(',').0.cut(' ') else panic("a spot has two numbers")
  (x.to_float() else panic("x is a number"), y.to_float() else panic("y is a number"))
}

// The corners of each line in a path that has only M, L, Q and Z in it.
pub fn drawn_lines(tab: BrowserTab, selector: Str) -> List<List<Spot>> {
  path = tab.attribute(css(selector), "d") else panic("the path is drawn")
  var lines = List<List<Spot>>()
  for line in path.replace("Z", "").replace("Q", "L").split('M') {
    if not line.is_empty() { lines.push(line.split('L').list().map(spot)) }
  }

  lines
}

// The even-odd rule. This casts its ray to the east, where the rules cast theirs to the south.
pub fn is_filled(rings: [List<Spot>], at: Spot) -> Bool {
  (x, y) = at
  var is_inside = false
  for ring in rings {
    for i, (ax, ay) in ring {
      (bx, by) = ring[(i + 1) % ring.size]
      if (ay > y) != (by > y) and x < ax + (bx - ax) * (y - ay) / (by - ay) {
        is_inside = not is_inside
      }
    }
  }

  is_inside
}

pub fn passes_through(lines: [List<Spot>], x: F64, y: F64) -> Bool {
  lines.any(line => line.any(corner => (corner.0 - x).hypot(corner.1 - y) < 0.01))
}

// The selector for something on the map.
pub fn mark(name: Str) -> Text { ".map [aria-label=\"{name}\"]" }

pub fn is_in_view(tab: BrowserTab, name: Str) -> Bool {
  tab.bounding_box(css(mark(name))).overlaps(tab.bounding_box(css(".plate")))
}
