// Helpers that read the drawing back, without using the code that drew it.
import test_tabs { BoundingBox, BrowserTab, css, open_tab, wait }

// Opens the page, and waits for the valley.
pub fn open_atlas(address: Str = "/") -> BrowserTab {
  tab = open_tab(address)
  wait(100ms)
  tab
}

pub type Spot = (F64, F64)

pub fn spot(text: Str) -> Spot {
  (x, some(y)) = text.cut(' ') else panic("a spot has two numbers")
  (x.to_float() else panic("x is a number"), y.to_float() else panic("y is a number"))
}

// Each line that's painted by a path of M, L, Q and Z. A curve is read in short straight steps.
pub fn drawn_lines(tab: BrowserTab, selector: Str) -> List<List<Spot>> {
  path = tab.attribute(css(selector), "d") else panic("the path is drawn")
  var lines = List<List<Spot>>()
  for steps in path.replace("Z", "").replace("Q", "L").split('M') {
    if not steps.is_empty() { lines.push(painted_by(steps)) }
  }

  lines
}

fn painted_by(steps: Str) -> List<Spot> {
  var line = List<Spot>()
  for step in steps.split('L') {
    (first, second) = step.cut(',')
    if second is some(last) {
      (a, b, c) = (line[line.size - 1], spot(first), spot(last))
      for t in [0.25, 0.5, 0.75, 1.0] { line.push(between(between(a, b, t), between(b, c, t), t)) }
    } else {
      line.push(spot(first))
    }
  }

  line
}

pub fn between(a: Spot, b: Spot, share: F64) -> Spot {
  (a.0 + (b.0 - a.0) * share, a.1 + (b.1 - a.1) * share)
}

// How far the spot is from the line, or `most` if it's farther than that.
pub fn distance_to(line: [Spot], at: Spot, most: F64 = 30.0) -> F64 {
  (x, y) = at
  var least = most
  for i in 1..line.size {
    ((ax, ay), (bx, by)) = (line[i - 1], line[i])
    if ax < x - least and bx < x - least or ax > x + least and bx > x + least { continue }
    (along, length) = ((x - ax) * (bx - ax) + (y - ay) * (by - ay), (bx - ax).hypot(by - ay))
    least = min(least, min((x - ax).hypot(y - ay), (x - bx).hypot(y - by)))
    if 0.0 < along < length * length {
      least = min(least, ((x - ax) * (by - ay) - (y - ay) * (bx - ax)).abs() / length)
    }
  }

  least
}

// How far the spot is from the nearest of these outlines, or 50 if it's farther than that.
pub fn distance_to_rings(rings: [List<Spot>], at: Spot) -> F64 {
  rings.map(ring => distance_to(ring + [ring[0]], at, most: 50.0)).min() else 50.0
}

pub fn length_of(line: [Spot]) -> F64 {
  List.filled_by(line.size - 1, i => gap(line[i], line[i + 1])).sum()
}

pub fn gap(a: Spot, b: Spot) -> F64 { (b.0 - a.0).hypot(b.1 - a.1) }

// The spot that's this far along a line from its middle.
pub fn from_middle(line: [Spot], distance: F64) -> Spot {
  var left = length_of(line) / 2.0 + distance, end = 1
  while end < line.size - 1 and left > gap(line[end - 1], line[end]) {
    left -= gap(line[end - 1], line[end])
    end += 1
  }

  between(line[end - 1], line[end], left / gap(line[end - 1], line[end]))
}

// The outline of all that's north of a river.
pub fn north_of(river: [Spot]) -> List<Spot> {
  river + [(9000.0, 600.0), (9000.0, -9000.0), (-9000.0, -9000.0)]
}

// The even-odd rule. This casts its ray to the east, where the rules cast theirs to the south.
pub fn is_filled(rings: [List<Spot>], at: Spot) -> Bool {
  (x, y) = at
  var is_inside = false
  for ring in rings {
    for i, (ax, ay) in ring {
      (bx, by) = ring[(i + 1) % ring.size]
      if (ay > y) != (by > y) and x < ax + (bx - ax) * (y - ay) / (by - ay) {
        is_inside = not is_inside
      }
    }
  }

  is_inside
}

pub fn passes_through(lines: [List<Spot>], x: F64, y: F64) -> Bool {
  lines.any(line => line.any(corner => (corner.0 - x).hypot(corner.1 - y) < 0.01))
}

// The selector for something on the map.
pub fn mark(name: Str) -> Text { ".map [aria-label=\"{name}\"]" }

// The names of the things on the map that a selector finds.
pub fn names_of(tab: BrowserTab, selector: Str) -> List<Text> {
  List.filled_by(tab.count(css(".map {selector}")), i => {
    tab.attribute(css(".map > :nth-child({i + 1} of {selector})"), "aria-label")
      else panic("it has a name")
  })
}

pub fn drawn_at(tab: BrowserTab, name: Str) -> Spot { offset_of(tab, mark(name)) }

pub fn offset_of(tab: BrowserTab, selector: Str) -> Spot {
  transform = tab.attribute(css(selector), "transform") else panic("it's on the map")
  spot(transform.replace("translate(", "").replace(")", ""))
}

// Each place's site. These are read in 1700, when no sign has been moved by a flood.
pub fn read_sites(tab: BrowserTab) -> List<(Text, Spot)> {
  year = tab.value("Year")
  tab.type("Year", "1700")
  expect tab.count(css(".map .flooded")) == 0
  sites = tab.texts(css(".map .place text")).map(name => (name, drawn_at(tab, name)))
  tab.type("Year", year)
  sites
}

pub fn site_of(tab: BrowserTab, name: Str) -> Spot {
  read_sites(tab).first_where(site => site.0 == name)?.1 else panic("it's a place")
}

// A chapter or a spell, as the panel has it.
pub data Period { from: Int, until: Int, title: Text, text: Text }

// Reads "1750" or "1750–1790".
pub fn years_in(text: Str) -> (Int, Int) {
  (from, until) = text.cut_text("–")
  (from.to_int() else panic("it's a year"), (until else from).to_int() else panic("it's a year"))
}

// Opens a story from the map, and reads it.
pub fn read_story(tab: BrowserTab, name: Str) -> List<Period> {
  tab.press_in(css(mark(name)), "enter")
  expect tab.texts(css(".story h2")) == [name]

  tab.texts(css(".period > *")).chunks(3).map(parts => {
    (from, until) = years_in(parts[0])
    Period { from, until, title: parts[1], text: parts[2] }
  })
}

// The title of the one period that has this year, or none if the story hasn't begun.
pub fn title_in(story: [Period], year: Int) -> Text? {
  current = story.filter(period => period.from <= year <= period.until)
  expect current.size == if year < story[0].from { 0 } else { 1 }
  current.first()?.title
}

// Where a point of the sheet is drawn, in pixels from the plate's corner.
pub fn pixel_of(tab: BrowserTab, at: Spot) -> (F64, F64) {
  (map, plate) = (tab.bounding_box(css(".map")), tab.bounding_box(css(".plate")))
  (map.x + at.0 / 4200.0 * map.width - plate.x, map.y + at.1 / 1200.0 * map.height - plate.y)
}

pub fn click_sheet(tab: BrowserTab, at: Spot) {
  (x, y) = pixel_of(tab, at)
  tab.point_at(css(".plate"), x, y)
  tab.pointer_down()
  tab.pointer_up()
  wait(1s)
}

// The boxes of all that a selector finds on the map, in units of the sheet.
pub fn boxes_of(tab: BrowserTab, selector: Str) -> List<BoundingBox> {
  map = tab.bounding_box(css(".map"))
  unit = map.width / 4200.0
  tab.bounding_boxes(css(".map :is({selector})")).map(box => BoundingBox {
    x: (box.x - map.x) / unit,
    y: (box.y - map.y) / unit,
    width: box.width / unit,
    height: box.height / unit,
  })
}

pub fn is_in_view(tab: BrowserTab, name: Str) -> Bool {
  tab.bounding_box(css(mark(name))).overlaps(tab.bounding_box(css(".plate")))
}
