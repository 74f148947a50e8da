// Reads the drawing and the stories back, without using the code that made them.
import test_tabs { BoundingBox, BrowserTab, css }
import ./driving { mark, open_story }
import ./plane { SheetPoint, between }

// A path's numbers are rounded to hundredths, so a point that's this near a line has no side.
pub const rounding = 0.02

fn parse_point(text: Str) -> SheetPoint {
  (x, some(y)) = text.cut(' ') else panic("a point has two numbers")
  (x.to_float() else panic("x is a number"), y.to_float() else panic("y is a number"))
}

// Each line that's painted by a path of M, L, Q and Z. A curve is read in short straight steps.
pub fn drawn_lines(tab: BrowserTab, selector: Str) -> List<List<SheetPoint>> {
  path = tab.attribute(css(selector), "d") else panic("the path is drawn")
  var lines = List<List<SheetPoint>>()
  for steps in path.replace("Z", "").replace("Q", "L").split('M') {
    if not steps.is_empty() { lines.push(painted_by(steps)) }
  }

  lines
}

fn painted_by(steps: Str) -> List<SheetPoint> {
  var line = List<SheetPoint>()
  for step in steps.split('L') {
    (first, second) = step.cut(',')
    if second is some(last) {
      (a, b, c) = (line[line.size - 1], parse_point(first), parse_point(last))
      for t in [0.25, 0.5, 0.75, 1.0] { line.push(between(between(a, b, t), between(b, c, t), t)) }
    } else {
      line.push(parse_point(first))
    }
  }

  line
}

// The names of the things on the map that a selector finds.
pub fn names_of(tab: BrowserTab, selector: Str) -> List<Text> {
  List.filled_by(tab.count(css(".map {selector}")), i => {
    tab.attribute(css(".map > :nth-child({i + 1} of {selector})"), "aria-label")
      else panic("it has a name")
  })
}

pub fn drawn_at(tab: BrowserTab, name: Str) -> SheetPoint { offset_of(tab, mark(name)) }

pub fn offset_of(tab: BrowserTab, selector: Str) -> SheetPoint {
  transform = tab.attribute(css(selector), "transform") else panic("it's on the map")
  parse_point(transform.replace("translate(", "").replace(")", ""))
}

// How far a bridge's deck is turned from the east, in radians.
pub fn angle_of(tab: BrowserTab, bridge: Str) -> F64 {
  turn = tab.attribute(css("{mark(bridge)} > g"), "transform") else panic("it's turned")
  degrees = turn.replace("rotate(", "").replace(")", "").to_float() else panic("by a number")
  degrees.to_radians()
}

// Each place's site. These are read in 1700, when no sign has been moved by a flood.
pub fn read_sites(tab: BrowserTab) -> List<(Text, SheetPoint)> {
  year = tab.value("Year")
  tab.type("Year", "1700")
  expect tab.count(css(".map .flooded")) == 0
  sites = tab.texts(css(".map .place text")).map(name => (name, drawn_at(tab, name)))
  tab.type("Year", year)
  sites
}

pub fn site_of(tab: BrowserTab, name: Str) -> SheetPoint {
  read_sites(tab).first_where(site => site.0 == name)?.1 else panic("it's a place")
}

// A chapter or a spell, as the panel has it.
pub data Period { from: Int, until: Int, title: Text, text: Text }

// Reads "1750" or "1750–1790".
pub fn years_in(text: Str) -> (Int, Int) {
  (from, until) = text.cut_text("–")
  (from.to_int() else panic("it's a year"), (until else from).to_int() else panic("it's a year"))
}

// Opens a story from the map, and reads it.
pub fn read_story(tab: BrowserTab, name: Str) -> List<Period> {
  open_story(tab, name)
  tab.texts(css(".period > *")).chunks(3).map(parts => {
    (from, until) = years_in(parts[0])
    Period { from, until, title: parts[1], text: parts[2] }
  })
}

// The title of the one period that has this year, or none if the story hasn't begun.
pub fn title_in(story: [Period], year: Int) -> Text? {
  current = story.filter(period => period.from <= year <= period.until)
  expect current.size == if year < story[0].from { 0 } else { 1 }
  current.first()?.title
}

pub fn pixels_per_unit(tab: BrowserTab) -> F64 { tab.bounding_box(css(".map")).width / 4200.0 }

// The boxes of all that a selector finds on the map, in units of the sheet.
pub fn boxes_of(tab: BrowserTab, selector: Str) -> List<BoundingBox> {
  map = tab.bounding_box(css(".map"))
  unit = map.width / 4200.0
  tab.bounding_boxes(css(".map :is({selector})")).map(box => BoundingBox {
    x: (box.x - map.x) / unit,
    y: (box.y - map.y) / unit,
    width: box.width / unit,
    height: box.height / unit,
  })
}

pub fn is_in_view(tab: BrowserTab, name: Str) -> Bool {
  tab.bounding_box(css(mark(name))).overlaps(tab.bounding_box(css(".plate")))
}
