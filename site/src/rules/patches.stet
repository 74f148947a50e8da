// Cuts the ground on the wrong bank into patches. The cuts run from north to south, through each
// corner of the river or the border, and each point where they cross.
import ./geometry { Point, distance_to_segment }
import ./sheet
import ./survey { Country, Survey }

// Lines that are nearer than this, which is 5 micrometers, are only parted by rounding.
const least_gap = 1e-6

// How far south a line is at a patch's west side, and at its east side.
pub data Slope { west: F64, east: F64 }

// The ground between two cuts and two lines.
pub data Patch { country: Country, west: F64, east: F64, north: Slope, south: Slope }

// `stranded` runs from west to east. The rest of the sheet is only measured, since this is done for
// each year as they play.
pub data Patchwork { stranded: List<Patch>, aldermark_hectares: F64 }

// Where the border floats, one edge is both the border and the river.
data Edge {
  west: Point,
  east: Point,
  is_border: Bool = false,
  is_river: Bool = false,
  is_margin: Bool = false,
}

// An edge, and the part of it that's between two cuts.
data Span { edge: Edge, slope: Slope }

pub fn Patchwork.new(survey: Survey) -> Patchwork {
  all = edges(survey)
  var found = Patchwork { stranded: [], aldermark_hectares: 0.0 }
  var open = List<Span>(), next = 0, west = 0.0
  while west < sheet.width {
    while next < all.size and all[next].west.x <= west {
      open.push(Span { edge: all[next], slope: Slope { west: 0.0, east: 0.0 } })
      next += 1
    }

    open.retain(span => span.edge.east.x > west)
    var east = all.get(next)?.west.x else sheet.width
    for span in open { east = min(east, span.edge.east.x) }

    loop {
      for edit span in open {
        span.slope = Slope { west: span.edge.y_at(west), east: span.edge.y_at(east) }
      }

      open.sort_with((a, b) => a.slope.west + a.slope.east > b.slope.west + b.slope.east)
      east = find_crossing(open, west, east) else break
    }

    found.add_column(open, west, east)
    west = east
  }

  found
}

// All the edges that have any width on the sheet, in the order of their west ends.
fn edges(survey: Survey) -> List<Edge> {
  var all = List<Edge>()
  for y in [0.0, sheet.height] {
    all.push(Edge { west: Point(0.0, y), east: Point(sheet.width, y), is_margin: true })
  }

  for ring in survey.border {
    for i, corner in ring {
      all.push(Edge { ..Edge(corner, ring[(i + 1) % ring.size]), is_border: true })
    }
  }

  river = survey.river()
  for i in 1..river.size {
    all.push(Edge { ..Edge(river[i - 1], river[i]), is_river: true })
  }

  all.retain(edge => max(edge.west.x, 0.0) < min(edge.east.x, sheet.width))
  all.sort_with((a, b) => {
    if a.west.x != b.west.x { return a.west.x < b.west.x }
    (a.west.y, a.east.x, a.east.y) < (b.west.y, b.east.x, b.east.y)
  })

  merged(all)
}

// Edges that have the same ends become one. A line that's drawn twice divides nothing.
fn merged(sorted: [Edge]) -> List<Edge> {
  var kept = List<Edge>()
  for edge in sorted {
    if kept.last() is some(last) and last.west == edge.west and last.east == edge.east {
      kept[kept.size - 1] = Edge {
        ..edge,
        is_border: last.is_border != edge.is_border,
        is_river: last.is_river != edge.is_river,
        is_margin: last.is_margin != edge.is_margin,
      }
    } else {
      kept.push(edge)
    }
  }

  kept.filter(edge => edge.is_border or edge.is_river or edge.is_margin)
}

fn Edge.new(a: Point, b: Point) -> Edge {
  if a.x <= b.x { Edge { west: a, east: b } } else { Edge { west: b, east: a } }
}

// This is exact at both ends, so that edges which meet at a corner leave no gap there.
fn Edge.y_at(self, x: F64) -> F64 {
  if x == @east.x { return @east.y }
  @west.y + (@east.y - @west.y) * (x - @west.x) / (@east.x - @west.x)
}

// If any of the spans cross, then so do two that are neighbors halfway along.
fn find_crossing(northward: [Span], west: F64, east: F64) -> F64? {
  for i in 1..northward.size {
    (south, north) = (northward[i - 1].slope, northward[i].slope)
    (before, after) = (south.west - north.west, south.east - north.east)
    if min(before, after) >= -least_gap { continue }
    x = west + (east - west) * before / (before - after)
    if west < x < east { return x }
  }

  none
}

// Walks north from the far side of Serrava. This is the even-odd rule, which the map is painted by.
fn Patchwork.add_column(edit self, northward: [Span], west: F64, east: F64) {
  var is_aldermark = false, is_north = false, is_on_sheet = false
  for i in 1..northward.size {
    (south, north) = (northward[i - 1], northward[i])
    is_aldermark = is_aldermark != south.edge.is_border
    is_north = is_north != south.edge.is_river
    is_on_sheet = is_on_sheet != south.edge.is_margin
    if not is_on_sheet { continue }

    if is_aldermark {
      @aldermark_hectares += hectares_between(north.slope, south.slope, east - west)
    }

    if is_aldermark != is_north {
      country: Country = if is_aldermark { :aldermark } else { :serrava }
      @stranded.push(Patch { country, west, east, north: north.slope, south: south.slope })
    }
  }
}

fn hectares_between(north: Slope, south: Slope, width: F64) -> F64 {
  depth = (south.west - north.west + south.east - north.east) / 2.0
  depth * width * sheet.meters_per_unit * sheet.meters_per_unit / 10_000.0
}

pub fn Patch.hectares(self) -> F64 { hectares_between(@north, @south, @east - @west) }

// A point on a line belongs to the patch that's south or east of it, as it does in a survey.
pub fn Patch.holds(self, point: Point) -> Bool {
  if not (@west <= point.x < @east or point.x == @east == sheet.width) { return false }
  share = (point.x - @west) / (@east - @west)
  (top, bottom) = (@north.at(share), @south.at(share))
  top <= point.y < bottom or point.y == bottom == sheet.height
}

// The northwest, northeast, southwest and southeast corners.
pub fn Patch.corners(self) -> [Point; 4] {
  [
    Point(@west, @north.west),
    Point(@east, @north.east),
    Point(@west, @south.west),
    Point(@east, @south.east),
  ]
}

// How far the point is from the nearest of the patch's sides.
pub fn Patch.distance_to(self, point: Point) -> F64 {
  [northwest, northeast, southwest, southeast] = @corners()
  min(
    min(
      distance_to_segment(point, northwest, northeast),
      distance_to_segment(point, southwest, southeast),
    ),
    min(
      distance_to_segment(point, northwest, southwest),
      distance_to_segment(point, northeast, southeast),
    ),
  )
}

fn Slope.at(self, share: F64) -> F64 { @west + (@east - @west) * share }

// Whether this patch's east side and the other's west side have more than a point in common.
pub fn Patch.leads_to(self, other: Patch) -> Bool {
  @east == other.west
    and min(@south.east, other.south.west) - max(@north.east, other.north.west) > least_gap
}
