// Cuts a year's map into patches, each of which is in one country and on one bank. The cuts run
// from north to south, through each corner of the river or the border, and each point where they
// cross.
import ./geometry { Point, distance_to_segment }
import ./sheet
import ./survey { Standing, Survey }

// How far south a line is at a patch's west side, and at its east side.
pub data Slope { west: F64, east: F64 }

// The ground between two cuts and two lines.
pub data Patch { standing: Standing, west: F64, east: F64, north: Slope, south: Slope }

// Where the border floats, one edge is both the border and the river.
data Edge {
  west: Point,
  east: Point,
  is_border: Bool = false,
  is_river: Bool = false,
  is_margin: Bool = false,
}

// The sheet's patches, from west to east, and between two cuts from south to north.
pub fn patches(survey: Survey) -> List<Patch> {
  all = edges(survey)
  var found = List<Patch>(), open = List<Edge>(), next = 0, west = 0.0
  while west < sheet.width {
    while next < all.size and all[next].west.x <= west {
      open.push(all[next])
      next += 1
    }

    open.retain(edge => edge.east.x > west)
    var corner = all.get(next)?.west.x else sheet.width
    for edge in open { corner = min(corner, edge.east.x) }

    for east in cuts_up_to(corner, west, open) {
      open.sort_with((a, b) => a.y_at(west) + a.y_at(east) > b.y_at(west) + b.y_at(east))
      add_column(edit found, open, west, east)
      west = east
    }
  }

  found
}

// All the edges that have any width on the sheet, in the order of their west ends.
fn edges(survey: Survey) -> List<Edge> {
  var all = List<Edge>()
  for y in [0.0, sheet.height] {
    all.push(Edge { west: Point(0.0, y), east: Point(sheet.width, y), is_margin: true })
  }

  for ring in survey.border {
    for i, corner in ring {
      all.push(Edge { ..Edge(corner, ring[(i + 1) % ring.size]), is_border: true })
    }
  }

  river = survey.river()
  for i in 1..river.size {
    all.push(Edge { ..Edge(river[i - 1], river[i]), is_river: true })
  }

  all.retain(edge => max(edge.west.x, 0.0) < min(edge.east.x, sheet.width))
  all.sort_by(edge => (edge.west.x, edge.west.y, edge.east.x, edge.east.y))
  merged(all)
}

// Edges that have the same ends become one. A line that's drawn twice divides nothing.
fn merged(sorted: [Edge]) -> List<Edge> {
  var kept = List<Edge>()
  for edge in sorted {
    if kept.last() is some(last) and last.west == edge.west and last.east == edge.east {
      kept[kept.size - 1] = Edge {
        ..edge,
        is_border: last.is_border != edge.is_border,
        is_river: last.is_river != edge.is_river,
        is_margin: last.is_margin != edge.is_margin,
      }
    } else {
      kept.push(edge)
    }
  }

  kept.filter(edge => edge.is_border or edge.is_river or edge.is_margin)
}

fn Edge.new(a: Point, b: Point) -> Edge {
  if a.x <= b.x { Edge { west: a, east: b } } else { Edge { west: b, east: a } }
}

// This is exact at both ends, so that edges which meet at a corner leave no gap there.
fn Edge.y_at(self, x: F64) -> F64 {
  if x == @east.x { return @east.y }
  @west.y + (@east.y - @west.y) * (x - @west.x) / (@east.x - @west.x)
}

// The cuts that come after `west`: one wherever two of the edges cross, and one at the next corner.
fn cuts_up_to(corner: F64, west: F64, open: [Edge]) -> List<F64> {
  slopes = open.map(edge => Slope { west: edge.y_at(west), east: edge.y_at(corner) })
  var cuts: List<F64> = [corner]
  for i, a in slopes {
    for b in slopes[..i] {
      (before, after) = (a.west - b.west, a.east - b.east)
      if before * after >= 0.0 { continue }
      x = west + (corner - west) * before / (before - after)
      if west < x < corner and not cuts.has(x) { cuts.push(x) }
    }
  }

  cuts.sort_with((a, b) => a < b)
  cuts
}

// Walks north from the far side of Serrava. This is the even-odd rule, which the map is painted by.
fn add_column(edit found: List<Patch>, northward: [Edge], west: F64, east: F64) {
  var is_aldermark = false, is_north = false, is_on_sheet = false
  var south = Slope { west: sheet.height, east: sheet.height }
  for edge in northward {
    north = Slope { west: edge.y_at(west), east: edge.y_at(east) }
    if is_on_sheet {
      standing = Standing {
        country: if is_aldermark { :aldermark } else { :serrava },
        bank: if is_north { :north } else { :south },
      }

      found.push(Patch { standing, west, east, north, south })
    }

    is_aldermark = is_aldermark != edge.is_border
    is_north = is_north != edge.is_river
    is_on_sheet = is_on_sheet != edge.is_margin
    south = north
  }
}

pub fn Patch.hectares(self) -> F64 {
  depth = (@south.west - @north.west + @south.east - @north.east) / 2.0
  depth * (@east - @west) * sheet.meters_per_unit * sheet.meters_per_unit / 10_000.0
}

// A point on a line belongs to the patch that's south or east of it, as it does in a survey.
pub fn Patch.holds(self, point: Point) -> Bool {
  if not (@west <= point.x < @east or point.x == @east == sheet.width) { return false }
  share = (point.x - @west) / (@east - @west)
  (top, bottom) = (@north.at(share), @south.at(share))
  top <= point.y < bottom or point.y == bottom == sheet.height
}

// The northwest, northeast, southwest and southeast corners.
pub fn Patch.corners(self) -> [Point; 4] {
  [
    Point(@west, @north.west),
    Point(@east, @north.east),
    Point(@west, @south.west),
    Point(@east, @south.east),
  ]
}

// How far the point is from the nearest of the patch's sides.
pub fn Patch.distance_to(self, point: Point) -> F64 {
  [northwest, northeast, southwest, southeast] = @corners()
  min(
    min(
      distance_to_segment(point, northwest, northeast),
      distance_to_segment(point, southwest, southeast),
    ),
    min(
      distance_to_segment(point, northwest, southwest),
      distance_to_segment(point, northeast, southeast),
    ),
  )
}

fn Slope.at(self, share: F64) -> F64 { @west + (@east - @west) * share }

// Lines that are nearer than this, which is 5 micrometers, are only parted by rounding.
const least_gap = 1e-6

// Whether this patch's east side and the other's west side have more than a point in common.
pub fn Patch.leads_to(self, other: Patch) -> Bool {
  @east == other.west
    and min(@south.east, other.south.west) - max(@north.east, other.north.west) > least_gap
}
