// The room that things take up on the map, so that a lake's name can be kept clear of them.
import ../geometry { Point }

// All that's within `reach` of a line. The corners are those of a box round that, by which most
// pairs are quickly seen to be apart.
pub type Ink {
  pub readonly line: List<Point>,
  pub readonly reach: F64,
  pub readonly northwest: Point,
  pub readonly southeast: Point,
}

pub fn Ink.new(take line: List<Point>, reach: F64) -> Ink {
  require line.size >= 2

  var west = line[0].x, east = line[0].x, north = line[0].y, south = line[0].y
  for at in line {
    (west, east) = (min(west, at.x), max(east, at.x))
    (north, south) = (min(north, at.y), max(south, at.y))
  }

  Ink {
    line,
    reach,
    northwest: Point(west - reach, north - reach),
    southeast: Point(east + reach, south + reach),
  }
}

// A level bar with round ends, which reaches this far each way from its middle.
pub fn bar(middle: Point, reach: Point) -> Ink {
  step = Point(reach.x - reach.y, 0.0)
  Ink([middle - step, middle + step], reach.y)
}

pub fn Ink.touches(self, other: Ink) -> Bool {
  if not @box_meets(other.northwest, other.southeast, 0.0) { return false }
  for i in 1..other.line.size {
    (from, to) = (other.line[i - 1], other.line[i])
    if not @box_meets(from, to, other.reach) { continue }
    for j in 1..@line.size {
      if geometry.are_within(@reach + other.reach, @line[j - 1], @line[j], from, to) { return true }
    }
  }

  false
}

// Whether the box comes within `margin` of the one that has these opposite corners.
pub fn Ink.box_meets(self, a: Point, b: Point, margin: F64) -> Bool {
  (west, east) = (@northwest.x - margin, @southeast.x + margin)
  if a.x < west and b.x < west or a.x > east and b.x > east { return false }
  (north, south) = (@northwest.y - margin, @southeast.y + margin)
  not (a.y < north and b.y < north or a.y > south and b.y > south)
}
