// Finds the nearest ground that keeps its distance from some lines.
import ./geometry { Point }

// The ground within `width` of a segment. Its edge is two straight sides and two round ends.
pub data Verge { from: Point, to: Point, width: F64 }

data Side { from: Point, to: Point }
data Circle { center: Point, radius: F64 }

// A point that's worked out to be on an edge can land this far inside it.
const slack = 1e-9

// The verges along a line that come within `reach` of a point.
pub fn along(line: [Point], width: F64, point: Point, reach: F64) -> List<Verge> {
  var found = List<Verge>()
  for i in 1..line.size {
    if geometry.is_near_segment(point, reach + width, line[i - 1], line[i]) {
      found.push(Verge { from: line[i - 1], to: line[i], width })
    }
  }

  found
}

// Points within `reach` that are in no verge, nearest first. They include the nearest point of each
// piece of clear ground, however small, since that's either where one edge comes closest, or where
// two edges cross.
pub fn ways_out(start: Point, reach: F64, verges: [Verge]) -> List<Point> {
  (sides, circles) = (verges.flat_map(verge => verge.sides()), ends_of(verges))
  var points = List<Point>()
  for i, side in sides {
    points.push(geometry.nearest_on_segment(start, side.from, side.to))
    points += sides[..i].filter_map(
      other => geometry.crossing(side.from, side.to, other.from, other.to)
    )
  }

  for i, circle in circles {
    points.push(circle.nearest_to(start))
    for side in sides { points += circle.crossings_of_side(side) }
    for other in circles[..i] { points += circle.crossings_of_circle(other) }
  }

  points
    .filter(point => start.distance(point) <= reach and not verges.any(verge => verge.holds(point)))
    .sorted_by(point => start.distance(point))
}

fn Verge.holds(self, point: Point) -> Bool {
  geometry.is_near_segment(point, @width - slack, @from, @to)
}

fn Verge.sides(self) -> List<Side> {
  if @from == @to { return [] }
  step = (@to - @from).rightward() * @width
  [Side { from: @from + step, to: @to + step }, Side { from: @from - step, to: @to - step }]
}

// Neighbors along a line share an end, which is only listed once.
fn ends_of(verges: [Verge]) -> List<Circle> {
  var circles = List<Circle>()
  for verge in verges {
    for center in [verge.from, verge.to] {
      circle = Circle { center, radius: verge.width }
      if circles.last() != circle { circles.push(circle) }
    }
  }

  circles
}

fn Circle.nearest_to(self, point: Point) -> Point {
  // From the center, one way is as short as another.
  if point == @center { return @center + Point(@radius, 0.0) }
  @center.toward(point, @radius / @center.distance(point))
}

fn Circle.crossings_of_side(self, side: Side) -> List<Point> {
  step = side.to - side.from
  middle = (@center - side.from).dot(step) / step.dot(step)
  drop = side.from.toward(side.to, middle) - @center
  square = (@radius * @radius - drop.dot(drop)) / step.dot(step)
  if square < 0.0 { return [] }
  [middle - square.sqrt(), middle + square.sqrt()]
    .filter(share => 0.0 <= share <= 1.0)
    .map(share => side.from.toward(side.to, share))
}

fn Circle.crossings_of_circle(self, other: Circle) -> List<Point> {
  gap = @center.distance(other.center)
  if gap == 0.0 { return [] }
  to_chord = (gap * gap + @radius * @radius - other.radius * other.radius) / (2.0 * gap)
  square = @radius * @radius - to_chord * to_chord
  if square < 0.0 { return [] }
  middle = @center.toward(other.center, to_chord / gap)
  half_chord = (other.center - @center).rightward() * square.sqrt()
  [middle + half_chord, middle - half_chord]
}
