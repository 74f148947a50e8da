// Points, lines and rings in the plane of the map.

// A place or a step on the map, where x runs east and y runs south.
pub data Point { x: F64, y: F64 }
pub Point is vector

pub fn Point.new(x: F64, y: F64) -> Point { Point { x, y } }
pub fn Point.dot(self, other: Point) -> F64 { @x * other.x + @y * other.y }
pub fn Point.cross(self, other: Point) -> F64 { @x * other.y - @y * other.x }
pub fn Point.length(self) -> F64 { @dot(self).sqrt() }
pub fn Point.distance(self, other: Point) -> F64 { (other - self).length() }
pub fn Point.degrees(self) -> F64 { @y.atan2(@x).to_degrees() }

pub fn Point.is_near(self, other: Point, reach: F64) -> Bool {
  (@x - other.x).abs() < reach and @distance(other) < reach
}

// The point that's this share of the way to `other`.
pub fn Point.toward(self, other: Point, share: F64) -> Point { self + (other - self) * share }

// A step of length 1 to the right of this direction.
pub fn Point.rightward(self) -> Point { Point(-@y, @x) * (1.0 / @length()) }

pub fn length(line: [Point]) -> F64 {
  var total = 0.0
  for i in 1..line.size { total += line[i - 1].distance(line[i]) }

  total
}

// The distance between a line's ends as a share of its length, which is 1 if it's straight.
pub fn straightness(line: [Point]) -> F64 { line[0].distance(line[line.size - 1]) / length(line) }

// The line that goes round a ring, and ends where it began.
pub fn closed(ring: [Point]) -> List<Point> { ring + ring[..1] }

// A ring's area, which is negative if it runs clockwise.
pub fn area(ring: [Point]) -> F64 {
  var total = 0.0
  for i, corner in ring { total += ring[(i + 1) % ring.size].cross(corner) }

  total / 2.0
}

// A line that runs to the right of this one, at a distance that's given for each index.
pub fn offset(line: [Point], distance: fn(Int) -> F64) -> List<Point> {
  List.filled_by(line.size, i => {
    heading = line[min(i + 1, line.size - 1)] - line[max(i - 1, 0)]
    line[i] + heading.rightward() * distance(i)
  })
}

pub fn nearest_on_segment(point: Point, from: Point, to: Point) -> Point {
  step = to - from
  if step.dot(step) == 0.0 { return from }
  share = (point - from).dot(step) / step.dot(step)
  from.toward(to, share.clamp(0.0, 1.0))
}

pub fn distance_to_segment(point: Point, from: Point, to: Point) -> F64 {
  point.distance(nearest_on_segment(point, from, to))
}

// Most segments are far to the east or the west, which is quick to see.
pub fn is_near_segment(point: Point, reach: F64, from: Point, to: Point) -> Bool {
  (west, east) = (point.x - reach, point.x + reach)
  if from.x < west and to.x < west or from.x > east and to.x > east { return false }
  distance_to_segment(point, from, to) <= reach
}

// Whether any part of the line comes within `reach` of the point.
pub fn is_within(point: Point, reach: F64, line: [Point]) -> Bool {
  for i in 1..line.size {
    if is_near_segment(point, reach, line[i - 1], line[i]) { return true }
  }

  false
}

// Where the segment from a to b crosses the one from c to d.
pub fn crossing(a: Point, b: Point, c: Point, d: Point) -> Point? {
  (side_of_a, side_of_b) = ((d - c).cross(a - c), (d - c).cross(b - c))
  if (side_of_a > 0.0) == (side_of_b > 0.0) { return none }
  if ((b - a).cross(c - a) > 0.0) == ((b - a).cross(d - a) > 0.0) { return none }
  a.toward(b, side_of_a / (side_of_a - side_of_b))
}

// Whether the segment from a to b comes within `reach` of the one from c to d.
pub fn are_within(reach: F64, a: Point, b: Point, c: Point, d: Point) -> Bool {
  is_near_segment(c, reach, a, b)
    or is_near_segment(d, reach, a, b)
    or is_near_segment(a, reach, c, d)
    or is_near_segment(b, reach, c, d)
    or crossing(a, b, c, d) is not none
}

// This is 1 if the segment passes due south of the point going east, -1 if it does so going west,
// and otherwise 0. Its sum over a ring is how many times the ring winds counterclockwise round it.
pub fn passes(point: Point, from: Point, to: Point) -> Int {
  is_eastward = from.x <= point.x
  if is_eastward == (to.x <= point.x) { return 0 }

  // Measuring from the west end makes a segment and its reverse round alike, so they cancel.
  (west, east) = if is_eastward { (from, to) } else { (to, from) }
  y = west.y + (east.y - west.y) * (point.x - west.x) / (east.x - west.x)
  if y <= point.y { 0 } else if is_eastward { 1 } else { -1 }
}

// The sum of `passes` over every segment of a line.
pub spec fn all_passes(point: Point, line: [Point]) -> Int {
  last = line.size - 1
  if last < 1 {
    0
  } else {
    all_passes(point, line[..last]) + passes(point, line[last - 1], line[last])
  }
}

// This runs for every place in every year, so it skips quickly over the corners that stay on one
// side of the point.
pub fn passes_along(point: Point, line: [Point]) -> Int {
  claim result == all_passes(point, line)
  claim never panics

  x = point.x
  var total = 0, is_west = false
  for i, corner in line {
    invariant is_west == (i > 0 and line[i - 1].x <= x)

    if (corner.x <= x) == is_west { continue }
    is_west = not is_west
    if i > 0 { total += passes(point, line[i - 1], corner) }
  }

  total
}

// How many times a ring, whose last point joins its first, winds counterclockwise round the point.
pub fn winding(point: Point, ring: [Point]) -> Int {
  if ring.is_empty() { return 0 }
  passes_along(point, ring) + passes(point, ring[ring.size - 1], ring[0])
}

// Whether the point is inside the ring, by the even-odd rule.
pub fn encloses(ring: [Point], point: Point) -> Bool { winding(point, ring) % 2 != 0 }

// Whether it's inside by the nonzero rule, which is how the map fills a pool.
pub fn winds_round(ring: [Point], point: Point) -> Bool { winding(point, ring) != 0 }

// Whether any part of a line is inside the ring.
pub fn meets(line: [Point], ring: [Point]) -> Bool {
  if line.any(point => winds_round(ring, point)) { return true }
  for i in 1..line.size {
    for j, corner in ring {
      if crossing(line[i - 1], line[i], corner, ring[(j + 1) % ring.size]) is not none {
        return true
      }
    }
  }

  false
}

// A short cut from one corner to a later one changes a line's sum by just the loop that it leaves.
pub proof fn short_cut_leaves_loop(point: Point, line: [Point], from: Int, to: Int) {
  require 0 <= from < to < line.size
  claim all_passes(point, line)
    == all_passes(point, line[..from + 1] + line[to..]) + winding(point, line[from..to + 1])

  // The short cut is what's upstream, the neck, and what's downstream.
  passes_add_up(point, line[..from + 1], line[to..])

  // The line is what's upstream, the loop, and what's downstream.
  passes_add_up(point, line[..from + 1], line[from + 1..to + 1])
  passes_add_up(point, line[from..from + 1], line[from + 1..to + 1])
  passes_add_up(point, line[..to + 1], line[to + 1..])
  passes_add_up(point, line[to..to + 1], line[to + 1..])
}

proof fn passes_add_up(point: Point, first: [Point], second: [Point]) {
  require first.size > 0
  claim all_passes(point, first + second)
    == all_passes(point, first)
      + all_passes(point, second)
      + if second.is_empty() { 0 } else { passes(point, first[first.size - 1], second[0]) }

  if second.size > 0 { passes_add_up(point, first, second[..second.size - 1]) }
}
