// The roads, which stay where they are whatever the river does.
import ./geometry { Point }
import ./sheet
import ./survey { Bank }

const sway = 34.0

// A road that crosses the valley from north to south, swaying about a meridian.
pub data Road { meridian: F64, phase: F64 }

// A point at which a road meets the river. A bridge can only be built where they meet squarely.
pub data Crossing { at: Point, is_square: Bool }

pub fn Road.at(self, y: F64) -> Point {
  Point(@meridian + sway * (0.7 * (y / 150.0 + @phase).sin() + 0.3 * (y / 61.0 - @phase).sin()), y)
}

pub fn Road.heading(self, y: F64) -> Point { @at(y + 1.0) - @at(y - 1.0) }

pub fn Road.line(self) -> List<Point> { List.filled_by(61, i => @at(sheet.height * F64(i) / 60.0)) }

pub fn Road.is_near(self, point: Point, reach: F64) -> Bool { @east_by(point).abs() < reach }

fn Road.east_by(self, point: Point) -> F64 { point.x - @at(point.y).x }

pub fn Road.crossings(self, river: [Point]) -> List<Crossing> {
  var found = List<Crossing>()
  for i in 1..river.size {
    (from, to) = (river[i - 1], river[i])
    if max(from.x, to.x) < @meridian - sway or min(from.x, to.x) > @meridian + sway { continue }
    (before, after) = (@east_by(from), @east_by(to))
    if (before > 0.0) == (after > 0.0) { continue }
    at = from.toward(to, before / (before - after))
    found.push(Crossing { at, is_square: (before - after).abs() > 0.8 * from.distance(to) })
  }

  found
}

// A highway runs along the foot of the hills on each side, beyond the river's reach.
pub fn highway_at(side: Bank, x: F64) -> Point {
  match side {
    :north => Point(x, 160.0 + 16.0 * (x / 210.0).sin() + 7.0 * (x / 83.0).sin())
    :south => Point(x, sheet.height - 160.0 + 16.0 * (x / 240.0).cos() + 7.0 * (x / 71.0).sin())
  }
}

pub fn highway(side: Bank) -> List<Point> {
  List.filled_by(121, i => highway_at(side, sheet.width * F64(i) / 120.0))
}

test "a road meets a river squarely, at a slant, or not at all" {
  road = Road { meridian: 100.0, phase: 0.0 }
  expect road.crossings([Point(90.0, 0.0), Point(110.0, 0.0)])
    == [Crossing { at: Point(100.0, 0.0), is_square: true }]
  expect road.crossings([Point(90.0, -20.0), Point(110.0, 20.0)]).map(met => met.is_square)
    == [false]
  expect road.crossings([Point(101.0, 0.0), Point(110.0, 0.0)]).is_empty()
}
