const diamond = [Point(0.0, 5.0), Point(5.0, 10.0), Point(10.0, 5.0), Point(5.0, 0.0)]

test "a ring winds round what's inside it, even in line with a corner" {
  expect winding(Point(4.0, 5.0), diamond) == 1
  expect winding(Point(5.0, 5.0), diamond) == 1
  expect winding(Point(5.0, 5.0), diamond.reversed()) == -1
  expect winding(Point(5.0, -1.0), diamond) == 0
  expect winding(Point(0.0, 1.0), diamond) == 0
  expect winding(Point(5.0, 11.0), diamond) == 0
  expect winding(Point(5.0, 5.0), []) == 0
}

test "segments cross only within their ends" {
  (west, east) = (Point(0.0, 0.0), Point(8.0, 0.0))
  expect crossing(west, east, Point(2.0, -1.0), Point(2.0, 3.0)) == Point(2.0, 0.0)
  expect crossing(west, east, Point(9.0, -1.0), Point(9.0, 3.0)) is none
  expect crossing(west, east, Point(2.0, 1.0), Point(2.0, 3.0)) is none
  expect crossing(west, east, west, east) is none
}

test "nearness to a line counts its middle and its ends" {
  line = [Point(0.0, 0.0), Point(10.0, 0.0), Point(10.0, 0.0)]
  expect is_within(Point(5.0, 2.0), 2.0, line) and not is_within(Point(5.0, 2.1), 2.0, line)
  expect is_within(Point(13.0, 4.0), 5.0, line) and not is_within(Point(13.0, 4.0), 4.9, line)
}

test "a line meets a ring that it's in, or that it passes right through" {
  expect meets([Point(4.0, 5.0), Point(6.0, 5.0)], diamond)
  expect meets([Point(-9.0, 4.0), Point(-1.0, 4.0), Point(11.0, 4.0)], diamond)
  expect not meets([Point(0.0, 4.0), Point(4.0, 0.0)], diamond)
}

expect Point(3.0, 0.0).rightward() == Point(0.0, 1.0)
expect area(diamond) == 50.0 and area(diamond.reversed()) == -50.0
expect length([Point(0.0, 0.0), Point(3.0, 4.0), Point(3.0, 6.0)]) == 7.0

test "skipping corners changes no sum" (corners: List<(u8, u8)>, x: u8, y: u8) {
  (line, point) = (corners.map(((a, b)) => Point(F64(a), F64(b))), Point(F64(x), F64(y)))
  var plain = 0
  for i in 1..line.size { plain += passes(point, line[i - 1], line[i]) }

  expect passes_along(point, line) == plain
}

// The models below use whole numbers, so they never round. A small grid makes many ties.
type Step = Int where 0 <= it <= 12
type Corner = (Step, Step)

fn on_map(corner: Corner) -> Point { Point(F64(corner.0), F64(corner.1)) }

// This is 0 if c is in line with a and b, and otherwise its sign gives c's side.
fn side(a: Corner, b: Corner, c: Corner) -> Int {
  (b.0 - a.0) * (c.1 - a.1) - (b.1 - a.1) * (c.0 - a.0)
}

fn is_exactly_within(point: Corner, reach: Int, a: Corner, b: Corner) -> Bool {
  if [a, b].any(end => (end.0 - point.0).pow(2) + (end.1 - point.1).pow(2) <= reach.pow(2)) {
    return true
  }

  square = (b.0 - a.0).pow(2) + (b.1 - a.1).pow(2)
  along = (point.0 - a.0) * (b.0 - a.0) + (point.1 - a.1) * (b.1 - a.1)
  0 < along < square and side(a, b, point).pow(2) <= reach.pow(2) * square
}

test "a ring winds round each point as often as a ray to the east says" (ring: List<Corner>) {
  for x in 0..=12 {
    for y in 0..=12 {
      var turns = 0, is_on_ring = false
      for i, a in ring {
        b = ring[(i + 1) % ring.size]
        if is_exactly_within((x, y), 0, a, b) { is_on_ring = true }
        if a.1 <= y < b.1 and side(a, b, (x, y)) > 0 { turns -= 1 }
        if b.1 <= y < a.1 and side(a, b, (x, y)) < 0 { turns += 1 }
      }

      if is_on_ring { continue }
      expect winding(on_map((x, y)), ring.map(on_map)) == turns
      expect encloses(ring.map(on_map), on_map((x, y))) == (turns % 2 != 0)
    }
  }
}

test "a line is near just the points that one of its segments is near" (
  line: List<Corner>,
  reach: Step,
) {
  for x in 0..=12 {
    for y in 0..=12 {
      var is_near = false
      for i in 1..line.size {
        if is_exactly_within((x, y), reach, line[i - 1], line[i]) { is_near = true }
      }

      // No distance on this grid is so little over a whole number, so this only settles ties.
      expect is_within(on_map((x, y)), F64(reach) + 1e-9, line.map(on_map)) == is_near
    }
  }
}
