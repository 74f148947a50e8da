const diamond = [Point(0.0, 5.0), Point(5.0, 10.0), Point(10.0, 5.0), Point(5.0, 0.0)]

test "a ring winds round what's inside it, even in line with a corner" {
  expect winding(Point(4.0, 5.0), diamond) == 1
  expect winding(Point(5.0, 5.0), diamond) == 1
  expect winding(Point(5.0, 5.0), diamond.reversed()) == -1
  expect winding(Point(5.0, -1.0), diamond) == 0
  expect winding(Point(0.0, 1.0), diamond) == 0
  expect winding(Point(5.0, 11.0), diamond) == 0
  expect winding(Point(5.0, 5.0), []) == 0
}

test "segments cross only within their ends" {
  (west, east) = (Point(0.0, 0.0), Point(8.0, 0.0))
  expect crossing(west, east, Point(2.0, -1.0), Point(2.0, 3.0)) == Point(2.0, 0.0)
  expect crossing(west, east, Point(9.0, -1.0), Point(9.0, 3.0)) is none
  expect crossing(west, east, Point(2.0, 1.0), Point(2.0, 3.0)) is none
  expect crossing(west, east, west, east) is none
}

test "nearness to a line counts its middle and its ends" {
  line = [Point(0.0, 0.0), Point(10.0, 0.0), Point(10.0, 0.0)]
  expect is_within(Point(5.0, 2.0), 2.0, line) and not is_within(Point(5.0, 2.1), 2.0, line)
  expect is_within(Point(13.0, 4.0), 5.0, line) and not is_within(Point(13.0, 4.0), 4.9, line)
}

expect Point(3.0, 0.0).rightward() == Point(0.0, 1.0)
expect area(diamond) == 50.0 and area(diamond.reversed()) == -50.0
expect length([Point(0.0, 0.0), Point(3.0, 4.0), Point(3.0, 6.0)]) == 7.0

test "skipping corners changes no sum" (corners: List<(u8, u8)>, x: u8, y: u8) {
  (line, point) = (corners.map(((a, b)) => Point(F64(a), F64(b))), Point(F64(x), F64(y)))
  var plain = 0
  for i in 1..line.size { plain += passes(point, line[i - 1], line[i]) }

  expect passes_along(point, line) == plain
}
