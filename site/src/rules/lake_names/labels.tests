test "a name is centered on its line, which has to be long enough and not too bent" {
  line: List<Point> = [Point(0.0, 0.0), Point(30.0, 0.0), Point(94.0, 48.0)]
  label = Label.along(line, 68.0, 0.0) else panic("it has room")
  expect label.footprint.middle == Point(50.0, 15.0)
  expect label.footprint.ink.line == [Point(25.0, 0.0), Point(30.0, 0.0), Point(74.0, 33.0)]

  expect Label.along(line, 108.0, 0.0) is not none and Label.along(line, 109.0, 0.0) is none
  expect Label.along([Point(0.0, 0.0), Point(60.0, 0.0), Point(60.0, 60.0)], 68.0, 0.0) is none
}
