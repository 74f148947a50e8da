test "lines touch where they cross, however far apart their corners are" {
  level = Ink([Point(-50.0, 0.0), Point(50.0, 0.0)], 1.0)
  expect level.touches(Ink([Point(0.0, -50.0), Point(0.0, 50.0)], 1.0))
  expect level.touches(Ink([Point(0.0, 2.9), Point(0.0, 50.0)], 2.0))
  expect not level.touches(Ink([Point(0.0, 3.1), Point(0.0, 50.0)], 2.0))
}

test "a bar reaches as far as it's told to, and has round ends" {
  words = bar(Point(100.0, 100.0), Point(30.0, 8.0))
  expect (words.northwest, words.southeast) == (Point(70.0, 92.0), Point(130.0, 108.0))
  expect words.touches(Ink([Point(129.0, 100.0), Point(140.0, 100.0)], 0.0))
  expect not words.touches(Ink([Point(129.0, 107.0), Point(140.0, 107.0)], 0.0))
}

// A small grid makes many segments that are in line, or have no length.
type Step = Int where -8 <= it <= 8
type Reach = Int where 0 <= it <= 3
type Corners = List<(Step, Step)> where 2 <= it.size <= 4

fn on_grid(corners: Corners, reach: Reach) -> Ink {
  Ink(corners.map(((x, y)) => Point(F64(x), F64(y))), F64(reach) + 0.1)
}

// These are at most 0.1 from any point of the line.
fn dots(line: [Point]) -> List<Point> {
  List.filled_by(line.size - 1, i => i).flat_map(i => {
    List.filled_by(121, k => line[i].toward(line[i + 1], F64(k) / 120.0))
  })
}

test "two inks touch just when some of their dots do" (a: (Corners, Reach), b: (Corners, Reach)) {
  (first, second) = (on_grid(a.0, a.1), on_grid(b.0, b.1))
  others = dots(second.line)
  var gap = 100.0
  for dot in dots(first.line) {
    for other in others {
      gap = min(gap, dot.distance(other) - first.reach - second.reach)
    }
  }

  if gap < -1e-9 { expect first.touches(second) }
  if gap > 0.2 { expect not first.touches(second) }
}
