const origin = Point(0.0, 0.0)

fn level(y: F64, width: F64) -> Verge { Verge { from: Point(-50.0, y), to: Point(50.0, y), width } }

fn disc(x: F64, y: F64, width: F64) -> Verge { Verge { from: Point(x, y), to: Point(x, y), width } }

fn leads_to(verges: [Verge], x: F64, y: F64) -> Bool {
  ways_out(origin, 30.0, verges).first() is some(point) and point.is_near(Point(x, y), 1e-6)
}

test "the way out is straight across a side, or straight out of an end" {
  expect leads_to([level(2.0, 5.0)], 0.0, -3.0)
  expect leads_to([Verge { from: Point(3.0, 4.0), to: Point(40.0, 4.0), width: 10.0 }], -3.0, -4.0)
  expect leads_to([disc(0.0, 0.0, 5.0)], 5.0, 0.0)
}

test "the way out can be where two sides cross, or two ends, or one of each" {
  upright = Verge { from: Point(1.0, -50.0), to: Point(1.0, 50.0), width: 5.0 }
  expect leads_to([level(2.0, 5.0), upright], -4.0, -3.0)
  expect leads_to([disc(-3.0, 1.0, 5.0), disc(3.0, 1.0, 5.0)], 0.0, -3.0)
  expect leads_to([level(6.0, 9.0), disc(1.0, -6.0, 5.0)], -3.0, -3.0)
}

test "the thinnest strip of clear ground is found, but nothing out of reach" {
  expect leads_to([level(-2.0, 10.0), level(18.001, 10.0)], 0.0, 8.0)
  expect leads_to([level(-2.0, 10.0), level(17.999, 10.0)], 0.0, -12.0)
  expect leads_to([level(1.0, 31.0)], 0.0, -30.0)
  expect ways_out(origin, 30.0, [level(1.0, 31.001)]).is_empty()
}

// A small grid makes many ties, and segments that are in line or have no length.
type Step = Int where -8 <= it <= 8
type Width = Int where 1 <= it <= 6

fn on_grid(corner: (Step, Step)) -> Point { Point(F64(corner.0), F64(corner.1)) }

test "no clear point of a fine grid is nearer than the first way out" (
  first: (Step, Step),
  lines: List<((Step, Step), (Step, Step), Width)>,
) {
  verges = [Verge { from: Point(1.0, 0.0), to: on_grid(first), width: 3.0 }]
    + lines[..min(lines.size, 6)].map(((from, to, width)) => Verge {
      from: on_grid(from),
      to: on_grid(to),
      width: F64(width),
    })

  found = ways_out(origin, 10.0, verges)
  expect found.all(point => point.length() <= 10.0 and room_at(point, verges) > -1e-6)

  least = found.first()?.length() else 10.0
  for x in -40..=40 {
    for y in -40..=40 {
      point = Point(F64(x), F64(y)) * 0.25
      if point.length() < least - 1e-6 { expect room_at(point, verges) < 1e-6 }
    }
  }
}

fn room_at(point: Point, verges: [Verge]) -> F64 {
  verges.map(verge => geometry.distance_to_segment(point, verge.from, verge.to) - verge.width).min()
    else panic("there's a verge")
}

test "a line's verges are those that come within reach" {
  line = List.filled_by(7, i => Point(10.0 * F64(i) - 30.0, 0.0))
  expect along(line, 3.0, origin, 8.0).map(verge => verge.from.x) == [-20.0, -10.0, 0.0, 10.0]
  expect along(line, 3.0, Point(0.0, 11.1), 8.0).is_empty()
}
