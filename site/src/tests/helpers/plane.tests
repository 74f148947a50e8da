// The tests' own plane geometry, which shares nothing with the code that it checks.

// Any point, in units of the sheet.
pub type SheetPoint = (F64, F64)

pub fn is_on_sheet(at: SheetPoint) -> Bool { 0.0 <= at.0 <= 4200.0 and 0.0 <= at.1 <= 1200.0 }

pub fn between(a: SheetPoint, b: SheetPoint, share: F64) -> SheetPoint {
  (a.0 + (b.0 - a.0) * share, a.1 + (b.1 - a.1) * share)
}

pub fn gap(a: SheetPoint, b: SheetPoint) -> F64 { (b.0 - a.0).hypot(b.1 - a.1) }

pub fn length_of(line: [SheetPoint]) -> F64 {
  List.filled_by(line.size - 1, i => gap(line[i], line[i + 1])).sum()
}

// The point that's this far along a line from its middle.
pub fn from_middle(line: [SheetPoint], distance: F64) -> SheetPoint {
  var left = length_of(line) / 2.0 + distance, end = 1
  while end < line.size - 1 and left > gap(line[end - 1], line[end]) {
    left -= gap(line[end - 1], line[end])
    end += 1
  }

  between(line[end - 1], line[end], left / gap(line[end - 1], line[end]))
}

// How far the point is from the line, or `most` if it's farther than that.
pub fn distance_to(line: [SheetPoint], at: SheetPoint, most: F64 = 30.0) -> F64 {
  (x, y) = at
  var least = most
  for i in 1..line.size {
    ((ax, ay), (bx, by)) = (line[i - 1], line[i])
    if ax < x - least and bx < x - least or ax > x + least and bx > x + least { continue }
    (along, length) = ((x - ax) * (bx - ax) + (y - ay) * (by - ay), (bx - ax).hypot(by - ay))
    least = min(least, min((x - ax).hypot(y - ay), (x - bx).hypot(y - by)))
    if 0.0 < along < length * length {
      least = min(least, ((x - ax) * (by - ay) - (y - ay) * (bx - ax)).abs() / length)
    }
  }

  least
}

// How far the point is from the nearest of these outlines, or 50 if it's farther than that.
pub fn distance_to_rings(rings: [List<SheetPoint>], at: SheetPoint) -> F64 {
  rings.map(ring => distance_to(ring + [ring[0]], at, most: 50.0)).min() else 50.0
}

// The outline of all that's north of a river.
pub fn north_of(river: [SheetPoint]) -> List<SheetPoint> {
  river + [(9000.0, 600.0), (9000.0, -9000.0), (-9000.0, -9000.0)]
}

// The even-odd rule. This casts its ray to the east, where the rules cast theirs to the south.
pub fn is_filled(rings: [List<SheetPoint>], at: SheetPoint) -> Bool {
  (x, y) = at
  var is_inside = false
  for ring in rings {
    for i, (ax, ay) in ring {
      (bx, by) = ring[(i + 1) % ring.size]
      if (ay > y) != (by > y) and x < ax + (bx - ax) * (y - ay) / (by - ay) {
        is_inside = not is_inside
      }
    }
  }

  is_inside
}

pub fn passes_through(lines: [List<SheetPoint>], x: F64, y: F64) -> Bool {
  lines.any(line => line.any(corner => (corner.0 - x).hypot(corner.1 - y) < 0.01))
}
