type Eighth = Int where 0 <= it < 8
type Width = Int where 40 <= it <= 130

fn lies_within(part: Ink, whole: Ink) -> Bool {
  part.line.all(end => geometry.is_within(end, whole.reach - part.reach + 1e-9, whole.line))
}

test "a cell's core and hub are part of each name in it" (width: Width, path: List<Eighth>) {
  first = Cell { middle: Point(100.0, 100.0), side: 4.0, degrees: 30.0, spread: 15.0 }
  var cell = first
  for eighth in path[..min(path.size, 8)] { cell = cell.eighths()[eighth] }

  name = cell.label(F64(width)).footprint
  for shared in [first.core(F64(width)), hub(first.middle, first.side)] {
    expect shared.ink.reach > -1e-9 and lies_within(shared.ink, name.ink)
    expect shared.middle.distance(name.middle) <= -shared.margin
  }
}

test "a cell's eighths fill it" {
  eighths = Cell { middle: Point(0.0, 0.0), side: 4.0, degrees: 0.0, spread: 16.0 }.eighths()
  expect eighths.all(part => part.side == 2.0 and part.spread == 8.0)
  (x, y, degrees) = (each(-1.0, 1.0), each(-1.0, 1.0), each(-4.0, 4.0))
  expect eighths.count(part => part.middle == Point(x, y) and part.degrees == degrees) == 1
}
