// Small valleys for tests, whose histories can be worked out by hand.
import ./frontier { Frontier }
import ./geometry { Point }
import ./lakes { Lake }
import ./meander { Neck }
import ./sheet
import ./survey { Survey }

pub fn straight(y: F64) -> Survey { Survey(Frontier([Point(0.0, y), Point(1000.0, y)])) }

// A straight river that starts at y = 100.5, and creeps south by 1 each year.
pub fn creeping() -> List<Survey> {
  List.filled_by(sheet.year_count, age => straight(100.5 + F64(age)))
}

// A river along y = 100 that has been cut off from these loops. Each begins and ends on that line.
pub fn without_loops(beds: [List<Point>]) -> Survey {
  var frontier =
    Frontier([Point(-500.0, 100.0)] + beds.flat_map(bed => bed) + [Point(4500.0, 100.0)])
  for i, bed in beds {
    frontier.cut_off(Neck { upstream: 2 * i + 1, downstream: 2 * i + bed.size })
  }

  Survey(frontier)
}

pub fn course(corners: [(Int, Int)]) -> List<Point> {
  corners.map(((x, y)) => Point(F64(x), F64(y)))
}

// A still river along y = 100, with a loop from x = 400 to 600 that reaches south to y = 300. The
// loop is cut off in 1800.
pub fn jumping() -> List<Survey> {
  bed = List.filled_by(10, i => Point(400.0, 100.0 + 20.0 * F64(i)))
    + List.filled_by(10, i => Point(400.0 + 20.0 * F64(i), 300.0))
    + List.filled_by(11, i => Point(600.0, 300.0 - 20.0 * F64(i)))
  var frontier = Frontier([Point(0.0, 100.0)] + bed + [Point(1000.0, 100.0)])
  before = Survey(frontier)
  frontier.cut_off(Neck { upstream: 1, downstream: bed.size })
  List.filled(100, before) + [Survey(frontier, loops: [bed])] + List.filled(200, Survey(frontier))
}

// A straight lake that's cut off in 1800, when it's 22 wide in the middle. It runs east from its
// start, with a node every 10.
pub fn long_water(start: Point, length: Int) -> Lake {
  bed = List.filled_by(length / 10 + 1, i => start + Point(F64(i) * 10.0, 0.0))
  Lake { name: "Long Water", formed: 1800, bed, buried: List.filled(bed.size, none) }
}
