// Any ground that a reader asks about.
import ./geometry { Point }
import ./sheet { meters_per_unit }

type Easting = Int where 0 <= it <= sheet.meters_across
type Southing = Int where 0 <= it <= sheet.meters_down

// A point of the sheet, in whole meters from its northwest corner.
pub data Spot { east: Easting, south: Southing }

// The spot that a point rounds to, if that's on the sheet.
pub fn Spot.nearest(point: Point) -> Spot? {
  meters = point * meters_per_unit
  Spot {
    east: try Easting.of(try meters.x.round().to_int()),
    south: try Southing.of(try meters.y.round().to_int()),
  }
}

// The spots on a grid of this many meters that cover the box between two corners.
pub fn grid_over(northwest: Point, southeast: Point, step: Int) -> List<Spot> {
  (first, last) =
    (northwest * (meters_per_unit / F64(step)), southeast * (meters_per_unit / F64(step)))
  (columns, rows) = (sheet.meters_across / step, sheet.meters_down / step)
  var found = List<Spot>()
  for column in first.x.floor().to_int_clamped(0, columns)..=last.x.floor()
      .to_int_clamped(0, columns) {
    for row in first.y.floor().to_int_clamped(0, rows)..=last.y.floor().to_int_clamped(0, rows) {
      found.push(Spot { east: column * step, south: row * step })
    }
  }

  found
}

// Reads "1200,4050". Anything but two whole numbers on the sheet gives none.
pub fn Spot.parse(text: Str) -> Spot? {
  (east, some(south)) = text.cut(',') else return none
  Spot {
    east: try Easting.of(try east.bytes.parse_digits(10)),
    south: try Southing.of(try south.bytes.parse_digits(10)),
  }
}

pub fn Spot.point(self) -> Point {
  Point(F64(@east) / meters_per_unit, F64(@south) / meters_per_unit)
}

pub fn Spot.position(self) -> Text {
  "{@east.with_commas()} m east, {@south.with_commas()} m south"
}

// The address gives back the very spot that was put in it.
pub proof fn reads_back(spot: Spot) { claim Spot.parse("{spot.east},{spot.south}") == spot }

expect Spot { east: 1200, south: 4050 }.position() == "1,200 m east, 4,050 m south"
expect Spot { east: 21_000, south: 6000 }.point() == Point(sheet.width, sheet.height)
