// Straight positions for a name, in bundles that a search can rule out at a stroke.
import ../geometry { Point }
import ./ink { Ink }
import ./labels { Footprint, Label, half_height, overrun, rounded_end }

// All the straight positions whose middle is in a square, and whose slant is in a range. `side` and
// `spread` are the sizes of those, and the others are at their centers.
pub data Cell { middle: Point, side: F64, degrees: F64, spread: F64 }

// How far a point of a square can be from its center.
fn radius(side: F64) -> F64 { 0.71 * side }

fn Cell.line(self, half_length: F64) -> List<Point> {
  step = Point(@degrees.to_radians().cos(), @degrees.to_radians().sin()) * half_length
  [@middle - step, @middle + step]
}

pub fn Cell.label(self, width: F64) -> Label {
  Label.along(@line(width / 2.0 + overrun), width, radius(@side))
    else panic("it's long and straight")
}

// What all of the cell's positions have in common. If this has no room, then none of them has.
pub fn Cell.core(self, width: F64) -> Footprint {
  // Each point of a long name swings so far that only the part near its middle is shared.
  swing = @spread.to_radians() / 2.0
  half = min(width / 2.0 - rounded_end, (half_height - radius(@side)) / swing)
  ink = Ink(@line(half), half_height - radius(@side) - half * swing)
  shared_by_square(ink, @middle, @side)
}

// What all of the positions with their middle in a square have in common, at any slant.
pub fn hub(middle: Point, side: F64) -> Footprint {
  shared_by_square(Ink([middle, middle], half_height - radius(side)), middle, side)
}

// A whole square may only be ruled out if no point of it is by the lake's water. Its best point can
// be a radius from its center, so the margin is negative, which gives the center that much leeway.
fn shared_by_square(ink: Ink, middle: Point, side: F64) -> Footprint {
  Footprint { ink, middle, margin: -radius(side) }
}

pub fn Cell.eighths(self) -> List<Cell> {
  var parts = List<Cell>()
  for turn in [-0.25, 0.25] {
    for step in [Point(-0.25, -0.25), Point(0.25, -0.25), Point(-0.25, 0.25), Point(0.25, 0.25)] {
      parts.push(Cell {
        middle: @middle + step * @side,
        side: @side / 2.0,
        degrees: @degrees + turn * @spread,
        spread: @spread / 2.0,
      })
    }
  }

  parts
}
