// A lake's name in one position.
import ../geometry { Point }
import ./ink { Ink }

pub const half_height = 9.0

// The ink's round ends cover this much of the first and last letters.
pub const rounded_end = 4.0

// A line goes on this far past each end of its name.
pub const overrun = 2.0

// On a line that's bent more than this, the letters crowd on one side and fan out on the other. It
// allows an even curve of about 110 degrees.
const least_straightness = 0.85

// The name is centered on the line, and drawn to this width.
pub type Label {
  pub readonly line: List<Point>,
  pub readonly width: F64,
  pub readonly footprint: Footprint,
}
  // The name is whole. A browser drops any letter that runs off the end of its line.
  claim geometry.length(@line) >= @width + overrun

// The ground that a name would cover. `margin` is for safety: the name has to be by its own water
// even if its middle is moved that far the worst way. A negative one is a leeway instead, and lets
// the middle be moved the best way.
pub data Footprint { ink: Ink, middle: Point, margin: F64 }

// This is none if the line is too short for the name, or too bent where the name would be.
pub fn Label.along(take line: List<Point>, width: F64, margin: F64) -> Label? {
  length = geometry.length(line)
  if not (length >= width + overrun) { return none }
  (halfway, half) = (length / 2.0, width / 2.0 - rounded_end)
  ink = Ink(part_of(line, halfway - half, halfway + half), half_height)
  if geometry.straightness(ink.line) <= least_straightness { return none }
  middle = part_of(line, halfway, halfway)[0]
  Label { line, width, footprint: Footprint { ink, middle, margin } }
}

// The part of a line that's between two distances along it.
fn part_of(line: [Point], from: F64, to: F64) -> List<Point> {
  var part = List<Point>(), passed = 0.0
  for i in 1..line.size {
    (a, b) = (line[i - 1], line[i])
    step = a.distance(b)
    if part.is_empty() and from <= passed + step { part.push(a.toward(b, (from - passed) / step)) }
    if to <= passed + step { return part + [a.toward(b, (to - passed) / step)] }
    if not part.is_empty() { part.push(b) }
    passed += step
  }

  panic("the line is long enough")
}
