// The text of SVG's paths and transforms.
import ../rules/drawing { steps_per_unit }
import ../rules/geometry { Point }

pub fn pair(point: Point) -> Text { "{rounded(point.x)} {rounded(point.y)}" }

fn rounded(value: F64) -> F64 { (value * steps_per_unit).round() / steps_per_unit }

pub fn line(points: [Point]) -> Text {
  if points.is_empty() { "" } else { "M" + points.map(pair).join("L") }
}

// A line with its corners rounded off.
pub fn curve(points: [Point]) -> Text {
  var path = "M{pair(points[0])}"
  for i in 1..points.size - 1 {
    path.add("Q{pair(points[i])},{pair(points[i].toward(points[i + 1], 0.5))}")
  }

  path + "L{pair(points[points.size - 1])}"
}

pub fn lines(all: [List<Point>]) -> Text { all.map(points => line(points)).join("") }

pub fn rings(all: [List<Point>]) -> Text { all.map(points => line(points) + "Z").join("") }

pub fn moved_to(point: Point) -> Text { "translate({pair(point)})" }

expect rings([[Point(0.5, 1.004), Point(2.126, 3.5)]]) == "M0.5 1L2.13 3.5Z"
