// The text of SVG's paths and transforms.
import ../rules/geometry { Point }

pub fn pair(point: Point) -> Text { "{rounded(point.x)} {rounded(point.y)}" }

fn rounded(value: F64) -> F64 { (value * 100.0).round() / 100.0 }

pub fn line(points: [Point]) -> Text {
  if points.is_empty() { "" } else { "M" + points.map(pair).join("L") }
}

pub fn lines(all: [List<Point>]) -> Text { all.map(points => line(points)).join("") }

pub fn rings(all: [List<Point>]) -> Text { all.map(points => line(points) + "Z").join("") }

pub fn moved_to(point: Point) -> Text { "translate({pair(point)})" }

expect rings([[Point(0.5, 1.004), Point(2.126, 3.5)]]) == "M0.5 1L2.13 3.5Z"
