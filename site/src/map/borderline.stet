// Sorts the border into the parts that the map draws differently.
import ../rules/geometry { Point }
import ../rules/survey { Survey }

// A marker is drawn where the fixed border crosses a grid of this size. Unlike the dashes of a
// stroke, markers that are chosen this way stay still while the rest of the line grows.
const marker_grid = 34.0

pub data Borderline { floating: List<List<Point>>, fixed: List<List<Point>>, markers: List<Point> }

pub fn Borderline.new(survey: Survey) -> Borderline {
  var parts = Borderline { floating: [], fixed: [], markers: [] }
  for r, ring in survey.frontier.rings {
    for i, post in ring {
      next = (i + 1) % ring.size
      (from, to) = (survey.border[r][i], survey.border[r][next])
      if post is :afloat(_) and ring[next] is :afloat(_) {
        extend(edit parts.floating, from, to)
      } else {
        extend(edit parts.fixed, from, to)
      }

      is_set = post is :stone(_) and ring[next] is :stone(_)
      if is_set and cell(from) != cell(to) and is_clear_of(parts.markers, to) {
        parts.markers.push(to)
      }
    }
  }

  parts
}

fn extend(edit lines: List<List<Point>>, from: Point, to: Point) {
  if lines.last() is some(line) and line.last() == from {
    lines[lines.size - 1].push(to)
  } else {
    lines.push([from, to])
  }
}

fn cell(point: Point) -> (F64, F64) {
  ((point.x / marker_grid).floor(), (point.y / marker_grid).floor())
}

fn is_clear_of(markers: [Point], point: Point) -> Bool {
  if markers.last() is some(last) { last.distance(point) > marker_grid / 2.0 } else { true }
}
